// Going over the mats again after the race costs me no finish.
part of promises

// Walking back over the start loses a runner no time: a mat that they crossed after any crossing of
// the start is timed. This is about mats that are listed once.
pub proof fn walking_home_loses_nothing(
  times: [Instant?],
  crossings: Crossings,
  course: Course,
  fastest: Pace,
  point: Int,
  start: Instant,
  crossing: Instant,
) {
  require rules.fit(crossings, course),
    rules.has_right_times(times, crossings, course, fastest),
    0 < point < times.size
  require not course.is_repeated(0), not course.is_repeated(course.mat_at[point])
  require crossings.starts.has(start), crossings.arrivals[course.mat_at[point]].has(crossing)
  require excess(start, crossing, 0) > 0
  claim times[0] is not none and times[point] is not none

  single_mat_takes_first_crossing(times, crossings.arrivals, course, point)
}

// Going back to an earlier race hides nothing from review: the runner has set off more than once.
pub proof fn earlier_start_is_flagged(
  run: Run,
  crossings: Crossings,
  reads: [List<Instant>],
  course: Course,
  fastest: Pace,
) {
  require rules.fit(crossings, course), rules.follows_rules(run, crossings, reads, course, fastest)
  require not course.is_repeated(0)
  claim rules.is_usual_start(run.times[0], crossings) or run.flags.has(:several_starts)

  finish_at = run.times.size - 1
  prove every usual: Instant? {
    if rules.is_usual_start(usual, crossings)
        and rules.is_earlier_race(run.times, usual, crossings, course, fastest) {
      rules.set_off_twice(crossings)
    }
  } by {
    if run.times[0] is some(start)
        and run.times[finish_at] is some(finish)
        and usual is some(back) {
      prove rules.is_right_time(finish, run.times[..finish_at], crossings.arrivals, course)
      prove rules.mats_after(start, crossings) > 0
      prove rules.was_away_between(start, back, crossings) and rules.mats_after(back, crossings) > 0
    }
  }
}

// If I cross every point in order, at a believable pace and with no stray crossing on the way, I
// get a finish with no stretch that's too fast or out of order, whatever the mats read afterward.
pub proof fn no_cool_down_loses_the_finish(
  race: Race,
  reads: [Read],
  runner: Int,
  run: Run,
  passes: [Instant],
) {
  require is_right_run(race, reads, runner, run), passes.size == race.course.mat_at.size
  require every from in 0..passes.size, to in from + 1..passes.size {
    excess(passes[from], passes[to], least_between(race, from, to)) >= 0
  }

  require every mat in 0..race.course.mats.size, time: Instant {
    if is_during(time, passes) {
      is_crossing(race, reads, runner, mat, time, :arrival)
        == is_pass(time, mat, passes, race.course)
    }
  }

  // I may have warmed up over a start mat that's listed once, but I don't cross it during the race.
  require is_crossing(race, reads, runner, 0, passes[0], :departure)
  require every time: Instant {
    if is_crossing(race, reads, runner, 0, time, :departure) {
      if race.course.is_repeated(0) {
        excess(passes[0], time, 0) >= 0
      } else {
        not is_during(time, passes)
      }
    }
  }

  claim run.net_time() is not none
  claim every flag in run.flags { flag is not :too_fast(_, _) | :out_of_order(_) }

  course = race.course
  whole = as_times(passes)
  prove every from in 0..passes.size, to in from + 1..passes.size {
    excess(passes[from], passes[to], 0) > 0
  } by {
    prove least_between(race, from, to) > 0
  }

  prove rules.is_believable_finish(whole, course, race.fastest)
  prove every crossings: Crossings {
    if are_crossings(race, reads, runner, crossings)
        and rules.has_right_times(run.times, crossings, course, race.fastest) {
      rules.is_believable_finish(run.times, course, race.fastest)
    }
  } by {
    every_pass_counts(crossings.arrivals, passes, course)
    prove crossings.starts.has(passes[0])
    if course.is_repeated(0) {
      prove is_crossing(race, reads, runner, 0, crossings.starts[0], :departure)
      repeated_start_is_kept(run.times, whole, crossings, course)
    } else {
      whole_race_is_found(run.times, whole, crossings, course, race.fastest)
    }
  }
}

// Every mat follows the start of a whole race, so the usual start is that one or a later one.
proof fn whole_race_is_found(
  times: [Instant?],
  whole: [Instant?],
  crossings: Crossings,
  course: Course,
  fastest: Pace,
) {
  require rules.fit(crossings, course),
    rules.has_right_single_start(times, crossings, course, fastest)
  require are_counted(whole, crossings.arrivals, course), every time in whole { time is not none }
  require rules.is_believable_finish(whole, course, fastest)
  require whole[0] is some(start)
    and whole[whole.size - 1] is some(finish)
    and crossings.starts.has(start)
    and every next in crossings.starts {
      if excess(start, next, 0) > 0 { excess(finish, next, 0) > 0 }
    }

  claim rules.is_believable_finish(times, course, fastest)

  some(start) = whole[0] else return
  prove every mat in 1..course.mats.size {
    any crossing in crossings.arrivals[mat] { excess(start, crossing, 0) > 0 }
  } by {
    point = course.mats[mat].last_point
    prove rules.is_right_time(whole[point], whole[..point], crossings.arrivals, course)
  }

  // So no start is followed by more mats, and the usual one can't be earlier.
  prove rules.mats_after(start, crossings) == course.mats.size - 1
  prove every usual: List<Instant?> {
    if are_counted(usual, crossings.arrivals, course)
        and rules.is_usual_start(usual[0], crossings) {
      rules.is_believable_finish(usual, course, fastest)
        or rules.is_earlier_race(whole, usual[0], crossings, course, fastest)
    }
  } by {
    if usual[0] == start {
      rules.start_decides_times(usual, whole, crossings.arrivals, course, whole.size)
    }
  }
}
