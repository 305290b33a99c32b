// Which of my reads my times come from.
part of promises

// Each of my times is a crossing of that point's mat, and comes after my start.
pub proof fn time_is_a_crossing(race: Race, reads: [Read], runner: Int, run: Run, point: Int) {
  require is_right_run(race, reads, runner, run), 0 <= point < race.course.mat_at.size
  claim run.times.size == race.course.mat_at.size
  claim if run.times[point] is some(time) {
    was_read_at(race, reads, runner, point, time)
      and if point > 0 {
        is_crossing(race, reads, runner, race.course.mat_at[point], time, :arrival)
          and can_count(time, run.times[0])
      }
  }
}

// At a mat that's listed once, my first crossing after the start counts. If the mat read me and
// none does, I'm flagged.
pub proof fn first_crossing_counts(race: Race, reads: [Read], runner: Int, run: Run, point: Int) {
  require is_right_run(race, reads, runner, run), 0 < point < race.course.mat_at.size
  require is_passed_once(race, point)

  spec mat = race.course.mat_at[point]
  claim every time: Instant {
    if is_crossing(race, reads, runner, mat, time, :arrival) and can_count(time, run.times[0]) {
      run.times[point] is some(counted) and excess(counted, time, 0) >= 0
    }
  } by {
    prove every crossings: Crossings {
      if are_crossings(race, reads, runner, crossings)
          and rules.has_right_times(run.times, crossings, race.course, race.fastest) {
        run.times[point] is some(counted) and excess(counted, time, 0) >= 0
      }
    } by {
      single_mat_takes_first_crossing(run.times, crossings.arrivals, race.course, point)
      prove crossings.arrivals[mat].has(time)
    }
  }

  claim every time: Instant {
    if was_read(race, reads, runner, mat, time) and run.times[point] is none { run.flags.size > 0 }
  } by {
    prove every crossings: Crossings {
      if are_crossings(race, reads, runner, crossings)
          and rules.has_right_times(run.times, crossings, race.course, race.fastest) {
        rules.was_only_before(run.times[0], mat, crossings)
      }
    } by {
      single_mat_takes_first_crossing(run.times, crossings.arrivals, race.course, point)
      prove mat != 0
      prove crossings.arrivals[mat].has(time)
        == is_crossing(race, reads, runner, mat, time, :arrival)
      prove crossings.arrivals[mat].size > 0
      prove rules.is_first_after(none, run.times[0], crossings.arrivals[mat])
    }

    prove run.flags.has(:only_before_start(mat))
  }
}

// A time runs from a moment when the start mat read me to one when the other mat did.
pub proof fn no_time_is_made_up(race: Race, reads: [Read], runner: Int, run: Run, point: Int) {
  require is_right_run(race, reads, runner, run), 0 <= point < race.course.mat_at.size
  claim if run.splits[point] is some(seconds) {
    seconds >= 0 and any left: Instant, arrived: Instant {
      was_read_at(race, reads, runner, 0, left)
        and was_read_at(race, reads, runner, point, arrived)
        and is_time_between(seconds, left, arrived)
    }
  }

  time_is_a_crossing(race, reads, runner, run, 0)
  time_is_a_crossing(race, reads, runner, run, point)
  prove is_time_between(run.splits[point], run.times[0], run.times[point])
}

// If I left the start for good before any other mat read me, my time at a mat runs from my last
// read at the start to my first read there, however long I lingered and whichever other mats missed
// me. This is about a start mat and another that are listed once.
pub proof fn plain_run_is_timed(
  race: Race,
  reads: [Read],
  runner: Int,
  run: Run,
  point: Int,
  left: Instant,
  arrived: Instant,
) {
  require is_right_run(race, reads, runner, run), 0 < point < race.course.mat_at.size
  require is_passed_once(race, 0), is_passed_once(race, point)
  require was_read_at(race, reads, runner, 0, left),
    was_read_at(race, reads, runner, point, arrived)
  require every time: Instant {
    if was_read_at(race, reads, runner, 0, time) { excess(time, left, 0) >= 0 }
  }

  require every time: Instant {
    if was_read_at(race, reads, runner, point, time) { excess(arrived, time, 0) >= 0 }
  }

  require every other in 1..race.course.mat_at.size, time: Instant {
    if was_read_at(race, reads, runner, other, time) { excess(left, time, 0) > 0 }
  }

  claim is_time_between(run.splits[point], left, arrived)

  prove is_crossing(race, reads, runner, 0, left, :departure)
  prove every crossings: Crossings {
    if are_crossings(race, reads, runner, crossings)
        and rules.has_right_times(run.times, crossings, race.course, race.fastest) {
      run.times[0] == left and run.times[point] == arrived
    }
  } by {
    prove crossings.starts.has(left) and crossings.arrivals[race.course.mat_at[point]].has(arrived)
    prove every mat in 1..race.course.mats.size, time in crossings.arrivals[mat] {
      excess(left, time, 0) > 0
    } by {
      prove was_read_at(race, reads, runner, race.course.mats[mat].last_point, time)
    }

    prove every at_mat in crossings.arrivals[1..], time in at_mat { excess(left, time, 0) > 0 }
    prove every start in crossings.starts { excess(start, left, 0) >= 0 }
    prove every start in crossings.starts {
      rules.mats_after(start, crossings) <= rules.mats_after(left, crossings)
    }

    // Every other mat read me after my last start, so no earlier race can have ended before it.
    finish_at = run.times.size - 1
    time_is_a_crossing(race, reads, runner, run, finish_at)
    prove if run.times[finish_at] is some(finish) { excess(left, finish, 0) > 0 }
    prove every usual: Instant? {
      if rules.is_usual_start(usual, crossings) {
        usual == left
          and not rules.is_earlier_race(run.times, usual, crossings, race.course, race.fastest)
      }
    }

    prove run.times[0] == left
    single_mat_takes_first_crossing(run.times, crossings.arrivals, race.course, point)
  }
}

// At a mat that's listed once, the time is the first crossing after the start, whatever other mats
// are repeated.
proof fn single_mat_takes_first_crossing(
  times: [Instant?],
  arrivals: [List<Instant>],
  course: Course,
  point: Int,
) {
  require are_counted(times, arrivals, course), arrivals.size == course.mats.size
  require 0 < point < times.size, not course.is_repeated(course.mat_at[point])
  claim rules.is_first_after(times[point], times[0], arrivals[course.mat_at[point]])
}

// Two different reads at a mat are at different times.
proof fn reads_differ(race: Race, reads: [Read], runner: Int, mat: Int, a: Instant, b: Instant) {
  require was_read(race, reads, runner, mat, a), was_read(race, reads, runner, mat, b), a != b
  claim excess(a, b, 0) != 0

  clock = race.clocks[mat]
  prove every x in reads, y in reads {
    if x.time < y.time { excess(clock.correct(x.time), clock.correct(y.time), 0) > 0 }
  } by {
    clocks.correction_keeps_order(clock, x.time, y.time)
  }
}
