// What I get if I do nothing odd, and no mat misses me.
part of promises

// `passes` has a time for each point. This is whether `time` is one of those at this mat.
spec fn is_pass(time: Instant, mat: Int, passes: [Instant], course: Course) -> Bool {
  any point in 0..min(passes.size, course.mat_at.size) {
    course.mat_at[point] == mat and passes[point] == time
  }
}

// Whether one pass follows another at a believable pace, and by at least ten seconds.
spec fn are_apart(from: Int, to: Int, passes: [Instant], course: Course, fastest: Pace) -> Bool {
  0 <= from < to < min(passes.size, course.distances.size)
    and excess(
      passes[from],
      passes[to],
      right_least_micros(course.distances[from], course.distances[to], fastest),
    ) >= 0
    and excess(passes[from], passes[to], least_gap_micros) >= 0
}

// If I'm read just once at every point, in order, at a believable pace and at least ten seconds
// apart, I get every one of those times and no flag.
pub proof fn clean_run_is_timed(
  race: Race,
  reads: [Read],
  runner: Int,
  run: Run,
  passes: [Instant],
) {
  require is_right_run(race, reads, runner, run), passes.size == race.course.mat_at.size
  require every mat in 0..race.course.mats.size, time: Instant {
    was_read(race, reads, runner, mat, time) == is_pass(time, mat, passes, race.course)
  }

  require every to in 1..passes.size { are_apart(to - 1, to, passes, race.course, race.fastest) }
  claim every point, time in passes {
    run.times[point] == time and is_time_between(run.splits[point], passes[0], time)
  }

  claim run.flags.is_empty()

  course = race.course
  prove every from in 0..passes.size, to in from + 1..passes.size {
    are_apart(from, to, passes, course, race.fastest)
  } by {
    all_are_apart(from, to, passes, course, race.fastest)
  }

  prove is_clean(passes, course, race.fastest)
  prove every own: List<List<Instant>>, crossings: Crossings {
    if are_own_reads(race, reads, runner, own)
        and are_crossings(race, reads, runner, crossings)
        and rules.follows_rules(run, crossings, own, course, race.fastest) {
      are_same(run.times, passes) and run.flags.is_empty()
    }
  } by {
    prove every mat in 0..course.mats.size, time: Instant, edge: bursts.Edge {
      is_crossing(race, reads, runner, mat, time, edge) == is_pass(time, mat, passes, course)
    } by {
      each_pass_is_a_burst(time, mat, edge, passes, course, race.fastest)
    }

    prove are_just_passes(crossings, passes, course)
    start_is_first_pass(run.times, crossings, passes, course, race.fastest)
    passes_count(run.times, crossings.arrivals, passes, course, passes.size)
    passes_raise_no_flag(run, crossings, own, passes, course, race.fastest)
  }
}

spec fn is_clean(passes: [Instant], course: Course, fastest: Pace) -> Bool {
  passes.size == course.mat_at.size
    and instants.is_in_order(passes)
    and every from in 0..passes.size, to in from + 1..passes.size {
      are_apart(from, to, passes, course, fastest)
    }
}

spec fn has_just_passes(by_mat: [List<Instant>], passes: [Instant], course: Course) -> Bool {
  by_mat.size == course.mats.size and every mat in 0..by_mat.size, time: Instant {
    by_mat[mat].has(time) == is_pass(time, mat, passes, course)
  }
}

spec fn are_just_passes(crossings: Crossings, passes: [Instant], course: Course) -> Bool {
  instants.is_in_order(crossings.starts)
    and has_just_passes(crossings.arrivals, passes, course)
    and every time: Instant {
      crossings.starts.has(time) == is_pass(time, 0, passes, course)
    }
}

spec fn are_same(times: [Instant?], passes: [Instant]) -> Bool {
  times.size == passes.size and every point, time in passes { times[point] == time }
}

proof fn all_are_apart(from: Int, to: Int, passes: [Instant], course: Course, fastest: Pace) {
  require 0 <= from < to < passes.size, passes.size == course.distances.size
  require every at in 1..passes.size { are_apart(at - 1, at, passes, course, fastest) }
  claim are_apart(from, to, passes, course, fastest)

  if from + 1 < to {
    via = to - 1
    all_are_apart(from, via, passes, course, fastest)
    first = right_least_micros(course.distances[from], course.distances[via], fastest)
    second = right_least_micros(course.distances[via], course.distances[to], fastest)
    instants.spans_add_up(passes[from], passes[via], passes[to], first, second)
    instants.spans_add_up(passes[from], passes[via], passes[to], least_gap_micros, 0)
  }
}

// The gap is never longer than a believable lap, or than ten seconds if that's more.
proof fn each_pass_is_a_burst(
  time: Instant,
  mat: Int,
  edge: bursts.Edge,
  passes: [Instant],
  course: Course,
  fastest: Pace,
) {
  require is_clean(passes, course, fastest), 0 <= mat < course.mats.size

  spec gap = bursts.right_gap(course.mats[mat].shortest_lap, fastest)
  claim every other: Instant {
    if is_pass(time, mat, passes, course) and is_pass(other, mat, passes, course) {
      not bursts.hides(other, time, edge, gap)
    }
  }

  prove every from in 0..passes.size, to in from + 1..passes.size {
    if course.mat_at[from] == mat == course.mat_at[to] {
      not is_within_half(passes[from], passes[to], gap)
    }
  } by {
    least = right_least_micros(course.distances[from], course.distances[to], fastest)
    lap_outlasts_gap(passes[from], passes[to], least, gap)
  }
}

proof fn lap_outlasts_gap(from: Instant, to: Instant, least: Int, gap: Int) {
  require excess(from, to, least) >= 0,
    excess(from, to, least_gap_micros) >= 0,
    gap <= max(least, bursts.in_halves(least_gap_micros))
  claim not is_within_half(from, to, gap)
}

// If the start is the first pass, so is each of the first `count` times its own pass.
proof fn passes_count(
  times: [Instant?],
  arrivals: [List<Instant>],
  passes: [Instant],
  course: Course,
  count: Int,
) {
  require passes.size == course.mat_at.size, instants.is_in_order(passes), 0 < count <= passes.size
  require has_just_passes(arrivals, passes, course),
    are_counted(times, arrivals, course),
    times[0] == passes[0]
  claim every point in 0..count { times[point] == passes[point] }

  if count > 1 {
    point = count - 1
    passes_count(times, arrivals, passes, course, point)
    so_far = times[..point]
    prove every other in 0..passes.size {
      is_waiting(passes[other], course.mat_at[other], so_far, course) == (other >= point)
    }

    prove every other in 0..arrivals.size, crossing in arrivals[other] {
      if is_waiting(crossing, other, so_far, course) {
        crossing == passes[point] or excess(passes[point], crossing, 0) > 0
      }
    } by {
      prove is_pass(crossing, other, passes, course)
    }

    prove not rules.was_past(passes[point], so_far, arrivals, course)
    prove rules.is_right_time(times[point], so_far, arrivals, course)
  }
}

proof fn start_is_first_pass(
  times: [Instant?],
  crossings: Crossings,
  passes: [Instant],
  course: Course,
  fastest: Pace,
) {
  require is_clean(passes, course, fastest), are_just_passes(crossings, passes, course)
  require rules.has_right_times(times, crossings, course, fastest)
  claim times[0] == passes[0]

  prove crossings.starts.has(passes[0])
  prove is_pass(crossings.starts[0], 0, passes, course)
  prove crossings.starts.first() == passes[0]

  // From the first pass every point counts, so no more can count without it.
  prove every started: List<Instant?> {
    if are_counted(started, crossings.arrivals, course) and started[0] == passes[0] {
      rules.points_counted(started) == passes.size
    }
  } by {
    passes_count(started, crossings.arrivals, passes, course, passes.size)
  }
}

proof fn passes_raise_no_flag(
  run: Run,
  crossings: Crossings,
  own: [List<Instant>],
  passes: [Instant],
  course: Course,
  fastest: Pace,
) {
  require is_clean(passes, course, fastest), are_same(run.times, passes)
  require are_just_passes(crossings, passes, course), has_just_passes(own, passes, course)
  require rules.follows_rules(run, crossings, own, course, fastest)
  claim run.flags.is_empty()

  times = run.times
  arrivals = crossings.arrivals
  prove every from in 0..times.size, to in from + 1..times.size {
    not paces.is_too_fast(course.distances, times, fastest, from, to)
  }

  prove every point in 1..times.size, later in own[course.mat_at[point]] {
    not rules.is_later_read(
      later,
      passes[point],
      arrivals[course.mat_at[point]],
      course.is_repeated(course.mat_at[point]),
    )
  } by {
    prove is_pass(later, course.mat_at[point], passes, course)
    prove arrivals[course.mat_at[point]].has(later)
  }

  prove every point: Size {
    not rules.was_too_fast_from_later_read(point, times, own, arrivals, course, fastest)
  }

  if not course.is_repeated(0) {
    prove every start in crossings.starts { start == passes[0] }
    prove not rules.set_off_twice(crossings)
  }

  prove every mat in 1..arrivals.size { not rules.was_only_before(times[0], mat, crossings) } by {
    prove arrivals[mat].has(passes[course.mats[mat].last_point])
  }

  prove every mat in 0..arrivals.size, crossing in arrivals[mat] {
    not is_waiting(crossing, mat, times, course)
  }

  prove every point in 0..times.size { times[point] is not none }
  prove every from: Size, to: Size { not rules.has_no_read_between(from, to, times, course) } by {
    prove if from + 1 < times.size { times[from + 1] is not none }
  }

  prove every point: Size { not rules.was_last_timed_at(point, times, course) } by {
    prove times[times.size - 1] is not none
  }

  prove every point: Size { not rules.is_first_missed_lap(point, times, course) }
  prove every flag in run.flags { flag is not :too_fast(_, _) | :out_of_order(_) }
  if run.flags.first() is some(flag) { prove run.flags.has(flag) }
}
