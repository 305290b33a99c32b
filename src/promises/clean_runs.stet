// What I get if I do nothing odd, and no mat misses me.
part of promises

// Whether one pass follows another at a believable pace, and by at least ten seconds.
spec fn are_apart(from: Int, to: Int, passes: [Instant], course: Course, fastest: Pace) -> Bool {
  0 <= from < to < min(passes.size, course.distances.size)
    and excess(
      passes[from],
      passes[to],
      right_least_micros(course.distances[from], course.distances[to], fastest),
    ) >= 0
    and excess(passes[from], passes[to], least_gap_micros) >= 0
}

// If I'm read just once at every point, in order, at a believable pace and at least ten seconds
// apart, I get every one of those times and no flag.
pub proof fn clean_run_is_timed(
  race: Race,
  reads: [Read],
  runner: Int,
  run: Run,
  passes: [Instant],
) {
  require is_right_run(race, reads, runner, run), passes.size == race.course.mat_at.size
  require every mat in 0..race.course.mats.size, time: Instant {
    was_read(race, reads, runner, mat, time) == is_pass(time, mat, passes, race.course)
  }

  require every to in 1..passes.size { are_apart(to - 1, to, passes, race.course, race.fastest) }
  claim every point, time in passes {
    run.times[point] == time and is_time_between(run.splits[point], passes[0], time)
  }

  claim run.flags.is_empty()

  course = race.course
  prove every from in 0..passes.size, to in from + 1..passes.size {
    are_apart(from, to, passes, course, race.fastest)
  } by {
    all_are_apart(from, to, passes, course, race.fastest)
  }

  prove are_well_spaced(passes, course, race.fastest)
  prove every own: List<List<Instant>>, crossings: Crossings {
    if are_own_reads(race, reads, runner, own)
        and are_crossings(race, reads, runner, crossings)
        and rules.follows_rules(run, crossings, own, course, race.fastest) {
      identical(run.times, as_times(passes)) and run.flags.is_empty()
    }
  } by {
    prove every mat in 0..course.mats.size, time: Instant, edge: bursts.Edge {
      is_crossing(race, reads, runner, mat, time, edge) == is_pass(time, mat, passes, course)
    } by {
      each_pass_is_a_burst(time, mat, edge, passes, course, race.fastest)
    }

    passes_are_the_times(run.times, crossings, own, passes, course, race.fastest)
    passes_raise_no_flag(run, crossings, own, passes, course, race.fastest)
  }
}

spec fn are_well_spaced(passes: [Instant], course: Course, fastest: Pace) -> Bool {
  passes.size == course.mat_at.size
    and instants.is_in_order(passes)
    and every from in 0..passes.size, to in from + 1..passes.size {
      are_apart(from, to, passes, course, fastest)
    }
}

// Whether the passes are all of my reads, and all of my crossings.
spec fn has_only_passes(
  own: [List<Instant>],
  crossings: Crossings,
  passes: [Instant],
  course: Course,
) -> Bool {
  own.size == course.mats.size
    and rules.fit(crossings, course)
    and (every time: Instant {
      crossings.starts.has(time) == is_pass(time, 0, passes, course)
    })
    and every mat in 0..course.mats.size, time: Instant {
      own[mat].has(time) == is_pass(time, mat, passes, course)
        and crossings.arrivals[mat].has(time) == is_pass(time, mat, passes, course)
    }
}

proof fn all_are_apart(from: Int, to: Int, passes: [Instant], course: Course, fastest: Pace) {
  require 0 <= from < to < passes.size, passes.size == course.distances.size
  require every at in 1..passes.size { are_apart(at - 1, at, passes, course, fastest) }
  claim are_apart(from, to, passes, course, fastest)

  if from + 1 < to {
    via = to - 1
    all_are_apart(from, via, passes, course, fastest)
    first = right_least_micros(course.distances[from], course.distances[via], fastest)
    second = right_least_micros(course.distances[via], course.distances[to], fastest)
    instants.spans_add_up(passes[from], passes[via], passes[to], first, second)
    instants.spans_add_up(passes[from], passes[via], passes[to], least_gap_micros, 0)
  }
}

// The gap is never longer than a believable lap, or than ten seconds if that's more.
proof fn each_pass_is_a_burst(
  time: Instant,
  mat: Int,
  edge: bursts.Edge,
  passes: [Instant],
  course: Course,
  fastest: Pace,
) {
  require are_well_spaced(passes, course, fastest), 0 <= mat < course.mats.size

  spec gap = bursts.right_gap(course.mats[mat].shortest_lap, fastest)
  claim every other: Instant {
    if is_pass(time, mat, passes, course) and is_pass(other, mat, passes, course) {
      not bursts.hides(other, time, edge, gap)
    }
  }

  prove every from in 0..passes.size, to in from + 1..passes.size {
    if course.mat_at[from] == mat == course.mat_at[to] {
      not is_within_half(passes[from], passes[to], gap)
    }
  } by {
    least = right_least_micros(course.distances[from], course.distances[to], fastest)
    lap_outlasts_gap(passes[from], passes[to], least, gap)
  }
}

proof fn lap_outlasts_gap(from: Instant, to: Instant, least: Int, gap: Int) {
  require excess(from, to, least) >= 0,
    excess(from, to, least_gap_micros) >= 0,
    gap <= max(least, bursts.in_halves(least_gap_micros))
  claim not is_within_half(from, to, gap)
}

proof fn passes_are_the_times(
  times: [Instant?],
  crossings: Crossings,
  own: [List<Instant>],
  passes: [Instant],
  course: Course,
  fastest: Pace,
) {
  require are_well_spaced(passes, course, fastest), has_only_passes(own, crossings, passes, course)
  require rules.has_right_times(times, crossings, course, fastest)
  claim identical(times, as_times(passes))

  whole = as_times(passes)
  every_pass_counts(crossings.arrivals, passes, course)
  prove crossings.starts.has(passes[0])
  if course.is_repeated(0) {
    prove is_pass(crossings.starts[0], 0, passes, course)
    repeated_start_is_kept(times, whole, crossings, course)
  } else {
    prove every start in crossings.starts { start == passes[0] }
    prove times[0] == passes[0]
    rules.start_decides_times(times, whole, crossings.arrivals, course, whole.size)
  }
}

proof fn passes_raise_no_flag(
  run: Run,
  crossings: Crossings,
  own: [List<Instant>],
  passes: [Instant],
  course: Course,
  fastest: Pace,
) {
  require are_well_spaced(passes, course, fastest), identical(run.times, as_times(passes))
  require has_only_passes(own, crossings, passes, course)
  require rules.follows_rules(run, crossings, own, course, fastest)
  claim run.flags.is_empty()

  times = run.times
  arrivals = crossings.arrivals
  prove every from in 0..times.size, to in from + 1..times.size {
    not paces.is_too_fast(course.distances, times, fastest, from, to)
  }

  prove every point in 1..times.size, later in own[course.mat_at[point]] {
    not rules.is_later_read(
      later,
      passes[point],
      arrivals[course.mat_at[point]],
      course.is_repeated(course.mat_at[point]),
    )
  } by {
    prove is_pass(later, course.mat_at[point], passes, course)
    prove arrivals[course.mat_at[point]].has(later)
  }

  prove every point: Size {
    not rules.was_too_fast_from_later_read(point, times, own, arrivals, course, fastest)
  }

  if not course.is_repeated(0) {
    prove every start in crossings.starts { start == passes[0] }
    prove not rules.set_off_twice(crossings)
  }

  prove every mat in 1..arrivals.size { not rules.was_only_before(times[0], mat, crossings) } by {
    prove arrivals[mat].has(passes[course.mats[mat].last_point])
  }

  prove every mat in 0..arrivals.size, crossing in arrivals[mat] {
    not is_waiting(crossing, mat, times, course)
  }

  prove every point in 0..times.size { times[point] is not none }
  prove every from: Size, to: Size { not rules.has_no_read_between(from, to, times, course) } by {
    prove if from + 1 < times.size { times[from + 1] is not none }
  }

  prove every point: Size { not rules.was_last_timed_at(point, times, course) } by {
    prove times[times.size - 1] is not none
  }

  prove every point: Size { not rules.is_first_missed_lap(point, times, course) }
  prove every flag in run.flags { flag is not :too_fast(_, _) | :out_of_order(_) }
  if run.flags.first() is some(flag) { prove run.flags.has(flag) }
}
