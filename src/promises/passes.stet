// Steps about a runner who passes every point in order, which clean runs and cool-downs share.
part of promises

// `passes` has a time for each point. This is whether `time` is one of those at this mat.
spec fn is_pass(time: Instant, mat: Int, passes: [Instant], course: Course) -> Bool {
  any point in 0..min(passes.size, course.mat_at.size) {
    course.mat_at[point] == mat and passes[point] == time
  }
}

// Whether `time` is after the first of the passes, and no later than the last.
spec fn is_during(time: Instant, passes: [Instant]) -> Bool {
  passes.size > 0
    and excess(passes[0], time, 0) > 0
    and excess(time, passes[passes.size - 1], 0) >= 0
}

// Whether the passes are the only crossings during the race.
spec fn is_clean_during_race(arrivals: [List<Instant>], passes: [Instant], course: Course) -> Bool {
  arrivals.size == course.mats.size and every mat in 0..arrivals.size, time: Instant {
    if is_during(time, passes) {
      arrivals[mat].has(time) == is_pass(time, mat, passes, course)
    }
  }
}

// The passes, as the times of a run in which every point counts.
spec fn as_times(passes: [Instant]) -> [Instant?] { passes.map(time => some(time)) }

// If the first pass is the start, each of the others counts for its own point.
proof fn every_pass_counts(arrivals: [List<Instant>], passes: [Instant], course: Course) {
  require passes.size == course.mat_at.size, instants.is_in_order(passes)
  require is_clean_during_race(arrivals, passes, course)
  claim are_counted(as_times(passes), arrivals, course)

  whole = as_times(passes)
  prove every point in 1..passes.size {
    rules.is_right_time(whole[point], whole[..point], arrivals, course)
  } by {
    next_point_takes_its_pass(whole[..point], arrivals, passes, course)
  }
}

// If each point so far has its pass, so has the next.
proof fn next_point_takes_its_pass(
  so_far: [Instant?],
  arrivals: [List<Instant>],
  passes: [Instant],
  course: Course,
) {
  require passes.size == course.mat_at.size,
    instants.is_in_order(passes),
    is_clean_during_race(arrivals, passes, course)
  require 0 < so_far.size < passes.size, every point, time in so_far { time == passes[point] }
  claim rules.is_right_time(passes[so_far.size], so_far, arrivals, course)

  point = so_far.size
  prove is_during(passes[point], passes)
  prove every other in 0..passes.size {
    is_waiting(passes[other], course.mat_at[other], so_far, course) == (other >= point)
  }

  prove every mat in 0..arrivals.size, crossing in arrivals[mat] {
    if is_waiting(crossing, mat, so_far, course) { excess(passes[point], crossing, 0) >= 0 }
  }
}

// From the first crossing of a repeated start mat every point counts, so no more can count without
// it.
proof fn repeated_start_is_kept(
  times: [Instant?],
  whole: [Instant?],
  crossings: Crossings,
  course: Course,
) {
  require rules.fit(crossings, course), rules.has_right_lap_start(times, crossings, course)
  require are_counted(whole, crossings.arrivals, course), every time in whole { time is not none }
  require whole[0] == crossings.starts.first()
  claim identical(times, whole)

  prove every started: List<Instant?> {
    if are_counted(started, crossings.arrivals, course) and started[0] == whole[0] {
      identical(started, whole) and rules.points_counted(started) == whole.size
    }
  } by {
    rules.start_decides_times(started, whole, crossings.arrivals, course, whole.size)
  }
}
