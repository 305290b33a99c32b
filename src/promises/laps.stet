// What I can count on when the course passes a mat more than once.
part of promises

// No crossing of mine counts at two points, and at any one mat my earlier crossings count for
// nearer points. The farther one begins a new burst, so milling about earns no lap.
pub proof fn laps_are_in_order(
  race: Race,
  reads: [Read],
  runner: Int,
  run: Run,
  near: Int,
  far: Int,
) {
  require is_right_run(race, reads, runner, run), 0 <= near < far < race.course.mat_at.size
  require race.course.mat_at[near] == race.course.mat_at[far]
  claim if run.times[near] is some(first) and run.times[far] is some(second) {
    excess(first, second, least_gap_micros) >= 0
      and is_crossing(race, reads, runner, race.course.mat_at[far], second, :arrival)
  }

  time_is_a_crossing(race, reads, runner, run, near)
  time_is_a_crossing(race, reads, runner, run, far)
  mat = race.course.mat_at[far]
  if run.times[near] is some(first) and run.times[far] is some(second) {
    prove every crossings: Crossings {
      if are_crossings(race, reads, runner, crossings)
          and rules.has_right_times(run.times, crossings, race.course, race.fastest) {
        first != second and excess(first, second, 0) >= 0
      }
    } by {
      prove rules.is_right_time(second, run.times[..far], crossings.arrivals, race.course)
      if near > 0 {
        prove is_waiting(second, mat, run.times[..near], race.course)
      }
    }

    reads_differ(race, reads, runner, mat, first, second)
  }
}

// No lap of mine is dropped silently. Each of my crossings of a repeated mat after my start counts
// at one of its points, or I'm flagged for it.
pub proof fn no_crossing_is_lost(
  race: Race,
  reads: [Read],
  runner: Int,
  run: Run,
  mat: Size,
  time: Instant,
) {
  require is_right_run(race, reads, runner, run),
    mat < race.course.mats.size,
    race.course.is_repeated(mat)
  require is_crossing(race, reads, runner, mat, time, :arrival), can_count(time, run.times[0])
  claim run.flags.has(:extra_crossing(mat)) or any point in 1..run.times.size {
    race.course.mat_at[point] == mat and run.times[point] == time
  }

  prove every crossings: Crossings {
    if are_crossings(race, reads, runner, crossings) { crossings.arrivals[mat].has(time) }
  }
}

// If I finish with no flag, I have a time at every point of every repeated mat.
pub proof fn unflagged_finisher_has_every_lap(
  race: Race,
  reads: [Read],
  runner: Int,
  run: Run,
  point: Int,
) {
  require is_right_run(race, reads, runner, run), 0 <= point < race.course.mat_at.size
  require race.course.is_repeated(race.course.mat_at[point])
  require run.net_time() is not none, run.flags.is_empty()
  claim run.splits[point] is not none

  prove every flag: Flag { not run.flags.has(flag) }

  no_lap_is_missed(run.times, race.course, point + 1)
}

// If no missed lap is the first, there's none among the first `count` points.
proof fn no_lap_is_missed(times: [Instant?], course: Course, count: Size) {
  require every point: Size { not rules.is_first_missed_lap(point, times, course) }
  claim every point in 0..count { not rules.is_missed_lap(point, times, course) }

  if count > 0 { no_lap_is_missed(times, course, count - 1) }
}

// On a course that lists each mat once, my time at each is my first crossing after the start, and I
// get none of the flags for laps.
pub proof fn plain_course_has_no_laps(race: Race, reads: [Read], runner: Int, run: Run) {
  require is_right_run(race, reads, runner, run)
  require every mat in 0..race.course.mats.size { not race.course.is_repeated(mat) }
  claim every flag in run.flags {
    flag is not :no_read_between(_) | :extra_crossing(_) | :last_timed_at(_) | :no_time_at(_)
  }

  claim any crossings: Crossings {
    are_crossings(race, reads, runner, crossings)
      and rules.has_right_single_start(run.times, crossings, race.course, race.fastest)
      and every point in 1..run.times.size {
        rules.is_first_after(
          run.times[point],
          run.times[0],
          crossings.arrivals[race.course.mat_at[point]],
        )
      }
  }

  prove every point in 1..run.times.size, crossings: Crossings {
    if are_crossings(race, reads, runner, crossings)
        and rules.has_right_times(run.times, crossings, race.course, race.fastest) {
      rules.is_first_after(
        run.times[point],
        run.times[0],
        crossings.arrivals[race.course.mat_at[point]],
      )
    }
  } by {
    single_mat_takes_first_crossing(run.times, crossings.arrivals, race.course, point)
  }

  prove every stretch: paces.Stretch { not run.flags.has(:no_read_between(stretch)) }
  prove every mat: Size { not run.flags.has(:extra_crossing(mat)) }
  prove every point: Size { not run.flags.has(:last_timed_at(point)) }
  prove every point: Size { not run.flags.has(:no_time_at(point)) }
  prove every flag in run.flags { run.flags.has(flag) }
}
