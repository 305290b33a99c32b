// An impossible pace is flagged, and a believable one isn't.
part of promises

// Whether going from one mat to another between these times beats the fastest believable pace.
spec fn beats_pace(race: Race, from: Int, left: Instant, to: Int, arrived: Instant) -> Bool {
  0 <= from < to < race.course.mat_at.size
    and excess(left, arrived, least_between(race, from, to)) < 0
}

// If two mats that are listed once read me, and no choice of those reads gives a believable pace,
// I'm flagged for review.
pub proof fn shortcut_is_flagged(
  race: Race,
  reads: [Read],
  runner: Int,
  run: Run,
  from: Int,
  to: Int,
) {
  require is_right_run(race, reads, runner, run)
  require is_passed_once(race, from), is_passed_once(race, to)
  require any left: Instant { was_read_at(race, reads, runner, from, left) }
  require any arrived: Instant { was_read_at(race, reads, runner, to, arrived) }
  require every left: Instant, arrived: Instant {
    if was_read_at(race, reads, runner, from, left)
        and was_read_at(race, reads, runner, to, arrived) {
      beats_pace(race, from, left, to, arrived)
    }
  }

  claim run.flags.size > 0

  // If either mat has no time, it was only crossed before the start, and that has its own flag.
  prove 0 <= from < to < race.course.mat_at.size

  time_is_a_crossing(race, reads, runner, run, from)
  time_is_a_crossing(race, reads, runner, run, to)
  first_crossing_counts(race, reads, runner, run, to)
  if from > 0 { first_crossing_counts(race, reads, runner, run, from) }
  prove from > 0 or run.times[0] is not none

  distances = race.course.distances
  if run.times[from] is some(left) and run.times[to] is some(arrived) {
    prove was_read_at(race, reads, runner, from, left)
      and was_read_at(race, reads, runner, to, arrived)
    prove paces.is_too_fast(distances, run.times, race.fastest, from, to)
  }
}

// Waiting near a mat doesn't hide a shortcut. If any of my crossings of it after I started is too
// close to my time at a mat farther on, I'm flagged for review.
pub proof fn waiting_hides_no_shortcut(
  race: Race,
  reads: [Read],
  runner: Int,
  run: Run,
  from: Int,
  left: Instant,
  to: Int,
) {
  require is_right_run(race, reads, runner, run), 0 < from < to < race.course.mat_at.size
  require is_passed_once(race, from)
  require is_crossing(race, reads, runner, race.course.mat_at[from], left, :arrival)
  require run.times[0] is some(start) and excess(start, left, 0) > 0
  require run.times[to] is some(arrived)
    and excess(left, arrived, 0) >= 0
    and beats_pace(race, from, left, to, arrived)
  claim run.flags.size > 0

  // Any crossing but the one that counts comes at least ten seconds after it.
  first_crossing_counts(race, reads, runner, run, from)
  time_is_a_crossing(race, reads, runner, run, from)
  if run.times[from] == left {
    prove paces.is_too_fast(race.course.distances, run.times, race.fastest, from, to)
  } else if run.times[from] is some(counted) {
    reads_differ(race, reads, runner, race.course.mat_at[from], counted, left)
    prove excess(counted, left, 0) > 0
    later_read_is_judged(race, reads, runner, run, from, left, to)
  }
}

// Whether this point's mat read me at `time`, and not on a later lap. At a repeated mat, the read
// has to come before the burst after the one that counts.
spec fn was_read_for(
  race: Race,
  reads: [Read],
  runner: Int,
  run: Run,
  point: Int,
  time: Instant,
) -> Bool {
  if not was_read_at(race, reads, runner, point, time) { return false }
  if is_passed_once(race, point) { return true }
  run.times.get(point) is some(some(counted)) and every next: Instant {
    if is_crossing(race, reads, runner, race.course.mat_at[point], next, :arrival)
        and excess(counted, next, 0) > 0 {
      excess(time, next, 0) > 0
    }
  }
}

// Standing on a mat hides no shortcut, whether or not it's repeated. If I get from any such read to
// my time at a point farther on, and beat the pace by ten seconds or more, I'm flagged for review.
pub proof fn standing_hides_no_shortcut(
  race: Race,
  reads: [Read],
  runner: Int,
  run: Run,
  from: Int,
  left: Instant,
  to: Int,
) {
  require is_right_run(race, reads, runner, run), 0 < from < to < race.course.mat_at.size
  require was_read_for(race, reads, runner, run, from, left)
  require run.times[to] is some(arrived)
    and excess(left, arrived, 0) >= 0
    and excess(left, arrived, least_between(race, from, to) - passing_micros) <= 0
  claim run.flags.size > 0

  // If `from` has no time, it was only crossed before the start, and that has its own flag. If this
  // read is less than ten seconds after the crossing that counts, the stretch itself is too fast.
  if is_passed_once(race, from) { first_crossing_counts(race, reads, runner, run, from) }
  distances = race.course.distances
  if run.times[from] is some(counted) and run.times[to] is some(arrived) {
    if excess(counted, left, passing_micros) >= 0 {
      later_read_is_judged(race, reads, runner, run, from, left, to)
    } else {
      instants.quick_spans_add_up(
        counted,
        left,
        arrived,
        passing_micros,
        least_between(race, from, to) - passing_micros,
      )
      prove paces.is_too_fast(distances, run.times, race.fastest, from, to)
    }
  }
}

// I'm only called too fast or out of order if two of my own reads beat the pace, from the mat that
// the flag names.
pub proof fn nobody_is_wrongly_accused(race: Race, reads: [Read], runner: Int, run: Run) {
  require is_right_run(race, reads, runner, run)
  claim every flag in run.flags {
    if flag is :too_fast(stretch, _) | :out_of_order(stretch) {
      any left: Instant, arrived: Instant {
        was_read_at(race, reads, runner, stretch.from, left)
          and was_read_at(race, reads, runner, stretch.to, arrived)
          and beats_pace(race, stretch.from, left, stretch.to, arrived)
      }
    }
  }

  claim every flag in run.flags {
    if flag is :too_fast_from_later_read(from) {
      any to in 0..race.course.mat_at.size, left: Instant, arrived: Instant {
        was_read_at(race, reads, runner, from, left)
          and was_read_at(race, reads, runner, to, arrived)
          and beats_pace(race, from, left, to, arrived)
      }
    }
  }

  distances = race.course.distances
  prove every point in 0..race.course.mat_at.size {
    if run.times[point] is some(time) { was_read_at(race, reads, runner, point, time) }
  } by {
    time_is_a_crossing(race, reads, runner, run, point)
  }

  prove every from: Size {
    if run.flags.has(:too_fast_from_later_read(from)) {
      any to in 0..race.course.mat_at.size, left: Instant {
        was_read_at(race, reads, runner, from, left)
          and paces.is_too_fast_from(distances, run.times, race.fastest, from, left, to)
      }
    }
  }
}

proof fn later_read_is_judged(
  race: Race,
  reads: [Read],
  runner: Int,
  run: Run,
  from: Int,
  left: Instant,
  to: Int,
) {
  require is_right_run(race, reads, runner, run), 0 < from < to < race.course.mat_at.size
  require was_read_for(race, reads, runner, run, from, left)
  require run.times[from] is some(counted) and excess(counted, left, passing_micros) >= 0
  require run.times[to] is some(arrived)
    and excess(left, arrived, 0) >= 0
    and beats_pace(race, from, left, to, arrived)
  claim run.flags.has(:too_fast_from_later_read(from))

  mat = race.course.mat_at[from]
  some(counted) = run.times[from] else return
  prove every own: List<List<Instant>>, crossings: Crossings {
    if are_own_reads(race, reads, runner, own) and are_crossings(race, reads, runner, crossings) {
      rules.was_too_fast_from_later_read(
        from, run.times, own, crossings.arrivals, race.course, race.fastest,
      )
    }
  } by {
    prove own[mat].has(left)
    prove every next in crossings.arrivals[mat] {
      is_crossing(race, reads, runner, mat, next, :arrival)
    }

    prove rules.is_later_read(left, counted, crossings.arrivals[mat], race.course.is_repeated(mat))
  }
}
