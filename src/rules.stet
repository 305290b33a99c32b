// Says what one runner's result has to be, given their crossings and reads. Only claims use this
// module, and it calls none of the code that it judges.
import ./instants { Instant, excess, is_in_order }
import ./paces { Distance, Pace, is_too_fast }
import ./runs { Crossings, Flag, Run }

pub spec fn are_in_order(crossings: Crossings) -> Bool {
  every at_mat in crossings { is_in_order(at_mat) }
}

// How many of the other mats the runner crossed after `start`.
pub spec fn mats_after(start: Instant, crossings: Crossings) -> Int {
  crossings[1..].count(at_mat => any crossing in at_mat { excess(start, crossing, 0) > 0 })
}

// The start is the latest of the start crossings that are followed by the most mats.
pub spec fn is_right_start(start: Instant?, crossings: Crossings) -> Bool {
  chosen = start else return crossings[0].is_empty()
  crossings[0].has(chosen) and every other in crossings[0] {
    if excess(chosen, other, 0) > 0 {
      mats_after(other, crossings) < mats_after(chosen, crossings)
    } else {
      mats_after(other, crossings) <= mats_after(chosen, crossings)
    }
  }
}

// A crossing can count if it's after the start, or if there's no start.
spec fn can_count(crossing: Instant, start: Instant?) -> Bool {
  if start is some(left) { excess(left, crossing, 0) > 0 } else { true }
}

// At any other mat, the time is the earliest crossing that can count.
pub spec fn is_right_time(time: Instant?, start: Instant?, at_mat: [Instant]) -> Bool {
  chosen = time else return every other in at_mat { not can_count(other, start) }
  at_mat.has(chosen) and can_count(chosen, start) and every other in at_mat {
    if can_count(other, start) { excess(chosen, other, 0) >= 0 }
  }
}

pub spec fn has_right_times(times: [Instant?], crossings: Crossings) -> Bool {
  times.size == crossings.size
    and is_right_start(times[0], crossings)
    and every mat in 1..times.size { is_right_time(times[mat], times[0], crossings[mat]) }
}

// Whether `seconds` is the exact time from one crossing to the other, rounded up. There's no time
// without both crossings.
pub spec fn is_time_between(seconds: Int?, from: Instant?, to: Instant?) -> Bool {
  (some(left), some(arrived)) = (from, to) else return seconds is none
  seconds is some(whole)
    and excess(left, arrived, whole * 1_000_000) <= 0
    and excess(left, arrived, (whole - 1) * 1_000_000) > 0
}

pub spec fn has_right_splits(run: Run) -> Bool {
  run.splits.size == run.times.size
    and every mat, split in run.splits { is_time_between(split, run.times[0], run.times[mat]) }
}

// Whether some part of the course from one mat to the other is flagged as too fast.
pub spec fn is_flagged_within(run: Run, from: Int, to: Int) -> Bool {
  any flag in run.flags {
    flag is :too_fast(stretch, _) and from <= stretch.from and stretch.to <= to
  }
}

// A runner is flagged as too fast if, and only if, they were too fast between two mats. The flag
// has the time that they took.
pub spec fn has_right_pace_flags(run: Run, distances: [Distance], fastest: Pace) -> Bool {
  misses_none = every from in 0..run.times.size, to in from + 1..run.times.size {
    if is_too_fast(distances, run.times, fastest, from, to) { is_flagged_within(run, from, to) }
  }

  misses_none and every flag in run.flags {
    if flag is :too_fast(stretch, seconds) {
      is_too_fast(distances, run.times, fastest, stretch.from, stretch.to)
        and is_time_between(seconds, run.times[stretch.from], run.times[stretch.to])
    }
  }
}

// Whether `mat` read the runner ten seconds or more after the crossing that counts, and they went
// on from that read too fast.
pub spec fn was_too_fast_from_later_read(
  mat: Int,
  times: [Instant?],
  reads: [List<Instant>],
  distances: [Distance],
  fastest: Pace,
) -> Bool {
  0 < mat < min(times.size, reads.size)
    and times[mat] is some(counted)
    and any later in reads[mat], to in mat + 1..times.size {
      excess(counted, later, 10_000_000) >= 0
        and paces.is_too_fast_from(distances, times, fastest, mat, later, to)
    }
}

pub spec fn has_right_later_read_flags(
  flags: [Flag],
  times: [Instant?],
  reads: [List<Instant>],
  distances: [Distance],
  fastest: Pace,
) -> Bool {
  every mat: Size {
    flags.has(:too_fast_from_later_read(mat))
      == was_too_fast_from_later_read(mat, times, reads, distances, fastest)
  }
}

// Whether the runner crossed another mat after `left` and before `back`.
pub spec fn was_away_between(left: Instant, back: Instant, crossings: Crossings) -> Bool {
  any mat in 1..crossings.size, crossing in crossings[mat] {
    excess(left, crossing, 0) > 0 and excess(crossing, back, 0) > 0
  }
}

pub spec fn set_off_twice(crossings: Crossings) -> Bool {
  any left in crossings[0], back in crossings[0] {
    was_away_between(left, back, crossings) and mats_after(back, crossings) > 0
  }
}

// Each of the other flags is given just when its reason holds.
pub spec fn has_right_start_flags(flags: [Flag], times: [Instant?], crossings: Crossings) -> Bool {
  flags.has(:no_start) == (crossings[0].is_empty() and any at_mat in crossings { at_mat.size > 0 })
    and flags.has(:several_starts) == set_off_twice(crossings)
    and every mat: Size {
      flags.has(:only_before_start(mat))
        == (mat < min(times.size, crossings.size)
          and times[mat] is none
          and crossings[mat].size > 0)
    }
}

// Walking back over the start loses a runner no time: a mat that they crossed after any crossing of
// the start is timed.
pub proof fn walking_home_loses_nothing(
  times: [Instant?],
  crossings: Crossings,
  mat: Int,
  start: Instant,
  crossing: Instant,
) {
  require are_in_order(crossings), has_right_times(times, crossings), 0 < mat < crossings.size
  require crossings[0].has(start), crossings[mat].has(crossing), excess(start, crossing, 0) > 0
  claim times[0] is not none and times[mat] is not none
}

// A warm-up isn't counted in a runner's time: they don't cross the start again until they've
// reached another mat.
pub proof fn warm_up_is_left_out(
  times: [Instant?],
  crossings: Crossings,
  start: Instant,
  later: Instant,
) {
  require are_in_order(crossings), has_right_times(times, crossings), times[0] == start
  require crossings[0].has(later), excess(start, later, 0) > 0
  claim any mat in 1..times.size { times[mat] is some(time) and excess(time, later, 0) >= 0 }

  // The later start is followed by fewer mats, so some mat was only crossed between the two.
  prove mats_after(later, crossings) < mats_after(start, crossings)
  prove any at_mat in crossings[1..] {
    (any crossing in at_mat { excess(start, crossing, 0) > 0 })
      and not any crossing in at_mat { excess(later, crossing, 0) > 0 }
  }
}

pub proof fn first_start_has_most_mats(crossings: Crossings) {
  require are_in_order(crossings)
  claim every start in crossings[0] {
    mats_after(start, crossings) <= mats_after(crossings[0][0], crossings)
  }
}
