// Says what one runner's result has to be, given their crossings. Only claims use this module, and
// it calls none of the code that it judges.
import ./instants { Instant, excess, is_in_order }
import ./runs { Crossings }

pub spec fn are_in_order(crossings: Crossings) -> Bool {
  every at_mat in crossings { is_in_order(at_mat) }
}

// How many of the other mats the runner crossed after `start`.
pub spec fn mats_after(start: Instant, crossings: Crossings) -> Int {
  crossings[1..].count(at_mat => any crossing in at_mat { excess(start, crossing, 0) > 0 })
}

// The start is the latest of the start crossings that are followed by the most mats.
pub spec fn is_right_start(start: Instant?, crossings: Crossings) -> Bool {
  chosen = start else return crossings[0].is_empty()
  crossings[0].has(chosen) and every other in crossings[0] {
    if excess(chosen, other, 0) > 0 {
      mats_after(other, crossings) < mats_after(chosen, crossings)
    } else {
      mats_after(other, crossings) <= mats_after(chosen, crossings)
    }
  }
}

// A crossing can count if it's after the start, or if there's no start.
spec fn can_count(crossing: Instant, start: Instant?) -> Bool {
  if start is some(left) { excess(left, crossing, 0) > 0 } else { true }
}

// At any other mat, the time is the earliest crossing that can count.
pub spec fn is_right_time(time: Instant?, start: Instant?, at_mat: [Instant]) -> Bool {
  chosen = time else return every other in at_mat { not can_count(other, start) }
  at_mat.has(chosen) and can_count(chosen, start) and every other in at_mat {
    if can_count(other, start) { excess(chosen, other, 0) >= 0 }
  }
}

pub spec fn has_right_times(times: [Instant?], crossings: Crossings) -> Bool {
  times.size == crossings.size
    and is_right_start(times[0], crossings)
    and every mat in 1..times.size { is_right_time(times[mat], times[0], crossings[mat]) }
}

// Walking back over the start loses a runner no time: a mat that they crossed after any crossing of
// the start is timed.
pub proof fn walking_home_loses_nothing(
  times: [Instant?],
  crossings: Crossings,
  mat: Int,
  start: Instant,
  crossing: Instant,
) {
  require are_in_order(crossings), has_right_times(times, crossings), 0 < mat < crossings.size
  require crossings[0].has(start), crossings[mat].has(crossing), excess(start, crossing, 0) > 0
  claim times[0] is not none and times[mat] is not none
}

// A warm-up isn't counted in a runner's time: they don't cross the start again until they've
// reached another mat.
pub proof fn warm_up_is_left_out(
  times: [Instant?],
  crossings: Crossings,
  start: Instant,
  later: Instant,
) {
  require are_in_order(crossings), has_right_times(times, crossings), times[0] == start
  require crossings[0].has(later), excess(start, later, 0) > 0
  claim any mat in 1..times.size { times[mat] is some(time) and excess(time, later, 0) >= 0 }

  // The later start is followed by fewer mats, so some mat was only crossed between the two.
  prove mats_after(later, crossings) < mats_after(start, crossings)
  prove any at_mat in crossings[1..] {
    (any crossing in at_mat { excess(start, crossing, 0) > 0 })
      and not any crossing in at_mat { excess(later, crossing, 0) > 0 }
  }
}

pub proof fn first_start_has_most_mats(crossings: Crossings) {
  require are_in_order(crossings)
  claim every start in crossings[0] {
    mats_after(start, crossings) <= mats_after(crossings[0][0], crossings)
  }
}
