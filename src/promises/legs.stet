// My legs agree with my reads and my splits.
part of promises

// A leg's time runs from a moment when one of its mats read me to a later one when the other did.
pub proof fn no_leg_is_made_up(race: Race, reads: [Read], runner: Int, run: Run, from: Size) {
  require is_right_run(race, reads, runner, run), from + 1 < race.course.mat_at.size
  claim if run.leg_time(from) is some(seconds) {
    seconds > 0 and any left: Instant, arrived: Instant {
      was_read_at(race, reads, runner, from, left)
        and was_read_at(race, reads, runner, from + 1, arrived)
        and is_time_between(seconds, left, arrived)
    }
  }

  time_is_a_crossing(race, reads, runner, run, from)
  time_is_a_crossing(race, reads, runner, run, from + 1)
}

// My legs never contradict my splits. A leg is what I get by taking one split from the next, or a
// second more, and it's only blank if a split is missing or that leaves nothing.
pub proof fn legs_agree_with_splits(race: Race, reads: [Read], runner: Int, run: Run, from: Size) {
  require is_right_run(race, reads, runner, run), from + 1 < race.course.mat_at.size
  claim if run.splits[from] is some(near) and run.splits[from + 1] is some(far) {
    if run.leg_time(from) is some(seconds) {
      far - near <= seconds <= far - near + 1
    } else {
      far <= near
    }
  } else {
    run.leg_time(from) is none
  }

  if run.times[0] is some(start)
      and run.times[from] is some(left)
      and run.times[from + 1] is some(arrived)
      and run.splits[from] is some(near)
      and run.splits[from + 1] is some(far) {
    leg_is_near_difference(start, left, arrived, near, far)
    prove every seconds: Int {
      if is_time_between(seconds, left, arrived) { far - near <= seconds <= far - near + 1 }
    }
  }
}

// Rounding adds under a second to each split, so their difference is within a second of the leg.
proof fn leg_is_near_difference(
  start: Instant,
  left: Instant,
  arrived: Instant,
  near: Int,
  far: Int,
) {
  require is_time_between(near, start, left), is_time_between(far, start, arrived)

  spec least = (far - near - 1) * 1_000_000
  spec most = (far - near + 1) * 1_000_000
  claim excess(left, arrived, least) > 0 and excess(left, arrived, most) < 0

  prove excess(start, arrived, (far - 1) * 1_000_000) * left.parts
    == excess(start, left, near * 1_000_000) * arrived.parts
      + excess(left, arrived, least) * start.parts
  prove excess(start, arrived, far * 1_000_000) * left.parts
    == excess(start, left, (near - 1) * 1_000_000) * arrived.parts
      + excess(left, arrived, most) * start.parts
}
