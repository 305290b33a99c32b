// Works out one runner's splits, and the reasons to review them, from their crossings and reads.
import ./bursts { quiet_micros }
import ./instants { Instant, seconds_between, takes_less_than }
import ./paces { Distance, Pace, Stretch }
import ./rules { are_in_order, is_right_start, mats_after }

// One runner's crossings of each mat, in order of time. The first mat is the start.
pub type Crossings = List<List<Instant>> where it.size > 0

pub type Flag =
  | too_fast(Stretch, seconds: Int)  // The seconds are 0 or less if the mats were out of order.
  | too_fast_from_later_read(mat: Size)
  | no_start
  | several_starts
  | only_before_start(mat: Size)

// `times` has the crossing that counts for each mat, and `splits` the seconds from the start to it.
pub data Run { times: List<Instant?>, splits: List<Int?>, flags: List<Flag> }

pub fn Run.net_time(self) -> Int? {
  // The net time is the split at the finish, which is the last mat.
  claim if @splits.size > 0 { result == @splits[@splits.size - 1] }

  try @splits.last()
}

fn first_after(start: Instant, crossings: [Instant]) -> Instant? {
  crossings.first_where(crossing => start.is_before(crossing))
}

fn count_mats_after(start: Instant, crossings: Crossings) -> Int {
  proved require are_in_order(crossings)
  claim result == mats_after(start, crossings)

  crossings[1..].count(at_mat => at_mat.last() is some(last) and start.is_before(last))
}

// Runners cross the start as they warm up and again as they walk home. The crossing that counts is
// the latest of those that are followed by the most mats.
fn choose_start(crossings: Crossings) -> Instant? {
  proved require are_in_order(crossings)
  claim is_right_start(result, crossings)

  proof rules.first_start_has_most_mats(crossings)
  starts = crossings[0]
  most_mats = count_mats_after(try starts.first(), crossings)
  starts.last_where(start => count_mats_after(start, crossings) == most_mats)
}

// Whether the runner went from the start to another mat, came back, and did so again.
fn has_several_starts(crossings: Crossings) -> Bool {
  proved require are_in_order(crossings)
  claim result == rules.set_off_twice(crossings)

  first_start = crossings[0].first() else return false
  reached = crossings[1..].filter_map(at_mat => first_after(first_start, at_mat))
  crossings[0].any(
    start => reached.any(time => time.is_before(start)) and count_mats_after(start, crossings) > 0
  )
}

// Without a start there are no splits, but the first crossings can still show an impossible pace.
fn choose_times(crossings: Crossings) -> List<Instant?> {
  proved require are_in_order(crossings)
  claim rules.has_right_times(result, crossings)

  start = choose_start(crossings) else return crossings.map(at_mat => at_mat.first())
  List.filled_by(crossings.size, mat => if mat == 0 {
    some(start)
  } else {
    first_after(start, crossings[mat])
  })
}

fn seconds_for(times: [Instant?], from: Size, to: Size) -> Int? {
  seconds_between(try times[from], try times[to])
}

fn start_flags(crossings: Crossings, times: [Instant?]) -> List<Flag> {
  proved require are_in_order(crossings), rules.has_right_times(times, crossings)
  claim rules.has_right_start_flags(result, times, crossings)
  claim every flag in result { flag is not :too_fast(_, _) | :too_fast_from_later_read(_) }

  if times[0] is none {
    return if times.any(time => time is not none) { [:no_start] } else { [] }
  }

  var flags = List<Flag>()
  if has_several_starts(crossings) { flags.push(:several_starts) }
  for mat, time in times {
    if time is none and not crossings[mat].is_empty() { flags.push(:only_before_start(mat)) }
  }

  flags
}

fn pace_flag(times: [Instant?], stretch: Stretch) -> Flag {
  :too_fast(
    stretch,
    seconds_for(times, stretch.from, stretch.to) else panic("both mats were crossed"),
  )
}

// A runner who drops out at a mat and is later driven on from it has believable splits. Only their
// later reads at that mat give them away, whether they stood on it or crossed it again. Anyone is
// read a few times as they pass, so those first seconds aren't held against them. Coming back to
// the start has a flag of its own.
fn later_read_flags(
  reads: [List<Instant>],
  times: [Instant?],
  distances: [Distance],
  fastest: Pace,
) -> List<Flag> {
  require times.size == reads.size, distances.size == reads.size
  claim rules.has_right_later_read_flags(result, times, reads, distances, fastest)
  claim every flag in result { flag is :too_fast_from_later_read(_) }

  var flags = List<Flag>()
  for mat in 1..reads.size {
    invariant every other: Size {
      flags.has(:too_fast_from_later_read(other))
        == (other < mat
          and rules.was_too_fast_from_later_read(other, times, reads, distances, fastest))
    }

    counted = times[mat] else continue
    if reads[mat].any(
      later => not takes_less_than(counted, later, quiet_micros)
        and paces.goes_on_too_fast(distances, times, fastest, mat, later)
    ) {
      flags.push(:too_fast_from_later_read(mat))
    }
  }

  flags
}

// `reads` has the true time of each of the runner's reads, mat by mat.
pub fn time_run(
  crossings: Crossings,
  reads: [List<Instant>],
  distances: [Distance],
  fastest: Pace,
) -> Run {
  require reads.size == crossings.size, distances.size == crossings.size
  proved require are_in_order(crossings)
  claim rules.has_right_times(result.times, crossings)
  claim rules.has_right_splits(result)
  claim rules.has_right_pace_flags(result, distances, fastest)
  claim rules.has_right_start_flags(result.flags, result.times, crossings)
  claim rules.has_right_later_read_flags(result.flags, result.times, reads, distances, fastest)

  times = choose_times(crossings)
  splits = List.filled_by(times.size, mat => seconds_for(times, 0, mat))
  pace_flags =
    paces.impossible_stretches(distances, times, fastest).map(stretch => pace_flag(times, stretch))
  flags =
    start_flags(crossings, times) + pace_flags + later_read_flags(reads, times, distances, fastest)
  Run { times, splits, flags }
}
