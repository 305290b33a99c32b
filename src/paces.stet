// Finds the stretches that a runner covered impossibly fast.
import ./instants { Instant, excess, takes_less_than }

pub type Km = Decimal(6)
pub type Distance = Km where it >= 0

// In seconds for each kilometer.
pub type Pace = Int where it > 0

// The part of the course between two points, which are given by their positions in the course.
pub data Stretch { from: Size, to: Size }

// Whether the runner crossed both points, in less time than the pace allows. A millionth of a
// kilometer at one second for each kilometer takes one microsecond.
pub spec fn is_too_fast(
  distances: [Distance],
  times: [Instant?],
  pace: Pace,
  from: Int,
  to: Int,
) -> Bool {
  0 <= from < to < min(times.size, distances.size)
    and times[from] is some(left)
    and times[to] is some(arrived)
    and excess(left, arrived, (distances[to].units - distances[from].units) * pace) < 0
}

pub spec fn has_one_within(stretches: [Stretch], from: Int, to: Int) -> Bool {
  any stretch in stretches { from <= stretch.from and stretch.to <= to }
}

// `times` has the runner's crossing at each point, or none where they were missed. Each crossing
// is compared with the nearest one before it on the course.
pub fn impossible_stretches(
  distances: [Distance],
  times: [Instant?],
  fastest: Pace,
) -> List<Stretch> {
  require distances.size == times.size

  // No stretch is accused wrongly.
  claim every stretch in result {
    is_too_fast(distances, times, fastest, stretch.from, stretch.to)
  }

  // Between any two points that were too fast, however many were missed, some stretch is flagged.
  claim every from in 0..times.size, to in from + 1..times.size {
    if is_too_fast(distances, times, fastest, from, to) { has_one_within(result, from, to) }
  }

  var stretches = List<Stretch>()
  for to, time in times {
    invariant every a in 0..to, b in a + 1..to {
      if is_too_fast(distances, times, fastest, a, b) { has_one_within(stretches, a, b) }
    }

    arrived = time else continue
    from = times[..to].find_last_where(earlier => earlier is not none) else continue
    left = times[from] else panic("that point was crossed")
    least_micros = i128(distances[to].units - distances[from].units) * fastest
    if takes_less_than(left, arrived, least_micros) { stretches.push(Stretch { from, to }) }

    prove every a in 0..from {
      if is_too_fast(distances, times, fastest, a, to) {
        is_too_fast(distances, times, fastest, a, from)
          or is_too_fast(distances, times, fastest, from, to)
      }
    } by {
      some_part_is_too_fast(distances, times, fastest, a, from, to)
    }
  }

  stretches
}

// Whether a runner who was at point `from` at `left` went on to point `to` in less time than the
// pace allows.
pub spec fn is_too_fast_from(
  distances: [Distance],
  times: [Instant?],
  pace: Pace,
  from: Int,
  left: Instant,
  to: Int,
) -> Bool {
  0 <= from < to < min(times.size, distances.size)
    and times[to] is some(arrived)
    and excess(left, arrived, 0) >= 0
    and excess(left, arrived, (distances[to].units - distances[from].units) * pace) < 0
}

// Every point farther on is tried, and one that the runner had already reached doesn't count.
pub fn goes_on_too_fast(
  distances: [Distance],
  times: [Instant?],
  fastest: Pace,
  from: Size,
  left: Instant,
) -> Bool {
  require distances.size == times.size, from < times.size
  claim result == any to in from + 1..times.size {
    is_too_fast_from(distances, times, fastest, from, left, to)
  }

  for to in from + 1..times.size {
    arrived = times[to] else continue
    least_micros = i128(distances[to].units - distances[from].units) * fastest
    if not arrived.is_before(left) and takes_less_than(left, arrived, least_micros) { return true }
  }

  false
}

proof fn some_part_is_too_fast(
  distances: [Distance],
  times: [Instant?],
  pace: Pace,
  from: Int,
  via: Int,
  to: Int,
) {
  require 0 <= from < via < to < times.size, distances.size == times.size, times[via] is not none
  claim if is_too_fast(distances, times, pace, from, to) {
    is_too_fast(distances, times, pace, from, via) or is_too_fast(distances, times, pace, via, to)
  }

  if times[from] is some(a) and times[via] is some(b) and times[to] is some(c) {
    first = (distances[via].units - distances[from].units) * pace
    second = (distances[to].units - distances[via].units) * pace
    instants.legs_add_up(a, b, c, first, second)
  }
}
