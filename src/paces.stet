// Finds the stretches that a runner covered impossibly fast.
import ./instants { Instant, excess, takes_less_than }

pub type Km = Decimal(6)
pub type Distance = Km where it >= 0

// In seconds for each kilometer.
pub type Pace = Int where it > 0

// The part of the course between two points, which are given by their positions in the course.
pub data Stretch { from: Size, to: Size }

// The stretch that ends at point `to`, from the nearest point before it that has a time. There's
// none if `to` has no time itself, or is the first point with one. It's inline because it's called
// for every point, from every start that's tried.
pub inline fn stretch_ending_at(to: Size, times: [Instant?]) -> Stretch? {
  if times[to] is none { return none }
  Stretch { from: try times[..to].find_last_where(earlier => earlier is not none), to }
}

// The least time that the pace allows from one distance to another. A millionth of a kilometer at
// one second for each kilometer takes one microsecond.
pub spec fn right_least_micros(from: Km, to: Km, pace: Pace) -> Int {
  (to.units - from.units) * pace
}

// Code calls this and claims call the one above, so that one slip can't change both.
pub fn least_micros(from: Km, to: Km, fastest: Pace) -> i128 {
  claim result == right_least_micros(from, to, fastest)

  i128(to.units - from.units) * fastest
}

// Whether the runner crossed both points, in less time than the pace allows.
pub spec fn is_too_fast(
  distances: [Distance],
  times: [Instant?],
  pace: Pace,
  from: Int,
  to: Int,
) -> Bool {
  0 <= from < to < min(times.size, distances.size)
    and times[from] is some(left)
    and times[to] is some(arrived)
    and excess(left, arrived, right_least_micros(distances[from], distances[to], pace)) < 0
}

pub spec fn has_one_within(stretches: [Stretch], from: Int, to: Int) -> Bool {
  any stretch in stretches { from <= stretch.from and stretch.to <= to }
}

// `times` has the runner's crossing at each point, or none where they were missed. Each crossing
// is compared with the nearest one before it on the course.
pub fn impossible_stretches(
  distances: [Distance],
  times: [Instant?],
  fastest: Pace,
) -> List<Stretch> {
  require distances.size == times.size

  // No stretch is accused wrongly.
  claim every stretch in result {
    is_too_fast(distances, times, fastest, stretch.from, stretch.to)
  }

  // Between any two points that were too fast, however many were missed, some stretch is flagged.
  claim every from in 0..times.size, to in from + 1..times.size {
    if is_too_fast(distances, times, fastest, from, to) { has_one_within(result, from, to) }
  }

  var stretches = List<Stretch>()
  for to in 0..times.size {
    invariant every a in 0..to, b in a + 1..to {
      if is_too_fast(distances, times, fastest, a, b) { has_one_within(stretches, a, b) }
    }

    stretch = stretch_ending_at(to, times) else continue
    from = stretch.from
    (some(left), some(arrived)) = (times[from], times[to]) else panic("both points were crossed")
    least = least_micros(distances[from], distances[to], fastest)
    if takes_less_than(left, arrived, least) { stretches.push(stretch) }

    prove every a in 0..from {
      if is_too_fast(distances, times, fastest, a, to) {
        is_too_fast(distances, times, fastest, a, from)
          or is_too_fast(distances, times, fastest, from, to)
      }
    } by {
      some_part_is_too_fast(distances, times, fastest, a, from, to)
    }
  }

  stretches
}

// Whether a runner who was at point `from` at `left` went on to point `to` in less time than the
// pace allows.
pub spec fn is_too_fast_from(
  distances: [Distance],
  times: [Instant?],
  pace: Pace,
  from: Int,
  left: Instant,
  to: Int,
) -> Bool {
  0 <= from < to < min(times.size, distances.size)
    and times[to] is some(arrived)
    and excess(left, arrived, 0) >= 0
    and excess(left, arrived, right_least_micros(distances[from], distances[to], pace)) < 0
}

// Where a runner was at some time.
pub data Sighting { distance: Distance, time: Instant }

spec fn is_believable(from: Sighting, to: Sighting, pace: Pace) -> Bool {
  excess(from.time, to.time, right_least_micros(from.distance, to.distance, pace)) >= 0
}

fn beats_pace(from: Sighting, to: Sighting, fastest: Pace) -> Bool {
  claim result == not is_believable(from, to, fastest)

  takes_less_than(from.time, to.time, least_micros(from.distance, to.distance, fastest))
}

// Whether `best` is at least as far ahead of the pace as each crossing from point `from` on.
spec fn leads_from(
  best: Sighting?,
  from: Int,
  distances: [Distance],
  times: [Instant?],
  pace: Pace,
) -> Bool {
  every to in max(from, 0)..min(times.size, distances.size) {
    if times[to] is some(time) {
      best is some(lead) and is_believable(lead, Sighting { distance: distances[to], time }, pace)
    }
  }
}

pub spec fn are_leads(
  leads: [Sighting?],
  distances: [Distance],
  times: [Instant?],
  pace: Pace,
) -> Bool {
  leads.size == times.size
    and every from, lead in leads { leads_from(lead, from, distances, times, pace) }
}

// For each point, finds the crossing there or beyond that's farthest ahead of the fastest pace.
// Whoever could have got to that one in time could have got to all of them.
pub fn find_leads(distances: [Distance], times: [Instant?], fastest: Pace) -> List<Sighting?> {
  require distances.size == times.size
  claim are_leads(result, distances, times, fastest)

  var leads: List<Sighting?> = List.filled(times.size, none), lead: Sighting? = none
  for point in reverse 0..times.size {
    invariant leads.size == times.size and leads_from(lead, point, distances, times, fastest)
    invariant every from in point..times.size {
      leads_from(leads[from], from, distances, times, fastest)
    }

    if times[point] is some(time) {
      here = Sighting { distance: distances[point], time }
      if not (lead is some(best) and beats_pace(here, best, fastest)) { lead = here }
    }

    leads[point] = lead
  }

  leads
}

// Every point farther on is judged, and one that the runner had already reached doesn't count. The
// leads usually end the search at once, which matters on a course of a thousand points.
pub fn goes_on_too_fast(
  distances: [Distance],
  times: [Instant?],
  leads: [Sighting?],
  fastest: Pace,
  from: Size,
  left: Instant,
) -> Bool {
  require distances.size == times.size, from < times.size
  proved require are_leads(leads, distances, times, fastest)
  claim result == any to in from + 1..times.size {
    is_too_fast_from(distances, times, fastest, from, left, to)
  }

  here = Sighting { distance: distances[from], time: left }
  for to in from + 1..times.size {
    if not (leads[to] is some(lead) and beats_pace(here, lead, fastest)) { return false }
    arrived = times[to] else continue
    there = Sighting { distance: distances[to], time: arrived }
    if not arrived.is_before(left) and beats_pace(here, there, fastest) { return true }
  }

  false
}

proof fn believable_stretches_add_up(a: Sighting, b: Sighting, c: Sighting, pace: Pace) {
  about is_believable(a, b, pace), is_believable(b, c, pace)
  claim if is_believable(a, b, pace) and is_believable(b, c, pace) { is_believable(a, c, pace) }

  first = right_least_micros(a.distance, b.distance, pace)
  second = right_least_micros(b.distance, c.distance, pace)
  instants.spans_add_up(a.time, b.time, c.time, first, second)
}

proof fn some_part_is_too_fast(
  distances: [Distance],
  times: [Instant?],
  pace: Pace,
  from: Int,
  via: Int,
  to: Int,
) {
  require 0 <= from < via < to < times.size, distances.size == times.size, times[via] is not none
  claim if is_too_fast(distances, times, pace, from, to) {
    is_too_fast(distances, times, pace, from, via) or is_too_fast(distances, times, pace, via, to)
  }

  if times[from] is some(a) and times[via] is some(b) and times[to] is some(c) {
    first = right_least_micros(distances[from], distances[via], pace)
    second = right_least_micros(distances[via], distances[to], pace)
    instants.spans_add_up(a, b, c, first, second)
  }
}
