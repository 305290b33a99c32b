// Reduces the many reads of a chip that lingers over a mat to one crossing.
import ./instants { Instant, excess, is_in_order, is_within_half, takes_less_than_half }
import ./paces { Km, Pace }
import ./rules

const halves_per_second = 2 * instants.micros_per_second
const least_gap = 10 * halves_per_second

// A burst ends when the mat hasn't read the chip for this many halves of a microsecond.
pub type Gap = i128 where it >= least_gap

// Which read of a burst stands for it: the first or the last.
pub type Edge = arrival | departure

// One runner's crossings, in order of time. `starts` has each moment that they left the start mat,
// and `arrivals` each moment that they reached a mat, mat by mat. The first mat is the start.
pub data Crossings { starts: List<Instant>, arrivals: List<List<Instant>> } where arrivals.size > 0

// A time in a gap's units, which are halves of a microsecond.
pub spec fn in_halves(micros: Int) -> Int { 2 * micros }

// The gap is ten seconds, or half the time for the mat's shortest lap if that's more.
pub spec fn right_gap(shortest_lap: Km?, fastest: Pace) -> Int {
  least = in_halves(rules.least_gap_micros)
  if shortest_lap is some(lap) {
    max(paces.right_least_micros(0, lap, fastest), least)
  } else {
    least
  }
}

// Runners mill about at a mat that they'll pass again, and that mustn't earn them a lap.
pub fn gap_for(shortest_lap: Km?, fastest: Pace) -> Gap {
  claim result == right_gap(shortest_lap, fastest)

  lap = shortest_lap else return least_gap
  max(paces.least_micros(0, lap, fastest), least_gap)
}

// Whether a burst ends just before `reads[at]`. The two ends of the list count as breaks too.
fn is_break(reads: [Instant], at: Int, gap: Gap) -> Bool {
  require 0 <= at <= reads.size

  at == 0 or at == reads.size or not takes_less_than_half(reads[at - 1], reads[at], gap)
}

spec fn is_edge(reads: [Instant], at: Int, edge: Edge, gap: Int) -> Bool {
  match edge {
    :arrival => at == 0 or not is_within_half(reads[at - 1], reads[at], gap)
    :departure => at == reads.size - 1 or not is_within_half(reads[at], reads[at + 1], gap)
  }
}

// Whether `other` shows that `time` isn't that edge of its burst, by coming less than a gap before
// an arrival, or after a departure.
pub spec fn hides(other: Instant, time: Instant, edge: Edge, gap: Int) -> Bool {
  match edge {
    :arrival => excess(other, time, 0) > 0 and is_within_half(other, time, gap)
    :departure => excess(time, other, 0) > 0 and is_within_half(time, other, gap)
  }
}

spec fn is_one_burst(reads: [Instant], gap: Int) -> Bool {
  reads.size > 0 and every at in 1..reads.size { is_within_half(reads[at - 1], reads[at], gap) }
}

// `reads` are those of one chip at one mat.
pub fn crossings(reads: [Instant], edge: Edge, gap: Gap) -> List<Instant> {
  proved require is_in_order(reads)
  claim result
    == range_list(0, reads.size).filter(at => is_edge(reads, at, edge, gap)).map(at => reads[at])

  // No crossing is made up, and a runner who was read isn't lost.
  claim every crossing in result { reads.has(crossing) }
  claim result.is_empty() == reads.is_empty()

  // A read is a crossing just if no other read hides it.
  claim every time in reads {
    result.has(time) == every other in reads { not hides(other, time, edge, gap) }
  }

  // However long a runner lingers, that's one crossing.
  claim if is_one_burst(reads, gap) { result.size == 1 }
  claim is_in_order(result)

  proof neighbors_decide(reads, edge, gap)
  var kept = List<Instant>()
  for at, time in reads {
    invariant is_in_order(kept)
    invariant every crossing in kept, later in at..reads.size {
      excess(crossing, reads[later], 0) > 0
    }

    invariant if is_one_burst(reads, gap) {
      kept.size == if at == reads.size or (at > 0 and edge is :arrival) { 1 } else { 0 }
    }

    if is_break(reads, if edge is :arrival { at } else { at + 1 }, gap) { kept.push(time) }
  }

  kept
}

// If any read hides another, so does the one that's next to it.
proof fn neighbors_decide(reads: [Instant], edge: Edge, gap: Int) {
  require is_in_order(reads)
  claim every at in 0..reads.size, other in 0..reads.size {
    if is_edge(reads, at, edge, gap) { not hides(reads[other], reads[at], edge, gap) }
  } by {
    if other + 1 < at {
      instants.spans_are_within_half(reads[other], reads[at - 1], reads[at], gap)
    }

    // A departure is the mirror image of an arrival.
    if at + 1 < other {
      instants.spans_are_within_half(reads[at], reads[at + 1], reads[other], gap)
    }
  }
}
