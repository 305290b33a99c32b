// Reduces the many reads of a chip that lingers over a mat to one crossing.
import ./instants { Instant, excess, is_in_order, takes_less_than }

// A burst ends when the mat hasn't read the chip for this long.
pub const quiet_micros = 10 * instants.micros_per_second

// Which read of a burst stands for it: the first or the last.
pub type Edge = arrival | departure

// Whether a burst ends just before `reads[at]`. The two ends of the list count as breaks too.
fn is_break(reads: [Instant], at: Int) -> Bool {
  require 0 <= at <= reads.size

  at == 0 or at == reads.size or not takes_less_than(reads[at - 1], reads[at], quiet_micros)
}

spec fn is_edge(reads: [Instant], at: Int, edge: Edge) -> Bool {
  match edge {
    :arrival => at == 0 or excess(reads[at - 1], reads[at], 10_000_000) >= 0
    :departure => at == reads.size - 1 or excess(reads[at], reads[at + 1], 10_000_000) >= 0
  }
}

// Whether `other` shows that `time` isn't that edge of its burst, by coming less than ten seconds
// before an arrival, or after a departure.
pub spec fn hides(other: Instant, time: Instant, edge: Edge) -> Bool {
  match edge {
    :arrival => excess(other, time, 0) > 0 and excess(other, time, 10_000_000) < 0
    :departure => excess(time, other, 0) > 0 and excess(time, other, 10_000_000) < 0
  }
}

spec fn is_one_burst(reads: [Instant]) -> Bool {
  reads.size > 0 and every at in 1..reads.size { excess(reads[at - 1], reads[at], 10_000_000) < 0 }
}

// `reads` are those of one chip at one mat.
pub fn crossings(reads: [Instant], edge: Edge) -> List<Instant> {
  proved require is_in_order(reads)
  claim result
    == range_list(0, reads.size).filter(at => is_edge(reads, at, edge)).map(at => reads[at])

  // No crossing is made up, and a runner who was read isn't lost.
  claim every crossing in result { reads.has(crossing) }
  claim result.is_empty() == reads.is_empty()

  // A read is a crossing just if no other read hides it.
  claim every time in reads {
    result.has(time) == every other in reads { not hides(other, time, edge) }
  }

  // However long a runner lingers, that's one crossing.
  claim if is_one_burst(reads) { result.size == 1 }
  claim is_in_order(result)

  proof neighbors_decide(reads, edge)
  var kept = List<Instant>()
  for at, time in reads {
    invariant is_in_order(kept)
    invariant every crossing in kept, later in at..reads.size {
      excess(crossing, reads[later], 0) > 0
    }

    invariant if is_one_burst(reads) {
      kept.size == if at == reads.size or (at > 0 and edge is :arrival) { 1 } else { 0 }
    }

    if is_break(reads, if edge is :arrival { at } else { at + 1 }) { kept.push(time) }
  }

  kept
}

// If any read hides another, so does the one that's next to it.
proof fn neighbors_decide(reads: [Instant], edge: Edge) {
  require is_in_order(reads)
  claim every at in 0..reads.size, other in 0..reads.size {
    if is_edge(reads, at, edge) { not hides(reads[other], reads[at], edge) }
  } by {
    if other + 1 < at {
      instants.legs_add_up(reads[other], reads[at - 1], reads[at], 0, 10_000_000)
    }

    if at + 1 < other {
      instants.legs_add_up(reads[at], reads[at + 1], reads[other], 10_000_000, 0)
    }
  }
}
