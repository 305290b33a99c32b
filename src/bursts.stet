// Reduces the many reads of a chip that lingers over a mat to one crossing.
import ./instants { Instant, excess, takes_less_than }

// A burst ends when the mat hasn't read the chip for this long.
const quiet_micros = 10 * instants.micros_per_second

// Which read of a burst stands for it: the first or the last.
pub type Edge = arrival | departure

// Whether a burst ends just before `reads[at]`. The two ends of the list count as breaks too.
fn is_break(reads: [Instant], at: Int) -> Bool {
  require 0 <= at <= reads.size

  at == 0 or at == reads.size or not takes_less_than(reads[at - 1], reads[at], quiet_micros)
}

spec fn is_edge(reads: [Instant], at: Int, edge: Edge) -> Bool {
  match edge {
    :arrival => at == 0 or excess(reads[at - 1], reads[at], 10_000_000) >= 0
    :departure => at == reads.size - 1 or excess(reads[at], reads[at + 1], 10_000_000) >= 0
  }
}

// `reads` are those of one chip at one mat, in order of time.
pub fn crossings(reads: [Instant], edge: Edge) -> List<Instant> {
  claim result
    == range_list(0, reads.size).filter(at => is_edge(reads, at, edge)).map(at => reads[at])

  // No crossing is made up, and a runner who was read isn't lost.
  claim every crossing in result { reads.has(crossing) }
  claim result.is_empty() == reads.is_empty()

  var kept = List<Instant>()
  for at, time in reads {
    if is_break(reads, if edge is :arrival { at } else { at + 1 }) { kept.push(time) }
  }

  kept
}
