// What a runner can count on from their place in the list. This goes by the exact crossings, with
// no rounding, so it would catch a mistake in the rule for the order. The report claims
// `is_right_order` of its rows.
import ./instants { excess }
import ./races { Race, Read, is_right_run }
import ./report { is_right_order }
import ./runs { Run }

// Whether both runners finished, and one took at least a microsecond longer, in exact fractions.
spec fn ran_slower(slow: Run, fast: Run) -> Bool {
  slow.times.first() is some(some(a))
    and slow.times.last() is some(some(b))
    and fast.times.first() is some(some(c))
    and fast.times.last() is some(some(d))
    and excess(a, b, 1) * c.parts * d.parts >= excess(c, d, 0) * a.parts * b.parts
}

// Nobody is listed ahead of me who ran a microsecond or more slower. And as it's shown, the net
// time of anyone ahead of me is no more than mine.
pub proof fn nobody_slower_is_ahead(
  race: Race,
  reads: [Read],
  results: [Run],
  order: [Int],
  ahead: Int,
  mine: Int,
) {
  require every runner, run in results { is_right_run(race, reads, runner, run) }
  require is_right_order(order, results), 0 <= ahead < mine < order.size
  claim not ran_slower(results[order[ahead]], results[order[mine]])
  claim if results[order[mine]].net_time() is some(my_net) {
    results[order[ahead]].net_time() is some(their_net) and their_net <= my_net
  }
}
