// My place in the list. This goes by the exact crossings, with no rounding. The report claims
// `is_right_order` of its rows.
part of promises

// Whether both runners finished, and one took at least a microsecond longer, in exact fractions.
spec fn ran_slower(slow: Run, fast: Run) -> Bool {
  slow.times.first() is some(some(a))
    and slow.times.last() is some(some(b))
    and fast.times.first() is some(some(c))
    and fast.times.last() is some(some(d))
    and excess(a, b, 1) * c.parts * d.parts >= excess(c, d, 0) * a.parts * b.parts
}

// Nobody is listed ahead of me who ran a microsecond or more slower. And as it's shown, the net
// time of anyone ahead of me is no more than mine.
pub proof fn nobody_slower_is_ahead(
  race: Race,
  reads: [Read],
  results: [Run],
  order: [Int],
  ahead: Int,
  mine: Int,
) {
  require every runner, run in results { is_right_run(race, reads, runner, run) }
  require is_right_order(order, results), 0 <= ahead < mine < order.size
  claim not ran_slower(results[order[ahead]], results[order[mine]])
  claim if results[order[mine]].net_time() is some(my_net) {
    results[order[ahead]].net_time() is some(their_net) and their_net <= my_net
  }

  them = results[order[ahead]]
  me = results[order[mine]]
  finish = race.course.mat_at.size - 1
  prove is_right_run(race, reads, order[ahead], them) and is_right_run(race, reads, order[mine], me)
  prove them.times.size == finish + 1 == me.times.size
  prove is_time_between(them.net_time(), them.times[0], them.times[finish])
  if me.times[0] is some(c) and me.times[finish] is some(d) {
    mine_rounded = micros_rounded_up(c, d)
    prove them.net_micros() is some(theirs_rounded) and theirs_rounded <= mine_rounded
    if them.times[0] is some(a) and them.times[finish] is some(b) {
      prove excess(a, b, mine_rounded) <= 0
      rounding_keeps_order(a, b, c, d, mine_rounded)
    }
  }
}

// Say that the time from `c` to `d` rounds up to `micros`, and that from `a` to `b` is no more.
// Then it's less than a microsecond longer, and doesn't round up to a later second.
proof fn rounding_keeps_order(a: Instant, b: Instant, c: Instant, d: Instant, micros: Int) {
  require excess(a, b, micros) <= 0, excess(c, d, micros - 1) > 0
  claim excess(a, b, 1) * c.parts * d.parts < excess(c, d, 0) * a.parts * b.parts
  claim every first: Int, second: Int {
    if is_time_between(first, a, b) and is_time_between(second, c, d) { first <= second }
  }

  prove excess(a, b, 1) * c.parts * d.parts - excess(c, d, 0) * a.parts * b.parts
    == excess(a, b, micros) * c.parts * d.parts - excess(c, d, micros - 1) * a.parts * b.parts
}
