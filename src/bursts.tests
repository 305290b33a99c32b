fn at_millis(times: [Int]) -> List<Instant> { times.map(time => Instant { micros: time * 1000 }) }

test "a burst is one crossing, however long it lasts" {
  reads = at_millis([0, 200, 9000, 18_000, 27_000])
  expect crossings(reads, :arrival) == at_millis([0])
  expect crossings(reads, :departure) == at_millis([27_000])
}

test "ten quiet seconds end a burst" {
  reads = at_millis([0, 9999, 19_999, 20_000])
  expect crossings(reads, :arrival) == at_millis([0, 19_999])
  expect crossings(reads, :departure) == at_millis([9999, 20_000])
}

test "one read is a crossing, and no reads are none" {
  edge = each(Edge.all)
  expect crossings(at_millis([5]), edge) == at_millis([5])
  expect crossings([], edge).is_empty()
}
