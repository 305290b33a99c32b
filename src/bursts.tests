const ten_seconds = gap_for(none, 150)

fn at_millis(times: [Int]) -> List<Instant> { times.map(time => Instant { micros: time * 1000 }) }

test "a burst is one crossing, however long it lasts" {
  reads = at_millis([0, 200, 9000, 18_000, 27_000])
  expect crossings(reads, :arrival, ten_seconds) == at_millis([0])
  expect crossings(reads, :departure, ten_seconds) == at_millis([27_000])
}

test "ten quiet seconds end a burst" {
  reads = at_millis([0, 9999, 19_999, 20_000])
  expect crossings(reads, :arrival, ten_seconds) == at_millis([0, 19_999])
  expect crossings(reads, :departure, ten_seconds) == at_millis([9999, 20_000])
}

test "one read is a crossing, and no reads are none" {
  edge = each(Edge.all)
  expect crossings(at_millis([5]), edge, ten_seconds) == at_millis([5])
  expect crossings([], edge, ten_seconds).is_empty()
}

test "at a repeated mat, the gap is half of the quickest lap" {
  reads = at_millis([0, 374_999, 749_999, 800_000])
  expect crossings(reads, :arrival, gap_for(5, 150)) == at_millis([0, 749_999])
  expect crossings(reads, :departure, gap_for(5, 150)) == at_millis([374_999, 800_000])
}

test "the gap is never under ten seconds" { expect gap_for(0.1, 150) == ten_seconds }

test "a gap isn't rounded to a microsecond" {
  gap = gap_for(1.000001, 151)  // This is 75,500,075.5 microseconds.
  first = Instant { micros: 0, part: 3, parts: 4 }
  expect crossings([first, Instant { micros: 75_500_076, part: 1, parts: 5 }], :arrival, gap).size
    == 1
  expect crossings([first, Instant { micros: 75_500_076, part: 1, parts: 4 }], :arrival, gap).size
    == 2
}
