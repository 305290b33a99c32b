test "an exact second stays put, and anything more rounds up" {
  start = Instant { micros: 700_000 }
  expect seconds_between(start, Instant { micros: 60_699_999 }) == 60
  expect seconds_between(start, Instant { micros: 60_700_000 }) == 60
  expect seconds_between(start, Instant { micros: 60_700_001 }) == 61
}

test "fractions of a microsecond count" {
  start = Instant { micros: 0, part: 1, parts: 3 }
  expect seconds_between(start, Instant { micros: 1_000_000, part: 2, parts: 6 }) == 1
  expect seconds_between(start, Instant { micros: 1_000_000, part: 334, parts: 1000 }) == 2
  expect start.is_before(Instant { micros: 0, part: 334, parts: 1000 })
  expect not start.is_before(Instant { micros: 0, part: 2, parts: 6 })
}

test "the farthest times with the finest fractions don't overflow" {
  earliest = Instant { micros: -3 * max_reading, part: max_reading - 2, parts: max_reading - 1 }
  latest = Instant { micros: 3 * max_reading, part: max_reading - 1, parts: max_reading }
  expect seconds_between(earliest, latest) == 6 * max_reading / 1_000_000 + 1
}
