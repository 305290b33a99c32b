// Checks a course with mats at 0, 5, 7.5 and 10 km, against 3:00 for each kilometer.
fn stretches(micros: [Int?]) -> List<(Int, Int)> {
  times = micros.map(time => time.map(known => Instant { micros: known }))
  impossible_stretches([0, 5, 7.5, 10], times, 180).map(stretch => (stretch.from, stretch.to))
}

test "exactly the fastest pace is believed, and a microsecond less isn't" {
  expect stretches([0, 900_000_000, 1_350_000_000, 1_800_000_000]) == []
  expect stretches([0, 900_000_000, 1_349_999_999, 1_800_000_000]) == [(1, 2)]
}

test "a stretch is checked across the mats that were missed" {
  expect stretches([0, none, none, 1_799_999_999]) == [(0, 3)]
  expect stretches([0, 3_000_000_000, none, 3_800_000_000]) == [(1, 3)]
  expect stretches([none, 0, none, 5]) == [(1, 3)]
  expect stretches([0, none, none, 1_800_000_000]) == []
  expect stretches([none, none, none, none]) == []
}

test "mats that were crossed in the wrong order are impossible" {
  expect stretches([0, 5_000_000_000, 2_000_000_000, 6_000_000_000]) == [(1, 2)]
}

test "a later read is judged against points far beyond a believable one" {
  distances: List<Distance> = [0, 1, 2, 3, 4]
  (finish, is_flagged) = each((719, true), (720, false))
  times = [0, 400, 600, none, finish].map(time => time.map(known => Instant {
    micros: known * 1_000_000,
  }))

  leads = find_leads(distances, times, 180)
  expect goes_on_too_fast(distances, times, leads, 180, 0, Instant { micros: 0 }) == is_flagged
}
