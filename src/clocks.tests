fn check(mat_seconds: Int, true_seconds: Int) -> Check {
  Check { mat_time: mat_seconds * 1_000_000, true_time: true_seconds * 1_000_000 }
}

fn corrects(clock: MatClock, mat_seconds: Int, true_millis: Int) -> Bool {
  corrected = clock.correct(mat_seconds * 1_000_000)
  corrected.micros == true_millis * 1000 and corrected.part == 0
}

test "one check gives a fixed offset" {
  clock = MatClock([check(1000, 1007)])
  expect corrects(clock, 0, 7000)
  expect corrects(clock, 5000, 5_007_000)
}

test "drift is steady between neighboring checks, and average outside them" {
  clock = MatClock([check(3000, 3004), check(1000, 1000), check(2000, 1999), check(1000, 1000)])
  expect corrects(clock, 1000, 1_000_000)
  expect corrects(clock, 1500, 1_499_500)
  expect corrects(clock, 2000, 1_999_000)
  expect corrects(clock, 2200, 2_200_000)
  expect corrects(clock, 3000, 3_004_000)
  expect corrects(clock, 500, 499_000)
  expect corrects(clock, 3500, 3_505_000)
}

test "the remainder is kept, even before the first check" {
  clock = MatClock([Check { mat_time: 10, true_time: 10 }, Check { mat_time: 13, true_time: 14 }])
  expect clock.correct(11) == Instant { micros: 11, part: 1, parts: 3 }
  expect clock.correct(9) == Instant { micros: 8, part: 2, parts: 3 }
}

test "checks that no working clock could give are refused" {
  expect MatClock([]) fails :no_checks
  other = each(check(100, 101), check(110, 100), check(110, 99), check(110, 121), check(121, 110))
  expect MatClock([other, check(100, 100)]) fails :contradiction(_, _)
}
