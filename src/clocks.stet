// Turns what a mat's clock showed into true time.
import ./instants { Instant, Reading, excess }

// One comparison of a mat's clock with true time.
pub data Check { mat_time: Reading, true_time: Reading }

Check is Ordered

// A mat's clock runs only a little fast or slow. If it seems to stop, go backward, or run at under
// half or over double the true speed, it was reset or a check was mistyped.
fn can_follow(earlier: Check, later: Check) -> Bool {
  on_mat = later.mat_time - earlier.mat_time
  in_truth = later.true_time - earlier.true_time
  on_mat > 0 and on_mat <= 2 * in_truth and in_truth <= 2 * on_mat
}

// Either they're the same check, or the clock ran forward at from half to double the true speed.
spec fn are_consistent(a: Check, b: Check) -> Bool {
  on_mat = (b.mat_time - a.mat_time).abs()
  in_truth = (b.true_time - a.true_time).abs()
  (a.mat_time < b.mat_time) == (a.true_time < b.true_time)
    and on_mat <= 2 * in_truth
    and in_truth <= 2 * on_mat
}

pub type MatClock { pub readonly checks: List<Check> }
  claim @checks.size > 0
  claim every i in 0..@checks.size, j in i + 1..@checks.size { can_follow(@checks[i], @checks[j]) }

pub type Problem = no_checks | contradiction(Check, Check)

// The checks may come in any order, and may repeat.
pub fn MatClock.new(take checks: List<Check>) -> MatClock {
  // No check is lost, and none is made up.
  claim if succeeds {
    every check in old checks { result.checks.has(check) }
  }

  claim if succeeds {
    every check in result.checks { (old checks).has(check) }
  }

  // Checks are refused just if there are none, or a running clock couldn't give some two of them.
  claim succeeds
    == (not (old checks).is_empty()
      and every a in old checks, b in old checks { are_consistent(a, b) })

  if checks.is_empty() { fail Problem.no_checks }
  checks.sort()
  checks.dedup()
  for at in 1..checks.size {
    if not can_follow(checks[at - 1], checks[at]) {
      fail Problem.contradiction(checks[at - 1], checks[at])
    }
  }

  prove every i in 0..checks.size, j in i + 1..checks.size { can_follow(checks[i], checks[j]) }
  MatClock { checks }
}

// A clock that's right about `anchor`, and counts `on_mat` while `in_truth` really passes.
data Drift { anchor: Check, on_mat: Reading, in_truth: Reading }
  where on_mat > 0 and on_mat <= 2 * in_truth and in_truth <= 2 * on_mat

fn Drift.new(anchor: Check, earlier: Check, later: Check) -> Drift {
  Drift {
    anchor,
    on_mat: later.mat_time - earlier.mat_time,
    in_truth: later.true_time - earlier.true_time,
  }
}

fn Drift.correct(self, reading: Reading) -> Instant {
  claim result.parts == @on_mat
  claim result.numerator() == @anchor.true_time * @on_mat + (reading - @anchor.mat_time) * @in_truth

  scaled = i128(reading - @anchor.mat_time) * @in_truth
  Instant {
    micros: @anchor.true_time + Int(scaled.floor_div(@on_mat)),
    part: Int(scaled.floor_mod(@on_mat)),
    parts: @on_mat,
  }
}

fn MatClock.checks_until(self, reading: Reading) -> Int {
  claim 0 <= result <= @checks.size
  claim every i in 0..@checks.size { (i < result) == (@checks[i].mat_time <= reading) }

  @checks.partition_point(check => check.mat_time <= reading)
}

// Between two checks, the clock is taken to run at a steady rate. Outside them it runs at its
// average rate, since two checks that are close together would give a poor estimate.
fn MatClock.drift_after(self, check_count: Int) -> Drift {
  require 0 <= check_count <= @checks.size

  first = @checks[0]
  last = @checks[@checks.size - 1]
  if @checks.size == 1 { return Drift { anchor: first, on_mat: 1, in_truth: 1 } }
  if check_count == 0 { return Drift(first, first, last) }
  if check_count == @checks.size { return Drift(last, first, last) }
  Drift(@checks[check_count - 1], @checks[check_count - 1], @checks[check_count])
}

// Whether `time` is exactly as far along the line through two checks as `reading` is.
spec fn is_in_proportion(reading: Int, time: Instant, earlier: Check, later: Check) -> Bool {
  (time.numerator() - earlier.true_time * time.parts) * (later.mat_time - earlier.mat_time)
    == (reading - earlier.mat_time) * (later.true_time - earlier.true_time) * time.parts
}

pub fn MatClock.correct(self, reading: Reading) -> Instant {
  claim never panics
  claim every check in @checks {
    if reading == check.mat_time { result.micros == check.true_time and result.part == 0 }
  }

  claim every i in 1..@checks.size {
    if @checks[i - 1].mat_time <= reading < @checks[i].mat_time {
      is_in_proportion(reading, result, @checks[i - 1], @checks[i])
    }
  }

  // Outside the checks, the clock keeps to the line through the first and the last of them.
  spec first = @checks[0]
  spec last = @checks[@checks.size - 1]
  claim if @checks.size > 1 and not (first.mat_time <= reading < last.mat_time) {
    is_in_proportion(reading, result, first, last)
  }

  // One check only shows how far the clock is ahead or behind.
  claim if @checks.size == 1 {
    result.micros - first.true_time == reading - first.mat_time and result.part == 0
  }

  @drift_after(@checks_until(reading)).correct(reading)
}

// A clock that runs steadily, so that it shows `reading` at the true time
// `(offset + reading * in_truth) / on_mat`.
pub spec data SteadyClock { offset: Int, on_mat: Int, in_truth: Int }

pub spec fn SteadyClock.shows(self, reading: Int, time: Instant) -> Bool {
  time.numerator() * @on_mat == (@offset + reading * @in_truth) * time.parts
}

// However fast or slow a steady clock is, and however far off, two checks of it give back the exact
// true time of every read, even one from long before or after them.
pub proof fn steady_drift_is_undone(clock: MatClock, real: SteadyClock, reading: Reading) {
  require clock.checks.size > 1
  require every check in clock.checks {
    real.shows(check.mat_time, Instant { micros: check.true_time })
  }

  claim real.shows(reading, clock.correct(reading))

  count = clock.checks_until(reading)
  size = clock.checks.size
  (from, to) = if 0 < count < size { (count - 1, count) } else { (0, size - 1) }
  two_checks_fix_the_line(
    real,
    clock.checks[from],
    clock.checks[to],
    reading,
    clock.correct(reading),
  )
}

proof fn two_checks_fix_the_line(
  real: SteadyClock,
  a: Check,
  b: Check,
  reading: Int,
  time: Instant,
) {
  require a.mat_time < b.mat_time, is_in_proportion(reading, time, a, b)
  require real.shows(a.mat_time, Instant { micros: a.true_time })
  require real.shows(b.mat_time, Instant { micros: b.true_time })
  claim real.shows(reading, time)

  on_mat = b.mat_time - a.mat_time
  in_truth = b.true_time - a.true_time
  prove in_truth * real.on_mat == on_mat * real.in_truth
}

pub proof fn correction_keeps_order(clock: MatClock, earlier: Reading, later: Reading) {
  require earlier < later
  claim excess(clock.correct(earlier), clock.correct(later), 0) > 0

  // Either both readings have the same drift, or a check lies between them and keeps them apart.
  first = clock.checks_until(earlier)
  second = clock.checks_until(later)
  if first == second {
    prove excess(
      clock.drift_after(first).correct(earlier),
      clock.drift_after(first).correct(later),
      0,
    ) > 0
  } else {
    prove clock.correct(earlier).micros < clock.checks[first].true_time
    prove clock.checks[second - 1].true_time <= clock.correct(later).micros
  }
}
