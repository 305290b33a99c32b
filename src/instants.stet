// Exact points in time. Correcting a clock's drift divides, so a true time can fall between two
// microseconds. The remainder is kept, because dropping it could move a result by a whole second.

pub const micros_per_second = 1_000_000
const max_reading = 3_652_425 * 86_400 * micros_per_second - 1  // The year 9999 ends here.

// What a clock shows, in microseconds since the year 0 began.
pub type Reading = Int where 0 <= it <= max_reading

// A corrected time may lie outside the range of readings, on either side.
pub type Micros = Int where -3 * max_reading <= it <= 3 * max_reading

// The time `micros + part / parts`, in microseconds.
pub data Instant { micros: Micros, part: Reading = 0, parts: Reading = 1 } where part < parts

// The whole time as a fraction over `parts`.
pub spec fn Instant.numerator(self) -> Int { @micros * @parts + @part }

// This has the sign of `to - from - micros`, worked out in exact fractions.
pub spec fn excess(from: Instant, to: Instant, micros: Int) -> Int {
  to.numerator() * from.parts - from.numerator() * to.parts - micros * from.parts * to.parts
}

// Whether `to - from` is less than half of `micros`.
pub spec fn is_within_half(from: Instant, to: Instant, micros: Int) -> Bool {
  2 * excess(from, to, 0) < micros * from.parts * to.parts
}

// Whether each time is later than all those before it.
pub spec fn is_in_order(times: [Instant]) -> Bool {
  every i in 0..times.size, j in i + 1..times.size { excess(times[i], times[j], 0) > 0 }
}

// Returns `to - from`, rounded down to a whole microsecond.
fn micros_between(from: Instant, to: Instant) -> Int {
  claim excess(from, to, result) >= 0 and excess(from, to, result + 1) < 0

  borrows = i128(to.part) * from.parts < i128(from.part) * to.parts
  to.micros - from.micros - if borrows { 1 } else { 0 }
}

// Returns true if `to - from` is less than `micros`.
pub fn takes_less_than(from: Instant, to: Instant, micros: i128) -> Bool {
  claim result == (excess(from, to, micros) < 0)

  micros_between(from, to) < micros
}

// Returns true if `to - from` is less than half of `micros`, which may be odd.
pub fn takes_less_than_half(from: Instant, to: Instant, micros: i128) -> Bool {
  claim result == is_within_half(from, to, micros)

  whole = micros_between(from, to)
  if 2 * whole + 1 != micros { return 2 * whole < micros }

  // The limit is in the middle of this microsecond, so the fraction that's left over decides.
  parts = i128(from.parts) * to.parts
  difference = i128(to.part) * from.parts - i128(from.part) * to.parts
  left_over = if difference < 0 { difference + parts } else { difference }
  2 * left_over < parts
}

pub fn Instant.is_before(self, other: Instant) -> Bool {
  claim result == (excess(self, other, 0) > 0)

  takes_less_than(other, self, 0)
}

// Returns `to - from`, rounded up to a whole microsecond.
pub fn micros_rounded_up(from: Instant, to: Instant) -> Int {
  claim excess(from, to, result) <= 0 and excess(from, to, result - 1) > 0

  -micros_between(to, from)
}

// Returns `to - from`, rounded up to a whole second. No other code rounds a result.
pub fn seconds_between(from: Instant, to: Instant) -> Int {
  // Nobody is given a faster time than they ran.
  claim excess(from, to, result * 1_000_000) <= 0

  // Nobody loses a whole second, so an exact second stays put.
  claim excess(from, to, (result - 1) * 1_000_000) > 0

  micros_rounded_up(from, to).ceil_div(micros_per_second)
}

// How many of `times` come less than `micros` after `from`.
pub fn count_sooner(from: Instant, micros: Int, times: [Instant]) -> Size {
  proved require is_in_order(times)
  claim result <= times.size
  claim every at, time in times { (at < result) == (excess(from, time, micros) < 0) }

  prove every i in 0..times.size, j in i + 1..times.size {
    if excess(from, times[i], micros) >= 0 { excess(from, times[j], micros) >= 0 }
  } by {
    spans_add_up(from, times[i], times[j], micros, 0)
  }

  times.partition_point(time => takes_less_than(from, time, micros))
}

// Exact times are ordered as numbers are.
pub proof fn order_is_transitive(a: Instant, b: Instant, c: Instant) {
  about excess(a, b, 0), excess(b, c, 0)
  claim if excess(a, b, 0) >= 0 and excess(b, c, 0) >= 0 {
    excess(a, c, 0) >= 0 and (excess(a, c, 0) > 0 or excess(a, b, 0) == 0 == excess(b, c, 0))
  }

  prove excess(a, c, 0) * b.parts == excess(a, b, 0) * c.parts + excess(b, c, 0) * a.parts
}

// Two spans of time that each last at least their own limit last at least the sum.
pub proof fn spans_add_up(a: Instant, b: Instant, c: Instant, first: Int, second: Int) {
  claim if excess(a, b, first) >= 0 and excess(b, c, second) >= 0 {
    excess(a, c, first + second) >= 0
  }

  prove excess(a, c, first + second) * b.parts
    == excess(a, b, first) * c.parts + excess(b, c, second) * a.parts
}

// If one span is under its own limit and the next isn't over, together they're under the sum.
pub proof fn quick_spans_add_up(a: Instant, b: Instant, c: Instant, first: Int, second: Int) {
  require excess(a, b, first) < 0, excess(b, c, second) <= 0
  claim excess(a, c, first + second) < 0

  prove excess(a, c, first + second) * b.parts
    == excess(a, b, first) * c.parts + excess(b, c, second) * a.parts
}

// If two spans are within a limit together, so is each of them.
pub proof fn spans_are_within_half(a: Instant, b: Instant, c: Instant, micros: Int) {
  require excess(a, b, 0) >= 0, excess(b, c, 0) >= 0
  claim if is_within_half(a, c, micros) {
    is_within_half(a, b, micros) and is_within_half(b, c, micros)
  }

  over = 2 * excess(a, c, 0) - micros * a.parts * c.parts
  prove over * b.parts
    == (2 * excess(a, b, 0) - micros * a.parts * b.parts) * c.parts + 2 * excess(b, c, 0) * a.parts
}

// There's only one way to put some times in order.
pub proof fn same_times_in_order(a: [Instant], b: [Instant]) {
  require is_in_order(a), is_in_order(b), every time: Instant { a.has(time) == b.has(time) }
  claim identical(a, b)

  same_members_sorted(a, b, (x, y) => excess(x, y, 0) > 0)
}
