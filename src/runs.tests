import ./courses { course_of }
import ./paces { Stretch }

// Times a run from its crossings, in seconds, of mats at 0, 5 and 10 km. 3:00 a kilometer is
// believable. `lingering` has the middle mat's other reads.
fn run(
  start: List<Int>,
  middle: List<Int>,
  finish: List<Int>,
  lingering: List<Int> = [],
) -> (List<Int?>, List<Flag>) {
  arrivals = [start, middle, finish].map(at_seconds)
  crossings = Crossings { starts: arrivals[0], arrivals }
  reads = [start, middle + lingering, finish].map(at_seconds)
  course = course_of([("start", 0), ("5k", 5), ("finish", 10)])
  timed = time_run(crossings, reads, course, 180)
  (timed.splits, timed.flags)
}

fn at_seconds(times: List<Int>) -> List<Instant> {
  times.map(time => Instant { micros: time * 1_000_000 })
}

test "times run from the runner's own start" {
  expect run([100], [1300], [2600]) == ([0, 1200, 2500], [])
}

test "a missed mat has no split, and isn't flagged" {
  expect run([100], [], [2600]) == ([0, none, 2500], [])
  expect run([100], [1300], []) == ([0, 1200, none], [])
  expect run([100], [], []) == ([0, none, none], [])
  expect run([], [], []) == ([none, none, none], [])
}

test "crossings while warming up or walking home are ignored" {
  expect run([0, 50, 100, 2700], [1300], [2600, 2650]) == ([0, 1200, 2500], [])
  expect run([100], [20, 1300], [50, 2600]) == ([0, 1200, 2500], [])
}

test "a runner who set off twice is flagged" {
  expect run([0, 100], [1300], [50, 2600]) == ([0, 1200, 2500], [:several_starts])
  expect run([100, 2598], [1300], [2600]) == ([0, 1200, 2500], [:several_starts])
  expect run([0, 3000], [1000], [5500]) == ([0, 1000, 5500], [:several_starts])
}

test "a warm-up doesn't hide a shortcut" {
  expect run([0, 3000], [], [3600])
    == ([0, none, 600], [:too_fast(Stretch { from: 0, to: 2 }, 600)])
}

test "waiting near a mat doesn't hide a shortcut" {
  expect run([0], [1200, each(1801, 2640, 2700)], [2700])
    == ([0, 1200, 2700], [:too_fast_from_later_read(1)])
  expect run([], [1200, 2640], [2700]).1 == [:no_start, :too_fast_from_later_read(1)]
}

test "standing on a mat doesn't hide a shortcut" {
  expect run([0], [1200], [2109], lingering: [1205, 1210]).1 == [:too_fast_from_later_read(1)]
  expect run([0], [1200], [2110], lingering: [1205, 1210]).1 == []
}

test "the reads of a runner who passes at the fastest pace aren't held against them" {
  expect run([0], [900], [1800], lingering: [901, 909]) == ([0, 900, 1800], [])
}

test "crossing a mat again isn't flagged if the pace is believable, or the runner has finished" {
  expect run([0], [1200, each(1800, 2701)], [2700]) == ([0, 1200, 2700], [])
}

test "without a start there are no times, but the pace is still checked" {
  expect run([], [1300], [2600]) == ([none, none, none], [:no_start])
  expect run([], [1300], [1400]).1 == [:no_start, :too_fast(Stretch { from: 1, to: 2 }, 100)]
}

test "mats that were crossed out of order are flagged" {
  expect run([0], [3000], [2500]) == ([0, 3000, 2500], [:out_of_order(Stretch { from: 1, to: 2 })])
  expect run([2700], [1300], [2600])
    == ([0, none, none], [:only_before_start(1), :only_before_start(2)])
  expect run([100], [], [100]) == ([0, none, none], [:only_before_start(2)])
}

// The time for each leg, from the crossings that count, in microseconds.
fn legs(crossings: List<Int?>) -> List<Int?> {
  times = crossings.map(crossing => crossing.map(micros => Instant { micros }))
  timed = Run { times, splits: [], flags: [] }
  List.filled_by(times.size - 1, from => timed.leg_time(from))
}

test "each leg is rounded up by itself, and an exact second stays put" {
  // The splits are 2, 3 and 5 s, so taking each from the next would give 1 s for the middle leg.
  expect legs([0, 1_100_000, 2_900_000, 4_900_000]) == [2, 2, 2]
}

test "a missed point blanks the leg on each side of it" {
  expect legs([0, 1_000_000, none, 3_000_000, 5_000_000]) == [1, none, none, 2]
}

test "a leg has a time only if its far point was reached later, however slightly" {
  expect legs([0, 5_000_000, each(4_000_000, 4_999_999, 5_000_000)]) == [5, none]
  expect legs([0, 5_000_000, 5_000_001]) == [5, 1]
}

test "without a start no leg has a time" {
  expect legs([none, 1_000_000, 2_000_000]) == [none, none]
}

test "before a cool-down, the latest whole race is taken" {
  expect run([0, 3000, 6000, 7000], [1000, 4100, 6100, 7100], [2000, 5200, 6200, 7200])
    == ([0, 1100, 2200], [:several_starts])
}

test "a cool-down that's out of order doesn't replace the race" {
  expect run([0, 3000], [1000, 6000], [2000, 5000]) == ([0, 1000, 2000], [:several_starts])
}

test "an earlier race has to end before the next crossing of the start" {
  expect run([0, 1801], [], [1800, 1900]) == ([0, none, 1800], [:several_starts])
  expect run([0, 1800], [], [1800, 1900]).0 == [0, none, 100]
}
