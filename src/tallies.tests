import ./courses { course_of }

// Counts crossings, in seconds, on two laps: start, a, b, a, b and then finish.
fn counted(start: Int?, a: List<Int>, b: List<Int>, finish: List<Int> = []) -> List<Int?> {
  course = course_of([("start", 0), ("a", 1), ("b", 2), ("a", 3), ("b", 4), ("finish", 5)])
  arrivals = [List<Int>(), a, b, finish].map(at_mat => at_mat.map(at_second))
  times = count_points(start.map(at_second), arrivals, course).times
  times[1..].map(time => time.map(known => known.micros / 1_000_000))
}

fn at_second(time: Int) -> Instant { Instant { micros: time * 1_000_000 } }

test "each crossing counts for its mat's next point" {
  expect counted(0, [1, 3], [2, 4], [5]) == [1, 2, 3, 4, 5]
}

test "a point is passed over if a mat that's farther on was crossed first" {
  expect counted(0, [3], [2, 4]) == [none, 2, 3, 4, none]
  expect counted(0, [1, 3], [4]) == [1, none, 3, 4, none]
  expect counted(0, [1, 6], [2, 7], [5]) == [1, 2, none, none, 5]
}

test "at one instant, the nearer point goes first" {
  expect counted(0, [1, 3], [1, 3], [3]) == [1, 1, 3, 3, 3]
  expect counted(0, [1, 3], [3, 4]) == [1, 3, 3, 4, none]
}

test "only crossings after the start count, or all of them if there's none" {
  expect counted(2, [1, 3], [2, 4]) == [3, 4, none, none, none]
  expect counted(none, [1, 3], [2, 4]) == [1, 2, 3, 4, none]
}

test "a mat that's listed once counts even out of order" {
  course = course_of([("start", 0), ("a", 2), ("turn", 5), ("a", 8)])
  arrivals = [List<Int>(), [1, 2], [3, 4]].map(at_mat => at_mat.map(at_second))
  expect count_points(at_second(0), arrivals, course).times
    == [0, 1, 3, 2].map(time => some(at_second(time)))
}
