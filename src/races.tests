import ./clocks { Check }
import ./courses { course_of }

// The start's clock is 5 s ahead. The finish's is right at 0, and gains 1 s in every 1,000.
fn two_runner_race() -> Race {
  start = MatClock([Check { mat_time: 5_000_000, true_time: 0 }])
  finish = MatClock([
    Check { mat_time: 0, true_time: 0 },
    Check { mat_time: 4_004_000_000, true_time: 4_000_000_000 },
  ])
  Race {
    runners: [
      Runner { bib: "1", name: "Ann", chip: "A" },
      Runner { bib: "2", name: "Bo", chip: "B" },
    ],
    course: course_of([("start", 0), ("finish", 5)]),
    clocks: [start, finish],
    fastest: 150,
  }
}

fn net_times(reads: [(Size, Size, Int)]) -> List<Int?> {
  in_micros = reads.map(((runner, mat, millis)) => Read { runner, mat, time: millis * 1000 })
  reconcile(two_runner_race(), in_micros).map(run => run.net_time())
}

test "a net time runs from the last read at the start to the first at the finish" {
  expect net_times([(1, 0, 1000), (1, 0, 5000), (1, 1, 2_002_000), (1, 1, 2_005_000)])
    == [none, 2000]
}

test "rounding comes after correction and subtraction" {
  // The true times are 0.9 s and 2,000.899… s, and then 0.1 s and 2,000.100… s.
  expect net_times([(0, 0, 5900), (0, 1, 2_002_900), (1, 0, 5100), (1, 1, 2_002_101)])
    == [2000, 2001]
}

test "reads may come in any order, and more than once" {
  reads: List<(Size, Size, Int)> = [
    (1, 1, 3_003_000),
    (0, 1, 2_002_000),
    (1, 0, 6000),
    (0, 0, 5000),
  ]
  expect net_times(each(reads, reads.reversed(), reads + reads)) == [2000, 2999]
}
