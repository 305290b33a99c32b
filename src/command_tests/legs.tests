// The times that --legs shows.
import server/scenarios { run_command }
import ../main { gun, options, printed, with_race, write_log }
import ../paces { Km }

const ten_k: [(Str, Km)] = [("start", 0), ("5k", 5), ("8k", 8), ("finish", 10)]

test "--legs shows legs in place of splits, each by its two mats' corrected clocks" with scenarios {
  checks = """
    5k: 08:00:06.64 at 08:00:00, 11:00:07.72 at 11:00:00
    finish: 07:59:57.36 at 08:00:00, 10:59:56.28 at 11:00:00
    """
  with_race(2, ten_k, wrong_clocks: checks, () => {
    write_log("""
      A: start 09:00:08, start 09:00:10, 5k 09:25:17.151, 5k 09:25:19.1512, 8k 09:40:40
      A: finish 09:51:11.6925
      B: start 09:00:02, 5k 09:20:09.1202, 8k 09:32:02, finish 09:39:46.761, finish 09:39:49.7607
      """)
    expect run_command("{options} --legs log.csv") == printed([
      "bib  name  start to 5k  5k to 8k  8k to finish      net  status    review",
      "102  Bo        0:20:00   0:12:00       0:07:48  0:39:48  finished",
      "101  Ann       0:25:00   0:15:30       0:10:35  0:51:05  finished",
    ])
    expect run_command("{options} log.csv") == printed([
      "bib  name       5k       8k      net  status    review",
      "102  Bo    0:20:00  0:32:00  0:39:48  finished",
      "101  Ann   0:25:00  0:40:30  0:51:05  finished",
    ])
  })
}

test "a missed mat blanks the leg on each side of it" with scenarios {
  with_race(3, ten_k, () => {
    write_log("""
      A: start 09:00:00, 8k 09:40:00, finish 09:50:30
      B: start 09:00:05, 5k 09:24:05, finish 09:49:05
      C: start 09:00:10, 5k 09:30:10, 8k 09:49:10
      """)
    expect run_command("{options} --csv --legs log.csv") == printed([
      "bib,name,start to 5k,5k to 8k,8k to finish,net,status,review",
      "102,Bo,0:24:00,,,0:49:00,finished,",
      "101,Ann,,,0:10:30,0:50:30,finished,",
      "103,Cy,0:30:00,0:19:00,,,no finish,",
    ])
  })
}

test "a leg that's too fast has a time, but not one out of order or with no start" with scenarios {
  with_race(5, ten_k, () => {
    write_log("""
      A: 5k 09:25:00, 8k 09:40:00, finish 09:50:00
      C: start 09:00:00, 5k 09:30:00, 8k 09:20:00, finish 09:55:00
      D: start 09:00:00, 5k 09:29:00, 8k 09:33:00, finish 09:45:00
      E: start 09:00:00, 5k 09:30:00, 8k 09:30:00, finish 09:56:00
      """)
    expect run_command("{options} --legs log.csv") == printed([
      "bib  name  start to 5k  5k to 8k  8k to finish      net  status    review",
      "104  Di        0:29:00   0:04:00       0:12:00  0:45:00  finished  too fast: 5k to 8k, 3 km in 0:04:00",
      "103  Cy        0:30:00         -       0:35:00  0:55:00  finished  out of order: reached 8k no later than 5k",
      "105  Ed        0:30:00         -       0:26:00  0:56:00  finished  out of order: reached 8k no later than 5k",
      "101  Ann             -         -             -        -  no start  not read at start",
      "102  Bo              -         -             -        -  not seen",
    ])
  })
}

// Ann's splits are 0:25:01 and 0:29:01, so taking one from the other would give 0:04:00.
test "a leg is rounded once, so it shows the same time as its flag" with scenarios {
  with_race(1, ten_k, () => {
    write_log("A: start 09:00:00, 5k 09:25:00.1, 8k 09:29:00.9, finish 09:40:00")
    expect run_command("{options} --legs log.csv") == printed([
      "bib  name  start to 5k  5k to 8k  8k to finish      net  status    review",
      "101  Ann       0:25:01   0:04:01       0:11:00  0:40:00  finished  too fast: 5k to 8k, 3 km in 0:04:01",
    ])
  })
}

test "a course of two points has one leg" with scenarios {
  with_race(2, [("start", 0), ("finish", 21.0975)], () => {
    write_log("""
      A: start 09:00:20, finish 10:45:50
      B: start 09:00:30
      """)
    expect run_command("{options} --legs log.csv") == printed([
      "bib  name  start to finish      net  status     review",
      "101  Ann           1:45:30  1:45:30  finished",
      "102  Bo                  -        -  no finish",
    ])
  })
}

test "a leg's heading names a repeated mat's points as flags do" with scenarios {
  with_race(3, [("line", 0), ("far", 1.25), ("line", 2.5), ("far", 3.75), ("line", 5)], () => {
    write_log("""
      A: line 09:00:03, far 09:05:03, line 09:10:13, far 09:15:33, line 09:21:03
      B: line 09:00:06, far 09:06:06, far 09:18:06, line 09:24:16
      C: line 09:00:10, far 09:07:30, line 09:15:10
      """)
    expect run_command("{options} {gun} --legs log.csv") == printed([
      "bib  name  line@0 to far@1.25  far@1.25 to line@2.5  line@2.5 to far@3.75  far@3.75 to line@5      net  status     review",
      "101  Ann              0:05:00               0:05:10               0:05:20             0:05:30  0:21:00  finished",
      "102  Bo               0:06:00                     -                     -             0:06:10  0:24:10  finished   no read between far@1.25 and far@3.75",
      "103  Cy               0:07:20               0:07:40                     -                   -        -  no finish  last timed at line@2.5",
    ])
  })
}

test "with the line as the only mat, each leg is a lap" with scenarios {
  with_race(2, [("line", 0), ("line", 0.4), ("line", 0.8), ("line", 1.2)], () => {
    write_log("""
      A: line 09:00:01, line 09:01:31, line 09:01:45, line 09:03:06, line 09:04:34
      B: line 09:00:02, line 09:01:42, line 09:03:32
      """)
    expect run_command("{options} {gun} --legs log.csv") == printed([
      "bib  name  line@0 to line@0.4  line@0.4 to line@0.8  line@0.8 to line@1.2      net  status     review",
      "101  Ann              0:01:30               0:01:35               0:01:28  0:04:33  finished",
      "102  Bo               0:01:40               0:01:50                     -        -  no finish  last timed at line@0.8",
    ])
  })
}
