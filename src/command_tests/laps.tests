// Courses that pass a mat more than once.
import server/scenarios { run_command }
import ../main { gun, options, printed, with_race, write_log }
import ../paces { Km }

const out_and_back: [(Str, Km)] = [("start", 0), ("a", 2), ("turn", 5), ("a", 8), ("finish", 10)]

test "each point of a repeated mat has a column, and only its own later reads" with scenarios {
  with_race(4, out_and_back, () => {
    write_log("""
      A: start 09:00:00, a 09:10:00, turn 09:25:00, a 09:40:00, finish 09:50:00
      B: start 09:00:00, a 09:10:00, a 09:17:29, turn 09:20:00
      C: start 09:00:00, a 09:10:00, turn 09:20:00, a 09:25:00
      D: start 09:00:00, a 09:10:00, a 09:30:00, turn 09:31:00
      """)
    expect run_command("{options} log.csv") == printed([
      "bib  name      a@2     turn      a@8      net  status     review",
      "101  Ann   0:10:00  0:25:00  0:40:00  0:50:00  finished",
      "102  Bo    0:10:00  0:20:00        -        -  no finish  too fast from a later read at a@2",
      "103  Cy    0:10:00  0:20:00  0:25:00        -  no finish  too fast: turn to a@8, 3 km in 0:05:00",
      "104  Di    0:10:00  0:31:00  0:30:00        -  no finish  out of order: reached a@8 no later than turn",
    ])
  })
}

test "out and back, a runner who may have turned early is flagged" with scenarios {
  with_race(4, out_and_back, () => {
    write_log("""
      A: start 09:00:00, a 09:10:00, turn 09:25:00, a 09:40:00, finish 09:50:00
      B: start 09:00:00, turn 09:26:40, a 09:42:40, finish 09:53:20
      C: start 09:00:00, a 09:10:00, a 09:26:00, finish 09:36:00
      D: start 09:00:00, a 09:10:00, a 09:16:40, finish 09:31:40
      """)
    expect run_command("{options} log.csv") == printed([
      "bib  name      a@2     turn      a@8      net  status    review",
      "104  Di    0:10:00        -        -  0:31:40  finished  too fast from a later read at a@2; no time at a@8",
      "103  Cy    0:10:00        -  0:26:00  0:36:00  finished  no read between a@2 and a@8",
      "101  Ann   0:10:00  0:25:00  0:40:00  0:50:00  finished",
      "102  Bo          -  0:26:40  0:42:40  0:53:20  finished  no time at a@2",
    ])
  })
}

test "laps from a separate start need no gun, and a missed lap is flagged" with scenarios {
  with_race(5, [("start", 0), ("line", 1), ("line", 3), ("line", 5)], () => {
    write_log("""
      A: line 08:45:00, start 08:50:00, start 09:00:00, line 09:05:00, line 09:15:00, line 09:25:00
      B: start 09:00:00, line 09:05:00, line 09:25:00
      C: start 09:00:00, line 09:05:00, line 09:08:20, line 09:18:20
      D: line 08:45:00, start 09:00:00
      E: line 09:05:00, line 09:15:00
      """)
    expect run_command("{options} log.csv") == printed([
      "bib  name   line@1   line@3      net  status     review",
      "103  Cy    0:05:00  0:08:20  0:18:20  finished   too fast: line@1 to line@3, 2 km in 0:03:20",
      "101  Ann   0:05:00  0:15:00  0:25:00  finished",
      "102  Bo    0:05:00  0:25:00        -  no finish  last timed at line@3",
      "104  Di          -        -        -  no finish  crossed line only before starting",
      "105  Ed          -        -        -  no start   not read at start; last timed at line@3",
    ])
  })
}

test "with one line for start and finish, milling about at it earns no lap" with scenarios {
  five_ahead = "line: 08:00:05 at 08:00:00, 11:00:05 at 11:00:00"
  with_race(4, [("line", 0), ("line", 5)], wrong_clocks: five_ahead, () => {
    write_log("""
      A: line 08:50:05, line 09:00:06, line 09:00:45.5, line 09:25:45.6, line 09:28:05
      B: line 09:00:07
      C: line 09:00:05, line 09:06:20
      D: line 09:00:05, line 09:06:19.999, line 09:30:05
      """)
    expect run_command("{options} {gun} log.csv") == printed([
      "bib  name      net  status     review",
      "103  Cy    0:06:15  finished   too fast: line@0 to line@5, 5 km in 0:06:15",
      "104  Di    0:23:46  finished",
      "101  Ann   0:25:01  finished",
      "102  Bo          -  no finish  last timed at line@0",
    ])
  })
}

test "a second mat on each lap shows a missed lap, and a missed start" with scenarios {
  with_race(5, [("line", 5), ("line", 0), ("line", 2.50), ("far", 1.25), ("far", 3.75)], () => {
    write_log("""
      A: line 09:00:00, far 09:06:15, line 09:12:30, line 09:12:50, far 09:18:45, line 09:25:00
      B: line 09:00:00, far 09:06:40, far 09:20:00, line 09:26:40
      C: line 09:00:00, far 09:06:15, line 09:12:30, line 09:14:10, line 09:16:40, line 09:19:10
      D: far 09:06:15, line 09:12:30, far 09:18:45, line 09:25:00
      E: line 09:00:00, far 09:07:05, line 09:14:10, far 09:21:15, line 09:28:20, line 09:40:00
      """)
    expect run_command("{options} {gun} log.csv") == printed([
      "bib  name  far@1.25  line@2.5  far@3.75      net  status     review",
      "101  Ann    0:06:15   0:12:30   0:18:45  0:25:00  finished",
      "102  Bo     0:06:40         -   0:20:00  0:26:40  finished   no read between far@1.25 and far@3.75",
      "105  Ed     0:07:05   0:14:10   0:21:15  0:28:20  finished   extra crossing of line",
      "103  Cy     0:06:15   0:12:30         -        -  no finish  last timed at line@2.5",
      "104  Di           -         -         -        -  no start   not read at line@0",
    ])
  })
}

test "passing over the finish mat on the way to the start earns no lap" with scenarios {
  with_race(2, [("start", 0), ("finish", 2.4), ("start", 2.5), ("finish", 4.9)], () => {
    write_log("""
      A: finish 09:00:05, start 09:00:30, finish 09:12:30, start 09:13:00, finish 09:25:00
      B: start 09:00:10, finish 09:15:10, start 09:15:50
      """)
    expect run_command("{options} {gun} log.csv") == printed([
      "bib  name  finish@2.4  start@2.5      net  status     review",
      "101  Ann      0:12:00    0:12:30  0:24:30  finished",
      "102  Bo       0:15:00    0:15:40        -  no finish",
    ])
  })
}

// Either way two points count: the start and far, or far and line@2.
test "a first crossing of the line is the start unless more points count without it"
    with scenarios {
  with_race(1, [("line", 0), ("far", 1), ("line", 2)], () => {
    write_log("A: far 09:00:00, line 09:05:00, far 09:10:00")
    expect run_command("{options} {gun} log.csv") == printed([
      "bib  name      far  net  status     review",
      "101  Ann   0:05:00    -  no finish",
    ])
  })
}

// The line misses Ann's start, so the end of her first lap is taken for it.
test "a finisher whose time may be a lap short is flagged" with scenarios {
  with_race(5, [("line", 0), ("line", 2.5), ("line", 5), ("line", 7.5), ("finish", 10)], () => {
    write_log("""
      A: line 09:15:00, line 09:30:00, line 09:45:00, finish 10:00:00
      B: line 09:00:00, line 09:12:00, line 09:24:00, line 09:36:00, finish 09:48:00
      C: line 09:00:00, line 09:16:00, finish 09:50:00
      D: line 09:00:00, line 09:20:00
      E: line 09:00:00, line 09:13:00, line 09:15:00, line 09:39:00, finish 09:52:00
      """)
    expect run_command("{options} {gun} log.csv") == printed([
      "bib  name  line@2.5   line@5  line@7.5      net  status     review",
      "101  Ann    0:15:00  0:30:00         -  0:45:00  finished   no time at line@7.5",
      "102  Bo     0:12:00  0:24:00   0:36:00  0:48:00  finished",
      "103  Cy     0:16:00        -         -  0:50:00  finished   no time at line@5",
      "105  Ed     0:13:00  0:39:00         -  0:52:00  finished   no time at line@7.5",
      "104  Di     0:20:00        -         -        -  no finish",
    ])
  })
}

test "the flag for no time passes over single mats, and stretches with no read" with scenarios {
  course: [(Str, Km)] = [
    ("line", 0),
    ("far", 2.5),
    ("line", 5),
    ("far", 7.5),
    ("mid", 9),
    ("finish", 10),
  ]
  with_race(4, course, () => {
    write_log("""
      A: line 09:00:00, far 09:20:00, mid 09:38:00, finish 09:42:00
      B: line 09:00:00, far 09:11:00, far 09:33:00, mid 09:40:00, finish 09:44:00
      C: line 09:00:00, far 09:12:00, line 09:24:00, far 09:36:00, finish 09:48:00
      D: line 09:00:00, line 09:25:00, mid 09:45:00, finish 09:50:00
      """)
    expect run_command("{options} {gun} log.csv") == printed([
      "bib  name  far@2.5   line@5  far@7.5      mid      net  status    review",
      "101  Ann   0:20:00        -        -  0:38:00  0:42:00  finished  no time at line@5",
      "102  Bo    0:11:00        -  0:33:00  0:40:00  0:44:00  finished  no read between far@2.5 and far@7.5",
      "103  Cy    0:12:00  0:24:00  0:36:00        -  0:48:00  finished",
      "104  Di          -  0:25:00        -  0:45:00  0:50:00  finished  no read between line@0 and line@5; no time at far@7.5",
    ])
  })
}

test "the flags for laps follow the others, and each kind is in course order" with scenarios {
  course: [(Str, Km)] = [
    ("start", 0),
    ("z", 1),
    ("y", 2),
    ("z", 3),
    ("y", 4),
    ("end", 5),
    ("x", 6),
    ("end", 7),
    ("x", 8),
    ("end", 9),
    ("w", 10),
    ("end", 11),
  ]
  with_race(1, course, () => {
    write_log("""
      A: start 09:00:00, z 09:01:00, z 09:10:00, end 09:20:00, end 09:30:00, y 09:40:00, z 09:50:00
      A: z 10:00:00, w 08:50:00
      """)
    expect run_command("{options} log.csv").stdout.cut_text("no finish  ").1
      == [
        "crossed w only before starting",
        "too fast: start to z@1, 1 km in 0:01:00",
        "no read between z@1 and z@3",
        "no read between end@5 and end@7",
        "extra crossing of z",
        "extra crossing of y",
        "last timed at end@7\n",
      ].join("; ")
  })
}
