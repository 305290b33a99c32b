// Correcting the mats' clocks, and the warnings about them.
import server/scenarios { run_command, write_file }
import ../main { gun, options, printed, with_example, with_race, write_checks, write_log }
import ../paces { Km }

// The finish clock gains 1 s and then 3 s. Ann comes between two checks, and Bo and Cy after them.
test "a clock runs steadily between checks, and at its average rate after them" with scenarios {
  checks = "finish: 08:00:00 at 08:00:00, 09:23:21 at 09:23:20, 10:46:44 at 10:46:40"
  with_race(3, [("start", 0), ("finish", 10)], wrong_clocks: checks, () => {
    write_log("""
      A: start 09:00:00, finish 10:05:02.5
      B: start 09:00:00, finish 11:28:25
      C: start 09:00:00, finish 11:28:25.000001
      """)
    expect run_command("{options} log.csv")
      == printed(
        [
          "bib  name      net  status    review",
          "101  Ann   1:05:00  finished",
          "102  Bo    2:28:20  finished",
          "103  Cy    2:28:21  finished",
        ],
        warns: [
          "mat finish has 2 crossings outside its clock checks, corrected at its average drift",
        ],
      )
  })
}

test "one check corrects a clock's offset, even past midnight" with scenarios {
  checks = """
    start: 23:00:07 at 23:00:00
    finish: 22:59:57 at 23:00:00
    """
  with_race(1, [("start", 0), ("finish", 10)], wrong_clocks: checks, () => {
    write_file(
      "log.csv",
      "mat,chip,time\nstart,A,2027-01-03 23:50:07\nfinish,A,2027-01-04 00:29:57\n",
    )
    expect run_command("{options} log.csv")
      == printed(["bib  name      net  status    review", "101  Ann   0:40:00  finished"], warns: [
        "mat start has only one clock check, so its drift is unknown",
        "mat finish has only one clock check, so its drift is unknown",
      ])
  })
}

test "laps are corrected by one clock and rounded once, whatever logs they're in" with scenarios {
  gaining = "line: 09:00:00 at 09:00:00, 11:46:41 at 11:46:40"
  with_race(1, [("line", 0), ("line", 10), ("line", 20)], wrong_clocks: gaining, () => {
    write_log("A: line 09:50:00.3, line 10:40:00.600001")
    write_file("x", "mat,chip,time\nline,A,2027-01-03 09:00:00\nline,A,2027-01-03 09:50:00.3\n")
    expect run_command("{options} --csv {gun} log.csv x log.csv") == printed([
      `"bib","name","line@10","net","status","review"`,
      "101,Ann,0:50:00,1:40:01,finished,",
    ])
  })
}

test "a clock that went backward is refused" with scenarios {
  checks = "finish: 08:00:00 at 08:00:00, 07:00:00 at 11:00:00"
  with_race(1, [("start", 0), ("finish", 10)], wrong_clocks: checks, () => {
    write_log("A: start 09:00:00, finish 09:40:00")
    result = run_command("{options} log.csv")
    expect result.exit_code == 1 and result.stdout.is_empty()
    expect result.stderr.starts_with("reconcile: checks.csv: mat finish has checks that no running")
  })
}

test "a forgotten log and doubtful clock checks get warnings" with scenarios {
  checks = """
    start: 08:30:00 at 08:30:00
    5k: 08:30:00 at 08:30:00, 09:30:00 at 09:30:00
    8k: 08:30:00 at 08:30:00, 09:30:03.6 at 09:30:00, 10:29:00 at 10:30:00
    finish: 08:30:00 at 08:30:00
    """
  with_example(() => {
    write_checks(checks)
    result = run_command("{options} start.csv road.csv")
    expect result.exit_code == 0
    expect result.stderr.replace("reconcile: warning: ", "").lines() == [
      "mat start has only one clock check, so its drift is unknown",
      "mat 5k has 2 crossings outside its clock checks, corrected at its average drift",
      "mat 8k drifts over 0.1% from 2027-01-03 09:30:00 to 2027-01-03 10:30:00; is a check mistyped?",
      "mat finish timed nobody; is its log missing?",
    ]
  })
}

test "a repeated mat gets each warning once, for all of its points" with scenarios {
  checks = """
    a: 08:00:00 at 08:00:00, 08:31:00 at 08:30:00
    b: 08:00:00 at 08:00:00
    """
  course: [(Str, Km)] = [("start", 0), ("a", 1), ("b", 2), ("a", 3), ("b", 4), ("a", 5)]
  with_race(1, course, wrong_clocks: checks, () => {
    write_log("A: start 09:00:00, a 09:10:00, a 09:20:00")
    expect run_command("{options} log.csv").stderr.replace("reconcile: warning: ", "").lines() == [
      "mat a drifts over 0.1% from 2027-01-03 08:00:00 to 2027-01-03 08:30:00; is a check mistyped?",
      "mat a has 2 crossings outside its clock checks, corrected at its average drift",
      "mat b timed nobody; is its log missing?",
    ]
  })
}
