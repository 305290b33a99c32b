// Setting aside the reads from before the gun.
import server/scenarios { run_command, write_file }
import ../main {
  all_logs, example_results, gun, options, printed, refusal, with_example, with_race, write_log,
}

// The start mat reads Ann's warm-up, and misses her real start.
fn write_missed_start() {
  write_log("""
    A: start 08:45:00, finish 09:25:00
    B: start 09:00:05, finish 09:27:05
    """)
}

test "with the gun, a warm-up isn't taken for a start that was missed" with scenarios {
  with_race(2, [("start", 0), ("finish", 5)], () => {
    write_missed_start()
    expect run_command("{options} --csv {gun} log.csv") == printed([
      "bib,name,net,status,review",
      "102,Bo,0:27:00,finished,",
      "101,Ann,,no start,not read at start",
    ])
    expect run_command("{options} --csv log.csv") == printed([
      "bib,name,net,status,review",
      "102,Bo,0:27:00,finished,",
      "101,Ann,0:40:00,finished,",
    ])
  })
}

test "a warm-up is set aside at every mat" with scenarios {
  with_race(3, [("start", 0), ("5k", 5), ("finish", 10)], () => {
    write_log("""
      A: start 08:10:00, 5k 08:35:00, start 09:00:00, finish 09:50:00
      B: start 08:40:00, finish 08:55:00, start 09:00:20, 5k 09:20:20, finish 09:40:20
      C: start 08:50:00
      """)
    expect run_command("{options} --csv {gun} log.csv") == printed([
      "bib,name,5k,net,status,review",
      "102,Bo,0:20:00,0:40:00,finished,",
      "101,Ann,,0:50:00,finished,",
      "103,Cy,,,not seen,",
    ])
  })
}

test "a read counts from exactly 10 s before the gun, by the corrected clock" with scenarios {
  slow_start = "start: 07:59:30 at 08:00:00, 10:59:30 at 11:00:00"
  with_race(4, [("start", 0), ("finish", 5)], wrong_clocks: slow_start, () => {
    write_log("""
      A: start 08:59:20, finish 09:25:00
      B: start 08:59:19.999999, finish 09:25:00
      C: start 08:59:02, start 08:59:08, start 08:59:14, start 08:59:20, start 08:59:26
      C: start 08:59:32.5, finish 09:20:02.5
      D: start 09:09:30, finish 09:40:00
      """)
    expect run_command("{options} --csv {gun} log.csv") == printed([
      "bib,name,net,status,review",
      "103,Cy,0:20:00,finished,",
      "101,Ann,0:25:10,finished,",
      "104,Di,0:30:00,finished,",
      "102,Bo,,no start,not read at start",
    ])
  })
}

test "a row from before the gun is still refused, or warned of" with scenarios {
  with_example(() => {
    write_file("x", "mat,chip,time\n5K,A1,2027-01-03 08:40:00\n")
    expect run_command("{options} {gun} {all_logs} x")
      == refusal(`x:2: mat "5K" isn't on the course`)
    write_file("x", "mat,chip,time\n5k,Z9,2027-01-03 08:40:00\n")
    warning = "ignored 1 chip not on the entry list: Z9"
    expect run_command("{options} {gun} {all_logs} x") == printed(example_results, warns: [warning])
  })
}

test "a course that passes its start mat again needs the gun" with scenarios {
  with_race(1, [("line", 0), ("line", 5)], () => {
    write_log("A: line 09:00:00, line 09:25:00")
    result = run_command("{options} --csv log.csv")
    expect result.exit_code == 2 and result.stdout.is_empty() and result.stderr.contains("--gun")
  })
}

test "a gun that sets aside every read at the start gets a warning" with scenarios {
  with_race(2, [("start", 0), ("finish", 5)], () => {
    write_missed_start()
    result = run_command("{options} --csv --gun \"2027-01-04 09:00:00\" log.csv")
    expect result.exit_code == 0
    expect result.stdout
      == printed(["bib,name,net,status,review", "101,Ann,,not seen,", "102,Bo,,not seen,"]).stdout
    expect result.stderr.replace("reconcile: warning: ", "").lines() == [
      "mat start only read runners over 10 s before the gun at 2027-01-04 09:00:00; is --gun mistyped?",
      "mat start timed nobody; is its log missing?",
      "mat finish timed nobody; is its log missing?",
    ]
  })
}

test "only entered runners' reads at the start decide whether the gun is doubted" with scenarios {
  with_race(2, [("start", 0), ("finish", 5)], () => {
    write_log("""
      A: start 08:45:00, finish 09:25:00
      Z: start 09:00:00
      """)
    expect run_command("{options} {gun} log.csv").stderr.contains("gun")
    write_log("""
      A: start 08:45:00
      B: start 08:59:50
      """)
    expect not run_command("{options} {gun} log.csv").stderr.contains("gun")
    write_log("""
      Z: start 08:45:00
      A: finish 08:50:00
      """)
    expect not run_command("{options} {gun} log.csv").stderr.contains("gun")
  })
}

test "the gun isn't doubted just because the line missed every start" with scenarios {
  with_race(1, [("line", 0), ("far", 1), ("line", 2), ("far", 3), ("line", 4)], () => {
    write_log("A: line 08:45:00, far 09:05:00, line 09:10:00, far 09:15:00")
    result = run_command("{options} {gun} log.csv")
    expect result.stdout.ends_with("no start  not read at line@0\n") and result.stderr.is_empty()
  })
}
