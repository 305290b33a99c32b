// The flags for going too fast.
import server/scenarios { run_command, write_file }
import ../main {
  all_logs, example_results_with, options, printed, with_example, with_race, write_log,
}

// Bo beats the pace by a microsecond. Di's last read at 5k is 10 s after her first, and Cy's isn't.
test "the pace, and the 10 s for passing a mat, are judged to the microsecond" with scenarios {
  with_race(4, [("start", 0), ("5k", 5), ("finish", 10)], () => {
    write_log("""
      A: start 09:00:00, finish 09:25:00
      B: start 09:00:00, finish 09:24:59.999999
      C: start 09:00:00, 5k 09:20:00, 5k 09:20:05, 5k 09:20:09.999999, finish 09:32:30
      D: start 09:00:00, 5k 09:20:00, 5k 09:20:05, 5k 09:20:10, finish 09:32:30
      """)
    expect run_command("{options} log.csv") == printed([
      "bib  name       5k      net  status    review",
      "102  Bo          -  0:25:00  finished  too fast: start to finish, 10 km in 0:25:00",
      "101  Ann         -  0:25:00  finished",
      "103  Cy    0:20:00  0:32:30  finished",
      "104  Di    0:20:00  0:32:30  finished  too fast from a later read at 5k",
    ])
  })
}

const bo_with_lift =
  "102  Bo Lindqvist  0:24:20        -  0:48:51  finished   too fast from a later read at 5k"

test "a lift from a mat is flagged, though every split is believable" with scenarios {
  with_example(() => {
    write_file("x", "mat,chip,time\n5k,B2,2027-01-03 09:47:00\n")
    expect run_command("{options} {all_logs} x") == printed(example_results_with(bo_with_lift))
  })
}

// Bo reaches 5k at 9:24:31, is read there every five seconds until 9:47, and finishes at 9:49.
test "a lift is flagged even if the runner waited for it on the mat" with scenarios {
  var waiting = "mat,chip,time\n"
  for second in 24 * 60 + 35..=47 * 60 by 5 {
    waiting.add("5k,B2,2027-01-03 09:{second / 60}:{(second % 60).zero_pad(2)}\n")
  }

  with_example(() => {
    write_file("x", waiting)
    expect run_command("{options} {all_logs} x") == printed(example_results_with(bo_with_lift))
  })
}
