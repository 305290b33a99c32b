// The example races, as README.md shows them, and the order of the list.
import server/scenarios { run_command, write_file }
import ../main {
  all_logs, example_laps, example_results, gun, options, printed, with_example, with_no_files,
  with_race, write_log,
}

test "the example race, with its logs in any order or repeated" with scenarios {
  order = each(all_logs, "finish.csv road.csv start.csv", "road.csv {all_logs} start.csv")
  with_example(() => {
    expect run_command("{options} {order}") == printed(example_results)
  })
}

test "--csv prints the same rows, and no name can be a formula" with scenarios {
  with_example(() => {
    expect run_command("{options} --csv {all_logs}") == printed([
      "bib,name,5k,8k,net,status,review",
      `103,Cy Marsh,0:29:43,,0:37:49,finished,"too fast: 5k to finish, 5 km in 0:08:07"`,
      "101,Ann Okafor,0:20:00,0:32:00,0:40:00,finished,",
      "102,Bo Lindqvist,0:24:20,,0:48:51,finished,",
      "104,Di Tanaka,0:32:36,,,no finish,",
      "105,Ed Novak,,,,no start,not read at start",
      "106,Flo Reyes,,,,not seen,",
    ])
    write_file("entries.csv", "bib,name,chip\n101,=1+1,A1\n")
    expect run_command("{options} --csv {all_logs}").stdout.contains("'=1+1")
  })
}

test "the example with laps" with scenarios {
  with_no_files(() => {
    for (name, contents) in example_laps { write_file(name, contents) }
    expect run_command("{options} --gun \"2027-01-10 09:00:00\" line.csv far.csv") == printed([
      "bib  name         far@1.25  line@2.5  far@3.75      net  status     review",
      "201  Gus Adeyemi   0:05:00   0:10:00   0:15:20  0:20:30  finished",
      "202  Hana Sato     0:06:00         -   0:18:00  0:24:00  finished   no read between far@1.25 and far@3.75",
      "203  Ivo Petrov    0:06:30   0:13:00   0:19:35  0:26:10  finished   extra crossing of line",
      "204  Jo Brandt     0:07:20   0:15:00         -        -  no finish  last timed at line@2.5",
      "205  Kit Moreau          -         -         -        -  no start   not read at line@0",
    ])
  })
}

test "the example with legs" with scenarios {
  with_example(() => {
    expect run_command("{options} {gun} --legs {all_logs}") == printed([
      "bib  name          start to 5k  5k to 8k  8k to finish      net  status     review",
      "103  Cy Marsh          0:29:43         -             -  0:37:49  finished   too fast: 5k to finish, 5 km in 0:08:07",
      "101  Ann Okafor        0:20:00   0:12:00       0:08:00  0:40:00  finished",
      "102  Bo Lindqvist      0:24:20         -             -  0:48:51  finished",
      "104  Di Tanaka         0:32:36         -             -        -  no finish",
      "105  Ed Novak                -         -             -        -  no start   not read at start",
      "106  Flo Reyes               -         -             -        -  not seen",
    ])
  })
}

// Cy and Di tie exactly, and Ed beats Bo by a microsecond.
test "finishers whose times show the same are listed by their exact times" with scenarios {
  with_race(5, [("start", 0), ("finish", 10)], () => {
    write_log("""
      A: start 09:00:00, finish 09:39:59.95
      B: start 09:00:00, finish 09:39:59.05
      C: start 09:00:30.5, finish 09:40:30
      D: start 09:00:00, finish 09:39:59.5
      E: start 09:00:10, finish 09:40:09.049999
      """)
    expect run_command("{options} {gun} log.csv") == printed([
      "bib  name      net  status    review",
      "105  Ed    0:40:00  finished",
      "102  Bo    0:40:00  finished",
      "103  Cy    0:40:00  finished",
      "104  Di    0:40:00  finished",
      "101  Ann   0:40:00  finished",
    ])
  })
}
