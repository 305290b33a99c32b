// Runners who go over the start again after their race.
import server/scenarios { run_command }
import ../main { gun, options, printed, with_race, write_log }

// Bo's finish comes after his second start, and Di has no believable race, so neither goes back.
test "a cool-down doesn't replace the race" with scenarios {
  with_race(4, [("start", 0), ("finish", 10)], () => {
    write_log("""
      A: start 09:00:00, finish 09:40:00, start 09:55:00, finish 09:56:00
      B: start 08:30:00, start 09:00:00, finish 09:10:00
      C: start 08:10:00, finish 08:45:00, start 09:00:00, finish 09:50:00
      D: start 09:00:00, finish 09:20:00, start 09:30:00, finish 09:32:00
      """)
    expect run_command("{options} log.csv") == printed([
      "bib  name      net  status    review",
      "104  Di    0:02:00  finished  set off more than once; too fast: start to finish, 10 km in 0:02:00",
      "102  Bo    0:10:00  finished  too fast: start to finish, 10 km in 0:10:00",
      "101  Ann   0:40:00  finished  set off more than once",
      "103  Cy    0:50:00  finished  set off more than once",
    ])
  })
}

test "a cool-down doesn't take away the finish of a race with laps" with scenarios {
  with_race(3, [("start", 0), ("line", 2.5), ("line", 5), ("line", 7.5), ("line", 10)], () => {
    write_log("""
      A: start 09:00:00, line 09:10:00, line 09:20:00, line 09:30:00, line 09:40:00, start 09:55:00
      A: line 09:56:00
      B: start 09:00:00, line 09:12:00, line 09:24:00, line 09:36:00, line 09:48:00, start 10:00:00
      B: line 10:15:00
      C: start 09:00:00, line 09:13:00, line 09:26:00, start 09:40:00, line 09:54:00
      """)
    expect run_command("{options} {gun} log.csv") == printed([
      "bib  name  line@2.5   line@5  line@7.5      net  status     review",
      "101  Ann    0:10:00  0:20:00   0:30:00  0:40:00  finished   set off more than once; extra crossing of line",
      "102  Bo     0:12:00  0:24:00   0:36:00  0:48:00  finished   set off more than once; extra crossing of line",
      "103  Cy     0:14:00        -         -        -  no finish  set off more than once; last timed at line@2.5",
    ])
  })
}

// The start mat reads Ann just before she finishes, and Bo just after.
test "a cool-down replaces a race that passed over the start mat unlisted" with scenarios {
  with_race(2, [("start", 0), ("finish", 10)], () => {
    write_log("""
      A: start 09:00:00, start 09:39:50, finish 09:40:00, start 09:55:00, finish 09:56:00
      B: start 09:00:00, finish 09:40:00, start 09:40:10, start 09:55:00, finish 09:56:00
      """)
    expect run_command("{options} log.csv") == printed([
      "bib  name      net  status    review",
      "101  Ann   0:01:00  finished  set off more than once; too fast: start to finish, 10 km in 0:01:00",
      "102  Bo    0:40:00  finished  set off more than once",
    ])
  })
}
