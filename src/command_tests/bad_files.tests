// Files that are malformed, damaged or cut short.
import server/scenarios { run_command, write_file }
import ../main {
  all_logs, example, example_file, example_results, gun, options, printed, refusal, warned,
  with_example, with_race, write_log,
}

test "a bad log is named with its line, and there are no results" with scenarios {
  with_example(() => {
    expect run_command("{options} {all_logs} x") == refusal("x: no such file or folder")
    write_file("x", "mat,chip,time\n5K,A1,2027-01-03 09:20:00\n")
    expect run_command("{options} {all_logs} x") == refusal(`x:2: mat "5K" isn't on the course`)
    write_file("x", "mat,chip,time\n5k,,2027-01-03 09:20:00\n")
    expect run_command("{options} {all_logs} x") == refusal("x:2: the chip is missing")
    write_file("x", "mat,chip,time\n5k,A1,2027-01-03 09:2")
    expect run_command("{options} {all_logs} x").stderr
      .starts_with(`reconcile: x:2: "2027-01-03 09:2" isn't a time`)
    write_file("checks.csv", "mat,mat_time,true_time\n")
    expect run_command("{options} {all_logs}")
      == refusal("checks.csv: mat start has no clock check")
  })
}

test "a point that's listed twice is refused" with scenarios {
  with_race(1, [("line", 0), ("line", 2.5), ("line", 2.5), ("line", 5)], () => {
    write_log("A: line 09:00:00, line 09:12:30, line 09:25:00")
    expect run_command("{options} --csv {gun} log.csv")
      == refusal("course.csv:4: mat line is listed twice at the same distance")
  })
}

// Changes one byte of one file, or cuts the file off there.
test "a damaged file gives results or a refusal, and never a crash" (
  file: u8,
  position: u16,
  new_byte: u8?,
) with scenarios {
  (name, contents) = example[Int(file) % example.size]
  var damaged = copy contents
  at = Int(position) % damaged.size
  if new_byte is some(byte) { damaged[at] = byte } else { damaged.truncate(at) }
  with_example(() => {
    write_file(name, damaged)
    result = run_command("{options} {all_logs}")
    expect (result.exit_code, result.stdout.is_empty()) is (0, false) | (1, true)
  })
}

fn cut_warning(log: Str) -> Text {
  "log {log} may be cut short: its last row has no line break after it"
}

// The last row was Ann's, and her chip has lost its last digit.
test "a log that may be cut short gets a warning, and its last row still counts" with scenarios {
  log = """
    time,mat,chip
    2027-01-03 09:00:00,start,123
    2027-01-03 09:00:00,start,12
    2027-01-03 09:40:00,finish,12
    """
  with_race(0, [("start", 0), ("finish", 10)], () => {
    write_file("entries.csv", "bib,name,chip\n101,Ann,123\n102,Bo,12\n")
    write_file("log.csv", log)
    expect run_command("{options} {gun} log.csv")
      == printed(
        [
          "bib  name      net  status     review",
          "102  Bo    0:40:00  finished",
          "101  Ann         -  no finish",
        ],
        warns: [cut_warning("log.csv")],
      )
  })
}

test "a log that's cut within a row is refused or warned of, and one cut between rows isn't"
    with scenarios {
  log = each(
    "time,mat,chip\n2027-01-03 09:55:00,8k,D4\n",
    "mat,chip,time\r\n8k,D4,2027-01-03 09:55:00.25\r\n",
    "mat,chip,time,note,by\n\"8k\",D4,2027-01-03 09:55:00,\"a\n\",Jo\n",
  )
  cut = log[..each(0..=log.size)]
  with_example(() => {
    write_file("x", cut)
    result = run_command("{options} {all_logs} x")
    if cut.ends_with("\n") and cut.count(`"`) % 2 == 0 {
      expect result.exit_code == 0 and result.stderr.is_empty()
    } else if result.exit_code == 0 {
      expect result.stderr.starts_with(warned([cut_warning("x")]))
    } else {
      expect result.exit_code == 1 and result.stdout.is_empty()
    }
  })
}

test "each cut log is named once, however the logs are given, and no other file is" with scenarios {
  order = each("y {all_logs} x", "x y x {all_logs}")
  with_example(() => {
    for name in ["entries.csv", "course.csv", "checks.csv"] {
      write_file(name, example_file(name).trim_end())
    }

    write_file("x", example_file("road.csv").trim_end())
    write_file("y", "mat,chip,time")
    expect run_command("{options} {order}")
      == printed(example_results, warns: [cut_warning("x"), cut_warning("y")])
  })
}
