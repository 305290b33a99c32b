// These tests run the real main on a simulated machine.
import server/scenarios { CommandResult, run_command, start_command, write_file }
import ./paces { Km }

const example = embed "../example/"
const example_laps = embed "../example-laps/"
const options = "--entries entries.csv --course course.csv --checks checks.csv --fastest-pace 2:30"
const all_logs = "start.csv road.csv finish.csv"
const gun = `--gun "2027-01-03 09:00:00"`

// Ann leaves the start at 9:00:00 and finishes at 9:40:00, exactly, by the corrected clocks.
const example_results: [Str] = [
  "bib  name               5k       8k      net  status     review",
  "103  Cy Marsh      0:29:43        -  0:37:49  finished   too fast: 5k to finish, 5 km in 0:08:07",
  "101  Ann Okafor    0:20:00  0:32:00  0:40:00  finished",
  "102  Bo Lindqvist  0:24:20        -  0:48:51  finished",
  "104  Di Tanaka     0:32:36        -        -  no finish",
  "105  Ed Novak            -        -        -  no start   not read at start",
  "106  Flo Reyes           -        -        -  not seen",
]

// The example's results, with one runner's line in place of the one that has their bib.
fn example_results_with(line: Str) -> List<Str> {
  example_results.map(usual => if usual.cut(' ').0 == line.cut(' ').0 { line } else { usual })
}

fn with_no_files(scene: fn()) { scenarios.run(main, autostart: false, () => scene()) }

// Runs `scene` with the files of example/.
fn with_example(scene: fn()) {
  with_no_files(() => {
    for (name, contents) in example { write_file(name, contents) }
    scene()
  })
}

fn refusal(message: Str) -> CommandResult {
  CommandResult { exit_code: 1, stderr: "reconcile: {message}\n" }
}

test "the example race, with its logs in any order or repeated" with scenarios {
  order = each(all_logs, "finish.csv road.csv start.csv", "road.csv {all_logs} start.csv")
  with_example(() => {
    expect run_command("{options} {order}") == printed(example_results)
  })
}

test "--csv prints the same rows, and no name can be a formula" with scenarios {
  with_example(() => {
    expect run_command("{options} --csv {all_logs}") == printed([
      "bib,name,5k,8k,net,status,review",
      `103,Cy Marsh,0:29:43,,0:37:49,finished,"too fast: 5k to finish, 5 km in 0:08:07"`,
      "101,Ann Okafor,0:20:00,0:32:00,0:40:00,finished,",
      "102,Bo Lindqvist,0:24:20,,0:48:51,finished,",
      "104,Di Tanaka,0:32:36,,,no finish,",
      "105,Ed Novak,,,,no start,not read at start",
      "106,Flo Reyes,,,,not seen,",
    ])
    write_file("entries.csv", "bib,name,chip\n101,=1+1,A1\n")
    expect run_command("{options} --csv {all_logs}").stdout.contains("'=1+1")
  })
}

test "chips that aren't entered are ignored, with a warning" with scenarios {
  with_example(() => {
    write_file("x", "mat,chip,time\n5k,Z9,2027-01-03 09:20:00\n8k,Y8,2027-01-03 09:30:00\n")
    warning = "ignored 2 chips not on the entry list: Y8, Z9"
    expect run_command("{options} x {all_logs} x") == printed(example_results, warns: [warning])
  })
}

test "only the first ten unknown chips are named" with scenarios {
  (extra, count, more) = each(("", 10, ""), ("k", 11, ", ..."))
  with_example(() => {
    rows = "{extra}jihgfedcba".char_list().map(chip => "5k,{chip},2027-01-03 09:20:00\n")
    write_file("x", "mat,chip,time\n{rows.join("")}")
    warning = "ignored {count} chips not on the entry list: a, b, c, d, e, f, g, h, i, j{more}"
    expect run_command("{options} {all_logs} x") == printed(example_results, warns: [warning])
  })
}

const bo_with_lift =
  "102  Bo Lindqvist  0:24:20        -  0:48:51  finished   too fast from a later read at 5k"

test "a lift from a mat is flagged, though every split is believable" with scenarios {
  with_example(() => {
    write_file("x", "mat,chip,time\n5k,B2,2027-01-03 09:47:00\n")
    expect run_command("{options} {all_logs} x") == printed(example_results_with(bo_with_lift))
  })
}

// Bo reaches 5k at 9:24:31, is read there every five seconds until 9:47, and finishes at 9:49.
test "a lift is flagged even if the runner waited for it on the mat" with scenarios {
  var waiting = "mat,chip,time\n"
  for second in 24 * 60 + 35..=47 * 60 by 5 {
    waiting.add("5k,B2,2027-01-03 09:{second / 60}:{(second % 60).zero_pad(2)}\n")
  }

  with_example(() => {
    write_file("x", waiting)
    expect run_command("{options} {all_logs} x") == printed(example_results_with(bo_with_lift))
  })
}

test "a chip must match exactly, apart from spaces around it" with scenarios {
  with_example(() => {
    write_file("x", "mat,chip,time\n 8k , F6 ,2027-01-03 09:40:00\n8k,d4,2027-01-03 09:55:00\n")
    flo = "106  Flo Reyes           -        -        -  no start   not read at start"
    expect run_command("{options} {all_logs} x")
      == printed(example_results_with(flo), warns: ["ignored 1 chip not on the entry list: d4"])
  })
}

test "a forgotten log and doubtful clock checks get warnings" with scenarios {
  checks = """
    start: 08:30:00 at 08:30:00
    5k: 08:30:00 at 08:30:00, 09:30:00 at 09:30:00
    8k: 08:30:00 at 08:30:00, 09:30:03.6 at 09:30:00, 10:29:00 at 10:30:00
    finish: 08:30:00 at 08:30:00
    """
  with_example(() => {
    write_checks(checks)
    result = run_command("{options} start.csv road.csv")
    expect result.exit_code == 0
    expect result.stderr.replace("reconcile: warning: ", "").lines() == [
      "mat start has only one clock check, so its drift is unknown",
      "mat 5k has 2 crossings outside its clock checks, corrected at its average drift",
      "mat 8k drifts over 0.1% from 2027-01-03 09:30:00 to 2027-01-03 10:30:00; is a check mistyped?",
      "mat finish timed nobody; is its log missing?",
    ]
  })
}

test "a bad log is named with its line, and there are no results" with scenarios {
  with_example(() => {
    expect run_command("{options} {all_logs} x") == refusal("x: no such file or folder")
    write_file("x", "mat,chip,time\n5K,A1,2027-01-03 09:20:00\n")
    expect run_command("{options} {all_logs} x") == refusal(`x:2: mat "5K" isn't on the course`)
    write_file("x", "mat,chip,time\n5k,,2027-01-03 09:20:00\n")
    expect run_command("{options} {all_logs} x") == refusal("x:2: the chip is missing")
    write_file("x", "mat,chip,time\n5k,A1,2027-01-03 09:2")
    expect run_command("{options} {all_logs} x").stderr
      .starts_with(`reconcile: x:2: "2027-01-03 09:2" isn't a time`)
    write_file("checks.csv", "mat,mat_time,true_time\n")
    expect run_command("{options} {all_logs}")
      == refusal("checks.csv: mat start has no clock check")
  })
}

test "a wrong command line exits with 2" with scenarios {
  with_example(() => {
    expect run_command(
      each(options, all_logs, "{options.replace("2:30", "2.5")} {all_logs}")
    ).exit_code == 2
    expect run_command("--help").stdout.contains("--fastest-pace M:SS")
  })
}

test "an option that's given twice is refused, so that no file is passed over" with scenarios {
  again = each(
    "--checks checks.csv",
    "--entries entries.csv",
    "--course course.csv",
    "--fastest-pace 3:00",
    "{gun} {gun}",
  )
  with_example(() => {
    result = run_command("{options} {again} {all_logs}")
    expect result.exit_code == 2 and result.stdout.is_empty()
    expect result.stderr.contains("{again.cut(' ').0} was given twice")
  })
}

test "an option with no value means the same if it's given twice" with scenarios {
  option = each("--csv", "--legs")
  with_example(() => {
    once = run_command("{options} {option} {all_logs}")
    expect once.exit_code == 0 and run_command("{options} {option} {option} {all_logs}") == once
  })
}

test "a reader that goes away ends the tool with 141" with scenarios {
  with_example(() => {
    process = start_command("{options} {all_logs}")
    process.close_output()
    expect process.wait_for_exit(1m) == 141
  })
}

// Changes one byte of one file, or cuts the file off there.
test "a damaged file gives results or a refusal, and never a crash" (
  file: u8,
  position: u16,
  new_byte: u8?,
) with scenarios {
  (name, contents) = example[Int(file) % example.size]
  var damaged = copy contents
  at = Int(position) % damaged.size
  if new_byte is some(byte) { damaged[at] = byte } else { damaged.truncate(at) }
  with_example(() => {
    write_file(name, damaged)
    result = run_command("{options} {all_logs}")
    expect (result.exit_code, result.stdout.is_empty()) is (0, false) | (1, true)
  })
}

// Runs `scene` with a race on 2027-01-03 for the first `count` of five runners. `wrong_clocks` is
// written as for `write_checks`, and every other mat's clock is right.
fn with_race(count: Size, course: [(Str, Km)], wrong_clocks: Str = "", scene: fn()) {
  runners = ["101,Ann,A\n", "102,Bo,B\n", "103,Cy,C\n", "104,Di,D\n", "105,Ed,E\n"]
  var points = "", right_clocks = ""
  for (mat, km) in course {
    points.add("{mat},{km}\n")
    if not wrong_clocks.lines().any(line => line.starts_with("{mat}:")) {
      right_clocks.add("{mat}: 08:00:00 at 08:00:00, 11:00:00 at 11:00:00\n")
    }
  }

  with_no_files(() => {
    write_file("entries.csv", "bib,name,chip\n{runners[..count].join("")}")
    write_file("course.csv", "mat,km\n{points}")
    write_checks("{right_clocks}{wrong_clocks}")
    scene()
  })
}

// Each line has a mat, and what its clock showed at each true time: "start: 07:59:30 at 08:00:00".
fn write_checks(mats: Str) {
  var rows = "mat,mat_time,true_time\n"
  for line in mats.lines() {
    (mat, some(checks)) = line.cut(':') else panic("a line begins with its mat")
    for item in checks.split(',') {
      [shown, "at", in_truth] = item.words().list() else panic("a check has two times")
      rows.add("{mat},2027-01-03 {shown},2027-01-03 {in_truth}\n")
    }
  }

  write_file("checks.csv", rows)
}

// Each line has a chip, and where and when it was read: "A: start 09:00:00, finish 09:25:00".
fn write_log(runners: Str) {
  var rows = "mat,chip,time\n"
  for line in runners.lines() {
    (chip, some(reads)) = line.cut(':') else panic("a line begins with its chip")
    for item in reads.split(',') {
      [mat, time] = item.words().list() else panic("a read is a mat and a time")
      rows.add("{mat},{chip},2027-01-03 {time}\n")
    }
  }

  write_file("log.csv", rows)
}

// The start mat reads Ann's warm-up, and misses her real start.
fn write_missed_start() {
  write_log("""
    A: start 08:45:00, finish 09:25:00
    B: start 09:00:05, finish 09:27:05
    """)
}

fn printed(lines: [Str], warns: [Str] = []) -> CommandResult {
  CommandResult { stdout: "{lines.join("\n")}\n", stderr: warned(warns) }
}

fn warned(warns: [Str]) -> Text {
  warns.map(warning => "reconcile: warning: {warning}\n").join("")
}

test "with the gun, a warm-up isn't taken for a start that was missed" with scenarios {
  with_race(2, [("start", 0), ("finish", 5)], () => {
    write_missed_start()
    expect run_command("{options} --csv {gun} log.csv") == printed([
      "bib,name,net,status,review",
      "102,Bo,0:27:00,finished,",
      "101,Ann,,no start,not read at start",
    ])
    expect run_command("{options} --csv log.csv") == printed([
      "bib,name,net,status,review",
      "102,Bo,0:27:00,finished,",
      "101,Ann,0:40:00,finished,",
    ])
  })
}

test "a warm-up is set aside at every mat" with scenarios {
  with_race(3, [("start", 0), ("5k", 5), ("finish", 10)], () => {
    write_log("""
      A: start 08:10:00, 5k 08:35:00, start 09:00:00, finish 09:50:00
      B: start 08:40:00, finish 08:55:00, start 09:00:20, 5k 09:20:20, finish 09:40:20
      C: start 08:50:00
      """)
    expect run_command("{options} --csv {gun} log.csv") == printed([
      "bib,name,5k,net,status,review",
      "102,Bo,0:20:00,0:40:00,finished,",
      "101,Ann,,0:50:00,finished,",
      "103,Cy,,,not seen,",
    ])
  })
}

test "a read counts from exactly 10 s before the gun, by the corrected clock" with scenarios {
  slow_start = "start: 07:59:30 at 08:00:00, 10:59:30 at 11:00:00"
  with_race(4, [("start", 0), ("finish", 5)], wrong_clocks: slow_start, () => {
    write_log("""
      A: start 08:59:20, finish 09:25:00
      B: start 08:59:19.999999, finish 09:25:00
      C: start 08:59:02, start 08:59:08, start 08:59:14, start 08:59:20, start 08:59:26
      C: start 08:59:32.5, finish 09:20:02.5
      D: start 09:09:30, finish 09:40:00
      """)
    expect run_command("{options} --csv {gun} log.csv") == printed([
      "bib,name,net,status,review",
      "103,Cy,0:20:00,finished,",
      "101,Ann,0:25:10,finished,",
      "104,Di,0:30:00,finished,",
      "102,Bo,,no start,not read at start",
    ])
  })
}

test "a gun that isn't a time is a bad command line" with scenarios {
  value = each("9am", "09:00:00", "2027-01-03 09:00:00", `"2027-02-30 09:00:00"`, `""`, "")
  with_example(() => {
    result = run_command("{options} {all_logs} --gun {value}")
    expect result.exit_code == 2 and result.stdout.is_empty() and result.stderr.contains("--gun")
  })
}

test "a gun that sets aside every read at the start gets a warning" with scenarios {
  with_race(2, [("start", 0), ("finish", 5)], () => {
    write_missed_start()
    result = run_command("{options} --csv --gun \"2027-01-04 09:00:00\" log.csv")
    expect result.exit_code == 0
    expect result.stdout
      == printed(["bib,name,net,status,review", "101,Ann,,not seen,", "102,Bo,,not seen,"]).stdout
    expect result.stderr.replace("reconcile: warning: ", "").lines() == [
      "mat start only read runners over 10 s before the gun at 2027-01-04 09:00:00; is --gun mistyped?",
      "mat start timed nobody; is its log missing?",
      "mat finish timed nobody; is its log missing?",
    ]
  })
}

test "only entered runners' reads at the start decide whether the gun is doubted" with scenarios {
  with_race(2, [("start", 0), ("finish", 5)], () => {
    write_log("""
      A: start 08:45:00, finish 09:25:00
      Z: start 09:00:00
      """)
    expect run_command("{options} {gun} log.csv").stderr.contains("gun")
    write_log("""
      A: start 08:45:00
      B: start 08:59:50
      """)
    expect not run_command("{options} {gun} log.csv").stderr.contains("gun")
    write_log("""
      Z: start 08:45:00
      A: finish 08:50:00
      """)
    expect not run_command("{options} {gun} log.csv").stderr.contains("gun")
  })
}

test "a row from before the gun is still refused, or warned of" with scenarios {
  with_example(() => {
    write_file("x", "mat,chip,time\n5K,A1,2027-01-03 08:40:00\n")
    expect run_command("{options} {gun} {all_logs} x")
      == refusal(`x:2: mat "5K" isn't on the course`)
    write_file("x", "mat,chip,time\n5k,Z9,2027-01-03 08:40:00\n")
    warning = "ignored 1 chip not on the entry list: Z9"
    expect run_command("{options} {gun} {all_logs} x") == printed(example_results, warns: [warning])
  })
}

// Gives a file a byte-order mark, and puts each of its cells in quotes.
fn exported(lines: [Str]) -> Text {
  "\u{feff}{lines.map(line => "\"{line.replace(",", `","`)}\"\r\n").join("")}"
}

test "files with a byte-order mark and quoted cells can be joined" with scenarios {
  checks = ["08:00:00", "11:00:00"].map(time => exported([
    "mat,mat_time,true_time",
    "start,2027-01-03 {time},2027-01-03 {time}",
    "finish,2027-01-03 {time},2027-01-03 {time}",
  ]))
  start = exported(["mat,chip,time", "start,A,2027-01-03 09:00:00"])
  finish = exported(["mat,chip,time", "finish,A,2027-01-03 09:25:00"])
  with_no_files(() => {
    write_file(
      "entries.csv",
      exported(["bib,name,chip"]) + exported(["bib,name,chip", "101,Ann,A"]),
    )
    write_file("course.csv", exported(["mat,km", "start,0"]) + exported(["mat,km", "finish,5"]))
    write_file("checks.csv", checks.join(""))
    write_file("log.csv", start + finish)
    expect run_command("{options} --csv log.csv")
      == printed(["bib,name,net,status,review", "101,Ann,0:25:00,finished,"])
  })
}

const out_and_back: [(Str, Km)] = [("start", 0), ("a", 2), ("turn", 5), ("a", 8), ("finish", 10)]

test "each point of a repeated mat has a column, and only its own later reads" with scenarios {
  with_race(4, out_and_back, () => {
    write_log("""
      A: start 09:00:00, a 09:10:00, turn 09:25:00, a 09:40:00, finish 09:50:00
      B: start 09:00:00, a 09:10:00, a 09:17:29, turn 09:20:00
      C: start 09:00:00, a 09:10:00, turn 09:20:00, a 09:25:00
      D: start 09:00:00, a 09:10:00, a 09:30:00, turn 09:31:00
      """)
    expect run_command("{options} log.csv") == printed([
      "bib  name      a@2     turn      a@8      net  status     review",
      "101  Ann   0:10:00  0:25:00  0:40:00  0:50:00  finished",
      "102  Bo    0:10:00  0:20:00        -        -  no finish  too fast from a later read at a@2",
      "103  Cy    0:10:00  0:20:00  0:25:00        -  no finish  too fast: turn to a@8, 3 km in 0:05:00",
      "104  Di    0:10:00  0:31:00  0:30:00        -  no finish  out of order: reached a@8 no later than turn",
    ])
  })
}

test "a repeated mat gets each warning once, for all of its points" with scenarios {
  checks = """
    a: 08:00:00 at 08:00:00, 08:31:00 at 08:30:00
    b: 08:00:00 at 08:00:00
    """
  course: [(Str, Km)] = [("start", 0), ("a", 1), ("b", 2), ("a", 3), ("b", 4), ("a", 5)]
  with_race(1, course, wrong_clocks: checks, () => {
    write_log("A: start 09:00:00, a 09:10:00, a 09:20:00")
    expect run_command("{options} log.csv").stderr.replace("reconcile: warning: ", "").lines() == [
      "mat a drifts over 0.1% from 2027-01-03 08:00:00 to 2027-01-03 08:30:00; is a check mistyped?",
      "mat a has 2 crossings outside its clock checks, corrected at its average drift",
      "mat b timed nobody; is its log missing?",
    ]
  })
}

test "out and back, a runner who may have turned early is flagged" with scenarios {
  with_race(4, out_and_back, () => {
    write_log("""
      A: start 09:00:00, a 09:10:00, turn 09:25:00, a 09:40:00, finish 09:50:00
      B: start 09:00:00, turn 09:26:40, a 09:42:40, finish 09:53:20
      C: start 09:00:00, a 09:10:00, a 09:26:00, finish 09:36:00
      D: start 09:00:00, a 09:10:00, a 09:16:40, finish 09:31:40
      """)
    expect run_command("{options} log.csv") == printed([
      "bib  name      a@2     turn      a@8      net  status    review",
      "104  Di    0:10:00        -        -  0:31:40  finished  too fast from a later read at a@2; no time at a@8",
      "103  Cy    0:10:00        -  0:26:00  0:36:00  finished  no read between a@2 and a@8",
      "101  Ann   0:10:00  0:25:00  0:40:00  0:50:00  finished",
      "102  Bo          -  0:26:40  0:42:40  0:53:20  finished  no time at a@2",
    ])
  })
}

test "laps from a separate start need no gun, and a missed lap is flagged" with scenarios {
  with_race(5, [("start", 0), ("line", 1), ("line", 3), ("line", 5)], () => {
    write_log("""
      A: line 08:45:00, start 08:50:00, start 09:00:00, line 09:05:00, line 09:15:00, line 09:25:00
      B: start 09:00:00, line 09:05:00, line 09:25:00
      C: start 09:00:00, line 09:05:00, line 09:08:20, line 09:18:20
      D: line 08:45:00, start 09:00:00
      E: line 09:05:00, line 09:15:00
      """)
    expect run_command("{options} log.csv") == printed([
      "bib  name   line@1   line@3      net  status     review",
      "103  Cy    0:05:00  0:08:20  0:18:20  finished   too fast: line@1 to line@3, 2 km in 0:03:20",
      "101  Ann   0:05:00  0:15:00  0:25:00  finished",
      "102  Bo    0:05:00  0:25:00        -  no finish  last timed at line@3",
      "104  Di          -        -        -  no finish  crossed line only before starting",
      "105  Ed          -        -        -  no start   not read at start; last timed at line@3",
    ])
  })
}

test "the flags for laps follow the others, and each kind is in course order" with scenarios {
  course: [(Str, Km)] = [
    ("start", 0),
    ("z", 1),
    ("y", 2),
    ("z", 3),
    ("y", 4),
    ("end", 5),
    ("x", 6),
    ("end", 7),
    ("x", 8),
    ("end", 9),
    ("w", 10),
    ("end", 11),
  ]
  with_race(1, course, () => {
    write_log("""
      A: start 09:00:00, z 09:01:00, z 09:10:00, end 09:20:00, end 09:30:00, y 09:40:00, z 09:50:00
      A: z 10:00:00, w 08:50:00
      """)
    expect run_command("{options} log.csv").stdout.cut_text("no finish  ").1
      == [
        "crossed w only before starting",
        "too fast: start to z@1, 1 km in 0:01:00",
        "no read between z@1 and z@3",
        "no read between end@5 and end@7",
        "extra crossing of z",
        "extra crossing of y",
        "last timed at end@7\n",
      ].join("; ")
  })
}

test "with one line for start and finish, milling about at it earns no lap" with scenarios {
  five_ahead = "line: 08:00:05 at 08:00:00, 11:00:05 at 11:00:00"
  with_race(4, [("line", 0), ("line", 5)], wrong_clocks: five_ahead, () => {
    write_log("""
      A: line 08:50:05, line 09:00:06, line 09:00:45.5, line 09:25:45.6, line 09:28:05
      B: line 09:00:07
      C: line 09:00:05, line 09:06:20
      D: line 09:00:05, line 09:06:19.999, line 09:30:05
      """)
    expect run_command("{options} {gun} log.csv") == printed([
      "bib  name      net  status     review",
      "103  Cy    0:06:15  finished   too fast: line@0 to line@5, 5 km in 0:06:15",
      "104  Di    0:23:46  finished",
      "101  Ann   0:25:01  finished",
      "102  Bo          -  no finish  last timed at line@0",
    ])
  })
}

test "a second mat on each lap shows a missed lap, and a missed start" with scenarios {
  with_race(5, [("line", 5), ("line", 0), ("line", 2.50), ("far", 1.25), ("far", 3.75)], () => {
    write_log("""
      A: line 09:00:00, far 09:06:15, line 09:12:30, line 09:12:50, far 09:18:45, line 09:25:00
      B: line 09:00:00, far 09:06:40, far 09:20:00, line 09:26:40
      C: line 09:00:00, far 09:06:15, line 09:12:30, line 09:14:10, line 09:16:40, line 09:19:10
      D: far 09:06:15, line 09:12:30, far 09:18:45, line 09:25:00
      E: line 09:00:00, far 09:07:05, line 09:14:10, far 09:21:15, line 09:28:20, line 09:40:00
      """)
    expect run_command("{options} {gun} log.csv") == printed([
      "bib  name  far@1.25  line@2.5  far@3.75      net  status     review",
      "101  Ann    0:06:15   0:12:30   0:18:45  0:25:00  finished",
      "102  Bo     0:06:40         -   0:20:00  0:26:40  finished   no read between far@1.25 and far@3.75",
      "105  Ed     0:07:05   0:14:10   0:21:15  0:28:20  finished   extra crossing of line",
      "103  Cy     0:06:15   0:12:30         -        -  no finish  last timed at line@2.5",
      "104  Di           -         -         -        -  no start   not read at line@0",
    ])
  })
}

test "passing over the finish mat on the way to the start earns no lap" with scenarios {
  with_race(2, [("start", 0), ("finish", 2.4), ("start", 2.5), ("finish", 4.9)], () => {
    write_log("""
      A: finish 09:00:05, start 09:00:30, finish 09:12:30, start 09:13:00, finish 09:25:00
      B: start 09:00:10, finish 09:15:10, start 09:15:50
      """)
    expect run_command("{options} {gun} log.csv") == printed([
      "bib  name  finish@2.4  start@2.5      net  status     review",
      "101  Ann      0:12:00    0:12:30  0:24:30  finished",
      "102  Bo       0:15:00    0:15:40        -  no finish",
    ])
  })
}

test "laps are corrected by one clock and rounded once, whatever logs they're in" with scenarios {
  gaining = "line: 09:00:00 at 09:00:00, 11:46:41 at 11:46:40"
  with_race(1, [("line", 0), ("line", 10), ("line", 20)], wrong_clocks: gaining, () => {
    write_log("A: line 09:50:00.3, line 10:40:00.600001")
    write_file("x", "mat,chip,time\nline,A,2027-01-03 09:00:00\nline,A,2027-01-03 09:50:00.3\n")
    expect run_command("{options} --csv {gun} log.csv x log.csv") == printed([
      `"bib","name","line@10","net","status","review"`,
      "101,Ann,0:50:00,1:40:01,finished,",
    ])
  })
}

test "a course that passes its start mat again needs the gun" with scenarios {
  with_race(1, [("line", 0), ("line", 5)], () => {
    write_log("A: line 09:00:00, line 09:25:00")
    result = run_command("{options} --csv log.csv")
    expect result.exit_code == 2 and result.stdout.is_empty() and result.stderr.contains("--gun")
  })
}

test "a point that's listed twice is refused" with scenarios {
  with_race(1, [("line", 0), ("line", 2.5), ("line", 2.5), ("line", 5)], () => {
    write_log("A: line 09:00:00, line 09:12:30, line 09:25:00")
    expect run_command("{options} --csv {gun} log.csv")
      == refusal("course.csv:4: mat line is listed twice at the same distance")
  })
}

test "the gun isn't doubted just because the line missed every start" with scenarios {
  with_race(1, [("line", 0), ("far", 1), ("line", 2), ("far", 3), ("line", 4)], () => {
    write_log("A: line 08:45:00, far 09:05:00, line 09:10:00, far 09:15:00")
    result = run_command("{options} {gun} log.csv")
    expect result.stdout.ends_with("no start  not read at line@0\n") and result.stderr.is_empty()
  })
}

// Either way two points count: the start and far, or far and line@2.
test "a first crossing of the line is the start unless more points count without it"
    with scenarios {
  with_race(1, [("line", 0), ("far", 1), ("line", 2)], () => {
    write_log("A: far 09:00:00, line 09:05:00, far 09:10:00")
    expect run_command("{options} {gun} log.csv") == printed([
      "bib  name      far  net  status     review",
      "101  Ann   0:05:00    -  no finish",
    ])
  })
}

test "the example with laps" with scenarios {
  with_no_files(() => {
    for (name, contents) in example_laps { write_file(name, contents) }
    expect run_command("{options} --gun \"2027-01-10 09:00:00\" line.csv far.csv") == printed([
      "bib  name         far@1.25  line@2.5  far@3.75      net  status     review",
      "201  Gus Adeyemi   0:05:00   0:10:00   0:15:20  0:20:30  finished",
      "202  Hana Sato     0:06:00         -   0:18:00  0:24:00  finished   no read between far@1.25 and far@3.75",
      "203  Ivo Petrov    0:06:30   0:13:00   0:19:35  0:26:10  finished   extra crossing of line",
      "204  Jo Brandt     0:07:20   0:15:00         -        -  no finish  last timed at line@2.5",
      "205  Kit Moreau          -         -         -        -  no start   not read at line@0",
    ])
  })
}

test "the example with legs" with scenarios {
  with_example(() => {
    expect run_command("{options} {gun} --legs {all_logs}") == printed([
      "bib  name          start to 5k  5k to 8k  8k to finish      net  status     review",
      "103  Cy Marsh          0:29:43         -             -  0:37:49  finished   too fast: 5k to finish, 5 km in 0:08:07",
      "101  Ann Okafor        0:20:00   0:12:00       0:08:00  0:40:00  finished",
      "102  Bo Lindqvist      0:24:20         -             -  0:48:51  finished",
      "104  Di Tanaka         0:32:36         -             -        -  no finish",
      "105  Ed Novak                -         -             -        -  no start   not read at start",
      "106  Flo Reyes               -         -             -        -  not seen",
    ])
  })
}

const ten_k: [(Str, Km)] = [("start", 0), ("5k", 5), ("8k", 8), ("finish", 10)]

test "--legs shows legs in place of splits, each by its two mats' corrected clocks" with scenarios {
  checks = """
    5k: 08:00:06.64 at 08:00:00, 11:00:07.72 at 11:00:00
    finish: 07:59:57.36 at 08:00:00, 10:59:56.28 at 11:00:00
    """
  with_race(2, ten_k, wrong_clocks: checks, () => {
    write_log("""
      A: start 09:00:08, start 09:00:10, 5k 09:25:17.151, 5k 09:25:19.1512, 8k 09:40:40
      A: finish 09:51:11.6925
      B: start 09:00:02, 5k 09:20:09.1202, 8k 09:32:02, finish 09:39:46.761, finish 09:39:49.7607
      """)
    expect run_command("{options} --legs log.csv") == printed([
      "bib  name  start to 5k  5k to 8k  8k to finish      net  status    review",
      "102  Bo        0:20:00   0:12:00       0:07:48  0:39:48  finished",
      "101  Ann       0:25:00   0:15:30       0:10:35  0:51:05  finished",
    ])
    expect run_command("{options} log.csv") == printed([
      "bib  name       5k       8k      net  status    review",
      "102  Bo    0:20:00  0:32:00  0:39:48  finished",
      "101  Ann   0:25:00  0:40:30  0:51:05  finished",
    ])
  })
}

test "a missed mat blanks the leg on each side of it" with scenarios {
  with_race(3, ten_k, () => {
    write_log("""
      A: start 09:00:00, 8k 09:40:00, finish 09:50:30
      B: start 09:00:05, 5k 09:24:05, finish 09:49:05
      C: start 09:00:10, 5k 09:30:10, 8k 09:49:10
      """)
    expect run_command("{options} --csv --legs log.csv") == printed([
      "bib,name,start to 5k,5k to 8k,8k to finish,net,status,review",
      "102,Bo,0:24:00,,,0:49:00,finished,",
      "101,Ann,,,0:10:30,0:50:30,finished,",
      "103,Cy,0:30:00,0:19:00,,,no finish,",
    ])
  })
}

test "a leg that's too fast has a time, but not one out of order or with no start" with scenarios {
  with_race(5, ten_k, () => {
    write_log("""
      A: 5k 09:25:00, 8k 09:40:00, finish 09:50:00
      C: start 09:00:00, 5k 09:30:00, 8k 09:20:00, finish 09:55:00
      D: start 09:00:00, 5k 09:29:00, 8k 09:33:00, finish 09:45:00
      E: start 09:00:00, 5k 09:30:00, 8k 09:30:00, finish 09:56:00
      """)
    expect run_command("{options} --legs log.csv") == printed([
      "bib  name  start to 5k  5k to 8k  8k to finish      net  status    review",
      "104  Di        0:29:00   0:04:00       0:12:00  0:45:00  finished  too fast: 5k to 8k, 3 km in 0:04:00",
      "103  Cy        0:30:00         -       0:35:00  0:55:00  finished  out of order: reached 8k no later than 5k",
      "105  Ed        0:30:00         -       0:26:00  0:56:00  finished  out of order: reached 8k no later than 5k",
      "101  Ann             -         -             -        -  no start  not read at start",
      "102  Bo              -         -             -        -  not seen",
    ])
  })
}

// Ann's splits are 0:25:01 and 0:29:01, so taking one from the other would give 0:04:00.
test "a leg is rounded once, so it shows the same time as its flag" with scenarios {
  with_race(1, ten_k, () => {
    write_log("A: start 09:00:00, 5k 09:25:00.1, 8k 09:29:00.9, finish 09:40:00")
    expect run_command("{options} --legs log.csv") == printed([
      "bib  name  start to 5k  5k to 8k  8k to finish      net  status    review",
      "101  Ann       0:25:01   0:04:01       0:11:00  0:40:00  finished  too fast: 5k to 8k, 3 km in 0:04:01",
    ])
  })
}

test "a course of two points has one leg" with scenarios {
  with_race(2, [("start", 0), ("finish", 21.0975)], () => {
    write_log("""
      A: start 09:00:20, finish 10:45:50
      B: start 09:00:30
      """)
    expect run_command("{options} --legs log.csv") == printed([
      "bib  name  start to finish      net  status     review",
      "101  Ann           1:45:30  1:45:30  finished",
      "102  Bo                  -        -  no finish",
    ])
  })
}

test "a leg's heading names a repeated mat's points as flags do" with scenarios {
  with_race(3, [("line", 0), ("far", 1.25), ("line", 2.5), ("far", 3.75), ("line", 5)], () => {
    write_log("""
      A: line 09:00:03, far 09:05:03, line 09:10:13, far 09:15:33, line 09:21:03
      B: line 09:00:06, far 09:06:06, far 09:18:06, line 09:24:16
      C: line 09:00:10, far 09:07:30, line 09:15:10
      """)
    expect run_command("{options} {gun} --legs log.csv") == printed([
      "bib  name  line@0 to far@1.25  far@1.25 to line@2.5  line@2.5 to far@3.75  far@3.75 to line@5      net  status     review",
      "101  Ann              0:05:00               0:05:10               0:05:20             0:05:30  0:21:00  finished",
      "102  Bo               0:06:00                     -                     -             0:06:10  0:24:10  finished   no read between far@1.25 and far@3.75",
      "103  Cy               0:07:20               0:07:40                     -                   -        -  no finish  last timed at line@2.5",
    ])
  })
}

test "with the line as the only mat, each leg is a lap" with scenarios {
  with_race(2, [("line", 0), ("line", 0.4), ("line", 0.8), ("line", 1.2)], () => {
    write_log("""
      A: line 09:00:01, line 09:01:31, line 09:01:45, line 09:03:06, line 09:04:34
      B: line 09:00:02, line 09:01:42, line 09:03:32
      """)
    expect run_command("{options} {gun} --legs log.csv") == printed([
      "bib  name  line@0 to line@0.4  line@0.4 to line@0.8  line@0.8 to line@1.2      net  status     review",
      "101  Ann              0:01:30               0:01:35               0:01:28  0:04:33  finished",
      "102  Bo               0:01:40               0:01:50                     -        -  no finish  last timed at line@0.8",
    ])
  })
}

test "--legs is in the help, and takes no value" with scenarios {
  with_example(() => {
    expect run_command("--help").stdout.contains("--legs")
    result = run_command("{options} --legs=5k {all_logs}")
    expect result.exit_code == 2 and result.stdout.is_empty() and result.stderr.contains("--legs")
  })
}

// The line misses Ann's start, so the end of her first lap is taken for it.
test "a finisher whose time may be a lap short is flagged" with scenarios {
  with_race(5, [("line", 0), ("line", 2.5), ("line", 5), ("line", 7.5), ("finish", 10)], () => {
    write_log("""
      A: line 09:15:00, line 09:30:00, line 09:45:00, finish 10:00:00
      B: line 09:00:00, line 09:12:00, line 09:24:00, line 09:36:00, finish 09:48:00
      C: line 09:00:00, line 09:16:00, finish 09:50:00
      D: line 09:00:00, line 09:20:00
      E: line 09:00:00, line 09:13:00, line 09:15:00, line 09:39:00, finish 09:52:00
      """)
    expect run_command("{options} {gun} log.csv") == printed([
      "bib  name  line@2.5   line@5  line@7.5      net  status     review",
      "101  Ann    0:15:00  0:30:00         -  0:45:00  finished   no time at line@7.5",
      "102  Bo     0:12:00  0:24:00   0:36:00  0:48:00  finished",
      "103  Cy     0:16:00        -         -  0:50:00  finished   no time at line@5",
      "105  Ed     0:13:00  0:39:00         -  0:52:00  finished   no time at line@7.5",
      "104  Di     0:20:00        -         -        -  no finish",
    ])
  })
}

test "the flag for no time passes over single mats, and stretches with no read" with scenarios {
  course: [(Str, Km)] = [
    ("line", 0),
    ("far", 2.5),
    ("line", 5),
    ("far", 7.5),
    ("mid", 9),
    ("finish", 10),
  ]
  with_race(4, course, () => {
    write_log("""
      A: line 09:00:00, far 09:20:00, mid 09:38:00, finish 09:42:00
      B: line 09:00:00, far 09:11:00, far 09:33:00, mid 09:40:00, finish 09:44:00
      C: line 09:00:00, far 09:12:00, line 09:24:00, far 09:36:00, finish 09:48:00
      D: line 09:00:00, line 09:25:00, mid 09:45:00, finish 09:50:00
      """)
    expect run_command("{options} {gun} log.csv") == printed([
      "bib  name  far@2.5   line@5  far@7.5      mid      net  status    review",
      "101  Ann   0:20:00        -        -  0:38:00  0:42:00  finished  no time at line@5",
      "102  Bo    0:11:00        -  0:33:00  0:40:00  0:44:00  finished  no read between far@2.5 and far@7.5",
      "103  Cy    0:12:00  0:24:00  0:36:00        -  0:48:00  finished",
      "104  Di          -  0:25:00        -  0:45:00  0:50:00  finished  no read between line@0 and line@5; no time at far@7.5",
    ])
  })
}

test "a well-formed row isn't taken for headings, whatever its extra columns hold" with scenarios {
  var checks = "mat,mat_time,true_time,a,b,c\n"
  for mat in ["start", "5k", "finish"] {
    for time in ["08:00:00", "11:00:00"] {
      checks.add("{mat},2027-01-03 {time},2027-01-03 {time},mat,mat_time,true_time\n")
    }
  }

  entries = """
    bib,name,chip,wave,club,age
    101,Ann,A1,1,North,34
    wave,club,age,bib,name,chip
    1,South,41,102,Bo,B2

    """
  course = "mat,km,kind,unit\nstart,0,mat,km\n5k,5,mat,km\nfinish,10,mat,km\n"
  log = """
    mat,chip,time,source,method,kind
    start,A1,2027-01-03 09:00:00,mat,chip,time
    start,B2,2027-01-03 09:00:00,mat,chip,time
    5k,A1,2027-01-03 09:20:00,mat,chip,time
    5k,B2,2027-01-03 09:24:00,mat,chip,time
    finish,A1,2027-01-03 09:40:00,mat,chip,time
    finish,B2,2027-01-03 09:49:00,mat,chip,time

    """
  with_no_files(() => {
    write_file("entries.csv", entries)
    write_file("course.csv", course)
    write_file("checks.csv", checks)
    write_file("log.csv", log)
    expect run_command("{options} {gun} log.csv") == printed([
      "bib  name       5k      net  status    review",
      "101  Ann   0:20:00  0:40:00  finished",
      "102  Bo    0:24:00  0:49:00  finished",
    ])
  })
}

const runner_or_headings =
  "can't tell this row from headings: its extra columns hold bib, name, chip"

test "an entry that could be a runner or headings is refused" with scenarios {
  entries = """
    bib,name,chip,timing,worn,print
    101,Ann,A1,chip,shoe,name
    102,Bo,B2,chip,bib,name

    """
  with_example(() => {
    write_file("entries.csv", entries)
    expect run_command("{options} {gun} {all_logs}")
      == refusal("entries.csv:3: {runner_or_headings}")
  })
}

type Few = Int where 0 <= it <= 3

// Four columns to add to a file. `places` says where each goes, and `words` what they hold in each
// row, as positions among the file's own headings. A position past those gives a plain note.
data Extras { places: [Few; 4], words: [[Few; 4]; 8] }

fn Extras.cells(self, row: Size, headings: [Text]) -> List<Text> {
  @words[row].map(word => headings.get(word) else "note")
}

fn Extras.added_to(self, text: Str) -> Text {
  lines = text.lines().map(line => line.split(',').map(cell => Text(cell)))
  var widened = ""
  for at, line in lines {
    var cells = copy line
    extras: List<Text> = if at == 0 { ["a", "b", "c", "d"] } else { @cells(at - 1, lines[0]) }
    for n, cell in extras { cells.insert(min(@places[n], cells.size), cell) }
    widened.add("{cells.join(",")}\n")
  }

  widened
}

fn example_file(name: Str) -> Text {
  (_, contents) = example.first_where(file => file.0 == name) else panic("the example has it")
  contents.utf8_lossy()
}

test "nothing in the extra columns of a course, checks or a log changes a result" (extras: Extras)
    with scenarios {
  with_example(() => {
    for name in ["course.csv", "checks.csv", "start.csv", "road.csv", "finish.csv"] {
      write_file(name, extras.added_to(example_file(name)))
    }

    expect run_command("{options} {all_logs}") == printed(example_results)
  })
}

test "extra columns lose no entrant: all are listed, or the first row in doubt is refused" (
  extras: Extras,
) with scenarios {
  headings: List<Text> = ["bib", "name", "chip"]
  in_doubt = List.filled_by(6, row => headings.all(word => extras.cells(row, headings).has(word)))
  with_example(() => {
    write_file("entries.csv", extras.added_to(example_file("entries.csv")))
    expect run_command("{options} {all_logs}")
      == if in_doubt.find(true) is some(row) {
        refusal("entries.csv:{row + 2}: {runner_or_headings}")
      } else {
        printed(example_results)
      }
  })
}

test "a row with a well-formed time is a read, even of a mat that's named mat" with scenarios {
  with_race(1, [("start", 0), ("mat", 5)], () => {
    write_file("course.csv", "mat,km,unit\nstart,0,km\nmat,5,km\n")
    log = "mat,chip,time,a,b,c\nstart,A,2027-01-03 09:00:00,,,\n"
    write_file("log.csv", "{log}mat,A,2027-01-03 09:25:00,chip,time,\n")
    expect run_command("{options} --csv log.csv")
      == printed(["bib,name,net,status,review", "101,Ann,0:25:00,finished,"])
    write_file("log.csv", "{log}5K,A,2027-01-03 09:25:00,mat,chip,time\n")
    expect run_command("{options} log.csv") == refusal(`log.csv:3: mat "5K" isn't on the course`)
  })
}

test "a joined log may have other columns, even one that's headed by a time" with scenarios {
  start = "a,b,c,mat,chip,time\n,,,start,A,2027-01-03 09:00:00\n"
  finish = each(
    "mat,chip,time,x,y,z\nfinish,A,2027-01-03 09:25:00,,,\n",
    "x,y,mat,chip,time,2027-01-03 10:00:00\n,,finish,A,2027-01-03 09:25:00,\n",
  )
  with_race(1, [("start", 0), ("finish", 5)], () => {
    write_file("log.csv", start + finish)
    expect run_command("{options} --csv log.csv")
      == printed(["bib,name,net,status,review", "101,Ann,0:25:00,finished,"])
  })
}

fn cut_warning(log: Str) -> Text {
  "log {log} may be cut short: its last row has no line break after it"
}

// The last row was Ann's, and her chip has lost its last digit.
test "a log that may be cut short gets a warning, and its last row still counts" with scenarios {
  log = """
    time,mat,chip
    2027-01-03 09:00:00,start,123
    2027-01-03 09:00:00,start,12
    2027-01-03 09:40:00,finish,12
    """
  with_race(0, [("start", 0), ("finish", 10)], () => {
    write_file("entries.csv", "bib,name,chip\n101,Ann,123\n102,Bo,12\n")
    write_file("log.csv", log)
    expect run_command("{options} {gun} log.csv")
      == printed(
        [
          "bib  name      net  status     review",
          "102  Bo    0:40:00  finished",
          "101  Ann         -  no finish",
        ],
        warns: [cut_warning("log.csv")],
      )
  })
}

test "a log that's cut within a row is refused or warned of, and one cut between rows isn't"
    with scenarios {
  log = each(
    "time,mat,chip\n2027-01-03 09:55:00,8k,D4\n",
    "mat,chip,time\r\n8k,D4,2027-01-03 09:55:00.25\r\n",
    "mat,chip,time,note,by\n\"8k\",D4,2027-01-03 09:55:00,\"a\n\",Jo\n",
  )
  cut = log[..each(0..=log.size)]
  with_example(() => {
    write_file("x", cut)
    result = run_command("{options} {all_logs} x")
    if cut.ends_with("\n") and cut.count(`"`) % 2 == 0 {
      expect result.exit_code == 0 and result.stderr.is_empty()
    } else if result.exit_code == 0 {
      expect result.stderr.starts_with(warned([cut_warning("x")]))
    } else {
      expect result.exit_code == 1 and result.stdout.is_empty()
    }
  })
}

test "each cut log is named once, however the logs are given, and no other file is" with scenarios {
  order = each("y {all_logs} x", "x y x {all_logs}")
  with_example(() => {
    for name in ["entries.csv", "course.csv", "checks.csv"] {
      write_file(name, example_file(name).trim_end())
    }

    write_file("x", example_file("road.csv").trim_end())
    write_file("y", "mat,chip,time")
    expect run_command("{options} {order}")
      == printed(example_results, warns: [cut_warning("x"), cut_warning("y")])
  })
}

// Bo's finish comes after his second start, and Di has no believable race, so neither goes back.
test "a cool-down doesn't replace the race" with scenarios {
  with_race(4, [("start", 0), ("finish", 10)], () => {
    write_log("""
      A: start 09:00:00, finish 09:40:00, start 09:55:00, finish 09:56:00
      B: start 08:30:00, start 09:00:00, finish 09:10:00
      C: start 08:10:00, finish 08:45:00, start 09:00:00, finish 09:50:00
      D: start 09:00:00, finish 09:20:00, start 09:30:00, finish 09:32:00
      """)
    expect run_command("{options} log.csv") == printed([
      "bib  name      net  status    review",
      "104  Di    0:02:00  finished  set off more than once; too fast: start to finish, 10 km in 0:02:00",
      "102  Bo    0:10:00  finished  too fast: start to finish, 10 km in 0:10:00",
      "101  Ann   0:40:00  finished  set off more than once",
      "103  Cy    0:50:00  finished  set off more than once",
    ])
  })
}

test "a cool-down doesn't take away the finish of a race with laps" with scenarios {
  with_race(3, [("start", 0), ("line", 2.5), ("line", 5), ("line", 7.5), ("line", 10)], () => {
    write_log("""
      A: start 09:00:00, line 09:10:00, line 09:20:00, line 09:30:00, line 09:40:00, start 09:55:00
      A: line 09:56:00
      B: start 09:00:00, line 09:12:00, line 09:24:00, line 09:36:00, line 09:48:00, start 10:00:00
      B: line 10:15:00
      C: start 09:00:00, line 09:13:00, line 09:26:00, start 09:40:00, line 09:54:00
      """)
    expect run_command("{options} {gun} log.csv") == printed([
      "bib  name  line@2.5   line@5  line@7.5      net  status     review",
      "101  Ann    0:10:00  0:20:00   0:30:00  0:40:00  finished   set off more than once; extra crossing of line",
      "102  Bo     0:12:00  0:24:00   0:36:00  0:48:00  finished   set off more than once; extra crossing of line",
      "103  Cy     0:14:00        -         -        -  no finish  set off more than once; last timed at line@2.5",
    ])
  })
}

// Cy and Di tie exactly, and Ed beats Bo by a microsecond.
test "finishers whose times show the same are listed by their exact times" with scenarios {
  with_race(5, [("start", 0), ("finish", 10)], () => {
    write_log("""
      A: start 09:00:00, finish 09:39:59.95
      B: start 09:00:00, finish 09:39:59.05
      C: start 09:00:30.5, finish 09:40:30
      D: start 09:00:00, finish 09:39:59.5
      E: start 09:00:10, finish 09:40:09.049999
      """)
    expect run_command("{options} {gun} log.csv") == printed([
      "bib  name      net  status    review",
      "105  Ed    0:40:00  finished",
      "102  Bo    0:40:00  finished",
      "103  Cy    0:40:00  finished",
      "104  Di    0:40:00  finished",
      "101  Ann   0:40:00  finished",
    ])
  })
}

// The finish clock gains 1 s and then 3 s. Ann comes between two checks, and Bo and Cy after them.
test "a clock runs steadily between checks, and at its average rate after them" with scenarios {
  checks = "finish: 08:00:00 at 08:00:00, 09:23:21 at 09:23:20, 10:46:44 at 10:46:40"
  with_race(3, [("start", 0), ("finish", 10)], wrong_clocks: checks, () => {
    write_log("""
      A: start 09:00:00, finish 10:05:02.5
      B: start 09:00:00, finish 11:28:25
      C: start 09:00:00, finish 11:28:25.000001
      """)
    expect run_command("{options} log.csv")
      == printed(
        [
          "bib  name      net  status    review",
          "101  Ann   1:05:00  finished",
          "102  Bo    2:28:20  finished",
          "103  Cy    2:28:21  finished",
        ],
        warns: [
          "mat finish has 2 crossings outside its clock checks, corrected at its average drift",
        ],
      )
  })
}

test "one check corrects a clock's offset, even past midnight" with scenarios {
  checks = """
    start: 23:00:07 at 23:00:00
    finish: 22:59:57 at 23:00:00
    """
  with_race(1, [("start", 0), ("finish", 10)], wrong_clocks: checks, () => {
    write_file(
      "log.csv",
      "mat,chip,time\nstart,A,2027-01-03 23:50:07\nfinish,A,2027-01-04 00:29:57\n",
    )
    expect run_command("{options} log.csv")
      == printed(["bib  name      net  status    review", "101  Ann   0:40:00  finished"], warns: [
        "mat start has only one clock check, so its drift is unknown",
        "mat finish has only one clock check, so its drift is unknown",
      ])
  })
}

test "a clock that went backward is refused" with scenarios {
  checks = "finish: 08:00:00 at 08:00:00, 07:00:00 at 11:00:00"
  with_race(1, [("start", 0), ("finish", 10)], wrong_clocks: checks, () => {
    write_log("A: start 09:00:00, finish 09:40:00")
    result = run_command("{options} log.csv")
    expect result.exit_code == 1 and result.stdout.is_empty()
    expect result.stderr.starts_with("reconcile: checks.csv: mat finish has checks that no running")
  })
}

test "a read of a chip in the wrong case gives its runner no finish" with scenarios {
  with_race(2, [("start", 0), ("finish", 10)], () => {
    write_log("""
      A: start 09:00:00, finish 09:40:00
      B: start 09:00:00
      b: finish 09:45:00
      Z9: finish 09:46:00
      """)
    expect run_command("{options} log.csv")
      == printed(
        [
          "bib  name      net  status     review",
          "101  Ann   0:40:00  finished",
          "102  Bo          -  no finish",
        ],
        warns: ["ignored 2 chips not on the entry list: Z9, b"],
      )
  })
}

test "a chip that's entered twice is refused, even with spaces around it" with scenarios {
  with_race(2, [("start", 0), ("finish", 10)], () => {
    write_file("entries.csv", "bib,name,chip\n101,Ann,A\n102,Bo, A \n")
    write_log("A: start 09:00:00, finish 09:40:00")
    expect run_command("{options} log.csv") == refusal("entries.csv:3: chip A is listed twice")
  })
}

// Bo beats the pace by a microsecond. Di's last read at 5k is 10 s after her first, and Cy's isn't.
test "the pace, and the 10 s for passing a mat, are judged to the microsecond" with scenarios {
  with_race(4, [("start", 0), ("5k", 5), ("finish", 10)], () => {
    write_log("""
      A: start 09:00:00, finish 09:25:00
      B: start 09:00:00, finish 09:24:59.999999
      C: start 09:00:00, 5k 09:20:00, 5k 09:20:05, 5k 09:20:09.999999, finish 09:32:30
      D: start 09:00:00, 5k 09:20:00, 5k 09:20:05, 5k 09:20:10, finish 09:32:30
      """)
    expect run_command("{options} log.csv") == printed([
      "bib  name       5k      net  status    review",
      "102  Bo          -  0:25:00  finished  too fast: start to finish, 10 km in 0:25:00",
      "101  Ann         -  0:25:00  finished",
      "103  Cy    0:20:00  0:32:30  finished",
      "104  Di    0:20:00  0:32:30  finished  too fast from a later read at 5k",
    ])
  })
}

test "a joined log's headings aren't a read, though a time falls in the time column"
    with scenarios {
  start = "a,b,c,mat,chip,time\n,,,start,A,2027-01-03 09:00:00\n"
  finish = "x,y,mat,chip,time,2027-01-03 10:00:00\n,,finish,A,2027-01-03 09:40:00,\n"
  with_race(1, [("start", 0), ("finish", 10)], () => {
    write_file("log.csv", start + finish)
    expect run_command("{options} log.csv")
      == printed(["bib  name      net  status    review", "101  Ann   0:40:00  finished"])
  })
}

// The start mat reads Ann just before she finishes, and Bo just after.
test "a cool-down replaces a race that passed over the start mat unlisted" with scenarios {
  with_race(2, [("start", 0), ("finish", 10)], () => {
    write_log("""
      A: start 09:00:00, start 09:39:50, finish 09:40:00, start 09:55:00, finish 09:56:00
      B: start 09:00:00, finish 09:40:00, start 09:40:10, start 09:55:00, finish 09:56:00
      """)
    expect run_command("{options} log.csv") == printed([
      "bib  name      net  status    review",
      "101  Ann   0:01:00  finished  set off more than once; too fast: start to finish, 10 km in 0:01:00",
      "102  Bo    0:40:00  finished  set off more than once",
    ])
  })
}
