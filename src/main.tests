// Helpers for the tests in command_tests/, which run the real main on a simulated machine.
import server/scenarios { CommandResult, write_file }
import ./paces { Km }

pub const example = embed "../example/"
pub const example_laps = embed "../example-laps/"

pub const options =
  "--entries entries.csv --course course.csv --checks checks.csv --fastest-pace 2:30"

pub const all_logs = "start.csv road.csv finish.csv"
pub const gun = `--gun "2027-01-03 09:00:00"`

// Ann leaves the start at 9:00:00 and finishes at 9:40:00, exactly, by the corrected clocks.
pub const example_results: [Str] = [
  "bib  name               5k       8k      net  status     review",
  "103  Cy Marsh      0:29:43        -  0:37:49  finished   too fast: 5k to finish, 5 km in 0:08:07",
  "101  Ann Okafor    0:20:00  0:32:00  0:40:00  finished",
  "102  Bo Lindqvist  0:24:20        -  0:48:51  finished",
  "104  Di Tanaka     0:32:36        -        -  no finish",
  "105  Ed Novak            -        -        -  no start   not read at start",
  "106  Flo Reyes           -        -        -  not seen",
]

// The example's results, with one runner's line in place of the one that has their bib.
pub fn example_results_with(line: Str) -> List<Str> {
  example_results.map(usual => if usual.cut(' ').0 == line.cut(' ').0 { line } else { usual })
}

pub fn example_file(name: Str) -> Text {
  (_, contents) = example.first_where(file => file.0 == name) else panic("the example has it")
  contents.utf8_lossy()
}

pub fn with_no_files(scene: fn()) { scenarios.run(main, autostart: false, () => scene()) }

// Runs `scene` with the files of example/.
pub fn with_example(scene: fn()) {
  with_no_files(() => {
    for (name, contents) in example { write_file(name, contents) }
    scene()
  })
}

// Runs `scene` with a race on 2027-01-03 for the first `count` of five runners. `wrong_clocks` is
// written as for `write_checks`, and every other mat's clock is right.
pub fn with_race(count: Size, course: [(Str, Km)], wrong_clocks: Str = "", scene: fn()) {
  runners = ["101,Ann,A\n", "102,Bo,B\n", "103,Cy,C\n", "104,Di,D\n", "105,Ed,E\n"]
  var points = "", right_clocks = ""
  for (mat, km) in course {
    points.add("{mat},{km}\n")
    if not wrong_clocks.lines().any(line => line.starts_with("{mat}:")) {
      right_clocks.add("{mat}: 08:00:00 at 08:00:00, 11:00:00 at 11:00:00\n")
    }
  }

  with_no_files(() => {
    write_file("entries.csv", "bib,name,chip\n{runners[..count].join("")}")
    write_file("course.csv", "mat,km\n{points}")
    write_checks("{right_clocks}{wrong_clocks}")
    scene()
  })
}

// Each line has a mat, and what its clock showed at each true time: "start: 07:59:30 at 08:00:00".
pub fn write_checks(mats: Str) {
  var rows = "mat,mat_time,true_time\n"
  for line in mats.lines() {
    (mat, some(checks)) = line.cut(':') else panic("a line begins with its mat")
    for item in checks.split(',') {
      [shown, "at", in_truth] = item.words().list() else panic("a check has two times")
      rows.add("{mat},2027-01-03 {shown},2027-01-03 {in_truth}\n")
    }
  }

  write_file("checks.csv", rows)
}

// Each line has a chip, and where and when it was read: "A: start 09:00:00, finish 09:25:00".
pub fn write_log(runners: Str) {
  var rows = "mat,chip,time\n"
  for line in runners.lines() {
    (chip, some(reads)) = line.cut(':') else panic("a line begins with its chip")
    for item in reads.split(',') {
      [mat, time] = item.words().list() else panic("a read is a mat and a time")
      rows.add("{mat},{chip},2027-01-03 {time}\n")
    }
  }

  write_file("log.csv", rows)
}

pub fn printed(lines: [Str], warns: [Str] = []) -> CommandResult {
  CommandResult { stdout: "{lines.join("\n")}\n", stderr: warned(warns) }
}

pub fn warned(warns: [Str]) -> Text {
  warns.map(warning => "reconcile: warning: {warning}\n").join("")
}

pub fn refusal(message: Str) -> CommandResult {
  CommandResult { exit_code: 1, stderr: "reconcile: {message}\n" }
}
