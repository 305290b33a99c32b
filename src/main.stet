// The command, which reads the files and prints the results. No other module uses a port.
import cli
import io
import system
import ./courses { Course }
import ./inputs
import ./instants { Reading }
import ./logs { Logs }
import ./notation
import ./paces { Pace }
import ./races { Race }
import ./report
import ./sheets { BadInput }
import ./warnings

// Turns the chip reads from a road race's timing mats into split and net times.
// The files are CSV with headings, and a time looks like 2027-01-06 09:00:01.25.
// A course that passes its start mat again needs --gun.
data Options {
  entries: cli.File,   // the runners, with columns bib, name and chip
  course: cli.File,    // each pass over a mat, with columns mat and km
  checks: cli.File,    // the clock checks, with columns mat, mat_time and true_time
  fastest_pace: Text,  // the fastest believable time for a kilometer, such as 2:30
  gun: Text?,          // the true time of the first gun; reads over 10 s before it are set aside
  legs: Bool,          // show the time from each point to the next, in place of the splits
  csv: Bool,           // print CSV in place of a table
  logs: LogFiles,      // the reads, with columns mat, chip and time
}

type LogFiles = List<cli.File> where it.size > 0

Options is cli.Cli {
  fastest_pace as "--fastest-pace M:SS", gun as "--gun TIME", logs as "LOG"
}

// A file that can't be read or used.
type BadFile { message: Text }

// The course comes back over its start mat, so without the gun a warm-up looks like a lap.
type NoGun {}

fn load<T: Owned>(file: cli.File, parse: fn(Str) -> T fails BadInput) -> T {
  text = io.read_text(file.path()) catch e { fail BadFile { message: "{e.unquoted()}" } }
  parse(text) catch e {
    place = if e.line is some(line) { "{file.text()}:{line}" } else { Text(file.text()) }
    fail BadFile { message: "{place}: {e.message}" }
  }
}

fn load_race(options: Options, fastest: Pace, gun: Reading?) -> Race {
  runners = load(options.entries, inputs.parse_entries)
  course = load(options.course, text => Course(inputs.parse_course(text)))
  if course.is_repeated(0) and gun is none { fail NoGun {} }
  clocks = load(options.checks, text => inputs.parse_checks(text, course.mats))
  Race { runners, course, clocks, fastest, gun }
}

fn run(options: Options, fastest: Pace, gun: Reading?) {
  // What's printed is the report on the race that was loaded, and nothing else.
  claim before races.reconcile(timed, _) {
    any load_race(_, _, _) returned given {
      given == timed and timed.fastest == fastest and timed.gun == gun
    }
  }

  claim before races.reconcile(_, _) { Logs.add.calls.size == options.logs.size }

  claim if succeeds {
    any races.reconcile(timed, _) returned runs {
      asked_for: report.Columns = if options.legs { :legs } else { :splits }
      if options.csv {
        io.printed() == report.as_csv(timed, runs, asked_for).bytes
      } else {
        io.printed() == report.as_table(timed, runs, asked_for).bytes
      }
    }
  }

  race = load_race(options, fastest, gun)
  var loaded = Logs(race), cut_logs = Set<Text>()
  for file in options.logs {
    load(file, text => {
      loaded.add(text)
      if sheets.may_be_cut_short(text) { _ = cut_logs.add(file.text()) }
    })
  }

  is_gun_doubtful = race.sets_aside_every_start(loaded.reads)
  results = races.reconcile(race, loaded.reads)
  columns: report.Columns = if options.legs { :legs } else { :splits }
  output = if options.csv {
    report.as_csv(race, results, columns)
  } else {
    report.as_table(race, results, columns)
  }

  io.with_stdout(add => add(output))

  // These come last, so that a long table doesn't scroll them off the screen.
  for warning in warnings.collect(race, results, cut_logs, loaded.unknown_chips, is_gun_doubtful) {
    Log.line("reconcile: warning: {system.unquoted_line(warning)}")
  }
}

fn main() -> u8 {
  options = cli.read<Options>("reconcile", reject_repeats: true) catch e { return cli.report(e) }
  fastest = notation.parse_pace(options.fastest_pace) else return cli.report(
    cli.invalid("reconcile", "--fastest-pace must be minutes and seconds, such as 2:30")
  )

  gun = if options.gun is some(text) { notation.parse_time(text) } else { none }
  if options.gun is not none and gun is none {
    return cli.report(
      cli.invalid("reconcile", `--gun must be a time such as "2027-01-06 09:00:00"`)
    )
  }

  run(options, fastest, gun) catch e {
    return match e {
      BadFile(bad) => io.report(1, "reconcile: {system.unquoted_line(bad.message)}")
      NoGun(_) => cli.report(
        cli.invalid("reconcile", "--gun is required, since the course passes its start mat again")
      )
      io.Error(reason) => io.report(3, "reconcile: the output is incomplete: {reason}")
    }
  }

  0
}
