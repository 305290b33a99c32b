// Joined files and extra columns, either of which may repeat the headings' words.
import server/scenarios { run_command, write_file }
import ../main {
  all_logs, example_file, example_results, gun, options, printed, refusal, with_example,
  with_no_files, with_race,
}

// Gives a file a byte-order mark, and puts each of its cells in quotes.
fn exported(lines: [Str]) -> Text {
  "\u{feff}{lines.map(line => "\"{line.replace(",", `","`)}\"\r\n").join("")}"
}

test "files with a byte-order mark and quoted cells can be joined" with scenarios {
  checks = ["08:00:00", "11:00:00"].map(time => exported([
    "mat,mat_time,true_time",
    "start,2027-01-03 {time},2027-01-03 {time}",
    "finish,2027-01-03 {time},2027-01-03 {time}",
  ]))
  start = exported(["mat,chip,time", "start,A,2027-01-03 09:00:00"])
  finish = exported(["mat,chip,time", "finish,A,2027-01-03 09:25:00"])
  with_no_files(() => {
    write_file(
      "entries.csv",
      exported(["bib,name,chip"]) + exported(["bib,name,chip", "101,Ann,A"]),
    )
    write_file("course.csv", exported(["mat,km", "start,0"]) + exported(["mat,km", "finish,5"]))
    write_file("checks.csv", checks.join(""))
    write_file("log.csv", start + finish)
    expect run_command("{options} --csv log.csv")
      == printed(["bib,name,net,status,review", "101,Ann,0:25:00,finished,"])
  })
}

test "a joined log may have other columns, even one that's headed by a time" with scenarios {
  start = "a,b,c,mat,chip,time\n,,,start,A,2027-01-03 09:00:00\n"
  finish = each(
    "mat,chip,time,x,y,z\nfinish,A,2027-01-03 09:25:00,,,\n",
    "x,y,mat,chip,time,2027-01-03 10:00:00\n,,finish,A,2027-01-03 09:25:00,\n",
  )
  with_race(1, [("start", 0), ("finish", 5)], () => {
    write_file("log.csv", start + finish)
    expect run_command("{options} --csv log.csv")
      == printed(["bib,name,net,status,review", "101,Ann,0:25:00,finished,"])
  })
}

test "a joined log's headings aren't a read, though a time falls in the time column"
    with scenarios {
  start = "a,b,c,mat,chip,time\n,,,start,A,2027-01-03 09:00:00\n"
  finish = "x,y,mat,chip,time,2027-01-03 10:00:00\n,,finish,A,2027-01-03 09:40:00,\n"
  with_race(1, [("start", 0), ("finish", 10)], () => {
    write_file("log.csv", start + finish)
    expect run_command("{options} log.csv")
      == printed(["bib  name      net  status    review", "101  Ann   0:40:00  finished"])
  })
}

test "a well-formed row isn't taken for headings, whatever its extra columns hold" with scenarios {
  var checks = "mat,mat_time,true_time,a,b,c\n"
  for mat in ["start", "5k", "finish"] {
    for time in ["08:00:00", "11:00:00"] {
      checks.add("{mat},2027-01-03 {time},2027-01-03 {time},mat,mat_time,true_time\n")
    }
  }

  entries = """
    bib,name,chip,wave,club,age
    101,Ann,A1,1,North,34
    wave,club,age,bib,name,chip
    1,South,41,102,Bo,B2

    """
  course = "mat,km,kind,unit\nstart,0,mat,km\n5k,5,mat,km\nfinish,10,mat,km\n"
  log = """
    mat,chip,time,source,method,kind
    start,A1,2027-01-03 09:00:00,mat,chip,time
    start,B2,2027-01-03 09:00:00,mat,chip,time
    5k,A1,2027-01-03 09:20:00,mat,chip,time
    5k,B2,2027-01-03 09:24:00,mat,chip,time
    finish,A1,2027-01-03 09:40:00,mat,chip,time
    finish,B2,2027-01-03 09:49:00,mat,chip,time

    """
  with_no_files(() => {
    write_file("entries.csv", entries)
    write_file("course.csv", course)
    write_file("checks.csv", checks)
    write_file("log.csv", log)
    expect run_command("{options} {gun} log.csv") == printed([
      "bib  name       5k      net  status    review",
      "101  Ann   0:20:00  0:40:00  finished",
      "102  Bo    0:24:00  0:49:00  finished",
    ])
  })
}

test "a row with a well-formed time is a read, even of a mat that's named mat" with scenarios {
  with_race(1, [("start", 0), ("mat", 5)], () => {
    write_file("course.csv", "mat,km,unit\nstart,0,km\nmat,5,km\n")
    log = "mat,chip,time,a,b,c\nstart,A,2027-01-03 09:00:00,,,\n"
    write_file("log.csv", "{log}mat,A,2027-01-03 09:25:00,chip,time,\n")
    expect run_command("{options} --csv log.csv")
      == printed(["bib,name,net,status,review", "101,Ann,0:25:00,finished,"])
    write_file("log.csv", "{log}5K,A,2027-01-03 09:25:00,mat,chip,time\n")
    expect run_command("{options} log.csv") == refusal(`log.csv:3: mat "5K" isn't on the course`)
  })
}

const runner_or_headings =
  "can't tell this row from headings: its extra columns hold bib, name, chip"

test "an entry that could be a runner or headings is refused" with scenarios {
  entries = """
    bib,name,chip,timing,worn,print
    101,Ann,A1,chip,shoe,name
    102,Bo,B2,chip,bib,name

    """
  with_example(() => {
    write_file("entries.csv", entries)
    expect run_command("{options} {gun} {all_logs}")
      == refusal("entries.csv:3: {runner_or_headings}")
  })
}

type Few = Int where 0 <= it <= 3

// Four columns to add to a file. `places` says where each goes, and `words` what they hold in each
// row, as positions among the file's own headings. A position past those gives a plain note.
data Extras { places: [Few; 4], words: [[Few; 4]; 8] }

fn Extras.cells(self, row: Size, headings: [Text]) -> List<Text> {
  @words[row].map(word => headings.get(word) else "note")
}

fn Extras.added_to(self, text: Str) -> Text {
  lines = text.lines().map(line => line.split(',').map(cell => Text(cell)))
  var widened = ""
  for at, line in lines {
    var cells = copy line
    extras: List<Text> = if at == 0 { ["a", "b", "c", "d"] } else { @cells(at - 1, lines[0]) }
    for n, cell in extras { cells.insert(min(@places[n], cells.size), cell) }
    widened.add("{cells.join(",")}\n")
  }

  widened
}

test "nothing in the extra columns of a course, checks or a log changes a result" (extras: Extras)
    with scenarios {
  with_example(() => {
    for name in ["course.csv", "checks.csv", "start.csv", "road.csv", "finish.csv"] {
      write_file(name, extras.added_to(example_file(name)))
    }

    expect run_command("{options} {all_logs}") == printed(example_results)
  })
}

test "extra columns lose no entrant: all are listed, or the first row in doubt is refused" (
  extras: Extras,
) with scenarios {
  headings: List<Text> = ["bib", "name", "chip"]
  in_doubt = List.filled_by(6, row => headings.all(word => extras.cells(row, headings).has(word)))
  with_example(() => {
    write_file("entries.csv", extras.added_to(example_file("entries.csv")))
    expect run_command("{options} {all_logs}")
      == if in_doubt.find(true) is some(row) {
        refusal("entries.csv:{row + 2}: {runner_or_headings}")
      } else {
        printed(example_results)
      }
  })
}
