// Reads the timer's files, and refuses what contradicts itself.
import ./clocks { Check, MatClock }
import ./courses { Marker, Mat }
import ./instants { Reading }
import ./layouts { Column }
import ./notation { format_time, parse_distance }
import ./races { Runner }
import ./sheets { BadInput, each_row }

const entry_columns = [
  Column { heading: "bib" },
  Column { heading: "name" },
  Column { heading: "chip" },
]

const course_columns = [Column { heading: "mat" }, Column { heading: "km", holds: :distance }]

const check_columns = [
  Column { heading: "mat" },
  Column { heading: "mat_time", holds: :time },
  Column { heading: "true_time", holds: :time },
]

// Whether no two runners share a bib or a chip.
spec fn are_distinct(runners: [Runner]) -> Bool {
  every i in 0..runners.size, j in i + 1..runners.size {
    runners[i].bib != runners[j].bib and runners[i].chip != runners[j].chip
  }
}

pub fn parse_entries(text: Str) -> List<Runner> {
  claim if succeeds { are_distinct(result) }

  var runners = List<Runner>(), bibs = Set<Text>(), chips = Set<Text>()
  each_row(text, entry_columns, cells => {
    // The two sets hold every bib and chip so far, which keeps the runners distinct.
    invariant are_distinct(runners)
    invariant every earlier in runners { bibs.has(earlier.bib) and chips.has(earlier.chip) }

    runner = Runner {
      bib: required("bib", cells[0]),
      name: cells[1],
      chip: required("chip", cells[2]),
    }

    if not bibs.add(runner.bib) {
      fail BadInput { message: "bib {runner.bib} is listed twice" }
    }

    if not chips.add(runner.chip) {
      fail BadInput { message: "chip {runner.chip} is listed twice" }
    }

    runners.push(runner)
  })

  runners
}

pub fn parse_course(text: Str) -> List<Marker> {
  // The start comes first, and the rest are in order of distance.
  claim if succeeds { result.size >= 2 and result[0].distance == 0 }
  claim if succeeds {
    every i in 0..result.size, j in i + 1..result.size { result[i].distance < result[j].distance }
  }

  var markers = List<Marker>()
  each_row(text, course_columns, cells => {
    invariant every i in 0..markers.size, j in i + 1..markers.size {
      markers[i].distance != markers[j].distance
    }

    name = required("mat", cells[0])
    distance = parse_distance(cells[1]) else fail BadInput {
      message: "\"{cells[1]}\" isn't a distance such as 21.0975, with at most six places",
    }

    if markers.first_where(other => other.distance == distance) is some(other) {
      subject = if other.name == name {
        "mat {name} is listed twice"
      } else {
        "mats {other.name} and {name} are"
      }

      fail BadInput { message: "{subject} at the same distance" }
    }

    markers.push(Marker { name, distance })
  })

  markers.sort_by(marker => marker.distance)
  if markers.size < 2 or markers[0].distance != 0 {
    fail BadInput { message: "the course needs a start mat at 0 km, and a finish mat beyond it" }
  }

  markers
}

// Returns each mat's clock.
pub fn parse_checks(text: Str, mats: [Mat]) -> List<MatClock> {
  claim if succeeds { result.size == mats.size }

  var checks = List.filled(mats.size, List<Check>())
  each_row(text, check_columns, cells => {
    at = mats.find_where(mat => mat.name == cells[0]) else fail unknown_mat(cells[0])
    checks[at].push(Check { mat_time: required_time(cells[1]), true_time: required_time(cells[2]) })
  })

  List.filled_by(mats.size, at => {
    MatClock(checks[at]) catch problem { fail bad_clock(mats[at].name, problem) }
  })
}

fn bad_clock(mat: Str, problem: clocks.Problem) -> BadInput {
  message = match problem {
    :no_checks => "mat {mat} has no clock check"
    :contradiction(a, b) =>
      "mat {mat} has checks that no running clock could give: {describe(a)}, and {describe(b)}"
  }

  BadInput { message }
}

fn describe(check: Check) -> Text {
  "it showed {format_time(check.mat_time)} at {format_time(check.true_time)}"
}

pub fn unknown_mat(name: Str) -> BadInput {
  BadInput { message: "mat \"{name}\" isn't on the course" }
}

pub fn required(column: Str, cell: Str) -> Text {
  if cell.is_empty() { fail BadInput { message: "the {column} is missing" } }
  cell
}

pub fn required_time(cell: Str) -> Reading {
  notation.parse_time(cell) else fail BadInput {
    message: "\"{cell}\" isn't a time such as 2027-01-06 09:00:01.25, with at most six places",
  }
}
