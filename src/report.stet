// Lays out the results for the timer.
import csv
import unicode
import ./courses { Course }
import ./flagging { Flag }
import ./notation { format_km, format_seconds }
import ./paces { Km, Stretch }
import ./races { Race, Read, Runner }
import ./rules
import ./runs { Run }

// The times that are shown between a runner's name and their net time.
pub type Columns = splits | legs

pub fn as_table(race: Race, results: [Run], columns: Columns) -> Text {
  proved require results.size == race.runners.size
  claim before unicode.format_table(table_rows, _) {
    lists_everyone(table_rows, race, results, columns, "-")
  }

  claim any unicode.format_table(_, _) returned text { text == result }

  var alignments: List<unicode.Align> = [:right, :left]
  alignments.grow_by(time_headings(race.course, columns).size, :right)
  unicode.format_table(rows(race, results, columns, missing: "-"), alignments)
}

// Names come from the runners, so this keeps a spreadsheet from running one as a formula.
pub fn as_csv(race: Race, results: [Run], columns: Columns) -> Text {
  proved require results.size == race.runners.size

  // Each row is written once, in order.
  claim before csv.Writer.write_row(_, cells) {
    any rows(_, _, _, _) returned listed {
      lists_everyone(listed, race, results, columns, "")
        and listed.get(csv.Writer.write_row.calls.size) == cells
    }
  }

  claim csv.Writer.write_row.calls.size == race.runners.size + 1
  claim any csv.Writer.take_text(_) returned text { text == result }

  var writer = csv.Writer.for_people(',', line_ending: :lf)
  for cells in rows(race, results, columns, missing: "") { writer.write_row(cells) }
  writer.take_text()
}

// Whether one entrant is listed above another: the finishers come first, from the fastest to the
// microsecond, and ties stay in the order of the entry list.
spec fn is_listed_above(results: [Run], upper: Int, lower: Int) -> Bool {
  if not (0 <= upper < results.size and 0 <= lower < results.size) { return false }
  match (results[upper].net_micros(), results[lower].net_micros()) {
    (some(a), some(b)) => a < b or (a == b and upper < lower)
    (some(_), none) => true
    (none, some(_)) => false
    (none, none) => upper < lower
  }
}

// Whether `order` has each entrant's position in the entry list once, in the order that they're
// listed.
pub spec fn is_right_order(order: [Int], results: [Run]) -> Bool {
  is_permutation(order, range_list(0, results.size))
    and every i in 0..order.size, j in i + 1..order.size {
      is_listed_above(results, order[i], order[j])
    }
}

spec fn shows_time(cell: Text, time: Int?, missing: Str) -> Bool {
  seconds = time else return cell == missing
  seconds >= 0 and cell == format_seconds(seconds)
}

// Whether the row has a cell for the split at each point, of which the last is the net time.
spec fn shows_splits(cells: [Text], run: Run, missing: Str) -> Bool {
  run.splits.size > 0 and cells.size == run.splits.size + 3 and every point in 1..run.splits.size {
    shows_time(cells[point + 1], run.splits[point], missing)
  }
}

// Whether the row has a cell for each leg, and then the net time.
spec fn shows_legs(cells: [Text], run: Run, missing: Str) -> Bool {
  run.times.size > 0
    and cells.size == run.times.size + 4
    and shows_time(cells[cells.size - 3], run.net_time(), missing)
    and every from in 0..run.times.size - 1 {
      any leg: Int? {
        rules.is_right_leg(leg, run.times, from) and shows_time(cells[from + 2], leg, missing)
      }
    }
}

// Whether `cells` has this runner's bib and name, their times, their status and their flags.
spec fn is_row_of(
  cells: [Text],
  runner: Runner,
  run: Run,
  course: Course,
  columns: Columns,
  missing: Str,
) -> Bool {
  shows_times = match columns {
    :splits => shows_splits(cells, run, missing)
    :legs => shows_legs(cells, run, missing)
  }

  shows_times
    and cells[0] == runner.bib
    and cells[1] == runner.name
    and (status(run) returns _ and cells[cells.size - 2] == status(run))
    and (review(run.flags, course) returns _ and cells[cells.size - 1] == review(run.flags, course))
}

// Whether the headings are followed by one row for each entrant, made from their own run.
spec fn lists_everyone(
  listed: [List<Text>],
  race: Race,
  results: [Run],
  columns: Columns,
  missing: Str,
) -> Bool {
  listed.size == race.runners.size + 1 and any order: List<Int> {
    is_right_order(order, results) and every line, at in order {
      0 <= at < min(race.runners.size, results.size)
        and line + 1 < listed.size
        and is_row_of(
          listed[line + 1],
          race.runners[at],
          results[at],
          race.course,
          columns,
          missing,
        )
    }
  }
}

fn rows(race: Race, results: [Run], columns: Columns, missing: Str) -> List<List<Text>> {
  proved require results.size == race.runners.size
  claim lists_everyone(result, race, results, columns, missing)

  // Each split is under its point's name, and each leg is under the names of both of its points.
  spec points = race.course.mat_at.size
  claim result[0].size == points + if columns is :legs { 4 } else { 3 }
  claim result[0][result[0].size - 3] == "net"
  claim if columns is :splits {
    every point in 1..points - 1 { result[0][point + 1] == race.course.point_name(point) }
  }

  claim if columns is :legs {
    every from in 0..points - 1 {
      result[0][from + 2] == "{race.course.point_name(from)} to {race.course.point_name(from + 1)}"
    }
  }

  var headings: List<Text> = ["bib", "name"]
  headings += time_headings(race.course, columns)
  headings += ["status", "review"]

  order = listing_order(results)
  [headings] + order.map(at => row(race.runners[at], results[at], race.course, columns, missing))
}

fn time_headings(course: Course, columns: Columns) -> List<Text> {
  points = course.mat_at.size
  on_the_way = match columns {
    :splits => List.filled_by(points - 2, at => course.point_name(at + 1))
    :legs => List.filled_by(
      points - 1,
      from => "{course.point_name(from)} to {course.point_name(from + 1)}",
    )
  }

  on_the_way + ["net"]
}

fn listing_order(results: [Run]) -> List<Int> {
  claim is_right_order(result, results)

  var order = List.filled_by(results.size, at => at)
  order.sort_by(at => if results[at].net_micros() is some(net) { (false, net) } else { (true, 0) })
  order
}

fn row(runner: Runner, run: Run, course: Course, columns: Columns, missing: Str) -> List<Text> {
  claim is_row_of(result, runner, run, course, columns, missing)

  var cells: List<Text> = [runner.bib, runner.name]
  cells += times_shown(run, columns).map(time => time.map(format_seconds) else Text(missing))
  cells += [status(run), review(run.flags, course)]
  cells
}

// Either way, the last of these is the net time.
fn times_shown(run: Run, columns: Columns) -> List<Int?> {
  match columns {
    :splits => copy run.splits[1..]
    :legs => List.filled_by(run.times.size - 1, from => run.leg_time(from)) + [run.net_time()]
  }
}

fn status(run: Run) -> Text {
  claim (result == "finished") == (run.net_time() is not none)

  if run.net_time() is not none { return "finished" }
  if run.times[0] is not none { return "no finish" }
  if run.times.any(time => time is not none) { "no start" } else { "not seen" }
}

fn review(flags: [Flag], course: Course) -> Text {
  // Every flag is shown, and a runner with no flags has nothing to review.
  claim every flag in flags { result.contains(describe(flag, course)) }
  claim result.is_empty() == flags.is_empty()

  flags.map(flag => describe(flag, course)).join("; ")
}

fn describe(flag: Flag, course: Course) -> Text {
  match flag {
    :too_fast(stretch, seconds) => describe_too_fast(stretch, seconds, course)
    :out_of_order(Stretch { from, to }) =>
      "out of order: reached {course.point_name(to)} no later than {course.point_name(from)}"
    :too_fast_from_later_read(point) => "too fast from a later read at {course.point_name(point)}"
    :no_start => "not read at {course.point_name(0)}"
    :several_starts => "set off more than once"
    :only_before_start(mat) => "crossed {course.mats[mat].name} only before starting"
    :no_read_between(stretch) =>
      "no read between {course.point_name(stretch.from)} and {course.point_name(stretch.to)}"
    :extra_crossing(mat) => "extra crossing of {course.mats[mat].name}"
    :last_timed_at(point) => "last timed at {course.point_name(point)}"
    :no_time_at(point) => "no time at {course.point_name(point)}"
  }
}

fn describe_too_fast(stretch: Stretch, seconds: Int, course: Course) -> Text {
  from = course.point_name(stretch.from)
  to = course.point_name(stretch.to)
  length: Km = course.distances[stretch.to] - course.distances[stretch.from]
  "too fast: {from} to {to}, {format_km(length)} km in {format_seconds(seconds)}"
}

// Asking for legs changes nobody's net time, status, flags or place in the list.
pub proof fn legs_change_nothing_else(race: Race, reads: List<Read>, missing: Str) {
  claim if races.reconcile(race, reads) returns results
      and rows(race, results, :splits, missing) returns with_splits
      and rows(race, results, :legs, missing) returns with_legs {
    with_legs.size == with_splits.size
      and every line in 1..with_legs.size { have_same_ends(with_splits[line], with_legs[line]) }
  }

  prove every results: List<Run>, a: List<Int>, b: List<Int> {
    if is_right_order(a, results) and is_right_order(b, results) { identical(a, b) }
  } by {
    only_one_order_is_right(a, b, results)
  }
}

// Whether two rows have the same bib and name, and the same net time, status and flags.
spec fn have_same_ends(a: [Text], b: [Text]) -> Bool {
  min(a.size, b.size) >= 5
    and a[0] == b[0]
    and a[1] == b[1]
    and every back in 1..=3 { a[a.size - back] == b[b.size - back] }
}

proof fn only_one_order_is_right(a: [Int], b: [Int], results: [Run]) {
  require is_right_order(a, results), is_right_order(b, results)
  claim identical(a, b)

  same_members_sorted(a, b, (upper, lower) => is_listed_above(results, upper, lower))
}
