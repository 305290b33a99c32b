// Lays out the results for the timer.
import csv
import unicode
import ./notation { format_seconds }
import ./paces { Km }
import ./races { Mat, Race, Runner }
import ./runs { Flag, Run }

pub fn as_table(race: Race, results: [Run]) -> Text {
  var alignments: List<unicode.Align> = [:right, :left]
  alignments.grow_by(race.mats.size - 1, :right)
  unicode.format_table(rows(race, results, missing: "-"), alignments)
}

// Names come from the runners, so this keeps a spreadsheet from running one as a formula.
pub fn as_csv(race: Race, results: [Run]) -> Text {
  var writer = csv.Writer.for_people(',', line_ending: :lf)
  for cells in rows(race, results, missing: "") { writer.write_row(cells) }
  writer.take_text()
}

// The headings, then the finishers from the fastest, and then everyone else. Ties stay in the order
// of the entry list.
fn rows(race: Race, results: [Run], missing: Str) -> List<List<Text>> {
  var headings: List<Text> = ["bib", "name"]
  headings += race.mats[1..race.mats.size - 1].map(mat => mat.name)
  headings += ["net", "status", "review"]

  var order = List.filled_by(results.size, at => at)
  order.sort_by(at => if results[at].net_time() is some(net) { (false, net) } else { (true, 0) })
  [headings] + order.map(at => row(race.runners[at], results[at], race.mats, missing))
}

fn row(runner: Runner, run: Run, mats: [Mat], missing: Str) -> List<Text> {
  var cells: List<Text> = [runner.bib, runner.name]
  cells += run.splits[1..].map(split => split.map(format_seconds) else Text(missing))
  cells += [status(run), run.flags.map(flag => describe(flag, mats)).join("; ")]
  cells
}

fn status(run: Run) -> Text {
  if run.net_time() is not none { return "finished" }
  if run.times[0] is not none { return "no finish" }
  if run.times.any(time => time is not none) { "no start" } else { "not seen" }
}

fn describe(flag: Flag, mats: [Mat]) -> Text {
  match flag {
    :too_fast(stretch, seconds) => describe_too_fast(mats[stretch.from], mats[stretch.to], seconds)
    :no_start => "not read at {mats[0].name}"
    :several_starts => "set off more than once"
    :only_before_start(mat) => "crossed {mats[mat].name} only before starting"
  }
}

fn describe_too_fast(from: Mat, to: Mat, seconds: Int) -> Text {
  if seconds <= 0 {
    return "out of order: reached {to.name} no later than {from.name}"
  }

  length: Km = to.distance - from.distance
  "too fast: {from.name} to {to.name}, {length.text().without_trailing_zeros()} km in {format_seconds(seconds)}"
}
