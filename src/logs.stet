// Gathers the reads from the mats' logs.
import ./inputs { required, required_time, unknown_mat }
import ./layouts { Column }
import ./notation
import ./races { Race, Read }
import ./sheets { each_row }

pub type Logs {
  race: ProofOnly<Race>,
  runner_by_chip: Map<Text, Size>,
  mat_by_name: Map<Text, Size>,
  pub readonly reads: List<Read> = [],
  pub readonly unknown_chips: Set<Text> = Set(),
}
  claim every chip, at in @runner_by_chip {
    at < @race.runners.size and @race.runners[at].chip == chip
  }
  claim every runner in @race.runners { @runner_by_chip.has(runner.chip) }
  claim every name, at in @mat_by_name {
    at < @race.course.mats.size and @race.course.mats[at].name == name
  }
  claim every mat in @race.course.mats { @mat_by_name.has(mat.name) }

pub fn Logs.new(race: Race) -> Logs {
  claim result.race == race and result.reads.is_empty()

  var runner_by_chip = Map<Text, Size>(), mat_by_name = Map<Text, Size>()
  for at, runner in race.runners { runner_by_chip[runner.chip] = at }
  for at, mat in race.course.mats { mat_by_name[mat.name] = at }
  Logs { race: proof_only(race), runner_by_chip, mat_by_name }
}

pub fn Logs.add(edit self, text: Str) {
  // One log never loses or changes the reads of another.
  claim (old @reads).is_prefix_of(@reads) and @race == old @race

  columns = [
    Column { heading: "mat", holds: :one_of(Set.of(@mat_by_name.keys())) },
    Column { heading: "chip" },
    Column { heading: "time", holds: :time },
  ]
  each_row(text, columns, cells => @add_row(cells[0], cells[1], cells[2]))
}

// Mats also pick up chips that aren't in this race, so those aren't an error. An unknown mat is,
// since a misspelled name would lose all of that mat's reads.
fn Logs.add_row(edit self, mat_cell: Str, chip_cell: Str, time_cell: Str) {
  claim @race == old @race
  claim succeeds
    == (@race.course.mats.any(mat => mat.name == mat_cell)
      and not chip_cell.is_empty()
      and notation.parse_time(time_cell) is not none)

  // A row gives one read, for the runner who has that chip and the mat that has that name.
  claim if succeeds and @race.runners.any(runner => runner.chip == chip_cell) {
    @reads.last() is some(added)
      and @reads == old @reads + [added]
      and @race.runners.get(added.runner)?.chip == chip_cell
      and @race.course.mats.get(added.mat)?.name == mat_cell
      and notation.parse_time(time_cell) == added.time
  } else {
    @reads == old @reads
  }

  mat = @mat_by_name.get(mat_cell) else fail unknown_mat(mat_cell)
  chip = required("chip", chip_cell)
  time = required_time(time_cell)
  if @runner_by_chip.get(chip) is some(runner) {
    @reads.push(Read { runner, mat, time })
  } else {
    _ = @unknown_chips.add(chip)
  }
}
