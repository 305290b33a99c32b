// Gathers the reads from the mats' logs.
import ./inputs { required, required_time, unknown_mat }
import ./races { Race, Read }
import ./sheets { each_row }

pub type Logs {
  runner_by_chip: Map<Text, Size>,
  mat_by_name: Map<Text, Size>,
  pub readonly reads: List<Read> = [],
  pub readonly unknown_chips: Set<Text> = Set(),
}

pub fn Logs.new(race: Race) -> Logs {
  var logs = Logs { runner_by_chip: Map(), mat_by_name: Map() }
  for at, runner in race.runners { logs.runner_by_chip[runner.chip] = at }
  for at, mat in race.mats { logs.mat_by_name[mat.name] = at }
  logs
}

// Mats also pick up chips that aren't in this race, so those aren't an error. An unknown mat is,
// since a misspelled name would lose all of that mat's reads.
pub fn Logs.add(edit self, text: Str) {
  each_row(text, ["mat", "chip", "time"], cells => {
    mat = @mat_by_name.get(cells[0]) else fail unknown_mat(cells[0])
    chip = required("chip", cells[1])
    time = required_time(cells[2])
    if @runner_by_chip.get(chip) is some(runner) {
      @reads.push(Read { runner, mat, time })
    } else {
      _ = @unknown_chips.add(chip)
    }
  })
}
