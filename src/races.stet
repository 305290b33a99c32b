// Times every runner in a race from the reads of their chips.
import ./bursts
import ./clocks { MatClock }
import ./instants { Instant, Reading }
import ./paces { Distance, Pace }
import ./runs { Run }

pub data Runner { bib: Text, name: Text, chip: Text }
pub data Mat { name: Text, distance: Distance, clock: MatClock }

// The mats are in order along the course, from the start to the finish.
pub data Race { runners: List<Runner>, mats: List<Mat>, fastest: Pace } where mats.size >= 2

// `runner` and `mat` are positions in the race's lists, and `time` is by that mat's own clock.
pub data Read { runner: Size, mat: Size, time: Reading }

Read is Ordered

// Returns a Run for each runner, in the order of the entry list.
pub fn reconcile(race: Race, take reads: List<Read>) -> List<Run> {
  time_runners(race, without_order_or_repeats(reads))
}

// Results depend only on which reads there are, and not on their order or how often each occurs.
pub proof fn order_and_repeats_are_ignored(race: Race, a: List<Read>, b: List<Read>) {
  require every item in a { b.has(item) }
  require every item in b { a.has(item) }
  claim reconcile(race, a) == reconcile(race, b)

  same_members_sorted(without_order_or_repeats(a), without_order_or_repeats(b), (x, y) => x < y)
}

fn without_order_or_repeats(take reads: List<Read>) -> List<Read> {
  claim result.strictly_sorted((x, y) => x < y)
  claim every item in result { (old reads).has(item) }
  claim every item in old reads { result.has(item) }

  reads.sort()
  reads.dedup()
  reads
}

fn time_runners(race: Race, sorted_reads: [Read]) -> List<Run> {
  proved require sorted_reads.strictly_sorted((x, y) => x < y)

  distances = race.mats.map(mat => mat.distance)
  List.filled_by(race.runners.size, runner => {
    crossings = List.filled_by(race.mats.size, mat => crossings_at(race, sorted_reads, runner, mat))
    runs.time_run(crossings, distances, race.fastest)
  })
}

// A runner's time begins as they leave the start mat, and stops as they reach any other.
fn crossings_at(race: Race, sorted_reads: [Read], runner: Size, mat: Size) -> List<Instant> {
  proved require sorted_reads.strictly_sorted((x, y) => x < y)
  claim instants.is_in_order(result)

  from = sorted_reads.partition_point(item => (item.runner, item.mat) < (runner, mat))
  to = sorted_reads.partition_point(item => (item.runner, item.mat) <= (runner, mat))
  own = sorted_reads[from..to]
  clock = race.mats[mat].clock
  corrected = own.map(item => clock.correct(item.time))
  prove every item in own { item.runner == runner and item.mat == mat }
  prove every i in 0..own.size, j in i + 1..own.size {
    instants.excess(corrected[i], corrected[j], 0) > 0
  } by {
    clocks.correction_keeps_order(clock, own[i].time, own[j].time)
  }

  bursts.crossings(corrected, if mat == 0 { :departure } else { :arrival })
}
