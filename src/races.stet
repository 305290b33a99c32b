// Times every runner in a race from the reads of their chips.
import ./bursts { Crossings, Edge }
import ./clocks { MatClock }
import ./courses { Course }
import ./instants { Instant, Reading, excess, takes_less_than }
import ./paces { Pace }
import ./rules
import ./runs { Run }

// A read still counts this long before the gun, for the front row and for a gun noted by hand.
const gun_allowance_micros = 10 * instants.micros_per_second

pub data Runner { bib: Text, name: Text, chip: Text }

// `clocks` has the clock of each of the course's mats. `gun` is a true time.
pub data Race {
  runners: List<Runner>,
  course: Course,
  clocks: List<MatClock>,
  fastest: Pace,
  gun: Reading? = none,
} where clocks.size == course.mats.size

// `runner` and `mat` are positions in the race's lists, and `time` is by that mat's own clock.
pub data Read { runner: Size, mat: Size, time: Reading }

Read is Ordered

// Whether a read at this true time is set aside, for coming too long before the gun.
fn Race.sets_aside(self, time: Instant) -> Bool {
  gun = @gun else return false
  takes_less_than(Instant { micros: gun }, time, -gun_allowance_micros)
}

// Whether the start mat read entered runners, and all of those reads are set aside.
pub fn Race.sets_aside_every_start(self, reads: [Read]) -> Bool {
  reads.any(item => item.mat == 0)
    and reads.all(item => item.mat != 0 or @sets_aside(@clocks[0].correct(item.time)))
}

// Whether this mat read this runner's chip at `time`, once this mat's clock is corrected. A read
// from more than ten seconds before the gun doesn't count, here or in any rule that builds on this.
pub spec fn was_read(race: Race, reads: [Read], runner: Int, mat: Int, time: Instant) -> Bool {
  is_early =
    race.gun is some(gun) and excess(time, Instant { micros: gun }, rules.gun_allowance_micros) > 0
  0 <= mat < race.clocks.size and not is_early and any item in reads {
    item.runner == runner and item.mat == mat and race.clocks[mat].correct(item.time) == time
  }
}

// Whether `own` has the true time of each of this runner's reads at each mat, and nothing else.
pub spec fn are_own_reads(race: Race, reads: [Read], runner: Int, own: [List<Instant>]) -> Bool {
  own.size == race.clocks.size and every mat in 0..own.size, time: Instant {
    own[mat].has(time) == was_read(race, reads, runner, mat, time)
  }
}

// A crossing is the first or the last read of a burst.
pub spec fn is_crossing(
  race: Race,
  reads: [Read],
  runner: Int,
  mat: Int,
  time: Instant,
  edge: Edge,
) -> Bool {
  if not was_read(race, reads, runner, mat, time) { return false }
  gap = bursts.right_gap(race.course.mats[mat].shortest_lap, race.fastest)
  every other: Instant {
    if was_read(race, reads, runner, mat, other) { not bursts.hides(other, time, edge, gap) }
  }
}

// Whether `crossings` has all of this runner's crossings of each mat, in order, and nothing else.
// A mat that read the runner has at least one.
pub spec fn are_crossings(race: Race, reads: [Read], runner: Int, crossings: Crossings) -> Bool {
  rules.fit(crossings, race.course)
    and (every time: Instant {
      crossings.starts.has(time) == is_crossing(race, reads, runner, 0, time, :departure)
        and if was_read(race, reads, runner, 0, time) { crossings.starts.size > 0 }
    })
    and every mat in 0..crossings.arrivals.size, time: Instant {
      crossings.arrivals[mat].has(time) == is_crossing(race, reads, runner, mat, time, :arrival)
        and if was_read(race, reads, runner, mat, time) { crossings.arrivals[mat].size > 0 }
    }
}

// Whether `run` is what the rules give for this runner's reads, on this course and at this pace.
pub spec fn is_right_run(race: Race, reads: [Read], runner: Int, run: Run) -> Bool {
  any own: List<List<Instant>>, crossings: Crossings {
    are_own_reads(race, reads, runner, own)
      and are_crossings(race, reads, runner, crossings)
      and rules.follows_rules(run, crossings, own, race.course, race.fastest)
  }
}

// Returns a Run for each runner, in the order of the entry list.
pub fn reconcile(race: Race, take reads: List<Read>) -> List<Run> {
  claim result.size == race.runners.size
  claim every runner, run in result { is_right_run(race, old reads, runner, run) }

  spec given = reads
  sorted_reads = without_order_or_repeats(reads)
  prove every runner in 0..race.runners.size, crossings: Crossings {
    if are_crossings(race, sorted_reads, runner, crossings) {
      are_crossings(race, given, runner, crossings)
    }
  } by {
    prove every mat in 0..race.clocks.size, time: Instant {
      was_read(race, sorted_reads, runner, mat, time) == was_read(race, given, runner, mat, time)
    }
  }

  prove every runner in 0..race.runners.size, own: List<List<Instant>> {
    if are_own_reads(race, sorted_reads, runner, own) { are_own_reads(race, given, runner, own) }
  } by {
    prove every mat in 0..race.clocks.size, time: Instant {
      was_read(race, sorted_reads, runner, mat, time) == was_read(race, given, runner, mat, time)
    }
  }

  time_runners(race, sorted_reads)
}

// Results depend only on which reads there are, and not on their order or how often each occurs.
pub proof fn order_and_repeats_are_ignored(race: Race, a: List<Read>, b: List<Read>) {
  require every item in a { b.has(item) }
  require every item in b { a.has(item) }
  claim reconcile(race, a) == reconcile(race, b)

  same_members_sorted(without_order_or_repeats(a), without_order_or_repeats(b), (x, y) => x < y)
}

// On a given course and at a given pace, a runner's result depends only on their reads that count.
pub proof fn same_reads_give_same_run(
  race: Race,
  reads: List<Read>,
  other_race: Race,
  other_reads: List<Read>,
  runner: Size,
) {
  require runner < race.runners.size, runner < other_race.runners.size
  require race.course == other_race.course, race.clocks == other_race.clocks
  require race.fastest == other_race.fastest
  require every mat in 0..race.clocks.size, time: Instant {
    was_read(race, reads, runner, mat, time) == was_read(other_race, other_reads, runner, mat, time)
  }

  claim reconcile(race, reads)[runner] == reconcile(other_race, other_reads)[runner]

  a = without_order_or_repeats(reads)
  b = without_order_or_repeats(other_reads)
  own = own_reads(race, a, runner)
  other_own = own_reads(other_race, b, runner)
  prove every mat in 0..race.clocks.size { identical(own[mat], other_own[mat]) } by {
    prove every time: Instant {
      own[mat].has(time) == was_read(race, reads, runner, mat, time)
    }

    // The same goes for the other race, so the two lists have the same times.
    prove every time: Instant {
      other_own[mat].has(time) == was_read(other_race, other_reads, runner, mat, time)
    }

    instants.same_times_in_order(own[mat], other_own[mat])
  }

  // Past this point, timing a runner looks at nothing but these, the course and the pace.
  prove identical(own, other_own)
  prove if time_runner(race, a, runner) returns run
      and time_runner(other_race, b, runner) returns other_run {
    run == other_run
  }
}

fn without_order_or_repeats(take reads: List<Read>) -> List<Read> {
  claim result.strictly_sorted((x, y) => x < y)
  claim every item in result { (old reads).has(item) }
  claim every item in old reads { result.has(item) }

  reads.sort()
  reads.dedup()
  reads
}

fn time_runners(race: Race, sorted_reads: [Read]) -> List<Run> {
  proved require sorted_reads.strictly_sorted((x, y) => x < y)
  claim result.size == race.runners.size
  claim every runner, run in result { is_right_run(race, sorted_reads, runner, run) }

  // Each run is worked out by itself, so one runner's runs in two races can be compared.
  claim every runner, run in result {
    time_runner(race, sorted_reads, runner) returns _
      and run == time_runner(race, sorted_reads, runner)
  }

  List.filled_by(race.runners.size, runner => time_runner(race, sorted_reads, runner))
}

fn time_runner(race: Race, sorted_reads: [Read], runner: Size) -> Run {
  proved require sorted_reads.strictly_sorted((x, y) => x < y)
  claim is_right_run(race, sorted_reads, runner, result)

  own = own_reads(race, sorted_reads, runner)
  crossings = Crossings {
    starts: crossings_at(race, 0, own[0], :departure),
    arrivals: List.filled_by(own.size, mat => crossings_at(race, mat, own[mat], :arrival)),
  }

  prove are_crossings(race, sorted_reads, runner, crossings)
  runs.time_run(crossings, own, race.course, race.fastest)
}

fn crossings_at(race: Race, mat: Size, own: [Instant], edge: Edge) -> List<Instant> {
  require mat < race.course.mats.size
  proved require instants.is_in_order(own)
  claim instants.is_in_order(result) and result.is_empty() == own.is_empty()
  spec gap = bursts.right_gap(race.course.mats[mat].shortest_lap, race.fastest)
  claim every time: Instant {
    result.has(time)
      == (own.has(time) and every other: Instant {
        if own.has(other) { not bursts.hides(other, time, edge, gap) }
      })
  }

  bursts.crossings(own, edge, bursts.gap_for(race.course.mats[mat].shortest_lap, race.fastest))
}

fn own_reads(race: Race, sorted_reads: [Read], runner: Size) -> List<List<Instant>> {
  proved require sorted_reads.strictly_sorted((x, y) => x < y)
  claim are_own_reads(race, sorted_reads, runner, result) and rules.are_in_order(result)

  List.filled_by(race.clocks.size, mat => reads_at(race, sorted_reads, runner, mat))
}

fn reads_at(race: Race, sorted_reads: [Read], runner: Size, mat: Size) -> List<Instant> {
  proved require sorted_reads.strictly_sorted((x, y) => x < y)
  proved require mat < race.clocks.size
  claim instants.is_in_order(result)
  claim every time: Instant {
    result.has(time) == was_read(race, sorted_reads, runner, mat, time)
  }

  from = sorted_reads.partition_point(item => (item.runner, item.mat) < (runner, mat))
  to = sorted_reads.partition_point(item => (item.runner, item.mat) <= (runner, mat))
  own = sorted_reads[from..to]
  clock = race.clocks[mat]
  var corrected = own.map(item => clock.correct(item.time))
  prove every i in 0..own.size, j in i + 1..own.size {
    excess(corrected[i], corrected[j], 0) > 0
  } by {
    clocks.correction_keeps_order(clock, own[i].time, own[j].time)
  }

  corrected.retain(time => not race.sets_aside(time))
  corrected
}
