// What a runner can count on, by subject. `reconcile` claims `is_right_run` of every runner, and
// the promises follow from that. They're worded from the runner's side, so they'd catch a mistake
// in rules.stet too. Each `pub` proof is a promise, and the others are steps toward one.
part promises/times, promises/clean_runs, promises/warm_ups, promises/cool_downs
part promises/shortcuts, promises/laps, promises/legs, promises/order, promises/passes

import ./bursts { Crossings }
import ./clocks
import ./courses { Course }
import ./flagging { Flag }
import ./instants { Instant, excess, is_within_half, micros_rounded_up }
import ./paces { Pace, right_least_micros }
import ./races {
  Race, Read, are_crossings, are_own_reads, is_crossing, is_right_run, reconcile, was_read,
}
import ./report { is_right_order }
import ./rules {
  are_counted, can_count, is_time_between, is_waiting, least_gap_micros, passing_micros,
}
import ./runs { Run }

// Whether the mat at this point read me at `time`, on any lap.
spec fn was_read_at(race: Race, reads: [Read], runner: Int, point: Int, time: Instant) -> Bool {
  race.course.mat_at.get(point) is some(mat) and was_read(race, reads, runner, mat, time)
}

// Whether this point's mat has no other point.
spec fn is_passed_once(race: Race, point: Int) -> Bool {
  race.course.mat_at.get(point) is some(mat) and not race.course.is_repeated(mat)
}

// The microseconds from one point to another at the fastest believable pace.
spec fn least_between(race: Race, from: Int, to: Int) -> Int {
  require 0 <= from < to < race.course.mat_at.size

  right_least_micros(race.course.distances[from], race.course.distances[to], race.fastest)
}
