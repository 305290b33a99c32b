// One runner's result: their times, and the reasons to review them.
import ./bursts { Crossings }
import ./courses { Course }
import ./flagging { Flag }
import ./instants { Instant }
import ./paces { Pace }
import ./rules { are_in_order, fit }
import ./starts { choose_times }
import ./tallies { seconds_for }

// `times` has the crossing that counts for each point, and `splits` the seconds from the start to
// it.
pub data Run { times: List<Instant?>, splits: List<Int?>, flags: List<Flag> }

pub fn Run.net_time(self) -> Int? {
  // The net time is the split at the finish, which is the last point.
  claim if @splits.size > 0 { result == @splits[@splits.size - 1] }

  try @splits.last()
}

// The net time rounded up to a microsecond, which isn't shown, but puts close finishers in order.
pub fn Run.net_micros(self) -> Int? {
  instants.micros_rounded_up(try try @times.first(), try try @times.last())
}

// The seconds from point `from` to the next. This goes by the exact crossings, since taking one
// rounded split from another could give a faster time than was run.
pub fn Run.leg_time(self, from: Size) -> Int? {
  require from + 1 < @times.size
  claim rules.is_right_leg(result, @times, from)

  if @times[0] is none { return none }
  seconds = try seconds_for(@times, from, from + 1)
  if seconds > 0 { seconds } else { none }
}

// `reads` has the true time of each of the runner's reads, mat by mat.
pub fn time_run(
  crossings: Crossings,
  reads: [List<Instant>],
  course: Course,
  fastest: Pace,
) -> Run {
  require reads.size == course.mats.size
  proved require fit(crossings, course), are_in_order(reads)
  claim rules.has_right_times(result.times, crossings, course, fastest)
  claim rules.has_right_splits(result)
  claim rules.has_right_pace_flags(result.flags, result.times, course.distances, fastest)
  claim rules.has_right_start_flags(result.flags, result.times[0], crossings, course)
  claim rules.has_right_later_read_flags(
    result.flags, result.times, reads, crossings.arrivals, course, fastest,
  )
  claim rules.has_right_lap_flags(result.flags, result.times, crossings.arrivals, course)

  tally = choose_times(crossings, course, fastest)
  splits = List.filled_by(tally.times.size, point => seconds_for(tally.times, 0, point))
  flags = flagging.find_flags(tally, crossings, reads, course, fastest)
  Run { times: tally.times, splits, flags }
}
