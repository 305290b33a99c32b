// Works out one runner's splits, and the reasons to review them, from their crossings and reads.
import ./courses { Course }
import ./instants { Instant, seconds_between, takes_less_than }
import ./paces { Distance, Pace, Stretch }
import ./rules { are_in_order, fit, is_usual_start, mats_after }
import ./tallies { Tally, count_points, count_until }

// Anyone may be read for this long as they pass over a mat.
const passing_micros = 10 * instants.micros_per_second

// One runner's crossings, in order of time. `starts` has each moment that they left the start mat,
// and `arrivals` each moment that they reached a mat, mat by mat. The first mat is the start.
pub data Crossings { starts: List<Instant>, arrivals: List<List<Instant>> } where arrivals.size > 0

pub type Flag =
  | too_fast(Stretch, seconds: Int)  // The seconds are 0 or less if the mats were out of order.
  | too_fast_from_later_read(point: Size)
  | no_start
  | several_starts
  | only_before_start(mat: Size)
  | no_read_between(Stretch)
  | extra_crossing(mat: Size)
  | last_timed_at(point: Size)
  | no_time_at(point: Size)

// `times` has the crossing that counts for each point, and `splits` the seconds from the start to
// it.
pub data Run { times: List<Instant?>, splits: List<Int?>, flags: List<Flag> }

pub fn Run.net_time(self) -> Int? {
  // The net time is the split at the finish, which is the last point.
  claim if @splits.size > 0 { result == @splits[@splits.size - 1] }

  try @splits.last()
}

// The net time rounded up to a microsecond, which isn't shown, but puts close finishers in order.
pub fn Run.net_micros(self) -> Int? {
  instants.micros_rounded_up(try try @times.first(), try try @times.last())
}

// The seconds from point `from` to the next. This goes by the exact crossings, since taking one
// rounded split from another could give a faster time than was run.
pub fn Run.leg_time(self, from: Size) -> Int? {
  require from + 1 < @times.size
  claim rules.is_right_leg(result, @times, from)

  if @times[0] is none { return none }
  seconds = try seconds_for(@times, from, from + 1)
  if seconds > 0 { seconds } else { none }
}

fn first_after(start: Instant, crossings: [Instant]) -> Instant? {
  proved require instants.is_in_order(crossings)
  claim rules.is_first_after(result, start, crossings)

  crossings.get(count_until(start, crossings))
}

fn count_mats_after(start: Instant, crossings: Crossings) -> Int {
  proved require are_in_order(crossings.arrivals)
  claim result == mats_after(start, crossings)

  crossings.arrivals[1..].count(at_mat => at_mat.last() is some(last) and start.is_before(last))
}

// Runners cross the start as they warm up and again as they walk home. The crossing that usually
// counts is the latest of those that are followed by the most mats.
fn usual_start(crossings: Crossings) -> Instant? {
  proved require instants.is_in_order(crossings.starts), are_in_order(crossings.arrivals)
  claim is_usual_start(result, crossings)

  proof rules.first_start_has_most_mats(crossings)
  starts = crossings.starts
  most_mats = count_mats_after(try starts.first(), crossings)
  starts.last_where(start => count_mats_after(start, crossings) == most_mats)
}

// Whether the runner went from the start to another mat, came back, and did so again.
fn has_several_starts(crossings: Crossings) -> Bool {
  proved require instants.is_in_order(crossings.starts), are_in_order(crossings.arrivals)
  claim result == rules.set_off_twice(crossings)

  first_start = crossings.starts.first() else return false
  reached = crossings.arrivals[1..].filter_map(at_mat => first_after(first_start, at_mat))
  prove every time in reached {
    any mat in 1..crossings.arrivals.size {
      crossings.arrivals[mat].has(time) and rules.can_count(time, first_start)
    }
  }

  prove every mat in 1..crossings.arrivals.size, crossing in crossings.arrivals[mat] {
    if rules.can_count(crossing, first_start) {
      any time in reached { instants.excess(time, crossing, 0) >= 0 }
    }
  } by {
    prove first_after(first_start, crossings.arrivals[1..][mat - 1]) is some(time)
      and reached.has(time)
  }

  prove every back in crossings.starts {
    reached.any(time => time.is_before(back))
      == rules.was_away_between(first_start, back, crossings)
  }

  prove every left in crossings.starts, back in crossings.starts {
    if rules.was_away_between(left, back, crossings) {
      rules.was_away_between(first_start, back, crossings)
    }
  }

  crossings.starts.any(
    start => reached.any(time => time.is_before(start)) and count_mats_after(start, crossings) > 0
  )
}

// When the runner finished, if they have a start and no stretch that's too fast or out of order.
fn believable_finish(times: [Instant?], course: Course, fastest: Pace) -> Instant? {
  require times.size == course.mat_at.size
  claim result
    == if rules.is_believable_finish(times, course, fastest) { times[times.size - 1] } else { none }

  if times[0] is none { return none }
  finish = try times[times.size - 1]
  if paces.impossible_stretches(course.distances, times, fastest).is_empty() {
    finish
  } else {
    none
  }
}

// The latest whole race that was run before the `usual` start, which may be that of a cool-down.
fn earlier_race(usual: Instant?, crossings: Crossings, course: Course, fastest: Pace) -> Tally? {
  proved require fit(crossings, course), is_usual_start(usual, crossings)
  claim rules.is_latest_earlier_race(result?.times, usual, crossings, course, fastest)
  claim if result is some(tally) { rules.is_right_tally(tally, crossings.arrivals, course) }

  starts = crossings.starts
  usual_at = starts.find(try usual) else panic("it's one of the starts")
  least = paces.least_micros(0, course.distances[course.distances.size - 1], fastest)
  for at in reverse 0..usual_at {
    invariant every later in at..starts.size, other: List<Instant?> {
      if rules.is_earlier_race(other, usual, crossings, course, fastest) {
        other[0] != starts[later]
      }
    }

    (start, next) = (starts[at], starts[at + 1])

    // No race fits in less, and this saves counting every lap again for each pass over the start.
    if takes_less_than(start, next, least) {
      prove every other: List<Instant?> {
        if rules.is_earlier_race(other, usual, crossings, course, fastest) { other[0] != start }
      } by {
        if other[other.size - 1] is some(finish) {
          prove not paces.is_too_fast(course.distances, other, fastest, 0, other.size - 1)
          instants.spans_add_up(start, finish, next, least, 0)
        }
      }

      continue
    }

    tally = count_points(start, crossings.arrivals, course)
    prove every other: List<Instant?> {
      if rules.are_counted(other, crossings.arrivals, course) and other[0] == start {
        identical(other, tally.times)
      }
    } by {
      rules.start_decides_times(other, tally.times, crossings.arrivals, course, other.size)
    }

    if believable_finish(tally.times, course, fastest) is some(finish) and finish.is_before(next) {
      return tally
    }
  }

  none
}

// Without a start there are no splits, but the crossings can still show an impossible pace.
fn choose_times(crossings: Crossings, course: Course, fastest: Pace) -> Tally {
  proved require fit(crossings, course)
  claim rules.is_right_tally(result, crossings.arrivals, course)
  claim rules.has_right_times(result.times, crossings, course, fastest)

  if not course.is_repeated(0) {
    usual = count_points(usual_start(crossings), crossings.arrivals, course)
    if believable_finish(usual.times, course, fastest) is not none { return usual }
    return earlier_race(usual.times[0], crossings, course, fastest) else usual
  }

  // If the mat missed the start, its first crossing ends a lap, and starting there loses that lap.
  started = count_points(crossings.starts.first(), crossings.arrivals, course)
  missed = count_points(none, crossings.arrivals, course)
  if missed.points_counted() > started.points_counted() { missed } else { started }
}

fn seconds_for(times: [Instant?], from: Size, to: Size) -> Int? {
  seconds_between(try times[from], try times[to])
}

fn start_flags(start: Instant?, crossings: Crossings, course: Course) -> List<Flag> {
  proved require instants.is_in_order(crossings.starts), are_in_order(crossings.arrivals)
  proved require course.is_repeated(0) or start is not none or crossings.starts.is_empty()
  claim rules.has_right_start_flags(result, start, crossings, course)
  claim every flag in result { flag is :no_start | :several_starts | :only_before_start(_) }

  left = start else {
    return if crossings.arrivals.any(at_mat => not at_mat.is_empty()) { [:no_start] } else { [] }
  }

  var flags = List<Flag>()
  if not course.is_repeated(0) and has_several_starts(crossings) { flags.push(:several_starts) }
  for mat in 1..crossings.arrivals.size {
    if crossings.arrivals[mat].last() is some(last) and not left.is_before(last) {
      flags.push(:only_before_start(mat))
    }
  }

  flags
}

fn pace_flags(times: [Instant?], distances: [Distance], fastest: Pace) -> List<Flag> {
  require times.size == distances.size
  claim rules.has_right_pace_flags(result, times, distances, fastest)
  claim every flag in result { flag is :too_fast(_, _) }

  paces.impossible_stretches(distances, times, fastest).map(
    stretch => Flag.too_fast(
      stretch,
      seconds_for(times, stretch.from, stretch.to) else panic("both points were crossed"),
    )
  )
}

// How many of `times` come less than `micros` after `from`.
fn count_sooner(from: Instant, micros: Int, times: [Instant]) -> Size {
  proved require instants.is_in_order(times)
  claim result <= times.size
  claim every at, time in times { (at < result) == (instants.excess(from, time, micros) < 0) }

  prove every i in 0..times.size, j in i + 1..times.size {
    if instants.excess(from, times[i], micros) >= 0 { instants.excess(from, times[j], micros) >= 0 }
  } by {
    instants.spans_add_up(from, times[i], times[j], micros, 0)
  }

  times.partition_point(time => takes_less_than(from, time, micros))
}

// Anyone is read a few times as they pass, so those first seconds aren't held against them. At a
// repeated mat, the next burst belongs to another lap.
fn later_reads(
  counted: Instant,
  reads: [Instant],
  arrivals: [Instant],
  is_repeated: Bool,
) -> [Instant] {
  proved require instants.is_in_order(reads), instants.is_in_order(arrivals)
  claim every later: Instant {
    result.has(later)
      == (reads.has(later) and rules.is_later_read(later, counted, arrivals, is_repeated))
  }

  next = if is_repeated { first_after(counted, arrivals) } else { none }
  to = if next is some(arrived) { count_sooner(arrived, 0, reads) } else { reads.size }
  reads[count_sooner(counted, passing_micros, reads[..to])..to]
}

// A runner who drops out at a mat and is later driven on from it has believable splits. Only their
// later reads at that mat give them away, whether they stood on it or crossed it again. Coming back
// to the start has a flag of its own.
fn later_read_flags(
  reads: [List<Instant>],
  arrivals: [List<Instant>],
  times: [Instant?],
  course: Course,
  fastest: Pace,
) -> List<Flag> {
  require times.size == course.mat_at.size
  require reads.size == course.mats.size, arrivals.size == course.mats.size
  proved require are_in_order(reads), are_in_order(arrivals)
  claim rules.has_right_later_read_flags(result, times, reads, arrivals, course, fastest)
  claim every flag in result { flag is :too_fast_from_later_read(_) }

  leads = paces.find_leads(course.distances, times, fastest)
  var flags = List<Flag>()
  for point in 1..times.size {
    invariant every other: Size {
      flags.has(:too_fast_from_later_read(other))
        == (other < point
          and rules.was_too_fast_from_later_read(other, times, reads, arrivals, course, fastest))
    }

    counted = times[point] else continue
    mat = course.mat_at[point]
    later = later_reads(counted, reads[mat], arrivals[mat], course.is_repeated(mat))
    if later.any(
      left => paces.goes_on_too_fast(course.distances, times, leads, fastest, point, left)
    ) {
      flags.push(:too_fast_from_later_read(point))
    }
  }

  flags
}

// These say that a crossing may have been counted for the wrong lap.
fn lap_flags(tally: Tally, course: Course) -> List<Flag> {
  require tally.times.size == course.mat_at.size, tally.has_more.size == course.mats.size
  claim every arrivals: List<List<Instant>> {
    if rules.is_right_tally(tally, arrivals, course) {
      rules.has_right_lap_flags(result, tally.times, arrivals, course)
    }
  }

  claim every flag in result {
    flag is :no_read_between(_) | :extra_crossing(_) | :last_timed_at(_) | :no_time_at(_)
  }

  unread = unread_stretches(tally.times, course).map(stretch => Flag.no_read_between(stretch))
  extra = mats_with_extras(tally, course).map(mat => Flag.extra_crossing(mat))
  var flags = unread + extra
  if last_lap_timed(tally.times, course) is some(point) { flags.push(:last_timed_at(point)) }
  if first_missed_lap(tally.times, course) is some(point) { flags.push(:no_time_at(point)) }
  flags
}

fn mats_with_extras(tally: Tally, course: Course) -> List<Size> {
  require tally.has_more.size == course.mats.size
  claim every mat: Size {
    result.has(mat) == (mat < course.mats.size and course.is_repeated(mat) and tally.has_more[mat])
  }

  var mats = List<Size>()
  for mat, has_more in tally.has_more {
    if has_more and course.is_repeated(mat) { mats.push(mat) }
  }

  mats
}

// The farthest point that counts, if it's at the finish mat but isn't the finish.
fn last_lap_timed(times: [Instant?], course: Course) -> Size? {
  require times.size == course.mat_at.size
  claim every point: Size {
    (result == point) == rules.was_last_timed_at(point, times, course)
  }

  finish = times.size - 1
  farthest = try times.find_last_where(time => time is not none)
  if farthest < finish and course.mat_at[farthest] == course.mat_at[finish] {
    farthest
  } else {
    none
  }
}

// The stretches on which a runner came back to a mat, unseen by the mats along the way.
fn unread_stretches(times: [Instant?], course: Course) -> List<Stretch> {
  require times.size == course.mat_at.size
  claim every stretch: Stretch {
    result.has(stretch) == rules.has_no_read_between(stretch.from, stretch.to, times, course)
  }

  var stretches = List<Stretch>()
  for to, time in times {
    if time is none { continue }
    from = times[..to].find_last_where(earlier => earlier is not none) else continue
    if from + 1 < to and course.mat_at[from] == course.mat_at[to] {
      stretches.push(Stretch { from, to })
    }
  }

  stretches
}

// The first point of a repeated mat at which a finisher has no time. A stretch that begins and ends
// at one mat is passed over, since it has a flag of its own.
fn first_missed_lap(times: [Instant?], course: Course) -> Size? {
  require times.size == course.mat_at.size
  claim every point: Size {
    (result == point) == rules.is_first_missed_lap(point, times, course)
  }

  if times[0] is none or times[times.size - 1] is none { return none }
  var from: Size = 0
  for to in 1..times.size {
    invariant from < to and times[from] is not none
    invariant every point in from + 1..to { times[point] is none }
    invariant every point in 0..from { not rules.is_missed_lap(point, times, course) }

    if times[to] is none { continue }
    if course.mat_at[from] != course.mat_at[to]
        and course.mat_at[from + 1..to].find_where(mat => course.is_repeated(mat)) is some(at) {
      return from + 1 + at
    }

    from = to
  }

  none
}

// `reads` has the true time of each of the runner's reads, mat by mat.
pub fn time_run(
  crossings: Crossings,
  reads: [List<Instant>],
  course: Course,
  fastest: Pace,
) -> Run {
  require reads.size == course.mats.size
  proved require fit(crossings, course), are_in_order(reads)
  claim rules.has_right_times(result.times, crossings, course, fastest)
  claim rules.has_right_splits(result)
  claim rules.has_right_pace_flags(result.flags, result.times, course.distances, fastest)
  claim rules.has_right_start_flags(result.flags, result.times[0], crossings, course)
  claim rules.has_right_later_read_flags(
    result.flags, result.times, reads, crossings.arrivals, course, fastest,
  )
  claim rules.has_right_lap_flags(result.flags, result.times, crossings.arrivals, course)

  tally = choose_times(crossings, course, fastest)
  times = tally.times
  splits = List.filled_by(times.size, point => seconds_for(times, 0, point))
  at_start = start_flags(times[0], crossings, course)
  of_pace = pace_flags(times, course.distances, fastest)
  of_later_reads = later_read_flags(reads, crossings.arrivals, times, course, fastest)
  of_laps = lap_flags(tally, course)
  spec joined = at_start + of_pace + of_later_reads + of_laps

  // Each kind of flag comes from one of the four lists.
  prove every flag: Flag {
    joined.has(flag) == match flag {
      :no_start | :several_starts | :only_before_start(_) => at_start.has(flag)
      :too_fast(_, _) => of_pace.has(flag)
      :too_fast_from_later_read(_) => of_later_reads.has(flag)
      :no_read_between(_) | :extra_crossing(_) | :last_timed_at(_) | :no_time_at(_) =>
        of_laps.has(flag)
    }
  }

  Run { times, splits, flags: at_start + of_pace + of_later_reads + of_laps }
}
