// Finds the reasons to review a runner's times. A flag changes no time.
import ./bursts { Crossings }
import ./courses { Course }
import ./instants { Instant, count_sooner }
import ./paces { Distance, Pace, Stretch, stretch_ending_at }
import ./rules { are_in_order, fit }
import ./starts { count_mats_after }
import ./tallies { Tally, first_after, seconds_for }

// Anyone may be read for this long as they pass over a mat.
const passing_micros = 10 * instants.micros_per_second

pub type Flag =
  | too_fast(Stretch, seconds: Int)
  | out_of_order(Stretch)
  | too_fast_from_later_read(point: Size)
  | no_start
  | several_starts
  | only_before_start(mat: Size)
  | no_read_between(Stretch)
  | extra_crossing(mat: Size)
  | last_timed_at(point: Size)
  | no_time_at(point: Size)

// `reads` has the true time of each of the runner's reads, mat by mat.
pub fn find_flags(
  tally: Tally,
  crossings: Crossings,
  reads: [List<Instant>],
  course: Course,
  fastest: Pace,
) -> List<Flag> {
  require reads.size == course.mats.size
  proved require fit(crossings, course), are_in_order(reads)
  proved require rules.is_right_tally(tally, crossings.arrivals, course)
  proved require course.is_repeated(0) or tally.times[0] is not none or crossings.starts.is_empty()
  claim rules.has_right_start_flags(result, tally.times[0], crossings, course)
  claim rules.has_right_pace_flags(result, tally.times, course.distances, fastest)
  claim rules.has_right_later_read_flags(
    result, tally.times, reads, crossings.arrivals, course, fastest,
  )
  claim rules.has_right_lap_flags(result, tally.times, crossings.arrivals, course)

  times = tally.times
  at_start = start_flags(times[0], crossings, course)
  of_pace = pace_flags(times, course.distances, fastest)
  of_later_reads = later_read_flags(reads, crossings.arrivals, times, course, fastest)
  of_laps = lap_flags(tally, course)
  spec joined = at_start + of_pace + of_later_reads + of_laps

  // Each kind of flag comes from one of the four lists.
  prove every flag: Flag {
    joined.has(flag) == match flag {
      :no_start | :several_starts | :only_before_start(_) => at_start.has(flag)
      :too_fast(_, _) | :out_of_order(_) => of_pace.has(flag)
      :too_fast_from_later_read(_) => of_later_reads.has(flag)
      :no_read_between(_) | :extra_crossing(_) | :last_timed_at(_) | :no_time_at(_) =>
        of_laps.has(flag)
    }
  }

  at_start + of_pace + of_later_reads + of_laps
}

fn start_flags(start: Instant?, crossings: Crossings, course: Course) -> List<Flag> {
  proved require instants.is_in_order(crossings.starts), are_in_order(crossings.arrivals)
  proved require course.is_repeated(0) or start is not none or crossings.starts.is_empty()
  claim rules.has_right_start_flags(result, start, crossings, course)
  claim every flag in result { flag is :no_start | :several_starts | :only_before_start(_) }

  left = start else {
    return if crossings.arrivals.any(at_mat => not at_mat.is_empty()) { [:no_start] } else { [] }
  }

  var flags = List<Flag>()
  if not course.is_repeated(0) and has_several_starts(crossings) { flags.push(:several_starts) }
  for mat in 1..crossings.arrivals.size {
    if crossings.arrivals[mat].last() is some(last) and not left.is_before(last) {
      flags.push(:only_before_start(mat))
    }
  }

  flags
}

// Whether the runner went from the start to another mat, came back, and did so again.
fn has_several_starts(crossings: Crossings) -> Bool {
  proved require instants.is_in_order(crossings.starts), are_in_order(crossings.arrivals)
  claim result == rules.set_off_twice(crossings)

  first_start = crossings.starts.first() else return false
  reached = crossings.arrivals[1..].filter_map(at_mat => first_after(first_start, at_mat))
  prove every time in reached {
    any mat in 1..crossings.arrivals.size {
      crossings.arrivals[mat].has(time) and rules.can_count(time, first_start)
    }
  }

  prove every mat in 1..crossings.arrivals.size, crossing in crossings.arrivals[mat] {
    if rules.can_count(crossing, first_start) {
      any time in reached { instants.excess(time, crossing, 0) >= 0 }
    }
  } by {
    prove first_after(first_start, crossings.arrivals[1..][mat - 1]) is some(time)
      and reached.has(time)
  }

  prove every back in crossings.starts {
    reached.any(time => time.is_before(back))
      == rules.was_away_between(first_start, back, crossings)
  }

  // Whoever was away after any start was away after the first, so only that one is tried.
  prove every left in crossings.starts, back in crossings.starts {
    if rules.was_away_between(left, back, crossings) {
      rules.was_away_between(first_start, back, crossings)
    }
  }

  crossings.starts.any(
    start => reached.any(time => time.is_before(start)) and count_mats_after(start, crossings) > 0
  )
}

fn pace_flags(times: [Instant?], distances: [Distance], fastest: Pace) -> List<Flag> {
  require times.size == distances.size
  claim rules.has_right_pace_flags(result, times, distances, fastest)
  claim every flag in result { flag is :too_fast(_, _) | :out_of_order(_) }

  paces.impossible_stretches(distances, times, fastest).map(stretch => {
    seconds = seconds_for(times, stretch.from, stretch.to) else panic("both points were crossed")
    if seconds > 0 { Flag.too_fast(stretch, seconds) } else { Flag.out_of_order(stretch) }
  })
}

// A runner who drops out at a mat and is later driven on from it has believable splits. Only their
// later reads at that mat give them away, whether they stood on it or crossed it again. Coming back
// to the start has a flag of its own.
fn later_read_flags(
  reads: [List<Instant>],
  arrivals: [List<Instant>],
  times: [Instant?],
  course: Course,
  fastest: Pace,
) -> List<Flag> {
  require times.size == course.mat_at.size
  require reads.size == course.mats.size, arrivals.size == course.mats.size
  proved require are_in_order(reads), are_in_order(arrivals)
  claim rules.has_right_later_read_flags(result, times, reads, arrivals, course, fastest)
  claim every flag in result { flag is :too_fast_from_later_read(_) }

  leads = paces.find_leads(course.distances, times, fastest)
  var flags = List<Flag>()
  for point in 1..times.size {
    invariant every other: Size {
      flags.has(:too_fast_from_later_read(other))
        == (other < point
          and rules.was_too_fast_from_later_read(other, times, reads, arrivals, course, fastest))
    }

    counted = times[point] else continue
    mat = course.mat_at[point]
    later = later_reads(counted, reads[mat], arrivals[mat], course.is_repeated(mat))
    if later.any(
      left => paces.goes_on_too_fast(course.distances, times, leads, fastest, point, left)
    ) {
      flags.push(:too_fast_from_later_read(point))
    }
  }

  flags
}

// Anyone is read a few times as they pass, so those first seconds aren't held against them. At a
// repeated mat, the next burst belongs to another lap.
fn later_reads(
  counted: Instant,
  reads: [Instant],
  arrivals: [Instant],
  is_repeated: Bool,
) -> [Instant] {
  proved require instants.is_in_order(reads), instants.is_in_order(arrivals)
  claim every later: Instant {
    result.has(later)
      == (reads.has(later) and rules.is_later_read(later, counted, arrivals, is_repeated))
  }

  next = if is_repeated { first_after(counted, arrivals) } else { none }
  to = if next is some(arrived) { count_sooner(arrived, 0, reads) } else { reads.size }
  reads[count_sooner(counted, passing_micros, reads[..to])..to]
}

// These say that a crossing may have been counted for the wrong lap.
fn lap_flags(tally: Tally, course: Course) -> List<Flag> {
  require tally.times.size == course.mat_at.size, tally.has_more.size == course.mats.size
  claim every arrivals: List<List<Instant>> {
    if rules.is_right_tally(tally, arrivals, course) {
      rules.has_right_lap_flags(result, tally.times, arrivals, course)
    }
  }

  claim every flag in result {
    flag is :no_read_between(_) | :extra_crossing(_) | :last_timed_at(_) | :no_time_at(_)
  }

  unread = unread_stretches(tally.times, course).map(stretch => Flag.no_read_between(stretch))
  extra = mats_with_extras(tally, course).map(mat => Flag.extra_crossing(mat))
  var flags = unread + extra
  if last_lap_timed(tally.times, course) is some(point) { flags.push(:last_timed_at(point)) }
  if first_missed_lap(tally.times, course) is some(point) { flags.push(:no_time_at(point)) }
  flags
}

// The stretches on which a runner came back to a mat, unseen by the mats along the way.
fn unread_stretches(times: [Instant?], course: Course) -> List<Stretch> {
  require times.size == course.mat_at.size
  claim every stretch: Stretch {
    result.has(stretch) == rules.has_no_read_between(stretch.from, stretch.to, times, course)
  }

  var stretches = List<Stretch>()
  for to in 0..times.size {
    stretch = stretch_ending_at(to, times) else continue
    if stretch.from + 1 < to and returns_to_its_mat(stretch, course) { stretches.push(stretch) }
  }

  stretches
}

fn returns_to_its_mat(stretch: Stretch, course: Course) -> Bool {
  course.mat_at[stretch.from] == course.mat_at[stretch.to]
}

fn mats_with_extras(tally: Tally, course: Course) -> List<Size> {
  require tally.has_more.size == course.mats.size
  claim every mat: Size {
    result.has(mat) == (mat < course.mats.size and course.is_repeated(mat) and tally.has_more[mat])
  }

  var mats = List<Size>()
  for mat, has_more in tally.has_more {
    if has_more and course.is_repeated(mat) { mats.push(mat) }
  }

  mats
}

// The farthest point that counts, if it's at the finish mat but isn't the finish.
fn last_lap_timed(times: [Instant?], course: Course) -> Size? {
  require times.size == course.mat_at.size
  claim every point: Size {
    (result == point) == rules.was_last_timed_at(point, times, course)
  }

  finish = times.size - 1
  farthest = try times.find_last_where(time => time is not none)
  if farthest < finish and course.mat_at[farthest] == course.mat_at[finish] {
    farthest
  } else {
    none
  }
}

// The first point of a repeated mat at which a finisher has no time. A stretch that begins and ends
// at one mat is passed over, since it has a flag of its own.
fn first_missed_lap(times: [Instant?], course: Course) -> Size? {
  require times.size == course.mat_at.size
  claim every point: Size {
    (result == point) == rules.is_first_missed_lap(point, times, course)
  }

  if times[0] is none or times[times.size - 1] is none { return none }
  for to in 1..times.size {
    invariant every timed in 0..to, point in 0..timed {
      times[timed] is none or not rules.is_missed_lap(point, times, course)
    }

    stretch = stretch_ending_at(to, times) else continue
    if returns_to_its_mat(stretch, course) { continue }
    missed = course.mat_at[stretch.from + 1..to]
    if missed.find_where(mat => course.is_repeated(mat)) is some(at) {
      return stretch.from + 1 + at
    }
  }

  none
}
