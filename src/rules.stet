// Says what one runner's result has to be, given their crossings and reads. Only claims use this
// module, and it calls none of the code that it judges. promises.stet says what follows from it.
import ./bursts { Crossings }
import ./courses { Course }
import ./flagging { Flag }
import ./instants { Instant, excess, is_in_order }
import ./paces { Distance, Pace, Stretch, is_too_fast }
import ./runs { Run }
import ./tallies { Tally }

// Three rules each allow ten seconds. The code has its own figures, so that a slip in one of those
// breaks a claim.
pub const least_gap_micros = 10_000_000      // Reads that are closer are one burst, at any mat.
pub const passing_micros = 10_000_000        // A runner may take this long to pass over a mat.
pub const gun_allowance_micros = 10_000_000  // A read still counts this long before the gun.

pub spec fn are_in_order(times: [List<Instant>]) -> Bool {
  every at_mat in times { is_in_order(at_mat) }
}

// Whether these could be a runner's crossings on this course.
pub spec fn fit(crossings: Crossings, course: Course) -> Bool {
  crossings.arrivals.size == course.mats.size
    and is_in_order(crossings.starts)
    and are_in_order(crossings.arrivals)
}

// How many of the other mats the runner crossed after `start`.
pub spec fn mats_after(start: Instant, crossings: Crossings) -> Int {
  crossings.arrivals[1..].count(at_mat => any crossing in at_mat { excess(start, crossing, 0) > 0 })
}

// If the start mat is listed once, the usual start is the latest of its crossings that are followed
// by the most mats.
pub spec fn is_usual_start(start: Instant?, crossings: Crossings) -> Bool {
  chosen = start else return crossings.starts.is_empty()
  crossings.starts.has(chosen) and every other in crossings.starts {
    if excess(chosen, other, 0) > 0 {
      mats_after(other, crossings) < mats_after(chosen, crossings)
    } else {
      mats_after(other, crossings) <= mats_after(chosen, crossings)
    }
  }
}

// A crossing can count if it's after the start, or if there's no start.
pub spec fn can_count(crossing: Instant, start: Instant?) -> Bool {
  if start is some(left) { excess(left, crossing, 0) > 0 } else { true }
}

// Whether `time` is the earliest crossing that can count, or none if there isn't one.
pub spec fn is_first_after(time: Instant?, start: Instant?, at_mat: [Instant]) -> Bool {
  chosen = time else return every other in at_mat { not can_count(other, start) }
  at_mat.has(chosen) and can_count(chosen, start) and every other in at_mat {
    if can_count(other, start) { excess(chosen, other, 0) >= 0 }
  }
}

// Whether this crossing of `mat` can count, and isn't one of the times at the points so far.
pub spec fn is_waiting(crossing: Instant, mat: Int, so_far: [Instant?], course: Course) -> Bool {
  so_far.size > 0
    and can_count(crossing, so_far[0])
    and every point in 1..min(so_far.size, course.mat_at.size) {
      course.mat_at[point] != mat or so_far[point] != crossing
    }
}

// Whether the runner was already past the next point by `time`: a crossing that's still waiting
// came before then, at a mat that has a point farther on.
pub spec fn was_past(
  time: Instant,
  so_far: [Instant?],
  arrivals: [List<Instant>],
  course: Course,
) -> Bool {
  any mat in 0..min(arrivals.size, course.mats.size), crossing in arrivals[mat] {
    course.mats[mat].last_point > so_far.size
      and is_waiting(crossing, mat, so_far, course)
      and excess(crossing, time, 0) > 0
  }
}

// The time at the next point is the earliest crossing of its mat that's waiting. At a repeated mat,
// there's none if the runner was past the point by then.
pub spec fn is_right_time(
  time: Instant?,
  so_far: [Instant?],
  arrivals: [List<Instant>],
  course: Course,
) -> Bool {
  if so_far.size >= course.mat_at.size or arrivals.size != course.mats.size { return false }
  mat = course.mat_at[so_far.size]
  chosen = time else return every other in arrivals[mat] {
    if is_waiting(other, mat, so_far, course) {
      course.is_repeated(mat) and was_past(other, so_far, arrivals, course)
    }
  }

  arrivals[mat].has(chosen)
    and is_waiting(chosen, mat, so_far, course)
    and not (course.is_repeated(mat) and was_past(chosen, so_far, arrivals, course))
    and every other in arrivals[mat] {
      if is_waiting(other, mat, so_far, course) { excess(chosen, other, 0) >= 0 }
    }
}

// Whether every point has the right time, given that the start is `times[0]`.
pub spec fn are_counted(times: [Instant?], arrivals: [List<Instant>], course: Course) -> Bool {
  times.size == course.mat_at.size and every point in 1..times.size {
    is_right_time(times[point], times[..point], arrivals, course)
  }
}

// Whether the runner crossed this mat after their start, and that crossing counts for no point.
pub spec fn has_left_over(
  mat: Int,
  times: [Instant?],
  arrivals: [List<Instant>],
  course: Course,
) -> Bool {
  0 <= mat < arrivals.size
    and any crossing in arrivals[mat] { is_waiting(crossing, mat, times, course) }
}

pub spec fn is_right_tally(tally: Tally, arrivals: [List<Instant>], course: Course) -> Bool {
  are_counted(tally.times, arrivals, course)
    and tally.has_more.size == arrivals.size
    and every mat, has_more in tally.has_more {
      has_more == has_left_over(mat, tally.times, arrivals, course)
    }
}

pub spec fn points_counted(times: [Instant?]) -> Int { times.count(time => time is not none) }

// If the start mat is repeated, the start is its first crossing, unless more points would count
// with no start.
pub spec fn has_right_lap_start(times: [Instant?], crossings: Crossings, course: Course) -> Bool {
  any started: List<Instant?>, missed: List<Instant?> {
    are_counted(started, crossings.arrivals, course)
      and are_counted(missed, crossings.arrivals, course)
      and started[0] == crossings.starts.first()
      and missed[0] is none
      and times == if points_counted(missed) > points_counted(started) { missed } else { started }
  }
}

// Whether there's a start and a finish, and no stretch that's too fast or out of order.
pub spec fn is_believable_finish(times: [Instant?], course: Course, fastest: Pace) -> Bool {
  times.size > 0
    and times[0] is not none
    and times[times.size - 1] is not none
    and every from in 0..times.size, to in from + 1..times.size {
      not is_too_fast(course.distances, times, fastest, from, to)
    }
}

// Whether `times` runs from a crossing of the start before the `usual` one to a believable finish,
// which is earlier than the next crossing of the start.
pub spec fn is_earlier_race(
  times: [Instant?],
  usual: Instant?,
  crossings: Crossings,
  course: Course,
  fastest: Pace,
) -> Bool {
  are_counted(times, crossings.arrivals, course)
    and is_believable_finish(times, course, fastest)
    and times[0] is some(start)
    and times[times.size - 1] is some(finish)
    and crossings.starts.has(start)
    and usual is some(later)
    and excess(start, later, 0) > 0
    and every next in crossings.starts {
      if excess(start, next, 0) > 0 { excess(finish, next, 0) > 0 }
    }
}

// Whether `race` is the latest of the earlier races, or none if there isn't one.
pub spec fn is_latest_earlier_race(
  race: List<Instant?>?,
  usual: Instant?,
  crossings: Crossings,
  course: Course,
  fastest: Pace,
) -> Bool {
  (if race is some(times) { is_earlier_race(times, usual, crossings, course, fastest) })
    and every other: List<Instant?> {
      if is_earlier_race(other, usual, crossings, course, fastest) {
        race is some(times) and other[0] is some(start) and not can_count(start, times[0])
      }
    }
}

// If the start mat is listed once, the start is the usual one, unless that gives no believable
// finish and there's an earlier race.
pub spec fn has_right_single_start(
  times: [Instant?],
  crossings: Crossings,
  course: Course,
  fastest: Pace,
) -> Bool {
  any usual: List<Instant?> {
    are_counted(usual, crossings.arrivals, course)
      and is_usual_start(usual[0], crossings)
      and if is_believable_finish(usual, course, fastest) {
        times == usual
      } else {
        any earlier: List<Instant?>? {
          is_latest_earlier_race(earlier, usual[0], crossings, course, fastest)
            and times == (earlier else usual)
        }
      }
  }
}

pub spec fn has_right_times(
  times: [Instant?],
  crossings: Crossings,
  course: Course,
  fastest: Pace,
) -> Bool {
  are_counted(times, crossings.arrivals, course)
    and if course.is_repeated(0) {
      has_right_lap_start(times, crossings, course)
    } else {
      has_right_single_start(times, crossings, course, fastest)
    }
}

// Whether `seconds` is the exact time from one crossing to the other, rounded up. There's no time
// without both crossings.
pub spec fn is_time_between(seconds: Int?, from: Instant?, to: Instant?) -> Bool {
  (some(left), some(arrived)) = (from, to) else return seconds is none
  seconds is some(whole)
    and excess(left, arrived, whole * 1_000_000) <= 0
    and excess(left, arrived, (whole - 1) * 1_000_000) > 0
}

pub spec fn has_right_splits(run: Run) -> Bool {
  run.splits.size == run.times.size
    and every point, split in run.splits { is_time_between(split, run.times[0], run.times[point]) }
}

// Whether `seconds` is the time for the leg from point `from` to the next. There's none unless the
// runner has a start and both crossings, and reached the far point later than the near one.
pub spec fn is_right_leg(seconds: Int?, times: [Instant?], from: Int) -> Bool {
  if not (0 <= from < times.size - 1) { return false }
  is_timed = times[0] is not none
    and times[from] is some(left)
    and times[from + 1] is some(arrived)
    and excess(left, arrived, 0) > 0
  if is_timed { is_time_between(seconds, times[from], times[from + 1]) } else { seconds is none }
}

// Whether some part of the course from one point to the other is flagged as too fast or out of
// order.
pub spec fn is_flagged_within(flags: [Flag], from: Int, to: Int) -> Bool {
  any flag in flags {
    flag is :too_fast(stretch, _) | :out_of_order(stretch)
      and from <= stretch.from
      and stretch.to <= to
  }
}

// A runner's pace is flagged if, and only if, they were too fast between two points. The flag has
// the time that they took, or is "out of order" if they reached the far point no later.
pub spec fn has_right_pace_flags(
  flags: [Flag],
  times: [Instant?],
  distances: [Distance],
  fastest: Pace,
) -> Bool {
  misses_none = every from in 0..times.size, to in from + 1..times.size {
    if is_too_fast(distances, times, fastest, from, to) { is_flagged_within(flags, from, to) }
  }

  misses_none and every flag in flags {
    if flag is :too_fast(stretch, seconds) {
      is_too_fast(distances, times, fastest, stretch.from, stretch.to)
        and is_time_between(seconds, times[stretch.from], times[stretch.to])
        and seconds > 0
    } else if flag is :out_of_order(stretch) {
      is_too_fast(distances, times, fastest, stretch.from, stretch.to)
        and times[stretch.from] is some(left)
        and times[stretch.to] is some(arrived)
        and excess(left, arrived, 0) <= 0
    }
  }
}

// Whether a mat's read at `later` is held against the point that `counted` counts for: it's ten
// seconds or more later, and at a repeated mat it's in the same burst.
pub spec fn is_later_read(
  later: Instant,
  counted: Instant,
  arrivals: [Instant],
  is_repeated: Bool,
) -> Bool {
  excess(counted, later, passing_micros) >= 0
    and if is_repeated {
      every next in arrivals {
        if excess(counted, next, 0) > 0 { excess(later, next, 0) > 0 }
      }
    }
}

// Whether the runner went on too fast from a later read at this point.
pub spec fn was_too_fast_from_later_read(
  point: Int,
  times: [Instant?],
  reads: [List<Instant>],
  arrivals: [List<Instant>],
  course: Course,
  fastest: Pace,
) -> Bool {
  if not (0 < point < min(times.size, course.mat_at.size)) { return false }
  mat = course.mat_at[point]
  mat < min(reads.size, arrivals.size)
    and times[point] is some(counted)
    and any later in reads[mat], to in point + 1..times.size {
      is_later_read(later, counted, arrivals[mat], course.is_repeated(mat))
        and paces.is_too_fast_from(course.distances, times, fastest, point, later, to)
    }
}

pub spec fn has_right_later_read_flags(
  flags: [Flag],
  times: [Instant?],
  reads: [List<Instant>],
  arrivals: [List<Instant>],
  course: Course,
  fastest: Pace,
) -> Bool {
  every point: Size {
    flags.has(:too_fast_from_later_read(point))
      == was_too_fast_from_later_read(point, times, reads, arrivals, course, fastest)
  }
}

// Whether the runner crossed another mat after `left` and before `back`.
pub spec fn was_away_between(left: Instant, back: Instant, crossings: Crossings) -> Bool {
  any mat in 1..crossings.arrivals.size, crossing in crossings.arrivals[mat] {
    excess(left, crossing, 0) > 0 and excess(crossing, back, 0) > 0
  }
}

pub spec fn set_off_twice(crossings: Crossings) -> Bool {
  any left in crossings.starts, back in crossings.starts {
    was_away_between(left, back, crossings) and mats_after(back, crossings) > 0
  }
}

// Whether the runner crossed this mat, which isn't the start, but never after their start.
pub spec fn was_only_before(start: Instant?, mat: Int, crossings: Crossings) -> Bool {
  0 < mat < crossings.arrivals.size
    and crossings.arrivals[mat].size > 0
    and every crossing in crossings.arrivals[mat] { not can_count(crossing, start) }
}

// Each flag about the start is given just when its reason holds.
pub spec fn has_right_start_flags(
  flags: [Flag],
  start: Instant?,
  crossings: Crossings,
  course: Course,
) -> Bool {
  flags.has(:no_start) == (start is none and any at_mat in crossings.arrivals { at_mat.size > 0 })
    and flags.has(:several_starts) == (not course.is_repeated(0) and set_off_twice(crossings))
    and every mat: Size {
      flags.has(:only_before_start(mat)) == was_only_before(start, mat, crossings)
    }
}

// Whether two points of one mat count, and there are points between them but none that counts.
pub spec fn has_no_read_between(from: Int, to: Int, times: [Instant?], course: Course) -> Bool {
  0 <= from
    and from + 1 < to < min(times.size, course.mat_at.size)
    and course.mat_at[from] == course.mat_at[to]
    and times[from] is not none
    and times[to] is not none
    and every point in from + 1..to { times[point] is none }
}

// Whether this is the farthest point that counts, and it's at the finish mat but isn't the finish.
pub spec fn was_last_timed_at(point: Int, times: [Instant?], course: Course) -> Bool {
  finish = course.mat_at.size - 1
  0 <= point < min(finish, times.size)
    and course.mat_at[point] == course.mat_at[finish]
    and times[point] is not none
    and every farther in point + 1..times.size { times[farther] is none }
}

// Whether the runner finished with no time at this point of a repeated mat, and the point isn't
// inside a stretch with no read.
pub spec fn is_missed_lap(point: Int, times: [Instant?], course: Course) -> Bool {
  0 <= point < min(times.size, course.mat_at.size)
    and times[0] is not none
    and times[times.size - 1] is not none
    and times[point] is none
    and course.is_repeated(course.mat_at[point])
    and every from in 0..point, to in point + 1..times.size {
      not has_no_read_between(from, to, times, course)
    }
}

pub spec fn is_first_missed_lap(point: Int, times: [Instant?], course: Course) -> Bool {
  is_missed_lap(point, times, course)
    and every nearer in 0..point { not is_missed_lap(nearer, times, course) }
}

// Each flag that doubts a lap is given just when its reason holds.
pub spec fn has_right_lap_flags(
  flags: [Flag],
  times: [Instant?],
  arrivals: [List<Instant>],
  course: Course,
) -> Bool {
  (every stretch: Stretch {
    flags.has(:no_read_between(stretch))
      == has_no_read_between(stretch.from, stretch.to, times, course)
  })
    and (every mat: Size {
      flags.has(:extra_crossing(mat))
        == (mat < course.mats.size
          and course.is_repeated(mat)
          and has_left_over(mat, times, arrivals, course))
    })
    and every point: Size {
      flags.has(:last_timed_at(point)) == was_last_timed_at(point, times, course)
        and flags.has(:no_time_at(point)) == is_first_missed_lap(point, times, course)
    }
}

// Whether `run` keeps all of these rules. `reads` has the runner's reads, mat by mat.
pub spec fn follows_rules(
  run: Run,
  crossings: Crossings,
  reads: [List<Instant>],
  course: Course,
  fastest: Pace,
) -> Bool {
  has_right_times(run.times, crossings, course, fastest)
    and has_right_splits(run)
    and has_right_pace_flags(run.flags, run.times, course.distances, fastest)
    and has_right_start_flags(run.flags, run.times[0], crossings, course)
    and has_right_later_read_flags(run.flags, run.times, reads, crossings.arrivals, course, fastest)
    and has_right_lap_flags(run.flags, run.times, crossings.arrivals, course)
}

// The start decides all of the other times. This is for the first `count` points.
pub proof fn start_decides_times(
  a: [Instant?],
  b: [Instant?],
  arrivals: [List<Instant>],
  course: Course,
  count: Int,
) {
  require are_counted(a, arrivals, course), are_counted(b, arrivals, course), are_in_order(arrivals)
  require a[0] == b[0], 0 < count <= a.size
  claim identical(a[..count], b[..count])

  if count > 1 {
    point = count - 1
    start_decides_times(a, b, arrivals, course, point)
  }
}

pub proof fn first_start_has_most_mats(crossings: Crossings) {
  require is_in_order(crossings.starts)
  claim every start in crossings.starts {
    mats_after(start, crossings) <= mats_after(crossings.starts[0], crossings)
  }
}
