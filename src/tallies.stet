// Decides which of a runner's crossings counts for each point of the course.
import ./courses { Course }
import ./instants { Instant, seconds_between }
import ./rules { are_in_order, can_count, is_waiting }

// `times` has the start, and then the crossing that counts for each other point. For each mat,
// `has_more` says whether a crossing after the start was left over.
pub data Tally { times: List<Instant?>, has_more: List<Bool> }

pub fn Tally.points_counted(self) -> Int { @times.count(time => time is not none) }

// The time from one point to another, rounded up, if both have a crossing that counts.
pub fn seconds_for(times: [Instant?], from: Size, to: Size) -> Int? {
  seconds_between(try times[from], try times[to])
}

// `arrivals` has the runner's crossings of each mat.
//
// The rule takes the crossings in order of time, and gives each the first point that it can have.
// It comes to the same to take the points in order, and give each the next crossing of its mat,
// unless a mat that's farther on was crossed sooner.
pub fn count_points(start: Instant?, arrivals: [List<Instant>], course: Course) -> Tally {
  require arrivals.size == course.mats.size
  proved require are_in_order(arrivals)
  claim rules.is_right_tally(result, arrivals, course) and result.times[0] == start

  // For each mat, this is the position of its first crossing that hasn't counted yet.
  var next: List<Size> = arrivals.map(at_mat => count_until(start, at_mat))
  var times: List<Instant?> = [start]
  for point in 1..course.mat_at.size {
    invariant times.size == point and times[0] == start and next.size == arrivals.size
    invariant every mat in 0..arrivals.size, at in 0..arrivals[mat].size {
      is_waiting(arrivals[mat][at], mat, times, course) == (at >= next[mat])
    }

    invariant every nearer in 1..point {
      rules.is_right_time(times[nearer], times[..nearer], arrivals, course)
    }

    time = time_at(point, next, arrivals, course)
    if time is not none { next[course.mat_at[point]] += 1 }
    times.push(time)
  }

  Tally { times, has_more: List.filled_by(next.size, mat => next[mat] < arrivals[mat].size) }
}

// A mat that's listed once can only have one point, so its crossing counts even out of order.
fn time_at(point: Size, next: [Size], arrivals: [List<Instant>], course: Course) -> Instant? {
  mat = course.mat_at[point]
  time = try arrivals[mat].get(next[mat])
  if not course.is_repeated(mat) { return time }
  for other, at_mat in arrivals {
    if course.mats[other].last_point <= point { continue }
    if at_mat.get(next[other]) is some(crossing) and crossing.is_before(time) { return none }
  }

  time
}

// How many of `times` come no later than `limit`. If there's no limit, none do.
fn count_until(limit: Instant?, times: [Instant]) -> Size {
  proved require instants.is_in_order(times)
  claim result <= times.size
  claim every at, time in times { (at >= result) == can_count(time, limit) }

  last = limit else return 0
  before = instants.count_sooner(last, 0, times)
  is_next_at_limit = times.get(before) is some(next) and not last.is_before(next)
  if is_next_at_limit { before + 1 } else { before }
}

pub fn first_after(start: Instant, crossings: [Instant]) -> Instant? {
  proved require instants.is_in_order(crossings)
  claim rules.is_first_after(result, start, crossings)

  crossings.get(count_until(start, crossings))
}
