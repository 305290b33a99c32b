// Chooses which of a runner's crossings of the start mat they're timed from.
import ./bursts { Crossings }
import ./courses { Course }
import ./instants { Instant, takes_less_than }
import ./paces { Pace }
import ./rules { are_in_order, fit, is_usual_start, mats_after }
import ./tallies { Tally, count_points }

// Without a start there are no splits, but the crossings can still show an impossible pace.
pub fn choose_times(crossings: Crossings, course: Course, fastest: Pace) -> Tally {
  proved require fit(crossings, course)
  claim rules.is_right_tally(result, crossings.arrivals, course)
  claim rules.has_right_times(result.times, crossings, course, fastest)

  if not course.is_repeated(0) {
    usual = count_points(usual_start(crossings), crossings.arrivals, course)
    if believable_finish(usual.times, course, fastest) is not none { return usual }
    return earlier_race(usual.times[0], crossings, course, fastest) else usual
  }

  // If the mat missed the start, its first crossing ends a lap, and starting there loses that lap.
  started = count_points(crossings.starts.first(), crossings.arrivals, course)
  missed = count_points(none, crossings.arrivals, course)
  if missed.points_counted() > started.points_counted() { missed } else { started }
}

// Runners cross the start as they warm up and again as they walk home. The crossing that usually
// counts is the latest of those that are followed by the most mats.
fn usual_start(crossings: Crossings) -> Instant? {
  proved require instants.is_in_order(crossings.starts), are_in_order(crossings.arrivals)
  claim is_usual_start(result, crossings)

  proof rules.first_start_has_most_mats(crossings)
  starts = crossings.starts
  most_mats = count_mats_after(try starts.first(), crossings)
  starts.last_where(start => count_mats_after(start, crossings) == most_mats)
}

pub fn count_mats_after(start: Instant, crossings: Crossings) -> Int {
  proved require are_in_order(crossings.arrivals)
  claim result == mats_after(start, crossings)

  crossings.arrivals[1..].count(at_mat => at_mat.last() is some(last) and start.is_before(last))
}

// When the runner finished, if they have a start and no stretch that's too fast or out of order.
fn believable_finish(times: [Instant?], course: Course, fastest: Pace) -> Instant? {
  require times.size == course.mat_at.size
  claim result
    == if rules.is_believable_finish(times, course, fastest) { times[times.size - 1] } else { none }

  if times[0] is none { return none }
  finish = try times[times.size - 1]
  if paces.impossible_stretches(course.distances, times, fastest).is_empty() {
    finish
  } else {
    none
  }
}

// The latest whole race that was run before the `usual` start, which may be that of a cool-down.
fn earlier_race(usual: Instant?, crossings: Crossings, course: Course, fastest: Pace) -> Tally? {
  proved require fit(crossings, course), is_usual_start(usual, crossings)
  claim rules.is_latest_earlier_race(result?.times, usual, crossings, course, fastest)
  claim if result is some(tally) { rules.is_right_tally(tally, crossings.arrivals, course) }

  starts = crossings.starts
  usual_at = starts.find(try usual) else panic("it's one of the starts")
  least = paces.least_micros(0, course.distances[course.distances.size - 1], fastest)
  for at in reverse 0..usual_at {
    invariant every later in at..starts.size, other: List<Instant?> {
      if rules.is_earlier_race(other, usual, crossings, course, fastest) {
        other[0] != starts[later]
      }
    }

    (start, next) = (starts[at], starts[at + 1])

    // No race fits in less, and this saves counting every lap again for each pass over the start.
    if takes_less_than(start, next, least) {
      prove every other: List<Instant?> {
        if rules.is_earlier_race(other, usual, crossings, course, fastest) { other[0] != start }
      } by {
        if other[other.size - 1] is some(finish) {
          prove not paces.is_too_fast(course.distances, other, fastest, 0, other.size - 1)
          instants.spans_add_up(start, finish, next, least, 0)
        }
      }

      continue
    }

    tally = count_points(start, crossings.arrivals, course)
    prove every other: List<Instant?> {
      if rules.are_counted(other, crossings.arrivals, course) and other[0] == start {
        identical(other, tally.times)
      }
    } by {
      rules.start_decides_times(other, tally.times, crossings.arrivals, course, other.size)
    }

    if believable_finish(tally.times, course, fastest) is some(finish) and finish.is_before(next) {
      return tally
    }
  }

  none
}
