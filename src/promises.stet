// What a runner can count on, in terms of their own reads. These say nothing of bursts or of which
// crossing counts, so they'd catch a mistake in those rules. `reconcile` claims `is_right_run` of
// every runner.
import ./bursts { Crossings }
import ./clocks
import ./instants { Instant, excess }
import ./paces
import ./races { Race, Read, is_right_run, reconcile, was_read }
import ./rules { is_time_between, passing_micros }
import ./runs { Run }

// Whether the mat at this point read me at `time`, on any lap.
pub spec fn was_read_at(race: Race, reads: [Read], runner: Int, point: Int, time: Instant) -> Bool {
  race.course.mat_at.get(point) is some(mat) and was_read(race, reads, runner, mat, time)
}

// Whether this point's mat has no other point.
spec fn is_passed_once(race: Race, point: Int) -> Bool {
  race.course.mat_at.get(point) is some(mat) and not race.course.is_repeated(mat)
}

// Each of my times is a crossing of that point's mat, and comes after my start.
pub proof fn time_is_a_crossing(race: Race, reads: [Read], runner: Int, run: Run, point: Int) {
  require is_right_run(race, reads, runner, run), 0 <= point < race.course.mat_at.size
  claim run.times.size == race.course.mat_at.size
  claim if run.times[point] is some(time) {
    was_read_at(race, reads, runner, point, time)
      and if point > 0 {
        races.is_crossing(race, reads, runner, race.course.mat_at[point], time, :arrival)
          and rules.can_count(time, run.times[0])
      }
  }
}

// At a mat that's listed once, my first crossing after the start counts. If the mat read me and
// none does, I'm flagged.
pub proof fn first_crossing_counts(race: Race, reads: [Read], runner: Int, run: Run, point: Int) {
  require is_right_run(race, reads, runner, run), 0 < point < race.course.mat_at.size
  require is_passed_once(race, point)

  spec mat = race.course.mat_at[point]
  claim every time: Instant {
    if races.is_crossing(race, reads, runner, mat, time, :arrival)
        and rules.can_count(time, run.times[0]) {
      run.times[point] is some(counted) and excess(counted, time, 0) >= 0
    }
  } by {
    prove every crossings: Crossings {
      if races.are_crossings(race, reads, runner, crossings)
          and rules.has_right_times(run.times, crossings, race.course, race.fastest) {
        run.times[point] is some(counted) and excess(counted, time, 0) >= 0
      }
    } by {
      rules.single_mat_takes_first_crossing(run.times, crossings.arrivals, race.course, point)
      prove crossings.arrivals[mat].has(time)
    }
  }

  claim every time: Instant {
    if was_read(race, reads, runner, mat, time) and run.times[point] is none { run.flags.size > 0 }
  } by {
    prove every crossings: Crossings {
      if races.are_crossings(race, reads, runner, crossings)
          and rules.has_right_times(run.times, crossings, race.course, race.fastest) {
        rules.was_only_before(run.times[0], mat, crossings)
      }
    } by {
      rules.single_mat_takes_first_crossing(run.times, crossings.arrivals, race.course, point)
      prove mat != 0
      prove crossings.arrivals[mat].has(time)
        == races.is_crossing(race, reads, runner, mat, time, :arrival)
      prove crossings.arrivals[mat].size > 0
      prove rules.is_first_after(none, run.times[0], crossings.arrivals[mat])
    }

    prove run.flags.has(:only_before_start(mat))
  }
}

// A time runs from a moment when the start mat read me to one when the other mat did.
pub proof fn no_time_is_made_up(race: Race, reads: [Read], runner: Int, run: Run, point: Int) {
  require is_right_run(race, reads, runner, run), 0 <= point < race.course.mat_at.size
  claim if run.splits[point] is some(seconds) {
    seconds >= 0 and any left: Instant, arrived: Instant {
      was_read_at(race, reads, runner, 0, left)
        and was_read_at(race, reads, runner, point, arrived)
        and is_time_between(seconds, left, arrived)
    }
  }

  time_is_a_crossing(race, reads, runner, run, 0)
  time_is_a_crossing(race, reads, runner, run, point)
  prove is_time_between(run.splits[point], run.times[0], run.times[point])
}

// If I left the start for good before any other mat read me, my time at a mat runs from my last
// read at the start to my first read there, however long I lingered and whichever other mats missed
// me. This is about a start mat and another that are listed once.
pub proof fn plain_run_is_timed(
  race: Race,
  reads: [Read],
  runner: Int,
  run: Run,
  point: Int,
  left: Instant,
  arrived: Instant,
) {
  require is_right_run(race, reads, runner, run), 0 < point < race.course.mat_at.size
  require is_passed_once(race, 0), is_passed_once(race, point)
  require was_read_at(race, reads, runner, 0, left),
    was_read_at(race, reads, runner, point, arrived)
  require every time: Instant {
    if was_read_at(race, reads, runner, 0, time) { excess(time, left, 0) >= 0 }
  }

  require every time: Instant {
    if was_read_at(race, reads, runner, point, time) { excess(arrived, time, 0) >= 0 }
  }

  require every other in 1..race.course.mat_at.size, time: Instant {
    if was_read_at(race, reads, runner, other, time) { excess(left, time, 0) > 0 }
  }

  claim is_time_between(run.splits[point], left, arrived)

  prove races.is_crossing(race, reads, runner, 0, left, :departure)
  prove every crossings: Crossings {
    if races.are_crossings(race, reads, runner, crossings)
        and rules.has_right_times(run.times, crossings, race.course, race.fastest) {
      run.times[0] == left and run.times[point] == arrived
    }
  } by {
    prove crossings.starts.has(left) and crossings.arrivals[race.course.mat_at[point]].has(arrived)
    prove every mat in 1..race.course.mats.size, time in crossings.arrivals[mat] {
      excess(left, time, 0) > 0
    } by {
      prove was_read_at(race, reads, runner, race.course.mats[mat].last_point, time)
    }

    prove every at_mat in crossings.arrivals[1..], time in at_mat { excess(left, time, 0) > 0 }
    prove every start in crossings.starts { excess(start, left, 0) >= 0 }
    prove every start in crossings.starts {
      rules.mats_after(start, crossings) <= rules.mats_after(left, crossings)
    }

    // Every other mat read me after my last start, so no earlier race can have ended before it.
    finish_at = run.times.size - 1
    time_is_a_crossing(race, reads, runner, run, finish_at)
    prove if run.times[finish_at] is some(finish) { excess(left, finish, 0) > 0 }
    prove every usual: Instant? {
      if rules.is_usual_start(usual, crossings) {
        usual == left
          and not rules.is_earlier_race(run.times, usual, crossings, race.course, race.fastest)
      }
    }

    prove run.times[0] == left
    rules.single_mat_takes_first_crossing(run.times, crossings.arrivals, race.course, point)
  }
}

// The microseconds from one point to another at the fastest believable pace.
pub spec fn least_between(race: Race, from: Int, to: Int) -> Int {
  require 0 <= from < to < race.course.mat_at.size

  paces.right_least_micros(race.course.distances[from], race.course.distances[to], race.fastest)
}

// Whether going from one mat to another between these times beats the fastest believable pace.
spec fn beats_pace(race: Race, from: Int, left: Instant, to: Int, arrived: Instant) -> Bool {
  0 <= from < to < race.course.mat_at.size
    and excess(left, arrived, least_between(race, from, to)) < 0
}

// If two mats that are listed once read me, and no choice of those reads gives a believable pace,
// I'm flagged for review.
pub proof fn shortcut_is_flagged(
  race: Race,
  reads: [Read],
  runner: Int,
  run: Run,
  from: Int,
  to: Int,
) {
  require is_right_run(race, reads, runner, run)
  require is_passed_once(race, from), is_passed_once(race, to)
  require any left: Instant { was_read_at(race, reads, runner, from, left) }
  require any arrived: Instant { was_read_at(race, reads, runner, to, arrived) }
  require every left: Instant, arrived: Instant {
    if was_read_at(race, reads, runner, from, left)
        and was_read_at(race, reads, runner, to, arrived) {
      beats_pace(race, from, left, to, arrived)
    }
  }

  claim run.flags.size > 0

  // If either mat has no time, it was only crossed before the start, and that has its own flag.
  prove 0 <= from < to < race.course.mat_at.size

  time_is_a_crossing(race, reads, runner, run, from)
  time_is_a_crossing(race, reads, runner, run, to)
  first_crossing_counts(race, reads, runner, run, to)
  if from > 0 { first_crossing_counts(race, reads, runner, run, from) }
  prove from > 0 or run.times[0] is not none

  distances = race.course.distances
  if run.times[from] is some(left) and run.times[to] is some(arrived) {
    prove was_read_at(race, reads, runner, from, left)
      and was_read_at(race, reads, runner, to, arrived)
    prove paces.is_too_fast(distances, run.times, race.fastest, from, to)
  }
}

// Waiting near a mat doesn't hide a shortcut. If any of my crossings of it after I started is too
// close to my time at a mat farther on, I'm flagged for review.
pub proof fn waiting_hides_no_shortcut(
  race: Race,
  reads: [Read],
  runner: Int,
  run: Run,
  from: Int,
  left: Instant,
  to: Int,
) {
  require is_right_run(race, reads, runner, run), 0 < from < to < race.course.mat_at.size
  require is_passed_once(race, from)
  require races.is_crossing(race, reads, runner, race.course.mat_at[from], left, :arrival)
  require run.times[0] is some(start) and excess(start, left, 0) > 0
  require run.times[to] is some(arrived)
    and excess(left, arrived, 0) >= 0
    and beats_pace(race, from, left, to, arrived)
  claim run.flags.size > 0

  // Any crossing but the one that counts comes at least ten seconds after it.
  first_crossing_counts(race, reads, runner, run, from)
  time_is_a_crossing(race, reads, runner, run, from)
  if run.times[from] == left {
    prove paces.is_too_fast(race.course.distances, run.times, race.fastest, from, to)
  } else if run.times[from] is some(counted) {
    reads_differ(race, reads, runner, race.course.mat_at[from], counted, left)
    prove excess(counted, left, 0) > 0
    later_read_is_judged(race, reads, runner, run, from, left, to)
  }
}

// Two different reads at a mat are at different times.
pub proof fn reads_differ(
  race: Race,
  reads: [Read],
  runner: Int,
  mat: Int,
  a: Instant,
  b: Instant,
) {
  require was_read(race, reads, runner, mat, a), was_read(race, reads, runner, mat, b), a != b
  claim excess(a, b, 0) != 0

  clock = race.clocks[mat]
  prove every x in reads, y in reads {
    if x.time < y.time { excess(clock.correct(x.time), clock.correct(y.time), 0) > 0 }
  } by {
    clocks.correction_keeps_order(clock, x.time, y.time)
  }
}

// Nor does standing on it. If I get from any read of mine to my time at a mat farther on, and beat
// the pace by ten seconds or more, I'm flagged for review.
pub proof fn standing_hides_no_shortcut(
  race: Race,
  reads: [Read],
  runner: Int,
  run: Run,
  from: Int,
  left: Instant,
  to: Int,
) {
  require is_right_run(race, reads, runner, run), 0 < from < to < race.course.mat_at.size
  require is_passed_once(race, from), was_read_at(race, reads, runner, from, left)
  require run.times[to] is some(arrived)
    and excess(left, arrived, 0) >= 0
    and excess(left, arrived, least_between(race, from, to) - passing_micros) <= 0
  claim run.flags.size > 0

  // If `from` has no time, it was only crossed before the start, and that has its own flag. If this
  // read is less than ten seconds after the crossing that counts, the stretch itself is too fast.
  first_crossing_counts(race, reads, runner, run, from)
  distances = race.course.distances
  if run.times[from] is some(counted) and run.times[to] is some(arrived) {
    if excess(counted, left, passing_micros) >= 0 {
      later_read_is_judged(race, reads, runner, run, from, left, to)
    } else {
      instants.quick_spans_add_up(
        counted,
        left,
        arrived,
        passing_micros,
        least_between(race, from, to) - passing_micros,
      )
      prove paces.is_too_fast(distances, run.times, race.fastest, from, to)
    }
  }
}

proof fn later_read_is_judged(
  race: Race,
  reads: [Read],
  runner: Int,
  run: Run,
  from: Int,
  left: Instant,
  to: Int,
) {
  require is_right_run(race, reads, runner, run), 0 < from < to < race.course.mat_at.size
  require is_passed_once(race, from), was_read_at(race, reads, runner, from, left)
  require run.times[from] is some(counted) and excess(counted, left, passing_micros) >= 0
  require run.times[to] is some(arrived)
    and excess(left, arrived, 0) >= 0
    and beats_pace(race, from, left, to, arrived)
  claim run.flags.has(:too_fast_from_later_read(from))

  prove every own: List<List<Instant>>, crossings: Crossings {
    if races.are_own_reads(race, reads, runner, own)
        and races.are_crossings(race, reads, runner, crossings) {
      rules.was_too_fast_from_later_read(
        from, run.times, own, crossings.arrivals, race.course, race.fastest,
      )
    }
  } by {
    prove own[race.course.mat_at[from]].has(left)
    prove paces.is_too_fast_from(race.course.distances, run.times, race.fastest, from, left, to)
  }
}

// I'm only called too fast or out of order if two of my own reads beat the pace, from the mat that
// the flag names.
pub proof fn nobody_is_wrongly_accused(race: Race, reads: [Read], runner: Int, run: Run) {
  require is_right_run(race, reads, runner, run)
  claim every flag in run.flags {
    if flag is :too_fast(stretch, _) | :out_of_order(stretch) {
      any left: Instant, arrived: Instant {
        was_read_at(race, reads, runner, stretch.from, left)
          and was_read_at(race, reads, runner, stretch.to, arrived)
          and beats_pace(race, stretch.from, left, stretch.to, arrived)
      }
    }
  }

  claim every flag in run.flags {
    if flag is :too_fast_from_later_read(from) {
      any to in 0..race.course.mat_at.size, left: Instant, arrived: Instant {
        was_read_at(race, reads, runner, from, left)
          and was_read_at(race, reads, runner, to, arrived)
          and beats_pace(race, from, left, to, arrived)
      }
    }
  }

  distances = race.course.distances
  prove every point in 0..race.course.mat_at.size {
    if run.times[point] is some(time) { was_read_at(race, reads, runner, point, time) }
  } by {
    time_is_a_crossing(race, reads, runner, run, point)
  }

  prove every from: Size {
    if run.flags.has(:too_fast_from_later_read(from)) {
      any to in 0..race.course.mat_at.size, left: Instant {
        was_read_at(race, reads, runner, from, left)
          and paces.is_too_fast_from(distances, run.times, race.fastest, from, left, to)
      }
    }
  }
}

// Whether the gun is given, and this read came more than ten seconds before it, in true time.
spec fn is_warm_up(race: Race, item: Read) -> Bool {
  race.gun is some(gun)
    and race.clocks.get(item.mat) is some(clock)
    and excess(clock.correct(item.time), Instant { micros: gun }, rules.gun_allowance_micros) > 0
}

// Nothing that I did more than ten seconds before the gun changes my times or my flags. Nor do
// anyone else's reads.
pub proof fn warm_up_changes_nothing(race: Race, a: List<Read>, b: List<Read>, runner: Int) {
  require 0 <= runner < race.runners.size
  require every item in a {
    item.runner != runner or is_warm_up(race, item) or b.has(item)
  }

  require every item in b {
    item.runner != runner or is_warm_up(race, item) or a.has(item)
  }

  claim reconcile(race, a)[runner] == reconcile(race, b)[runner]

  races.same_reads_give_same_run(race, a, race, b, runner)
}

// If none of my reads came that early, my result is the same with the gun as without it.
pub proof fn gun_changes_nothing_else(race: Race, reads: List<Read>, runner: Int) {
  require 0 <= runner < race.runners.size
  require every item in reads { item.runner != runner or not is_warm_up(race, item) }
  claim reconcile(race, reads)[runner] == reconcile(Race { ..race, gun: none }, reads)[runner]

  races.same_reads_give_same_run(race, reads, Race { ..race, gun: none }, reads, runner)
}
