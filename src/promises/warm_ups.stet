// What I do before the race stays out of my time.
part of promises

// A warm-up isn't counted in a runner's time: they don't cross the start again until they've
// reached another mat. This is about courses that list each mat once.
pub proof fn warm_up_is_left_out(
  times: [Instant?],
  crossings: Crossings,
  course: Course,
  fastest: Pace,
  start: Instant,
  later: Instant,
) {
  require rules.fit(crossings, course),
    rules.has_right_times(times, crossings, course, fastest),
    times[0] == start
  require every mat in 0..course.mats.size { not course.is_repeated(mat) }
  require crossings.starts.has(later), excess(start, later, 0) > 0
  claim any point in 1..times.size { times[point] is some(time) and excess(time, later, 0) >= 0 }

  // An earlier race ends before the later start.
  if not rules.is_usual_start(start, crossings) {
    prove times[times.size - 1] is some(finish) and excess(finish, later, 0) > 0
    return
  }

  // Otherwise the later start is followed by fewer mats, so some mat was only crossed between the
  // two.
  prove rules.mats_after(later, crossings) < rules.mats_after(start, crossings)
  prove any at_mat in crossings.arrivals[1..] {
    (any crossing in at_mat { excess(start, crossing, 0) > 0 })
      and not any crossing in at_mat { excess(later, crossing, 0) > 0 }
  }

  prove every mat in 1..course.mats.size {
    0 < course.mats[mat].last_point < times.size
      and rules.is_first_after(times[course.mats[mat].last_point], start, crossings.arrivals[mat])
  } by {
    single_mat_takes_first_crossing(times, crossings.arrivals, course, course.mats[mat].last_point)
  }
}

// Whether the gun is given, and this read came more than ten seconds before it, in true time.
spec fn is_warm_up(race: Race, item: Read) -> Bool {
  race.gun is some(gun)
    and race.clocks.get(item.mat) is some(clock)
    and excess(clock.correct(item.time), Instant { micros: gun }, rules.gun_allowance_micros) > 0
}

// Nothing that I did more than ten seconds before the gun changes my times or my flags. Nor do
// anyone else's reads.
pub proof fn warm_up_changes_nothing(race: Race, a: List<Read>, b: List<Read>, runner: Int) {
  require 0 <= runner < race.runners.size
  require every item in a {
    item.runner != runner or is_warm_up(race, item) or b.has(item)
  }

  require every item in b {
    item.runner != runner or is_warm_up(race, item) or a.has(item)
  }

  claim reconcile(race, a)[runner] == reconcile(race, b)[runner]

  races.same_reads_give_same_run(race, a, race, b, runner)
}

// If none of my reads came that early, my result is the same with the gun as without it.
pub proof fn gun_changes_nothing_else(race: Race, reads: List<Read>, runner: Int) {
  require 0 <= runner < race.runners.size
  require every item in reads { item.runner != runner or not is_warm_up(race, item) }
  claim reconcile(race, reads)[runner] == reconcile(Race { ..race, gun: none }, reads)[runner]

  races.same_reads_give_same_run(race, reads, Race { ..race, gun: none }, reads, runner)
}
