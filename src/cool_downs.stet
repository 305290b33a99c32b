// The promise to a runner who runs the whole race, and then goes over the mats again.
import ./clean_runs { is_pass }
import ./instants { Instant, excess }
import ./promises { least_micros }
import ./races { Race, Read, is_crossing, is_right_run }
import ./runs { Run }

// Whether `time` is after the first of the passes, and no later than the last.
spec fn is_during(time: Instant, passes: [Instant]) -> Bool {
  passes.size > 0
    and excess(passes[0], time, 0) > 0
    and excess(time, passes[passes.size - 1], 0) >= 0
}

// If I cross every point in order, at a believable pace and with no stray crossing on the way, I
// get a finish with no stretch that's too fast or out of order, whatever the mats read afterward.
pub proof fn no_cool_down_loses_the_finish(
  race: Race,
  reads: [Read],
  runner: Int,
  run: Run,
  passes: [Instant],
) {
  require is_right_run(race, reads, runner, run), passes.size == race.course.mat_at.size
  require every from in 0..passes.size, to in from + 1..passes.size {
    excess(passes[from], passes[to], least_micros(race, from, to)) >= 0
  }

  require every mat in 0..race.course.mats.size, time: Instant {
    if is_during(time, passes) {
      is_crossing(race, reads, runner, mat, time, :arrival)
        == is_pass(time, mat, passes, race.course)
    }
  }

  // I may have warmed up over a start mat that's listed once, but I don't cross it during the race.
  require is_crossing(race, reads, runner, 0, passes[0], :departure)
  require every time: Instant {
    if is_crossing(race, reads, runner, 0, time, :departure) {
      if race.course.is_repeated(0) {
        excess(passes[0], time, 0) >= 0
      } else {
        not is_during(time, passes)
      }
    }
  }

  claim run.net_time() is not none
  claim every flag in run.flags { flag is not :too_fast(_, _) }
}
