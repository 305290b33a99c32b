// Faults in the timer's data that don't stop the results, but may make many of them wrong.
import ./clocks { Check }
import ./instants { Instant }
import ./notation { format_time }
import ./races { Race }
import ./runs { Run }

const max_chips_named = 10

// A quartz clock drifts some twenty times less than this, so more suggests a mistyped check.
const suspicious_drift_one_in = 1000

// `is_gun_doubtful` says whether the gun set aside every read at the start mat.
pub fn collect(
  race: Race,
  results: [Run],
  cut_logs: Set<Text>,
  unknown_chips: Set<Text>,
  is_gun_doubtful: Bool,
) -> List<Text> {
  var found = cut_logs.keys().sorted().map(name => about_cut_log(name))
  if not unknown_chips.is_empty() { found.push(about_unknown_chips(unknown_chips)) }
  if is_gun_doubtful and about_gun(race) is some(warning) { found.push(warning) }
  for at, mat in race.course.mats {
    checks = race.clocks[at].checks
    found += about_drift(mat.name, checks)
    if about_crossings(mat.name, checks, counted_at(at, race, results)) is some(warning) {
      found.push(warning)
    }
  }

  found
}

// The crossings that count at any of this mat's points.
fn counted_at(mat: Size, race: Race, results: [Run]) -> List<Instant> {
  var counted = List<Instant>()
  for point, other in race.course.mat_at {
    if other == mat { counted += results.filter_map(run => run.times[point]) }
  }

  counted
}

fn about_cut_log(name: Str) -> Text {
  "log {name} may be cut short: its last row has no line break after it"
}

fn about_unknown_chips(chips: Set<Text>) -> Text {
  names = chips.keys().sorted().first_items(max_chips_named).join(", ")
  more = if chips.size > max_chips_named { ", ..." } else { "" }
  "ignored {chips.size.with_noun("chip", "chips")} not on the entry list: {names}{more}"
}

fn about_gun(race: Race) -> Text? {
  gun = try race.gun
  "mat {race.course.mats[0].name} only read runners over 10 s before the gun at {format_time(gun)}; is --gun mistyped?"
}

fn about_drift(name: Str, checks: [Check]) -> List<Text> {
  var found = List<Text>()
  for at in 1..checks.size {
    if not is_suspicious(checks[at - 1], checks[at]) { continue }
    period = "{format_time(checks[at - 1].true_time)} to {format_time(checks[at].true_time)}"
    found.push("mat {name} drifts over 0.1% from {period}; is a check mistyped?")
  }

  found
}

fn is_suspicious(earlier: Check, later: Check) -> Bool {
  in_truth = later.true_time - earlier.true_time
  gained = later.mat_time - earlier.mat_time - in_truth
  gained.abs() > in_truth / suspicious_drift_one_in
}

fn about_crossings(name: Str, checks: [Check], crossings: [Instant]) -> Text? {
  if crossings.is_empty() { return "mat {name} timed nobody; is its log missing?" }
  if checks.size == 1 {
    return "mat {name} has only one clock check, so its drift is unknown"
  }

  first = Instant { micros: checks[0].true_time }
  last = Instant { micros: checks[checks.size - 1].true_time }
  outside = crossings.count(time => time.is_before(first) or last.is_before(time))
  if outside == 0 { return none }
  "mat {name} has {outside.with_noun("crossing", "crossings")} outside its clock checks, corrected at its average drift"
}
