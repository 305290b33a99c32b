#!/usr/bin/env python3
"""Compares the built program with a slow model of the rules, on random messy races.

The model uses exact fractions. There are two kinds of race, and in both of them ties, exact seconds
and paces right at the limit are common. Some races are timed again, with a gun. Each is shown with
its splits and with its legs. test/laps.py uses the same model for courses that pass a mat more than
once.

A course is a list of points, each of which is a mat's number and a distance.
"""
import csv
import math
import os
import random
import subprocess
from datetime import datetime, timedelta
from decimal import Decimal
from fractions import Fraction

MILLIONTH = Fraction(1, 1_000_000)


def correct(checks, reading):
    first, last = checks[0], checks[-1]
    if len(checks) == 1:
        return reading + first[1] - first[0]
    for (mat_a, true_a), (mat_b, true_b) in zip(checks, checks[1:]):
        if mat_a <= reading <= mat_b:
            return true_a + (true_b - true_a) * (reading - mat_a) / (mat_b - mat_a)
    nearest = first if reading < first[0] else last
    return nearest[1] + (reading - nearest[0]) * (last[1] - first[1]) / (last[0] - first[0])


def bursts(times, gap):
    found = []
    for time in sorted(times):
        if found and time - found[-1][-1] < gap:
            found[-1].append(time)
        else:
            found.append([time])
    return found


def elapsed(start, end):
    return None if start is None or end is None else math.ceil(end - start)


def show_seconds(seconds):
    return "" if seconds is None else f"{seconds // 3600}:{seconds // 60 % 60:02}:{seconds % 60:02}"


def show_km(km):
    return f"{Decimal(km.numerator) / km.denominator:f}"


def points_of(course, mat):
    return [point for point, (other, _) in enumerate(course) if other == mat]


def point_name(course, point):
    mat, km = course[point]
    return f"m{mat}@{show_km(km)}" if len(points_of(course, mat)) > 1 else f"m{mat}"


def gap_at(course, pace, mat):
    kms = [course[point][1] for point in points_of(course, mat)]
    return max(10, min((Fraction(b - a) * pace / 2 for a in kms for b in kms if a < b), default=0))


def count_points(course, start, crossings):
    """Takes the crossings in order of time. Returns each point's time, and the mats with extras."""
    times, extras, farthest = [start] + [None] * (len(course) - 1), set(), 0
    left = [(t, mat) for mat, at_mat in enumerate(crossings) for t in at_mat if start is None or t > start]

    def next_point(mat):
        return min((point for point in points_of(course, mat) if point > farthest), default=math.inf)

    while left:
        time, mat = min(left, key=lambda crossing: (crossing[0], next_point(crossing[1])))
        left.remove((time, mat))
        points = points_of(course, mat)
        if next_point(mat) < math.inf:
            farthest = next_point(mat)
            times[farthest] = time
        elif len(points) > 1:
            extras.add(mat)
        elif times[points[0]] is None:
            times[points[0]] = time
    return times, extras


def believable_finish(course, pace, times):
    """When the runner finished, if no stretch between their counted points is too fast or out of order."""
    seen = [(time, km) for time, (_, km) in zip(times, course) if time is not None]
    is_believable = all(b - a >= (far - near) * pace for (a, near), (b, far) in zip(seen, seen[1:]))
    return times[-1] if is_believable else None


def before_cool_down(course, pace, start, starts, crossings):
    """The start to take, if the start mat is listed once and `start` is the usual one."""
    def finish_from(left):
        return believable_finish(course, pace, count_points(course, left, crossings)[0])

    if start is None or finish_from(start) is not None:
        return start
    earlier = [left for left, back in zip(starts, starts[1:])
               if left < start and (finish := finish_from(left)) is not None and finish < back]
    return max(earlier, default=start)


def result(course, pace, true_reads):
    """Returns one runner's crossings that count and their cells after the name, from their reads."""
    mat_at, kms = zip(*course)
    names = [point_name(course, point) for point in range(len(course))]
    is_repeated = [mat_at.count(mat) > 1 for mat in range(len(true_reads))]
    all_bursts = [bursts(reads, gap_at(course, pace, mat)) for mat, reads in enumerate(true_reads)]
    starts = [burst[-1] for burst in all_bursts[0]]
    crossings = [[burst[0] for burst in at_mat] for at_mat in all_bursts]
    others = crossings[1:]
    if is_repeated[0]:
        start = min(starts, default=None)
        started, missed = (count_points(course, s, crossings)[0] for s in (start, None))
        if missed.count(None) < started.count(None):
            start = None
    else:
        start = max(starts, default=None, key=lambda s: (sum(any(t > s for t in m) for m in others), s))
        start = before_cool_down(course, pace, start, starts, crossings)
    times, extras = count_points(course, start, crossings)
    seen = [point for point, time in enumerate(times) if time is not None]

    flags = []
    if start is None and seen:
        flags.append(f"not read at {names[0]}")
    away = sum(others, [])
    first_start, last_away = min(starts, default=None), max(away, default=None)
    came_back = any(first_start < x < back < last_away for x in away for back in starts)
    if came_back and not is_repeated[0]:
        flags.append("set off more than once")
    for mat, at_mat in enumerate(others, 1):
        if at_mat and start is not None and max(at_mat) <= start:
            flags.append(f"crossed m{mat} only before starting")
    for a, b in zip(seen, seen[1:]):
        km = kms[b] - kms[a]
        if times[b] <= times[a]:
            flags.append(f"out of order: reached {names[b]} no later than {names[a]}")
        elif times[b] - times[a] < km * pace:
            took = show_seconds(elapsed(times[a], times[b]))
            flags.append(f"too fast: {names[a]} to {names[b]}, {show_km(km)} km in {took}")
    for a in seen:
        mat = mat_at[a]
        own = [t for burst in all_bursts[mat] if times[a] in burst or not is_repeated[mat] for t in burst]
        later = [t for t in own if t >= times[a] + 10] if a > 0 else []
        if any(0 <= times[b] - t < (kms[b] - kms[a]) * pace for t in later for b in seen if b > a):
            flags.append(f"too fast from a later read at {names[a]}")
    unread = [(a, b) for a, b in zip(seen, seen[1:]) if mat_at[a] == mat_at[b] and b > a + 1]
    flags += [f"no read between {names[a]} and {names[b]}" for a, b in unread]
    flags += [f"extra crossing of m{mat}" for mat in sorted(extras)]
    if seen and mat_at[seen[-1]] == mat_at[-1] and times[-1] is None:
        flags.append(f"last timed at {names[seen[-1]]}")
    missed_laps = [point for point, time in enumerate(times)
                   if time is None and is_repeated[mat_at[point]] and not any(a < point < b for a, b in unread)]
    if start is not None and times[-1] is not None and missed_laps:
        flags.append(f"no time at {names[missed_laps[0]]}")

    if start is None:
        status = "no start" if seen else "not seen"
    else:
        status = "no finish" if times[-1] is None else "finished"
    return times, [show_seconds(elapsed(start, time)) for time in times[1:]] + [status, "; ".join(flags)]


def leg_cells(times):
    """One runner's cell for each leg, from their crossings that count."""
    return [
        "" if times[0] is None or near is None or far is None or far <= near
        else show_seconds(elapsed(near, far))
        for near, far in zip(times, times[1:])
    ]


def warnings_for(mat, checks, crossings):
    for (mat_a, true_a), (mat_b, true_b) in zip(checks, checks[1:]):
        if abs((mat_b - mat_a) / (true_b - true_a) - 1) > Fraction(1, 1000):
            yield f"mat m{mat} drifts over 0.1% from {stamp(true_a)} to {stamp(true_b)}; is a check mistyped?"
    outside = sum(not checks[0][1] <= time <= checks[-1][1] for time in crossings)
    if not crossings:
        yield f"mat m{mat} timed nobody; is its log missing?"
    elif len(checks) == 1:
        yield f"mat m{mat} has only one clock check, so its drift is unknown"
    elif outside:
        count = "1 crossing" if outside == 1 else f"{outside} crossings"
        yield f"mat m{mat} has {count} outside its clock checks, corrected at its average drift"


def crowded_race(rng):
    """A few minutes of reads at random on a coarse grid, which come in every possible order."""
    kms = [0] + sorted(Fraction(n, 4) for n in rng.sample(range(1, 12), rng.randint(1, 4)))
    drift = rng.choice([0, 3])
    checks = [
        [(Fraction(t + rng.randint(-drift, drift)), Fraction(t))
         for t in sorted(rng.sample(range(0, 400, 30), rng.randint(1, 4)))]
        for _ in kms
    ]

    def reading():
        return 5 * rng.randint(0, 80) + rng.choice([0, 0, 0, 1, 250_000]) * MILLIONTH

    runners = [[[reading() for _ in range(rng.choice([0, 1, 1, 2, 6]))] for _ in kms] for _ in range(40)]
    return list(enumerate(kms)), 60, checks, runners


def road_race(rng):
    """Runners who follow a course of up to 300 km, which takes from minutes to over a week."""
    length = rng.choice([2, 10, 43, 100, 300])
    step = rng.choice([1, Fraction(1, 10_000), MILLIONTH])
    marks = range(1, int(length / step) + 1)
    kms = [0] + sorted(n * step for n in rng.sample(marks, min(len(marks), rng.randint(1, 11))))
    pace = rng.choice([59, 150, rng.randint(1, 900)])
    duration = 3 * length * pace

    def clock():
        offset = rng.choice([0, rng.randint(-10**11, 10**11) * MILLIONTH])
        most = rng.choice([0, 0, 100, 50_000])  # The most that it gains or loses, in millionths.
        checks, true = [], Fraction(rng.randint(-3600, duration // 2))
        for _ in range(rng.randint(1, 5)):
            checks.append((true + offset, true))
            gap = rng.randint(1, duration)
            true += gap
            offset += gap * rng.randint(-most, most) * MILLIONTH
        return checks

    checks = [clock() for _ in kms]

    def shown(mat, true):
        return round(correct([(b, a) for a, b in checks[mat]], true) / MILLIONTH) * MILLIONTH

    def runner():
        true = rng.randint(0, 600) + rng.choice([0, rng.randrange(1_000_000)]) * MILLIONTH
        reads = []
        for mat, km in enumerate(kms):
            if mat > 0:
                least = (km - kms[mat - 1]) * pace
                slower = [math.ceil(least * rng.uniform(1, 4)) for _ in range(5)]
                true += rng.choice(slower + [least, least - MILLIONTH, least + MILLIONTH, least / 2])
            times = [true]
            for _ in range(rng.choice([0, 0, 1, 3, 30])):
                gap = rng.choice([MILLIONTH, 1, 4, 9, 10 - MILLIONTH, 10])
                times.append(times[-1] + (gap if mat > 0 else -gap))
            if rng.random() < 0.15:
                times = []
            if rng.random() < 0.1:
                times.append(rng.randint(-1800, duration))
            reads.append([shown(mat, time) for time in times])
        return reads

    runners = [runner() for _ in range(20)]
    return list(enumerate(kms)), pace, checks, runners + runners[:2]  # The last two tie with the first two.


def choose_gun(rng, true_reads):
    """A gun that's as near as can be to 10 s after some read, often the last one at the start."""
    starts = [time for runner in true_reads for time in runner[0]]
    time = rng.choice([max(starts), rng.choice(starts), rng.choice(sum(sum(true_reads, []), []))])
    return (math.floor((time + 10) / MILLIONTH) + rng.choice([0, 1])) * MILLIONTH


def stamp(seconds):
    assert seconds % MILLIONTH == 0
    return datetime(2026, 12, 31, 23, 58) + timedelta(microseconds=int(seconds / MILLIONTH))


def write(name, heading, rows, rng):
    with open(name, "w", newline="") as file:
        csv.writer(file).writerows([heading.split()] + (rng.sample(rows, len(rows)) if rng else rows))


def check_race(make_race, seed, pick_gun=None):
    """The mats are numbered in the order of their first points."""
    rng = random.Random(seed)
    course, pace, checks, runners = make_race(rng)
    mats = range(len(checks))

    # Neither bibs nor chips follow the order of the entry list, and a chip may be another's bib.
    bibs, chips = (rng.sample(range(1, 120), len(runners)) for _ in range(2))
    reads = [[f"m{mat}", chip, stamp(time)]
             for chip, runner in zip(chips, runners) for mat in mats for time in runner[mat]]
    write("entries", "bib name chip", [[bib, f"n{bib}", chip] for bib, chip in zip(bibs, chips)], None)
    write("course", "mat km", [[f"m{mat}", show_km(km)] for mat, km in course], rng)
    write("checks", "mat mat_time true_time",
          [[f"m{mat}", stamp(a), stamp(b)] for mat in mats for a, b in checks[mat]], rng)
    write("a", "mat chip time", reads[::2], rng)
    write("b", "mat chip time", reads[1::2] + reads[::5], rng)

    true_reads = [[[correct(checks[mat], t) for t in runner[mat]] for mat in mats] for runner in runners]
    gun_option, gun_warnings = [], []
    if pick_gun:
        gun = pick_gun(rng, true_reads)
        gun_option = ["--gun", str(stamp(gun))]
        starts = [time for runner in true_reads for time in runner[0]]
        if starts and all(gun - time > 10 for time in starts):
            gun_warnings = [f"reconcile: warning: mat m0 only read runners over 10 s before the gun "
                            f"at {stamp(gun)}; is --gun mistyped?"]
        true_reads = [[[t for t in at_mat if gun - t <= 10] for at_mat in runner] for runner in true_reads]

    results, all_times = [], []
    for bib, runner in zip(bibs, true_reads):
        times, cells = result(course, pace, runner)
        all_times.append(times)
        net = math.inf if None in (times[0], times[-1]) else math.ceil((times[-1] - times[0]) / MILLIONTH)
        results.append((net, [str(bib), f"n{bib}"] + cells, leg_cells(times)))
    results.sort(key=lambda listed: listed[0])
    names = [point_name(course, point) for point in range(len(course))]
    headings = ["bib", "name"] + names[1:-1] + ["net", "status", "review"]
    with_splits = [headings] + [row for _, row, _ in results]

    # Legs take the place of the splits, and the rest of each row stays as it is.
    legs = [[f"{near} to {far}" for near, far in zip(names, names[1:])]] + [cells for _, _, cells in results]
    with_legs = [row[:2] + cells + row[-3:] for row, cells in zip(with_splits, legs, strict=True)]

    def run(*arguments):
        command = [os.environ["PROGRAM"], "--fastest-pace", f"{pace // 60}:{pace % 60:02}"]
        command += "--entries entries --course course --checks checks".split() + gun_option
        done = subprocess.run(command + list(arguments), capture_output=True, text=True, check=True)
        return done.stdout, done.stderr

    def counted_at(mat):
        return [times[at] for times in all_times for at in points_of(course, mat) if times[at] is not None]

    expected_warnings = gun_warnings + [
        f"reconcile: warning: {warning}" for mat in mats for warning in
        warnings_for(mat, checks[mat], counted_at(mat))
    ]

    for legs_option, expected in ([], with_splits), (["--legs"], with_legs):
        race = f"{make_race.__name__}, seed {seed}, {gun_option + legs_option}"
        as_csv, warnings = run(*legs_option, "--csv", "a", "b")
        assert run(*legs_option, "--csv", "b", "a", "b") == (as_csv, warnings), race
        for got, wanted in zip(csv.reader(as_csv.splitlines()), expected, strict=True):
            assert got == wanted, f"{race}: {got} should be {wanted}"

        assert warnings.splitlines() == expected_warnings, f"{race}: {warnings}"

        for line, row in zip(run(*legs_option, "a", "b")[0].splitlines(), expected, strict=True):
            wanted = " ".join([cell or "-" for cell in row[:-1]] + row[-1:])
            assert line.split() == wanted.split(), f"{race}: {line} should be {wanted}"


if __name__ == "__main__":
    for pick_gun, seeds in (None, 200), (choose_gun, 50):
        for seed in range(seeds):
            check_race(crowded_race, seed, pick_gun)
            check_race(road_race, seed, pick_gun)
