"""A slow model of the rules, in exact fractions. harness.py compares the built program with it.

A course is a list of points, each of which is a mat's number and a distance. The mats are numbered
in the order of their first points. Each has a list of checks, which pair its time with the true
time. A runner is a list of reads for each mat, and a pace is the seconds for a kilometer.
"""
import math
from collections import namedtuple
from datetime import datetime, timedelta
from decimal import Decimal
from fractions import Fraction

MILLIONTH = Fraction(1, 1_000_000)

# `times` has the crossing that counts for each point, or None.
Result = namedtuple("Result", "times flags")


# Reads and crossings

def correct(checks, reading):
    first, last = checks[0], checks[-1]
    if len(checks) == 1:
        return reading + first[1] - first[0]
    for (mat_a, true_a), (mat_b, true_b) in zip(checks, checks[1:]):
        if mat_a <= reading <= mat_b:
            return true_a + (true_b - true_a) * (reading - mat_a) / (mat_b - mat_a)
    nearest = first if reading < first[0] else last
    return nearest[1] + (reading - nearest[0]) * (last[1] - first[1]) / (last[0] - first[0])


def correct_reads(checks, runners):
    return [[[correct(checks[mat], t) for t in reads] for mat, reads in enumerate(runner)] for runner in runners]


def after_gun(gun, true_reads):
    return [[t for t in at_mat if gun is None or gun - t <= 10] for at_mat in true_reads]


def points_of(course, mat):
    return [point for point, (other, _) in enumerate(course) if other == mat]


def gap_at(course, pace, mat):
    kms = [course[point][1] for point in points_of(course, mat)]
    return max(10, min((Fraction(b - a) * pace / 2 for a in kms for b in kms if a < b), default=0))


def bursts(times, gap):
    found = []
    for time in sorted(times):
        if found and time - found[-1][-1] < gap:
            found[-1].append(time)
        else:
            found.append([time])
    return found


# One runner's times

def result(course, pace, true_reads):
    all_bursts = [bursts(reads, gap_at(course, pace, mat)) for mat, reads in enumerate(true_reads)]
    starts = [burst[-1] for burst in all_bursts[0]]
    crossings = [[burst[0] for burst in at_mat] for at_mat in all_bursts]
    times, extras = count_points(course, choose_start(course, pace, starts, crossings), crossings)
    return Result(times, [
        *start_flags(course, times, starts, crossings),
        *pace_flags(course, pace, times),
        *later_read_flags(course, pace, times, all_bursts),
        *lap_flags(course, times, extras),
    ])


def is_repeated(course, mat):
    return len(points_of(course, mat)) > 1


def choose_start(course, pace, starts, crossings):
    if is_repeated(course, 0):
        first = min(starts, default=None)
        started, missed = (count_points(course, s, crossings)[0] for s in (first, None))
        return None if missed.count(None) < started.count(None) else first
    usual = max(starts, default=None, key=lambda s: (sum(any(t > s for t in m) for m in crossings[1:]), s))
    return before_cool_down(course, pace, usual, starts, crossings)


def before_cool_down(course, pace, start, starts, crossings):
    """The start to take, if the start mat is listed once and `start` is the usual one."""
    def finish_from(left):
        return believable_finish(course, pace, count_points(course, left, crossings)[0])

    if start is None or finish_from(start) is not None:
        return start
    earlier = [left for left, back in zip(starts, starts[1:])
               if left < start and (finish := finish_from(left)) is not None and finish < back]
    return max(earlier, default=start)


def believable_finish(course, pace, times):
    """When the runner finished, if no stretch between their counted points is too fast or out of order."""
    seen = [(time, km) for time, (_, km) in zip(times, course) if time is not None]
    is_believable = all(b - a >= (far - near) * pace for (a, near), (b, far) in zip(seen, seen[1:]))
    return times[-1] if is_believable else None


def count_points(course, start, crossings):
    """Takes the crossings in order of time. Returns each point's time, and the mats with extras."""
    times, extras, farthest = [start] + [None] * (len(course) - 1), set(), 0
    left = [(t, mat) for mat, at_mat in enumerate(crossings) for t in at_mat if start is None or t > start]

    def next_point(mat):
        return min((point for point in points_of(course, mat) if point > farthest), default=math.inf)

    while left:
        time, mat = min(left, key=lambda crossing: (crossing[0], next_point(crossing[1])))
        left.remove((time, mat))
        points = points_of(course, mat)
        if next_point(mat) < math.inf:
            farthest = next_point(mat)
            times[farthest] = time
        elif len(points) > 1:
            extras.add(mat)
        elif times[points[0]] is None:
            times[points[0]] = time
    return times, extras


# One runner's flags

def points_seen(times):
    return [point for point, time in enumerate(times) if time is not None]


def start_flags(course, times, starts, crossings):
    start, others = times[0], crossings[1:]
    if start is None and points_seen(times):
        yield f"not read at {point_name(course, 0)}"
    away = sum(others, [])
    first_start, last_away = min(starts, default=None), max(away, default=None)
    came_back = any(first_start < x < back < last_away for x in away for back in starts)
    if came_back and not is_repeated(course, 0):
        yield "set off more than once"
    for mat, at_mat in enumerate(others, 1):
        if at_mat and start is not None and max(at_mat) <= start:
            yield f"crossed m{mat} only before starting"


def pace_flags(course, pace, times):
    seen = points_seen(times)
    for a, b in zip(seen, seen[1:]):
        near, far, km = point_name(course, a), point_name(course, b), course[b][1] - course[a][1]
        if times[b] <= times[a]:
            yield f"out of order: reached {far} no later than {near}"
        elif times[b] - times[a] < km * pace:
            yield f"too fast: {near} to {far}, {show_km(km)} km in {show_seconds(elapsed(times[a], times[b]))}"


def later_read_flags(course, pace, times, all_bursts):
    seen = points_seen(times)
    for a in seen:
        mat, km = course[a]
        own = [t for burst in all_bursts[mat] if times[a] in burst or not is_repeated(course, mat) for t in burst]
        later = [t for t in own if t >= times[a] + 10] if a > 0 else []
        if any(0 <= times[b] - t < (course[b][1] - km) * pace for t in later for b in seen if b > a):
            yield f"too fast from a later read at {point_name(course, a)}"


def lap_flags(course, times, extras):
    mat_at, seen = [mat for mat, _ in course], points_seen(times)
    unread = [(a, b) for a, b in zip(seen, seen[1:]) if mat_at[a] == mat_at[b] and b > a + 1]
    for a, b in unread:
        yield f"no read between {point_name(course, a)} and {point_name(course, b)}"
    for mat in sorted(extras):
        yield f"extra crossing of m{mat}"
    if seen and mat_at[seen[-1]] == mat_at[-1] and times[-1] is None:
        yield f"last timed at {point_name(course, seen[-1])}"
    missed = [point for point, time in enumerate(times)
              if time is None and is_repeated(course, mat_at[point]) and not any(a < point < b for a, b in unread)]
    if times[0] is not None and times[-1] is not None and missed:
        yield f"no time at {point_name(course, missed[0])}"


# What's printed

def rows(course, bibs, results, legs):
    """The headings, and then each runner's cells. Legs take the place of the splits."""
    names = [point_name(course, point) for point in range(len(course))]
    on_the_way = [f"{near} to {far}" for near, far in zip(names, names[1:])] if legs else names[1:-1]
    listed = [["bib", "name", *on_the_way, "net", "status", "review"]]
    for bib, (times, flags) in sorted(zip(bibs, results), key=lambda entrant: net_micros(entrant[1].times)):
        *splits, net = [show_seconds(elapsed(times[0], time)) for time in times[1:]]
        cells = leg_cells(times) if legs else splits
        listed.append([str(bib), f"n{bib}", *cells, net, status(times), "; ".join(flags)])
    return listed


def net_micros(times):
    return math.inf if None in (times[0], times[-1]) else math.ceil((times[-1] - times[0]) / MILLIONTH)


def status(times):
    if times[0] is None:
        return "no start" if points_seen(times) else "not seen"
    return "no finish" if times[-1] is None else "finished"


def leg_cells(times):
    """One runner's cell for each leg, from their crossings that count."""
    return [
        "" if times[0] is None or near is None or far is None or far <= near
        else show_seconds(elapsed(near, far))
        for near, far in zip(times, times[1:])
    ]


def warnings(course, checks, gun, true_reads, results):
    """`true_reads` has every runner's reads, with those that the gun sets aside."""
    starts = [time for runner in true_reads for time in runner[0]]
    if gun is not None and starts and all(gun - time > 10 for time in starts):
        yield f"mat m0 only read runners over 10 s before the gun at {stamp(gun)}; is --gun mistyped?"
    for mat, mat_checks in enumerate(checks):
        counted = [times[at] for times, _ in results for at in points_of(course, mat) if times[at] is not None]
        yield from warnings_for(mat, mat_checks, counted)


def warnings_for(mat, checks, crossings):
    for (mat_a, true_a), (mat_b, true_b) in zip(checks, checks[1:]):
        if abs((mat_b - mat_a) / (true_b - true_a) - 1) > Fraction(1, 1000):
            yield f"mat m{mat} drifts over 0.1% from {stamp(true_a)} to {stamp(true_b)}; is a check mistyped?"
    outside = sum(not checks[0][1] <= time <= checks[-1][1] for time in crossings)
    if not crossings:
        yield f"mat m{mat} timed nobody; is its log missing?"
    elif len(checks) == 1:
        yield f"mat m{mat} has only one clock check, so its drift is unknown"
    elif outside:
        count = "1 crossing" if outside == 1 else f"{outside} crossings"
        yield f"mat m{mat} has {count} outside its clock checks, corrected at its average drift"


def elapsed(start, end):
    return None if start is None or end is None else math.ceil(end - start)


def point_name(course, point):
    mat, km = course[point]
    return f"m{mat}@{show_km(km)}" if len(points_of(course, mat)) > 1 else f"m{mat}"


def show_seconds(seconds):
    return "" if seconds is None else f"{seconds // 3600}:{seconds // 60 % 60:02}:{seconds % 60:02}"


def show_km(km):
    return f"{Decimal(km.numerator) / km.denominator:f}"


def stamp(seconds):
    assert seconds % MILLIONTH == 0
    return datetime(2026, 12, 31, 23, 58) + timedelta(microseconds=int(seconds / MILLIONTH))
