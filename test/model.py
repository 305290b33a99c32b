#!/usr/bin/env python3
"""Compares the built program with a slow model of the rules, on random messy races.

The model uses exact fractions. Times fall on a coarse grid, so that ties, exact seconds and paces
right at the limit are common.
"""
import csv
import math
import os
import random
import subprocess
from datetime import datetime, timedelta
from fractions import Fraction

PACE = 60  # seconds for each kilometer


def correct(checks, reading):
    first, last = checks[0], checks[-1]
    if len(checks) == 1:
        return reading + first[1] - first[0]
    for (mat_a, true_a), (mat_b, true_b) in zip(checks, checks[1:]):
        if mat_a <= reading <= mat_b:
            return true_a + (true_b - true_a) * (reading - mat_a) / (mat_b - mat_a)
    nearest = first if reading < first[0] else last
    return nearest[1] + (reading - nearest[0]) * (last[1] - first[1]) / (last[0] - first[0])


def bursts(times):
    found = []
    for time in sorted(times):
        if found and time - found[-1][-1] < 10:
            found[-1].append(time)
        else:
            found.append([time])
    return found


def elapsed(start, end):
    return "" if start is None or end is None else str(timedelta(seconds=math.ceil(end - start)))


def result(kms, true_reads):
    """Returns one runner's cells after the bib and the name, given their reads at each mat."""
    starts = [burst[-1] for burst in bursts(true_reads[0])]
    others = [[burst[0] for burst in bursts(reads)] for reads in true_reads[1:]]
    start = max(starts, default=None, key=lambda s: (sum(any(t > s for t in m) for m in others), s))
    times = [start] + [min((t for t in m if start is None or t > start), default=None) for m in others]
    seen = [mat for mat, time in enumerate(times) if time is not None]

    flags = []
    if start is None and seen:
        flags.append("not read at m0")
    away = sum(others, [])
    if any(a < x < b < y for a in starts for x in away for b in starts for y in away):
        flags.append("set off more than once")
    for mat, crossings in enumerate(others, 1):
        if crossings and mat not in seen:
            flags.append(f"crossed m{mat} only before starting")
    for a, b in zip(seen, seen[1:]):
        km = kms[b] - kms[a]
        if times[b] <= times[a]:
            flags.append(f"out of order: reached m{b} no later than m{a}")
        elif times[b] - times[a] < km * PACE:
            flags.append(f"too fast: m{a} to m{b}, {float(km):g} km in {elapsed(times[a], times[b])}")

    if start is None:
        status = "no start" if seen else "not seen"
    else:
        status = "no finish" if times[-1] is None else "finished"
    return [elapsed(start, time) for time in times[1:]] + [status, "; ".join(flags)]


def stamp(seconds):
    return datetime(2026, 12, 31, 23, 58) + timedelta(microseconds=int(seconds * 1_000_000))


def write(name, heading, rows, rng):
    with open(name, "w", newline="") as file:
        csv.writer(file).writerows([heading.split()] + (rng.sample(rows, len(rows)) if rng else rows))


def check_race(seed):
    rng = random.Random(seed)
    kms = [0] + sorted(Fraction(n, 4) for n in rng.sample(range(1, 12), rng.randint(1, 4)))
    mats = range(len(kms))
    drift = rng.choice([0, 3])
    checks = [
        [(Fraction(t + rng.randint(-drift, drift)), Fraction(t))
         for t in sorted(rng.sample(range(0, 400, 30), rng.randint(1, 4)))]
        for _ in mats
    ]

    def reading():
        return 5 * rng.randint(0, 80) + Fraction(rng.choice([0, 0, 0, 1, 250_000]), 1_000_000)

    runners = [[[reading() for _ in range(rng.choice([0, 1, 1, 2, 6]))] for _ in mats] for _ in range(40)]
    reads = [[f"m{mat}", f"c{bib}", stamp(time)]
             for bib, runner in enumerate(runners) for mat in mats for time in runner[mat]]
    write("entries", "bib name chip", [[bib, "x", f"c{bib}"] for bib in range(len(runners))], None)
    write("course", "mat km", [[f"m{mat}", float(kms[mat])] for mat in mats], rng)
    write("checks", "mat mat_time true_time",
          [[f"m{mat}", stamp(a), stamp(b)] for mat in mats for a, b in checks[mat]], rng)
    write("a", "mat chip time", reads[::2], rng)
    write("b", "mat chip time", reads[1::2] + reads[::5], rng)

    expected = [
        [str(bib), "x"] + result(kms, [[correct(checks[mat], t) for t in runner[mat]] for mat in mats])
        for bib, runner in enumerate(runners)
    ]
    expected.sort(key=lambda row: (row[-3] == "", row[-3]))

    command = [os.environ["PROGRAM"], "--csv", "--fastest-pace", "1:00"]
    command += "--entries entries --course course --checks checks".split()
    once, again = (subprocess.run(command + logs, capture_output=True, text=True, check=True)
                   for logs in (["a", "b"], ["b", "a", "b"]))
    assert (once.stdout, once.stderr) == (again.stdout, again.stderr), f"seed {seed}"
    for got, wanted in zip(list(csv.reader(once.stdout.splitlines()))[1:], expected, strict=True):
        assert got == wanted, f"seed {seed}: {got} should be {wanted}"


for seed in range(200):
    check_race(seed)
