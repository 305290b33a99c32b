"""Runs the built program on a race, and compares what it prints with the model."""
import csv
import math
import os
import random
import subprocess

import model
from model import MILLIONTH, show_km, stamp


def check_race(make_race, seed, pick_gun=None):
    """`make_race` returns a course, a pace, checks and runners, as model.py describes them."""
    rng = random.Random(seed)
    course, pace, checks, runners = make_race(rng)

    # Neither bibs nor chips follow the order of the entry list, and a chip may be another's bib.
    bibs, chips = (rng.sample(range(1, 120), len(runners)) for _ in range(2))
    write_files(course, checks, runners, bibs, chips, rng)

    true_reads = model.correct_reads(checks, runners)
    gun = pick_gun(rng, true_reads) if pick_gun else None
    results = [model.result(course, pace, model.after_gun(gun, runner)) for runner in true_reads]
    warnings = list(model.warnings(course, checks, gun, true_reads, results))

    options = ["--fastest-pace", f"{pace // 60}:{pace % 60:02}"]
    if gun is not None:
        options += ["--gun", str(stamp(gun))]
    race = f"{make_race.__name__}, seed {seed}"
    compare(race, options, model.rows(course, bibs, results, legs=False), warnings)
    compare(race, options + ["--legs"], model.rows(course, bibs, results, legs=True), warnings)


def choose_gun(rng, true_reads):
    """A gun that's as near as can be to 10 s after some read, often the last one at the start."""
    starts = [time for runner in true_reads for time in runner[0]]
    time = rng.choice([max(starts), rng.choice(starts), rng.choice(sum(sum(true_reads, []), []))])
    return (math.floor((time + 10) / MILLIONTH) + rng.choice([0, 1])) * MILLIONTH


def write_files(course, checks, runners, bibs, chips, rng):
    mats = range(len(checks))
    reads = [[f"m{mat}", chip, stamp(time)]
             for chip, runner in zip(chips, runners) for mat in mats for time in runner[mat]]
    write("entries", "bib name chip", [[bib, f"n{bib}", chip] for bib, chip in zip(bibs, chips)], None)
    write("course", "mat km", [[f"m{mat}", show_km(km)] for mat, km in course], rng)
    write("checks", "mat mat_time true_time",
          [[f"m{mat}", stamp(a), stamp(b)] for mat in mats for a, b in checks[mat]], rng)
    write("a", "mat chip time", reads[::2], rng)
    write("b", "mat chip time", reads[1::2] + reads[::5], rng)


def write(name, heading, rows, rng):
    with open(name, "w", newline="") as file:
        csv.writer(file).writerows([heading.split()] + (rng.sample(rows, len(rows)) if rng else rows))


def run(*arguments):
    files = "--entries entries --course course --checks checks".split()
    done = subprocess.run([os.environ["PROGRAM"], *files, *arguments], capture_output=True, text=True, check=True)
    return done.stdout, done.stderr


def compare(race, options, rows, warnings):
    """Checks the CSV, the warnings and the table, and that the order of the logs doesn't matter."""
    case = f"{race}, {options}"
    as_csv, stderr = run(*options, "--csv", "a", "b")
    assert run(*options, "--csv", "b", "a", "b") == (as_csv, stderr), case
    for got, wanted in zip(csv.reader(as_csv.splitlines()), rows, strict=True):
        assert got == wanted, f"{case}: {got} should be {wanted}"

    assert stderr.splitlines() == [f"reconcile: warning: {warning}" for warning in warnings], f"{case}: {stderr}"

    for line, row in zip(run(*options, "a", "b")[0].splitlines(), rows, strict=True):
        wanted = " ".join([cell or "-" for cell in row[:-1]] + row[-1:])
        assert line.split() == wanted.split(), f"{case}: {line} should be {wanted}"
