#!/usr/bin/env python3
"""Compares the built program with the model, on courses that pass a mat more than once."""
import math
from fractions import Fraction

from harness import check_race, choose_gun
from model import MILLIONTH, correct, gap_at


def lay_out(rng, kms):
    """Puts one of a few mats at each distance, as laps, out and back, or at random."""
    lap = list(range(rng.randint(1, 4)))
    names = rng.choice([
        [lap[at % len(lap)] for at in range(len(kms))],
        [-1] + [lap[at % len(lap)] for at in range(len(kms) - 1)],
        [min(at, len(kms) - 1 - at) for at in range(len(kms))],
        [rng.randrange(5) for _ in kms],
    ])
    numbers = list(dict.fromkeys(names))
    return [(numbers.index(name), km) for name, km in zip(names, kms)], len(numbers)


def crowded_laps(rng):
    """Reads at random on a coarse grid, so that two mats often read a runner at one instant."""
    kms = [0] + sorted(Fraction(n, 4) for n in rng.sample(range(1, 12), rng.randint(1, 8)))
    course, mat_count = lay_out(rng, kms)
    drift = rng.choice([0, 0, 3])
    checks = [[(Fraction(t + rng.randint(-drift, drift)), Fraction(t)) for t in (30, 330)]
              for _ in range(mat_count)]
    step = rng.choice([5, 20])

    def reads():
        count = rng.choice([0, 1, 2, 3, 5, 9])
        return [step * rng.randint(0, 400 // step) + rng.choice([0, 0, 0, MILLIONTH]) for _ in range(count)]

    return course, rng.choice([20, 60, 80]), checks, [[reads() for _ in checks] for _ in range(30)]


def road_laps(rng):
    """Runners who follow the course, mill about for up to a gap, are missed, and stop early."""
    step = rng.choice([Fraction(1, 10), MILLIONTH])
    kms = [0] + sorted(n * step for n in rng.sample(range(1, int(20 / step)), rng.randint(1, 12)))
    course, mat_count = lay_out(rng, kms)
    pace = rng.choice([59, 150, rng.randint(1, 900)])
    duration = 60 * pace
    checks = [[(Fraction(t + rng.choice([0, rng.randint(-9, 9)])), Fraction(t)) for t in (-60, duration)]
              for _ in range(mat_count)]
    gaps = [gap_at(course, pace, mat) for mat in range(mat_count)]

    def shown(mat, true):
        return round(correct([(b, a) for a, b in checks[mat]], true) / MILLIONTH) * MILLIONTH

    def runner():
        reads, true = [[] for _ in checks], rng.randint(0, 60)
        mess = rng.choice([0, 0.1, 0.4])
        for point, (mat, km) in enumerate(course):
            if point > 0:
                least = (km - kms[point - 1]) * pace
                slower = math.ceil(least * rng.uniform(1, 3))
                too_fast = [least - MILLIONTH, least / 2]
                true += rng.choice(too_fast if rng.random() < mess else [least, slower, slower])
            times = [] if rng.random() < mess else [true]
            while times and rng.random() < 2 * mess:
                gap = rng.choice([1, 10 - MILLIONTH, 10, gaps[mat] / 2, gaps[mat] - MILLIONTH, gaps[mat]])
                times.append(times[-1] + (gap if point > 0 else -gap))
            if rng.random() < mess / 4:
                times.append(rng.randint(-600, duration))
            reads[mat] += [shown(mat, time) for time in times]
            if rng.random() < mess / 4:
                break
        return reads

    return course, pace, checks, [runner() for _ in range(20)]


def cool_downs(rng):
    """Runners who go over the course up to four times from a start that's listed once: as a race, too
    fast, or only in part. They often cross the start again within a microsecond of a finish."""
    kms = [0] + sorted(Fraction(n, 4) for n in rng.sample(range(1, 12), rng.randint(1, 5)))
    after_start, mat_count = lay_out(rng, kms[1:])
    course = [(0, kms[0])] + [(mat + 1, km) for mat, km in after_start]
    checks = [[(Fraction(t), Fraction(t)) for t in (0, 5000)] for _ in range(mat_count + 1)]

    def runner():
        reads, true = [[] for _ in checks], 0
        for _ in range(rng.randint(1, 4)):
            mess = rng.choice([0, 0, 0.3, 0.8])
            reads[0] += rng.choice([[true], [true], [true - 3, true]])
            for (_, near), (mat, far) in zip(course, course[1:]):
                least = (far - near) * 60
                true += rng.choice([least - MILLIONTH, 1, -1] if rng.random() < mess else [least, 2 * least])
                if rng.random() >= mess / 2:
                    reads[mat].append(true)
            true += rng.choice([-MILLIONTH, 0, MILLIONTH, 20, 200])
        return reads

    return course, 60, checks, [runner() for _ in range(30)]


def gun_at_zero(_rng, _true_reads):
    return Fraction(0)


for seed in range(180):
    pick_gun = choose_gun if seed % 6 == 0 else gun_at_zero
    check_race(crowded_laps, seed, pick_gun)
    check_race(road_laps, seed, pick_gun)

for seed in range(60):
    check_race(cool_downs, seed, choose_gun if seed % 6 == 0 else None)
