#!/usr/bin/env python3
"""Compares the built program with the model, on random road races that pass each mat once.

Ties, exact seconds and paces right at the limit are common. Some races are timed again, with a gun.
"""
import math
from fractions import Fraction

from harness import check_race, choose_gun
from model import MILLIONTH, correct


def road_race(rng):
    """Runners who follow a course of up to 300 km, which takes from minutes to over a week."""
    length = rng.choice([2, 10, 43, 100, 300])
    step = rng.choice([1, Fraction(1, 10_000), MILLIONTH])
    marks = range(1, int(length / step) + 1)
    kms = [0] + sorted(n * step for n in rng.sample(marks, min(len(marks), rng.randint(1, 11))))
    pace = rng.choice([59, 150, rng.randint(1, 900)])
    duration = 3 * length * pace

    def clock():
        offset = rng.choice([0, rng.randint(-10**11, 10**11) * MILLIONTH])
        most = rng.choice([0, 0, 100, 50_000])  # The most that it gains or loses, in millionths.
        checks, true = [], Fraction(rng.randint(-3600, duration // 2))
        for _ in range(rng.randint(1, 5)):
            checks.append((true + offset, true))
            gap = rng.randint(1, duration)
            true += gap
            offset += gap * rng.randint(-most, most) * MILLIONTH
        return checks

    checks = [clock() for _ in kms]

    def shown(mat, true):
        return round(correct([(b, a) for a, b in checks[mat]], true) / MILLIONTH) * MILLIONTH

    def runner():
        true = rng.randint(0, 600) + rng.choice([0, rng.randrange(1_000_000)]) * MILLIONTH
        reads = []
        for mat, km in enumerate(kms):
            if mat > 0:
                least = (km - kms[mat - 1]) * pace
                slower = [math.ceil(least * rng.uniform(1, 4)) for _ in range(5)]
                true += rng.choice(slower + [least, least - MILLIONTH, least + MILLIONTH, least / 2])
            times = [true]
            for _ in range(rng.choice([0, 0, 1, 3, 30])):
                gap = rng.choice([MILLIONTH, 1, 4, 9, 10 - MILLIONTH, 10])
                times.append(times[-1] + (gap if mat > 0 else -gap))
            if rng.random() < 0.15:
                times = []
            if rng.random() < 0.1:
                times.append(rng.randint(-1800, duration))
            reads.append([shown(mat, time) for time in times])
        return reads

    runners = [runner() for _ in range(20)]
    return list(enumerate(kms)), pace, checks, runners + runners[:2]  # The last two tie with the first two.


for pick_gun, seeds in (None, 200), (choose_gun, 50):
    for seed in range(seeds):
        check_race(road_race, seed, pick_gun)
