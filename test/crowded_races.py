#!/usr/bin/env python3
"""Compares the built program with the model, on random crowded races that pass each mat once.

Ties, exact seconds and paces right at the limit are common. Some races are timed again, with a gun.
"""
from fractions import Fraction

from harness import check_race, choose_gun
from model import MILLIONTH


def crowded_race(rng):
    """A few minutes of reads at random on a coarse grid, which come in every possible order."""
    kms = [0] + sorted(Fraction(n, 4) for n in rng.sample(range(1, 12), rng.randint(1, 4)))
    drift = rng.choice([0, 3])
    checks = [
        [(Fraction(t + rng.randint(-drift, drift)), Fraction(t))
         for t in sorted(rng.sample(range(0, 400, 30), rng.randint(1, 4)))]
        for _ in kms
    ]

    def reading():
        return 5 * rng.randint(0, 80) + rng.choice([0, 0, 0, 1, 250_000]) * MILLIONTH

    runners = [[[reading() for _ in range(rng.choice([0, 1, 1, 2, 6]))] for _ in kms] for _ in range(40)]
    return list(enumerate(kms)), 60, checks, runners


for pick_gun, seeds in (None, 200), (choose_gun, 50):
    for seed in range(seeds):
        check_race(crowded_race, seed, pick_gun)
