#!/usr/bin/env python3
"""Compares $PROGRAM with an 80-digit fit, on tiny samples where rounding matters most.

Data with no maximum must get no numbers, and data with one must get the right ones, unless the
likelihood is all but level there. Each sample is one plan of a single export.
"""
import decimal
import os
import random
import re
import subprocess
from collections import Counter
from datetime import date, timedelta
from decimal import Decimal
from functools import cache

decimal.setcontext(decimal.Context(prec=80, Emax=decimal.MAX_EMAX, Emin=decimal.MIN_EMIN))
AS_OF = date(9998, 12, 31)
SMALLEST, LARGEST = Decimal("0.001").ln(), Decimal("1e9").ln()
STEP = Decimal("1e-25")


def draw(rng):
    """Returns (entry day, last day, has left) for a few members, whose days are often adjacent."""
    base = rng.choice([0, 1, 30, 1000, 20_000, 240_000, 3_000_000])
    stays = []
    for _ in range(rng.randint(2, 5)):
        days = [base + rng.randrange(3) if rng.random() < 0.85 else rng.choice([0, 7, 365, 2 * 10**6])
                for _ in range(2)]
        stays.append((min(days), max(days), rng.random() < 0.8))
    return stays


class Sample:
    def __init__(self, stays):
        ends = [Decimal(last or (0.5 if has_left else 0)) for _, last, has_left in stays]
        self.departures = [end.ln() for end, (_, _, has_left) in zip(ends, stays) if has_left]
        self.watched = [(Decimal(entry).ln(), end.ln())
                        for end, (entry, _, _) in zip(ends, stays) if entry < end]

    @cache
    def exposure(self, shape):
        return sum((shape * end).exp() - (shape * entry).exp() for entry, end in self.watched)

    def best_log_scale(self, log_shape):
        return (self.exposure(log_shape.exp()) / len(self.departures)).ln() / log_shape.exp()

    def log_likelihood(self, log_shape, log_scale):
        shape = log_shape.exp()
        return (sum(log_shape - log_scale + (shape - 1) * (day - log_scale) for day in self.departures)
                - self.exposure(shape) / (shape * log_scale).exp())

    def profile(self, log_shape):
        return self.log_likelihood(log_shape, self.best_log_scale(log_shape))

    def is_rising(self, log_shape):
        return self.profile(log_shape + STEP) > self.profile(log_shape)

    def best_log_shape(self):
        low, high = SMALLEST, LARGEST
        if not (self.departures and self.watched and self.is_rising(low) and not self.is_rising(high)):
            return None
        for _ in range(32):
            middle = (low + high) / 2
            low, high = (middle, high) if self.is_rising(middle) else (low, middle)
        return low

    def covariance(self, x, y):
        def f(i, j):
            return self.log_likelihood(x + i * STEP, y + j * STEP) / STEP**2

        xx, yy = f(1, 0) - 2 * f(0, 0) + f(-1, 0), f(0, 1) - 2 * f(0, 0) + f(0, -1)
        xy = (f(1, 1) - f(1, -1) - f(-1, 1) + f(-1, -1)) / 4
        determinant = xx * yy - xy**2
        return -yy / determinant, xy / determinant, -xx / determinant


def check(stays, section):
    """Returns what became of the sample."""
    sample = Sample(stays)
    log_shape = sample.best_log_shape()
    printed_shape = re.search(r"Shape +([\d.]+)", section)
    if log_shape is None:
        assert not printed_shape and "%" not in section, (stays, section)
        return "no maximum"

    log_scale = sample.best_log_scale(log_shape)
    shape_variance, shared, scale_variance = sample.covariance(log_shape, log_scale)
    if not printed_shape:
        assert shape_variance > 1e9, (stays, section)
        return "too flat"

    shape = log_shape.exp()
    assert abs(Decimal(printed_shape[1]) - shape) <= Decimal("0.0005") + shape / 10**6, (stays, section)
    rows = re.findall(r"(\d+) +([\d.]+)% +([\d.]+)% +([\d.]+)%", section)
    assert len(rows) == 3, section
    for days, *percents in rows:
        log_hazard = shape * (Decimal(days).ln() - log_scale)
        error = (log_hazard**2 * shape_variance - 2 * log_hazard * shape * shared
                 + shape**2 * scale_variance).sqrt()
        for printed, z in zip(percents, ("0", "1.959964", "-1.959964")):
            hazard = min(log_hazard + Decimal(z) * error, Decimal(20)).exp()  # e^20 leaves nobody.
            assert abs(Decimal(printed) - 100 * (-hazard).exp()) <= Decimal("0.0505"), (stays, section)
    return "fitted"


def main():
    rng = random.Random(1)
    samples = [draw(rng) for _ in range(600)]
    samples += [[(day, day, True), (day, day + 1, True)] for day in range(1000, 3_000_000, 7001)]
    export = "member,plan,joined,entered,ended\n"
    for plan, stays in enumerate(samples):
        for number, (entry, last, has_left) in enumerate(stays):
            joined = AS_OF - timedelta(last)
            ended = AS_OF if has_left else "active"
            export += f"{plan}-{number},{plan},{joined},{joined + timedelta(entry)},{ended}\n"

    command = [os.environ["PROGRAM"], "-", "--as-of", str(AS_OF), "--months", "3", "--by-plan"]
    run = subprocess.run(command, input=export, text=True, capture_output=True)
    sections = run.stdout.split("\nPlan ")[1:]
    assert run.returncode == 3 and len(sections) == len(samples), run.stderr

    outcomes = Counter(check(stays, section) for stays, section in zip(samples, sections))
    print(outcomes)
    assert run.stderr.count(": no fit: ") == len(samples) - outcomes["fitted"]
    assert outcomes["fitted"] >= 250 and outcomes["no maximum"] >= 600, outcomes


main()
