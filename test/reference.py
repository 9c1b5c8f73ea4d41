#!/usr/bin/env python3
"""Compares every figure that $PROGRAM prints for a simulated gym with a plain fit.

The plain fit shares no method with the program. It searches the textbook likelihood directly in the
shape and scale, and takes the Hessian by finite differences.
"""
import random
import re
from datetime import date, timedelta
from math import exp, log, sqrt
from statistics import NormalDist

from gyms import all_spans, plan_sections, report

RECORDS_BEGAN = date(2024, 1, 1)
AS_OF = date(2026, 12, 31)
MONTHS = 36
PLANS = {"monthly": (0.55, 250), "annual": (1.7, 800), "student": (1.0, 120)}


def simulate(rng, shape, scale, count):
    """Returns (joined, entered, ended) for members who hadn't left before the records began."""
    spans = []
    while len(spans) < count:
        joined = AS_OF - timedelta(rng.randrange(3000))
        entered = max(joined, RECORDS_BEGAN)
        ended = joined + timedelta(round(rng.weibullvariate(scale, shape)))
        if ended >= entered:
            spans.append((joined, entered, ended if ended <= AS_OF else None))
    return spans


def log_likelihood(spans, shape, scale):
    total = 0
    for joined, entered, ended in spans:
        days = ((ended or AS_OF) - joined).days
        if ended:
            days = days or 0.5
            total += log(shape / scale) + (shape - 1) * log(days / scale)
        total += ((entered - joined).days / scale) ** shape - (days / scale) ** shape
    return total


def maximize(f):
    best, step = (1.0, 365.0), 0.5
    while step > 1e-8:
        factors = (1, exp(-step), exp(step))
        nearby = max(((best[0] * a, best[1] * b) for a in factors for b in factors),
                     key=lambda point: f(*point))
        if nearby == best:
            step /= 2
        best = nearby
    return best


def covariance(f, x, y):
    dx, dy = x * 1e-4, y * 1e-4
    xx = (f(x + dx, y) - 2 * f(x, y) + f(x - dx, y)) / dx**2
    yy = (f(x, y + dy) - 2 * f(x, y) + f(x, y - dy)) / dy**2
    xy = (f(x + dx, y + dy) - f(x + dx, y - dy) - f(x - dx, y + dy) + f(x - dx, y - dy)) / (4 * dx * dy)
    determinant = xx * yy - xy**2
    return -yy / determinant, xy / determinant, -xx / determinant


def expect_rounds_to(printed, exact):
    half_digit = 0.5 * 10 ** -len(printed.split(".")[1])
    assert abs(float(printed) - exact) <= 1.01 * half_digit, f"printed {printed}, expected {exact}"


def check(section, spans):
    def f(shape, scale):
        return log_likelihood(spans, shape, scale)

    shape, scale = maximize(f)
    median = scale * log(2) ** (1 / shape)
    for label, exact in (("Shape", shape), ("Scale", scale), ("Median stay", median)):
        expect_rounds_to(re.search(label + r" +([\d.]+)", section)[1], exact)

    shape_variance, shared, scale_variance = covariance(f, shape, scale)
    z = NormalDist().inv_cdf(0.975)
    rows = re.findall(r"([\d.]+)% +([\d.]+)% +([\d.]+)%", section)
    assert len(rows) == MONTHS, section
    for month, row in enumerate(rows, 1):
        days = (date(2027 + month // 12, 1 + month % 12, 1) - date(2027, 1, 1)).days
        by_shape, by_scale = log(days / scale), -shape / scale
        error = sqrt(by_shape**2 * shape_variance + 2 * by_shape * by_scale * shared
                     + by_scale**2 * scale_variance)
        for printed, margin in zip(row, (0, z * error, -z * error)):
            expect_rounds_to(printed, 100 * exp(-(days / scale) ** shape * exp(margin)))


def main():
    rng = random.Random(1)
    gym = {plan: simulate(rng, *model, count=300) for plan, model in PLANS.items()}
    check(report(gym, AS_OF, MONTHS), all_spans(gym))
    for section, spans in plan_sections(gym, report(gym, AS_OF, MONTHS, "--by-plan")):
        check(section, spans)


main()
