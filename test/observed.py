#!/usr/bin/env python3
"""Compares the observed tables that $PROGRAM prints for a simulated gym with the rules' own words.

Each span is tried against each month, and the share and the sample size are exact fractions.
"""
import random
import re
from calendar import monthrange
from datetime import date, timedelta
from fractions import Fraction
from math import sqrt
from statistics import NormalDist

from gyms import all_spans, plan_sections, report

RECORDS_BEGAN = date(2024, 1, 31)
AS_OF = date(2026, 11, 30)
MONTHS = 72
# Each plan's number of members, months between renewals, and chance of leaving at one.
PLANS = {"monthly": (600, 1, 0.1), "annual": (600, 12, 0.5), "trial": (40, 1, 0.8), "life": (30, 12, 0)}


def plus_months(day, months):
    year, month = divmod(day.year * 12 + day.month - 1 + months, 12)
    return date(year, month + 1, min(day.day, monthrange(year, month + 1)[1]))


def simulate(rng, count, term, chance):
    """Returns (joined, entered, ended) for members who leave on a renewal day, or a day from one."""
    spans = []
    while len(spans) < count:
        joined = AS_OF - timedelta(rng.randrange(2000))
        entered = max(joined + timedelta(rng.choice((0, 0, 0, -40, 1, 31))), RECORDS_BEGAN)
        terms = next((terms for terms in range(1, 100) if rng.random() < chance), 100)
        ended = plus_months(joined, terms * term) + timedelta(rng.choice((0, 0, -1, 1)))
        if rng.random() < chance / 20:
            ended = joined
        if entered <= min(ended, AS_OF):
            spans.append((joined, entered, ended if ended <= AS_OF else None))
    return spans


def tally(spans, month):
    at_risk = left = 0
    for joined, entered, ended in spans:
        start, finish = plus_months(joined, month - 1), plus_months(joined, month)
        had_ended = ended and ended <= start and not (month == 1 and ended == joined)
        if entered <= start and not had_ended and finish <= AS_OF:
            at_risk += 1
            left += bool(ended and ended <= finish)
    return at_risk, left


def estimate(tallies):
    share = Fraction(1)
    for at_risk, left in tallies:
        share *= 1 - Fraction(left, at_risk)
    if share in (0, 1):
        size = min(at_risk for at_risk, _ in tallies)
    else:
        greenwood = sum(Fraction(left, at_risk * (at_risk - left)) for at_risk, left in tallies)
        size = (1 - share) / (share * greenwood)
    z = NormalDist().inv_cdf(0.975)
    root = z * sqrt(z * z + 4 * size * share * (1 - share))
    return [share] + [(2 * size * share + z * z + side) / (2 * (size + z * z)) for side in (-root, root)]


def check(section, spans):
    """Returns the words that it found in the Check column."""
    fitted, observed = section.split("\n\nRetention observed in the records\n")
    retained = re.findall(r"([\d.]+%) +[\d.]+% +[\d.]+%", fitted) or ["-"] * MONTHS
    rows = [re.split(r"  +", line.strip()) for line in observed.strip().splitlines()[1:]]
    assert len(rows) == len(retained) == MONTHS, section

    tallies = []
    for month, row in enumerate(rows, 1):
        tallies.append(tally(spans, month))
        assert row[:3] == [str(number) for number in (month, *tallies[-1])], (row, tallies[-1])
        assert row[6] == retained[month - 1], row
        if any(at_risk == 0 for at_risk, _ in tallies):
            assert row[3:6] + row[7:] == ["-"] * 4, row
            continue

        share, low, high = (float(cell[:-1]) for cell in row[3:6])
        for printed, exact in zip((share, low, high), estimate(tallies)):
            assert abs(printed - 100 * exact) <= 0.05 + 1e-9, (row, float(exact))
        if row[6] == "-":
            assert row[7] == "-", row
        else:
            projected = float(row[6][:-1])
            assert row[7] == ("too high" if projected > high else "too low" if projected < low else "within")
    return {row[7] for row in rows}


def main():
    rng = random.Random(1)
    gym = {plan: simulate(rng, *model) for plan, model in PLANS.items()}
    seen = check(report(gym, AS_OF, MONTHS, "--observed", "--cohort", "2028-01-31"), all_spans(gym))
    for months in (range(1, 13), (12, 1, 8)):
        options = ("--observed", "--by-plan", "--joined-in", ",".join(map(str, months)))
        # Nobody leaves the life plan, so it has no fit.
        printed = report(gym, AS_OF, MONTHS, *options, exit_code=3)
        for section, spans in plan_sections(gym, printed):
            seen |= check(section, [span for span in spans if span[0].month in months])
    assert seen == {"too high", "too low", "within", "-"}, seen


main()
