#!/usr/bin/env python3
"""Runs $PROGRAM on a million rows under one member id, which should take only seconds."""
import os
import random
import subprocess
from datetime import date

ROWS = 1_000_000
SECONDS = 15
PROGRAM = os.environ["PROGRAM"]
DATES = {day: date.fromordinal(day).isoformat() for day in range(1, ROWS + 2)}


def check(name, spans, counted):
    """Each span is the day numbers of its join date and its end."""
    with open("spans.csv", "w") as export:
        export.write("member,joined,entered,ended\n")
        export.writelines(f"guest,{DATES[joined]},{DATES[joined]},{DATES[ended]}\n" for joined, ended in spans)

    # The limit is on processor time, so that the scripts beside this one don't use it up.
    command = f'ulimit -t {SECONDS}; exec "$0" spans.csv --as-of 9000-12-31 2> err'
    run = subprocess.run(["sh", "-c", command, PROGRAM], stdout=subprocess.PIPE, text=True)
    assert run.returncode >= 0, f"{name}: stopped by signal {-run.returncode}, at most {SECONDS} s in"
    assert run.returncode == 3, name  # Every counted span lasts one day, so there's no fit.
    rejected = len(spans) - counted
    assert run.stdout.startswith(f"Spans as of 9000-12-31: {counted} counted, {rejected} rejected\n"), name
    with open("err") as warnings:
        assert sum(" rejected: " in warning for warning in warnings) == rejected, name


rng = random.Random(1)
first_day = date(2006, 1, 1).toordinal()
days = [first_day + rng.randrange(7300) for _ in range(ROWS)]
check("one-day visits over 20 years", [(day, day + 1) for day in days], counted=7300)

# However many spans are counted, and wherever the next one falls among them.
visits = [(day, day + 1) for day in range(1, ROWS + 1)]
check("earliest first", visits, counted=ROWS)
check("latest first", visits[::-1], counted=ROWS)
check("from the middle out", sorted(visits, key=lambda visit: abs(visit[0] - ROWS // 2)), counted=ROWS)
check("shuffled", rng.sample(visits, ROWS), counted=ROWS)

# However many of them a rejected row clashes with.
half = ROWS // 2
long_spans = [(rng.randint(1, half), ROWS) for _ in range(half)]
check("long spans over many visits", visits[:half] + long_spans, counted=half)
