#!/usr/bin/env python3
"""Runs the built program on a whole fund's weekly reports, and on the longest possible history.

Its arguments are the number of workers and of weeks."""
import datetime
import os
import random
import subprocess
import sys
from decimal import Decimal
from pathlib import Path

WORKERS, WEEKS = map(int, sys.argv[1:] or [1000, 260])
PLAN = Path(__file__).resolve().parent.parent / "example" / "plan.json"
HEADER = "employer,worker,start,end,hours,received,revision\n"


def summary(rows, as_of):
    """Returns the cells of each worker's line."""
    Path("reports.csv").write_text(HEADER + "".join(rows))
    command = [os.environ["PROGRAM"], PLAN, "reports.csv", "--as-of", str(as_of)]
    output = subprocess.run(command, check=True, stdout=subprocess.PIPE, text=True).stdout
    return [line.split() for line in output.split("\n\n")[0].splitlines()[2:]]


rng = random.Random(1)
late, on_time, totals = [], [], {}
for number in range(WORKERS):
    worker = f"w{number}"
    for week in range(WEEKS):
        start = datetime.date(2020, 1, 6) + datetime.timedelta(weeks=week)
        end = start + datetime.timedelta(days=6)
        for revision in range(rng.choices([1, 2], [20, 1])[0]):
            hours = Decimal(rng.randrange(6000)) / 100
            received = end + datetime.timedelta(days=rng.randrange(200))
            late.append(f"e{number % 50},{worker},{start},{end},{hours},{received},{revision}\n")
        on_time.append(f"e{number % 50},{worker},{start},{end},{hours},{end},\n")
        totals[worker] = totals.get(worker, 0) + hours
rng.shuffle(late)

as_of = end + datetime.timedelta(days=200)
lines = summary(late, as_of)
assert lines == summary(on_time, as_of), "late reports changed the final coverage"
assert len(lines) == WORKERS
for worker, _, *cells in lines:
    reported, spent, saved, forfeited = map(Decimal, cells[:4])
    assert reported == totals[worker] == spent + saved + forfeited, worker

# Every hour of the years 1 to 9999, in periods of 100 days.
every_hour, last_day = [], datetime.date.max.toordinal()
for first in range(1, last_day + 1, 100):
    last = min(first + 99, last_day)
    start, end = map(datetime.date.fromordinal, (first, last))
    every_hour.append(f"acme,ann,{start},{end},{24 * (last - first + 1)},9999-12-31,\n")
[line] = summary(every_hour, "9999-12-31")
assert line[2] == "87649416.00" and line[-3:] == ["0001-04", "to", "10000-02"], line
