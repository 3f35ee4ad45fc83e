#!/usr/bin/env python3
"""Runs the built program on a whole fund's reports, payments and refunds, on the longest history
and on mistyped years.

Its arguments are the number of workers and of weeks."""
import datetime
import os
import random
import re
import subprocess
import sys
from decimal import Decimal
from pathlib import Path

WORKERS, WEEKS = map(int, sys.argv[1:] or [1000, 260])
PLAN = Path(__file__).resolve().parent.parent / "example" / "plan.json"
SELF_PAY_PLAN = PLAN.with_name("self_pay_plan.json")
HEADER = "employer,worker,start,end,hours,received,revision\n"


def sections(rows, as_of, plan, *options):
    """Returns the cells of each line of each section."""
    Path("reports.csv").write_text(HEADER + "".join(rows))
    command = [os.environ["PROGRAM"], plan, "reports.csv", "--as-of", str(as_of), *options]
    output = subprocess.run(command, check=True, stdout=subprocess.PIPE, text=True).stdout
    return [[line.split() for line in part.splitlines()[2:]] for part in output.split("\n\n")]


def summary(rows, as_of):
    """Returns the cells of each worker's line."""
    return sections(rows, as_of, PLAN)[0]


def with_payments(rows, as_of, payments):
    """Returns the cells of each worker's line, and of each line under Self-payments."""
    Path("payments.csv").write_text("worker,month,amount,received,excused\n" + "".join(payments))
    lines, _, _, settled, *_ = sections(rows, as_of, SELF_PAY_PLAN, "--payments", "payments.csv")
    return lines, settled


rng = random.Random(1)
late, on_time, totals = [], [], {}
for number in range(WORKERS):
    worker = f"w{number}"
    for week in range(WEEKS):
        start = datetime.date(2020, 1, 6) + datetime.timedelta(weeks=week)
        end = start + datetime.timedelta(days=6)
        for revision in range(rng.choices([1, 2], [20, 1])[0]):
            hours = Decimal(rng.randrange(6000)) / 100
            received = end + datetime.timedelta(days=rng.randrange(200))
            late.append(f"e{number % 50},{worker},{start},{end},{hours},{received},{revision}\n")
        on_time.append(f"e{number % 50},{worker},{start},{end},{hours},{end},\n")
        totals[worker] = totals.get(worker, 0) + hours
rng.shuffle(late)

as_of = end + datetime.timedelta(days=200)
lines = summary(late, as_of)
assert lines == summary(on_time, as_of), "late reports changed the final coverage"
assert len(lines) == WORKERS
for worker, _, *cells in lines:
    reported, spent, saved, forfeited = map(Decimal, cells[:4])
    assert reported == totals[worker] == spent + saved + forfeited, worker

# Every worker pays something for every month, on a day before or after it's due.
payments, paid = [], {}
for worker in totals:
    for number in range(WEEKS // 4):
        month = f"{2020 + number // 12}-{number % 12 + 1:02}"
        paid[worker, month] = Decimal(rng.randrange(1, 60000)) / 100
        day, excused = rng.randrange(1, 15), rng.choice(["", "yes"])
        payments.append(f"{worker},{month},{paid[worker, month]},{month}-{day:02},{excused}\n")
rng.shuffle(payments)

lines, settled = with_payments(late, as_of, payments)
assert (lines, settled) == with_payments(on_time, as_of, payments), "late reports changed a price"
assert [(worker, month) for worker, month, *_ in settled] == sorted(paid)
used_by = dict.fromkeys(totals, 0)
for worker, month, price, *cells in settled:
    total, used, held, refund, sent = map(Decimal, cells)
    assert total == paid[worker, month] == used + held + refund and sent == 0, (worker, month)
    assert used == 0 or str(used) == price, (worker, month)
    used_by[worker] += used
assert any(used_by.values())
for worker, _, *cells in lines:
    reported, spent, bought, saved, forfeited = map(Decimal, cells[:5])
    assert reported == totals[worker] == spent + saved + forfeited, worker
    # Each month's price is rounded up by less than a cent.
    assert 0 <= used_by[worker] - bought * Decimal("9.75") < Decimal(WEEKS // 4) / 100, worker

# The fund sends every refund that it owes. That moves it to Sent, and changes nothing else.
refunds = [f"{row[0]},{row[1]},-{row[6]},{as_of},\n" for row in settled if row[6] != "0.00"]
assert refunds
all_sent = [[*cells, "0.00", refund] for *cells, refund, _ in settled]
assert with_payments(late, as_of, refunds + payments) == (lines, all_sent)

# Every hour of the years 1950 to 9999, in periods of 100 days.
every_hour, last_day = [], datetime.date.max.toordinal()
for first in range(datetime.date(1950, 1, 1).toordinal(), last_day + 1, 100):
    last = min(first + 99, last_day)
    start, end = map(datetime.date.fromordinal, (first, last))
    every_hour.append(f"acme,ann,{start},{end},{24 * (last - first + 1)},9999-12-31,\n")
[line] = summary(every_hour, "9999-12-31")
assert line[2] == "70564848.00" and line[-3:] == ["1950-04", "to", "10000-02"], line

# The same worker pays for every month there is, and needs none of them.
every_month = [f"ann,{n // 12:04}-{n % 12 + 1:02},1,9999-12-31,yes\n" for n in range(120000)]
_, settled = with_payments(every_hour, "9999-12-31", every_month)
assert [cells[2:] for cells in settled] == [["none", "1.00", "0.00", "0.00", "1.00", "0.00"]] * 120000

# One month's money goes back a cent at a time, a day apart, with the last first.
days = [datetime.date(2000, 1, 1) + datetime.timedelta(days=n) for n in reversed(range(120000))]
cents = [f"ann,2000-01,-0.01,{day},\n" for day in days]
_, settled = with_payments(every_hour, "9999-12-31", cents + ["ann,2000-01,1200,2000-01-01,\n"])
assert settled == [["ann", "2000-01", "none", "1200.00", "0.00", "0.00", "0.00", "1200.00"]]


def refused_lines(rows):
    """Returns the line of each problem. The time limit leaves room for a slow machine."""
    Path("reports.csv").write_text(HEADER + "".join(rows))
    Path("plan.json").write_text(PLAN.read_text().replace('"lag_months": 1', '"lag_months": 0'))
    command = [os.environ["PROGRAM"], "plan.json", "reports.csv", "--as-of", "2026-02-15"]
    result = subprocess.run(command, capture_output=True, text=True, timeout=15)
    assert (result.returncode, result.stdout) == (1, "")

    # A test build also logs its own notes there, about slow calls.
    return [*map(int, re.findall(r"^hourbank: reports.csv:(\d+): ", result.stderr, re.M))]


# Two years of reports all end on the last day there is.
endless = [f"acme,ann,{day},9999-12-31,8,9999-12-31,\n" for day in days[-730:]]
assert refused_lines(endless) == [*range(2, 732)]

# Each of 1,000 workers has a report for 0026 that was withdrawn, and ten years of monthly ones.
months = [f"{2016 + n // 12}-{n % 12 + 1:02}" for n in range(121)]
mistyped, monthly = [], []
for worker in (f"acme,w{number}" for number in range(1000)):
    mistyped.append(f"{worker},0026-01-01,0026-01-31,160,2026-02-10,\n")
    mistyped.append(f"{worker},0026-01-01,0026-01-31,0,2026-02-11,1\n")
    for month, following in zip(months, months[1:]):
        monthly.append(f"{worker},{month}-01,{month}-28,160,{following}-10,\n")
assert refused_lines(mistyped + monthly) == [*range(2, 2002)]
