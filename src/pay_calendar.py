"""The Python side of pay_calendar.stet."""
from __future__ import annotations

import calendar
import datetime
import re

from stet import Dates, Division, Verdict


def read_date(text: str) -> datetime.date | None:
    # date.fromisoformat alone would also take forms such as 2026-W05, which isn't one day.
    if not re.fullmatch(r"[0-9]{4}-[0-9]{2}-[0-9]{2}", text):
        return None
    try:
        return datetime.date.fromisoformat(text)
    except ValueError:
        return None


def days_by_month(start: datetime.date, end: datetime.date) -> list[int]:
    days = []
    year, month, first_day = start.year, start.month, start.day
    while (year, month) < (end.year, end.month):
        _, last_day = calendar.monthrange(year, month)
        days.append(last_day - first_day + 1)
        year, month, first_day = year + month // 12, month % 12 + 1, 1
    days.append(end.day - first_day + 1)
    return days


def verdict(dates: Dates, max_days: int) -> Verdict:
    start, end = read_date(dates.start), read_date(dates.end)
    if start is None:
        return Verdict.bad_start
    if end is None:
        return Verdict.bad_end
    if end < start:
        return Verdict.backwards
    if (end - start).days + 1 > max_days:
        return Verdict.too_long
    return Verdict.valid(Division(start, end, days_by_month(start, end)))


def divide(periods: list[Dates], max_days: int) -> list[Verdict]:
    return [verdict(dates, max_days) for dates in periods]
