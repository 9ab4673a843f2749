#!/usr/bin/env python3
"""Fits tables that span all the years from 1 to 9999."""
import datetime
import os
import random
import subprocess


def last_sunday(year, month):
    day = datetime.date(year, month, 31)
    return day - datetime.timedelta(day.isoweekday() % 7)


def any_day(year, month):
    return datetime.date(year, month, random.randint(1, 31))


def report_on(choose_day):
    rows = ["region Long", "years 1 9999", "offset +01:00"]
    for year in range(1, 10_000):
        rows.append(f"{choose_day(year, 3)}T01:00:00Z +02:00")
        rows.append(f"{choose_day(year, 10)}T01:00:00Z +01:00")

    table = "\n".join(rows)
    return subprocess.check_output([os.environ["PROGRAM"]], input=table, text=True, timeout=60)


random.seed(1)
lawful = report_on(last_sunday)
assert "TZ string: <+01>-1<+02>,M3.5.0,M10.5.0/3\nExceptions: none\n" in lawful, lawful

# With no pattern, a seasonal rule needs nearly two exceptions a year, and a constant one needs one.
lawless = report_on(any_day)
assert "Rule: +01:00 all year\n" in lawless and "Exceptions: 9999\n" in lawless, lawless[:500]
