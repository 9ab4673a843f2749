#!/usr/bin/env python3
"""Fits tables that span all the years from 1 to 9999."""
import datetime
import os
import random
import subprocess


def last_sunday(year, month):
    day = datetime.date(year, month, 31)
    return day - datetime.timedelta(day.isoweekday() % 7)


def any_day(year, month):
    return datetime.date(year, month, random.randint(1, 31))


def report_on(choose_day, *options):
    rows = ["region Long", "years 1 9999", "offset +01:00"]
    for year in range(1, 10_000):
        rows.append(f"{choose_day(year, 3)}T01:00:00Z +02:00")
        rows.append(f"{choose_day(year, 10)}T01:00:00Z +01:00")

    table = "\n".join(rows)
    command = [os.environ["PROGRAM"], *options]
    return subprocess.check_output(command, input=table, text=True, timeout=60)


random.seed(1)
lawful = report_on(last_sunday)
assert "TZ string: <+01>-1<+02>,M3.5.0,M10.5.0/3\nExceptions: none\n" in lawful, lawful
assert report_on(last_sunday, "--tz-only") == "Long\t<+01>-1<+02>,M3.5.0,M10.5.0/3\n"

# With no pattern, a seasonal rule needs nearly two exceptions a year, and a constant one needs one.
lawless = report_on(any_day)
assert "Rule: +01:00 all year\n" in lawless and "Exceptions: 9999\n" in lawless, lawless[:500]

# Dozens of rules fit the last year alone, and the law is followed back from there to the first.
current = report_on(last_sunday, "--current", "--today", "9999-01-01")
assert current.startswith("Long, 1 to 9999\nEarlier years left out: none\n"), current
assert "TZ string: <+01>-1<+02>,M3.5.0,M10.5.0/3\nExceptions: none\n" in current, current

current = report_on(any_day, "--current", "--today", "2027-01-07")
assert current.startswith("Long, 2027 to 9999\nEarlier years left out: 1 to 2026\n"), current[:500]
assert "Exceptions: 7973\n" in current, current[:500]
