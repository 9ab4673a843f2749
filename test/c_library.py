#!/usr/bin/env python3
"""Acts as a router for every zone on this system: it follows the report's exceptions, and else
gives the report's TZ string to the C library. Its clock has to be right around every change
in the report's range, with and without --current."""
import os
import re
import subprocess
import time

from system_zones import instant_text, parse_instant, start_of_year, table_of, zones_or_skip

FIRST_YEAR, LAST_YEAR = 1971, 2037
START, END = start_of_year(FIRST_YEAR), start_of_year(LAST_YEAR + 1)


def use_zone(setting):
    os.environ["TZ"] = setting
    time.tzset()


def offset_at(instant):
    return time.localtime(instant).tm_gmtoff


def parse_offset(text):
    size = sum(int(part) * unit for part, unit in zip(text[1:].split(":"), (3600, 60, 1)))
    return -size if text[0] == "-" else size


def check(zone):
    table, changes = table_of(zone, FIRST_YEAR, LAST_YEAR)
    for options in ([], ["--current", "--today", "2027-01-07"]):
        report = subprocess.check_output([os.environ["PROGRAM"], *options], input=table, text=True)
        first_year = int(re.search(r", (\d+) to ", report)[1]) if options else FIRST_YEAR
        follow(report, zone, changes, start_of_year(first_year))

    return len(changes)


def follow(report, zone, changes, range_start):
    use_zone(zone)
    exceptions = [
        (parse_instant(start), parse_instant(end), parse_offset(offset))
        for offset, start, end in re.findall(r"use (\S+) from (\S+) until (\S+)", report)
    ]
    edges = changes + [edge for start, end, _ in exceptions for edge in (start, end)]
    probes = {at + step for at in edges for step in (-1, 0)} | set(range(START, END, 30 * 86400))
    truth = {at: offset_at(at) for at in probes if range_start <= at < END}

    use_zone(re.search(r"TZ string: (\S+)", report)[1])
    for at, wanted in truth.items():
        overrides = [offset for start, end, offset in exceptions if start <= at < end]
        assert overrides == ([] if offset_at(at) == wanted else [wanted]), f"at {at}:\n{report}"

    wrong = [at for at, wanted in truth.items() if offset_at(at) != wanted]
    expected = instant_text(min(wrong)) if wrong else "none"
    assert f"First disagreement: {expected}" in report, report


zones = zones_or_skip()
assert sum(check(zone) for zone in zones) > 10_000, "too few changes were found to trust this test"
