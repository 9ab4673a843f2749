#!/usr/bin/env python3
"""Acts as a router for every zone on this system: it follows the report's exceptions, and else
gives the report's TZ string to the C library. Its clock has to be right around every change
in the report's range, with and without --current."""
import calendar
import os
import re
import shutil
import subprocess
import sys
import time
import zoneinfo

FIRST_YEAR, LAST_YEAR = 1971, 2037
START, END = (calendar.timegm((year, 1, 1, 0, 0, 0)) for year in (FIRST_YEAR, LAST_YEAR + 1))
FORMAT = "%Y-%m-%dT%H:%M:%SZ"


def use_zone(setting):
    os.environ["TZ"] = setting
    time.tzset()


def offset_at(instant):
    return time.localtime(instant).tm_gmtoff


def offset_text(offset):
    return ("-" if offset < 0 else "+") + time.strftime("%H:%M:%S", time.gmtime(abs(offset)))


def parse_offset(text):
    size = sum(int(part) * unit for part, unit in zip(text[1:].split(":"), (3600, 60, 1)))
    return -size if text[0] == "-" else size


def parse_instant(text, form=FORMAT):
    return calendar.timegm(time.strptime(text, form))


def changes_of(zone):
    command = ["zdump", "-V", "-t", f"{START},{END}", zone]
    dates = re.findall(r"  (\w{3} .*) UT = ", subprocess.check_output(command, text=True))
    instants = [parse_instant(date, "%a %b %d %H:%M:%S %Y") for date in dates]
    return [at for at in instants if START < at < END and offset_at(at - 1) != offset_at(at)]


def check(zone):
    use_zone(zone)
    changes = changes_of(zone)
    table = f"region {zone}\nyears {FIRST_YEAR} {LAST_YEAR}\noffset {offset_text(offset_at(START))}\n"
    for at in changes:
        table += f"{time.strftime(FORMAT, time.gmtime(at))} {offset_text(offset_at(at))}\n"

    for options in ([], ["--current", "--today", "2027-01-07"]):
        report = subprocess.check_output([os.environ["PROGRAM"], *options], input=table, text=True)
        first_year = int(re.search(r", (\d+) to ", report)[1]) if options else FIRST_YEAR
        follow(report, zone, changes, calendar.timegm((first_year, 1, 1, 0, 0, 0)))

    return len(changes)


def follow(report, zone, changes, range_start):
    use_zone(zone)
    exceptions = [
        (parse_instant(start), parse_instant(end), parse_offset(offset))
        for offset, start, end in re.findall(r"use (\S+) from (\S+) until (\S+)", report)
    ]
    edges = changes + [edge for start, end, _ in exceptions for edge in (start, end)]
    probes = {at + step for at in edges for step in (-1, 0)} | set(range(START, END, 30 * 86400))
    truth = {at: offset_at(at) for at in probes if range_start <= at < END}

    use_zone(re.search(r"TZ string: (\S+)", report)[1])
    for at, wanted in truth.items():
        overrides = [offset for start, end, offset in exceptions if start <= at < end]
        assert overrides == ([] if offset_at(at) == wanted else [wanted]), f"at {at}:\n{report}"

    wrong = [at for at, wanted in truth.items() if offset_at(at) != wanted]
    expected = time.strftime(FORMAT, time.gmtime(min(wrong))) if wrong else "none"
    assert f"First disagreement: {expected}" in report, report


zones = sorted(zoneinfo.available_timezones())
if not zones or not shutil.which("zdump"):
    with open(os.environ["SKIP_FILE"], "w") as reason:
        reason.write("this needs zdump and the system's time zones")
    sys.exit()

assert sum(check(zone) for zone in zones) > 10_000, "too few changes were found to trust this test"
