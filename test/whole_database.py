#!/usr/bin/env python3
"""Fits every zone on this system from 1800 to 2100 in one run, with and without --current. Each
run has to take under a second, and the list and --tz-only have to agree with the reports."""
import concurrent.futures
import os
import re
import resource
import subprocess

from system_zones import table_of, zones_or_skip


# Processor time, unlike the clock's, doesn't count what else the machine is doing.
def seconds_used():
    usage = resource.getrusage(resource.RUSAGE_CHILDREN)
    return usage.ru_utime + usage.ru_stime


def run(tables, *options):
    before = seconds_used()
    command = [os.environ["PROGRAM"], "--today", "2027-01-07", *options]
    done = subprocess.run(command, input=tables, text=True, capture_output=True, check=True)
    seconds = seconds_used() - before
    assert seconds < 1, f"{options} took {seconds:.2f} s"
    return done.stdout, done.stderr


def reports_on(tables, *options):
    stdout, stderr = run(tables, *options)
    assert stderr == "", stderr
    return stdout.split("\n\n")


def reasons_in(report):
    wrong = [f"wrong in {year}" for year in re.findall(r"First disagreement: (\d+)-", report)]
    tie = [f"tie in {year}" for year in re.findall(r"first matters in (\d+)", report)]
    tz = ["no TZ string"] * ("TZ string: none" in report)
    changed = ["changed since 2026"] * bool(re.search(r"left out: \d+ to 2026\n", report))
    return ", ".join(wrong + tie + tz + changed)


def table_from(reports):
    strings = [re.search(r"\nTZ string: (\S+)", report)[1] for report in reports]
    return "".join(f"{zone}\t{string}\n" for zone, string in zip(zones, strings, strict=True))


def warnings_from(reports):
    lines = ""
    for zone, report in zip(zones, reports, strict=True):
        dates = re.findall(r"Stays right .* until (\S+)T", report)
        dates += re.findall(r"Stays right from (\S+): no,", report)
        if reasons := reasons_in(report):
            ending = "".join(f", next wrong on {date}" for date in dates)
            lines += f"clockfit: {zone}: {reasons}{ending}\n"

    return lines


zones = zones_or_skip()
with concurrent.futures.ThreadPoolExecutor(4) as pool:
    tables = "".join(pool.map(lambda zone: table_of(zone, 1800, 2100)[0], zones))

assert tables.count("Z ") > 10_000, "too few changes were found to trust this test"
for options in ([], ["--to", "2027"]):
    reports = reports_on(tables, *options)
    assert len(reports) == len(zones)
    assert run(tables, "--tz-only", *options) == (table_from(reports), warnings_from(reports))

    *reports, checklist = reports_on(tables, "--current", *options)
    printed = run(tables, "--tz-only", "--current", *options)
    assert printed == (table_from(reports), warnings_from(reports))

    reasons = {zone: reasons_in(report) for zone, report in zip(zones, reports, strict=True)}
    listed = [f"  {zone}: {words}\n" for zone, words in reasons.items() if words]
    heading = f"Check by hand: {len(listed)} of {len(zones)} regions\n"
    assert checklist == heading + "".join(listed), checklist
