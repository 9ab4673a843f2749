"""Makes tables of this system's time zones, for the scripts in this folder."""
import calendar
import datetime
import os
import re
import shutil
import subprocess
import sys
import time
import zoneinfo

INSTANT_FORMAT = "%Y-%m-%dT%H:%M:%SZ"


def zones_or_skip():
    """Returns every zone's name, or ends the script as skipped if their changes can't be listed."""
    zones = sorted(zoneinfo.available_timezones())
    if not zones or not shutil.which("zdump"):
        with open(os.environ["SKIP_FILE"], "w") as reason:
            reason.write("this needs zdump and the system's time zones")
        sys.exit()

    return zones


def start_of_year(year):
    return calendar.timegm((year, 1, 1, 0, 0, 0))


def parse_instant(text, form=INSTANT_FORMAT):
    return calendar.timegm(time.strptime(text, form))


def instant_text(instant):
    return time.strftime(INSTANT_FORMAT, time.gmtime(instant))


def offset_text(offset):
    return ("-" if offset < 0 else "+") + time.strftime("%H:%M:%S", time.gmtime(abs(offset)))


def table_of(zone, first_year, last_year):
    """Returns the zone's table for those years, and the instants of its changes."""
    start = datetime.datetime.fromtimestamp(start_of_year(first_year), zoneinfo.ZoneInfo(zone))
    offset = int(start.utcoffset().total_seconds())
    table = f"region {zone}\nyears {first_year} {last_year}\noffset {offset_text(offset)}\n"
    changes = []

    # zdump also lists the second before each change, and changes that only rename the offset.
    command = ["zdump", "-V", "-c", f"{first_year},{last_year + 1}", zone]
    dump = subprocess.check_output(command, text=True)
    for date, new_offset in re.findall(r"  (\w{3} .*) UT = .* gmtoff=(-?\d+)", dump):
        if int(new_offset) != offset:
            offset = int(new_offset)
            at = parse_instant(date, "%a %b %d %H:%M:%S %Y")
            table += f"{instant_text(at)} {offset_text(offset)}\n"
            changes.append(at)

    return table, changes
