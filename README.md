# clockfit

A home router has room for only one short clock rule for each region, yet its nightly schedules have
to follow local time. clockfit finds that rule. You give it a table of a region's past and announced
clock changes, and it prints the yearly daylight saving rule that needs the fewest exceptions. It
also prints those exceptions, says how long the rule stays right without them, and tells you if an
equally good rule would differ in a coming year.

## A first run
The input is a table like this for each region:

```
region Europe/Berlin
years 2024 2024                   # The table lists every change in these whole years, by UTC.
offset +01:00                     # The offset as the first year begins.
2024-03-31T01:00:00Z +02:00       # When the clock changed, and its new offset.
2024-10-27T03:00:00+02:00 +01:00  # A time may be local, and rows may be in any order.
```

Build the program in this folder:

    stet build -o tmp/clockfit

Then give it a file of tables. With no file, or with `-`, it reads standard input. The examples here
use `--today` so that they print the same on any day, and you can leave it out.

```console
$ tmp/clockfit --today 2027-01-07 examples/santiago.txt
America/Santiago, 2019 to 2027
Rule: -04:00, with summer time at -03:00
  from the first Sunday on or after September 2 at 00:00
  until the first Sunday of April at 00:00, across New Year
TZ string: <-04>4<-03>,M9.1.6/24,M4.1.0/0
Exceptions: 1
  use -04:00 from 2022-09-04T04:00:00Z until 2022-09-11T04:00:00Z
First disagreement: 2022-09-04T04:00:00Z, when the rule gives -03:00 and the table -04:00
Stays right from 2027-01-07: at least 359 days, to the end of the table
Equally good rules: 5, and the choice first matters in 2028
  differs at 2028-09-03T04:00:00Z: -04:00, with summer time at -03:00
    from the first Sunday on or after September 5 at 00:00
    until the first Sunday of April at 00:00, across New Year
  differs at 2028-09-03T04:00:00Z: -04:00, with summer time at -03:00
    from the first Sunday on or after September 5 at 00:00
    until the first Sunday on or after April 2 at 00:00, across New Year
  differs at 2029-04-01T03:00:00Z: -04:00, with summer time at -03:00
    from the first Sunday on or after September 2 at 00:00
    until the first Sunday on or after April 2 at 00:00, across New Year
  and 2 more, which --all-ties lists
```

Here is how to read that report:
- The heading names the region and the *range*, which is the years that were fitted.
- A rule is a constant offset, or two offsets with a switch each way. A switch is on a fixed date,
  on a month's last Sunday (or other weekday), or on the first such weekday on or after a date. Its
  time is what the local clock shows as it's about to change.
- The TZ string is the same rule in the POSIX form that most routers store. A rule has none if a
  switch can cross New Year, by UTC or by local time.
- A router uses an exception's offset from its "from" up to, but not including, its "until", and
  follows the rule at all other times.
- "First disagreement" and "Stays right" are about the rule alone, without its exceptions.
- An equally good rule needs just as few exceptions. Each comes with the first time after the range,
  and from today on, at which it would set the clock differently.

## A table for a firmware build
A build usually wants today's law for each region, and only its TZ string. `--current` leaves out
the years under earlier laws, and `--tz-only` prints one line for each region in place of a report.

```console
$ tmp/clockfit --current --tz-only --today 2027-01-07 examples/firmware.txt > tmp/zones.tsv
clockfit: Africa/Cairo: tie in 2029
$ cat tmp/zones.tsv
Europe/Berlin	<+01>-1<+02>,M3.5.0,M10.5.0/3
America/Mexico_City	<-06>6
Africa/Cairo	<+02>-2<+03>,M4.5.5/0,M10.5.4/24
Asia/Kolkata	<+0530>-5:30
```

The lines are in input order, and each has a name, one tab, a TZ string and a newline. Standard
output holds nothing else. The name is written as in a report's heading, so it may have spaces, but
never a tab. The string is the one in the report with the same options, without any note about hours
past 24.

The table has no exceptions, so a string in it may not be right all year. When it's printed,
standard error has one warning for each region that has a reason to be
[checked by hand](#regions-to-check-by-hand), in input order, and nothing else. Above, an equally
good rule for Cairo would differ in 2029. To see the details, run the command without `--tz-only`.

If any region's rule has no TZ string, the exit code is 2, and nothing is printed on standard
output. A mistake in a table, or a wrong option, is reported ahead of this. Standard error names the
first such region:

    clockfit: Somewhere: its rule has no TZ string

A build should use the output only if the exit code is 0, since a write that's cut short, as by a
full disk, can leave part of it.

## Options and exit codes
| Option | Meaning |
|-|-|
| `--from YEAR`, `--to YEAR` | Fit only these years. The table's later years still show how long the rule stays right. |
| `--current` | Of those years, fit only the ones under each region's law in force, and list the regions to check by hand. |
| `--today DATE` | Take this date as today, both to look ahead and to find the current years. |
| `--all-ties` | In each report, list every equally good rule, and not just the first three. |
| `--tz-only` | In place of each report, print one line with the region's name, a tab and its TZ string. |

| Exit code | Meaning |
|-|-|
| 0 | The reports or the table were printed, even if some regions need checking by hand. |
| 1 | A table has a mistake in it. |
| 2 | An option is wrong, the file can't be read, or `--tz-only` found a rule with no TZ string. |
| 3 | The output was lost. |

## More about the input
A time is written as in RFC 3339, with a `T` and not a space after the date. It has to be in UTC
(`Z` or a zero offset), or in the offset that the clock has just before or just after that change.
Any other is refused as a mistake. An offset may have seconds, as in `-00:44:30`, but a row's time
can't be written in such an offset. A change has to be on a whole second.

A `#` begins a comment, so a name can't hold a `#`. On a region line, the first `#` needs a space or
a tab before it, and a space, a tab or the line's end after it. So `region Site #1` and `region C#`
are refused as mistakes, while `region Site # 1` is read as `Site`.

NOTES.md has the finer rules for reading a table, choosing a rule and printing it.

## Fitting the law in force
Years under an earlier law count as much as recent ones, and can tip the choice to a rule that's a
day off today's law. `--current` leaves those years out. Without it, a report that has more
exceptions in the current years than `--current` would need ends with a warning:

    Warning: another rule needs fewer exceptions from 2013 on. --current finds it.

With `--current`, each region is fitted to its own current years. `--from` and `--to`, or else the
table's years, set the *outer range*.
1. "This year" is today's year, moved to the nearer end of the outer range if it's outside.
2. The years from this year to the outer range's last are fitted. That gives the chosen rule, and
   each equally good rule with the very same exceptions.
3. The current years begin with the earliest year of the outer range from whose start one of those
   rules, alone, is right at every second until this year begins. That may be this year itself. They
   end where the outer range does.

The report is the one that `--from` with that first year would give, with one more line under its
heading, such as `Earlier years left out: 2000 to 2012` or `Earlier years left out: none`.

## Regions to check by hand
There are five reasons to look at a region's report before you ship its rule. They're always given
in this order:

| Reason | Meaning |
|-|-|
| `wrong in 2027` | The first disagreement is in this UTC year, which may be after `--to`. |
| `tie in 2028` | The choice among equally good rules first matters in this year. |
| `no TZ string` | The chosen rule has none. |
| `changed since 2026` | The current years begin with "this year", and this is the last year left out. The law may be new, or this year's rows may have been forgotten. |
| `table ends with 2021` | The table's last year is over, so "Stays right" is unknown. |

With `--current` and several regions, a list of those that have a reason follows the last report. A
lone region gets no list.

```console
$ tmp/clockfit --current --today 2027-01-07 examples/firmware.txt | tail -n 2
Check by hand: 1 of 4 regions
  Africa/Cairo: tie in 2029
```

`--tz-only` gives the reasons on standard error instead, with or without `--current`, and for a lone
region too. It adds "next wrong on" with the UTC date on which "Stays right" ends, if the table
shows one, or with the date that it counts from if the rule is already wrong.

```console
$ tmp/clockfit --tz-only --today 2027-01-07 examples/firmware.txt > /dev/null
clockfit: America/Mexico_City: wrong in 2023, next wrong on 2027-04-04
clockfit: Africa/Cairo: wrong in 2023, next wrong on 2027-04-29
```

## Limits
- Fixed tie-breaks, which NOTES.md lists, choose among equally good rules, even if the winner is
  wrong for longer or has no TZ string.
- Equally good rules are compared only after the range. Without their exceptions they may also
  differ within it, and the report doesn't say so.
- A table can't tell a new law from a one-off change in its last year.
- Any past one-off ends the current years, which can leave more ties. Chile's late summer of 2022
  leaves Santiago only the years from 2023, though its law dates from 2019.
- Rows that stop before last year can't be told from an abolished summer time, so they may give no
  reason to check the region.
- `--current` may choose an announced law before it's in force.
- Names that only look alike, such as one with a no-break space, are different regions.
- All of the tz database from 1800 to 2100 takes about 0.2 s, with or without `--current`. Tables
  unlike any real one can take far longer: one fit of 400 random changes among three offsets takes
  about 20 s, and more take much longer still. A report can need up to three fits, and `--tz-only`
  needs the same ones.

## What's proved, and what's only tested
What's proved holds for every input, on every run that ends without a panic. The proofs cover what a
report finds, with or without `--current`. Writing those findings out, in words or as a TZ string,
is only tested.

### Reading the tables
These are proved:
- A table's changes are exactly its rows, and no row is dropped or given to another region.
- An accepted table has no repeated region, no two changes at one instant, no change outside its
  years and none that leaves the offset as it was. Each row's time is in UTC, or in the offset just
  before or after its change.
- A region's name never has a tab, an LF or a CR in it.
- If one table is refused, no report is printed.

Splitting the input into lines, dropping comments and reading a table's three heading lines are only
tested. So are refusing a `#` in a name or a fraction of a second, naming the right line in a
refusal, and accepting a correct table. A row's time and offset mean what Stet's standard library
reads them as.

### The rule and its exceptions
These are proved:
- A rule's switches fall where their patterns say in the Gregorian calendar, and take turns in every
  year. The rule changes the clock at those switches and at no other time.
- With its exceptions, the rule gives the table's offset at every second of the range. No exception
  covers a second at which the rule was right, and none is split in two.
- No competing rule needs fewer exceptions. Each offset in the range competes as a constant rule. A
  rule with summer time competes if each of its switches matches a change in the range between its
  two offsets. NOTES.md has the details, and says what counts as one exception.
- The equally good rules are exactly the other competing rules that need as few, and each is found
  once. None of them beats the chosen rule on the tie-breaks in NOTES.md.

Which of two patterns is the more usual is only tested. It's also only tested that years outside the
range don't decide between rules that the tie-breaks leave level.

### How long the rule stays right
These are proved:
- The rule alone is right from the range's start until the first disagreement, and wrong at it. The
  same goes for "Stays right", from the date that it names. If either finds no disagreement, the
  rule is right to the table's end.
- An equally good rule's date is the first instant, after the range and from today on, at which it
  sets the clock differently from the chosen rule. The soonest comes first.
- The warning about the last year fitted is due exactly if the rule alone is wrong at some second of
  that year.

The count of days is only tested.

### The current years, and the regions to check
These are proved:
- The current years include this year, end with the outer range, and begin exactly where step 3 of
  "Fitting the law in force" says. They never need more exceptions than a fit from this year does.
- The warning about old years is due exactly if the rule has more exceptions in the current years
  than a fit of those years alone needs. The year that it names is the first current year.
- A region's reasons to be checked by hand are exactly those of the five that apply, each with the
  right year.
- If a region has no reason, its table hasn't ended, its rule alone is right from the range's start
  to the table's end, and no other is equally good. That rule was also right in the year before
  "this year", if the outer range has that year.

It's only tested that the "Check by hand" list names just the regions that have a reason, in order,
and agrees with their printed reports. It's also only tested that a region's reasons come in order,
and that a report with `--current` never warns about old years.

### What's printed
These are proved:
- A run with `--tz-only` that succeeds has printed just each region's name, a tab, its TZ string and
  a newline, in input order. Each string is made from the chosen rule, and is the one in that
  region's report. If a region has no TZ string, no table is printed.
- After that table, it has sent standard error just one warning for each region that has a reason,
  in input order.

The rest is only tested:
- A TZ string means the same as its rule and has no tab or newline, and just the right rules have
  none. Tests try every pattern as a TZ string. A script plays a router for every real zone, with
  the printed TZ string and exceptions and the system's C library.
- A report's words, including its rule and its warnings, say what was found. Tests read the report
  back, and try every pattern as words.
- `--tz-only` gives the right exit code, message and order of refusals, and the right name, reasons
  and date in each warning. Tests also compare its table and its warnings with the printed reports,
  on invented tables and on every real zone.

### The run as a whole
It's only tested that a run ends, that it doesn't panic, and that the fit uses today's date and the
options that you gave, with or without `--tz-only`. The search and the current years are also
compared with a slow, plain model, on real tables and on invented ones with several laws and
offsets. A script times the whole tz database.

Two things are checked on every run, with a panic in place of a wrong answer. No number overflows,
and each equally good rule does differ from the chosen one within the calendar's 400-year cycle.

## Working on the code
To check a change, run `stet prove --thorough`, and then `stet test --thorough --scripts`.

src/main.stet is the command. It reads the tables with region.stet, and passes each to `examine` in
findings.stet, which has the main claims. That chooses the years with current.stet, and the rule
with search.stet. report.stet, checklist.stet and tz_only.stet then put the findings into words.
Most of the lemmas are in src/proofs/.

A module's tests are beside it. Those in src/main.tests and src/end_to_end/ run the whole command on
a simulated machine, and the scripts in test/ run the built program. The slow model in model.tests
and the reader of reports in reader.tests have to stay apart from the code that they check.
