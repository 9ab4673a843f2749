# clockfit

Infers a short yearly daylight saving rule from a table of real clock changes. It prints the rule
that needs the fewest exceptions, those exceptions, the first disagreement, how long the rule stays
right, and any equally good rules that would differ in a coming year.

    stet build -o tmp/clockfit
    tmp/clockfit --today 2027-01-07 examples/santiago.txt

```
America/Santiago, 2019 to 2027
Rule: -04:00, with summer time at -03:00
  from the first Sunday on or after September 2 at 00:00
  until the first Sunday of April at 00:00, across New Year
TZ string: <-04>4<-03>,M9.1.6/24,M4.1.0/0
Exceptions: 1
  use -04:00 from 2022-09-04T04:00:00Z until 2022-09-11T04:00:00Z
First disagreement: 2022-09-04T04:00:00Z, when the rule gives -03:00 and the table -04:00
Stays right from 2027-01-07: at least 359 days, to the end of the table
Equally good rules: 5, and the choice first matters in 2028
  differs at 2028-09-03T04:00:00Z: -04:00, with summer time at -03:00
    from the first Sunday on or after September 5 at 00:00
    until the first Sunday of April at 00:00, across New Year
  ...
```

A rule is a constant offset, or two offsets with a switch each way. A switch is on a fixed date, on
a month's last Sunday (or other weekday), or on the first such weekday on or after a date. Its time
is what the local clock shows as it's about to change. A router uses an exception's offset from its
"from" up to, but not including, its "until", and follows the rule at all other times. "First
disagreement" and "Stays right" are about the rule alone, without its exceptions.

Fixed tie-breaks, which NOTES.md lists, choose among equally good rules, even if the winner is wrong
for longer or has no TZ string. Equally good rules are compared only after the range, so they may
differ within it without the report saying so.

Years under an earlier law count as much as recent ones, and can tip the choice to a rule that's a
day off today's law. `--current` leaves those years out. Without it, a report that has more
exceptions in the current years than `--current` would need ends with a warning:

    Warning: another rule needs fewer exceptions from 2013 on. --current finds it.

| Option | Meaning |
|-|-|
| `--from YEAR`, `--to YEAR` | Fit only these years. The table's later years still show how long the rule stays right. |
| `--current` | Of those years, fit only the ones under each region's law in force, and list the regions to check by hand. |
| `--today DATE` | Take this date as today, both to look ahead and to find the current years. |
| `--all-ties` | List every equally good rule, and not just the first three. |
| `--tz-only` | In place of each report, print one line with the region's name, a tab and its TZ string. |

It exits with 0 after a report, 1 for a mistake in a table, 2 for a wrong option, a file that
can't be read or a TZ string that `--tz-only` can't give, and 3 if the output was lost.

## Fitting the law in force
With `--current`, each region is fitted to its own current years. `--from` and `--to`, or else the
table's years, set the outer range.
1. "This year" is today's year, moved to the nearer end of the outer range if it's outside.
2. The years from this year to the outer range's last are fitted. That gives the chosen rule, and
   each equally good rule with the very same exceptions.
3. The current years begin with the earliest year of the outer range from whose start one of those
   rules, alone, is right at every second until this year begins. That may be this year itself. They
   end where the outer range does.

The report is the one that `--from` with that first year would give, with one more line under its
heading, such as `Earlier years left out: 2000 to 2012` or `Earlier years left out: none`. If there
are several regions, a list of those that need a look follows the last report:

    Check by hand: 2 of 312 regions
      America/Santiago: tie in 2029
      Somewhere: wrong in 2027, tie in 2028, no TZ string

The list doesn't change the exit code. A region's reasons come in this order:

| Reason | Meaning |
|-|-|
| `wrong in 2027` | The UTC year of the first disagreement, even one after `--to`. |
| `tie in 2028` | The year in which the choice among equally good rules first matters. |
| `no TZ string` | The chosen rule has none. |
| `changed since 2026` | The current years begin with "this year", and this is the last year left out. The law may be new, or this year's rows may have been forgotten. |
| `table ends with 2021` | The table's last year is over, so "Stays right" is unknown. |

**Its limits:** a table can't tell a new law from a one-off change in its last year. And any past
one-off ends the current years, which can leave more ties. Chile's late summer of 2022 leaves
Santiago only the years from 2023, though its law dates from 2019. Rows that stop before last
year can't be told from an abolished summer time, so they may give no reason to check the region.
`--current` may also choose an announced law before it's in force.

## A table for a firmware build
With `--tz-only`, each region gets one line, in input order: its name, one tab and its TZ string.

    Europe/Berlin	<+01>-1<+02>,M3.5.0,M10.5.0/3
    Asia/Kolkata	<+0530>-5:30

The name is written as in a report's heading, so it may have spaces, but never a tab. The string is
the one in the report with the same options, without the note about hours past 24. Every line ends
with a newline, and standard output holds nothing else, even with `--current`.

If any region's rule has no TZ string, nothing is printed on standard output, the exit code is 2,
and standard error names the first such region. A mistake in a table, or a wrong option, comes
before this.

    clockfit: Somewhere: its rule has no TZ string

A build should use the output only if the exit code is 0, since a write that's cut short, as by a
full disk, can leave part of it.

The table has no exceptions, so a string in it may not be right all year. When it's printed,
standard error has one line for each region that has a reason to be checked by hand, in input order,
and nothing else. That holds with or without `--current`, and for a lone region.

    clockfit: Africa/Cairo: wrong in 2000, next wrong on 2027-04-29

The reasons are those of the "Check by hand" list. "Next wrong on" gives the UTC date on which
"Stays right" ends, or the date that it counts from if the rule is already wrong. These lines don't
change the exit code. To see the details, run the same command without `--tz-only`.

## The input
It reads the named file, or else standard input. That holds a table like this for each region:

```
region Europe/Berlin
years 2024 2024                   # The table lists every change in these years, by UTC.
offset +01:00                     # The offset as the first year begins.
2024-03-31T01:00:00Z +02:00       # When the clock changed, and its new offset.
2024-10-27T03:00:00+02:00 +01:00  # A time may be local, and rows may be in any order.
```

A time is written as in RFC 3339, with a `T` and not a space after the date. It has to be in UTC
(`Z` or a zero offset), or in the offset that the clock has just before or just after that change.
Any other is refused as a mistake. An offset may have seconds, as in `-00:44:30`, but not within a
time.

A `#` begins a comment, so a name can't hold a `#`. On a region line, the first `#` needs a space or
a tab before it, and a space, a tab or the line's end after it. So `region Site #1` and `region C#`
are refused as mistakes. Names that only look alike, such as one with a no-break space, are
different regions.

All of the tz database from 1800 to 2100 takes about 0.2 s, with or without `--current`. Tables
unlike any real one can take far longer: one fit of 400 random changes among three offsets takes
about 20 s, and more take much longer still. A report can need up to three fits, and `--tz-only`
takes as long as the reports do.

## What's proved, and what's only tested
The proofs cover what a report finds, with or without `--current`. Writing those findings out, in
words or as a TZ string, is only tested. The main claims are on `examine` in src/findings.stet, and
most of the lemmas are in src/proofs/.

**Proved,** for every run that ends without a panic:
- A table's changes are exactly its rows, and no row is dropped or given to another region. An
  accepted table has no repeated region, no two changes at one instant, no change outside its years
  and none that leaves the offset as it was. Each row's time is in UTC, or in the offset just before
  or after its change. If one table is refused, no report is printed.
- A rule's switches fall where their patterns say in the Gregorian calendar, and take turns in every
  year. The rule changes the clock at those switches and at no other time.
- With its exceptions, the rule gives the table's offset at every second of the range. No exception
  covers a second at which the rule was right, and none is split in two.
- No competing rule needs fewer exceptions. Each offset in the range competes as a constant rule. A
  rule with summer time competes if each of its switches matches a change in the range between its
  two offsets. NOTES.md has the details, and says what counts as one exception.
- The equally good rules are exactly the other competing rules that need as few, and each is found
  once. None of them beats the chosen rule on the tie-breaks in NOTES.md.
- An equally good rule's date is the first instant, after the range and from today on, at which it
  sets the clock differently from the chosen rule. The soonest comes first. Without their
  exceptions, the two rules may also differ within the range, and that isn't reported.
- The rule alone is right from the range's start until the first disagreement, and wrong at it. The
  same goes for "Stays right", from the date that it names. If either finds no disagreement, the
  rule is right to the table's end.
- The warning about the last year fitted is due exactly if the rule alone is wrong at some second of
  that year.
- The current years include this year, end with the outer range, and begin exactly where step 3 of
  "Fitting the law in force" says. They never need more exceptions than a fit from this year does.
- The warning about old years is due exactly if the rule has more exceptions in the current years
  than a fit of those years alone needs. The year that it names is the first current year.
- A region's reasons to be checked by hand are exactly those of the five that apply, each with the
  right year. If it has no reason, its table hasn't ended, its rule alone is right from the range's
  start to the table's end, and no other is equally good. That rule was also right in the year
  before "this year", if the outer range has that year.
- A run with `--tz-only` that succeeds has printed just each region's name, a tab, its TZ string and
  a newline, in input order. Each string is made from the chosen rule, and is the one in that
  region's report. If a region has no TZ string, nothing is printed.
- After that table, it has sent standard error just one warning for each region that has a reason,
  in input order. What a warning says is only tested.
- A name is never printed with a tab, an LF or a CR in it.

**Only tested:**
- That a TZ string means the same as its rule and has no tab or newline, and which rules have none.
  Tests try every pattern as a TZ string. A script plays a router for every real zone, with the
  printed TZ string and exceptions and the system's C library.
- Printing the rest of a report, including the rule's words, the warnings and the count of days.
  Tests read the report back, and try every pattern as words.
- Splitting the input into lines, dropping comments, reading a table's three heading lines, refusing
  a `#` in a name or a fraction of a second, the line that a refusal names, and that a correct table
  is accepted. A row's time and offset mean what Stet's standard library reads them as.
- That the fit uses the options that you gave and today's date, with or without `--tz-only`.
- With `--tz-only`, the exit code, the message, the order of refusals, and each warning's name,
  reasons and date. Tests also compare its table and its warnings with the printed reports, on
  invented tables and on every real zone.
- That the "Check by hand" list names just the regions that have a reason, in order, and agrees with
  their printed reports. The order of a region's reasons. That a report with `--current` never warns
  about old years.
- Which of two patterns is the more usual, and that years outside the range don't decide between
  rules that the tie-breaks leave level.
- That a run ends, and doesn't panic. The search and the current years are also compared with a
  slow, plain model, on real tables and on invented ones with several laws and offsets. A script
  times the whole tz database.

**Checked on every run,** with a panic in place of a wrong answer: that no number overflows, and
that each equally good rule does differ from the chosen one within the calendar's 400-year cycle.
