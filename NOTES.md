# Notes
"The range" is the years in a report's heading, with or without `--current`.

## Rules that must always hold
1. The rule and its exceptions give the table's offset at every second of the range, and no
   exception covers a second at which the rule was already right.
2. No rule that the command searches needs fewer exceptions than the one that it reports.
3. The rule alone is right until the first disagreement that's reported, and wrong at it.
4. If an equally good rule would set the clock differently in a coming year, the report says so.
5. The rule that's printed, in words or as a TZ string, is the rule that was fitted.
6. A table with a mistake in it is refused, and gets no report.
7. A region's current years include this year, begin as early as README.md's steps allow, and never
   need more exceptions than a fit from this year does.
8. A region has a reason to be checked by hand exactly if its report shows one of the five that
   README.md lists. The "Check by hand" list, and the warnings that follow the table of `--tz-only`,
   name exactly those regions. Any other region has a table that hasn't ended, and a rule that alone
   is right from the range's start to that table's end.
9. With `--tz-only`, standard output is empty, or has one line for every region, in input order,
   with exactly the TZ string that its report gives with the same options. Only a write that fails
   or is interrupted can leave part of it, and the exit code is then not 0.

## Other rules

### Reading a table
- Lines end with LF or CR LF. Any other line break within a line is refused, even in a comment,
  where it could hide rows.
- A change at a leap second, 23:59:60 UTC, is taken to be at the midnight that follows.

### Choosing a rule
- One exception is an unbroken stretch of time in which the rule is wrong and the real offset stays
  the same. So a moved change is one, and so is each skipped or extra summer.
- A rule takes part if it's one of the range's offsets, or two offsets with a yearly switch each
  way. Each switch has to match a change in the range exactly, in its instant and both its offsets,
  even where one from a third offset would save exceptions.
- A rule's two switches have to take turns in every year, with both of one year's before either of
  the next year's, and neither can be on February 29.
- Of equally good rules, the one whose last exception ends soonest is reported. Next comes the one
  that's wrong for the fewest seconds, and then the one with the most usual patterns. A constant
  offset is the most usual, then a last weekday, a first to fourth weekday, a fixed date, and a
  weekday on or after any other date. A rule's two switches count equally.
- `--from` and `--to` have to be within every table's years, or no region gets a report.
- Years outside `--from` and `--to` never affect the choice, even to break a tie. A change at
  the range's very first second is inside it, along with the offset that it leaves.

### What's printed
- Summer time is the offset that's further ahead, whatever the local law calls it.
- The first disagreement is counted from the start of the range, so it may be in the past. "Stays
  right" is counted from midnight UTC today, or from the start of the range if that's later.
- "A coming year" is any time from the range's end, or from midnight UTC today if that's later,
  however far off.
- The report warns if the rule needs an exception in the range's last year, since an old law can
  win just by filling more of the range.
- The warning about old years comes after that one. It counts the exceptions that lie wholly or
  partly in the current years, against what `--current` would need with the same options.
- With `--current`, the line under the heading names only the years left out of the outer range,
  and not those that `--from` had left out already.
- With `--current` and several regions, the "Check by hand" list is printed even if it's empty.
- `--tz-only` writes its warnings after the table, and not at all if the table was lost. If they
  can't be written, the exit code is 0.
