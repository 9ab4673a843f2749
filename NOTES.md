# Notes

## Open questions about the spec
None. The owner has settled the earlier ones, and their answers are in README.md and below.

## Rules that must always hold
1. The rule and its exceptions give the table's offset at every second of the range.
2. No exception covers a second at which the rule was already right.
3. No rule that the command searches needs fewer exceptions than the one that it reports.
4. The rule alone is right until the first disagreement that's reported, and wrong at it.
5. If an equally good rule would set the clock differently in a coming year, the report says so.
6. The rule that's printed, in words or as a TZ string, is the rule that was fitted.
7. A table with a mistake in it is refused, and gets no report.
8. A region's current years include this year, begin as early as README.md's steps allow, and never
   need more exceptions than a fit from this year does.
9. All that a report promises holds with `--current` too, for the range in its heading.
10. A region has a reason to be checked by hand, and is on that list, exactly if its report shows a
    first disagreement, an equally good rule, no TZ string, current years that begin with this year
    and leave earlier ones out, or a table that has ended.
11. With `--tz-only`, each line's TZ string is exactly the one in that region's report, with the
    same options.
12. With `--tz-only`, standard output has one line for every region, in input order, or is empty.
    Only a write that fails or is interrupted can leave part of it, and the exit code is then not 0.
13. When `--tz-only` prints its table, standard error names exactly the regions that have a reason
    to be checked by hand.
14. A region with no such reason has a table that hasn't ended, and a rule that alone is right from
    the range's start to that table's end.

## Other rules
- One exception is an unbroken stretch of time in which the rule is wrong and the real offset stays
  the same. So a moved change is one, and so is each skipped or extra summer.
- A rule takes part if it's one of the range's offsets, or two offsets with a yearly switch each
  way. Each switch has to match a change in the range exactly, in its instant and both its offsets,
  even where one from a third offset would save exceptions.
- Every exception in the range counts the same, however old. Only `--from`, `--to` and `--current`
  leave years out.
- The table states the range, in whole UTC years, and is taken to list every change in them.
- "A coming year" is any time from the range's end, or from midnight UTC today if that's later,
  however far off.
- A rule's two switches have to take turns in every year, with both of one year's before either of
  the next year's, and neither can be on February 29.
- Summer time is the offset that's further ahead, whatever the local law calls it.
- Of equally good rules, the one whose last exception ends soonest is reported. Next comes the one
  that's wrong for the fewest seconds, and then the one with the most usual patterns. A constant
  offset is the most usual, then a last weekday, a first to fourth weekday, a fixed date, and a
  weekday on or after any other date. A rule's two switches count equally.
- Years outside `--from` and `--to` never affect the choice, even to break a tie. A change at
  the range's very first second is inside it, along with the offset that it leaves.
- `--from` and `--to` have to be within every table's years, or no region gets a report.
- The first disagreement is counted from the start of the range, so it may be in the past. "Stays
  right" is counted from midnight UTC today, or from the start of the range if that's later.
- The report warns if the rule needs an exception in the range's last year, since an old law can
  win just by filling more of the range.
- After that, it warns if more of its exceptions lie wholly or partly in the current years than
  `--current` would need with the same options. Just as many is no cause for a warning.
- With `--current`, the line under the heading names only the years left out of the outer range,
  and not those that `--from` had left out already.
- The "Check by hand" list is printed only with `--current` and several regions, even if it's
  empty, and never with `--tz-only`. It keeps the input's order, and doesn't change the exit code.
- With `--tz-only`, `--all-ties` is accepted, and changes nothing.
- `--tz-only` writes its lines to standard error after the table, and not at all if the table was
  lost. If they can't be written, the exit code is still 0.
- There's no TZ string for a rule whose switch can cross New Year, by UTC or by local time.
- A table is refused for a repeated region, two changes at one instant, a change outside its years,
  a fraction of a second, or a change that leaves the offset as it was.
- Lines end with LF or CR LF. Any other line break within a line is refused, even in a comment,
  where it could hide rows.
- A change at a leap second, 23:59:60 UTC, is taken to be at the midnight that follows.
