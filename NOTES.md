# Notes

## Open questions about the spec
- **What counts as one exception?** Here it's an unbroken stretch of time in which the rule is wrong
  and the real offset stays the same. So a moved change is one, and so is each skipped or extra
  summer. One long exception can't cover several skipped summers, or a rule that was abolished
  years ago would keep winning.
- **Which rules take part?** A constant offset, or two offsets with a yearly switch each way. Each
  switch has to match at least one supplied change exactly, so that no date is invented.
- **May a switch match a change that comes from a third offset?** Here it has to match both of the
  change's offsets, so a rule with fewer exceptions can be passed over. Ten years that each go
  through three offsets get 20 exceptions where 10 would do, and America/Indiana/Winamac in 2007
  gets 2 where 1 would. But allowing it would give a yearly summer to a place that only moved its
  clocks twice, such as Asia/Colombo in 1996.
- **Should old years be able to outvote today's law?** Here every exception in the range counts the
  same, as the spec says. So Asia/Jerusalem from 2000 to 2027 gets the Friday on or after March 24,
  though the law has said March 23 since 2013. That's a week late in 2029, and there's no warning,
  since it's right in 2027 and has no tie. `--from 2013` finds the law. The report could also warn
  whenever the latest years alone would choose another rule.
- **Who states the range?** The table does, in whole UTC years, and it's taken to list every change
  in them. The command line can narrow it.
- **What is "a coming year"?** Any time from the range's end, or from midnight UTC today if that's
  later, however far off. The report gives the first date on which the rules differ, and the reader
  judges whether that's soon.

## Rules that must always hold
1. The rule and its exceptions give the table's offset at every second of the range.
2. No exception covers a second at which the rule was already right.
3. No rule that the command searches needs fewer exceptions than the one that it reports.
4. The rule alone is right until the first disagreement that's reported, and wrong at it.
5. If an equally good rule would set the clock differently in a coming year, the report says so.
6. The rule that's printed, in words or as a TZ string, is the rule that was fitted.
7. A table with a mistake in it is refused, and gets no report.

## Other rules
- A rule's two switches have to take turns in every year, with both of one year's before either of
  the next year's, and neither can be on February 29.
- Summer time is the offset that's further ahead, whatever the local law calls it.
- Of equally good rules, the one whose last exception ends soonest is reported. Next comes the one
  that's wrong for the fewest seconds, and then the one with the most usual patterns. A constant
  offset is the most usual, then a last weekday, a first to fourth weekday, a fixed date, and a
  weekday on or after any other date. A rule's two switches count equally.
- Years outside `--from` and `--to` never affect the choice, even to break a tie. A change at
  the range's very first second is inside it, along with the offset that it leaves.
- `--from` and `--to` have to be within every table's years, or no region gets a report.
- The first disagreement is counted from the start of the range, so it may be in the past. "Stays
  right" is counted from midnight UTC today, or from the start of the range if that's later.
- The report warns if the rule needs an exception in the range's last year, since an old law can
  win just by filling more of the range.
- There's no TZ string for a rule whose switch can cross New Year, by UTC or by local time.
- A table is refused for a repeated region, two changes at one instant, a change outside its years,
  a fraction of a second, or a change that leaves the offset as it was.
- Lines end with LF or CR LF. Any other line break within a line is refused, even in a comment,
  where it could hide rows.
- A change at a leap second, 23:59:60 UTC, is taken to be at the midnight that follows.
