# Reviews
The owner has since settled all ten questions below. README.md says what holds today.

## 2027-01-07, of commit 4a56d79
**No bug was found.** Real zones below are from tz database 2025b, run with `--today 2027-01-07`.

### What was tried
- 3,000 tables against a separate model that tries every rule that takes part. Half were slices of
  real zones. Half were invented, with changes of law, a third offset, offsets up to 23:59:59, and
  switches around New Year and the end of February. Each had a random range and date, and about half
  had `--current`. The rule's words, the exceptions, the ties, the first disagreement,
  "Stays right", the current years and both warnings all matched.
- Each of those TZ strings in the C library, around every switch from 2030 to 2106, and against
  `--tz-only`. Cutting a table down to its range never changed the choice of rule.
- Over 100 odd times, offsets, names, years, line ends and options, including the years 0 and 9999,
  leap seconds, a repeated table, joined files and UTF-16. Also a folder, a link, a report as input,
  closed input, and closed or full output. None caused a panic.
- Speed: 599 zones from 1800 to 2500 take 0.6 s, and 20,000 regions take 1 s. 400 years of lunar or
  decreed dates take 0.01 s. 400 random changes among three offsets take 17 s, as README.md warns.

### For the owner to decide
Each of these follows README.md or NOTES.md, but could put a wrong clock in a router. Worst first.

1. **Should `--tz-only` refuse, or warn about, a string that the table shows to be wrong this
   year?** It exits with 0, and standard error is empty. From tables for 2000 to 2027, 36 of 599
   strings are wrong at some time in 2027, such as Africa/Cairo's `<+02>-2`. From tables for 1970 to
   2037, 134 are: America/New_York gets `<-05>5<-04>,M3.2.0,M10.5.5/50`, which ends the summer of
   2027 a week early. With `--current`, none of the first set is wrong, and 2 of the second are:
   Africa/Casablanca and Africa/El_Aaiun get `<+01>-1`, which is an hour off in Ramadan.
2. **Should a table that ended before today be a reason to check a region?** America/Mexico_City
   for 2000 to 2021, with `--current`, gets the summer time that was abolished in 2022. Its report
   says that how long the rule stays right is unknown. But with a second region, the list says
   "Check by hand: 0 of 2 regions", and `--tz-only` gives no sign at all.
3. **Should a summer time that just stops be a reason to check a region?** A table that has lost its
   last rows reads as a change of law. Take Europe/Berlin with `years 2020 2027`, and rows only to
   the end of 2026. `--current` gives "+01:00 all year", with no exception or warning, and leaves it
   off the list. A file that's cut short after 2022's rows gives `<+01>-1` with `--tz-only` alone.
4. **Should the report say when equally good rules differ between today and the range's end?**
   Africa/Casablanca for 2027 to 2028 says "the choice first matters in 2029", though some of its
   equally good rules differ from the chosen one on 2027-01-17. That's right for a router that has
   the exceptions, but a build from `--tz-only` has none.
5. **Should a `#` within a name begin a comment?** `region Site #1` is printed as `Site`, and
   `region C#` as `C`, with exit code 0. So a firmware table can have a name that nobody gave.

## 2027-01-07, of commit 3b0c87d
**No bug was found.** This second review looked where the first didn't, with the same tz database
and, unless another is named, the same date.

### What was tried
- 6,008 tables built from a known law, with every pattern at least twice, and switches at the edges
  of the day. Each got no exception and no tie. 5,827 had a TZ string, and both the C library and
  Go's time package read it as that law, around each switch to 2198 and each New Year to 2055. The
  other 181 all have a switch in the last week of December or on January 1.
- 441 distinct real zones, in every window of 1, 2, 3, 5, 10 and 30 years that begins from 1910 to
  2030, with and without `--current`. That's 640,000 reports, with up to 601 ties, and no panic.
- Real zones' TZ strings against what really follows the table, to 2099, for seven ranges. Each
  that goes wrong had a disagreement, a tie or a warning in its report, but for Gaza and Hebron,
  whose dates first move in 2036, after a table that ends with 2030.
- Input from a terminal, a socket, a FIFO, a slow non-blocking pipe and a file that's partly read.
  Signals while reading and writing, and a limit on the output's size: output that was cut short
  never came with exit code 0. The number of cores and the machine's time zone changed nothing.
- 6,000 tables with bytes changed, added or removed, more odd options, and names with quotes,
  backslashes, invisible characters or 20,000 letters. The 15 given cases pass.
- Speed: seven awkward real zones from the year 1 to 9999 take under 0.1 s each. An invented summer
  time with a third offset for Ramadan takes 3 s for 100 years, and over a minute for 400. README.md
  warns of such tables, and no real zone was slow.

### For the owner to decide
Each of these follows README.md or NOTES.md. Worst first. The first review's five are still open.

1. **Should the tie-break prefer a rule that's wrong nearly all the time?** Africa/Casablanca for
   2000 to 2029, with `--current`, gets `<+00>0`. That's an hour off today, and for 982 of the 1,096
   days fitted. "+01:00 all year" needs just as few exceptions, and is off for 114 days. It loses
   because its last exception ends two days later. `--tz-only` prints `<+00>0`, and exits with 0.
2. **Should `--current` choose a law that isn't in force yet?** Take Europe/Berlin from 2000, with
   summer time announced to end after 2029. If the table ends with 2031, the rule is today's. If
   the same rows are said to run to 2032 or later, it's `<+01>-1`, which is wrong for the next three
   summers. The report shows those exceptions, but `--tz-only` gives no sign.
3. **Should one region with no TZ string stop a build, when an equally good rule has one?** This
   can happen with real tables. With all zones for 2000 to 2029, `--current --tz-only --today
   2028-01-07` prints nothing, and exits with 2. Africa/Casablanca's chosen rule has a switch on or
   after December 27, though most of its 361 equally good rules are nowhere near New Year.
4. **Should a row be refused if its local time is in an offset that the clock has neither before
   nor after it?** That's most likely a slip of the sign. For New York in 2027, the row
   `2027-03-14T02:00:00+05:00 -04:00` is accepted, and gives a rule that begins summer on Saturday
   at 16:00, ten hours early, with no exception or warning.
5. **Should names that look the same count as a repeated region?** `region A` and the same with a
   no-break space after it both get a report, as do `São` with a composed and a combining tilde. A
   name that's only a no-break space is accepted too. So a firmware table can have a name that looks
   right, but that a lookup won't find.
