# Reviews

## 2027-01-07, of commit 4a56d79
**No bug was found.** Real zones below are from tz database 2025b, run with `--today 2027-01-07`.

### What was tried
- 3,000 tables against a separate model that tries every rule that takes part. Half were slices of
  real zones. Half were invented, with changes of law, a third offset, offsets up to 23:59:59, and
  switches around New Year and the end of February. Each had a random range and date, and about half
  had `--current`. The rule's words, the exceptions, the ties, the first disagreement,
  "Stays right", the current years and both warnings all matched.
- Each of those TZ strings in the C library, around every switch from 2030 to 2106, and against
  `--tz-only`. Cutting a table down to its range never changed the choice of rule.
- Over 100 odd times, offsets, names, years, line ends and options, including the years 0 and 9999,
  leap seconds, a repeated table, joined files and UTF-16. Also a folder, a link, a report as input,
  closed input, and closed or full output. None caused a panic.
- Speed: 599 zones from 1800 to 2500 take 0.6 s, and 20,000 regions take 1 s. 400 years of lunar or
  decreed dates take 0.01 s. 400 random changes among three offsets take 17 s, as README.md warns.

### For the owner to decide
Each of these follows README.md or NOTES.md, but could put a wrong clock in a router. Worst first.

1. **Should `--tz-only` refuse, or warn about, a string that the table shows to be wrong this
   year?** It exits with 0, and standard error is empty. From tables for 2000 to 2027, 36 of 599
   strings are wrong at some time in 2027, such as Africa/Cairo's `<+02>-2`. From tables for 1970 to
   2037, 134 are: America/New_York gets `<-05>5<-04>,M3.2.0,M10.5.5/50`, which ends the summer of
   2027 a week early. With `--current`, none of the first set is wrong, and 2 of the second are:
   Africa/Casablanca and Africa/El_Aaiun get `<+01>-1`, which is an hour off in Ramadan.
2. **Should a table that ended before today be a reason to check a region?** America/Mexico_City
   for 2000 to 2021, with `--current`, gets the summer time that was abolished in 2022. Its report
   says that how long the rule stays right is unknown. But with a second region, the list says
   "Check by hand: 0 of 2 regions", and `--tz-only` gives no sign at all.
3. **Should a summer time that just stops be a reason to check a region?** A table that has lost its
   last rows reads as a change of law. Take Europe/Berlin with `years 2020 2027`, and rows only to
   the end of 2026. `--current` gives "+01:00 all year", with no exception or warning, and leaves it
   off the list. A file that's cut short after 2022's rows gives `<+01>-1` with `--tz-only` alone.
4. **Should the report say when equally good rules differ between today and the range's end?**
   Africa/Casablanca for 2027 to 2028 says "the choice first matters in 2029", though some of its
   equally good rules differ from the chosen one on 2027-01-17. That's right for a router that has
   the exceptions, but a build from `--tz-only` has none.
5. **Should a `#` within a name begin a comment?** `region Site #1` is printed as `Site`, and
   `region C#` as `C`, with exit code 0. So a firmware table can have a name that nobody gave.
