// Puts what was found about a region into words.
import ./calendar { Day, date_text, instant_text, new_year, seconds_per_day }
import ./current { current_years }
import ./findings { Findings, Outlook, Reason, examine }
import ./offset { offset_text }
import ./posix { TzString }
import ./region { Region, Years }
import ./rule { Rule, is_right }
import ./ties { Tie }
import ./timeline { Disagreement, Period }

const usual_ties_listed = 3

pub data Report {
  region_name: Text,
  text: Text,
  reasons: List<Reason>,
  outlook: Outlook,
  tz: TzString?,
}

pub fn report(
  region: Region,
  outer: Years,
  today: Day,
  lists_all_ties: Bool = false,
  is_current: Bool = false,
) -> Report {
  spec last_year = max(min(calendar.year_at(today), outer.last) - 1, outer.first)

  claim result.region_name == region.name
  claim result.text.contains(tz_line(result.tz))
  claim if fitted_years(region, outer, today, is_current) returns years
      and examine(region, outer, years, today) returns findings {
    result.tz == posix.tz_string(findings.best.rule)
      and result.reasons == findings.reasons()
      and result.outlook == findings.outlook
  }

  // A rule that ships with no look at its report was right last year too, if the outer range has
  // that year. So a year whose rows were forgotten can't pass as a new law.
  claim if result.reasons.is_empty()
      and fitted_years(region, outer, today, is_current) returns years
      and examine(region, outer, years, today) returns findings {
    table_end = new_year(region.years.last + 1)
    is_right(findings.best.rule, region.timeline, new_year(last_year), table_end)
  }

  range = fitted_years(region, outer, today, is_current)
  found = examine(region, outer, range, today)
  proof calendar.years_apart(range.first, last_year)
  tz = posix.tz_string(found.best.rule)
  opening = "{region.name}, {range.first} to {range.last}\n"
    + (if is_current { left_out_line(outer, range) } else { "" })
    + "Rule: {rule_lines(found.best.rule, indent: "  ")}"
  text = opening
    + tz_line(tz)
    + exception_lines(found.best.exceptions)
    + disagreement_line(found.first, region)
    + outlook_line(found, region)
    + tie_lines(found.tied, if lists_all_ties { found.tied.size } else { usual_ties_listed })
    + (if found.is_stale { staleness_warning(range) } else { "" })
    + if found.tipped_since is some(year) { old_years_warning(year) } else { "" }
  prove appears_at(text, tz_line(tz), opening.size)
  Report { region_name: region.name, text, reasons: found.reasons(), outlook: found.outlook, tz }
}

fn fitted_years(region: Region, outer: Years, today: Day, is_current: Bool) -> Years {
  if is_current { current_years(region.timeline, outer, today) } else { outer }
}

fn left_out_line(outer: Years, range: Years) -> Text {
  if range.first == outer.first { return "Earlier years left out: none\n" }
  "Earlier years left out: {outer.first} to {range.first - 1}\n"
}

fn rule_lines(rule: Rule, indent: Str) -> Text {
  match rule {
    :constant(offset) => "{offset_text(offset)} all year\n"
    :seasonal(seasons) => {
      offsets = seasons.offsets
      crossing = if seasons.spans_new_year { ", across New Year" } else { "" }
      "{offset_text(offsets.winter)}, with summer time at {offset_text(offsets.summer)}\n"
        + "{indent}from {seasons.begins.words()}\n"
        + "{indent}until {seasons.ends.words()}{crossing}\n"
    }
  }
}

fn tz_line(tz_string: TzString?) -> Text {
  claim if tz_string is some(tz) {
    result == "TZ string: {tz.text}\n"
      or result == "TZ string: {tz.text} (needs hours past 24, as in RFC 8536)\n"
  } else {
    result.starts_with("TZ string: none,")
  }

  tz = tz_string
    else return "TZ string: none, since C libraries mishandle a change so close to New Year\n"
  caveat = if tz.needs_extension { " (needs hours past 24, as in RFC 8536)" } else { "" }
  "TZ string: {tz.text}{caveat}\n"
}

fn exception_lines(exceptions: [Period]) -> Text {
  if exceptions.is_empty() { return "Exceptions: none\n" }
  var lines = "Exceptions: {exceptions.size}\n"
  for exception in exceptions {
    from = instant_text(exception.span.from)
    until = instant_text(exception.span.until)
    lines.add("  use {offset_text(exception.offset)} from {from} until {until}\n")
  }

  lines
}

fn disagreement_line(disagreement: Disagreement?, region: Region) -> Text {
  first = disagreement
    else return "First disagreement: none through {region.years.last}, where the table ends\n"
  "First disagreement: {instant_text(first.at)}, when the rule gives "
    + "{offset_text(first.predicted)} and the table {offset_text(first.actual)}\n"
}

fn outlook_line(found: Findings, region: Region) -> Text {
  from = found.outlook_from
  answer = match found.outlook {
    :past_the_table(last_year) => "unknown, since the table ends with {last_year}"
    :right_until(at) if at == from => "no, the rule alone is already wrong"
    :right_until(at) => "{duration_words(at - from)}, until {instant_text(at)}"
    :right_to_the_end =>
      "at least {duration_words(region.years.span().until - from)}, to the end of the table"
  }

  "Stays right from {date_text(calendar.day_of(from))}: {answer}\n"
}

// Rounds down, so as never to promise too much.
fn duration_words(seconds: Int) -> Text {
  if seconds < seconds_per_day { return "under a day" }
  (seconds / seconds_per_day).with_noun("day", "days")
}

fn tie_lines(tied: [Tie], most_listed: Size) -> Text {
  soonest = tied.first() else return "Equally good rules: none\n"
  year = calendar.year_of(soonest.differs_at)
  var lines = "Equally good rules: {tied.size}, and the choice first matters in {year}\n"
  for tie in tied.first_items(most_listed) {
    lines.add(
      "  differs at {instant_text(tie.differs_at)}: {rule_lines(tie.rival, indent: "    ")}"
    )
  }

  if tied.size > most_listed {
    lines.add("  and {tied.size - most_listed} more, which --all-ties lists\n")
  }

  lines
}

fn staleness_warning(range: Years) -> Text {
  "Warning: the rule needs an exception in {range.last}, the last year fitted.\n"
    + "  If the law has changed, use --from to leave out the years before that.\n"
}

fn old_years_warning(first_current_year: Int) -> Text {
  "Warning: another rule needs fewer exceptions from {first_current_year} on. --current finds it.\n"
}

pub fn checklist(reports: [Report]) -> Text {
  listed = reports.filter(one => not one.reasons.is_empty())
  var lines = "Check by hand: {listed.size} of {reports.size} regions\n"
  for one in listed { lines.add("  {one.name_and_reasons()}\n") }
  lines
}

fn Report.name_and_reasons(self) -> Text {
  "{@region_name}: {@reasons.map(reason => reason_words(reason)).join(", ")}"
}

fn reason_words(reason: Reason) -> Text {
  match reason {
    :wrong_in(year) => "wrong in {year}"
    :tie_in(year) => "tie in {year}"
    :no_tz_string => "no TZ string"
    :changed_since(year) => "changed since {year}"
    :table_ends_with(year) => "table ends with {year}"
  }
}

pub data NoTzString { region_name: Text }

// Each report has a TZ string, and the output is just their lines, in order.
pub spec fn is_table_of(output: [u8], reports: [Report]) -> Bool {
  (every one in reports { one.tz is not none })
    and output == reports.flat_map(one => {
      if one.tz is some(tz) { "{one.region_name}\t{tz.text}\n".bytes } else { [] }
    })
}

// A line for each region, for a build to read. It's made from the reports so that it can't disagree
// with them.
pub fn tz_table(reports: [Report]) -> Text {
  claim if reports.first_where(one => one.tz is none) is some(first) {
    fails NoTzString { region_name: first.region_name }
  } else {
    succeeds and is_table_of(result.bytes, reports)
  }

  var lines = ""
  for one in reports {
    tz = one.tz else fail NoTzString { region_name: one.region_name }
    lines.add("{one.region_name}\t{tz.text}\n")
  }

  lines
}

// The output is just a line for each report that has a reason, in order.
pub spec fn are_warnings_of(output: [u8], reports: [Report]) -> Bool {
  output
    == reports.flat_map(one => if one.reasons.is_empty() { [] } else { one.tz_warning().bytes })
}

// What standard error says beside the table, which comes without the reports.
pub fn tz_warnings(reports: [Report]) -> Text {
  claim are_warnings_of(result.bytes, reports)

  var lines = ""
  for one in reports {
    if not one.reasons.is_empty() { lines.add(one.tz_warning()) }
  }

  lines
}

fn Report.tz_warning(self) -> Text {
  :right_until(at) = @outlook else return "clockfit: {@name_and_reasons()}\n"
  "clockfit: {@name_and_reasons()}, next wrong on {date_text(calendar.day_of(at))}\n"
}
