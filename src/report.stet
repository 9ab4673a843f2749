// Puts what was found about a region into words.
import ./calendar { date_text, instant_text, seconds_per_day }
import ./current { FittedYears }
import ./findings { Findings }
import ./offset { offset_text }
import ./posix { TzString }
import ./region { Years }
import ./rule { Rule }
import ./ties { Tie }
import ./timeline { Period }

const usual_ties_listed = 3

pub fn report(found: Findings, lists_all_ties: Bool) -> Text {
  claim result.contains(tz_line(found.tz))

  range = found.fitted.range
  opening = "{found.region_name}, {range.first} to {range.last}\n"
    + left_out_line(found.fitted)
    + "Rule: {rule_lines(found.best.rule, indent: "  ")}"
  text = opening
    + tz_line(found.tz)
    + exception_lines(found.best.exceptions)
    + disagreement_line(found)
    + outlook_line(found)
    + tie_lines(found.tied, if lists_all_ties { found.tied.size } else { usual_ties_listed })
    + (if found.errs_in_last_fitted_year { last_fitted_year_warning(range) } else { "" })
    + if found.better_fit_from is some(year) { old_years_warning(year) } else { "" }
  prove appears_at(text, tz_line(found.tz), opening.size)
  text
}

fn left_out_line(fitted: FittedYears) -> Text {
  if fitted.scope == :all_years { return "" }
  if fitted.range == fitted.outer { return "Earlier years left out: none\n" }
  "Earlier years left out: {fitted.outer.first} to {fitted.range.first - 1}\n"
}

fn rule_lines(rule: Rule, indent: Str) -> Text {
  match rule {
    :constant(offset) => "{offset_text(offset)} all year\n"
    :seasonal(seasons) => {
      offsets = seasons.offsets
      crossing = if seasons.spans_new_year { ", across New Year" } else { "" }
      "{offset_text(offsets.winter)}, with summer time at {offset_text(offsets.summer)}\n"
        + "{indent}from {seasons.begins.words()}\n"
        + "{indent}until {seasons.ends.words()}{crossing}\n"
    }
  }
}

fn tz_line(tz_string: TzString?) -> Text {
  claim if tz_string is some(tz) {
    result == "TZ string: {tz.text}\n"
      or result == "TZ string: {tz.text} (needs hours past 24, as in RFC 8536)\n"
  } else {
    result.starts_with("TZ string: none,")
  }

  tz = tz_string
    else return "TZ string: none, since C libraries mishandle a change so close to New Year\n"
  caveat = if tz.needs_extension { " (needs hours past 24, as in RFC 8536)" } else { "" }
  "TZ string: {tz.text}{caveat}\n"
}

fn exception_lines(exceptions: [Period]) -> Text {
  if exceptions.is_empty() { return "Exceptions: none\n" }
  var lines = "Exceptions: {exceptions.size}\n"
  for exception in exceptions {
    from = instant_text(exception.span.from)
    until = instant_text(exception.span.until)
    lines.add("  use {offset_text(exception.offset)} from {from} until {until}\n")
  }

  lines
}

fn disagreement_line(found: Findings) -> Text {
  last_year = found.table_years.last
  first =
    found.first else return "First disagreement: none through {last_year}, where the table ends\n"
  "First disagreement: {instant_text(first.at)}, when the rule gives "
    + "{offset_text(first.predicted)} and the table {offset_text(first.actual)}\n"
}

fn outlook_line(found: Findings) -> Text {
  from = found.outlook_from
  answer = match found.outlook {
    :past_the_table(last_year) => "unknown, since the table ends with {last_year}"
    :right_until(at) if at == from => "no, the rule alone is already wrong"
    :right_until(at) => "{duration_words(at - from)}, until {instant_text(at)}"
    :right_to_the_end =>
      "at least {duration_words(found.table_years.span().until - from)}, to the end of the table"
  }

  "Stays right from {date_text(calendar.day_of(from))}: {answer}\n"
}

// Rounds down, so as never to promise too much.
fn duration_words(seconds: Int) -> Text {
  if seconds < seconds_per_day { return "under a day" }
  (seconds / seconds_per_day).with_noun("day", "days")
}

fn tie_lines(tied: [Tie], most_listed: Size) -> Text {
  soonest = tied.first() else return "Equally good rules: none\n"
  year = calendar.year_of(soonest.differs_at)
  var lines = "Equally good rules: {tied.size}, and the choice first matters in {year}\n"
  for tie in tied.first_items(most_listed) {
    lines.add(
      "  differs at {instant_text(tie.differs_at)}: {rule_lines(tie.rival, indent: "    ")}"
    )
  }

  if tied.size > most_listed {
    lines.add("  and {tied.size - most_listed} more, which --all-ties lists\n")
  }

  lines
}

fn last_fitted_year_warning(range: Years) -> Text {
  "Warning: the rule needs an exception in {range.last}, the last year fitted.\n"
    + "  If the law has changed, use --from to leave out the years before that.\n"
}

fn old_years_warning(first_current_year: Int) -> Text {
  "Warning: another rule needs fewer exceptions from {first_current_year} on. --current finds it.\n"
}
