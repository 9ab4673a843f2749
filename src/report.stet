// Puts what was found about a region into words.
import ./calendar { Day, Instant, date_text, instant_text, seconds_per_day }
import ./offset { offset_text }
import ./posix
import ./region { Region, Years }
import ./rule { Rule }
import ./search { fit }
import ./ties { Tie, ties }
import ./timeline { Disagreement, Period, Span, first_disagreement }

const usual_ties_listed = 3

// The rule is fitted to `range`, and then also tried on any later years that the table has.
pub fn report(region: Region, range: Years, today: Day, lists_all_ties: Bool = false) -> Text {
  span = range.span()
  best = fit(region.timeline, span)
  first = first_disagreement_since(span.from, best.rule, region)
  now = today * seconds_per_day

  // Within the range, the exceptions make every rule agree with the table.
  tied = ties(best.rule, best.rivals, max(now, span.until))

  "{region.name}, {range.first} to {range.last}\n"
    + "Rule: {rule_lines(best.rule, indent: "  ")}"
    + tz_line(best.rule)
    + exception_lines(best.exceptions)
    + disagreement_line(first, region)
    + outlook_line(best.rule, region, max(now, span.from))
    + tie_lines(tied, if lists_all_ties { tied.size } else { usual_ties_listed })
    + staleness_warning(best.exceptions, range)
}

fn first_disagreement_since(from: Instant, rule: Rule, region: Region) -> Disagreement? {
  span = Span { from, until: region.years.span().until }
  first_disagreement(rule.timeline(span), region.timeline, span)
}

fn rule_lines(rule: Rule, indent: Str) -> Text {
  match rule {
    :constant(offset) => "{offset_text(offset)} all year\n"
    :seasonal(seasons) => {
      offsets = seasons.offsets
      crossing = if seasons.spans_new_year { ", across New Year" } else { "" }
      "{offset_text(offsets.winter)}, with summer time at {offset_text(offsets.summer)}\n"
        + "{indent}from {seasons.begins.words()}\n"
        + "{indent}until {seasons.ends.words()}{crossing}\n"
    }
  }
}

fn tz_line(rule: Rule) -> Text {
  tz = posix.tz_string(rule)
    else return "TZ string: none, since C libraries mishandle a change so close to New Year\n"
  caveat = if tz.needs_extension { " (needs hours past 24, as in RFC 8536)" } else { "" }
  "TZ string: {tz.text}{caveat}\n"
}

fn exception_lines(exceptions: [Period]) -> Text {
  if exceptions.is_empty() { return "Exceptions: none\n" }
  var lines = "Exceptions: {exceptions.size}\n"
  for exception in exceptions {
    from = instant_text(exception.span.from)
    until = instant_text(exception.span.until)
    lines.add("  use {offset_text(exception.offset)} from {from} until {until}\n")
  }

  lines
}

fn disagreement_line(disagreement: Disagreement?, region: Region) -> Text {
  first = disagreement
    else return "First disagreement: none through {region.years.last}, where the table ends\n"
  "First disagreement: {instant_text(first.at)}, when the rule gives "
    + "{offset_text(first.predicted)} and the table {offset_text(first.actual)}\n"
}

// Says how long the rule stays right without its exceptions, from the midnight `from`.
fn outlook_line(rule: Rule, region: Region, from: Instant) -> Text {
  label = "Stays right from {date_text(calendar.day_of(from))}"
  end = region.years.span().until
  if from >= end {
    return "{label}: unknown, since the table ends with {region.years.last}\n"
  }

  next = first_disagreement_since(from, rule, region)
    else return "{label}: at least {duration_words(end - from)}, to the end of the table\n"
  if next.at == from { return "{label}: no, the rule alone is already wrong\n" }
  "{label}: {duration_words(next.at - from)}, until {instant_text(next.at)}\n"
}

// Rounds down, so as never to promise too much.
fn duration_words(seconds: Int) -> Text {
  if seconds < seconds_per_day { return "under a day" }
  (seconds / seconds_per_day).with_noun("day", "days")
}

fn tie_lines(tied: [Tie], most_listed: Size) -> Text {
  soonest = tied.first() else return "Equally good rules: none\n"
  year = calendar.year_of(soonest.differs_at)
  var lines = "Equally good rules: {tied.size}, and the choice first matters in {year}\n"
  for tie in tied.first_items(most_listed) {
    lines.add(
      "  differs at {instant_text(tie.differs_at)}: {rule_lines(tie.rival, indent: "    ")}"
    )
  }

  if tied.size > most_listed {
    lines.add("  and {tied.size - most_listed} more, which --all-ties lists\n")
  }

  lines
}

// The fewest exceptions can go to an old law that simply fills more of the range than the new one.
fn staleness_warning(exceptions: [Period], range: Years) -> Text {
  last = exceptions.last() else return ""
  if last.span.until <= calendar.start_of_year(range.last) { return "" }
  "Warning: the rule needs an exception in {range.last}, the last year fitted.\n"
    + "  If the law has changed, use --from to leave out the years before that.\n"
}
