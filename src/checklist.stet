// Writes the "Check by hand" list.
import ./findings { Findings, Reason }

pub fn checklist(regions: [Findings]) -> Text {
  listed = regions.filter_map(found => {
    if found.reasons().is_empty() { none } else { "  {name_and_reasons(found)}\n" }
  })

  "Check by hand: {listed.size} of {regions.size} regions\n{listed.join("")}"
}

pub fn name_and_reasons(found: Findings) -> Text {
  "{found.region_name}: {found.reasons().map(reason => reason_words(reason)).join(", ")}"
}

fn reason_words(reason: Reason) -> Text {
  match reason {
    :wrong_in(year) => "wrong in {year}"
    :tie_in(year) => "tie in {year}"
    :no_tz_string => "no TZ string"
    :changed_after(year) => "changed since {year}"
    :table_ends_with(year) => "table ends with {year}"
  }
}
