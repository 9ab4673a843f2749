// Writes the two outputs of --tz-only: the table of TZ strings, and the warnings that follow it.
import ./calendar
import ./checklist { name_and_reasons }
import ./findings { Findings }

pub data NoTzString { region_name: Text }

// Each region has a TZ string, and the output is just their lines, in order.
pub spec fn is_table_of(output: [u8], regions: [Findings]) -> Bool {
  (every found in regions { found.tz is not none })
    and output == regions.flat_map(found => {
      if found.tz is some(tz) { "{found.region_name}\t{tz.text}\n".bytes } else { [] }
    })
}

// A line for each region, for a build to read. A report prints the same findings, so the two can't
// disagree.
pub fn tz_table(regions: [Findings]) -> Text {
  claim if regions.first_where(found => found.tz is none) is some(first) {
    fails NoTzString { region_name: first.region_name }
  } else {
    succeeds and is_table_of(result.bytes, regions)
  }

  var lines = ""
  for found in regions {
    tz = found.tz else fail NoTzString { region_name: found.region_name }
    lines.add("{found.region_name}\t{tz.text}\n")
  }

  lines
}

// The output is just a line for each region that has a reason, in order.
pub spec fn are_warnings_of(output: [u8], regions: [Findings]) -> Bool {
  output == regions.flat_map(found => {
    if found.reasons().is_empty() { [] } else { tz_warning(found).bytes }
  })
}

// What standard error says beside the table, which comes without the reports.
pub fn tz_warnings(regions: [Findings]) -> Text {
  claim are_warnings_of(result.bytes, regions)

  var lines = ""
  for found in regions {
    if not found.reasons().is_empty() { lines.add(tz_warning(found)) }
  }

  lines
}

fn tz_warning(found: Findings) -> Text {
  var line = "clockfit: {name_and_reasons(found)}"
  if found.outlook is :right_until(at) {
    line.add(", next wrong on {calendar.date_text(calendar.day_of(at))}")
  }

  line + "\n"
}
