// The table that --tz-only prints, its warnings and its refusals.
import server/scenarios { CommandResult, run_command, write_file }
import ../invented { Eras, region_of_eras }
import ../main { expect_refusal, expect_report, with_tool }
import ../reader
import ../region { Region }
import ../samples { real_table, table_text }
import ./tables { japan, kolkata, new_year_table, renamed_berlin }

const berlin_line = "Europe/Berlin\t<+01>-1<+02>,M3.5.0,M10.5.0/3"
const santiago_line = "America/Santiago\t<-04>4<-03>,M9.1.6/24,M4.1.0/0"

test "--tz-only gives one region its name, a tab and its TZ string" with scenarios {
  expect_report("--tz-only", real_table("Europe/Berlin", 2016, 2027), berlin_line, "2027-01-07")
}

test "--tz-only keeps the input's order, and writes a name as a heading does" with scenarios {
  name = each("Lord   Howe Island  # Half an hour of summer time.", "Lord\tHowe \t Island\r")
  lord_howe = real_table("Australia/Lord_Howe", 2016, 2027).replace("Australia/Lord_Howe", name)
  expected = "{berlin_line}\n"
    + "Lord Howe Island\t<+1030>-10:30<+11>-11,M10.1.0,M4.1.0\n"
    + "Asia/Kolkata\t<+0530>-5:30\n"
  with_tool(() => {
    write_file("zones.txt", "{real_table("Europe/Berlin", 2016, 2027)}\n{lord_howe}\n{kolkata}")
    expect run_command("--tz-only --today 2027-01-07 zones.txt")
      == CommandResult { stdout: expected }
  })
}

test "--tz-only with --current has no note about hours, and no list" with scenarios {
  input = real_table("Asia/Jerusalem", 2000, 2027)
    + real_table("America/Mexico_City", 2010, 2027)
    + real_table("America/New_York", 2000, 2027)
  expected = "Asia/Jerusalem\t<+02>-2<+03>,M3.4.4/26,M10.5.0\n"
    + "America/Mexico_City\t<-06>6\n"
    + "America/New_York\t<-05>5<-04>,M3.2.0,M11.1.0"
  expect_report("--current --tz-only", input, expected, "2027-01-07")
}

test "--tz-only fits the years of --from and --to" with scenarios {
  input = real_table("Asia/Tehran", 2015, 2027) + real_table("America/Mexico_City", 2015, 2027)
  expected = "Asia/Tehran\t<+0330>-3:30\nAmerica/Mexico_City\t<-06>6"
  expect_report("--tz-only --from 2023 --to 2026", input, expected, "2027-01-07")
}

test "--tz-only says on standard error when a string will next be wrong" with scenarios {
  input = real_table("Europe/Berlin", 2016, 2027) + real_table("Africa/Cairo", 2000, 2027)
  stderr = "clockfit: Africa/Cairo: wrong in 2000, next wrong on 2027-04-29\n"
  expect_report("--tz-only", input, "{berlin_line}\nAfrica/Cairo\t<+02>-2", "2027-01-07", stderr)
}

test "--tz-only tells of a lone region's tie" with scenarios {
  input = real_table("America/Santiago", 2019, 2027)
  stderr = "clockfit: America/Santiago: tie in 2029\n"
  expect_report("--current --tz-only", input, santiago_line, "2027-01-07", stderr)
}

test "--tz-only gives the date of \"Stays right\" before, during and after an exception"
    with scenarios {
  // Chile's summer of 2022 began a week late, at 04:00 UTC on September 11.
  (today, ending) = each(
    ("1999-01-01", ", next wrong on 2022-09-04"),
    ("2022-09-04", ", next wrong on 2022-09-04"),
    ("2022-09-11", ", next wrong on 2022-09-11"),
    ("2022-09-12", ""),
  )
  input = real_table("America/Santiago", 2019, 2027)
  stderr = "clockfit: America/Santiago: wrong in 2022, tie in 2028{ending}\n"
  expect_report("--tz-only", input, santiago_line, today, stderr)
}

test "--tz-only prints a string that's already wrong, and warns with today's date" with scenarios {
  input = real_table("America/Santiago", 2019, 2027)
  stderr = "clockfit: America/Santiago: wrong in 2022, tie in 2028, next wrong on 2022-09-08\n"
  expect_report("--tz-only", input, santiago_line, "2022-09-08", stderr)
}

test "--tz-only warns of a region by its whole name, however long" with scenarios {
  name = "Cairo \"é\" \\ {"x".repeat(2000)}"
  input = real_table("Africa/Cairo", 2000, 2027).replace("Africa/Cairo", name)
  stderr = "clockfit: {name}: wrong in 2000, next wrong on 2027-04-29\n"
  expect_report("--tz-only", input, "{name}\t<+02>-2", "2027-01-07", stderr)
}

test "--tz-only prints nothing if a rule has no TZ string, and names the first" with scenarios {
  input =
    kolkata + new_year_table("Somewhere", :summer_ends) + new_year_table("Elsewhere", :summer_ends)
  message = "Somewhere: its rule has no TZ string"
  expect_refusal("--tz-only --today 2027-01-07", input, 2, message)
}

test "--tz-only refuses a rule with no TZ string wherever it comes" with scenarios {
  input = each("", japan) + new_year_table("New Year Island", :summer_begins) + each("", kolkata)
  message = "New Year Island: its rule has no TZ string"
  expect_refusal(each("--tz-only", "--tz-only --current"), input, 2, message)
}

test "an equally good rule doesn't stand in for one with no TZ string" with scenarios {
  // The evening of December's last Sunday can be New Year by UTC, but that of its fourth can't.
  input = "region Late\nyears 2027 2027\noffset -05:00\n"
    + "2027-06-06T07:00:00Z -04:00\n2027-12-27T00:00:00Z -05:00\n"
  with_tool(() => {
    output = run_command("--all-ties", input: input).stdout
    expect output.contains("\n    until the fourth Sunday of December at 20:00\n")
  })

  expect_refusal("--tz-only --all-ties", input, 2, "Late: its rule has no TZ string")
}

test "a mistake in a later table comes before a missing TZ string" with scenarios {
  input = new_year_table("Somewhere", :summer_ends)
    + "\nregion Broken\nyears 2020 2027\noffset +01:00\n2024-03-31T01:00:00Z +01:00\n"
  message = "line 32: the clock already has this offset, so a change may be missing"
  expect_refusal("--tz-only --today 2027-01-07", input, 1, message)
}

test "a range that a later table doesn't cover comes before a missing TZ string" with scenarios {
  input = new_year_table("Somewhere", :summer_ends) + kolkata.replace("2016", "2020")
  message = "Asia/Kolkata: --from and --to have to be within the table's years, 2020 to 2027"
  expect_refusal("--tz-only --from 2016 --today 2027-01-07", input, 2, message)
}

// What --tz-only has to do, as a reader would work it out from the printed reports.
fn outcome_due(reports: CommandResult) -> CommandResult {
  if reports.exit_code != 0 { return reports }
  var stdout = "", stderr = ""
  for text in reader.reports_in(reports.stdout) {
    name = reader.heading_shown(text).name
    tz = reader.tz_string_shown(text) else return CommandResult {
      exit_code: 2,
      stderr: "clockfit: {name}: its rule has no TZ string\n",
    }

    stdout.add("{name}\t{tz}\n")
    var concerns = reader.reasons_shown(text)
    if reader.next_wrong_shown(text) is some(date) { concerns.push("next wrong on {date}") }
    if not concerns.is_empty() { stderr.add("clockfit: {name}: {concerns.join(", ")}\n") }
  }

  CommandResult { stdout, stderr }
}

fn expect_table_matches_reports(options: Str, input: Str) {
  with_tool(() => {
    expect run_command("--tz-only {options}", input: input)
      == outcome_due(run_command(options, input: input))
  })
}

test "--tz-only agrees with real regions' reports, whatever the other options" with scenarios {
  input = real_table("Asia/Jerusalem", 2008, 2027)
    + real_table("America/Mexico_City", 2015, 2027)
    + renamed_berlin("Büsingen, am Hochrhein", 2016, 2027)
  options = each("--today 2019-06-01", "--today 2027-01-07 --all-ties")
    + each("", " --current")
    + each("", " --from 2022", " --to 2021", " --from 2010")
  expect_table_matches_reports(options, input)
}

test "--tz-only agrees with the reports on tables with several laws" (
  one: Eras,
  other: Eras,
  years_on: u8,
  is_current: Bool,
) with scenarios {
  set_time_limit(120s)
  input =
    table_text(region_of_eras(one)) + table_text(Region { ..region_of_eras(other), name: "Other" })
  today = "--today {1995 + Int(years_on) % 16}-06-01"
  expect_table_matches_reports(if is_current { "{today} --current" } else { today }, input)
}
