import ./invented { Clause, Eras, History, LawfulYears, invented_region, region_of_eras }
import ./model { plain_first_current_year, plain_rule }
import ./region { Region }
import ./samples { made_up, real_region }

fn first_current_year(region: Region, today: Str) -> Int {
  date = time.Date.parse(today) else panic("that's a date")
  years = current_years(region.timeline, region.years, date.day_number())
  expect years.last == region.years.last
  years.first
}

test "the current years begin when the law last changed" {
  (name, first) = each(
    ("Asia/Jerusalem", 2013),
    ("Europe/Berlin", 1996),
    ("America/New_York", 2007),
    ("America/Mexico_City", 2023),
    ("Pacific/Auckland", 2008),
    ("Asia/Tokyo", 1970),
  )
  expect first_current_year(real_region(name, 1970, 2027), "2027-01-07") == first
}

test "a past one-off ends the current years, but one this year or later doesn't" {
  // Chile's summer of 2022 began a week late.
  (today, first) = each(("2020-06-01", 2019), ("2022-12-31", 2019), ("2023-01-01", 2023))
  expect first_current_year(real_region("America/Santiago", 2019, 2027), today) == first
}

test "this year is moved to the nearer end of the outer range" {
  (today, first) = each(("0000-01-01", 2015), ("2014-12-31", 2015), ("9999-12-31", 2023))
  expect first_current_year(real_region("America/Mexico_City", 2015, 2027), today) == first
}

test "a rival with the same exceptions can reach further back than the chosen rule" {
  // In 2027 alone, Israel's change looks like the last Friday of March. It wasn't in 2023.
  region = real_region("Asia/Jerusalem", 2000, 2027)
  chosen = fit(region.timeline, Years { first: 2027, last: 2027 }.span()).rule
  expect kept_since(chosen, region.timeline, 2000, 2027) == 2024
  expect first_current_year(region, "2027-01-07") == 2013
}

test "a rival with just as many exceptions, but other ones, brings no years back" {
  region = made_up("2016 2027", "+05:00", ["2027-02-28T19:00:00Z +06:00"])
  expect first_current_year(region, "2027-01-07") == 2027
}

test "one wrong second at either end of a year leaves that year out" {
  (change, first) = each(
    ("2019-12-31T23:59:59Z", 2020),
    ("2020-01-01T00:00:00Z", 2020),
    ("2020-01-01T00:00:01Z", 2021),
    ("2027-01-01T00:00:00Z", 2027),
    ("2027-01-01T00:00:01Z", 2027),
  )
  expect first_current_year(made_up("2016 2027", "+05:00", ["{change} +06:00"]), "2027-01-07")
    == first
}

test "the current years can reach from the last year that a table can have to the first" {
  expect first_current_year(made_up("0 9999", "+05:00", []), "9999-12-31") == 0
}

fn expect_same_as_model(region: Region, this_year: time.Year) {
  recent = fit(region.timeline, Years { first: this_year, last: region.years.last }.span())
  years = current_years(region.timeline, region.years, calendar.first_of_month(this_year, 6))
  expect years.first == plain_first_current_year(region, this_year, plain_rule(recent.rule))
  expect fit(region.timeline, years.span()).exceptions.size <= recent.exceptions.size
}

test "agrees with the model on untidy real tables" {
  name = each("Africa/Cairo", "Asia/Tehran", "Europe/Moscow", "Pacific/Apia", "America/Santiago")
  expect_same_as_model(real_region(name, 2005, 2023), each(2011, 2014, 2020, 2022, 2023))
}

fn any_year_of(region: Region, choice: u8) -> time.Year {
  region.years.last - Int(choice) % (region.years.last - region.years.first + 1)
}

test "agrees with the model on invented tables" (
  begins: Clause,
  ends: Clause,
  lawful: LawfulYears,
  history: History,
  choice: u8,
) {
  set_time_limit(120s)
  region = invented_region(begins, ends, lawful, history)
  expect_same_as_model(region, any_year_of(region, choice))
}

test "agrees with the model on tables with several laws and offsets" (eras: Eras, choice: u8) {
  set_time_limit(120s)
  region = region_of_eras(eras)
  expect_same_as_model(region, any_year_of(region, choice))
}
