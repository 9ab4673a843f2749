import ./calendar
import ./samples { real_region }

fn fit_real(name: Str, first: Int, last: Int) -> Fit {
  region = real_region(name, first, last)
  fit(region.timeline, region.years.span())
}

fn Fit.summary(self) -> Text {
  rule = match @rule {
    :constant(offset) => "{offset}"
    :seasonal(seasons) => "{seasons.begins.words()} to {seasons.ends.words()}"
  }

  "{rule}; {@exceptions.size} exceptions, {@rivals.size} rivals"
}

test "finds the rules that real laws give" {
  expect fit_real("Europe/Berlin", 1996, 2025).summary()
    == "the last Sunday of March at 02:00 to the last Sunday of October at 03:00; 0 exceptions, 0 rivals"
  expect fit_real("Australia/Lord_Howe", 2008, 2025).summary()
    == "the first Sunday of October at 02:00 to the first Sunday of April at 02:00; 0 exceptions, 0 rivals"
  expect fit_real("Asia/Jerusalem", 2013, 2025).summary()
    == "the first Friday on or after March 23 at 02:00 to the last Sunday of October at 02:00; 0 exceptions, 0 rivals"
  expect fit_real("Asia/Baghdad", 1992, 2007).summary()
    == "April 1 at 03:00 to October 1 at 04:00; 0 exceptions, 0 rivals"
  expect fit_real("Asia/Tokyo", 2000, 2025).summary() == "32400; 0 exceptions, 0 rivals"
}

test "each moved change is one exception" {
  found = fit_real("America/New_York", 2005, 2025)
  expect found.summary()
    == "the second Sunday of March at 02:00 to the first Sunday of November at 02:00; 4 exceptions, 0 rivals"
  expect calendar.instant_text(found.exceptions[0].span.from) == "2005-03-13T07:00:00Z"
  expect calendar.instant_text(found.exceptions[0].span.until) == "2005-04-03T07:00:00Z"
}

test "a constant offset wins once most summers are skipped" {
  found = fit_real("America/Sao_Paulo", 2017, 2025)
  expect found.rule == :constant(-10_800) and found.exceptions.size == 3

  // The table begins in summer, so it has as many winters as summers.
  expect found.rivals == [Rule.constant(-7200)]
}

test "of two equally good rules, the one that has lately been right wins" {
  found = fit_real("America/Caracas", 2010, 2017)
  expect found.rule == :constant(-14_400) and found.rivals == [Rule.constant(-16_200)]
}

test "of two rules that fit equally well, the more usual one wins" {
  found = fit_real("Europe/Berlin", 2024, 2024)
  expect found.summary()
    == "the last Sunday of March at 02:00 to the last Sunday of October at 03:00; 0 exceptions, 63 rivals"
}
