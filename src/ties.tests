import ./pattern { MonthDay, Pattern, Switch }
import ./rule { Offsets }
import ./samples { seasonal_rule }

fn summer_until(end: Pattern) -> Rule {
  begins = Switch { pattern: :last(:sunday, 10), time: 0 }
  seasonal_rule(Offsets { winter: 0, summer: 3600 }, begins, Switch { pattern: end, time: 3600 })
}

fn differences(best: Pattern, rivals: [Pattern], year: Int) -> List<Text> {
  ties(summer_until(best), rivals.map(end => summer_until(end)), calendar.start_of_year(year))
    .map(tie => calendar.instant_text(tie.differs_at))
}

const fourth_sunday = Pattern.on_or_after(:sunday, MonthDay { month: 2, day: 22 })

test "the soonest difference comes first" {
  expect differences(
    :last(:sunday, 2),
    [fourth_sunday, :fixed(MonthDay { month: 2, day: 28 })],
    2027,
  ) == ["2028-02-27T00:00:00Z", "2032-02-22T00:00:00Z"]
}

test "finds a difference that's decades away" {
  // February has no fifth Sunday between 2088 and 2128.
  expect differences(:last(:sunday, 2), [fourth_sunday], 2089) == ["2128-02-22T00:00:00Z"]
}

test "looks past the last year that a table can have" {
  expect differences(:last(:sunday, 2), [fourth_sunday], 10_000) == ["10004-02-22T00:00:00Z"]
}
