test "a week ends on its Sunday, even across the new year" {
  expect Week.parse("2026-W10")?.last_day == Date.of(2026, 3, 8)
  expect Week.parse("2026-W01")?.last_day == Date.of(2026, 1, 4)
  expect Week.parse("2026-W53")?.last_day == Date.of(2027, 1, 3)
  expect Week.parse("2027-W01")?.last_day == Date.of(2027, 1, 10)
}

// The calendar repeats after 400 years.
test "each week follows the one before, and is printed as it's written" {
  var sunday = Date.of(2000, 1, 2)
  for year in 2000..2400 {
    for number in 0..=54 {
      text = "{year}-W{number.zero_pad(2)}"
      week = Week.parse(text) else continue
      sunday = sunday?.plus_days(7)
      expect week.last_day == sunday and "{week}" == text
    }
  }

  expect sunday == Date.of(2400, 1, 2)
}

test "a week that doesn't exist is refused" {
  expect Week.parse(each("2027-W53", "2026-W00", "2026-W99", "2026-W1", "2026-W100", "2026-03"))
    is none
  expect Week.parse(each("0000-W00", "9999-W53", "+026-W10", "2026-Wé")) is none
}

test "a week has just the dates that ISO 8601 gives its year and number" {
  week = Week.parse(each("0000-W01", "2026-W01", "2026-W10", "2026-W53", "9999-W51"))
    else panic("that's a week")
  for days in -10..10 {
    date = week.last_day.plus_days(days) else continue
    expect week.has(date) == (date.iso_week() == week.last_day.iso_week())
  }
}
