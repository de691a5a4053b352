// The calendar of returns.
import time { Date }

// An ISO week, from Monday to Sunday.
pub type Week { pub readonly last_day: Date }
  claim @last_day.weekday() == 7

// The year and the number in a text such as 2026-W10.
spec fn written_week(text: [u8]) -> (Int, Int)? {
  if text.size != 8 or text[4] != '-' or not (text[5] is 'W' | 'w') { return none }
  year = text[..4].parse_digits(10) else return none
  number = text[6..].parse_digits(10) else return none
  (year, number)
}

// ISO 8601 numbers a year's weeks by its Thursdays. This is the day number of one of them.
spec fn nth_thursday(year: Int, number: Int) -> Int? {
  first_day = Date.of(year, 1, 1) else return none
  last_day = Date.of(year, 12, 31) else return none
  day = time.epoch_day(first_day) + (11 - time.weekday_of(first_day)) % 7 + 7 * (number - 1)
  if number >= 1 and day <= time.epoch_day(last_day) { day } else { none }
}

// Reads a week such as 2026-W10.
pub fn Week.parse(text: Str) -> Week? {
  claim if result is some(week) {
    written_week(text) is some((y, n)) and nth_thursday(y, n) == time.epoch_day(week.last_day) - 3
  }

  // Every week is read, except that the last one of 9999 ends too late to have a date.
  claim if written_week(text) is some((y, n))
      and nth_thursday(y, n) is not none
      and (y, n) != (9999, 52) {
    result is not none
  }

  if text.size != 8 or text[4] != '-' or text[5].lower_ascii() != 'w' { return none }
  year = try Int.of(try text.bytes[..4].parse_digits(10))
  number = try Int.of(try text.bytes[6..].parse_digits(10))
  january_4 = try Date.of(year, 1, 4)  // This is always in week 1.
  last_day = try january_4.plus_days(7 * number - january_4.weekday())
  thursday = try last_day.plus_days(-3)
  if thursday.year == year { Week { last_day } } else { none }
}

// Two returns are for the same week exactly if they give the same year and number.
pub proof fn weeks_are_told_apart(a: Str, b: Str) {
  claim if Week.parse(a) is some(first) and Week.parse(b) is some(second) {
    (first == second) == (written_week(a) == written_week(b))
  }
}

// The date is one of the seven days that end with the week's Sunday.
pub spec fn Week.spans(self, date: Date) -> Bool {
  0 <= time.epoch_day(@last_day) - time.epoch_day(date) < 7
}

pub fn Week.has(self, date: Date) -> Bool {
  claim result == @spans(date)

  date <= @last_day and date.day_number() + 7 > @last_day.day_number()
}

// This is none beyond the ends of the calendar.
pub fn Week.plus_weeks(self, count: Int) -> Week? {
  claim every other: Week {
    (result == other) == (time.epoch_day(other.last_day) == time.epoch_day(@last_day) + 7 * count)
  }

  Week { last_day: try @last_day.plus_days(7 * count) }
}

pub Week is Shown {
  fn text(self) -> Text {
    (year, number) = @last_day.iso_week()
    "{year.zero_pad(4)}-W{number.zero_pad(2)}"
  }
}
