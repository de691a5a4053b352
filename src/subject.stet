// A return's subject says whose it is and for which week: "Survey return: Acme Haulage, 2026-W10".
import time { Date }
import unicode
import ./typed

// An ISO week, from Monday to Sunday.
pub type Week { pub readonly last_day: Date }
  claim @last_day.weekday() == 7

// The year and the number in a text such as 2026-W10.
spec fn written_week(text: [u8]) -> (Int, Int)? {
  if text.size != 8 or text[4] != '-' or not (text[5] is 'W' | 'w') { return none }
  year = text[..4].parse_digits(10) else return none
  number = text[6..].parse_digits(10) else return none
  (year, number)
}

// ISO 8601 numbers a year's weeks by its Thursdays. This is the day number of one of them.
spec fn nth_thursday(year: Int, number: Int) -> Int? {
  first_day = Date.of(year, 1, 1) else return none
  last_day = Date.of(year, 12, 31) else return none
  day = time.epoch_day(first_day) + (11 - time.weekday_of(first_day)) % 7 + 7 * (number - 1)
  if number >= 1 and day <= time.epoch_day(last_day) { day } else { none }
}

// Reads a week such as 2026-W10.
pub fn Week.parse(text: Str) -> Week? {
  claim if result is some(week) {
    written_week(text) is some((y, n)) and nth_thursday(y, n) == time.epoch_day(week.last_day) - 3
  }

  // Every week is read, except that the last one of 9999 ends too late to have a date.
  claim if written_week(text) is some((y, n))
      and nth_thursday(y, n) is not none
      and (y, n) != (9999, 52) {
    result is not none
  }

  if text.size != 8 or text[4] != '-' or text[5].lower_ascii() != 'w' { return none }
  year = try Int.of(try text.bytes[..4].parse_digits(10))
  number = try Int.of(try text.bytes[6..].parse_digits(10))
  january_4 = try Date.of(year, 1, 4)  // This is always in week 1.
  last_day = try january_4.plus_days(7 * number - january_4.weekday())
  thursday = try last_day.plus_days(-3)
  if thursday.year == year { Week { last_day } } else { none }
}

// Two returns are for the same week exactly if they give the same year and number.
pub proof fn weeks_are_told_apart(a: Str, b: Str) {
  claim if Week.parse(a) is some(first) and Week.parse(b) is some(second) {
    (first == second) == (written_week(a) == written_week(b))
  }
}

// The date is one of the seven days that end with the week's Sunday.
pub spec fn Week.spans(self, date: Date) -> Bool {
  0 <= time.epoch_day(@last_day) - time.epoch_day(date) < 7
}

pub fn Week.has(self, date: Date) -> Bool {
  claim result == @spans(date)

  date <= @last_day and date.day_number() + 7 > @last_day.day_number()
}

// This is none beyond the ends of the calendar.
pub fn Week.plus_weeks(self, count: Int) -> Week? {
  claim every other: Week {
    (result == other) == (time.epoch_day(other.last_day) == time.epoch_day(@last_day) + 7 * count)
  }

  Week { last_day: try @last_day.plus_days(7 * count) }
}

pub Week is Shown {
  fn text(self) -> Text {
    (year, number) = @last_day.iso_week()
    "{year.zero_pad(4)}-W{number.zero_pad(2)}"
  }
}

// If a `--same` names the contractor, `contractor` is the name on its right, and `written_as` is
// the message's own spelling.
pub data Subject { contractor: Text, week: Week, written_as: Text? = none }

pub fn Subject.own_spelling(self) -> Text { @written_as else @contractor }

// Names with the same key are the same contractor's. It ignores case, whether an accent is a
// character of its own, a space beside a comma, the curl of a quote and the length of a dash.
pub fn name_key(name: Str) -> Text {
  claim if not name.has(',') { result == unicode.name_key(with_plain_marks(name)) }

  unicode.name_key(with_plain_marks(name.replace(" ,", ",").replace(", ", ",")))
}

// Mail programs change these marks as people type.
fn with_plain_marks(name: Str) -> Text {
  var plain = ""
  for c in name.chars {
    plain.push_char(match c {
      '‘' | '’' => '\''
      '“' | '”' => '"'
      '–' | '—' => '-'
      else => c
    })
  }

  plain
}

pub fn Subject.contractor_key(self) -> Text { name_key(@contractor) }

const marker = "survey return:"
const name_padding = ascii_set(" ,")

// What may come straight after a week. Anything else may be part of it, as in 2026-W10/11.
const week_endings = ascii_set(" ,.;:!?()[]\"'")

// Ignores what's before the marker and after the week, as in "Fwd: " and " (resent)".
pub fn parse(line: Str) -> Subject? {
  text = typed.tidy(line)
  lower = text.lower_ascii()

  // The name runs from the nearest marker to the first week, even a miswritten one. If a note
  // became part of it, a resent return would be counted as another contractor's.
  first_marker = try lower.find_bytes(marker)
  week_start = try find_week(lower, first_marker)
  (before, _) = lower[..week_start].cut_last_text(marker)

  // An earlier marker with a digit or a comma after it had a week of its own, which is miswritten.
  if before.bytes[first_marker..].any(byte => byte.is_digit() or byte == ',') { return none }
  name = try text[before.size + marker.size..week_start].trim().strip_suffix(",")
  week = try Week.parse(text[week_start..].cut_in(week_endings).0)
  Subject { contractor: try read_name(name), week }
}

// A contractor's name as it's shown, without the spaces and commas around it.
pub fn read_name(text: Str) -> Text? {
  name: Text = typed.tidy(text).trim_chars(name_padding)
  if name.is_empty() { none } else { name }
}

// Finds what begins like a week, with a year, "-w" and a digit.
fn find_week(lower: [u8], start: Size) -> Int? {
  for at in start..lower.size - 6 {
    is_year = lower[at..at + 4].all(byte => byte.is_digit())
    if is_year and lower[at + 4..].starts_with("-w") and lower[at + 6].is_digit() { return at }
  }

  none
}
