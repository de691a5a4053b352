// A return's subject says whose it is and for which week: "Survey return: Acme Haulage, 2026-W10".
import time { Date }
import unicode

// An ISO week, from Monday to Sunday.
pub type Week { pub readonly last_day: Date }

// Reads a week such as 2026-W10.
pub fn Week.parse(text: Str) -> Week? {
  if text.size != 8 or text[4] != '-' or text[5].lower_ascii() != 'w' { return none }
  year = try Int.of(try text.bytes[..4].parse_digits(10))
  number = try Int.of(try text.bytes[6..].parse_digits(10))
  january_4 = try Date.of(year, 1, 4)  // This is always in week 1.
  last_day = try january_4.plus_days(7 * number - january_4.weekday())
  if last_day.iso_week() == (year, number) { Week { last_day } } else { none }
}

pub Week is Shown {
  fn text(self) -> Text {
    (year, number) = @last_day.iso_week()
    "{year.zero_pad(4)}-W{number.zero_pad(2)}"
  }
}

pub data Subject { contractor: Text, week: Week }

// Names with the same key are the same contractor's.
pub fn Subject.contractor_key(self) -> Text { unicode.fold_full(@contractor) }

const marker = "survey return:"

// Ignores what's before the marker and after the week, as in "Fwd: " and " (resent)".
pub fn parse(text: Str) -> Subject? {
  start = try text.lower_ascii().find_bytes(marker)
  pieces = text[start + marker.size..].split(',').list()
  for at, piece in pieces {
    week = leading_week(piece) else continue

    // Mail programs change a subject's spacing when they wrap it.
    contractor = unicode.words(pieces[..at].join(",")).list().join(" ")
    return if contractor.is_empty() { none } else { Subject { contractor, week } }
  }

  none
}

fn leading_week(piece: Str) -> Week? { Week.parse(try unicode.words(piece).first()) }
