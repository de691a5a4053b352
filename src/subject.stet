// A return's subject says whose it is and for which week: "Survey return: Acme Haulage, 2026-W10".
import ./contractor { ContractorKey, name_key, read_name }
import ./typed
import ./week { Week }

// If a `--same` names the contractor, `contractor_name` is the name on its right, and `written_as`
// is the message's own spelling.
pub data Subject { contractor_name: Text, week: Week, written_as: Text? = none }

pub fn Subject.own_spelling(self) -> Text { @written_as else @contractor_name }

pub fn Subject.contractor_key(self) -> ContractorKey { name_key(@contractor_name) }

// Only one return counts for each of these.
pub data ReturnId { contractor: ContractorKey, week: Week }

pub fn Subject.return_id(self) -> ReturnId {
  ReturnId { contractor: @contractor_key(), week: @week }
}

const marker = "survey return:"

// What may come straight after a week. Anything else may be part of it, as in 2026-W10/11.
const week_endings = ascii_set(" ,.;:!?()[]\"'")

// Ignores what's before the marker and after the week, as in "Fwd: " and " (resent)".
pub fn parse(line: Str) -> Subject? {
  text = typed.tidy(line)
  lower = text.lower_ascii()

  // The name runs from the nearest marker to the first week, even a miswritten one. If a note
  // became part of it, a resent return would be counted as another contractor's.
  first_marker = try lower.find_bytes(marker)
  week_start = try find_week(lower, first_marker)
  (before, _) = lower[..week_start].cut_last_text(marker)

  // An earlier marker with a digit or a comma after it had a week of its own, which is miswritten.
  if before.bytes[first_marker..].any(byte => byte.is_digit() or byte == ',') { return none }
  name = try text[before.size + marker.size..week_start].trim().strip_suffix(",")
  week = try Week.parse(text[week_start..].cut_in(week_endings).0)
  Subject { contractor_name: try read_name(name), week }
}

// Finds what begins like a week, with a year, "-w" and a digit.
fn find_week(lower: [u8], start: Size) -> Int? {
  for at in start..lower.size - 6 {
    is_year = lower[at..at + 4].all(byte => byte.is_digit())
    if is_year and lower[at + 4..].starts_with("-w") and lower[at + 6].is_digit() { return at }
  }

  none
}
