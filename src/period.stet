// The weeks that a month end covers.
import time
import ./week { Week }

// It includes both ends.
pub data Period { first: Week, last: Week } where first.last_day <= last.last_day

pub Period is Shown {
  fn text(self) -> Text { "{@first}..{@last}" }
}

pub Period is FromText {
  misfit = "must be like 2026-W10 or 2026-W10..2026-W13, with the earlier week first"

  fn read(text: Str) -> Period? {
    (start, end) = text.cut_text("..")
    first = try Week.parse(start)
    last = try Week.parse(end else start)
    if first.last_day <= last.last_day { Period { first, last } } else { none }
  }
}

pub fn Period.has(self, week: Week) -> Bool {
  claim result
    == (time.epoch_day(@first.last_day)
      <= time.epoch_day(week.last_day)
      <= time.epoch_day(@last.last_day))

  @first.last_day <= week.last_day <= @last.last_day
}
