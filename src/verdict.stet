// Decides whether one row counts, and toward which stope.
import time { Date }
import ./attachment { Content, Flaw, Haul }
import ./register { Register, Stope, is_called }
import ./week { Week }

pub type Verdict = accepted(stope: Text, Haul) | rejected(Rejection)

// `drawn` is the date to list the row with, which an undated row may not have.
pub type Rejection =
  | unreadable(Flaw)
  | unknown_stope(Haul)
  | before_firing(stope: Text, fired: Date?, drawn: Date?, Haul)
  | outside_week(stope: Text, drawn: Date, Haul)

// The stope was fired by the row's date or, if it has none, by the end of the return's week. The
// row's other date can only count against it.
pub spec fn was_fired_for(stope: Stope, haul: Haul, week: Week) -> Bool {
  fired = stope.fired else return false
  if haul.other_date is some(other) and other < fired { return false }
  if haul.date is some(date) { not (date < fired) } else { not (week.last_day < fired) }
}

spec fn is_for_week(haul: Haul, week: Week) -> Bool {
  if haul.date is some(date) { week.spans(date) } else { true }
}

pub spec fn may_count(stopes: [Stope], name: Str, haul: Haul, week: Week) -> Bool {
  is_for_week(haul, week) and any stope in stopes {
    stope.name == name and is_called(stope, haul.stope) and was_fired_for(stope, haul, week)
  }
}

spec fn listed_date(stope: Stope, haul: Haul) -> Date? {
  if haul.date is not none { return haul.date }
  if (try haul.other_date) < (try stope.fired) { haul.other_date } else { none }
}

// The reason is true of the row, and has the row's own name, date and weight.
pub spec fn is_reason_for(
  reason: Rejection,
  stopes: [Stope],
  week: Week,
  content: Content,
) -> Bool {
  match reason {
    :unreadable(flaw) => content == :unreadable(flaw)
    :unknown_stope(haul) => content == :haul(haul)
      and every stope in stopes { not is_called(stope, haul.stope) }
    :before_firing(name, fired, drawn, haul) => content == :haul(haul) and any stope in stopes {
      stope.name == name
        and stope.fired == fired
        and drawn == listed_date(stope, haul)
        and is_called(stope, haul.stope)
        and not was_fired_for(stope, haul, week)
    }
    :outside_week(name, drawn, haul) => content == :haul(haul)
      and haul.date == drawn
      and not week.spans(drawn)
      and any stope in stopes {
        stope.name == name and is_called(stope, haul.stope) and was_fired_for(stope, haul, week)
      }
  }
}

pub fn judge(stopes: Register, week: Week, content: Content) -> Verdict {
  claim if result is :accepted(name, haul) {
    content == :haul(haul) and may_count(stopes.stopes, name, haul, week)
  }

  claim if result is :rejected(reason) { is_reason_for(reason, stopes.stopes, week, content) }

  // A good row is never turned away.
  claim if content is :haul(haul) {
    every stope in stopes.stopes {
      if is_called(stope, haul.stope)
          and was_fired_for(stope, haul, week)
          and is_for_week(haul, week) {
        result == :accepted(stope.name, haul)
      }
    }
  }

  match content {
    :unreadable(flaw) => :rejected(:unreadable(flaw))
    :haul(haul) => {
      stope = stopes.find(haul.stope) else return :rejected(:unknown_stope(haul))
      early_date = early_other_date(stope, haul)
      latest_day = haul.date else week.last_day
      was_fired = stope.fired is some(fired) and fired <= latest_day
      if not was_fired or early_date is not none {
        :rejected(:before_firing(stope.name, stope.fired, haul.date else early_date, haul))
      } else if haul.date is some(date) and not week.has(date) {
        :rejected(:outside_week(stope.name, date, haul))
      } else {
        :accepted(stope.name, haul)
      }
    }
  }
}

// However many weeks' returns a dated row comes with, it only counts in one of them.
pub proof fn counts_in_one_week(stopes: Register, haul: Haul, a: Week, b: Week) {
  claim if haul.date is not none
      and judge(stopes, a, :haul(haul)) is :accepted(_, _)
      and judge(stopes, b, :haul(haul)) is :accepted(_, _) {
    a == b
  }
}

// A later one says nothing about when the ore was drawn, since it may be the day of the report.
fn early_other_date(stope: Stope, haul: Haul) -> Date? {
  other = try haul.other_date
  if other < (try stope.fired) { other } else { none }
}
