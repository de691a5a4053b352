// Works out who hasn't reported.
import time
import ./ledger { key_of }
import ./period { Period }
import ./subject { Subject, Week }

// A return makes its contractor expected for this many weeks after it.
const weeks_expected = 4

// The contractor has no return for that week of the period, but has one for any of the four before.
pub spec fn misses(subjects: [Subject], period: Period, contractor: Text, week: Week) -> Bool {
  period.has(week)
    and not subjects.any(named => key_of(named) == (contractor, week))
    and any named in subjects {
      named.contractor_key() == contractor
        and 0 < time.epoch_day(week.last_day) - time.epoch_day(named.week.last_day) <= 28
    }
}

// `subjects` are of the returns that could be read, in any week. This gives contractors by their
// keys.
pub fn find(subjects: [Subject], period: Period) -> Set<(Text, Week)> {
  claim every contractor: Text, week: Week {
    result.has((contractor, week)) == misses(subjects, period, contractor, week)
  }

  sent = Set.of(subjects.map(named => key_of(named)))
  var missed = Set<(Text, Week)>()
  for (contractor, week) in sent {
    for ahead in 1..=weeks_expected {
      due = week.plus_weeks(ahead) else continue
      if period.has(due) and not sent.has((contractor, due)) { missed.add((contractor, due)) }
    }
  }

  missed
}
