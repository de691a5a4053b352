// Works out who hasn't reported.
import time
import ./period { Period }
import ./subject { ReturnId, Subject }
import ./week { Week }

spec fn is_in_four_weeks_before(earlier: Week, week: Week) -> Bool {
  0 < time.epoch_day(week.last_day) - time.epoch_day(earlier.last_day) <= 28
}

spec fn is_expected(subjects: [Subject], id: ReturnId) -> Bool {
  any named in subjects {
    named.contractor_key() == id.contractor and is_in_four_weeks_before(named.week, id.week)
  }
}

// The contractor has no return for that week of the period, but has one for any of the four before.
pub spec fn misses(subjects: [Subject], period: Period, id: ReturnId) -> Bool {
  period.has(id.week)
    and not subjects.any(named => named.return_id() == id)
    and is_expected(subjects, id)
}

// `subjects` are of the returns that could be read, in any week.
pub fn find(subjects: [Subject], period: Period) -> Set<ReturnId> {
  claim every id: ReturnId { result.has(id) == misses(subjects, period, id) }

  sent = Set.of(subjects.map(named => named.return_id()))
  Set.of(expected_after(subjects).filter(id => period.has(id.week) and not sent.has(id)))
}

fn expected_after(subjects: [Subject]) -> List<ReturnId> {
  claim every id: ReturnId { result.has(id) == is_expected(subjects, id) }

  subjects.flat_map(named => returns_due_after(named.return_id()))
}

fn returns_due_after(sent: ReturnId) -> List<ReturnId> {
  claim every id: ReturnId {
    result.has(id)
      == (id.contractor == sent.contractor and is_in_four_weeks_before(sent.week, id.week))
  }

  weeks_due_after(sent.week).map(week => ReturnId { contractor: sent.contractor, week })
}

fn weeks_due_after(week: Week) -> List<Week> {
  claim every due: Week { result.has(due) == is_in_four_weeks_before(week, due) }

  [1, 2, 3, 4].filter_map(ahead => week.plus_weeks(ahead))
}
