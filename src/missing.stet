// Works out who hasn't reported.
import time
import ./contractor { ContractorKey }
import ./ledger { key_of }
import ./period { Period }
import ./subject { Subject }
import ./week { Week }

spec fn is_in_four_weeks_before(earlier: Week, week: Week) -> Bool {
  0 < time.epoch_day(week.last_day) - time.epoch_day(earlier.last_day) <= 28
}

spec fn is_expected(subjects: [Subject], contractor: ContractorKey, week: Week) -> Bool {
  any named in subjects {
    named.contractor_key() == contractor and is_in_four_weeks_before(named.week, week)
  }
}

// The contractor has no return for that week of the period, but has one for any of the four before.
pub spec fn misses(
  subjects: [Subject],
  period: Period,
  contractor: ContractorKey,
  week: Week,
) -> Bool {
  period.has(week)
    and not subjects.any(named => key_of(named) == (contractor, week))
    and is_expected(subjects, contractor, week)
}

// `subjects` are of the returns that could be read, in any week.
pub fn find(subjects: [Subject], period: Period) -> Set<(ContractorKey, Week)> {
  claim every contractor: ContractorKey, week: Week {
    result.has((contractor, week)) == misses(subjects, period, contractor, week)
  }

  sent = Set.of(subjects.map(named => key_of(named)))
  Set.of(expected_after(subjects).filter(key => period.has(key.1) and not sent.has(key)))
}

fn expected_after(subjects: [Subject]) -> List<(ContractorKey, Week)> {
  claim every contractor: ContractorKey, week: Week {
    result.has((contractor, week)) == is_expected(subjects, contractor, week)
  }

  subjects.flat_map(
    named => weeks_due_after(named.week).map(week => (named.contractor_key(), week))
  )
}

fn weeks_due_after(week: Week) -> List<Week> {
  claim every due: Week { result.has(due) == is_in_four_weeks_before(week, due) }

  [1, 2, 3, 4].filter_map(ahead => week.plus_weeks(ahead))
}
