const stope_register = """
  stope,aliases,fired
  Midweek,M,2026-03-04
  Sunday,,2026-03-08
  Next week,,2026-03-09
  Planned,,
  """

// Judges a row in the return for March 2 to 8, 2026.
fn verdict_on(stope: Str, date: Str) -> Verdict {
  week = Week.parse("2026-W10") else panic("that's a week")
  haul = Haul { kind: :tonnage_sheet, stope, date: Date.parse(date), weight: 1 }
  judge(register.parse(stope_register), week, :haul(haul))
}

test "a pickup counts from the day of firing" {
  expect verdict_on(each("midweek", "M"), each("2026-03-04", "2026-03-08"))
    is :accepted("Midweek", _)
}

test "a pickup after the return's week is rejected" {
  expect verdict_on(each("midweek", "M"), each("2026-03-09", "2027-01-01", "9999-12-31"))
    is :rejected(:outside_week("Midweek", _, _))
}

test "a pickup before the day of firing is rejected" {
  expect verdict_on(each("midweek", "M"), each("2026-03-03", "2025-12-31", "0000-01-01"))
    is :rejected(:before_firing("Midweek", _, _, _))
}

test "an undated row counts unless its whole week was before the firing" {
  expect verdict_on("Sunday", "") is :accepted("Sunday", _)
  expect verdict_on("Next week", "") is :rejected(:before_firing(_, _, _, _))
}

test "nothing counts for a stope that hasn't been fired" {
  expect verdict_on("Planned", each("", "9999-12-31")) is :rejected(:before_firing(_, none, _, _))
}

fn verdict_on_undated(stope: Str, other_date: Str) -> Verdict {
  week = Week.parse("2026-W10") else panic("that's a week")
  haul = Haul {
    kind: :tonnage_sheet,
    stope,
    date: none,
    weight: 1,
    other_date: Date.parse(other_date),
  }

  judge(register.parse(stope_register), week, :haul(haul))
}

test "a date in an ignored column only matters if it's before the firing" {
  early = each("2026-03-03", "0000-01-01")
  expect verdict_on_undated(each("M", "Next week"), early)
      is :rejected(:before_firing(_, _, drawn, _))
    and drawn == Date.parse(early)
  later = each("2026-03-09", "9999-12-31")
  expect verdict_on_undated("M", each("2026-03-04", later)) is :accepted("Midweek", _)
  expect verdict_on_undated("Next week", later) is :rejected(:before_firing(_, _, none, _))
  expect verdict_on_undated("Planned", early) is :rejected(:before_firing(_, none, none, _))
}

expect verdict_on(each("Total", ""), "2026-03-05") is :rejected(:unknown_stope(_))
