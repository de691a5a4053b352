fn missed(weeks_sent: [Str], weeks: Str) -> List<Text> {
  period = Period.read(weeks) else panic("that's a period")
  returns = weeks_sent.map(text => {
    Subject { contractor_name: "Acme", week: Week.parse(text) else panic("that's a week") }
  })

  find(returns, period).map(id => "{id.week}").sorted()
}

test "a contractor is expected for four weeks after a return, and not before its first" {
  expect missed(["2026-W10"], "0000-W01..9999-W51")
    == ["2026-W11", "2026-W12", "2026-W13", "2026-W14"]
  expect missed(["2026-W10"], "2026-W14..2026-W15") == ["2026-W14"]
  expect missed([], "2026-W10") == []
}

test "a week is missed once, whatever the order of the returns" {
  expect missed(["2026-W13", "2026-W10", "2026-W11", "2026-W10"], "2026-W10..2026-W14")
    == ["2026-W12", "2026-W14"]
}

test "the four weeks run across the end of a year, and stop with the calendar" {
  expect missed(["2026-W51"], "2027-W01..2027-W09") == ["2027-W01", "2027-W02"]
  expect missed(["2027-W51"], "2028-W01..2028-W09") == ["2028-W01", "2028-W02", "2028-W03"]
  expect missed(["9999-W50"], "9999-W01..9999-W51") == ["9999-W51"]
}
