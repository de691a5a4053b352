test "a period is one week, or runs forward from one to another" {
  expect Period.read("2026-W10")?.text() == "2026-W10..2026-W10"
  text = each("2026-W10..2026-W10", "2026-W10..2026-W13", "2026-W53..2027-W01")
  expect Period.read(text)?.text() == text
}

test "a miswritten or backward period is refused" {
  expect Period.read(each("", "..", "2026-W10..", "..2026-W10", "2026-W10..W13", "2026-03")) is none
  expect Period.read(each("2026-W10...2026-W13", "2026-W10..2026-W11..2026-W12")) is none
  expect Period.read(each("2026-W10 .. 2026-W13", "2026-W10-2026-W13", "2027-W53")) is none
  expect Period.read(each("2026-W11..2026-W10", "2027-W01..2026-W53")) is none
}

test "a period has both of its ends, and the weeks between them" {
  period = Period.read("2026-W52..2027-W01") else panic("that's a period")
  weeks = ["2025-W52", "2026-W01", "2026-W51", "2026-W52", "2026-W53", "2027-W01", "2027-W02"]
  expect weeks.filter(text => Week.parse(text) is some(week) and period.has(week))
    == ["2026-W52", "2026-W53", "2027-W01"]
}
