import ./attachment { Kilograms }
import ./contractor { name_key }
import ./week { Week }

fn accepted(stope: Str, contractor: Str, kind: Kind, weight: Kilograms) -> AcceptedRow {
  week = Week.parse("2026-W10") else panic("that's a week")
  return_id = ReturnId { contractor: name_key(contractor), week }
  AcceptedRow { stope, return_id, haul: Haul { kind, stope, date: none, weight } }
}

test "rows are totaled by stope, by contractor and by both" {
  totals = Totals.of([
    accepted("A", "acme", :tonnage_sheet, 1),
    accepted("B", "acme", :pickup_log, 2),
    accepted("A", "boyd", :pickup_log, 4),
    accepted("A", "acme", :tonnage_sheet, 8),
  ])
  expect totals.by_stope["A"] == Total { sheets: 9, pickups: 4 }
  expect totals.by_contractor[name_key("acme")] == Total { sheets: 9, pickups: 2 }
  expect totals.by_stope_and_contractor[("A", name_key("boyd"))] == Total { pickups: 4 }
  expect totals.overall == Total { sheets: 9, pickups: 6 }
}

test "the heaviest rows don't overflow" {
  row = accepted("A", "acme", :pickup_log, Int.max_value())
  expect Totals.of([row, row, row]).by_stope["A"].pickups == 3 * i128(Int.max_value())
}
