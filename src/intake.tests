import ./register
import ./samples { file, message }

const title = "Survey return: Acme, 2026-W10"
const sheet = file("tonnage.csv", "stope,tonnes\nA,10\n")

fn intake_of(messages: [Text]) -> Intake {
  var intake = Intake(register.parse("stope,aliases,fired\nA,,2026-03-04\n"))
  for text in messages { intake.add(mbox.Message { bytes: copy text.bytes }) }
  intake
}

test "a good copy is counted after a damaged one, and only once" {
  good = message(title, [sheet])
  intake = intake_of([message(title, [sheet, file("pickups.csv", "\"")]), good, good])
  expect intake.refused.map(refused => (refused.message, refused.subject_line)) == [(1, title)]
  expect intake.resent.map(again => (again.message, again.resent.original)) == [(3, 2)]
  expect intake.ledger.accepted.size == 1
}

test "anything that's left out is noticed" {
  good = message(title, [sheet])
  expect intake_of([good]).left_nothing_out()
  expect not intake_of([good, good]).left_nothing_out()
  expect not intake_of([message("Lunch", [])]).left_nothing_out()
  expect not intake_of([message(title, [sheet, file("loads.xlsx", "PK")])]).left_nothing_out()
  expect not intake_of([message(title, [file("tonnage.csv", "stope,tonnes\nB,1")])])
    .left_nothing_out()
}

test "a resent return has the same rows, even if an ignored column has other dates" {
  dated = file("tonnage.csv", "stope,tonnes,Report date\nA,10,2026-03-09\n")
  expect intake_of([
    message(title, [sheet]),
    message(title, [dated]),
  ]).resent[0].resent.has_same_rows
}
