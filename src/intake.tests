import ./register
import ./testing/samples { file, message, sheet_of }

const title = "Survey return: Acme, 2026-W10"
const sheet = sheet_of("A,10")

pub fn intake_of(
  messages: [[u8]],
  period: Period? = none,
  stopes: Str = "stope,aliases,fired\nA,,2026-03-04\n",
) -> Intake {
  var intake = Intake(register.parse(stopes), period)
  for bytes in messages { intake.add(mbox.Message { bytes }) }
  intake
}

test "a good copy is counted after a damaged one, and only once" {
  good = message(title, [sheet])
  intake = intake_of([message(title, [sheet, file("pickups.csv", "\"")]), good, good])
  expect intake.refused.map(refused => (refused.message, refused.subject_line)) == [(1, title)]
  expect intake.resent.map(again => (again.message, again.resent.original)) == [(3, 2)]
  expect intake.ledger.accepted.size == 1
}

test "anything that's left out is noticed" {
  good = message(title, [sheet])
  expect intake_of([good]).left_nothing_out()
  expect not intake_of([good, good]).left_nothing_out()
  expect not intake_of([message("Lunch", [])]).left_nothing_out()
  expect not intake_of([message(title, [sheet, file("loads.xlsx", "PK")])]).left_nothing_out()
  expect not intake_of([message(title, [file("tonnage.csv", "stope,tonnes\nB,1")])])
    .left_nothing_out()
}

test "a resent return has the same rows, even if an ignored column has other dates" {
  dated = file("tonnage.csv", "stope,tonnes,Report date\nA,10,2026-03-09\n")
  expect intake_of([
    message(title, [sheet]),
    message(title, [dated]),
  ]).resent[0].resent.has_same_rows
}

test "a message for another week is only tallied, whatever is wrong with it" {
  good = message(title, [sheet])
  intake = intake_of(
    [
      message(title, [file("tonnage.csv", "stope,tonnes\nA,1\nB,1"), file("invoice.pdf", "%PDF")]),
      good,
      "X-Status: D\n{good}",
      good.trim_suffix("--cut--\n"),
      message(title, []),
    ],
    Period.read(each("2026-W09", "2026-W11..2027-W10")),
  )
  expect intake.for_other_weeks == 5 and intake.left_nothing_out()
  expect intake.ledger.counted.is_empty() and intake.readable.size == 2
}

test "a refused message is listed if it's for the period, or its subject can't be read" {
  intake = intake_of(
    [
      message("Survey return: Acme, 2026-W11", [sheet]),
      message(title, []),
      message("Survey return: Acme, 2026-W11/12", [sheet]),
      message("Lunch, 2026-W11", []),
    ],
    Period.read("2026-W10"),
  )
  expect intake.for_other_weeks == 1
  expect intake.refused.map(refused => refused.message) == [2, 3, 4]
}

test "a refused message's week is read in the message's own charset" {
  text = message("Survey return: Acme,@2026-W11", []).replace("plain", "plain; charset=koi8-r")
  no_break_space: List<u8> = [0x9a]
  intake = intake_of([text.bytes.replace("@", no_break_space)], Period.read("2026-W10"))
  expect intake.for_other_weeks == 1
}
