import ./attachment
import ./register
import ./spreadsheet
import ./subject

fn new_ledger() -> Ledger {
  Ledger(register.parse("stope,aliases,fired\nA,,2026-03-04\n"))
}

fn Ledger.send(edit self, message: Int, title: Str, lines: Str) -> Resent? {
  named = subject.parse("Survey return: {title}") else panic("that's a return's subject")
  log = spreadsheet.parse("stope,date,tonnes\n{lines}")
  @add(message, named, attachment.parse_rows("log", :pickup_log, log))
}

fn Ledger.weights(self) -> List<Int> { @accepted.map(row => row.haul.weight / 1000) }

test "each row is accepted or rejected, and equal rows are separate loads" {
  var ledger = new_ledger()
  lines = "a,2026-03-04,1\nA,2026-03-03,2\nB,2026-03-04,3\nA,2026-03-04,x\na,2026-03-04,1"
  expect ledger.send(1, "Acme, 2026-W10", lines) is none
  expect ledger.weights() == [1, 1]
  expect ledger.rejected.map(row => row.number) == [3, 4, 5]
}

test "a resent return adds nothing, even if its rows differ" {
  var ledger = new_ledger()
  expect ledger.send(1, "Acme, 2026-W10", "A,2026-03-04,1") is none
  expect ledger.send(2, "ACME, 2026-W10", "A,2026-03-04,1.0")
    == Resent { original: 1, has_same_rows: true }
  expect ledger.send(3, "Acme, 2026-W10", "A,2026-03-04,5\nB,2026-03-04,5")
    == Resent { original: 1, has_same_rows: false }
  expect ledger.weights() == [1] and ledger.rejected.is_empty()
}

test "another contractor, week or year isn't a resent return" {
  var ledger = new_ledger()
  returns = [
    ("Acme, 2026-W10", "2026-03-04"),
    ("Boyd, 2026-W10", "2026-03-04"),
    ("Acme, 2026-W11", "2026-03-11"),
    ("Acme, 2027-W10", "2027-03-10"),
  ]
  for at, (title, date) in returns { expect ledger.send(at + 1, title, "A,{date},1") is none }

  expect ledger.weights() == [1, 1, 1, 1]
}

test "a return with no rows still counts for its week" {
  var ledger = new_ledger()
  expect ledger.send(1, "Acme, 2026-W10", "") is none
  expect ledger.send(2, "Acme, 2026-W10", "A,2026-03-04,1") is not none
}

test "a return has log rows even if they're all rejected, but not if it only has headings" {
  var ledger = new_ledger()
  lines = each("A,2026-03-04,1", "B,2026-03-04,1", "A,4/3/26,1", "A")
  expect ledger.send(1, "Acme, 2026-W10", lines) is none
  expect ledger.send(2, "Boyd, 2026-W10", ",,\n") is none
  expect ledger.counted.values().map(counted => counted.kinds) == [[:pickup_log], []]
}
