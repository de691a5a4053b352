import ./comparison { usual_tolerance }
import ./intake { intake_of }
import ./period { Period }
import ./testing/samples { file, message }

fn sent(title: Str, sheet: Str, log: Str) -> Text {
  message("Survey return: {title}", [
    file("tonnage.csv", "stope,date,tonnes\n{sheet}"),
    file("pickups.csv", "stope,date,tonnes\n{log}"),
  ])
}

fn month_end_of(messages: [Text], weeks: Str = "2026-W09..2026-W11") -> MonthEnd {
  stopes = "stope,aliases,fired\nA,A1,2026-03-04\nB,,2026-03-04\n"
  mailbox = intake_of(messages.map(text => text.bytes), Period.read(weeks), stopes)
  MonthEnd.of(mailbox, usual_tolerance) else panic("that's a period")
}

fn checks(messages: [Text]) -> List<(Text, Check, i128)> {
  month_end_of(messages).lines.map(line => (copy line.key.stope, line.check, line.booked / 1000))
}

test "a stope that's absent from one side is compared with 0" {
  expect checks([sent("Acme, 2026-W10", "A,,5", "B,2026-03-04,5")])
    == [("A", :differs, 0), ("B", :differs, 0)]
}

test "any row makes a side present, and headings alone don't" {
  bad = each("C,2026-03-04,5", "A,2026-03-03,5", "A,2026-03-09,5", "A,2026-03-04,x", "A")
  good = "A,2026-03-04,5"
  expect checks([sent("Acme, 2026-W10", good, bad)]) == [("A", :differs, 0)]
  expect checks([sent("Acme, 2026-W10", bad, good)]) == [("A", :differs, 0)]
  expect checks([sent("Acme, 2026-W10", good, "")]) == [("A", :sheet_only, 5)]
  expect checks([sent("Acme, 2026-W10", "", good)]) == [("A", :log_only, 5)]
  expect checks([sent("Acme, 2026-W10", bad, bad)]) == []
}

test "an early pickup takes the tolerance from its own line, under any of the stope's names" {
  log = "A,2026-03-04,99\nB,2026-03-04,99\n{each("A", "a", "A1")},2026-03-03,1"
  expect checks([sent("ACME, 2026-W10", "A,,100\nB,,100", log)])
    == [("A", :differs, 99), ("B", :agrees, 100)]
}

test "an early sheet row, or another return's early pickup, leaves the tolerance" {
  expect checks([
    sent("Acme, 2026-W09", "", "A,2026-03-01,1"),
    sent("Boyd, 2026-W10", "", "A,2026-03-03,1"),
    sent("Acme, 2026-W10", "A,,100\nA,2026-03-03,1", "A,2026-03-04,99"),
    sent("Acme, 2026-W10", "", "A,2026-03-03,1"),
  ]) == [("A", :agrees, 100)]
}

test "a refused return neither fills a week nor makes one expected" {
  month = month_end_of(
    [
      sent("Acme, 2026-W09", "", ""),
      message("Survey return: Acme, 2026-W10", []),
      message("Survey return: Boyd, 2026-W09", []),
    ],
    "2026-W10",
  )
  expect month.missing.map(id => "{id.contractor.folded} {id.week}") == ["acme 2026-W10"]
  expect not month.is_settled()
}
