// Compares the report on generated mail with a plain model of the rules in SPEC.md and NOTES.md.
import extra/mbox
import ./register
import ./samples { file, mailbox, message }

const stope_register = "stope,aliases,fired\nEast,E1,2026-03-04\nWest,,2026-03-10\nPlanned,,\n"

// `fired` is a day in March 2026.
table Name    | written: Str | stope: Str? | fired: Int {
  east        | "East"       | "East"      | 4
  shouted     | " EAST "     | "East"      | 4
  alias       | "E1"         | "East"      | 4
  west        | "west"       | "West"      | 10
  planned     | "Planned"    | "Planned"   | 99
  small_alias | "e1"         | none        | 0
  unknown     | "Eas"        | none        | 0
}

table Sender | written: Str | contractor: Str {
  acme       | "Acme"       | "acme"
  shouted    | "ACME"       | "acme"
  boyd       | "Boyd"       | "boyd"
}

table Period | written: Str | sunday: Int {
  first      | "2026-W10"   | 8
  second     | "2026-W11"   | 15
}

type Day = Int where 3 <= it <= 11
data Line { name: Name, day: Day?, kilograms: u16 }
data Letter { sender: Sender, period: Period, lines: List<Line>, is_cut_short: Bool }
data Load { stope: Text, contractor: Text, is_pickup: Bool, kilograms: Int }

fn decimal(kilograms: Int) -> Text { "{kilograms / 1000}.{(kilograms % 1000).zero_pad(3)}" }

fn Letter.mail(self) -> Text {
  var sheet = "stope,tonnes\n", log = "stope,tonnes,date\n"
  for line in @lines {
    cells = "{line.name.written},{decimal(line.kilograms)}"
    if line.day is some(day) {
      log += "{cells},2026-03-{day.zero_pad(2)}\n"
    } else {
      sheet += "{cells}\n"
    }
  }

  parts: List<Text> = [file("tonnage.csv", sheet), file("pickups.csv", log)]
  whole = message("Survey return: {@sender.written}, {@period.written}", parts)
  if @is_cut_short { copy whole.trim_suffix("--cut--\n") } else { whole }
}

// Returns the loads that count, and how many rows and messages should be listed instead.
fn model(letters: [Letter]) -> (List<Load>, Int) {
  var loads = List<Load>(), listed = 0
  for at, letter in letters {
    contractor = letter.sender.contractor
    is_resent = letters[..at].any(earlier => {
      not earlier.is_cut_short
        and earlier.sender.contractor == contractor
        and earlier.period == letter.period
    })

    if letter.is_cut_short or is_resent {
      listed += 1
      continue
    }

    for line in letter.lines {
      day: Int = if line.day is some(dated) { dated } else { letter.period.sunday }
      if line.name.stope is some(stope) and day >= line.name.fired {
        loads.push(Load {
          stope,
          contractor,
          is_pickup: line.day is not none,
          kilograms: line.kilograms,
        })
      } else {
        listed += 1
      }
    }
  }

  (loads, listed)
}

fn add_line(edit lines: List<Text>, label: Str, loads: [Load]) {
  if loads.is_empty() and label != "(all) (all)" { return }
  pickups = loads.filter(load => load.is_pickup).sum(load => load.kilograms)
  total = loads.sum(load => load.kilograms)
  lines.push("{label.lower_ascii()} {decimal(total - pickups)} {decimal(pickups)} {decimal(total)}")
}

fn table_lines(section: Str) -> List<Text> {
  section.lines()[2..].map(line => line.lower_ascii().words().list().join(" "))
}

fn report_on(inbox: [u8]) -> Text {
  var taken = Intake(register.parse(stope_register))
  for email in mbox.parse(inbox) { taken.add(email) }
  render(taken)
}

test "the report agrees with the model" (letters: List<Letter>) {
  (loads, listed) = model(letters)
  var by_stope = List<Text>(), by_contractor = List<Text>()
  for stope in ["East", "West"] {
    drawn = loads.filter(load => load.stope == stope)
    for name in ["acme", "boyd"] {
      add_line(edit by_stope, "{stope} {name}", drawn.filter(load => load.contractor == name))
    }

    add_line(edit by_stope, "{stope} (all)", drawn)
  }

  add_line(edit by_stope, "(all) (all)", loads)
  for name in ["acme", "boyd"] {
    add_line(edit by_contractor, name, loads.filter(load => load.contractor == name))
  }

  printed = report_on(mailbox(letters.map(letter => letter.mail())))
  sections = printed.split_text("\n\n").list()
  expect table_lines(sections[1]) == by_stope
  expect table_lines(sections[2]) == by_contractor
  expect printed.count("\n  message ") == listed
}

test "a damaged message is still accounted for" (letter: Letter, position: u16, new_byte: u8?) {
  var bytes = letter.mail().into_bytes()
  at = Int(position) % bytes.size
  if new_byte is some(byte) { bytes[at] = byte } else { bytes.truncate(at) }
  var taken = Intake(register.parse(stope_register))
  taken.add(mbox.Message { bytes })
  printed = render(taken)
  expect printed.starts_with("Messages: 1 counted") or printed.contains("Refused messages\n")
}
