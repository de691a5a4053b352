import ./enclosures { SkippedFile }
import ./mail { read_parts, sheet, stopes }
import ./testing/samples { file, sheet_of }

test "a file that's attached twice is read once" {
  found = read_parts([sheet, sheet, sheet_of("B,10")])
  expect stopes(found) == ["A", "B"]
  expect found.skipped == [SkippedFile { name: "tonnage.csv", reason: :attached_twice }]
}

test "a blank line doesn't make a second copy of a file count" {
  found = read_parts([sheet, sheet_of("\nA,10")])
  expect stopes(found) == ["A"]
  expect found.skipped == [SkippedFile { name: "tonnage.csv", reason: :attached_twice }]
}

test "two files of one name count once, even if an ignored column has other dates" {
  parts =
    ["09", "10"].map(day => file("tonnage.csv", "stope,tonnes,Report date\nA,10,2026-03-{day}\n"))
  expect stopes(read_parts([parts[0], parts[1]])) == ["A"]
}

// Each is `original` with one replacement. Those with the same `figures` have the same stopes,
// dates and tonnes, in the same order.
const original = "stope,date,tonnes,côté\nA,2026-03-04,10,\"T1\nlate\"\nB,2026-03-05,20,T2\n"

table Edition   | was: Str               | now: Str                   | figures: Int {
  same          | "T2"                   | "T2"                       | 1
  other_truck   | "T2"                   | "T3"                       | 1
  small_truck   | "T2"                   | "t2"                       | 1
  one_line      | "T1\nlate"             | "T1 late"                  | 1
  other_heading | "tonnes"               | "tonnage"                  | 1
  more_places   | ",20,"                 | ",20.0,"                   | 1
  heavier       | ",20,"                 | ",21,"                     | 2
  shorter       | "B,2026-03-05,20,T2\n" | ""                         | 3
  longer        | "T2\n"                 | "T2\nB,2026-03-05,20,T2\n" | 4
  reordered     | "A,2026-03-04,10,\"T1\nlate\"\nB,2026-03-05,20,T2\n" | "B,2026-03-05,20,T2\nA,2026-03-04,10,\"T1\nlate\"\n" | 5
}

// None of these makes a file differ.
type Look = crlf | blank_rows | padded | capitals

fn Look.apply(self, text: Str) -> Text {
  match self {
    :crlf => text.replace("\r", "").replace("\n", "\r\n")
    :blank_rows => "\n{text}, ,,\n"
    :padded => text.replace("A,", " A ,").replace("date", " date\t")
    :capitals => text.replace("stope", "Stope").replace("côté", "CÔTÉ")
  }
}

data Attached { is_log: Bool, is_renamed: Bool, edition: Edition, looks: List<Look> }

fn Attached.name(self) -> Text {
  "{if @is_log { "pickups" } else { "tonnage" }}{if @is_renamed { " (1)" } else { "" }}.csv"
}

fn Attached.part(self) -> Text {
  var text = original.replace(@edition.was, @edition.now)
  for look in @looks { text = look.apply(text) }
  file(@name(), text)
}

fn Attached.repeats(self, counted: Attached) -> Bool {
  (@is_log == counted.is_log and @edition == counted.edition)
    or (@name() == counted.name() and @edition.figures == counted.edition.figures)
}

test "a file is left out and listed exactly if it repeats one that counts" (
  first: Attached,
  later: List<Attached>,
) {
  var counted: List<Attached> = [first], skipped = List<SkippedFile>()
  for attached in later {
    if counted.any(earlier => attached.repeats(earlier)) {
      skipped.push(SkippedFile { name: attached.name(), reason: :attached_twice })
    } else {
      counted.push(attached)
    }
  }

  found = read_parts([first.part()] + later.map(attached => attached.part()))
  expect found.skipped == skipped
  expect found.rows == counted.flat_map(attached => read_parts([attached.part()]).rows)
}
