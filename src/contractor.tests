import ./subject

fn key_for(contractor: Str) -> ContractorKey {
  named =
    subject.parse("Survey return: {contractor}, 2026-W10") else panic("that's a return's subject")
  named.contractor_key()
}

// Each group is one contractor's name, written in several ways.
const spellings: List<List<Text>> = [
  ["Acme", "ACME", " acme "],
  ["Acme Haulage", "acme\thaulage", "Acme \u{a0}Haulage"],
  ["Acme Haulage 2"],
  ["Acme Haulage 3"],
  ["Béton", "BÉTON", "Be\u{301}ton"],
  ["Beton"],
  ["Bâton"],
  ["Dunn, Roe", "Dunn,Roe", "Dunn , Roe"],
  ["Dunn, Poe"],
  ["Dunn"],
  ["Große Fuhre", "GROSSE FUHRE"],
  ["Рудник", "РУДНИК"],
]

test "two names have the same key only if they're the same contractor's, and then always" {
  first = each(0..spellings.size)
  second = each(0..spellings.size)
  for a in spellings[first] {
    for b in spellings[second] { expect (key_for(a) == key_for(b)) == (first == second) }
  }
}

test "an invisible character doesn't make a resent return another contractor's" {
  expect key_for(each("\u{200e}Acme", "Acme\u{200b}", "Ac\u{ad}me")) == key_for("Acme")
}

// Marks match only if they're of one family.
table Mark     | written: Str | family: Int {
  apostrophe   | "'"          | 1
  left_single  | "‘"          | 1
  right_single | "’"          | 1
  quote        | "\""         | 2
  left_double  | "“"          | 2
  right_double | "”"          | 2
  hyphen       | "-"          | 3
  en_dash      | "–"          | 3
  em_dash      | "—"          | 3
  backtick     | "`"          | 4
  minus        | "−"          | 5
  space        | " "          | 6
  nothing      | ""           | 7
}

test "names that differ in their marks are one contractor's exactly if the marks match" {
  (a, b) = (each(Mark.all), each(Mark.all))
  for other in Mark.all {
    first = key_for("O{a.written}Brien{other.written}Lee{a.written}Roe")
    second = key_for("o{b.written}BRIEN{other.written}Lee{b.written}Roe")
    expect (first == second) == (a.family == b.family)
  }
}
