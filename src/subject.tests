import unicode

fn summary(text: Str) -> Text? {
  parse(text).map(found => "{found.contractor_key().folded}|{found.week}")
}

test "a resent subject names the same contractor and week" {
  text = each(
    "Survey return: Acme Haulage, 2026-W10",
    "Fwd: RE: SURVEY RETURN:ACME\tHAULAGE ,2026-w10 (resent)",
    "Survey return: Acme  Haulage, 2026-W10, second try",
  )
  expect summary(text) == "acme haulage|2026-W10"
}

test "a contractor's name may have commas" {
  expect parse("Survey return: Dunn, Roe & Co, 2026-W10")?.contractor_name == "Dunn, Roe & Co"
}

test "a subject needs the marker, a contractor and a week" {
  text = each("", "Acme, 2026-W10", "Survey return: , 2026-W10", "Survey return: Acme, week 10")
  expect parse(text) is none
}

test "a subject may be wrapped inside its marker" {
  space = each("\t", "  ", " \t", "\u{a0}")
  expect summary("Fwd: Survey{space}return: Acme, 2026-W10") == "acme|2026-W10"
}

type Word = Text where it.size > 0 and it.chars.all(c => not c.is_space() and c != ',')
type Spacing = space | tab | wrapped

fn visible(word: Str) -> Text {
  word.char_list().filter(c => not unicode.is_default_ignorable(c)).map(c => "{c}").join("")
}

fn has_week(word: Str) -> Bool {
  word.lower_ascii().bytes
    .map(byte => if byte.is_digit() { u8('0') } else { byte })
    .contains("0000-w0")
}

test "forwarding and wrapping change neither the contractor nor the week" (
  words: List<Word>,
  gaps: [Spacing; 8],
  is_forwarded: Bool,
) {
  name: List<Text> = ["Acme"] + words.map(word => copy word)
  var text: Text = if is_forwarded { "FW: [External] Re:" } else { "" }
  for at, word in "Survey return: {name.join(" ")}, 2026-W10 (again)".split(' ').list() {
    gap = match gaps[at % 8] {
      :space => " "
      :tab => "\t"
      :wrapped => "  \t"
    }

    text += "{gap}{word}"
  }

  found = parse(text)
  shown = name.map(word => visible(word)).filter(word => word != "")
  if shown.any(word => has_week(word)) {
    expect found is none
  } else {
    expect found?.contractor_name == shown.join(" ") and found?.week == Week.parse("2026-W10")
  }
}

test "a note in the subject doesn't make a resent return another contractor's" {
  text = each(
    "Survey return: Acme, 2026-W10. Sent again, 2026-W11 to follow",
    "Re: Survey return: overdue - Survey return: Acme, 2026-W10",
    "Survey return: Acme,, 2026-W10",
    "[Fwd: Survey return: Acme, 2026-W10]",
  )
  expect summary(text) == "acme|2026-W10"
}

test "a later week never stands in for one that's miswritten" {
  start = each("Acme 2026-W10", "Acme, 2026-W99", "Acme, 2026-W1", "Acme, 2026-W10/11")
  expect parse("Survey return: {start}, 2026-W11 to follow") is none
}

// The pieces of a note that a person or a mail program adds to a subject.
table Piece | written: Str {
  word      | "resent"
  name      | "Boyd"
  marker    | "SURVEY RETURN:"
  week      | "2026-W11"
  digit     | "7"
  space     | " "
  comma     | ","
  stop      | "."
  colon     | ":"
  semicolon | ";"
  query     | "?"
  opening   | "("
  closing   | "]"
  quote     | "\""
}

fn note(pieces: [Piece]) -> Text { pieces.map(piece => piece.written).join("") }

test "notes around a return's subject change neither the contractor nor the week" (
  before: List<Piece>,
  after: List<Piece>,
) {
  // A marker and then a week are an earlier return's subject, and not a note.
  if before.find(:marker) is some(at) and before[at..].has(:week) { return }
  is_attempt =
    before.find(:marker) is some(at) and before[at..].any(piece => piece is :digit | :comma)
  runs_into_week = after.first() is some(:word | :name | :marker | :week | :digit)
  expect summary("{note(before)}Survey return: Dunn, Roe, 2026-W10{note(after)}")
    == if is_attempt or runs_into_week { none } else { "dunn,roe|2026-W10" }
}

test "no invisible character changes a subject, wherever it is" {
  chars = "Fwd: Survey return: Dunn, Roe, 2026-W10 (again)".char_list().map(c => "{c}")
  for code in 0..=0x10ffff {
    hidden = Char.of(u32(code)) else continue
    if not unicode.is_default_ignorable(hidden) { continue }
    expect (code, summary(chars.join("{hidden}"))) == (code, "dunn,roe|2026-W10")
  }
}

test "however a week is mistyped, a quoted subject's never stands in for it" (
  slips: List<(u8, Char?)>,
  between: List<Piece>,
) {
  var typed_week = "2026-W11".char_list().map(c => "{c}")
  for (at, c) in slips { typed_week[Int(at) % 8] = c.map(wrong => "{wrong}") else "" }
  own = "Survey return: Acme, {typed_week.join("")} "
  if between.has(:week) { return }
  expect summary("{own}{note(between)} Survey return: Boyd, 2025-W30") == summary(own)
}

test "a digit or a comma before the first marker is only part of a note" {
  expect summary("Re[2], 2026-W09: Survey return: overdue - Survey return: Acme, 2026-W10")
    == "acme|2026-W10"
  expect parse("2026-W09: Survey return: Acme, 2026 W11, Survey return: Acme, 2026-W10") is none
}
