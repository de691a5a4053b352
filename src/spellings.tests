fn spellings_of(options: [Str]) -> Spellings {
  Spellings.of(options.map(text => Same.read(text) else panic("that has two names")))
}

test "a name is read as it would be in a subject" {
  text =
    each("Acme Ltd=Boyd, Roe", " Acme Ltd = Boyd, Roe ", "\u{a0}Acme\t Ltd,=\u{200e}Boyd,  Roe\n")
  expect Same.read(text) == Same { left: "Acme Ltd", right: "Boyd, Roe" }
}

test "a --same takes exactly one =, with a name on each side" {
  text = each(
    "",
    "Acme",
    "=",
    "Acme=",
    "=Acme",
    "Acme= ",
    "\u{200b}=Acme",
    "Acme=,",
    "A==B",
    "A=B=C",
    "A=B=",
  )
  expect Same.read(text) is none
}

test "both sides are shown as the first right that has the name" {
  spellings = spellings_of(["Béton Ltd=Dunn, Roe", "Cole Ltd=Cole", "Beton=DUNN,ROE"])
  name = each("Béton Ltd", "BE\u{301}TON LTD", "beton", "Dunn, Roe", "DUNN,ROE", "dunn , roe")
  expect spellings.name_for(name) == "Dunn, Roe"
}

test "a name is matched whole" {
  name = each("Acme Ltd North", "Ltd", "Acm", "AcmeLtd", "Acme Ltd=Acme")
  expect spellings_of(["Acme Ltd=Acme"]).name_for(name) is none
}

test "a name is on the left only once, even with the same right" {
  expect spellings_of([
    "Acme Ltd=Acme",
    "Cole=Dunn",
    "ACME  LTD={each("Acme", "Boyd")}",
  ]) fails Clash.left_twice("ACME LTD")
}

test "a name is never on both a left and a right, in any order" {
  expect spellings_of(["Acme=ACME"]) fails Clash.both_sides("Acme")
  expect spellings_of(["Acme Ltd=ACME", "Acme=Boyd"]) fails Clash.both_sides("Acme")
  expect spellings_of(["Acme=Boyd", "Acme Ltd=ACME"]) fails Clash.both_sides("Acme")
  expect spellings_of(["Acme=Boyd", "Boyd=Acme"]) fails Clash.both_sides("Acme")
}
