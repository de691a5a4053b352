const sample = """
  stope,aliases,fired
  North 12,N12; 12 North;,2026-03-02
  Große Linse,,
  """

fn match_for(name: Str) -> Text? { parse(sample).find(name)?.name }

test "a register gives each stope's name, aliases and firing date" {
  expect parse(sample).stopes == [
    Stope { name: "North 12", aliases: ["N12", "12 North"], fired: Date.of(2026, 3, 2) },
    Stope { name: "Große Linse", aliases: [], fired: none },
  ]
}

test "a name matches whatever its case and the spaces around it" {
  expect match_for(each("North 12", "NORTH 12", " north 12\u{a0}")) == "North 12"
  expect match_for("GROSSE LINSE") == "Große Linse"
}

test "an alias matches as it's written" {
  expect match_for(each("N12", "12 North")) == "North 12"
  expect match_for("n12") is none
}

test "a name that's only close to a stope's doesn't match" {
  expect match_for(each("", "North", "North  12", "North12", "North 120", "N1")) is none
}

test "two stopes can't share a name or an alias" {
  second = each("north 12,,", "n12,,", "South 3,NORTH 12,", "South 3,S3;N12,")
  expect parse("{sample}\n{second}") fails InvalidRow {
    number: 4,
    problem: :name_taken(_, "North 12"),
  }
}

test "a stope may repeat its own name as an alias" {
  expect parse("name,aliases,firing date\nA,a;A;A,\n").find("a")?.name == "A"
}

test "a mistake in the register is refused" {
  expect parse("{sample}\n,S3,") fails InvalidRow { number: 4, problem: :no_name }
  expect parse("{sample}\nS,,2026-02-30") fails InvalidRow { problem: :bad_date("2026-02-30"), .. }
  expect parse("{sample}\nS,S3,S4,2026-03-02") fails InvalidRow { problem: :wrong_cell_count, .. }
  expect parse("stope,aliases\n") fails spreadsheet.Error.missing_column("fired")
}

test "a curled apostrophe or a longer dash names another stope" {
  stopes = parse("stope,aliases,fired\nKing's 1-2,K-2,2026-03-04\n")
  expect stopes.find("king's 1-2") is not none and stopes.find("K-2") is not none
  expect stopes.find(each("King’s 1-2", "King's 1–2", "K–2")) is none
}
