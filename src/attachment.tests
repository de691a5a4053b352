fn rows_in(file: Str, kind: Kind, text: Str) -> List<Row> {
  parse_rows(file, kind, spreadsheet.parse(text))
}

fn content_of(kind: Kind, line: Str) -> Content {
  rows_in("file.csv", kind, "stope,tonnes,date\n{line}\n")[0].content
}

test "a file's name says what it is" {
  expect Kind.of_file("W10 Tonnage.csv") == :tonnage_sheet
  expect Kind.of_file(each("PICKUPS.CSV", "pickup-tonnage.csv")) == :pickup_log
  expect Kind.of_file("fuel.csv") is none
}

test "columns may come in any order, among others" {
  haul = Haul { kind: :pickup_log, stope: "N12", date: Date.of(2026, 3, 4), weight: 41_500 }
  expect rows_in("p.csv", :pickup_log, "Pickup date,Truck,Tonnes,Stope\n2026-03-04,7,41.5, N12")
    == [Row { file: "p.csv", kind: :pickup_log, number: 2, content: :haul(haul) }]
}

test "only a tonnage sheet may do without dates" {
  text = "stope,tonnage\nA,0\n"
  expect rows_in("f", :tonnage_sheet, text)[0].content is :haul(Haul { date: none, .. })
  expect rows_in("f", :pickup_log, text) fails :missing_column("date")
  expect content_of(:tonnage_sheet, "A,1,") is :haul(Haul { date: none, .. })
  expect content_of(:pickup_log, "A,1,") == :unreadable(:bad_date(""))
}

test "a sheet's dates aren't overlooked because of the spacing in their heading" {
  heading = each("Pickup  date", "\"Pickup\ndate\"", "pickup\u{a0}date", "Pickup_ Date")
  rows = rows_in("f", :tonnage_sheet, "stope,tonnes,{heading}\nA,1,2026-03-03\n")
  expect rows[0].content is :haul(haul) and haul.date == Date.of(2026, 3, 3)
}

test "a date is never guessed at" {
  date = each("03/04/2026", "2026-02-30", "2026-3-4", "Tuesday")
  expect content_of(each(Kind.all), "A,1,{date}") == :unreadable(:bad_date(date))
}

test "tonnes are exact to the kilogram, and never negative" {
  expect content_of(:tonnage_sheet, "A,0.001,") is :haul(Haul { weight: 1, .. })
  expect content_of(:tonnage_sheet, "A,2.50000,") is :haul(Haul { weight: 2500, .. })
  tonnes = each("", "-1", "0.0005", "12 t", "1,250", "NaN", "9223372036854775.808")
  expect content_of(:tonnage_sheet, "A,\"{tonnes}\",") == :unreadable(:bad_tonnes(tonnes))
}

test "a row with too many or too few cells is unreadable" {
  expect content_of(:tonnage_sheet, each("A,1,250,", "A,1")) == :unreadable(:wrong_cell_count)
}

test "an invisible character doesn't hide a sheet's dates" {
  rows = rows_in("f", :tonnage_sheet, "stope,tonnes,date\u{200b}\nA,1,2026-03-03\n")
  expect rows[0].content is :haul(haul) and haul.date == Date.of(2026, 3, 3)
}

test "a sheet's dates aren't overlooked because their heading has a hyphen or a colon" {
  heading = each("Pick-up date", "Date:")
  rows = rows_in("f", :tonnage_sheet, "stope,tonnes,{heading}\nA,1,2026-03-03\n")
  expect rows[0].content is :haul(haul) and haul.date == Date.of(2026, 3, 3)
}

expect Kind.of_file("Pick-up tonnage.csv") == :pickup_log

test "however the words of a pickup date are joined, an early pickup keeps its date" {
  joints = ["", " ", "_", "-", " - ", "\n", "\u{2010}", "\u{2011}", "\u{2013}", "\u{ad}"]
  pickup = "Pick{each(joints)}{each("up", "Up")}"
  heading = "{pickup}{each(joints)}date{each("", ":", " :")}"
  rows = rows_in("f", each(Kind.all), "stope,tonnes,\"{heading}\"\nA,1,2026-03-03\n")
  expect rows[0].content is :haul(haul) and haul.date == Date.of(2026, 3, 3)
  expect Kind.of_file("{pickup} tonnage.csv") == :pickup_log
}

test "a date of something else isn't taken for the pickup's" {
  heading = each("Date fired", "Report date", "Up-date", "Dates worked")
  rows = rows_in("f", :tonnage_sheet, "stope,tonnes,{heading}\nA,1,2026-03-03\n")
  expect rows[0].content is :haul(Haul { date: none, .. })
}

fn other_date_in(text: Str) -> Date? {
  :haul(haul) = rows_in("f", :tonnage_sheet, text)[0].content else panic("that row is readable")
  haul.other_date
}

test "the other date is the earliest whole cell in the ignored columns of a sheet with no dates" {
  expect other_date_in("a,stope,b,tonnes,c\n2026-03-05,A, 2026-03-02 ,1,2026-03-03")
    == Date.of(2026, 3, 2)
  expect other_date_in("stope,tonnes,a\nA,1,{each("2/3/26", "2026-03-02 08:00", "2026-02-30")}")
    is none
  expect other_date_in("stope,tonnes\n2026-03-02,1") is none
  expect other_date_in("stope,tonnes,date,a\nA,1,{each("", "2026-03-05")},2026-03-02") is none
}
