// Generated returns, and the mail that carries them. None of this uses the program's own code.
import ./envelopes { Envelope }
import ./samples

pub const stope_register = """
  stope,aliases,fired
  East,E1,2026-03-04
  West,,2026-03-10
  Côte,"C, upper",2026-03-08
  Planned,,
  """

pub table Name | written: Str | stope: Str? | fired: Str? {
  east         | "East"       | "East"      | "2026-03-04"
  shouted      | " EAST "     | "East"      | "2026-03-04"
  alias        | "E1"         | "East"      | "2026-03-04"
  west         | "west"       | "West"      | "2026-03-10"
  accented     | "CÔTE"       | "Côte"      | "2026-03-08"
  with_comma   | "C, upper"   | "Côte"      | "2026-03-08"
  planned      | "Planned"    | "Planned"   | none
  small_alias  | "e1"         | none        | none
  unknown      | "Eas"        | none        | none
}

// These are in the report's order.
pub table Contractor | spellings: [Str; 3] {
  acme               | ["Acme", "ACME", "acme"]
  acme_north         | ["Acme North", "ACME NORTH", "Acme north"]
  boyd               | ["Boyd, Roe & Co", "Boyd,Roe & Co", "BOYD , ROE & CO"]
  cote               | ["Côte", "CÔTE", "Co\u{302}te"]
  obrien             | ["O’Brien–Lee “A”", "O'Brien-Lee \"A\"", "o‘brien—lee ”a“"]
  obrien_plain       | ["OBrien Lee A", "OBRIEN LEE A", "obrien lee a"]
}

pub table Week | written: Str | monday: Str  | sunday: Str {
  first        | "2026-W10"   | "2026-03-02" | "2026-03-08"
  second       | "2026-W11"   | "2026-03-09" | "2026-03-15"
  before       | "2026-W09"   | "2026-02-23" | "2026-03-01"
  year_end     | "2026-W53"   | "2026-12-28" | "2027-01-03"
  new_year     | "2027-W01"   | "2027-01-04" | "2027-01-10"
  next_year    | "2027-W10"   | "2027-03-08" | "2027-03-14"
}

// These reach past both ends of some of the weeks.
type DayOfMonth = Int where 1 <= it <= 16
pub type Day = march(DayOfMonth) | last_year | next_january(DayOfMonth)

pub fn Day.written(self) -> Text {
  match self {
    :march(day) => "2026-03-{day.zero_pad(2)}"
    :last_year => "2025-12-31"
    :next_january(day) => "2027-01-{day.zero_pad(2)}"
  }
}

pub type Slip = blank | negative | too_fine | bad_date | extra_cell

// `other_days` go under the sheet's `other_headings`, as far as it has any.
pub data Load { name: Name, day: Day?, kilograms: u16, other_days: [Day?; 2] = [none, none] }

// Several good loads come together, so that slips are the exception.
pub type Lines = loads(List<Load>) | slip(Slip)

pub table Form  | file: Str | has_dates: Bool {
  log           | "Pickups" | true
  dated_sheet   | "tonnage" | true
  undated_sheet | "tonnage" | false
}

pub table OtherHeading | written: Str {
  drawn                | "Date drawn"
  reported             | "Report date"
  running_total        | "Tonnes to date"
  notes                | "Notes"
  untitled             | ""
}

type OtherHeadings = List<OtherHeading> where it.size <= 2

// The columns are rotated by `shift`.
pub data Sheet { form: Form, other_headings: OtherHeadings, lines: List<Lines>, shift: u8 }
type Sheets = List<Sheet> where 1 <= it.size <= 3

type Spelling = Int where 0 <= it <= 2

pub table Route | before: Str           | after: Str {
  direct        | ""                    | ""
  forwarded     | "Fwd: "               | ""
  answered      | "RE: FW: [External] " | " (resent), sorry"
}

// Another attachment, after the sheets.
pub type Extra = logo | invoice | first_sheet_again | first_sheet_renamed | first_sheet_signed

// These make a message unreadable.
pub type Fault = cut_short | deleted | no_week | workbook | no_date_column

// The field in which a mail program marks a message as deleted, and a near miss that doesn't.
pub table Mailer   | deleted: Str                   | kept: Str {
  mutt             | "X-Status: D"                  | "X-Status: AF"
  thunderbird      | "X-Mozilla-Status: 0009"       | "X-Mozilla-Status: 0001"
  thunderbird_imap | "X-Mozilla-Status2: 10200000"  | "X-Mozilla-Status2: 10100000"
  gmail            | "X-Gmail-Labels: Opened,Trash" | "X-Gmail-Labels: Opened,Mine/Trash"
}

pub data Letter {
  contractor: Contractor,
  spelling: Spelling,
  week: Week,
  sheets: Sheets,
  route: Route,
  envelope: Envelope,
  extra: Extra?,
  fault: Fault?,
  mailer: Mailer,
}

// Two letters seldom have the same contractor and week by chance, so `repeat`
// gives a letter an earlier one's, and perhaps its sheets too.
pub type Step = send(Letter) | repeat(Letter, earlier: u8, has_same_sheets: Bool)

pub fn from_steps(steps: [Step]) -> List<Letter> {
  var sent = List<Letter>()
  for step in steps {
    sent.push(match step {
      :repeat(letter, earlier, has_same_sheets) if not sent.is_empty() => {
        first = sent[Int(earlier) % sent.size]
        sheets = if has_same_sheets { first.sheets } else { letter.sheets }
        Letter { ..letter, contractor: first.contractor, week: first.week, sheets }
      }
      :send(letter) | :repeat(letter, _, _) => letter
    })
  }

  sent
}

pub fn decimal(kilograms: Int) -> Text { "{kilograms / 1000}.{(kilograms % 1000).zero_pad(3)}" }

fn Sheet.line(
  self,
  stope: Str,
  tonnes: Str,
  date: Str,
  truck: Str = "7",
  others: [Text] = [],
) -> Text {
  var cells: List<Text> = [if stope.has(',') { "\"{stope}\"" } else { stope }, tonnes, truck]
  if @form.has_dates { cells.push(date) }
  for at in 0..@other_headings.size { cells.push(others.get(at) else "") }
  first = Int(@shift) % cells.size
  (cells[first..] + cells[..first]).join(",") + "\n"
}

pub fn Sheet.csv(self) -> Text {
  other_headings: List<Text> = @other_headings.map(heading => copy heading.written)
  var text = if @shift % 3 == 0 {
    @line("stope", "tonnes", "date", "truck", other_headings)
  } else {
    @line("Stope", " Tonnage", "Pickup_Date", "Truck", other_headings)
  }

  for lines in @lines {
    match lines {
      :loads(loads) => for load in loads {
        date: Text = load.day?.written() else ""
        others: List<Text> = load.other_days.map(day => day?.written() else "")
        text += @line(load.name.written, decimal(load.kilograms), date, others: others)
      }
      :slip(:blank) => text += if @shift % 2 == 0 { "\n" } else { @line("", " ", "", "") }
      :slip(:negative) => text += @line("East", "-1", "2026-03-05")
      :slip(:too_fine) => text += @line("East", "0.0005", "2026-03-05")
      :slip(:bad_date) => text += @line("East", "1", "5/3/26")
      :slip(:extra_cell) => text += @line("East", "1,250", "2026-03-05")
    }
  }

  text
}

pub fn Letter.file_name(self, at: Int) -> Text { "{@sheets[at].form.file} {at + 1}.csv" }
pub fn Letter.name(self) -> Text { @contractor.spellings[@spelling] }

pub fn Letter.subject(self) -> Text {
  week = if @fault == :no_week { "last week" } else { @week.written }
  "{@route.before}Survey return: {@name()}, {week}{@route.after}"
}

fn Letter.sheet_part(self, at: Int, coding: Int) -> List<u8> {
  @envelope.codings[coding].part(@file_name(at), @sheets[at].csv())
}

pub fn Letter.parts(self) -> List<List<u8>> {
  var parts = List.filled_by(@sheets.size, at => @sheet_part(at, at))
  match @extra {
    none => {}
    some(:logo) => parts.push(concat([samples.picture("logo.png")]))
    some(:invoice) => parts.push(concat([samples.file("invoice.pdf", "%PDF")]))
    some(:first_sheet_signed) => parts.push(concat([samples.file("{@file_name(0)}.pdf", "%PDF")]))
    some(:first_sheet_again) => parts.push(@sheet_part(0, 2))
    some(:first_sheet_renamed) =>
      parts.push(@envelope.codings[2].part("Copy of {@file_name(0)}", @sheets[0].csv()))
  }

  if @fault == :workbook { parts.push(concat([samples.file("tonnage.xlsx", "PK")])) }
  if @fault == :no_date_column {
    parts.push(concat([samples.file("pickups.csv", "stope,tonnes")]))
  }

  parts
}

pub fn Letter.mail(self) -> List<u8> {
  whole = @envelope.message(@subject(), @parts())
  match @fault {
    some(:cut_short) => copy whole[..whole.size - "--outer--\r\n".size]
    some(:deleted) => concat([@mailer.deleted, "\n", whole])
    else => concat([@mailer.kept, "\n", whole])
  }
}

pub fn mailbox(letters: [Letter]) -> List<u8> {
  letters.flat_map(letter => concat([samples.from_line, "\n", letter.mail(), "\n"]))
}

// Loads seldom come near each other by chance, so this is a stope's ore as both a sheet and a log
// give it. The log is out by `gap` kilograms, and may have another pickup on `other_day`.
type Gap = Int where -25 <= it <= 25
pub data Drawing { name: Name, gap: Gap, other_day: Day? }

// The letter with a sheet and a log of this ore, picked up on the last day of its week.
pub fn Letter.with_drawings(self, drawings: [Drawing]) -> Letter {
  sunday: Day = match @week {
    :first => :march(8)
    :second => :march(15)
    :before => :march(1)
    :year_end => :next_january(3)
    :new_year => :next_january(10)
    :next_year => return self
  }

  var drawn = List<Load>(), picked = List<Load>()
  for drawing in drawings {
    name = drawing.name
    drawn.push(Load { name, day: none, kilograms: 1000 })
    picked.push(Load { name, day: sunday, kilograms: u16(1000 + drawing.gap) })
    if drawing.other_day is some(day) { picked.push(Load { name, day, kilograms: 1 }) }
  }

  sheet = Sheet { form: :undated_sheet, other_headings: [], lines: [:loads(drawn)], shift: 0 }
  Letter { ..self, sheets: [sheet, Sheet { ..sheet, form: :log, lines: [:loads(picked)] }] }
}

// One `--same`, with each name in any of its spellings.
pub data Pair { left: Contractor, right: Contractor, spellings: [Spelling; 2] }

pub fn Pair.right_name(self) -> Text { @right.spellings[@spellings[1]] }

pub fn Pair.option(self) -> Text {
  value = "{@left.spellings[@spellings[0]]}={@right_name()}"
  "--same '{value.replace("'", `'"'"'`)}'"
}

// Leaves out each pair that would have the command line refused.
pub fn without_clashes(pairs: [Pair]) -> List<Pair> {
  var kept = List<Pair>()
  for pair in pairs {
    clashes = kept.any(
      earlier => pair.left == earlier.left
        or pair.left == earlier.right
        or pair.right == earlier.left
    )
    if pair.left != pair.right and not clashes { kept.push(pair) }
  }

  kept
}
