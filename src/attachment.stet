// Tonnage sheets and pickup logs, and the rows in them.
import time { Date }
import ./spreadsheet

type Tonnes = Decimal(3)
pub type Kilograms = Int where it >= 0

pub type Kind = tonnage_sheet | pickup_log

// Ore that a row says was drawn. `stope` is the name as the contractor wrote it.
pub data Haul { kind: Kind, stope: Text, date: Date?, weight: Kilograms }

pub type Flaw = wrong_cell_count | bad_tonnes(Text) | bad_date(Text)
pub type Content = haul(Haul) | unreadable(Flaw)
pub data Row { file: Text, number: Int, content: Content }

// A name with both words is a pickup log's, so that its rows need dates.
pub fn Kind.of_file(name: Str) -> Kind? {
  lower = name.lower_ascii()
  if lower.contains("pickup") { return :pickup_log }
  if lower.contains("tonnage") { :tonnage_sheet } else { none }
}

fn parse_haul(kind: Kind, stope: Str, tonnes: Str, date_cell: Str) -> Content {
  // A pickup can't get past the firing date by having no date.
  claim if result is :haul(haul) and kind is :pickup_log { haul.date is not none }

  amount = Tonnes.read(tonnes) else return :unreadable(:bad_tonnes(tonnes))
  weight = Kilograms.of(amount.units) else return :unreadable(:bad_tonnes(tonnes))
  date = Date.parse(date_cell)
  may_be_undated = kind is :tonnage_sheet and date_cell.is_empty()
  if date is none and not may_be_undated { return :unreadable(:bad_date(date_cell)) }
  :haul(Haul { kind, stope, date, weight })
}

const date_headings: [Str] = ["date", "pickup date"]

pub fn parse_rows(file: Str, kind: Kind, text: Str) -> List<Row> {
  sheet = spreadsheet.parse(text)
  stope = sheet.column(["stope"])
  tonnes = sheet.column(["tonnes", "tonnage"])
  date: Size? = match kind {
    :tonnage_sheet => sheet.optional_column(date_headings)
    :pickup_log => sheet.column(date_headings)
  }

  sheet.rows.map(row => {
    content: Content = if sheet.fits(row) {
      date_cell: Str = if date is some(at) { row.cells[at] } else { "" }
      parse_haul(kind, row.cells[stope], row.cells[tonnes], date_cell)
    } else {
      :unreadable(:wrong_cell_count)
    }

    Row { file, number: row.number, content }
  })
}
