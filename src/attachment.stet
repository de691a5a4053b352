// Tonnage sheets and pickup logs, and the rows in them.
import time { Date }
import ./spreadsheet { Spreadsheet }
import ./typed

type Tonnes = Decimal(3)
pub type Kilograms = Int where it >= 0

pub type Kind = tonnage_sheet | pickup_log

// Ore that a row says was drawn. `stope` is the name as the contractor wrote it. If its sheet has
// no date column, `other_date` is the earliest date in the row's ignored columns.
pub data Haul { kind: Kind, stope: Text, date: Date?, weight: Kilograms, other_date: Date? = none }

pub type Flaw = wrong_cell_count | bad_tonnes(Text) | bad_date(Text)
pub type Content = haul(Haul) | unreadable(Flaw)
pub data Row { file: Text, kind: Kind, number: Int, content: Content }

spec fn without_other_date(content: Content) -> Content {
  if content is :haul(haul) { :haul(Haul { ..haul, other_date: none }) } else { content }
}

// Whether two rows give the same stope, date and tonnes, whatever is in their ignored columns.
pub fn Content.agrees_with(self, other: Content) -> Bool {
  claim result == (without_other_date(self) == without_other_date(other))

  if self is :haul(a) and other is :haul(b) {
    a.kind == b.kind and a.stope == b.stope and a.date == b.date and a.weight == b.weight
  } else {
    self == other
  }
}

pub spec fn all_agree(a: [Content], b: [Content]) -> Bool {
  a.size == b.size and every at in 0..a.size { a[at].agrees_with(b[at]) }
}

// Whether two lists of rows agree, one by one. `content_of` saves the caller from copying them.
pub fn rows_agree<T>(a: [T], b: [T], content_of: fn(T) -> read Content) -> Bool {
  claim result == all_agree(a.map(row => copy content_of(row)), b.map(row => copy content_of(row)))

  a.size == b.size and every at, row in a { content_of(row).agrees_with(content_of(b[at])) }
}

// A name with both words is a pickup log's, so that its rows need dates.
pub fn Kind.of_file(name: Str) -> Kind? {
  words = typed.squeeze(name)
  if words.contains("pickup") { return :pickup_log }
  if words.contains("tonnage") { :tonnage_sheet } else { none }
}

// What a row with these cells says. It's only unreadable if the cell that it blames is bad.
spec fn says(content: Content, kind: Kind, stope: Str, tonnes: Str, date: Str) -> Bool {
  has_good_tonnes = Tonnes.read(tonnes) is some(amount) and amount.units >= 0
  has_good_date = Date.parse(date) is not none or (kind == :tonnage_sheet and date == "")
  match content {
    :haul(haul) => has_good_date
      and haul.kind == kind
      and haul.stope == stope
      and haul.date == Date.parse(date)
      and Tonnes.read(tonnes) is some(amount)
      and haul.weight == amount.units
    :unreadable(:bad_tonnes(cell)) => cell == tonnes and not has_good_tonnes
    :unreadable(:bad_date(cell)) => cell == date and not has_good_date
    :unreadable(:wrong_cell_count) => false
  }
}

fn parse_haul(kind: Kind, stope: Str, tonnes: Str, date_cell: Str, other_date: Date?) -> Content {
  claim says(result, kind, stope, tonnes, date_cell)
  claim if result is :haul(haul) { haul.other_date == other_date }

  // A pickup can't get past the firing date by having no date, or by having its date misread.
  claim if result is :haul(haul) and kind is :pickup_log { haul.date is not none }
  claim if result is :haul(haul) and date_cell != "" {
    haul.date is some(date) and time.date_text(date) == date_cell
  }

  amount = Tonnes.read(tonnes) else return :unreadable(:bad_tonnes(tonnes))
  weight = Kilograms.of(amount.units) else return :unreadable(:bad_tonnes(tonnes))
  date = Date.parse(date_cell)
  may_be_undated = kind is :tonnage_sheet and date_cell.is_empty()
  if date is none and not may_be_undated { return :unreadable(:bad_date(date_cell)) }
  :haul(Haul { kind, stope, date, weight, other_date })
}

const date_headings: [Str] = ["date", "pickupdate"]

// This is empty if there's no such column.
spec fn cell_under(names: [Str], sheet: Spreadsheet, line: spreadsheet.Row) -> Str {
  at = sheet.headings.find_where(heading => names.has(heading)) else return ""
  line.cells.get(at) else ""
}

spec fn is_earliest_other_date(found: Date?, sheet: Spreadsheet, line: spreadsheet.Row) -> Bool {
  if sheet.count_columns(["date", "pickupdate"]) > 0 { return found is none }
  (found is none or any at in 0..line.cells.size { ignored_date(sheet, line, at) == found })
    and every at in 0..line.cells.size {
      if ignored_date(sheet, line, at) is some(date) {
        found is some(earliest) and not (date < earliest)
      }
    }
}

spec fn ignored_date(sheet: Spreadsheet, line: spreadsheet.Row, at: Int) -> Date? {
  if (try sheet.headings.get(at)) is "stope" | "tonnes" | "tonnage" { return none }
  Date.parse(try line.cells.get(at))
}

spec fn is_earliest(found: Date?, cells: [Text], except: [Size]) -> Bool {
  (found is none
      or any at in 0..cells.size { not except.has(at) and Date.parse(cells[at]) == found })
    and every at in 0..cells.size {
      if not except.has(at) and Date.parse(cells[at]) is some(date) {
        found is some(earliest) and not (date < earliest)
      }
    }
}

fn earliest_date(cells: [Text], except: [Size]) -> Date? {
  claim is_earliest(result, cells, except)

  var earliest: Date? = none
  for at, cell in cells {
    if not except.has(at) and Date.parse(cell) is some(date) {
      earliest = min(date, earliest else date)
    }
  }

  earliest
}

spec fn is_read_from(
  content: Content,
  kind: Kind,
  sheet: Spreadsheet,
  line: spreadsheet.Row,
) -> Bool {
  if line.cells.size != sheet.headings.size { return content == :unreadable(:wrong_cell_count) }
  stope = cell_under(["stope"], sheet, line)
  tonnes = cell_under(["tonnes", "tonnage"], sheet, line)
  says(content, kind, stope, tonnes, cell_under(["date", "pickupdate"], sheet, line))
    and if content is :haul(haul) { is_earliest_other_date(haul.other_date, sheet, line) }
}

spec fn has_columns(sheet: Spreadsheet, kind: Kind) -> Bool {
  dates = sheet.count_columns(["date", "pickupdate"])
  sheet.count_columns(["stope"]) == 1
    and sheet.count_columns(["tonnes", "tonnage"]) == 1
    and (dates == 1 or (dates == 0 and kind == :tonnage_sheet))
}

pub fn parse_rows(file: Str, kind: Kind, sheet: Spreadsheet) -> List<Row> {
  claim succeeds == has_columns(sheet, kind)

  // Each line of the file becomes one row, with the stope, tonnes and dates that are in its cells.
  claim if succeeds {
    result.size == sheet.rows.size and every at, row in result {
      line = sheet.rows[at]
      row.file == file
        and row.kind == kind
        and row.number == line.number
        and is_read_from(row.content, kind, sheet, line)
    }
  }

  stope = sheet.column(["stope"])
  tonnes = sheet.column(["tonnes", "tonnage"])
  date: Size? = match kind {
    :tonnage_sheet => sheet.optional_column(date_headings)
    :pickup_log => sheet.column(date_headings)
  }

  sheet.rows.map(row => {
    content: Content = if sheet.fits(row) {
      date_cell: Str = if date is some(at) { row.cells[at] } else { "" }
      other_date = if date is none {
        earliest_date(row.cells, except: [stope, tonnes])
      } else {
        none
      }

      parse_haul(kind, row.cells[stope], row.cells[tonnes], date_cell, other_date)
    } else {
      :unreadable(:wrong_cell_count)
    }

    Row { file, kind, number: row.number, content }
  })
}
