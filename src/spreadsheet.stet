// Reads CSV files that people save from a spreadsheet, with the headings in the first row.
import csv
import unicode

// `number` is the one that a spreadsheet shows beside the row.
pub data Row { number: Int, cells: List<Text> }

pub data Spreadsheet { headings: List<Text>, rows: List<Row> }

pub type Error = invalid_csv(csv.ParseError) | missing_column(Text) | repeated_column(Text)

pub fn Error.message(self) -> Text {
  match self {
    :invalid_csv(error) => "line {error.line} isn't valid CSV: {error.kind.message()}"
    :missing_column(heading) => "there's no \"{heading}\" column"
    :repeated_column(heading) => "there's more than one \"{heading}\" column"
  }
}

// Trims each cell, and leaves out the rows that have nothing in them.
pub fn parse(text: Str) -> Spreadsheet {
  var reader = csv.reader(text, ','), rows = List<Row>()
  while (reader.next() catch error { fail Error.invalid_csv(error) }) {
    cells: List<Text> = reader.row.map(cell => copy unicode.trim(cell))
    if cells.any(cell => not cell.is_empty()) {
      rows.push(Row { number: reader.row_number, cells })
    }
  }

  if rows.is_empty() { return Spreadsheet { headings: [], rows } }
  headings = rows.remove(0).cells.map(heading => heading.lower_ascii().replace("_", " "))
  Spreadsheet { headings, rows }
}

// Finds the column that has one of these headings. Errors call it by the first of them.
pub fn Spreadsheet.optional_column(self, names: [Str]) -> Size? {
  if @headings.count(heading => names.has(heading)) > 1 { fail Error.repeated_column(names[0]) }
  @headings.find_where(heading => names.has(heading))
}

pub fn Spreadsheet.column(self, names: [Str]) -> Size {
  @optional_column(names) else fail Error.missing_column(names[0])
}

// A row with another number of cells may have been split at a comma, as in 1,250, so its cells
// can't be trusted to be under the right headings.
pub fn Spreadsheet.fits(self, row: Row) -> Bool { row.cells.size == @headings.size }
