// Reads CSV files that people save from a spreadsheet, with the headings in the first row.
import csv
import system
import unicode
import ./typed

// `number` is the one that a spreadsheet shows beside the row.
pub data Row { number: Int, cells: List<Text> }

pub data Spreadsheet { headings: List<Text>, rows: List<Row> }

pub type Error = invalid_csv(csv.ParseError) | missing_column(Text) | repeated_column(Text)

pub fn Error.message(self) -> Text {
  match self {
    :invalid_csv(error) => "line {error.line} isn't valid CSV: {error.kind.message()}"
    :missing_column(heading) => "there's no \"{heading}\" column"
    :repeated_column(heading) => "there's more than one \"{heading}\" column"
  }
}

fn trimmed(record: [Text]) -> List<Text> {
  claim result.size == record.size
  claim every at, cell in result { cell == unicode.trim(record[at]) }

  record.map(cell => copy unicode.trim(cell))
}

// The cells of each record that has something in it.
pub spec fn filled(records: [List<Text>]) -> List<List<Text>> {
  records.map(record => trimmed(record)).filter(cells => any cell in cells { cell != "" })
}

fn read_rows(text: Str) -> List<Row> {
  claim succeeds == (csv.rows(text, ',') succeeds)
  claim if succeeds { result.map(row => row.cells) == filled(csv.rows(text, ',')) }

  var reader = csv.reader(text, ','), rows = List<Row>()

  // `seen` is the records so far, which are the start of the table that the csv package specifies.
  spec whole = csv.without_bom(text, true)
  spec table = csv.table_of(whole, ',')
  spec var seen = List<List<Text>>()
  while (reader.next() catch error { fail Error.invalid_csv(error) }) {
    invariant reader.separator_byte() == ',' and not reader.is_exact() and not reader.has_failed()
    invariant reader.names.size == 0 and reader.max_cells == system.no_limit
    invariant csv.is_table(whole, ',', system.no_limit)
      == csv.is_table(reader.remaining(), ',', system.no_limit)
    invariant seen.size <= table.size
    invariant table[seen.size..] == csv.table_of(reader.remaining(), ',')
    invariant csv.has_same_cells(seen, table[..seen.size])
    invariant rows.map(row => row.cells) == filled(seen)

    spec seen = seen + [reader.row]
    cells = trimmed(reader.row)
    if cells.any(cell => not cell.is_empty()) {
      rows.push(Row { number: reader.row_number, cells })
    }
  }

  rows
}

// Columns are looked up by this form of their headings, as in "firingdate".
fn as_heading(cell: Str) -> Text { typed.squeeze(cell).trim_suffix(":") }

// Trims each cell, and leaves out the rows that have nothing in them.
pub fn parse(text: Str) -> Spreadsheet {
  claim succeeds == (csv.rows(text, ',') succeeds)

  // The first record is the headings, and each of the others becomes one row.
  claim if succeeds {
    records = filled(csv.rows(text, ','))
    if records.is_empty() {
      result.headings.is_empty() and result.rows.is_empty()
    } else {
      result.headings == records[0].map(cell => as_heading(cell))
        and result.rows.map(row => row.cells) == records[1..]
    }
  }

  var rows = read_rows(text)
  if rows.is_empty() { return Spreadsheet { headings: [], rows } }
  headings = rows.remove(0).cells.map(cell => as_heading(cell))
  Spreadsheet { headings, rows }
}

// The headings and then each row, in a form that's the same for every copy of a file. A cell may
// have line endings inside it, and a heading may have capitals that aren't ASCII.
pub fn Spreadsheet.comparable_cells(take self) -> List<List<Text>> {
  claim result
    == [(old @headings).map(heading => unicode.fold_full(heading))]
      + (old @rows).map(row => with_line_feeds(row.cells))

  var records: List<List<Text>> = [@headings.map(heading => unicode.fold_full(heading))]
  for row in take @rows { records.push(with_line_feeds(take row.cells)) }
  records
}

fn with_line_feeds(take cells: List<Text>) -> List<Text> {
  claim result.size == (old cells).size
  claim every at, cell in old cells {
    result[at] == if cell.contains("\r\n") { cell.replace("\r\n", "\n") } else { cell }
  }

  for edit cell in cells {
    if cell.contains("\r\n") { cell = cell.replace("\r\n", "\n") }
  }

  cells
}

pub spec fn Spreadsheet.count_columns(self, names: [Str]) -> Int {
  @headings.count(heading => names.has(heading))
}

// Finds the column that has one of these headings. Errors call it by the first of them.
pub fn Spreadsheet.optional_column(self, names: [Str]) -> Size? {
  claim fails == (@count_columns(names) > 1)
  claim if succeeds {
    every at, heading in @headings { names.has(heading) == (result == at) }
  }

  claim if succeeds and result is some(at) { at < @headings.size }

  if @headings.count(heading => names.has(heading)) > 1 { fail Error.repeated_column(names[0]) }
  @headings.find_where(heading => names.has(heading))
}

pub fn Spreadsheet.column(self, names: [Str]) -> Size {
  claim succeeds == (@count_columns(names) == 1)
  claim if succeeds {
    result < @headings.size and @optional_column(names) == result
  }

  @optional_column(names) else fail Error.missing_column(names[0])
}

// A row with another number of cells may have been split at a comma, as in 1,250, so its cells
// can't be trusted to be under the right headings.
pub fn Spreadsheet.fits(self, row: Row) -> Bool { row.cells.size == @headings.size }
