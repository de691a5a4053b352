// Reads one attachment as a tonnage sheet or a pickup log.
import extra/mime
import ./attachment { Kind, Row }
import ./file_name { could_be_either_kind, kind_of, name_of }
import ./spreadsheet

pub data File { name: Text, contents: Contents, rows: List<Row> }

// The cells are shared, so that a set can hold them without a copy.
pub data Contents { kind: Kind, cells: Frozen<List<List<Text>>> }

pub type FileProblem =
  | unknown_kind
  | unclear_kind
  | not_csv
  | undecodable(mime.DecodeError)
  | bad_layout(spreadsheet.Error)

// Returns none for a file that has nothing to do with the return, such as an invoice.
pub fn read_file(part: mime.Part) -> File? {
  spec written = name_of(part)
  claim if succeeds {
    if kind_of(part) is some(named_kind) {
      parsed = spreadsheet.parse(part.text_lossy())
      part.decoded_body_strict() succeeds
        and result == File {
          name: written,
          contents: Contents { kind: named_kind, cells: Frozen.of(parsed.comparable_cells()) },
          rows: attachment.parse_rows(written, named_kind, parsed),
        }
    } else {
      result is none
    }
  }

  // A good file is never turned away.
  claim if kind_of(part) is some(named_kind) and written.lower_ascii().ends_with(".csv") {
    succeeds
      == (not could_be_either_kind(written)
        and part.decoded_body_strict() succeeds
        and spreadsheet.parse(part.text_lossy()) returns parsed
        and attachment.parse_rows(written, named_kind, parsed) succeeds)
  }

  name = name_of(part)
  is_csv = name.lower_ascii().ends_with(".csv") or part.headers.content_type() == "text/csv"
  kind = Kind.of_file(name) else {
    if is_csv { fail FileProblem.unknown_kind }
    return none
  }

  if not is_csv { fail FileProblem.not_csv }
  if could_be_either_kind(name) { fail FileProblem.unclear_kind }

  // Damage in transit could change a figure, so it's refused. But spreadsheets seldom say which
  // charset they saved, and a wrong guess at that can only garble a name.
  _ = part.decoded_body_strict() catch error { fail FileProblem.undecodable(error) }
  sheet = spreadsheet.parse(part.text_lossy()) catch error { fail FileProblem.bad_layout(error) }
  rows = attachment.parse_rows(name, kind, sheet) catch error { fail FileProblem.bad_layout(error) }
  File { name, contents: Contents { kind, cells: Frozen.of(sheet.comparable_cells()) }, rows }
}
