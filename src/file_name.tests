import extra/mbox
import ./enclosures { SkippedFile }
import ./mail { Return, log, read_parts, read_return, sheet, title }
import ./testing/envelopes { Coding }
import ./testing/samples { file, message }

table NamePiece | written: Str {
  pickup        | "Pick-up"
  tonnage       | "Tonnage"
  slash         | "/"
  backslash     | `\`
  drive         | "C:"
  dots          | ".."
  words         | " 8 March "
}

// A log of one load, under the name that these pieces make.
fn named_log(pieces: [NamePiece], extension: Str, coding: Coding) -> (Text, List<u8>) {
  name = pieces.map(piece => piece.written).join("") + extension
  quoted: Text = if coding.naming == :extended { name } else { name.replace(`\`, `\\`) }
  (name, coding.part(quoted, "stope,date,tonnes\nB,2026-03-04,2\n"))
}

fn read_beside_sheet(part: [u8]) -> Return {
  read_return(mbox.Message { bytes: message(title, [sheet, "@@"]).bytes.replace("@@", part) })
}

test "a CSV file is judged and listed by all of its name" (
  folder: List<NamePiece>,
  last: [NamePiece; 2],
  coding: Coding,
) {
  pieces = folder + last
  (name, part) = named_log(pieces, ".csv", coding)
  ending = pieces.split_where(piece => piece is :slash | :backslash).last() else []
  if not pieces.has(:pickup) and not pieces.has(:tonnage) {
    expect read_beside_sheet(part) fails :bad_file(shown, :unknown_kind) and shown == name
  } else if pieces.has(:pickup) and not ending.has(:pickup) and ending.has(:tonnage) {
    expect read_beside_sheet(part) fails :bad_file(shown, :unclear_kind) and shown == name
  } else {
    kind: Kind = if pieces.has(:pickup) { :pickup_log } else { :tonnage_sheet }
    expect read_beside_sheet(part).rows[1..].map(row => (row.file, row.kind)) == [(name, kind)]
  }
}

test "a file that isn't CSV, or has lost its boundary, is judged by all of its name" (
  pieces: [NamePiece; 4],
  coding: Coding,
) {
  (name, as_csv) = named_log(pieces, ".xlsx", coding)
  part = as_csv.replace("text/csv", "application/zip")
  buried = concat(["\nHello.\n--cxt\n", part])
  if pieces.has(:pickup) or pieces.has(:tonnage) {
    expect read_beside_sheet(part) fails :bad_file(shown, :not_csv) and shown == name
    expect read_beside_sheet(buried) fails :damaged(:buried_file)
  } else {
    expect read_beside_sheet(part).skipped == [SkippedFile { name, reason: :unrelated }]
    expect read_beside_sheet(buried).skipped == []
  }
}

test "a name may be wrapped, or have backslashes that aren't escaped" {
  found = read_parts([file("T1\\tonnage\n\tW10.csv", "stope,tonnes\nA,10\n"), file("", "PK")])
  expect found.rows[0].file == `T1\tonnage W10.csv` and found.skipped[0].name == "(unnamed)"
}

test "a PDF whose name could be either kind's is a log's" {
  signed = file("Pickup/tonnage.pdf", "%PDF", each("application/pdf", "text/csv"))
  expect read_parts([log, signed]).skipped
    == [SkippedFile { name: "Pickup/tonnage.pdf", reason: :not_csv }]
  expect read_parts([sheet, signed]) fails :bad_file("Pickup/tonnage.pdf", _)
}
