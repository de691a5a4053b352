import ./mail { log, read_parts, sheet, stopes }
import ./testing/samples { file, picture }

test "a logo is ignored, and other files are noted" {
  other = each("invoice.pdf", "scan.png")
  content_type = if other == "scan.png" { "image/png" } else { "application/pdf" }
  found = read_parts([picture("logo.png"), sheet, file(other, "x", content_type)])
  expect stopes(found) == ["A"]
  expect found.skipped == [SkippedFile { name: other, reason: :unrelated }]
}

test "a photo or a scan is noted, even if it isn't marked as an attachment" {
  disposition = each("", "Content-Disposition: inline; filename=IMG_0412.jpeg\n")
  photo = "Content-Type: image/jpeg; name=IMG_0412.jpeg\n{disposition}\nJFIF"
  expect read_parts([sheet, photo]).skipped
    == [SkippedFile { name: "IMG_0412.jpeg", reason: :unrelated }]
}

expect read_parts([log, picture("tonnage.png")]) fails :bad_file("tonnage.png", :not_csv)

test "one unreadable file refuses the whole return" {
  expect read_parts([sheet, file("pickups.xlsx", "PK")]) fails :bad_file("pickups.xlsx", :not_csv)
  expect read_parts([sheet, file("loads.csv", "stope,tonnes")]) fails :bad_file(_, :unknown_kind)
  expect read_parts([sheet, file("pickups.csv", "stope,tonnes")]) fails :bad_file(
    _,
    :bad_layout(:missing_column("date")),
  )
  expect read_parts([sheet, log.replace("c3Rv", "c3R*")]) fails :bad_file(_, :undecodable(_))
}

type Format = csv | broken_csv | pdf | pdf_marked_as_csv | workbook

table Enclosure    | file_name: Str        | is_log: Bool | format: Format {
  sheet            | "tonnage.csv"         | false        | :csv
  broken_sheet     | "tonnage 2.csv"       | false        | :broken_csv
  signed_sheet     | "tonnage signed.pdf"  | false        | :pdf
  mislabeled_sheet | "tonnage.csv.Pdf"     | false        | :pdf_marked_as_csv
  workbook         | "tonnage.pdf.xlsx"    | false        | :workbook
  log              | "pickups.csv"         | true         | :csv
  signed_log       | "Pick-up tonnage.PDF" | true         | :pdf
}

fn Enclosure.part(self, tonnes: Int) -> Text {
  match @format {
    :csv => file(@file_name, "stope,date,tonnes\nA,2026-03-04,{tonnes}\n")
    :broken_csv => file(@file_name, "stope\n")
    :pdf => file(@file_name, "%PDF-1.4", "application/pdf")
    :pdf_marked_as_csv => file(@file_name, "%PDF-1.4", "text/csv")
    :workbook => file(@file_name, "PK")
  }
}

test "in any order, the only unreadable file that's passed over is a PDF with a good CSV file" {
  sent = [each(Enclosure.all), each(Enclosure.all), each(Enclosure.all)]
  parts = List.filled_by(3, at => sent[at].part(at))
  (good, unread) = (sent.filter(one => one.format == :csv), sent.filter(one => one.format != :csv))
  blamed = unread.first_where(
    one => not (one.format is :pdf | :pdf_marked_as_csv
      and good.any(other => other.is_log == one.is_log))
  )
  if blamed is some(first) {
    expect read_parts(parts) fails :bad_file(name, _) and name == first.file_name
  } else {
    found = read_parts(parts)
    expect found.rows.map(row => row.file) == good.map(one => copy one.file_name)
    expect found.skipped.map(skipped => skipped.name) == unread.map(one => copy one.file_name)
  }
}
