// Hand-made damage comes first. The generated tests then cut mail short and change its bytes, to
// see what that adds to the totals.
import codec
import sim
import extra/mbox
import ./enclosures { SkippedFile }
import ./intake { intake_of }
import ./mail { log, read_parts, read_text, sheet, stopes, title }
import ./report { render }
import ./testing/letters { Letter, stope_register }
import ./testing/model
import ./testing/samples { file, message, picture }

test "a message that was cut short is refused" {
  expect read_text(message(title, [sheet]).trim_suffix("--cut--\n")) fails :damaged(
    :malformed(:missing_final_boundary)
  )
}

test "a message that's just one file isn't counted if it stops in the middle of a figure" {
  start = "Subject: {title}\nContent-Type: text/csv; name=tonnage.csv\n\nstope,tonnes\nA,12"
  expect stopes(read_text("{start}50\nB,700\n")) == ["A", "B"]
  expect read_text(start) fails :damaged(:cut_short)
}

test "a file that has lost its boundary refuses the return" {
  before = each("Content-Type: text/plain\n\nHello.", picture("logo.png"))
  expect read_parts([sheet, "{before}\n--cxt\n{log}"]) fails :damaged(:buried_file)
}

test "an inner part needs its closing boundary too" {
  inner = "Content-Type: multipart/mixed; boundary=inner\n\n--inner\nContent-Type: text/csv; name=tonnage.csv\n\nstope,tonnes\nA,10"
  expect stopes(read_parts(["{inner}\n--inner--{each("", " \t")}"])) == ["A"]
  ending = each("", "x--inner--", "\n--inxer--", "\n--inner--x", "\n--inner--\u{c}")
  expect read_parts([inner + ending]) fails :damaged(:malformed(:missing_final_boundary))
}

test "a file that's only mentioned, or is in an attached message, isn't a buried one" {
  text =
    "Content-Type: text/plain\n\nIt's at /get?filename=tonnage.csv, with Content-Type: text/csv."
  inner = message(title, [log]).replace("cut", "inner")
  attached = "Content-Type: message/rfc822; name=old.eml\n\n{inner}"
  found = read_parts([text, sheet, attached])
  expect stopes(found) == ["A"]
  expect found.skipped == [SkippedFile { name: "old.eml", reason: :unrelated }]
}

test "text that looks like a header doesn't run on into the next file's" {
  text = each(
    "Content-Type: text/plain",
    "Content-Type: text/html\n\n<p style=\"content-visibility: auto\">",
  )
  whole = message(title, [text, sheet]).replace("=cut", "=\"part:1\"").replace("--cut", "--part:1")
  expect stopes(read_text(whole)) == ["A"]
}

test "a damaged message is still accounted for" (letter: Letter, position: u16, new_byte: u8?) {
  var bytes = letter.mail()
  at = Int(position) % bytes.size
  if new_byte is some(byte) { bytes[at] = byte } else { bytes.truncate(at) }
  printed = render(intake_of([bytes], stopes: stope_register))
  expect printed.starts_with("Messages: 1 counted") or printed.contains("Refused messages\n")
}

fn tables(lines: [Text]) -> List<Text> {
  lines.split_where(line => line == "")[1..3].flat_map(section => copy section)
}

// Expects that the damaged copy adds nothing, and that the good one is then counted in full.
fn expect_refused(damaged: [u8], letter: Letter) {
  taken = intake_of([damaged, letter.mail()], stopes: stope_register)
  expect taken.refused.map(refused => refused.message) == [1] and taken.resent.is_empty()
  expect tables(model.unpadded(render(taken))) == tables(model.report([letter]))
}

test "a return that's cut short anywhere adds nothing" (drawn: Letter, position: u16) {
  letter = Letter { ..drawn, fault: none }
  bytes = letter.mail()
  size = Int(position) % bytes.trim_end().size
  expect_refused(bytes[..size], letter)
  expect_refused(bytes[..bytes.trim_end().size - 1 - size], letter)
}

// Such a message has no closing boundary to lose.
test "a single file that's cut short in mid-line adds nothing" (drawn: Letter, position: u16) {
  letter = Letter { ..drawn, sheets: [drawn.sheets[0]], extra: none, fault: none }
  bytes = concat(["Subject: {letter.subject()}\n", letter.parts()[0], "\n"])
  whole = model.unpadded(render(intake_of([bytes], stopes: stope_register)))
  expect whole == model.report([letter])
  cut = bytes[..bytes.size - 1 - Int(position) % bytes.size]
  if not cut.ends_with("\n") { expect_refused(cut, letter) }
}

// The number of the attachment that has the byte at this position.
fn attachment_at(letter: Letter, position: Int) -> Int? {
  bytes = letter.mail()
  var end = 0
  for at, part in letter.parts() {
    written = if letter.envelope.has_crlf { part.replace("\n", "\r\n") } else { part }
    start = end + (bytes[end..].find_bytes(written) else panic("the mail has each of its parts"))
    end = start + written.size

    // If the CR before the next boundary is changed, it becomes the file's last byte.
    if start <= position < end + Int(letter.envelope.has_crlf) { return at }
  }

  none
}

// Mail has no checksum, so a changed byte inside a file can look like what the contractor wrote.
test "a changed byte refuses the return, or can only change the file that it's in" (
  drawn: Letter,
  new_byte: u8,
) {
  letter = Letter { ..drawn, fault: none }
  var bytes = letter.mail()
  rows = mail.read_return(mbox.Message { bytes }).rows
  at = Sim.below(bytes.size)
  bytes[at] = new_byte
  found = mail.read_return(mbox.Message { bytes }) catch _ {
    expect_refused(bytes, letter)
    return
  }

  if attachment_at(letter, at) is some(part) {
    changed: Text = if part < letter.sheets.size { letter.file_name(part) } else { "" }
    expect rows.all(row => row.file == changed or found.rows.has(row))
  } else {
    expect found.rows == rows
  }
}

fn span_of(part: Str, whole: Str) -> (Int, Int) {
  start = whole.find_bytes(part) else panic("the mail has that")
  (start, start + part.size)
}

fn is_within(at: Int, span: (Int, Int)) -> Bool { span.0 <= at < span.1 }

test "damage outside the subject and the figures never loses a file unnoticed" {
  sheet_csv = "stope,tonnes\nEast,100\n"
  log_csv = "stope,date,tonnes\nEast,2026-03-05,1\n"
  sheet_part = file("tonnage.csv", sheet_csv)
  log_part = file("pickups.csv", log_csv)
  logo = picture("logo.png")
  whole = message(title, [sheet_part, logo, log_part])
  unchecked =
    [title, codec.base64(sheet_csv), codec.base64(log_csv)].map(text => span_of(text, whole))
  replacement = each("", "x", " ", "\n", "\u{0}")
  for at in 0..whole.size {
    if unchecked.any(span => is_within(at, span)) { continue }
    damaged = concat([whole.bytes[..at], replacement, whole.bytes[at + 1..]])
    taken = intake_of([damaged, whole], stopes: stope_register)

    // A file that has lost its name is like any other unnamed attachment, and is listed as one.
    is_unnamed = taken.unread_files.any(unread => unread.file.name == "(unnamed)")
    expected: List<Int> = if is_unnamed and is_within(at, span_of(sheet_part, whole)) {
      [1000]
    } else if is_unnamed and is_within(at, span_of(log_part, whole)) {
      [100_000]
    } else {
      [100_000, 1000]
    }

    expect (at, taken.ledger.accepted.map(row => Int(row.haul.weight))) == (at, expected)
  }
}
