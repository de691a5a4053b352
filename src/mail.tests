import ./testing/samples { file, log_of, message, sheet_of }

pub const title = "Survey return: Acme, 2026-W10"
pub const sheet = sheet_of("A,10")
pub const log = log_of("B,2026-03-04,2\nC,2026-03-05,3")

pub fn read_text(text: Str) -> Return { read_return(mbox.Message { bytes: copy text.bytes }) }
pub fn read_parts(parts: [Text]) -> Return { read_text(message(title, parts)) }

pub fn stopes(found: Return) -> List<Text> {
  found.rows.filter_map(row => if row.content is :haul(haul) { haul.stope } else { none })
}

test "a return has the rows of all its files" {
  found = read_text(message(title, [sheet, log]).replace("\n", each("\n", "\r\n")))
  expect found.subject.contractor_name == "Acme" and "{found.subject.week}" == "2026-W10"
  expect stopes(found) == ["A", "B", "C"] and found.skipped == []
}

test "encoded subjects and files are decoded" {
  quoted = """
    Content-Type: text/csv; charset=iso-8859-1; name="tonnage"
    Content-Transfer-Encoding: quoted-printable

    stope,tonnes
    C=F4te,1=
    0
    """
  found = read_text(message("=?utf-8?Q?Survey_return:_B=C3=A9ton,?=\n 2026-W10", [quoted]))
  expect found.subject.contractor_name == "Béton" and stopes(found) == ["Côte"]
}

test "a subject that isn't encoded is in the charset of the message's text" {
  text =
    message("Survey return: @, 2026-W10", [sheet]).replace("plain", "plain; charset=iso-8859-2")
  latin_2: List<u8> = [0xa3, 'o', 0xb6]
  email = mbox.Message { bytes: text.bytes.replace("@", latin_2) }
  expect read_return(email).subject.contractor_name == "Łoś"
    and subject_of(email)?.contractor_name == "Łoś"

  // The list of refused messages doesn't know that charset.
  expect subject_line(email) == "Survey return: £o¶, 2026-W10"
}

test "a wrapped subject is reported on one line" {
  expect subject_line(mbox.Message { bytes: concat(["Subject: Lunch on\n\tFriday\n\n"]) })
    == "Lunch on Friday"
}

test "a file that names no charset may be UTF-8 or Windows-1252" {
  name: List<u8> = if each(true, false) { copy "Côte".bytes } else { ['C', 0xf4, 't', 'e'] }
  contents = concat(["stope,tonnes\n", name, ",1\n"])
  expect stopes(read_parts([file("tonnage.csv", contents)])) == ["Côte"]
}

test "other mail isn't a return" {
  expect read_text(message("Lunch", [sheet])) fails :bad_subject
  expect read_text(message("Re: {title}", [])) fails :no_files
}
