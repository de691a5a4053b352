import ./mail
import ./testing/samples { from_line, mixed }

fn pieces(text: Str) -> List<Text> {
  split(mbox.Message { bytes: copy text.bytes }).map(message => message.bytes.utf8_lossy())
}

test "messages are parted at the From lines that mail programs write" {
  line =
    each(from_line, "From - Mon Mar 09 08:00:00 2026", "From 17@xxx Mon Mar 09 08:00:00 +0000 2026")
  ending = each("\n", "\r\n")
  expect pieces("To: a\n\nGreetings From th{line}{ending}To: b{line}{ending}To: c{ending}")
    == ["To: a\n\nGreetings From th", "To: b", "To: c{ending}"]
}

test "a From line that's quoted, or words that look like one, don't part a message" {
  text = each(
    "Subject: a\nX-Mailbox-Line: {from_line}\nTo: b\n\n",
    "To: a\n\n{from_line}\nTo: b\n",
    "To: a\n\n>{from_line}\nTo: b\n",
    "To: a\n\nIt began {from_line}\nand went on.\n",
    "To: a\n\nShift: From 06:00 on 2 March 2026\nCrew: B\n",
    "To: a\n\nSent From office@example.com\nCrew: B\n",
    "To: a\n\nIt ends {from_line}",
    "",
  )
  expect pieces(text) == [copy text]
}

test "messages are parted wherever in a line the first one stops" {
  whole = "Subject: a\n b\r\n\tc\r\nTo: d\n\n  <p>From me</p>\n"
  cut = whole[..each(1..whole.size)]
  if cut.ends_with("\n") { return }
  expect pieces("{cut}{from_line}\nTo: e\n") == [copy cut, "To: e\n"]
}

const separators: [Str] = [
  from_line,
  "From - ",
  "From ",
  "From office@example.com",
  "From office@example.com Mon, 9 Mar 2026 08:00:00 +0000",
]

// Text that a whole message may have, as it's saved.
fn quotes(separator: Str) -> Text {
  """
    >> Any news?
    Sent From office@example.com
    Crew: B

    >{separator}
    From: planning
    Subject: Survey return: Cole, 2026-W09
    Content-Type: multipart/alternative; boundary=older

    > Please send it.
    """
}

type Layout = parts | forwarding | one_file | uuencoded | no_files

// A message as it's saved, with its From line.
fn Layout.saved(self, sender: Str, boundary: Str, separator: Str) -> Text {
  sheet = "Content-Type: text/csv; name=tonnage.csv\n\nstope,tonnes\n>{sender},08:00\nS3,1250"
  rest: Text = match self {
    :parts => mixed(boundary, :wrapped, ["\n{quotes(separator)}", sheet])
    :forwarding => {
      body = mixed("b", :wrapped, [sheet]).trim_suffix("\n")
      older = ">{separator}\nSubject: Survey return: Dunn, 2026-W09\n{body}"
      mixed("outer {boundary}", :wrapped, ["Content-Type: message/rfc822\n\n{older}", sheet])
    }
    :one_file => "{sheet}\n"
    :uuencoded => "\n> Any news?\nbegin 644 tonnage.csv\n5<W1O<&4L=&]N;F5S\"E,S+#$R-3`*\n`\nend\n"
    :no_files => "\n> Any news?\nNot yet.\n"
  }

  "{separator}\nFrom: {sender}\nSubject: Survey return: {sender}, 2026-W10\nX-Mailbox-Line: {separator}\n{rest}"
}

// The subject of each message in a mailbox, and its return if it can be read.
fn readings(inbox: Str, ending: Str = "\n") -> List<(Text, mail.Return?)> {
  mbox.parse(inbox.replace("\n", ending))
    .flat_map(saved => split(saved))
    .map(message => reading(message))
}

fn reading(message: mbox.Message) -> (Text, mail.Return?) {
  title = mail.subject_line(message)
  found = mail.read_return(message) catch _ { return (title, none) }
  (title, found)
}

test "a whole message counts as one, whatever it quotes" {
  (layout, separator) = (each(Layout.all), each(separators))
  [(title, found)] =
    readings(layout.saved("Acme", "b", separator), each("\n", "\r\n")) else panic("it was parted")
  expect title == "Survey return: Acme, 2026-W10"
  expect (found?.rows.size else 0) > 0 or layout == :no_files
}

test "wherever a save stops, the cut message adds nothing, and the next is read as usual" (
  layouts: [Layout; 2],
  styles: [u8; 2],
  has_same_boundary: Bool,
  has_crlf: Bool,
) {
  [own_line, next_line] =
    styles.map(style => separators[Int(style) % separators.size]) else panic("there are two")
  whole = layouts[0].saved("Acme", "b", own_line)
  next = layouts[1].saved("Boyd", if has_same_boundary { "b" } else { "c" }, next_line)
  ending = if has_crlf { "\r\n" } else { "\n" }
  usual = readings(next, ending)[0]

  // With only its last line break missing, a message may be whole.
  for size in own_line.size + 2..whole.size - 1 {
    cut = whole[..size]

    // Plain text that has no files after a > is just what a quote looks like.
    if cut.ends_with("\n>") and layouts[0] is :uuencoded | :no_files and layouts[1] == :no_files {
      continue
    }

    found = readings(cut + next, ending)
    expect (cut, found.last()) == (cut, usual)

    // A cut at a line's end may not show, and a cut can leave a forwarded message on its own.
    if cut.ends_with("\n") { continue }
    expect (cut, found[0].1) == (cut, none)
    if layouts[0] != :forwarding { expect (cut, found.size) == (cut, 2) }
  }
}

test "a cut in a quoted mail's header doesn't make the quote a message" {
  cut = "To: a\n\nFrom - \nSubject: b\nContent-Type: multipart/a"
  expect pieces("{cut}{from_line}\nTo: c\n") == [copy cut, "To: c\n"]
}

test "a field that ends like a From line doesn't part a header" {
  text = "From: a\nX-Note: Sent {each(separators[1..])}\nSubject: b\nContent-Type: text/plain\n\n"
  expect pieces(text) == [copy text]
}

test "a return is read after a save that stops in a From line, or in a whole message's footer" {
  separator = each(separators)
  (first, next) =
    (Layout.parts.saved("Acme", "b", separator), Layout.parts.saved("Boyd", "b", separator))
  expect readings("{first}\n{each("F", "From", ">", "> Sent by")}{next}")
    == readings(first) + readings(next)
}

test "plain text that quotes a whole return is taken for a cut, so that no return is lost" {
  quoted = Layout.parts.saved("Boyd", "b", from_line)
  expect readings("{from_line}\nSubject: Look\n\n>{quoted}") == [("Look", none)] + readings(quoted)
}

test "a cut message's Content-Length doesn't take in the next, even if it reaches just to its end" {
  next = Layout.one_file.saved("Boyd", "b", from_line)
  (header, _) = Layout.parts.saved("Acme", "b", from_line).cut_text("\n\n")
  found = readings("{header}\nContent-Length: {"--b\n{next}".size}\n\n--b\n{next}")
  expect found == [("Survey return: Acme, 2026-W10", none)] + readings(next)
}

test "a cut above Thunderbird's subject doesn't pass its marks to the next message" {
  cut = "X-Mozilla-Status: 0001\nX-Mozilla-Status2: 00200000\nReceived: from mail.acm"
  next = "X-Mozilla-Status: 0001\nX-Mozilla-Status2: 00000000\nSubject: a\n\n"
  expect pieces("{cut}From - \n{next}") == [copy cut, copy next]
}
