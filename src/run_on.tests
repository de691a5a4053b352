const from_line = "From office@example.com Mon Mar  9 08:00:00 2026"

fn pieces(text: Str) -> List<Text> {
  split(mbox.Message { bytes: copy text.bytes }).map(message => message.bytes.utf8_lossy())
}

test "messages are parted at the From lines that mail programs write" {
  line =
    each(from_line, "From - Mon Mar 09 08:00:00 2026", "From 17@xxx Mon Mar 09 08:00:00 +0000 2026")
  ending = each("\n", "\r\n")
  expect pieces("To: a\n\nGreetings From th{line}{ending}To: b{line}{ending}To: c{ending}")
    == ["To: a\n\nGreetings From th", "To: b", "To: c{ending}"]
}

test "a From line that's quoted, or words that look like one, don't part a message" {
  text = each(
    "Subject: a\nX-Mailbox-Line: {from_line}\nTo: b\n\n",
    "To: a\n\n{from_line}\nTo: b\n",
    "To: a\n\n>{from_line}\nTo: b\n",
    "To: a\n\nIt began {from_line}\nand went on.\n",
    "To: a\n\nShift: From 06:00 on 2 March 2026\nCrew: B\n",
    "To: a\n\nSent From office@example.com\nCrew: B\n",
    "To: a\n\nIt ends {from_line}",
    "",
  )
  expect pieces(text) == [copy text]
}

test "messages are parted wherever in a line the first one stops" {
  whole = "Subject: a\n b\r\n\tc\r\nTo: d\n\n  <p>From me</p>\n"
  cut = whole[..each(1..whole.size)]
  if cut.ends_with("\n") { return }
  expect pieces("{cut}{from_line}\nTo: e\n") == [copy cut, "To: e\n"]
}
