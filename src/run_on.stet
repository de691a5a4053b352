// If a save stops in mid-line, the next message's From line lands on the end of that line, where
// `mbox.Reader` doesn't look for one. The two messages then arrive as one.
import extra/mbox
import extra/mime
import ./damage { max_header_bytes }
import ./file_name { is_sheet_or_log }

// A From line that's at `start..end` of a message, and has a header field after it.
data FromLine { start: Size, end: Size, form: Form }

// A dated From line has the usual date. A doubtful one doesn't, or is in the field where Postfix
// keeps one. A quoted one has only > before it, and the reader took one of those for its own
// quoting. If the save stopped there, the cut message gets that back, since it shows the cut.
table Form | taken_by_reader: Str {
  dated    | ""
  doubtful | ""
  quoted   | ">"
}

// Returns the messages that have run together in this one, which is usually just itself.
pub fn split(message: mbox.Message) -> List<mbox.Message> {
  bytes = message.bytes
  var messages = List<mbox.Message>(), start = 0
  for line in lines_that_begin_messages(bytes) {
    messages.push(mbox.Message {
      bytes: concat([bytes[start..line.start], line.form.taken_by_reader]),
    })

    start = line.end
  }

  messages.push(mbox.Message { bytes: copy bytes[start..] })
  messages
}

// A dated From line always begins a message. Any other does too, unless one of these four rules
// drops it. Their order matters, because a rule reads the text from a line to the next one that's
// left, so each sees more text than the rule before it did.
fn lines_that_begin_messages(bytes: [u8]) -> List<FromLine> {
  var lines = find_from_lines(bytes)
  if lines.all(line => line.form == :dated) { return lines }

  // A later boundary shows that the message went on past the line.
  lines = drop_inside_multiparts(bytes, lines)

  // The line is in a header, and no field is repeated to show that a second header has begun.
  lines = drop_inside_headers(bytes, lines)

  // No mail's header follows the line, so it's ordinary words. The rule above has to come first, or
  // a From line in that header would hide the rest of it.
  lines = drop_without_headers(bytes, lines)

  // The line is quoted, and nothing shows that the save stopped there. This comes last, since it
  // needs all of the mail after the line, and has to know where the message before it began.
  drop_quotes(bytes, lines)
}

fn find_from_lines(bytes: [u8]) -> List<FromLine> {
  var found = List<FromLine>(), end = 0
  while bytes[end..].find_bytes("From ") is some(skipped) {
    line_start = bytes[..end + skipped].find_last('\n').map(at => at + 1) else 0
    (line, some(rest)) = bytes[line_start..].cut('\n') else break
    end = line_start + line.size + 1
    if from_line_in(line) is some((offset, form)) and is_field(rest.cut('\n').0) {
      found.push(FromLine { start: line_start + offset, end, form })
    }
  }

  found
}

// Finds what the reader would take for a From line, at the end of another line.
fn from_line_in(line: [u8]) -> (Int, Form)? {
  at = try line.find_last_bytes("From ")
  found = mbox.parse(concat([line[at..], "\n"])) catch _ { return none }
  if line[..at].all(byte => byte == '>') { return (at, :quoted) }
  is_dated = found.any(message => message.received_at is not none)
  (at, if is_dated and line[..at] != "X-Mailbox-Line: ".bytes { :dated } else { :doubtful })
}

// A boundary belongs to the last header that named it, since two messages may have the same one.
fn drop_inside_multiparts(bytes: [u8], found: [FromLine]) -> List<FromLine> {
  var kept = List<FromLine>(), named_at = Map<List<u8>, Int>(), line_start = 0, next = 0
  for line in bytes.split('\n') {
    if boundary_named(bytes[line_start..]) is some(boundary) {
      named_at[boundary.trim_end().bytes] = line_start
    } else if line.strip_prefix("--")?.trim_end() is some(mark)
        and (named_at.get(mark) else named_at.get(mark.strip_suffix("--") else mark))
          is some(opened) {
      while kept.last() is some(last) and last.start > opened { _ = kept.pop() }
    }

    line_start += line.size + 1
    if found.get(next) is some(from_line) and from_line.end == line_start {
      kept.push(from_line)
      next += 1

      // A new message has begun, so no earlier boundary can drop this line.
      if from_line.form == :dated { named_at.clear() }
    }
  }

  kept
}

// The boundary that's named by a Content-Type field at the start of these bytes.
fn boundary_named(bytes: [u8]) -> Text? {
  if not bytes.starts_with_no_case_ascii("content-type") { return none }
  mime.Headers.parse(bytes.first_items(max_header_bytes)).param_lossy("content-type", "boundary")
}

fn drop_inside_headers(bytes: [u8], found: [FromLine]) -> List<FromLine> {
  first = found.first() else return []
  var kept = List<FromLine>(), above = mail_fields_of(bytes[..first.start]), start = 0
  for at, line in found {
    below = mail_fields_of(text_after(bytes, found, at))
    is_in_header = bytes[start..line.end - 1].split('\n').all(text => is_header_line(text))
    if line.form == :dated or not is_in_header or above.has_any(below) {
      kept.push(line)
      above.clear()
    }

    above.add_all(below)
    start = line.end
  }

  kept
}

fn drop_without_headers(bytes: [u8], found: [FromLine]) -> List<FromLine> {
  var kept = List<FromLine>()
  for at, line in found {
    if line.form == :dated or not mail_fields_of(text_after(bytes, found, at)).is_empty() {
      kept.push(line)
    }
  }

  kept
}

// Mail that's only text is taken for a quote, unless nothing else shows where an unfinished message
// stopped.
fn drop_quotes(bytes: [u8], found: [FromLine]) -> List<FromLine> {
  var kept = List<FromLine>()
  for at, line in found {
    message_start = kept.last()?.end else 0
    if line.form != :quoted
        or has_parts(text_after(bytes, found, at))
        or (at == found.size - 1 and is_unfinished(bytes[message_start..line.start])) {
      kept.push(line)
    }
  }

  kept
}

fn text_after(bytes: [u8], found: [FromLine], at: Int) -> [u8] {
  bytes[found[at].end..found.get(at + 1)?.start else bytes.size]
}

// A mail's header has some of these, and each only once. Thunderbird puts its own at the top.
const mail_fields: [Str] = ["from", "subject", "content-type", "x-mozilla-status"]

fn mail_fields_of(bytes: [u8]) -> Set<Text> {
  header = mime.Headers.parse(bytes)
  Set.of(mail_fields.filter_map(name => if header.get(name) is none { none } else { copy name }))
}

fn is_header_line(line: [u8]) -> Bool { line.first() is some(' ' | '\t') or is_field(line) }
fn is_field(line: [u8]) -> Bool { not mime.Headers.parse(line).fields().is_empty() }

// Whether these bytes are a mail that may have ore in it.
fn has_parts(bytes: [u8]) -> Bool {
  (root, _) = mime.parse(bytes, mime.Limits {})
  (root.is_multipart and not root.parts.is_empty())
    or root.attachments().any(part => is_sheet_or_log(part))
}

// Whether this mail lacks its closing boundary, or is just a file, which wouldn't quote a mail.
fn is_unfinished(bytes: [u8]) -> Bool {
  (root, problems) = mime.parse(bytes, mime.Limits {})
  problems.any(problem => problem is :missing_final_boundary | :boundary_not_found)
    or is_sheet_or_log(root)
}
