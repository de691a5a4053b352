// If a save stops in mid-line, the next message's From line lands on the end of that line, where
// `mbox.Reader` doesn't look for one. The two messages then arrive as one.
import extra/mbox
import extra/mime

// Returns the messages that have run together in this one, which is usually just itself.
pub fn split(message: mbox.Message) -> List<mbox.Message> {
  lines = message.bytes.split('\n').list()
  var messages = List<mbox.Message>(), start = 0, line_start = 0
  for at, line in lines {
    next_start = line_start + line.size + 1
    if find_from_line(line) is some(offset) and lines.get(at + 1) is some(next) and is_field(next) {
      messages.push(mbox.Message { bytes: copy message.bytes[start..line_start + offset] })
      start = next_start
    }

    line_start = next_start
  }

  messages.push(mbox.Message { bytes: copy message.bytes[start..] })
  messages
}

// Finds a From line, complete with its date, at the end of another line.
fn find_from_line(line: [u8]) -> Int? {
  var at = try line.find_bytes("From ")
  while line[at + 1..].find_bytes("From ") is some(offset) { at += 1 + offset }

  // These only quote one. Postfix writes that field.
  if line[..at].all(byte => byte == '>') or line[..at] == "X-Mailbox-Line: ".bytes { return none }

  found = mbox.parse(concat([line[at..], "\n"])) catch _ { return none }
  if found.any(message => message.received_at is not none) { at } else { none }
}

fn is_field(line: [u8]) -> Bool { not mime.Headers.parse(line).fields().is_empty() }
