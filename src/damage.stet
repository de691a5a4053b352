// Notices mail that was damaged in ways that `mime.parse` doesn't report.
import extra/mime
import ./attachment { Kind }
import ./file_name { is_sheet_or_log, written_name }

pub type Damage = malformed(mime.RecoverableError) | buried_file | cut_short

// Returns the first of these signs that the message has. `root` is the message as it was parsed,
// and `parts` are its attachments.
pub fn find_hidden(message: [u8], root: mime.Part, parts: [mime.Part]) -> Damage? {
  if has_unclosed_part(root) { return :malformed(:missing_final_boundary) }
  if has_buried_file(message, parts) { return :buried_file }

  // With no closing boundary, all that shows that a message is whole is its last line break.
  if not root.is_multipart and not message.ends_with("\n") { :cut_short } else { none }
}

// `mime.parse` lets an outer boundary close an inner multipart, whose last file then has what's
// left of the damaged boundary in it. It also limits the depth of this recursion.
fn has_unclosed_part(part: mime.Part) -> Bool {
  if not part.is_multipart { return false }
  boundary = part.headers.param_lossy("content-type", "boundary") else ""
  last_line = "--{boundary.trim_end()}--"
  not part.body.split('\n').any(line => is_boundary(line, last_line))
    or part.parts.any(inner => has_unclosed_part(inner))
}

const padding = ascii_set(" \t")

fn is_boundary(line: [u8], boundary: Str) -> Bool {
  rest = (line.strip_suffix("\r") else line).strip_prefix(boundary) else return false
  rest.all(byte => padding.has(byte))
}

// A damaged boundary makes a file part of the text or picture before it, and the mail is still
// well formed. All that shows is the file's header, in a place where no attachment begins.
fn has_buried_file(message: [u8], parts: [mime.Part]) -> Bool {
  expected = parts.sum(part => {
    if part.headers.content_type().starts_with("message/") {
      return count_file_fields(message[part.start..part.end])
    }

    if is_sheet_or_log(part) { count_file_fields(part.headers.raw) } else { 0 }
  })

  count_file_fields(message) > expected
}

// How far to read a header that's found by searching a message. This keeps the search linear in a
// message that's all header fields.
pub const max_header_bytes = 4096

// Counts the Content- fields from which the rest of a header names a tonnage sheet or a pickup log.
fn count_file_fields(bytes: [u8]) -> Int {
  lower = bytes.lower_ascii()
  var count = 0, at = 0
  while lower[at..].find_bytes("content-") is some(offset) {
    at += offset

    // A boundary that has a colon in it would be read as one more field.
    (fields, _) = bytes[at..].first_items(max_header_bytes).cut_bytes("\n--")
    header = mime.Headers.parse(fields)
    if written_name(header) is some(name) and Kind.of_file(name) is not none { count += 1 }
    at += 1
  }

  count
}
