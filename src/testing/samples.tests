// Builds mail for the tests.
import codec

pub const from_line = "From office@example.com Mon Mar  9 08:00:00 2026"

// The message in which some mail programs keep their own data.
pub const folder_data: Text =
  "Subject: DON'T DELETE THIS MESSAGE -- FOLDER INTERNAL DATA\nX-IMAP: 1 2\n\nData.\n"

// A MIME part, encoded as most mail programs would.
pub fn file(name: Str, contents: [u8], content_type: Str = "application/octet-stream") -> Text {
  """
    Content-Type: {content_type}
    Content-Disposition: attachment; filename="{name}"
    Content-Transfer-Encoding: base64

    {codec.base64(contents)}
    """
}

pub fn sheet_of(rows: Str) -> Text { file("tonnage.csv", "stope,tonnes\n{rows}\n") }
pub fn log_of(rows: Str) -> Text { file("pickups.csv", "stope,date,tonnes\n{rows}\n") }

// A picture that the message's text shows, such as a logo.
pub fn picture(name: Str) -> Text {
  "Content-ID: <picture@example.com>\n"
    + file(name, "PNG", "image/png").replace("attachment", "inline")
}

// How a Content-Type field names its boundary.
pub type BoundaryStyle = bare | quoted | wrapped

pub fn multipart(
  kind: Str,
  boundary: Str,
  parts: [List<u8>],
  style: BoundaryStyle = :quoted,
) -> List<u8> {
  parameter = match style {
    :bare => " boundary={boundary}"
    :quoted => " boundary=\"{boundary}\""
    :wrapped => "\n boundary=\"{boundary}\""
  }

  var bytes = concat(["Content-Type: multipart/{kind};{parameter}\n\n"])
  for part in parts { bytes.append(concat(["--{boundary}\n", part, "\n"])) }
  bytes + concat(["--{boundary}--\n"])
}

// A multipart/mixed, for parts that are all UTF-8.
pub fn mixed(boundary: Str, style: BoundaryStyle, parts: [Text]) -> Text {
  multipart("mixed", boundary, parts.map(part => concat([part])), style).utf8_lossy()
}

pub fn message(subject: Str, parts: [Text]) -> Text {
  text: Text = "Content-Type: text/plain\n\nThis week's figures are attached."
  "Subject: {subject}\n{mixed("cut", :bare, [text] + parts)}"
}

pub fn mailbox(messages: [Text]) -> Text { messages.map(text => "{from_line}\n{text}\n").join("") }
