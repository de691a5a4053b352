// Builds mail for the tests.
import codec

// A MIME part, encoded as most mail programs would.
pub fn file(name: Str, contents: [u8], content_type: Str = "application/octet-stream") -> Text {
  """
    Content-Type: {content_type}
    Content-Disposition: attachment; filename="{name}"
    Content-Transfer-Encoding: base64

    {codec.base64(contents)}
    """
}

// A picture that the message's text shows, such as a logo.
pub fn picture(name: Str) -> Text {
  "Content-ID: <picture@example.com>\n"
    + file(name, "PNG", "image/png").replace("attachment", "inline")
}

pub fn message(subject: Str, parts: [Text]) -> Text {
  var text = "Subject: {subject}\nContent-Type: multipart/mixed; boundary=cut\n\n"
  text += "--cut\nContent-Type: text/plain\n\nThis week's figures are attached.\n"
  for part in parts { text += "--cut\n{part}\n" }
  text + "--cut--\n"
}

pub fn mailbox(messages: [Text]) -> Text {
  messages.map(text => "From office@example.com Mon Mar  9 08:00:00 2026\n{text}\n").join("")
}
