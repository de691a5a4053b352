// The many ways in which mail programs write the same subject and files.
import codec
import ./samples { multipart }

pub type Transfer = base64 | quoted_printable | eight_bit
pub type Naming = disposition | inline_file | type_only | extended

pub table Charset | label: Str {
  utf8            | "; charset=utf-8"
  unnamed_utf8    | ""
  marked_utf8     | ""
  latin1          | "; charset=\"ISO-8859-1\""
  unnamed_latin1  | ""
  utf16           | "; charset=utf-16"
}

pub data Coding { transfer: Transfer, charset: Charset, naming: Naming, ends_in_newline: Bool }
pub type SubjectStyle = plain | wrapped | wrapped_by_tabs | base64_words | quoted_words
pub type Nesting = flat | beside_html | within_html | each_nested

pub data Envelope { style: SubjectStyle, nesting: Nesting, codings: [Coding; 3], has_crlf: Bool }

fn Charset.encode(self, text: Str) -> List<u8> {
  codes = text.char_list().map(c => u8(Int(c)))
  match self {
    :utf8 | :unnamed_utf8 => concat([text])
    :marked_utf8 => concat(["\u{feff}", text])
    :latin1 | :unnamed_latin1 => codes
    :utf16 => [0xff, 0xfe] + codes.flat_map(code => [code, 0])
  }
}

fn escaped(byte: u8, sign: Str) -> Text {
  if byte.is_letter() or byte.is_digit() {
    "{Char(byte)}"
  } else {
    "{sign}{Int(byte).hex(2).upper_ascii()}"
  }
}

// Its lines are short, so that it breaks them inside figures and dates.
fn quoted_printable(bytes: [u8]) -> Text {
  var text = ""
  for at, byte in bytes {
    text += if byte == '\n' { "\n" } else { escaped(byte, "=") }
    if at % 11 == 10 { text += "=\n" }
  }

  text
}

// A MIME part for a CSV file.
pub fn Coding.part(self, name: Str, csv: Str) -> List<u8> {
  bytes = @charset.encode(if @ends_in_newline { csv } else { csv.trim_suffix("\n") })
  transfer: Transfer = if @charset == :utf16 { :base64 } else { @transfer }
  (encoding, body): (Str, List<u8>) = match transfer {
    :base64 => ("base64", concat([bytes.chunks(57).map(line => codec.base64(line)).join("\n")]))
    :quoted_printable => ("Quoted-Printable", concat([quoted_printable(bytes)]))
    :eight_bit => ("8bit", bytes)
  }

  label = @charset.label
  percent = name.bytes.map(byte => escaped(byte, "%")).join("")
  fields: Text = match @naming {
    :disposition =>
      "application/vnd.ms-excel{label}\nContent-Disposition: attachment;\n filename=\"{name}\""
    :inline_file => "text/plain{label}\nContent-Disposition: inline; filename=\"{name}\""
    :type_only => "text/csv{label}; name=\"{name}\""
    :extended => "text/csv{label}\nContent-Disposition: attachment; filename*=utf-8''{percent}"
  }

  concat(["Content-Type: {fields}\nContent-Transfer-Encoding: {encoding}\n\n", body])
}

fn SubjectStyle.encode(self, subject: Str) -> Text {
  pieces = subject.char_list().chunks(7).map(chars => chars.map(c => "{c}").join(""))
  match self {
    :plain => subject
    :wrapped => subject.replace(" ", "\n ")
    :wrapped_by_tabs => subject.replace(" ", "\n\t")
    :base64_words => pieces.map(piece => "=?UTF-8?B?{codec.base64(piece)}?=").join("\n ")
    :quoted_words => pieces
      .map(piece => "=?utf-8?q?{piece.bytes.map(byte => escaped(byte, "=")).join("")}?=")
      .join("\n\t")
  }
}

pub fn Envelope.message(self, subject: Str, files: [List<u8>]) -> List<u8> {
  text = concat(["Content-Type: text/plain\n\nThis week's figures are attached.\n"])
  html = concat(["Content-Type: text/html\n\n<p>This week's figures are attached.</p>\n"])
  body = match @nesting {
    :flat => multipart("mixed", "outer", [text] + files)
    :beside_html =>
      multipart("mixed", "outer", [multipart("alternative", "inner", [text, html])] + files)
    :within_html =>
      multipart("alternative", "outer", [text, multipart("mixed", "inner", [html] + files)])
    :each_nested =>
      multipart("mixed", "outer", files.map(file => multipart("mixed", "inner", [text, file])))
  }

  whole = concat(["Subject: {@style.encode(subject)}\n", body])
  if @has_crlf { whole.replace("\n", "\r\n") } else { whole }
}
