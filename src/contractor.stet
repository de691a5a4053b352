// Contractors' names: how one is read, and when two are the same contractor's.
import unicode
import ./typed

const name_padding = ascii_set(" ,")

// A contractor's name as it's shown, without the spaces and commas around it.
pub fn read_name(text: Str) -> Text? {
  name: Text = typed.tidy(text).trim_chars(name_padding)
  if name.is_empty() { none } else { name }
}

// Names with the same key are the same contractor's. It ignores case, whether an accent is a
// character of its own, a space beside a comma, the curl of a quote and the length of a dash.
pub fn name_key(name: Str) -> Text {
  claim if not name.has(',') { result == unicode.name_key(with_plain_marks(name)) }

  unicode.name_key(with_plain_marks(name.replace(" ,", ",").replace(", ", ",")))
}

// Mail programs change these marks as people type.
fn with_plain_marks(name: Str) -> Text {
  var plain = ""
  for c in name.chars {
    plain.push_char(match c {
      '‘' | '’' => '\''
      '“' | '”' => '"'
      '–' | '—' => '-'
      else => c
    })
  }

  plain
}
