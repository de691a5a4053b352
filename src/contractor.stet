// Contractors' names: how one is read, and when two are the same contractor's.
import unicode
import ./typed

const name_padding = ascii_set(" ,")

// A contractor's name as it's shown, without the spaces and commas around it.
pub fn read_name(text: Str) -> Text? {
  name: Text = typed.tidy(text).trim_chars(name_padding)
  if name.is_empty() { none } else { name }
}

// Names with the same key are the same contractor's. A key is for matching and sorting, and is
// never shown.
pub data ContractorKey { folded: Text }

pub ContractorKey is Ordered

// This ignores case, whether an accent is a character of its own, a space beside a comma, the curl
// of a quote and the length of a dash.
pub fn name_key(name: Str) -> ContractorKey {
  claim if not name.has(',') { result.folded == unicode.name_key(with_plain_marks(name)) }

  plain = with_plain_marks(name.replace(" ,", ",").replace(", ", ","))
  ContractorKey { folded: unicode.name_key(plain) }
}

// Mail programs change these marks as people type.
fn with_plain_marks(name: Str) -> Text {
  var plain = ""
  for c in name.chars {
    plain.push_char(match c {
      '‘' | '’' => '\''
      '“' | '”' => '"'
      '–' | '—' => '-'
      else => c
    })
  }

  plain
}
