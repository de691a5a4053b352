// Text that people typed or pasted, such as a subject or a heading.
import unicode

// The text as it reads, with one space between words. Wrapping changes the spacing, and pasting
// brings characters that can't be seen, such as direction marks and soft hyphens.
pub fn tidy(text: Str) -> Text {
  var visible = ""
  for c in text.chars {
    if not unicode.is_default_ignorable(c) { visible.push_char(c) }
  }

  unicode.words(visible).join(" ")
}

expect tidy(" Ac\u{ad}me \u{200e}\n\tHaulage\u{a0}") == "Acme Haulage"

// The text in lower case, with nothing between its words, so that "Pick-up date" is "pickupdate".
pub fn squeeze(text: Str) -> Text {
  unicode.split_where(tidy(text).lower_ascii(), c => is_joint(c)).join("")
}

fn is_joint(c: Char) -> Bool { c is ' ' | '_' or unicode.category(c) == :dash_punctuation }
