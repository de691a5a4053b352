import codec
import ./mail { read_parts, read_text, sheet, stopes, title }
import ./testing/samples { message }

test "a deleted message isn't a return" {
  flag = each("X-Status: D", "X-Mozilla-Status: 0009")
  expect read_text("{flag}\n{message(title, [sheet])}") fails :deleted
}

fn is_refused_as_deleted(field: Str) -> Bool {
  _ = read_text("{field}\n{message(title, [sheet])}") catch :deleted { return true }
  false
}

table Label | written: Str    | is_trash: Bool {
  inbox     | "Inbox"         | false
  trash     | "Trash"         | true
  spaced    | "  Trash "      | true
  wrapped   | "\n\tTrash"     | true
  small     | "trash"         | false
  longer    | "Trash haulage" | false
  nested    | "Mine/Trash"    | false
  accented  | "Côte"          | false
  empty     | ""              | false
}

test "Gmail's labels mark a message as deleted exactly if one is Trash" (
  labels: List<Label>,
  is_encoded: Bool,
) {
  var value = labels.map(label => label.written).join(",")
  if is_encoded {
    value = "=?UTF-8?B?{codec.base64(value.replace("\n", ""))}?="
  }

  expect is_refused_as_deleted("X-Gmail-Labels: {value}") == labels.any(label => label.is_trash)
}

test "Thunderbird's status marks a message as deleted exactly if it has that bit" (
  bits: [Bool; 32],
  has_zeros: Bool,
  has_capitals: Bool,
) {
  var status = 0
  for at, is_set in bits {
    if is_set { status += 1 << at }
  }

  digits = status.hex(if has_zeros { 8 } else { 1 })
  written = if has_capitals { digits.upper_ascii() } else { digits }
  expect is_refused_as_deleted("X-Mozilla-Status2: {written}") == bits[21]
}

test "a status may have any length, but has to be a hexadecimal number" {
  expect is_refused_as_deleted(
    "x-mozilla-status2: {each("200000", "ffffffffffffffffffff00200000")} "
  )
  expect not is_refused_as_deleted(
    "X-Mozilla-Status2: {each("", "20000", "z0200000", "-200000", "0020000é", "00200000 1")}"
  )
}

test "only a message's own header marks it as deleted" {
  fields = "X-Gmail-Labels: Trash\nX-Mozilla-Status2: 00200000\n"
  attached = "Content-Type: message/rfc822\n\n{fields}Subject: Lunch\n\n{fields}"
  expect stopes(read_parts(["{fields}{sheet}", attached])) == ["A"]
}
