// The stope register, and the rule for matching a name to a stope.
import time { Date }
import unicode
import ./spreadsheet

// `fired` is none for a stope that hasn't been fired yet.
pub data Stope { name: Text, aliases: List<Text>, fired: Date? }

// `positions` has the position in `stopes` for the folded form of each name and alias.
pub type Register { pub readonly stopes: List<Stope> = [], positions: Map<Text, Size> = Map() }
  claim every _, at in @positions { at < @stopes.size }
  claim every at in 0..@stopes.size { is_indexed(@positions, @stopes[at], at) }

spec fn is_indexed(positions: Map<Text, Size>, stope: Stope, at: Int) -> Bool {
  positions.get(folded(stope.name)) == at
    and every alias in stope.aliases { positions.get(folded(alias)) == at }
}

pub data InvalidRow { number: Int, problem: Problem }
pub type Problem = wrong_cell_count | no_name | bad_date(Text) | name_taken(name: Text, by: Text)

pub fn InvalidRow.message(self) -> Text {
  reason: Text = match @problem {
    :wrong_cell_count => "it doesn't have one cell for each heading"
    :no_name => "the stope has no name"
    :bad_date(cell) => "\"{cell}\" isn't a date such as 2026-03-02"
    :name_taken(name, by) => "\"{name}\" already stands for stope {by}"
  }

  "row {@number}: {reason}"
}

// The matching rule, in the words of SPEC.md.
pub spec fn is_called(stope: Stope, name: Str) -> Bool {
  unicode.fold_full(unicode.trim(name)) == unicode.fold_full(unicode.trim(stope.name))
    or stope.aliases.has(name)
}

fn folded(name: Str) -> Text { unicode.fold_full(unicode.trim(name)) }

pub fn Register.find(self, name: Str) -> read Stope? {
  claim if result is some(found) { @stopes.has(found) and is_called(found, name) }

  // No stope is overlooked, and no name could have meant another stope.
  claim every stope in @stopes {
    if is_called(stope, name) { result == stope }
  }

  key = folded(name)
  stope = @stopes[try @positions.get(key)]
  if key == folded(stope.name) or stope.aliases.has(name) { stope } else { none }
}

// Refuses a stope that could be confused with an earlier one.
fn Register.add(edit self, take stope: Stope) {
  keys = [folded(stope.name)] + stope.aliases.map(alias => folded(alias))
  if keys.first_where(key => @positions.has(key)) is some(key) {
    fail Problem.name_taken(key, @stopes[@positions[key]].name)
  }

  put_all(edit @positions, keys, @stopes.size)
  prove every at in 0..@stopes.size { is_indexed(@positions, @stopes[at], at) }
  prove every alias in stope.aliases { keys.has(folded(alias)) }
  prove is_indexed(@positions, stope, @stopes.size)
  @stopes.push(stope)
}

fn put_all(edit positions: Map<Text, Size>, keys: [Text], at: Size) {
  claim every key: Text {
    positions.get(key) == if keys.has(key) { at } else { (old positions).get(key) }
  }

  for key in keys { positions[key] = at }
}

fn parse_stope(name: Str, aliases: Str, fired: Str) -> Stope {
  if name.is_empty() { fail Problem.no_name }
  date = Date.parse(fired)
  if date is none and not fired.is_empty() { fail Problem.bad_date(fired) }
  listed: List<Text> = aliases.split(';').map(alias => copy unicode.trim(alias))
  Stope { name, aliases: listed.filter(alias => not alias.is_empty()), fired: date }
}

pub fn parse(text: Str) -> Register {
  sheet = spreadsheet.parse(text)
  name = sheet.column(["stope", "name"])
  aliases = sheet.column(["aliases"])
  fired = sheet.column(["fired", "firingdate"])
  var register = Register {}
  for row in sheet.rows {
    if not sheet.fits(row) {
      fail InvalidRow { number: row.number, problem: :wrong_cell_count }
    }

    register.add(parse_stope(row.cells[name], row.cells[aliases], row.cells[fired])) catch problem {
      fail InvalidRow { number: row.number, problem }
    }
  }

  register
}
