// What `--same` says about contractors' names.
import ./subject { Subject, name_key, read_name }

// The name on the left is another spelling of the one on the right.
pub data Same { left: Text, right: Text }

pub Same is Shown {
  fn text(self) -> Text { "{@left}={@right}" }
}

pub Same is FromText {
  misfit = "must be like \"Acme Ltd=Acme\", with one = and a name on each side"

  fn read(text: Str) -> Same? {
    [left, right] = text.split('=').list() else return none
    Same { left: try read_name(left), right: try read_name(right) }
  }
}

// Each case has the name, as it's written on a left.
pub type Clash = left_twice(Text) | both_sides(Text)

pub fn Clash.message(self) -> LogLine {
  match self {
    :left_twice(name) => "--same has {name} on the left more than once"
    :both_sides(name) => "--same has {name} on both a left and a right"
  }
}

// `joined` takes the key of each name on a left to the key of its right. `shown` takes the key of
// each name on a right to its first spelling there.
pub type Spellings { joined: Map<Text, Text> = Map(), shown: Map<Text, Text> = Map() }

pub const no_spellings = Spellings {}

pub fn Spellings.of(given: [Same]) -> Spellings {
  var shown = Map<Text, Text>()
  for same in given { _ = shown.get_or_insert(name_key(same.right), same.right) }

  var joined = Map<Text, Text>()
  for same in given {
    left = name_key(same.left)
    if joined.has(left) { fail Clash.left_twice(same.left) }
    if shown.has(left) { fail Clash.both_sides(same.left) }
    joined[left] = name_key(same.right)
  }

  Spellings { joined, shown }
}

// The name on the right, or none if no `--same` has this name on either side.
pub fn Spellings.name_for(self, name: Str) -> Text? {
  key = name_key(name)
  @shown.get(@joined.get(key) else key)
}

pub fn Spellings.rename(self, named: Subject) -> Subject {
  name = @name_for(named.contractor) else return named
  Subject { contractor: name, week: named.week, written_as: named.own_spelling() }
}
