// What `--same` says about contractors' names.
import ./contractor { ContractorKey, name_key, read_name }
import ./subject { Subject }

// The name on the left is another spelling of the one on the right.
pub data Same { left: Text, right: Text }

pub Same is Shown {
  fn text(self) -> Text { "{@left}={@right}" }
}

pub Same is FromText {
  misfit = "must be like \"Acme Ltd=Acme\", with one = and a name on each side"

  fn read(text: Str) -> Same? {
    [left, right] = text.split('=').list() else return none
    Same { left: try read_name(left), right: try read_name(right) }
  }
}

// Each case has the name, as it's written on a left.
pub type Clash = left_twice(Text) | both_sides(Text)

pub fn Clash.message(self) -> LogLine {
  match self {
    :left_twice(name) => "--same has {name} on the left more than once"
    :both_sides(name) => "--same has {name} on both a left and a right"
  }
}

// `joined` takes the key of each name on a left to the key of its right. `shown` takes the key of
// each name on a right to its first spelling there. The claims here say that `name_key` returns,
// since Intake's proofs need that of a name that its code never takes the key of.
pub type Spellings {
  joined: Map<ContractorKey, ContractorKey> = Map(),
  shown: Map<ContractorKey, Text> = Map(),
}
  claim every left, right in @joined { @shown.has(right) and not @shown.has(left) }
  claim every key, name in @shown { name_key(name) returns _ and name_key(name) == key }

pub spec fn Spellings.has_on_left(self, key: ContractorKey) -> Bool { @joined.has(key) }
spec fn Spellings.names(self, key: ContractorKey) -> Bool { @joined.has(key) or @shown.has(key) }

pub const no_spellings = Spellings {}

spec fn is_on_a_left(given: [Same], key: ContractorKey) -> Bool {
  any same in given { name_key(same.left) == key }
}

spec fn first_on_right(given: [Same], key: ContractorKey) -> Text? {
  given.first_where(same => name_key(same.right) == key)?.right
}

// The name on that left is on an earlier left too, or on any right.
spec fn clashes(given: [Same], at: Int) -> Bool {
  same = given.get(at) else return false
  is_on_a_left(given[..at], name_key(same.left))
    or given.any(other => name_key(other.right) == name_key(same.left))
}

pub fn Spellings.of(given: [Same]) -> Spellings {
  claim fails == any at in 0..given.size { clashes(given, at) }

  claim if succeeds {
    every key: ContractorKey { result.has_on_left(key) == is_on_a_left(given, key) }
  }

  // A name on a left becomes the one on its right, as the first `--same` that has it spells it.
  claim if succeeds {
    every name: Text {
      every same in given {
        if name_key(name) == name_key(same.left) {
          result.name_for(name) == first_on_right(given, name_key(same.right))
        }
      }
    }
  }

  // Any other is only respelled, and only if it's on a right.
  claim if succeeds {
    every name: Text {
      if not is_on_a_left(given, name_key(name)) {
        result.name_for(name) == first_on_right(given, name_key(name))
      }
    }
  }

  shown = first_spellings(given)
  var joined = Map<ContractorKey, ContractorKey>()
  for at, same in given {
    invariant every key: ContractorKey { joined.has(key) == is_on_a_left(given[..at], key) }
    invariant every done in 0..at { not clashes(given, done) }
    invariant every done in given[..at] { joined.get(name_key(done.left)) == name_key(done.right) }
    invariant every left, right in joined { shown.has(right) and not shown.has(left) }

    left = name_key(same.left)
    prove clashes(given, at) == (joined.has(left) or shown.has(left))
    if joined.has(left) { fail Clash.left_twice(same.left) }
    if shown.has(left) { fail Clash.both_sides(same.left) }
    joined[left] = name_key(same.right)
  }

  Spellings { joined, shown }
}

fn first_spellings(given: [Same]) -> Map<ContractorKey, Text> {
  claim every key: ContractorKey { result.get(key) == first_on_right(given, key) }
  claim every key: ContractorKey {
    result.has(key) == given.any(same => name_key(same.right) == key)
  }

  claim every key, name in result { name_key(name) returns _ and name_key(name) == key }

  var shown = Map<ContractorKey, Text>()
  for at, same in given {
    invariant every key: ContractorKey { shown.get(key) == first_on_right(given[..at], key) }

    _ = shown.get_or_insert(name_key(same.right), same.right)
  }

  shown
}

// The name on the right, or none if no `--same` has this name on either side.
pub fn Spellings.name_for(self, name: Str) -> Text? {
  claim if result is some(shown) {
    name_key(shown) returns _ and @names(name_key(shown)) and not @has_on_left(name_key(shown))
  }

  claim (result is none) == not @names(name_key(name))

  key = name_key(name)
  @shown.get(@joined.get(key) else key)
}

pub fn Spellings.rename(self, named: Subject) -> Subject {
  claim result.contractor_name == (@name_for(named.contractor_name) else named.contractor_name)
  claim result.week == named.week and result.own_spelling() == named.own_spelling()
  claim result.contractor_key() returns _ and not @has_on_left(result.contractor_key())

  // A contractor that no `--same` names neither loses a return nor gains one.
  claim if not @names(named.contractor_key()) or not @names(result.contractor_key()) {
    result == named
  }

  name = @name_for(named.contractor_name) else return named
  Subject { contractor_name: name, week: named.week, written_as: named.own_spelling() }
}
