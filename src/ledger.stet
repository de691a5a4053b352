// The returns that have been counted, and what became of each of their rows.
import ./attachment { Content, Haul, Kind, Row, all_agree, rows_agree }
import ./register { Register }
import ./subject { ReturnId, Subject }
import ./verdict { Rejection, judge, may_count }

// `stope` is the name in the register.
pub data AcceptedRow { stope: Text, return_id: ReturnId, haul: Haul }

// `message` is a position in the mailbox, counted from 1.
pub data RejectedRow { message: Int, subject: Subject, file: Text, number: Int, reason: Rejection }

// `kinds` has each kind of file that gave the return a row, even a rejected or unreadable one.
pub data CountedReturn {
  message: Int,
  subject: Subject,
  contents: List<Content>,
  kinds: List<Kind>,
}

// `original` is the message that was counted instead.
pub data Resent { original: Int, has_same_rows: Bool }

pub type Ledger {
  pub readonly register: Register,
  pub readonly counted: Map<ReturnId, CountedReturn> = Map(),
  pub readonly accepted: List<AcceptedRow> = [],
  pub readonly rejected: List<RejectedRow> = [],
}
  // Every accepted row names its stope, and isn't from before the firing or from another week.
  claim every row in @accepted {
    may_count(@register.stopes, row.stope, row.haul, row.return_id.week)
  }

  // No contractor's week is added twice: the accepted rows are those of one return for each.
  claim every id, first in @counted { id == first.subject.return_id() }
  claim @accepted == all_accepted(@register, @counted.values())
  claim @accepted.size + @rejected.size == @counted.values().sum(first => first.contents.size)

pub fn Ledger.new(take stopes: Register) -> Ledger {
  claim result.counted.is_empty() and identical(result.register, stopes)

  Ledger { register: stopes }
}

// `after` has one more return. Its good rows are accepted, once each, and the others are rejected.
pub spec fn has_counted(
  after: Ledger,
  before: Ledger,
  message: Int,
  named: Subject,
  rows: [Row],
) -> Bool {
  stopes = before.register
  after.counted.values()
      == before.counted.values() + [
        CountedReturn {
          message,
          subject: named,
          contents: contents_of(rows),
          kinds: kinds_of(rows),
        },
      ]
    and after.accepted == before.accepted + accepted_from(stopes, named, contents_of(rows))
    and after.rejected
      == before.rejected + rows.filter_map(row => if_rejected(stopes, message, named, row))
    and after.accepted.size + after.rejected.size
      == before.accepted.size + before.rejected.size + rows.size
}

// Counts a return, unless it's a resent one.
pub fn Ledger.add(edit self, message: Int, named: Subject, rows: [Row]) -> Resent? {
  // A return is resent exactly if its contractor and week were counted, and then it adds nothing.
  claim (result is not none) == (old @counted).has(named.return_id())
  claim if result is not none { identical(self, old self) }
  claim every id: ReturnId {
    @counted.has(id) == ((old @counted).has(id) or id == named.return_id())
  }

  // It's reported against the return that was counted.
  claim if result is some(resent) {
    first = @counted[named.return_id()]
    resent.original == first.message
      and resent.has_same_rows == all_agree(first.contents, contents_of(rows))
  }

  claim if result is none { has_counted(self, old self, message, named, rows) }
  claim identical(@register, old @register)

  id = named.return_id()
  contents = rows.map(row => row.content)
  if @counted.get(id) is some(first) {
    has_same_rows = rows_agree(first.contents, contents, content => content)
    return Resent { original: first.message, has_same_rows }
  }

  (accepted, rejected) = judge_rows(@register, message, named, rows)
  @counted[id] = CountedReturn { message, subject: named, contents, kinds: kinds_of(rows) }
  prove @counted.values() == (old @counted).values() + [@counted[id]]
  prove all_accepted(@register, @counted.values())
    == all_accepted(@register, (old @counted).values()) + accepted
  @accepted.append(accepted)
  @rejected.append(rejected)
  none
}

fn kinds_of(rows: [Row]) -> List<Kind> {
  claim every kind: Kind {
    result.has(kind) == any row in rows { row.kind == kind }
  }

  Kind.all.filter(kind => rows.any(row => row.kind == kind))
}

spec fn contents_of(rows: [Row]) -> List<Content> { rows.map(row => row.content) }

spec fn all_accepted(stopes: Register, returns: [CountedReturn]) -> List<AcceptedRow> {
  returns.flat_map(counted => accepted_from(stopes, counted.subject, counted.contents))
}

spec fn accepted_from(stopes: Register, named: Subject, contents: [Content]) -> List<AcceptedRow> {
  contents.filter_map(content => if_accepted(stopes, named, content))
}

spec fn if_accepted(stopes: Register, named: Subject, content: Content) -> AcceptedRow? {
  :accepted(stope, haul) = judge(stopes, named.week, content) else return none
  AcceptedRow { stope, return_id: named.return_id(), haul }
}

spec fn if_rejected(stopes: Register, message: Int, named: Subject, row: Row) -> RejectedRow? {
  :rejected(reason) = judge(stopes, named.week, row.content) else return none
  RejectedRow { message, subject: named, file: row.file, number: row.number, reason }
}

fn judge_rows(
  stopes: Register,
  message: Int,
  named: Subject,
  rows: [Row],
) -> (List<AcceptedRow>, List<RejectedRow>) {
  claim result.0 == accepted_from(stopes, named, contents_of(rows))
  claim result.1 == rows.filter_map(row => if_rejected(stopes, message, named, row))
  claim result.0.size + result.1.size == rows.size
  claim every row in result.0 {
    may_count(stopes.stopes, row.stope, row.haul, row.return_id.week)
  }

  return_id = named.return_id()
  var accepted = List<AcceptedRow>(), rejected = List<RejectedRow>()
  for row in rows {
    match judge(stopes, named.week, row.content) {
      :accepted(stope, haul) => accepted.push(AcceptedRow { stope, return_id, haul })
      :rejected(reason) => rejected.push(RejectedRow {
        message,
        subject: named,
        file: row.file,
        number: row.number,
        reason,
      })
    }
  }

  (accepted, rejected)
}
