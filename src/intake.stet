// Takes a mailbox's messages in order, and keeps track of what became of each.
import extra/mbox
import ./attachment { all_agree }
import ./enclosures { SkippedFile }
import ./ledger { Ledger, Resent, has_counted }
import ./mail { Refusal, Return }
import ./period { Period }
import ./register { Register }
import ./spellings { Spellings, no_spellings }
import ./subject { Subject }
import ./week { Week }

// Each `message` is a position in the mailbox, counted from 1.
pub data ResentReturn { message: Int, subject: Subject, resent: Resent }
pub data RefusedMessage { message: Int, subject_line: Text, reason: Refusal }
pub data UnreadFile { message: Int, subject: Subject, file: SkippedFile }

// With no `period`, every week is taken. `readable` has the subject of each return that could be
// read, in mailbox order, even if it's for another week. Every subject that's kept has been renamed
// by `spellings`, so those that it joins are one contractor from here on.
pub type Intake {
  pub readonly period: Period?,
  pub readonly spellings: Spellings,
  pub readonly messages: Int = 0,
  pub readonly for_other_weeks: Int = 0,
  pub readonly readable: List<Subject> = [],
  pub readonly ledger: Ledger,
  pub readonly resent: List<ResentReturn> = [],
  pub readonly refused: List<RefusedMessage> = [],
  pub readonly unread_files: List<UnreadFile> = [],
}
  // Every message is counted, is listed as resent or refused, or is tallied as another week's.
  claim @messages == @ledger.counted.size + @resent.size + @refused.size + @for_other_weeks
  claim if @period is none { @for_other_weeks == 0 }

  // Only the period's returns are counted.
  claim every id, _ in @ledger.counted { not is_outside(@period, id.week) }

  // No ore, and no return, is kept under a name that's on the left of a `--same`.
  claim every row in @ledger.accepted { not @spellings.has_on_left(row.return_id.contractor) }
  claim every named in @readable { not @spellings.has_on_left(named.contractor_key()) }

pub fn Intake.new(
  take stopes: Register,
  period: Period? = none,
  take spellings: Spellings = no_spellings,
) -> Intake {
  claim result.messages == 0 and identical(result.ledger.register, stopes)
  claim result.period == period and result.readable.is_empty()
  claim identical(result.spellings, spellings)

  Intake { period, spellings, ledger: Ledger(stopes) }
}

fn is_outside(period: Period?, week: Week) -> Bool { period is some(weeks) and not weeks.has(week) }

spec fn only_tallies(after: Intake, before: Intake) -> Bool {
  after.for_other_weeks == before.for_other_weeks + 1
    and identical(after.ledger, before.ledger)
    and after.resent == before.resent
    and after.refused == before.refused
    and after.unread_files == before.unread_files
}

spec fn lists_as_resent(after: Intake, before: Intake, sent: Return) -> Bool {
  named = before.spellings.rename(sent.subject)
  first = before.ledger.counted.get(named.return_id()) else return false
  resent = Resent {
    original: first.message,
    has_same_rows: all_agree(first.contents, sent.rows.map(row => row.content)),
  }

  after.resent == before.resent + [ResentReturn { message: after.messages, subject: named, resent }]
    and identical(after.ledger, before.ledger)
    and after.refused == before.refused
    and after.unread_files == before.unread_files
}

spec fn counts(after: Intake, before: Intake, sent: Return) -> Bool {
  message = after.messages
  named = before.spellings.rename(sent.subject)
  has_counted(after.ledger, before.ledger, message, named, sent.rows)
    and after.unread_files
      == before.unread_files
        + sent.skipped.map(file => UnreadFile { message, subject: named, file })
    and after.resent == before.resent
    and after.refused == before.refused
}

pub fn Intake.add(edit self, take email: mbox.Message) {
  claim @messages == old @messages + 1
  claim identical(@ledger.register, old @ledger.register) and @period == old @period
  claim identical(@spellings, old @spellings)

  // A refused message adds nothing, and leaves its week free for a good copy.
  claim if @refused.size != old @refused.size { identical(@ledger, old @ledger) }

  // A message is refused only if it can't be read as a return, and it's listed with the reason,
  // unless its subject names another week.
  claim if mail.read_return(old email) fails why {
    if @period is not none
        and mail.subject_of(old email) is some(named)
        and is_outside(@period, named.week) {
      only_tallies(self, old self)
    } else {
      @refused
          == old @refused + [
            RefusedMessage {
              message: @messages,
              subject_line: mail.subject_line(old email),
              reason: why,
            },
          ]
        and @resent == old @resent
        and @unread_files == old @unread_files
    }
  }

  // Any other in the period is counted with all of its rows, unless its contractor and week
  // already were, under any of its spellings.
  claim if mail.read_return(old email) returns sent {
    if is_outside(@period, sent.subject.week) {
      only_tallies(self, old self)
    } else if (old @ledger).counted.has(@spellings.rename(sent.subject).return_id()) {
      lists_as_resent(self, old self, sent)
    } else {
      counts(self, old self, sent)
    }
  }

  claim if mail.read_return(old email) returns sent {
    @readable == old @readable + [@spellings.rename(sent.subject)]
  } else {
    @readable == old @readable
  }

  @messages += 1
  message = @messages
  subject_line = mail.subject_line(email)

  // With no period, this saves parsing the message twice.
  names_other_week = @period is not none
    and mail.subject_of(email) is some(named)
    and is_outside(@period, named.week)
  found = mail.read_return(email) catch reason {
    if names_other_week {
      @for_other_weeks += 1
    } else {
      @refused.push(RefusedMessage { message, subject_line, reason })
    }

    return
  }

  named = @spellings.rename(found.subject)
  @readable.push(named)
  if is_outside(@period, named.week) {
    @for_other_weeks += 1
  } else if @ledger.add(message, named, found.rows) is some(resent) {
    @resent.push(ResentReturn { message, subject: named, resent })
  } else {
    @unread_files.append(found.skipped.map(file => UnreadFile { message, subject: named, file }))
  }
}

pub fn Intake.left_nothing_out(self) -> Bool {
  // Every message of the period was counted, every row of them was accepted, and every file was
  // read.
  claim result
    == (@ledger.counted.size == @messages - @for_other_weeks
      and @ledger.accepted.size == @ledger.counted.values().sum(counted => counted.contents.size)
      and @unread_files.is_empty())

  @resent.is_empty()
    and @refused.is_empty()
    and @unread_files.is_empty()
    and @ledger.rejected.is_empty()
}
