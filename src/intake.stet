// Takes a mailbox's messages in order, and keeps track of what became of each.
import extra/mbox
import ./attachment { all_agree }
import ./ledger { Ledger, Resent, has_counted, key_of }
import ./mail { Refusal, Return, SkippedFile }
import ./register { Register }
import ./subject { Subject }

// Each `message` is a position in the mailbox, counted from 1.
pub data ResentReturn { message: Int, subject: Subject, resent: Resent }
pub data RefusedMessage { message: Int, subject_line: Text, reason: Refusal }
pub data UnreadFile { message: Int, subject: Subject, file: SkippedFile }

pub type Intake {
  pub readonly messages: Int = 0,
  pub readonly ledger: Ledger,
  pub readonly resent: List<ResentReturn> = [],
  pub readonly refused: List<RefusedMessage> = [],
  pub readonly unread_files: List<UnreadFile> = [],
}
  // Every message is counted, or is listed as resent or refused.
  claim @messages == @ledger.counted.size + @resent.size + @refused.size

pub fn Intake.new(take stopes: Register) -> Intake {
  claim result.messages == 0 and identical(result.ledger.register, stopes)

  Intake { ledger: Ledger(stopes) }
}

spec fn lists_as_resent(after: Intake, before: Intake, sent: Return) -> Bool {
  first = before.ledger.counted.get(key_of(sent.subject)) else return false
  resent = Resent {
    original: first.message,
    has_same_rows: all_agree(first.contents, sent.rows.map(row => row.content)),
  }

  after.resent
      == before.resent + [ResentReturn { message: after.messages, subject: sent.subject, resent }]
    and identical(after.ledger, before.ledger)
    and after.refused == before.refused
    and after.unread_files == before.unread_files
}

spec fn counts(after: Intake, before: Intake, sent: Return) -> Bool {
  message = after.messages
  has_counted(after.ledger, before.ledger, message, sent.subject, sent.rows)
    and after.unread_files
      == before.unread_files
        + sent.skipped.map(file => UnreadFile { message, subject: sent.subject, file })
    and after.resent == before.resent
    and after.refused == before.refused
}

pub fn Intake.add(edit self, take email: mbox.Message) {
  claim @messages == old @messages + 1
  claim identical(@ledger.register, old @ledger.register)

  // A refused message adds nothing, and leaves its week free for a good copy.
  claim if @refused.size != old @refused.size { identical(@ledger, old @ledger) }

  // A message is refused only if it can't be read as a return, and it's listed with the reason.
  claim if mail.read_return(old email) fails why {
    @refused
        == old @refused + [
          RefusedMessage {
            message: @messages,
            subject_line: mail.subject_line(old email),
            reason: why,
          },
        ]
      and @resent == old @resent
      and @unread_files == old @unread_files
  }

  // Any other is counted with all of its rows, unless its contractor and week already were.
  claim if mail.read_return(old email) returns sent {
    if (old @ledger).counted.has(key_of(sent.subject)) {
      lists_as_resent(self, old self, sent)
    } else {
      counts(self, old self, sent)
    }
  }

  @messages += 1
  message = @messages
  subject_line = mail.subject_line(email)
  found = mail.read_return(email) catch reason {
    @refused.push(RefusedMessage { message, subject_line, reason })
    return
  }

  if @ledger.add(message, found.subject, found.rows) is some(resent) {
    @resent.push(ResentReturn { message, subject: found.subject, resent })
  } else {
    for file in found.skipped {
      @unread_files.push(UnreadFile { message, subject: found.subject, file })
    }
  }
}

pub fn Intake.left_nothing_out(self) -> Bool {
  // Every message was counted, every row of them was accepted, and every file was read.
  claim result
    == (@ledger.counted.size == @messages
      and @ledger.accepted.size == @ledger.counted.values().sum(counted => counted.contents.size)
      and @unread_files.is_empty())

  @resent.is_empty()
    and @refused.is_empty()
    and @unread_files.is_empty()
    and @ledger.rejected.is_empty()
}
