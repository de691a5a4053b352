// Takes a mailbox's messages in order, and keeps track of what became of each.
import extra/mbox
import ./ledger { Ledger, Resent }
import ./mail { Refusal, SkippedFile }
import ./register { Register }
import ./subject { Subject }

// Each `message` is a position in the mailbox, counted from 1.
pub data ResentReturn { message: Int, subject: Subject, resent: Resent }
pub data RefusedMessage { message: Int, subject_line: Text, reason: Refusal }
pub data UnreadFile { message: Int, subject: Subject, file: SkippedFile }

pub type Intake {
  pub readonly messages: Int = 0,
  pub readonly ledger: Ledger,
  pub readonly resent: List<ResentReturn> = [],
  pub readonly refused: List<RefusedMessage> = [],
  pub readonly unread_files: List<UnreadFile> = [],
}
  // Every message is counted, or is listed as resent or refused.
  claim @messages == @ledger.counted.size + @resent.size + @refused.size

pub fn Intake.new(take stopes: Register) -> Intake { Intake { ledger: Ledger(stopes) } }

pub fn Intake.add(edit self, take email: mbox.Message) {
  claim @messages == old @messages + 1

  // A refused message adds nothing, and leaves its week free for a good copy.
  claim if @refused.size != old @refused.size { identical(@ledger, old @ledger) }

  @messages += 1
  message = @messages
  subject_line = mail.subject_line(email)
  found = mail.read_return(email) catch reason {
    @refused.push(RefusedMessage { message, subject_line, reason })
    return
  }

  if @ledger.add(message, found.subject, found.rows) is some(resent) {
    @resent.push(ResentReturn { message, subject: found.subject, resent })
  } else {
    for file in found.skipped {
      @unread_files.push(UnreadFile { message, subject: found.subject, file })
    }
  }
}

pub fn Intake.left_nothing_out(self) -> Bool {
  @resent.is_empty()
    and @refused.is_empty()
    and @unread_files.is_empty()
    and @ledger.rejected.is_empty()
}
