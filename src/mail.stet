// Reads a survey return out of one message. A return is read whole or not at all, because a part
// of one would use up its week, and the good copy would then be rejected as resent.
import extra/mbox
import extra/mime
import ./attachment { Row }
import ./csv_file { FileProblem }
import ./damage { Damage }
import ./deletion
import ./enclosures { SkippedFile, read_files }
import ./subject { Subject }
import ./typed

pub data Return { subject: Subject, rows: List<Row>, skipped: List<SkippedFile> = [] }

// Why a message isn't read as a return.
pub type Refusal =
  | deleted
  | bad_subject
  | damaged(Damage)
  | no_files
  | bad_file(name: Text, FileProblem)

fn subject_field(header: mime.Headers) -> Text { header.get_text("subject") else "" }

// A parsed message's header knows the message's charset, which an unencoded subject is in.
fn subject_in(root: mime.Part) -> Subject? { subject.parse(subject_field(root.headers)) }

// The contractor and week that a message names, whether or not the rest of it can be read.
pub fn subject_of(message: mbox.Message) -> Subject? {
  (root, _) = mime.parse(message.bytes, mime.Limits {})
  subject_in(root)
}

// The subject for the report, without the tabs that wrapping may have left in it. This only reads
// the header, so unlike `subject_of` it doesn't know the message's charset.
pub fn subject_line(message: mbox.Message) -> Text {
  typed.tidy(subject_field(mime.Headers.parse(message.bytes)))
}

// Some mail programs keep their own data in a mailbox's first message. A sender can write the
// field that marks it, so a return's subject overrules that.
pub fn is_folder_data(message: mbox.Message) -> Bool {
  message.is_folder_data() and subject.parse(subject_line(message)) is none
}

spec fn is_readable(message: [u8]) -> Bool {
  (root, problems) = mime.parse(message, mime.Limits {})
  subject_in(root) is not none
    and problems.is_empty()
    and read_files(root.attachments()) returns found
    and not found.0.is_empty()
    and damage.find_hidden(message, root, root.attachments()) is none
}

spec fn is_read_from(found: Return, message: [u8]) -> Bool {
  (root, _) = mime.parse(message, mime.Limits {})
  found.subject == subject_in(root)
    and read_files(root.attachments()) returns sorted_out
    and found.rows == sorted_out.0.flat_map(file => file.rows)
    and found.skipped == sorted_out.1
}

// A message with several faults is listed with the first that's found here, so the order of these
// checks decides which reason the report gives.
pub fn read_return(take saved: mbox.Message) -> Return {
  claim succeeds == (deletion.unless_deleted(old saved) is some(kept) and is_readable(kept.bytes))
  claim if succeeds {
    deletion.unless_deleted(old saved) is some(kept) and is_read_from(result, kept.bytes)
  }

  message = deletion.unless_deleted(saved) else fail Refusal.deleted
  (root, problems) = mime.parse(message.bytes, mime.Limits {})
  named = subject_in(root) else fail Refusal.bad_subject
  if problems.first() is some(problem) { fail Refusal.damaged(:malformed(problem)) }
  parts = root.attachments()
  (files, skipped) = read_files(parts) catch bad { fail Refusal.bad_file(bad.name, bad.problem) }
  if files.is_empty() { fail Refusal.no_files }
  if damage.find_hidden(message.bytes, root, parts) is some(sign) { fail Refusal.damaged(sign) }
  Return { subject: named, rows: files.flat_map(file => file.rows), skipped }
}
