// Reads a survey return out of one message. A return is read whole or not at all, because a part
// of one would use up its week, and the good copy would then be rejected as resent.
import extra/mbox
import extra/mime
import ./attachment { Row }
import ./csv_file { FileProblem }
import ./damage { Damage }
import ./deletion
import ./enclosures { SkippedFile, read_files }
import ./subject { Subject }
import ./typed

pub data Return { subject: Subject, rows: List<Row>, skipped: List<SkippedFile> = [] }

// Why a message isn't read as a return.
pub type Refusal =
  | deleted
  | bad_subject
  | damaged(Damage)
  | no_files
  | bad_file(name: Text, FileProblem)

// The subject for the report, without the tabs that wrapping may have left in it.
pub fn subject_line(message: mbox.Message) -> Text {
  typed.tidy(mime.Headers.parse(message.bytes).get_text("subject") else "")
}

// The contractor and week that a message names, whether or not the rest of it can be read. Like
// `read_return`, this knows the message's charset.
pub fn subject_of(message: mbox.Message) -> Subject? {
  (root, _) = mime.parse(message.bytes, mime.Limits {})
  subject.parse(root.headers.get_text("subject") else "")
}

// Some mail programs keep their own data in a mailbox's first message. A sender can write the
// field that marks it, so a return's subject overrules that.
pub fn is_folder_data(message: mbox.Message) -> Bool {
  message.is_folder_data() and subject.parse(subject_line(message)) is none
}

pub fn read_return(take saved: mbox.Message) -> Return {
  message = deletion.unless_deleted(saved) else fail Refusal.deleted
  (root, problems) = mime.parse(message.bytes, mime.Limits {})

  // Unlike `subject_line`, this knows the message's charset, which an unencoded subject is in.
  title = root.headers.get_text("subject") else ""
  parts = root.attachments()
  found = return_from(title, problems, parts)
  if damage.find_hidden(message.bytes, root, parts) is some(harm) { fail Refusal.damaged(harm) }
  found
}

fn return_from(title: Str, problems: [mime.RecoverableError], parts: [mime.Part]) -> Return {
  claim succeeds
    == (subject.parse(title) is not none
      and problems.is_empty()
      and read_files(parts) returns found
      and not found.0.is_empty())
  claim if succeeds {
    result.subject == subject.parse(title)
      and result.rows == read_files(parts).0.flat_map(file => file.rows)
      and result.skipped == read_files(parts).1
  }

  named = subject.parse(title) else fail Refusal.bad_subject
  if problems.first() is some(problem) { fail Refusal.damaged(:malformed(problem)) }
  (files, skipped) = read_files(parts) catch bad { fail Refusal.bad_file(bad.name, bad.problem) }
  if files.is_empty() { fail Refusal.no_files }
  Return { subject: named, rows: files.flat_map(file => file.rows), skipped }
}
