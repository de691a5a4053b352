// Reads a survey return out of one message. A return is read whole or not at all, because a part
// of one would use up its week, and the good copy would then be rejected as resent.
import extra/mbox
import extra/mime
import ./attachment { Kind, Row }
import ./copies { Originals, is_copy }
import ./csv_file { File, FileProblem, read_file }
import ./damage { Damage }
import ./deletion
import ./file_name { kind_of, name_of, pdf_kind }
import ./subject { Subject }
import ./typed

pub data Return { subject: Subject, rows: List<Row>, skipped: List<SkippedFile> = [] }

pub data SkippedFile { name: Text, reason: SkipReason }
pub type SkipReason = unrelated | attached_twice | not_csv

// Why a message isn't read as a return.
pub type Refusal =
  | deleted
  | bad_subject
  | damaged(Damage)
  | no_files
  | bad_file(name: Text, FileProblem)

// The subject for the report, without the tabs that wrapping may have left in it.
pub fn subject_line(message: mbox.Message) -> Text {
  typed.tidy(mime.Headers.parse(message.bytes).get_text("subject") else "")
}

// The contractor and week that a message names, whether or not the rest of it can be read. Like
// `read_return`, this knows the message's charset.
pub fn subject_of(message: mbox.Message) -> Subject? {
  (root, _) = mime.parse(message.bytes, mime.Limits {})
  subject.parse(root.headers.get_text("subject") else "")
}

// Some mail programs keep their own data in a mailbox's first message. A sender can write the
// field that marks it, so a return's subject overrules that.
pub fn is_folder_data(message: mbox.Message) -> Bool {
  message.is_folder_data() and subject.parse(subject_line(message)) is none
}

pub fn read_return(take saved: mbox.Message) -> Return {
  message = deletion.unless_deleted(saved) else fail Refusal.deleted
  (root, problems) = mime.parse(message.bytes, mime.Limits {})

  // Unlike `subject_line`, this knows the message's charset, which an unencoded subject is in.
  title = root.headers.get_text("subject") else ""
  parts = root.attachments()
  found = return_from(title, problems, parts)
  if damage.find_hidden(message.bytes, root, parts) is some(harm) { fail Refusal.damaged(harm) }
  found
}

fn return_from(title: Str, problems: [mime.RecoverableError], parts: [mime.Part]) -> Return {
  claim succeeds
    == (subject.parse(title) is not none
      and problems.is_empty()
      and read_files(parts) returns found
      and not found.0.is_empty())
  claim if succeeds {
    result.subject == subject.parse(title)
      and result.rows == read_files(parts).0.flat_map(file => file.rows)
      and result.skipped == read_files(parts).1
  }

  named = subject.parse(title) else fail Refusal.bad_subject
  if problems.first() is some(problem) { fail Refusal.damaged(:malformed(problem)) }
  (files, skipped) = read_files(parts)
  if files.is_empty() { fail Refusal.no_files }
  Return { subject: named, rows: files.flat_map(file => file.rows), skipped }
}

fn read_files(parts: [mime.Part]) -> (List<File>, List<SkippedFile>) {
  // One file that can't be read refuses them all, unless it's a PDF beside a good file of its kind.
  // Nothing else does.
  claim succeeds == every part in parts {
    is_decoration(part) or read_file(part) succeeds or is_pdf_beside_csv(part, parts)
  }

  // Each attachment counts or is listed with its reason, and none is counted twice or made up.
  claim if succeeds {
    every part in parts { is_accounted_for(part, result.0, result.1) }
  }

  claim if succeeds {
    every file in result.0 {
      any part in parts { read_file(part) returns found and found == file }
    }
  }

  claim if succeeds {
    every later in 0..result.0.size {
      every earlier in 0..later { not is_copy(result.0[earlier], result.0[later]) }
    }
  }

  claim if succeeds {
    result.0.size + result.1.size == parts.count(part => not is_decoration(part))
  }

  // A PDF may come before its CSV file, so they're all read before any is judged.
  readings = parts.map(part => reading_of(part))
  readable_kinds = Kind.all.filter(
    kind => readings.any(reading => reading is :readable(file) and file.contents.kind == kind)
  )

  prove every kind: Kind {
    readable_kinds.has(kind)
      == any other in parts { kind_of(other) == kind and read_file(other) succeeds }
  }

  var originals = Originals(), skipped = List<SkippedFile>()
  for at, reading in take readings {
    invariant originals.files.size + skipped.size
      == parts[..at].count(part => not is_decoration(part))
    invariant every part in parts[..at] { is_accounted_for(part, originals.files, skipped) }
    invariant every part in parts[..at] {
      if reading_of(part) is :unreadable(_) {
        pdf_kind(name_of(part)) is some(kind) and readable_kinds.has(kind)
      }
    }

    name = name_of(parts[at])
    match take reading {
      :decoration => {}
      :unrelated => skipped.push(SkippedFile { name, reason: :unrelated })
      :readable(file) => if not originals.add(file) {
        skipped.push(SkippedFile { name, reason: :attached_twice })
      }
      :unreadable(_) if pdf_kind(name) is some(kind) and readable_kinds.has(kind) =>
        skipped.push(SkippedFile { name, reason: :not_csv })
      :unreadable(problem) => fail Refusal.bad_file(name, problem)
    }
  }

  (originals.files, skipped)
}

type Reading = decoration | unrelated | readable(File) | unreadable(FileProblem)

fn reading_of(part: mime.Part) -> Reading {
  claim match result {
    :decoration => is_decoration(part)
    :unrelated => not is_decoration(part) and read_file(part) returns found and found is none
    :readable(file) => not is_decoration(part) and read_file(part) returns found and found == file
    :unreadable(_) => not is_decoration(part) and read_file(part) fails
  }

  if is_decoration(part) { return :decoration }
  found = read_file(part) catch problem { return :unreadable(problem) }
  if found is some(file) { :readable(file) } else { :unrelated }
}

spec fn is_accounted_for(part: mime.Part, files: [File], skipped: [SkippedFile]) -> Bool {
  name = name_of(part)
  match reading_of(part) {
    :decoration => true
    :unrelated => skipped.has(SkippedFile { name, reason: :unrelated })
    :readable(file) => files.has(file)
      or (skipped.has(SkippedFile { name, reason: :attached_twice })
        and any kept in files { is_copy(kept, file) })
    :unreadable(_) => skipped.has(SkippedFile { name, reason: :not_csv })
  }
}

spec fn is_pdf_beside_csv(part: mime.Part, parts: [mime.Part]) -> Bool {
  name_of(part).lower_ascii().ends_with(".pdf")
    and kind_of(part) is some(kind)
    and any other in parts { kind_of(other) == kind and read_file(other) succeeds }
}

// Whether this is a picture in the message's text, such as a logo. Any other picture may be a scan
// of a sheet, so the engineer has to hear of it.
fn is_decoration(part: mime.Part) -> Bool {
  claim if result {
    part.headers.content_type().starts_with("image/") and kind_of(part) is none
  }

  // Nothing is ignored unless it has the id by which a message's text can refer to it.
  claim if result { part.headers.get("content-id") is not none }

  disposition = part.headers.get_text("content-disposition") else ""
  part.headers.content_type().starts_with("image/")
    and part.headers.get("content-id") is not none
    and not disposition.lower_ascii().starts_with("attachment")
    and kind_of(part) is none
}
