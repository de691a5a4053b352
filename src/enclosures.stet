// Decides what becomes of each of a return's attachments. It counts, is listed, is ignored or
// refuses the return.
import extra/mime
import ./attachment { Kind }
import ./copies { Originals, is_copy }
import ./csv_file { File, FileProblem, read_file }
import ./file_name { kind_of, name_of, pdf_kind }

pub data SkippedFile { name: Text, reason: SkipReason }
pub type SkipReason = unrelated | attached_twice | not_csv

// The first file that refuses its return.
pub data BadFile { name: Text, problem: FileProblem }

// Returns the files that count, and the other attachments that have to be listed.
pub fn read_files(parts: [mime.Part]) -> (List<File>, List<SkippedFile>) {
  // One file that can't be read refuses them all, unless it's a PDF beside a good file of its kind.
  // Nothing else does.
  claim succeeds == every part in parts {
    is_decoration(part) or read_file(part) succeeds or is_pdf_beside_csv(part, parts)
  }

  // Each attachment counts or is listed with its reason, and none is counted twice or made up.
  claim if succeeds {
    every part in parts { is_accounted_for(part, result.0, result.1) }
  }

  claim if succeeds {
    every file in result.0 {
      any part in parts { read_file(part) returns found and found == file }
    }
  }

  claim if succeeds {
    every later in 0..result.0.size {
      every earlier in 0..later { not is_copy(result.0[earlier], result.0[later]) }
    }
  }

  claim if succeeds {
    result.0.size + result.1.size == parts.count(part => not is_decoration(part))
  }

  // A PDF may come before its CSV file, so they're all read before any is judged.
  readings = parts.map(part => reading_of(part))
  readable_kinds = Kind.all.filter(
    kind => readings.any(reading => reading is :readable(file) and file.contents.kind == kind)
  )

  prove every kind: Kind {
    readable_kinds.has(kind)
      == any other in parts { kind_of(other) == kind and read_file(other) succeeds }
  }

  var originals = Originals(), skipped = List<SkippedFile>()
  for at, reading in take readings {
    invariant originals.files.size + skipped.size
      == parts[..at].count(part => not is_decoration(part))
    invariant every part in parts[..at] { is_accounted_for(part, originals.files, skipped) }
    invariant every part in parts[..at] {
      if reading_of(part) is :unreadable(_) {
        pdf_kind(name_of(part)) is some(kind) and readable_kinds.has(kind)
      }
    }

    name = name_of(parts[at])
    match take reading {
      :decoration => {}
      :unrelated => skipped.push(SkippedFile { name, reason: :unrelated })
      :readable(file) => if not originals.add(file) {
        skipped.push(SkippedFile { name, reason: :attached_twice })
      }
      :unreadable(_) if pdf_kind(name) is some(kind) and readable_kinds.has(kind) =>
        skipped.push(SkippedFile { name, reason: :not_csv })
      :unreadable(problem) => fail BadFile { name, problem }
    }
  }

  (originals.files, skipped)
}

type Reading = decoration | unrelated | readable(File) | unreadable(FileProblem)

fn reading_of(part: mime.Part) -> Reading {
  claim match result {
    :decoration => is_decoration(part)
    :unrelated => not is_decoration(part) and read_file(part) returns found and found is none
    :readable(file) => not is_decoration(part) and read_file(part) returns found and found == file
    :unreadable(_) => not is_decoration(part) and read_file(part) fails
  }

  if is_decoration(part) { return :decoration }
  found = read_file(part) catch problem { return :unreadable(problem) }
  if found is some(file) { :readable(file) } else { :unrelated }
}

spec fn is_accounted_for(part: mime.Part, files: [File], skipped: [SkippedFile]) -> Bool {
  name = name_of(part)
  match reading_of(part) {
    :decoration => true
    :unrelated => skipped.has(SkippedFile { name, reason: :unrelated })
    :readable(file) => files.has(file)
      or (skipped.has(SkippedFile { name, reason: :attached_twice })
        and any kept in files { is_copy(kept, file) })
    :unreadable(_) => skipped.has(SkippedFile { name, reason: :not_csv })
  }
}

spec fn is_pdf_beside_csv(part: mime.Part, parts: [mime.Part]) -> Bool {
  name_of(part).lower_ascii().ends_with(".pdf")
    and kind_of(part) is some(kind)
    and any other in parts { kind_of(other) == kind and read_file(other) succeeds }
}

// Whether this is a picture in the message's text, such as a logo. Any other picture may be a scan
// of a sheet, so the engineer has to hear of it.
fn is_decoration(part: mime.Part) -> Bool {
  claim if result {
    part.headers.content_type().starts_with("image/") and kind_of(part) is none
  }

  // Nothing is ignored unless it has the id by which a message's text can refer to it.
  claim if result { part.headers.get("content-id") is not none }

  disposition = part.headers.get_text("content-disposition") else ""
  part.headers.content_type().starts_with("image/")
    and part.headers.get("content-id") is not none
    and not disposition.lower_ascii().starts_with("attachment")
    and kind_of(part) is none
}
