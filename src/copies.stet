// Finds the files that were attached to a return more than once.
import ./attachment { all_agree, rows_agree }
import ./csv_file { Contents, File }

pub spec fn is_copy(a: File, b: File) -> Bool { a.contents == b.contents or is_namesake(a, b) }

// The files have the same name, and their rows say the same, whichever lines they're on.
spec fn is_namesake(a: File, b: File) -> Bool {
  a.name == b.name and all_agree(a.rows.map(row => row.content), b.rows.map(row => row.content))
}

// The first of each file. `seen` has their contents, so that long files aren't compared in pairs.
pub type Originals { pub readonly files: List<File> = [], seen: Set<Contents> = Set() }
  claim every contents: Contents {
    @seen.has(contents) == any kept in @files { kept.contents == contents }
  }

  claim every later in 0..@files.size {
    every earlier in 0..later { not is_copy(@files[earlier], @files[later]) }
  }

pub fn Originals.new() -> Originals {
  claim result.files.is_empty()

  Originals {}
}

// Returns false, and keeps nothing, if the file is a copy of one that's already here.
pub fn Originals.add(edit self, take file: File) -> Bool {
  claim result == not any kept in old @files { is_copy(kept, old file) }
  claim @files == if result { old @files + [old file] } else { old @files }

  if @seen.has(file.contents) or has_namesake(@files, file) { return false }
  @seen.add(file.contents)
  @files.push(file)
  true
}

fn has_namesake(files: [File], file: File) -> Bool {
  claim result == any kept in files { is_namesake(kept, file) }

  files.any(kept => kept.name == file.name and rows_agree(kept.rows, file.rows, row => row.content))
}
