// What an attachment is called, and what its name says that it is.
import extra/mime
import ./attachment { Kind }

pub fn name_of(part: mime.Part) -> Text { written_name(part.headers) else "(unnamed)" }

// All that the sender wrote, apart from tabs that wrapping may have left. `Headers.file_name` is
// for saving a file, so it drops whatever looks like a folder.
pub fn written_name(header: mime.Headers) -> Text? {
  name = try (header.param_lossy("content-disposition", "filename")
    else header.param_lossy("content-type", "name"))
  if name.is_empty() { none } else { name.replace("\t", " ") }
}

pub fn kind_of(part: mime.Part) -> Kind? { Kind.of_file(name_of(part)) }
pub fn is_sheet_or_log(part: mime.Part) -> Bool { kind_of(part) is not none }

const slashes = ascii_set("/\\")

// "Pickup/tonnage.csv" may be a log, or a sheet in a folder.
pub fn could_be_either_kind(name: Str) -> Bool {
  Kind.of_file(name) == :pickup_log
    and name.split_in(slashes).last() is some(ending)
    and Kind.of_file(ending) == :tonnage_sheet
}

// What a PDF, such as a signed copy, is named as. This is none for a file in another format.
pub fn pdf_kind(name: Str) -> Kind? {
  if name.lower_ascii().ends_with(".pdf") { Kind.of_file(name) } else { none }
}
