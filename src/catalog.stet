// What staff enter, and the limits on it.
import error
import json { Json }
import unicode

pub const max_folders = 20_000  // in one finding aid
pub const max_number = 999_999

// The types' messages below spell these out, since a `where`'s message can't name a constant.
pub const max_title_bytes = 500  // and in a restriction
pub const max_dates_bytes = 100
pub const max_note_bytes = 200

pub fn list_full() -> error.Error {
  error.conflict("a finding aid can have at most {max_folders} folders", code: "list_full")
}

// A finding aid's id is part of its public address, and names its download.
pub type AidId = Text
  where 1 <= it.size <= 64 and it.bytes.all(byte => byte is 'a'..='z' | '0'..='9' | '-'),
    "must be 1 to 64 lower-case letters, digits or hyphens"

pub type Title = Text
  where it.size <= max_title_bytes and is_line(it),
    "must be one line of 1 to 500 bytes, with no outer spaces"

pub type Description = Text where it.size <= 50_000

pub type Dates = Text
  where it.size <= max_dates_bytes and is_line(it),
    "must be one line of 1 to 100 bytes, with no outer spaces"

// Why a folder is closed, in words for staff.
pub type Restriction = Title

// What archivists tell one another about a folder. Researchers never see it.
pub type Note = Text
  where it.size <= max_note_bytes and is_line(it),
    "must be one line of 1 to 200 bytes, with no outer spaces"

// The number of a box, or of a folder in its box.
pub type Number = Int where 0 <= it <= max_number

// A finding aid, apart from its container list.
pub data Aid is Json { title: Title, description: Description, is_published: Bool }

// Where a folder is kept. No two folders in a list have the same place.
pub data Place is Json { box: Number, number: Number }

// A folder that has any restriction is hidden from the public.
pub data Folder {
  box: Number,
  number: Number,
  title: Title,
  dates: Dates,
  restriction: Restriction?,
  note: Note? = none,
}

pub Folder is Json { writes_null = true }

pub fn Folder.place(self) -> Place { Place { box: @box, number: @number } }

pub spec fn without_notes(folders: [Folder]) -> [Folder] {
  folders.map(folder => Folder { ..folder, note: none })
}

// Outer spaces are refused because they'd keep titles that look the same from being folded.
fn is_line(text: Str) -> Bool {
  not text.is_empty()
    and unicode.trim(text).size == text.size
    and text.bytes.all(byte => byte >= ' ' and byte != 0x7f)
}

expect is_line("Letters, 1901–1905")
expect not is_line(each("", " ", " a", "a ", "a\u{a0}", "a\nb", "a\rb", "a\tb"))
