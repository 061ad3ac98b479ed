// The model of a sheet, from its download through drawn edits to what its upload should change.
import csv
import ../catalog { Folder, Place }
import ./model_lists { Change, Entries, Pick, apply, find, new_folders, picked, place_of }
import ./spreadsheets { RevealedRow, UploadReply, sheet_of, without_note_column }

// `id` and `downloaded` are the finding aid and the list that the sheet came from.
pub data ModelSheet {
  id: Text,
  downloaded: List<Folder>,
  heading_row: Text,
  rows: List<Folder>,
  has_note_column: Bool = true,
}

pub type SheetEdit = add_rows(Entries) | change_row(Pick, Change) | delete_row(Pick) | reverse_rows

pub type SheetEdits = List<SheetEdit> where it.size <= 3

// Downloads the sheet, which has to have the folders of `list`.
pub fn ModelSheet.download(id: Str, list: [Folder]) -> ModelSheet {
  sheet = sheet_of(id)
  expect csv.rows(sheet, ',')[1..].map(row => row.join(",")) == list.map(row_of)
  ModelSheet { id, downloaded: list, heading_row: sheet.lines()[0], rows: list }
}

pub fn ModelSheet.make(edit self, step: SheetEdit) {
  match step {
    :add_rows(entries) => @rows = new_folders(@rows, entries) + @rows
    :change_row(pick, change) => if find(@rows, picked(@rows, pick)) is some(at) {
      _ = apply(change, edit @rows[at])
    }
    :delete_row(pick) => if find(@rows, picked(@rows, pick)) is some(at) { _ = @rows.remove(at) }
    :reverse_rows => @rows.reverse()
  }
}

pub fn ModelSheet.delete_note_column(edit self) {
  @has_note_column = false
  for edit row in @rows { row.note = none }
}

pub fn ModelSheet.as_csv(self) -> Text {
  whole = @heading_row + @rows.map(folder => "\n{row_of(folder)}").join("")
  if @has_note_column { whole } else { without_note_column(whole) }
}

// None of the model's text needs a quote, and only a note with digits needs a mark.
fn row_of(folder: Folder) -> Text {
  note = folder.note else ""
  mark = if note.bytes.any(byte => byte.is_digit()) { "'" } else { "" }
  "{folder.box},{folder.number},{folder.title},{folder.dates},{folder.restriction else ""},{mark}{note},"
}

// Whether the finding aid `id`, which now has `list`, should refuse it as stale.
pub fn ModelSheet.is_stale_for(self, id: Str, list: [Folder]) -> Bool {
  hides_notes = not @has_note_column and list.any(folder => folder.note is not none)
  @id != id or @downloaded != list or hides_notes
}

// The reply that it should get if it replaces `list`.
pub fn ModelSheet.changes_to(self, list: [Folder]) -> UploadReply {
  var removed = 0, changed = 0, lifted = List<Place>()
  for folder in list {
    kept = find(@rows, place_of(folder)).map(at => @rows[at])
    if kept is none { removed += 1 } else if kept != folder { changed += 1 }
    if folder.restriction is not none and kept?.restriction is none {
      lifted.push(place_of(folder))
    }
  }

  var revealed = List<RevealedRow>()
  for row in @rows {
    namesakes = list.filter(folder => folder.title == row.title)
    was_hidden =
      not namesakes.is_empty() and namesakes.all(folder => folder.restriction is not none)
    if row.restriction is none and was_hidden and not lifted.has(place_of(row)) {
      revealed.push(RevealedRow { box: row.box, number: row.number, title: row.title })
    }
  }

  UploadReply { added: @rows.size - list.size + removed, removed, changed, lifted, revealed }
}
