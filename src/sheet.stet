// A finding aid's whole list as a spreadsheet, which staff download, edit and send back.
import codec
import csv
import sha256
import ./catalog { Folder }

// The columns, in the order in which they're downloaded. Text is :codes, since :words would let a
// spreadsheet turn "March 1950" into a date. A sheet that's sent back needs the required columns,
// and text in each of their cells but those that can be empty.
pub table Column | heading: Str | format: csv.ColumnFormat | is_required: Bool
    | can_be_empty: Bool {
  box         | "Box"         | :general | true  | false
  number      | "Folder"      | :general | true  | false
  title       | "Title"       | :codes   | true  | false
  dates       | "Dates"       | :codes   | true  | true
  restriction | "Restriction" | :codes   | true  | true
  note        | "Note"        | :codes   | false | true
}

// The code by which a sheet says which list it came from. It's a hash, and not the stamp that
// state.stet keeps, since that also changes with a finding aid's title or description.
pub fn version_of(id: Str, folders: [Folder]) -> Text {
  var hash = sha256.Sha256.new()
  hash.add(id)

  // No field can have a tab or a line break, and no restriction is empty.
  for Folder { box, number, title, dates, restriction, note } in folders {
    hash.add("\n{box}\t{number}\t{title}\t{dates}\t{restriction else ""}")

    // Having no note adds nothing, so that sheets from before there were notes are still good.
    if note is some(text) { hash.add("\t{text}") }
  }

  codec.hex(hash.digest()[..16])
}

// After the columns comes one that's empty, and has the version as its heading.
pub fn write(id: Str, folders: [Folder]) -> csv.Writer {
  var sheet = csv.Writer.for_people(',', Column.all.map(column => column.format))
  for column in Column.all { sheet.write_cell(column.heading) }
  sheet.write_cell("Version {version_of(id, folders)}")

  var cells = List.filled(Column.all.size + 1, Text(""))  // One list for all rows is faster.
  for folder in folders {
    for at, column in Column.all { cells[at] = cell_of(folder, column) }
    sheet.write_row(cells)
  }

  sheet
}

fn cell_of(folder: Folder, column: Column) -> Text {
  match column {
    :box => "{folder.box}"
    :number => "{folder.number}"
    :title => folder.title
    :dates => folder.dates
    :restriction => folder.restriction else ""
    :note => folder.note else ""
  }
}
