// A finding aid's whole list as a spreadsheet, which staff download, edit and send back.
import codec
import csv
import sha256
import ./catalog { Folder }

pub table Column | heading: Str {
  box            | "Box"
  number         | "Folder"
  title          | "Title"
  dates          | "Dates"
  restriction    | "Restriction"
  note           | "Note"
}

// The code by which a sheet says which list it came from. It's a hash, and not the stamp that
// state.stet keeps, since that also changes with a finding aid's title or description.
pub fn version_of(id: Str, folders: [Folder]) -> Text {
  var hash = sha256.Sha256.new()
  hash.add(id)

  // No field can have a tab or a line break, and no restriction is empty.
  for Folder { box, number, title, dates, restriction, note } in folders {
    hash.add("\n{box}\t{number}\t{title}\t{dates}\t{restriction else ""}")

    // Having no note adds nothing, so that sheets from before there were notes are still good.
    if note is some(text) { hash.add("\t{text}") }
  }

  codec.hex(hash.digest()[..16])
}

pub fn write(id: Str, folders: [Folder]) -> csv.Writer {
  // Text is :codes, since :words would let a spreadsheet turn "March 1950" into a date.
  var sheet =
    csv.Writer.for_people(',', [:general, :general, :codes, :codes, :codes, :codes, :general])
  for column in Column.all { sheet.write_cell(column.heading) }
  sheet.write_cell("Version {version_of(id, folders)}")
  for Folder { box, number, title, dates, restriction, note } in folders {
    sheet.write_row(["{box}", "{number}", title, dates, restriction else "", note else "", ""])
  }

  sheet
}
