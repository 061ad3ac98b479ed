// Reads a sheet that staff send back, or finds what's wrong with it.
import csv
import json { Json }
import unicode
import ./catalog { Dates, Folder, Note, Number, Place, Restriction, Title, max_folders }
import ./sheet { Column }

const max_problems = 100
const max_heading_shown = 500  // in bytes, since a problem repeats its column's heading

// This is far wider than any spreadsheet. Without it, one line of commas could take gigabytes.
const max_cells_in_row = 1_000_000

pub data Sheet { folders: List<Folder>, version: Text?, has_note_column: Bool }

pub data Problem { row: Int, column: Text?, message: Text }
pub Problem is Json { writes_null = true }

pub type Reading = good(Sheet) | bad(List<Problem>) | too_many_folders

pub fn read(bytes: [u8]) -> Reading {
  text = bytes.utf8() else {
    message = "the file isn't UTF-8, so save it as \"CSV UTF-8\""
    return :bad([Problem { row: first_row_not_utf8(bytes), column: none, message }])
  }

  strict = csv.repair(text, ',', csv.Leniency { trim_around_quotes: true })
  var rows = csv.reader(strict, ','), reader = Reader {}
  rows.max_cells = max_cells_in_row
  reader.read_rows(edit rows) catch e {
    reader.problems.add(rows.row_number, none, "the file can't be read as CSV: {e.kind.message()}")
  }

  if not reader.problems.found.is_empty() { return :bad(reader.problems.found) }
  if reader.first_rows.size > max_folders { return :too_many_folders }
  :good(Sheet {
    folders: reader.folders,
    version: reader.version.map(version => version.code),
    has_note_column: reader.positions.has(:note),
  })
}

// A line break between quotes doesn't end a row.
fn first_row_not_utf8(bytes: [u8]) -> Int {
  var row = 1, quotes = 0
  for line in bytes.split('\n') {
    if line.utf8() is none { break }
    quotes += line.count(byte => byte == '"')
    if quotes % 2 == 0 { row += 1 }
  }

  row
}

type Problems { found: List<Problem> = [] }

fn Problems.is_full(self) -> Bool { @found.size == max_problems }

fn Problems.add(edit self, row: Int, column: Str?, message: Str) {
  if @is_full() { return }
  shown = column.map(heading => Text(heading.first_bytes(max_heading_shown)))
  @found.push(Problem { row, column: shown, message })
}

data VersionColumn { position: Int, heading: Text, code: Text }

type Reader {
  positions: Map<Column, Int> = Map(),
  version: VersionColumn? = none,
  first_rows: Map<Place, Int> = Map(),  // the row in which each place was first listed
  folders: List<Folder> = [],
  problems: Problems = Problems {},
}

fn Reader.read_rows(edit self, edit rows: csv.Reader) {
  if next_filled(edit rows) {
    @read_headings(rows.row_number, rows.row)
  } else {
    @read_headings(1, [])
  }

  if not @problems.found.is_empty() { return }

  while not @problems.is_full() and next_filled(edit rows) {
    @read_folder(rows.row_number, rows.row)
    @report_stray_text(rows.row_number, rows.row)
  }
}

// Moves on to the next row that isn't empty, and returns false if there's none.
fn next_filled(edit rows: csv.Reader) -> Bool {
  while rows.next() {
    if rows.row.any(cell => not unicode.trim(cell).is_empty()) { return true }
  }

  false
}

// As in "Box, Folder or Title".
const known_headings: Text = {
  headings = Column.all.map(column => column.heading)
  "{headings[..headings.size - 1].join(", ")} or {headings[headings.size - 1]}"
}

fn Reader.read_headings(edit self, row: Int, cells: [Text]) {
  for position, cell in cells {
    heading = unicode.trim(cell)
    if Column.all.first_where(column => column.heading.equals_no_case_ascii(heading))
        is some(column) {
      if @positions.has(column) {
        @problems.add(row, column.heading, "this heading is there twice")
      }

      @positions[column] = position
    } else if heading.lower_ascii().strip_prefix("version ") is some(code) {
      if @version is not none {
        @problems.add(row, heading, "a sheet can have only one version")
      }

      @version = VersionColumn { position, heading, code: unicode.trim(code) }
    } else if not heading.is_empty() {
      @problems.add(row, heading, "a heading must be {known_headings}")
    }
  }

  for column in Column.all {
    if column.is_required and not @positions.has(column) {
      @problems.add(row, column.heading, "this heading is missing")
    }
  }
}

// A sheet with any problem is refused whole, so it doesn't matter what's kept of that row.
fn Reader.read_folder(edit self, row: Int, cells: [Text]) {
  place = @read_place(row, cells)
  title = @read_cell(row, cells, :title, text => Title.of(text))
  dates = @read_cell(row, cells, :dates, text => Dates.of(text))
  restriction = @read_cell(row, cells, :restriction, text => Restriction.of(text))
  note = @read_cell(row, cells, :note, text => Note.of(text))

  // The rows of a sheet that's too long are still checked, but needn't be kept.
  if @folders.size == max_folders { return }
  Place { box, number } = place else return
  @folders.push(Folder {
    box,
    number,
    title: title else return,
    dates: dates else "undated",
    restriction,
    note,
  })
}

fn Reader.read_place(edit self, row: Int, cells: [Text]) -> Place? {
  box = @read_cell(row, cells, :box, text => number_in(text))
  number = @read_cell(row, cells, :number, text => number_in(text))
  place = Place { box: try box, number: try number }
  @report_if_repeated(row, place)
  place
}

// Returns none if the cell is empty and can be, or else if it doesn't fit, which is reported.
fn Reader.read_cell<T>(
  edit self,
  row: Int,
  cells: [Text],
  column: Column,
  parse: fn(take Text) -> T?,
) -> T? {
  text = @text_under(column, cells) else ""
  if text.is_empty() and column.can_be_empty { return none }

  value = parse(text)
  if value is none { @report_unfit(row, column) }
  value
}

// Returns none if the sheet has no such column, or the row ends before it.
fn Reader.text_under(self, column: Column, cells: [Text]) -> Text? {
  without_marks(unicode.trim(try cells.get(try @positions.get(column))))
}

// `csv.unescape_formula` drops any mark that its writer could add, in any column and to any text.
// A download can't add two kinds of those, so they're kept.
fn without_marks(cell: Str) -> Text {
  // A cell that has a digit is marked in front, and then not after its opening quote, as "'=a is.
  lacks_front_mark = cell.starts_with("\"") and cell.bytes.any(byte => byte.is_digit())
  unmarked = if lacks_front_mark {
    csv.unescape_formula("'{cell}")
  } else {
    csv.unescape_formula(cell)
  }

  // No saved text begins with a space, as "' 49" would without its mark.
  if unicode.trim(unmarked).size == unmarked.size { unmarked } else { cell }
}

fn number_in(cell: Str) -> Number? { Number.of(try cell.bytes.parse_digits(10)) }

fn Reader.report_unfit(edit self, row: Int, column: Column) {
  @problems.add(row, column.heading, match column {
    :box | :number => "must be a whole number from 0 to {catalog.max_number.with_commas()}"
    :title => "must be one line of 1 to {catalog.max_title_bytes} bytes"
    :dates => "must be one line of up to {catalog.max_dates_bytes} bytes"
    :restriction => "must be one line of up to {catalog.max_title_bytes} bytes"
    :note => "must be one line of up to {catalog.max_note_bytes} bytes"
  })
}

fn Reader.report_if_repeated(edit self, row: Int, place: Place) {
  first: Int = @first_rows.get_or_insert(place, row)
  if first != row {
    message = "box {place.box}, folder {place.number} is already in row {first}"
    @problems.add(row, Column.number.heading, message)
  }
}

fn Reader.report_stray_text(edit self, row: Int, cells: [Text]) {
  for position, cell in cells {
    if unicode.trim(cell).is_empty() or @positions.any((_, at) => at == position) { continue }
    if @version is some(version) and version.position == position {
      @problems.add(row, version.heading, "the version's column must be empty")
    } else {
      @problems.add(row, none, "the text in column {position + 1} has no heading")
    }
  }
}
