// The container list as a spreadsheet. It has the page's rows, but splits those that are too long.
import csv
import ./folding { Run, expand, expand_run }
import ./publication { Publication }
import ./wording

const max_excel_cell = 32_767  // in UTF-16 code units
const max_cell_bytes = 32_000  // before any ' marks are added

// A folder adds at most 128 bytes to a cell, so this many make at most max_cell_bytes.
const folders_per_row = 250

pub fn container_list(published: Publication) -> csv.Writer {
  // Dates aren't :words, which would put a ' before every span such as 1901-1905.
  var sheet = csv.Writer.for_people(',', [:words, :general, :general, :general])
  sheet.write_row(["Title", "Location", "Dates", "Folders"])
  for run in published.runs {
    for row in rows_of(run) { sheet.write_row(cells(row)) }
  }

  sheet
}

fn cells(run: Run) -> List<Text> {
  // Dates can't have a line break, so the cell can be split again.
  dates = wording.date_lines(run).join("\n")
  [run.title, wording.location(run), dates, "{run.folder_count()}"]
}

fn rows_of(run: Run) -> List<Run> {
  claim expand(result) == expand_run(run)

  if fits_in_one_row(run) { return [run] }

  parts = run.split_by_count(folders_per_row)
  var rows = List<Run>()
  for done, part in parts {
    invariant expand(rows) == expand(parts[..done])

    // Only marks can make a part too long, and they can't double its length.
    if fits_in_one_row(part) {
      rows.push(part)
    } else {
      rows.append(part.split_by_count(folders_per_row / 2))
    }
  }

  rows
}

fn fits_in_one_row(run: Run) -> Bool {
  // Half a row fits even with its marks, so an ordinary run needn't be written out to measure it.
  if run.folder_count() <= folders_per_row / 2 { return true }

  cells(run).all(cell => cell.size <= max_cell_bytes and length_in_excel(cell) <= max_excel_cell)
}

// The writer puts a ' wherever a formula could begin, even inside a cell, as in "1901,'-02". Excel
// keeps those, so they count.
fn length_in_excel(cell: Text) -> Int {
  var sheet = csv.Writer.for_people(',')
  sheet.write_row([cell])
  marks = sheet.take_text().count("'") - cell.count("'")
  cell.utf16_size() + marks
}
