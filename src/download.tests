import ./catalog { Dates, Folder, Title }
import ./helpers/reading { Row }
import ./helpers/samples { Step, open, papers }
import ./pages { page_of }

fn csv_of(folders: [Folder]) -> Text {
  var sheet = container_list(publication.of(papers, folders))
  sheet.take_text()
}

fn read_back(folders: [Folder]) -> List<Folder> {
  reading.expanded(reading.rows_of_download(csv_of(folders)))
}

test "a download expands to the open folders" (steps: List<Step>, title: Title, dates: Dates) {
  folders = samples.drawn_list(steps, title, dates)
  expect read_back(folders) == folders.filter(folder => folder.restriction is none)
}

test "text that a spreadsheet would run or change is read back exactly" {
  text = each("=1+1", "'=1+1", "a, \"b\"; =c", "007", "1950-06", "'", "Box 1, folder 1: 1901")
  odd = open(1, 1, text, text)
  for folders in [
    [odd, Folder { ..odd, number: 2 }],
    [odd, Folder { ..odd, number: 2, dates: "1" }],
  ] {
    expect read_back(folders) == folders
    expect not csv.rows(csv_of(folders), ',')[1].any(cell => cell.starts_with("="))
  }
}

test "a title that a spreadsheet would take for a number is marked as text" {
  title = each("007", "1e5")
  folder = open(1, 1, title)
  expect csv.rows(csv_of([folder]), ',')[1][0] == "'{title}"
}

test "ordinary dates are written as they are" {
  dates = each("1901", "1901-1905", "1901–1905", "circa 1920", "undated")
  folder = open(1, 1, dates: dates)
  expect csv.rows(csv_of([folder]), ',')[1] == ["Letters", "Box 1, folder 1", dates, "1"]
}

test "a byte-order mark at the start of a cell is kept" {
  odd = open(1, 1, "\u{feff}a", "\u{feff}a")
  expect read_back([odd]) == [odd]
}

const excel_limit = 32_767

test "a long run's Dates fit in Excel" {
  expect reading.longest_cell(csv_of(samples.boxes_by_day())) <= excel_limit
}

test "a long run's Location fits in Excel" {
  expect reading.longest_cell(csv_of(samples.odd_numbered())) <= excel_limit
}

// Folders whose dates take turns, and get a ' before each = in the download.
fn heavily_marked(count: Size) -> List<Folder> {
  List.filled_by(count, i => open(1, 100 + i, dates: [",=", ";="][i % 2].repeat(50)))
}

test "Dates of under 32,000 bytes still fit in Excel once their ' marks are added" {
  expect reading.longest_cell(csv_of(heavily_marked(250))) <= excel_limit
}

fn counts_of(folders: [Folder]) -> List<Text> {
  reading.rows_of_download(csv_of(folders)).map(row => row.count)
}

test "only a row that its marks make too long is cut after 125 folders" {
  plain = List.filled_by(300, i => open(2, i, dates: "{i}"))
  expect counts_of(heavily_marked(200)) == ["125", "75"]
  expect counts_of(heavily_marked(250) + plain) == ["125", "125", "250", "50"]
}

test "a marked cell may have just as many characters as Excel holds" {
  start = heavily_marked(192) + [open(2, 1)]
  room = excel_limit - reading.longest_cell(csv_of(start)) - "\nBox 2, folder 2: ".size

  // Excel counts an é as one character, though it's two bytes.
  fitting = start + [open(2, 2, dates: "é" + "a".repeat(room - 1))]
  expect reading.longest_cell(csv_of(fitting)) == excel_limit and counts_of(fitting) == ["194"]

  // It counts this calendar as two.
  too_long = start + [open(2, 2, dates: "📅" + "a".repeat(room - 1))]
  expect counts_of(too_long) == ["125", "69"]
}

test "a Location may have 32,000 bytes" {
  // Each of these takes 20 bytes with its "; ", and the last segment takes 20 or 21.
  start = List.filled_by(1_599, i => open(100 + i % 100, 10 + i / 100))
  expect counts_of(start + [open(999, 9_999)]) == ["1600"]
  expect counts_of(start + [open(999, 10_000)]) == ["250", "250", "250", "250", "250", "250", "100"]
}

test "each row of a split run writes its dates by its own folders" {
  folders = samples.odd_numbered() + [open(2, 1, dates: "1902")]
  rows = reading.rows_of_download(csv_of(folders))
  expect rows.size == 9 and rows[..8].all(row => row.dates == ["1901"])
  expect rows[8].dates == ["1902"]
}

// The rest of this file draws lists that are long enough to fill a cell, a stretch at a time.
data Stretch {
  size: StretchSize,
  has_gaps: Bool,
  wording: Wording,
  folders_to_a_date: FoldersToADate,
  has_other_title: Bool,
  has_restrictions: Bool,
}

table StretchSize | folders: Size {
  one             | 1
  some_left       | 130
  whole_row       | 250
  one_over        | 251
  long            | 1_300
}

type FoldersToADate = Int where 1 <= it <= 3
type Stretches = List<Stretch> where it.size <= 3

// Dates are one of these and a digit, in up to 100 bytes.
table Wording | start: Str {
  year        | "190"
  longest     | "x".repeat(99)
  accented    | "é".repeat(49)
  beyond_bmp  | "📅".repeat(24)
  quoted      | "\"".repeat(99)
  few_marks   | ",=".repeat(4) + "x".repeat(91)
  many_marks  | ",=".repeat(49)
}

fn long_list(stretches: [Stretch]) -> List<Folder> {
  var folders = List<Folder>()
  for at, stretch in stretches {
    for i in 0..stretch.size.folders {
      folders.push(Folder {
        box: 999_999 - at,
        number: 100_000 + if stretch.has_gaps { 2 * i } else { i },
        title: if stretch.has_other_title { "Maps" } else { "Letters" },
        dates: "{stretch.wording.start}{i / stretch.folders_to_a_date % 10}",
        restriction: if stretch.has_restrictions and i % 7 == 0 { "Closed" } else { none },
      })
    }
  }

  folders
}

// The rows that the download should have for one of the page's. Each is what a page would show of
// just its own folders.
fn wanted_rows(whole: Row) -> List<Row> {
  is_short = whole.location.size <= 32_000 and whole.dates.join("\n").size <= 32_000
  if is_short and fits_with_marks(whole) { return [whole] }
  in_rows_of(250, whole)
    .flat_map(row => if fits_with_marks(row) { [row] } else { in_rows_of(125, row) })
}

fn in_rows_of(size: Int, whole: Row) -> List<Row> {
  folders = reading.folders_in(whole)
  folders.chunks(size).list().flat_map(part => reading.rows_of_page(page_of(part)))
}

// In drawn dates, each = gets a mark, and nothing else does.
fn fits_with_marks(row: Row) -> Bool {
  dates = row.dates.join("\n")
  dates.utf16_size() + dates.count("=") <= excel_limit
}

test "however long its runs, a download fits in Excel and has every open folder" (
  stretches: Stretches,
) {
  folders = long_list(stretches)
  (file, page) = (csv_of(folders), page_of(folders))
  expect reading.longest_cell(file) <= excel_limit

  rows = reading.rows_of_download(file)
  read = rows.flat_map(reading.folders_in)
  expect read == folders.filter(folder => folder.restriction is none)
  expect reading.total_of_page(page) == read.size.with_noun("folder", "folders")

  page_rows = reading.rows_of_page(page)
  expect reading.expanded(page_rows) == read
  expect rows == page_rows.flat_map(wanted_rows)
}
