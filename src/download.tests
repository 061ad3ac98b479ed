import ./catalog { Aid, Dates, Folder, Title }
import ./reading { Step }

fn csv_of(folders: [Folder]) -> Text {
  aid = Aid { title: "Papers", description: "", is_published: true }
  var sheet = container_list(publication.of(aid, folders))
  sheet.take_text()
}

fn read_back(folders: [Folder]) -> List<Folder> {
  reading.expanded(reading.rows_of_download(csv_of(folders)))
}

test "a download expands to the open folders" (steps: List<Step>, title: Title, dates: Dates) {
  folders = reading.drawn_list(steps, title, dates)
  expect read_back(folders) == folders.filter(folder => folder.restriction is none)
}

test "text that a spreadsheet would run or change is read back exactly" {
  text = each("=1+1", "'=1+1", "a, \"b\"; =c", "007", "1950-06", "'", "Box 1, folder 1: 1901")
  odd = Folder { box: 1, number: 1, title: text, dates: text, restriction: none }
  for folders in [
    [odd, Folder { ..odd, number: 2 }],
    [odd, Folder { ..odd, number: 2, dates: "1" }],
  ] {
    expect read_back(folders) == folders
    expect not csv.rows(csv_of(folders), ',')[1].any(cell => cell.starts_with("="))
  }
}

test "a title that a spreadsheet would take for a number is marked as text" {
  title = each("007", "1e5")
  folder = Folder { box: 1, number: 1, title, dates: "1901", restriction: none }
  expect csv.rows(csv_of([folder]), ',')[1][0] == "'{title}"
}

test "ordinary dates are written as they are" {
  dates = each("1901", "1901-1905", "1901–1905", "circa 1920", "undated")
  folder = Folder { box: 1, number: 1, title: "Letters", dates, restriction: none }
  expect csv.rows(csv_of([folder]), ',')[1] == ["Letters", "Box 1, folder 1", dates, "1"]
}

test "a byte-order mark at the start of a cell is kept" {
  odd = Folder { box: 1, number: 1, title: "\u{feff}a", dates: "\u{feff}a", restriction: none }
  expect read_back([odd]) == [odd]
}

const excel_limit = 32_767

test "a long run's Dates fit in Excel" {
  expect reading.longest_cell(csv_of(reading.boxes_by_day())) <= excel_limit
}

test "a long run's Location fits in Excel" {
  expect reading.longest_cell(csv_of(reading.odd_numbered())) <= excel_limit
}

// Folders whose dates take turns, and get a ' before each = in the download.
fn heavily_marked(count: Size) -> List<Folder> {
  List.filled_by(count, i => reading.correspondence(1, 100 + i, [",=", ";="][i % 2].repeat(50)))
}

test "Dates of under 32,000 bytes still fit in Excel once their ' marks are added" {
  expect reading.longest_cell(csv_of(heavily_marked(250))) <= excel_limit
}
