// These read a download as a researcher would, and share no code with the folding or the wording.
import ./catalog { Aid, Dates, Folder, Number, Title }

fn csv_of(folders: [Folder]) -> Text {
  aid = Aid { title: "Papers", description: "", is_published: true }
  var sheet = container_list(publication.of(aid, folders))
  sheet.take_text()
}

fn number_in(text: Str) -> Number {
  Number.of(text.to_int() else panic("not a number")) else panic("out of range")
}

// Reads "Box 3, folders 4–9; Box 4, folder 1" as (box, number) for each folder.
fn places_in(location: Str) -> List<(Number, Number)> {
  var places = List<(Number, Number)>()
  for segment in location.split_text("; ") {
    ["Box", box, noun, numbers] = segment.replace(",", "").words().list() else panic("bad segment")
    (first, last) = numbers.cut_text("–")
    expect noun == if last is none { "folder" } else { "folders" }
    for number in number_in(first)..=number_in(last else first) {
      places.push((number_in(box), number))
    }
  }

  places
}

fn expanded(text: Str) -> List<Folder> {
  var folders = List<Folder>()
  for row in csv.rows(text, ',')[1..] {
    [title, location, dates_cell, count] = row.map(csv.unescape_formula) else panic("bad row")
    (places, lines) = (places_in(location), dates_cell.split('\n').list())
    expect count == "{places.size}" and (lines.size == 1 or lines.size == places.size)
    for index, (box, number) in places {
      dates = if lines.size == 1 {
        lines[0]
      } else {
        lines[index].strip_prefix("Box {box}, folder {number}: ") else panic("bad dates")
      }

      folders.push(Folder { box, number, title, dates, restriction: none })
    }
  }

  folders
}

// How a folder differs from the one before. There are few titles and dates, so that runs are
// common.
data Step { move: Move, has_other_title: Bool, has_other_dates: Bool, is_restricted: Bool }
type Move = next | skip | back | next_box | next_box_numbered_on

test "a download expands to the open folders" (steps: List<Step>, title: Title, dates: Dates) {
  var folders = List<Folder>(), box = 1, number = 1
  for step in steps {
    (box, number) = match step.move {
      :next => (box, number + 1)
      :skip => (box, number + 2)
      :back => (box, number / 2)
      :next_box => (box + 1, 1)
      :next_box_numbered_on => (box + 1, number + 1)
    }

    folders.push(Folder {
      box,
      number,
      title: if step.has_other_title { title } else { "Letters" },
      dates: if step.has_other_dates { dates } else { "1901" },
      restriction: if step.is_restricted { "Closed" } else { none },
    })
  }

  expect expanded(csv_of(folders)) == folders.filter(folder => folder.restriction is none)
}

test "text that a spreadsheet would run or change is read back exactly" {
  text = each("=1+1", "'=1+1", "a, \"b\"; =c", "007", "1950-06", "'", "Box 1, folder 1: 1901")
  odd = Folder { box: 1, number: 1, title: text, dates: text, restriction: none }
  for folders in [
    [odd, Folder { ..odd, number: 2 }],
    [odd, Folder { ..odd, number: 2, dates: "1" }],
  ] {
    expect expanded(csv_of(folders)) == folders
    expect not csv.rows(csv_of(folders), ',')[1].any(cell => cell.starts_with("="))
  }
}

test "ordinary dates are written as they are" {
  dates = each("1901", "1901-1905", "1901–1905", "circa 1920", "undated")
  folder = Folder { box: 1, number: 1, title: "Letters", dates, restriction: none }
  expect csv.rows(csv_of([folder]), ',')[1] == ["Letters", "Box 1, folder 1", dates, "1"]
}

test "a byte-order mark at the start of a cell is kept" {
  odd = Folder { box: 1, number: 1, title: "\u{feff}a", dates: "\u{feff}a", restriction: none }
  expect expanded(csv_of([odd])) == [odd]
}
