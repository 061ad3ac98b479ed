import ./helpers/samples { open }

const headings = "Box,Folder,Title,Dates,Restriction\n"

fn folders_in(text: Str) -> List<Folder> {
  :good(found) = read(text) else panic("the sheet was refused")
  found.folders
}

// The row and the column of each problem, as in "3 Box".
fn problems_in(bytes: [u8]) -> List<Text> {
  :bad(problems) = read(bytes) else panic("the sheet has no problems")
  problems.map(problem => "{problem.row} {problem.column else "null"}")
}

test "a sheet may have a byte-order mark, either line ending, spaces, and empty or short rows" {
  lines = [
    ` restriction ,"TITLE",,Folder,dates,BOX`,
    "",
    `, "Letters, maps" ,, 007 ,1901,3,,`,
    " ,\u{a0},,",
    "Closed,\u{a0}Wills\t,,0,,999999",
  ]

  text = each("", "\u{feff}") + each("", ",,\n") + lines.join(each("\n", "\r\n")) + each("", "\n")
  expect folders_in(text) == [
    open(3, 7, "Letters, maps"),
    Folder { box: 999_999, number: 0, title: "Wills", dates: "undated", restriction: "Closed" },
  ]

  expect folders_in(headings + "1,1,Letters") == [open(1, 1, dates: "undated")]
}

test "the version may be in any column and case, or left out" {
  expect read(headings) == :good(Sheet { folders: [], version: none, has_note_column: false })
  expect read("VERSION 0A1B," + headings)
    == :good(Sheet { folders: [], version: "0a1b", has_note_column: false })
}

test "a note may be in any column, and is trimmed, checked and none if it's empty" {
  longest = "é".repeat(100)
  rows = " Torn\u{a0},1,1,A\n ,1,2,A\n{longest},1,3,A\n'May 1950,1,4,A"
  expect folders_in(" nOTE ," + headings + rows).map(folder => Text(folder.note else "null"))
    == ["Torn", "null", longest, "May 1950"]
  expect problems_in("Note," + headings + "{longest}x,1,1,A\n\"a\nb\",1,2,A")
    == ["2 Note", "3 Note"]
  expect problems_in("Note,note," + headings) == ["1 Note"]
}

test "wrong headings are problems in their row" {
  expect problems_in("Box,Folder,Title,Dates\n1,1,Letters,1901") == ["1 Restriction"]
  expect problems_in("Notes," + headings) == ["1 Notes"]
  expect problems_in("\ntitle," + headings) == ["2 Title"]
  expect problems_in("Version," + headings) == ["1 Version"]
  expect problems_in("Version a,Version b," + headings) == ["1 Version b"]
  expect problems_in("x".repeat(501) + "," + headings) == ["1 " + "x".repeat(500)]
  expect problems_in("") == ["1 Box", "1 Folder", "1 Title", "1 Dates", "1 Restriction"]
}

test "text under the version or under no heading is a problem" {
  expect problems_in("Version a,," + headings + "x,,1,1,A\n,x,1,2,A\n,,1,3,A,,,x\n , ,1,4,A,,, ")
    == ["2 Version a", "3 null", "4 null"]
}

test "each cell has a folder's limits" {
  (line, dates) = ("é".repeat(250), "é".repeat(50))
  expect folders_in(headings + "1,1,{line},{dates},{line}")
    == [Folder { ..open(1, 1, line, dates), restriction: line }]
  expect problems_in(headings + "1,1,{line}x,{dates}x,{line}x")
    == ["2 Title", "2 Dates", "2 Restriction"]
  expect problems_in(headings + "1,1,\"a\nb\",a\tb,\"a\nb\"\n1,2")
    == ["2 Title", "2 Dates", "2 Restriction", "3 Title"]

  number = each("", "-1", "+1", "1000000", "1.0", "3a", "'3", "9".repeat(30))
  expect problems_in(headings + "{number},{number},Letters") == ["2 Box", "2 Folder"]
}

fn messages_in(text: Str) -> List<Text> {
  :bad(problems) = read(text) else panic("the sheet has no problems")
  problems.map(problem => problem.message)
}

test "a problem's message says what's allowed" {
  expect messages_in("Shelf," + headings)
    == ["a heading must be Box, Folder, Title, Dates, Restriction or Note"]
  expect messages_in("Note," + headings + "a\tb,x,x,,a\tb,a\tb\n,1,2,A\n,1,2,A") == [
    "must be a whole number from 0 to 999,999",
    "must be a whole number from 0 to 999,999",
    "must be one line of 1 to 500 bytes",
    "must be one line of up to 100 bytes",
    "must be one line of up to 500 bytes",
    "must be one line of up to 200 bytes",
    "box 1, folder 2 is already in row 3",
  ]
}

test "a folder that's listed again is a problem in each later row, whatever else is wrong" {
  expect problems_in(headings + "1,1,\n2,1,A\n1,01,A\n1,1,")
    == ["2 Title", "4 Folder", "5 Folder", "5 Title"]
}

test "only the first 100 problems are given" {
  problems = problems_in(headings + "x,x,\n".repeat(150))
  expect problems.size == 100 and problems[99] == "35 Box"
}

test "what can't be read is a problem in the row where a spreadsheet would show it" {
  start = headings + "\n1,1,\"Letters\n\"\n"
  expect problems_in(start + each("1,2,\"A\n\n", "1,2,A\"B", "1,2,A\rB")) == ["4 null"]
  expect problems_in(concat([start, "1,2,\"A\nCaf", [0xe9], "\"\n1,3,A"])) == ["4 null"]
}

test "a row may have a million cells" {
  expect folders_in(headings + ",".repeat(999_999)).is_empty()
  expect problems_in(headings + ",".repeat(1_000_000)) == ["2 null"]
}

test "a sheet may have 20,000 folders, and a longer one's problems come first" {
  full = headings + List.filled_by(20_000, i => "1,{i},A\n").join("")
  expect folders_in(full).size == 20_000
  expect read(full + "2,1,A") is :too_many_folders
  expect problems_in(full + "2,1,A\n2,2,A\n2,2,A") == ["20004 Folder"]
}

fn download(folders: [Folder]) -> Text {
  var file = sheet.write("reed", folders)
  "\u{feff}{file.take_text()}"
}

data Drawn { title: Title, dates: Dates, restriction: Restriction?, note: Note? }

test "any list is read back from its download exactly" (drawn: List<Drawn>, box: Number) {
  var folders = List<Folder>()
  for number, Drawn { title, dates, restriction, note } in drawn {
    folders.push(Folder { box, number, title, dates, restriction, note })
  }

  expect read(download(folders))
    == :good(Sheet { folders, version: sheet.version_of("reed", folders), has_note_column: true })
}

// Every line of up to five of the characters that decide where a mark or a quote goes.
fn awkward_lines() -> List<Title> {
  characters = ["'", "=", "-", ",", "\"", " ", "1", "a", "\u{feff}"]
  var texts: List<Text> = [""], lines = List<Title>()
  for _ in 0..5 {
    texts = texts.flat_map(text => characters.map(character => text + character))
    lines.append(texts.filter_map(text => Title.of(text)))
  }

  lines
}

fn titled(titles: [Title]) -> List<Folder> {
  List.filled_by(titles.size, number => open(1, number, titles[number]))
}

test "every awkward line is read back exactly, in any column" {
  for lines in awkward_lines().chunks(max_folders) {
    folders = titled(lines).map(folder => Folder {
      ..folder,
      dates: folder.title,
      restriction: folder.title,
      note: Note(folder.title),
    })

    expect folders_in(download(folders)) == folders
  }
}

// Whether `marked` is `text` with any number of ' marks put in.
fn only_adds_marks(text: Str, marked: Str) -> Bool {
  var matched = 0
  for byte in marked.bytes {
    if text.get(matched) == byte { matched += 1 } else if byte != '\'' { return false }
  }

  matched == text.size
}

test "a typed line loses only marks that a download would put back" {
  for lines in awkward_lines().chunks(max_folders) {
    var typed = Text(headings)
    for number, line in lines { csv.add_exact_row(edit typed, ["1", "{number}", line], ',') }

    folders = folders_in(typed)
    rows = csv.rows(download(folders), ',')
    for at, line in lines {
      expect only_adds_marks(folders[at].title, line) and only_adds_marks(line, rows[at + 1][2])
    }
  }
}

test "a ' is kept unless a download could have added it" {
  (typed, saved) = each(
    ("'Tis the season", "'Tis the season"),
    ("'49", "'49"),
    ("' 49 songs", "' 49 songs"),
    (" 'May 1950 ", "May 1950"),
    ("'20s songs", "20s songs"),
    ("''20s songs", "'20s songs"),
    ("=1+1", "=1+1"),
  )

  expect folders_in(headings + "1,1,{typed}")[0].title == saved
}
