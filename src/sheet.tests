const letters = Folder { box: 1, number: 1, title: "Letters", dates: "1901", restriction: none }

fn csv_of(folders: [Folder]) -> Text {
  var sheet = write("reed", folders)
  sheet.take_text()
}

test "text that a spreadsheet would run or change has a ' in front, in any column" {
  text = each("=1+1", "+a", "-a", "@a", "007", "1e5", "true", "1901-02", "March 1950", "3 May")
  folder = Folder { ..letters, title: text, dates: text, restriction: text, note: text }
  expect csv.rows(csv_of([folder]), ',')[1]
    == ["1", "1", "'{text}", "'{text}", "'{text}", "'{text}", ""]
}

test "lists that differ in any way have different versions" {
  second = Folder { ..letters, number: 2 }
  lists: List<List<Folder>> = [
    [],
    [letters],
    [letters, second],
    [second, letters],
    [Folder { ..letters, box: 11 }],
    [Folder { ..letters, number: 11 }],
    [Folder { ..letters, title: "letters" }],
    [Folder { ..letters, dates: "901" }],
    [Folder { ..letters, title: "Letters1", dates: "901" }],
    [Folder { ..letters, dates: "190", restriction: "1" }],
    [Folder { ..letters, restriction: "Closed" }],
    [Folder { ..letters, restriction: "Closed until 2050" }],
    [Folder { ..letters, note: "Closed" }],
    [Folder { ..letters, note: "Torn" }],
    [Folder { ..letters, restriction: "Closed", note: "until 2050" }],
    [Folder { ..letters, note: "Torn" }, second],
    [letters, Folder { ..second, note: "Torn" }],
  ]

  versions = lists.flat_map(list => [version_of("reed", list), version_of("reed1", list)])
  expect Set.of(versions).size == 2 * lists.size
}
