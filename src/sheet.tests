import ./helpers/samples { open }

fn csv_of(folders: [Folder]) -> Text {
  var sheet = write("reed", folders)
  sheet.take_text()
}

test "text that a spreadsheet would run or change has a ' in front, in any column" {
  text = each("=1+1", "+a", "-a", "@a", "007", "1e5", "true", "1901-02", "March 1950", "3 May")
  folder = Folder { ..open(1, 1, text, text), restriction: text, note: text }
  expect csv.rows(csv_of([folder]), ',')[1]
    == ["1", "1", "'{text}", "'{text}", "'{text}", "'{text}", ""]
}

test "lists that differ in any way have different versions" {
  (first, second) = (open(1, 1), open(1, 2))
  lists: List<List<Folder>> = [
    [],
    [first],
    [first, second],
    [second, first],
    [Folder { ..first, box: 11 }],
    [Folder { ..first, number: 11 }],
    [Folder { ..first, title: "letters" }],
    [Folder { ..first, dates: "901" }],
    [Folder { ..first, title: "Letters1", dates: "901" }],
    [Folder { ..first, dates: "190", restriction: "1" }],
    [Folder { ..first, restriction: "Closed" }],
    [Folder { ..first, restriction: "Closed until 2050" }],
    [Folder { ..first, note: "Closed" }],
    [Folder { ..first, note: "Torn" }],
    [Folder { ..first, restriction: "Closed", note: "until 2050" }],
    [Folder { ..first, note: "Torn" }, second],
    [first, Folder { ..second, note: "Torn" }],
  ]

  versions = lists.flat_map(list => [version_of("reed", list), version_of("reed1", list)])
  expect Set.of(versions).size == 2 * lists.size
}
