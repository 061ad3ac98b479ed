const papers = Aid { title: "Papers", description: "", is_published: true }

fn open(number: catalog.Number) -> Folder {
  Folder { box: 1, number, title: "Letters", dates: "1901", restriction: none }
}

fn closed(number: catalog.Number) -> Folder {
  Folder { ..open(number), title: "Medical files", restriction: "Closed until 2050" }
}

test "a restricted folder looks like a missing one" {
  shown = of(papers, [open(1), closed(2), open(3), open(4)])
  expect shown.folder_count == 3 and shown.runs.size == 1
  expect shown.runs[0].ranges.map(range => (range.first, range.last)) == [(1, 1), (3, 4)]
}

test "a list that's all restricted is empty" {
  shown = of(papers, [closed(1), closed(2)])
  expect shown.folder_count == 0 and shown.runs.is_empty()
}
