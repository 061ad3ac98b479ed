import ./helpers/samples { open, papers, restricted }

test "a restricted folder looks like a missing one" {
  shown = of(papers, [open(1, 1), restricted(1, 2), open(1, 3), open(1, 4)])
  expect shown.folder_count == 3 and shown.runs.size == 1
  expect shown.runs[0].ranges.map(range => (range.first, range.last)) == [(1, 1), (3, 4)]
}

test "a list that's all restricted is empty" {
  shown = of(papers, [restricted(1, 1), restricted(1, 2)])
  expect shown.folder_count == 0 and shown.runs.is_empty()
}
