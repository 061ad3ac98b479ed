fn folder(box: Number, number: Number, title: Title = "Letters") -> Listed {
  Listed { box, number, title, dates: "1901" }
}

// Each run's ranges, as (box, first, last).
fn ranges_of(folders: [Listed]) -> List<List<(Int, Int, Int)>> {
  fold(folders)
    .map(run => run.ranges.map(range => (Int(range.box), Int(range.first), Int(range.last))))
}

expect ranges_of([]) == []
expect ranges_of([folder(3, 4), folder(3, 5), folder(3, 6)]) == [[(3, 4, 6)]]

test "a range ends at a missing number" {
  expect ranges_of([folder(3, 4), folder(3, 5), folder(3, 7)]) == [[(3, 4, 5), (3, 7, 7)]]
}

test "a range ends with its box, even if the numbers go on" {
  expect ranges_of([folder(3, 8), folder(3, 9), folder(4, 10)]) == [[(3, 8, 9), (4, 10, 10)]]
}

test "a title that comes back later starts a new run" {
  expect ranges_of([folder(1, 1), folder(1, 2, "letters"), folder(1, 3)])
    == [[(1, 1, 1)], [(1, 2, 2)], [(1, 3, 3)]]
}

test "folders that are out of order stay that way" {
  expect ranges_of([folder(9, 2), folder(9, 1), folder(1, 1)])
    == [[(9, 2, 2), (9, 1, 1), (1, 1, 1)]]
}

test "folders with different dates are folded, and keep them" {
  runs = fold([folder(1, 999_998), Listed { ..folder(1, 999_999), dates: "1902" }])
  expect runs.size == 1 and runs[0].folder_count() == 2
  expect runs[0].ranges[0].dates == ["1901", "1902"]
}
