import ./catalog { Folder }
import ./helpers/samples { as_listed, open }

// Each run's ranges, as (box, first, last).
fn ranges_of(folders: [Folder]) -> List<List<(Int, Int, Int)>> {
  fold(as_listed(folders))
    .map(run => run.ranges.map(range => (Int(range.box), Int(range.first), Int(range.last))))
}

expect ranges_of([]) == []
expect ranges_of([open(3, 4), open(3, 5), open(3, 6)]) == [[(3, 4, 6)]]

test "a range ends at a missing number" {
  expect ranges_of([open(3, 4), open(3, 5), open(3, 7)]) == [[(3, 4, 5), (3, 7, 7)]]
}

test "a range ends with its box, even if the numbers go on" {
  expect ranges_of([open(3, 8), open(3, 9), open(4, 10)]) == [[(3, 8, 9), (4, 10, 10)]]
}

test "a title that comes back later starts a new run" {
  expect ranges_of([open(1, 1), open(1, 2, "letters"), open(1, 3)])
    == [[(1, 1, 1)], [(1, 2, 2)], [(1, 3, 3)]]
}

test "folders that are out of order stay that way" {
  expect ranges_of([open(9, 2), open(9, 1), open(1, 1)]) == [[(9, 2, 2), (9, 1, 1), (1, 1, 1)]]
}

test "folders with different dates are folded, and keep them" {
  runs = fold(as_listed([open(1, 999_998), open(1, 999_999, dates: "1902")]))
  expect runs.size == 1 and runs[0].folder_count() == 2
  expect runs[0].ranges[0].dates == ["1901", "1902"]
}
