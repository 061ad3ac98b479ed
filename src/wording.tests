import ./catalog { Folder }
import ./helpers/samples { as_listed, open }

fn run_of(folders: [Folder]) -> Run { folding.fold(as_listed(folders))[0] }

test "a run that goes on into the next box has a segment for each" {
  var folders = List<Folder>()
  for number in 4..=9 { folders.push(open(3, number)) }
  run = run_of(folders + [open(4, 1), open(4, 2)])
  expect location(run) == "Box 3, folders 4–9; Box 4, folders 1–2"
  expect date_lines(run) == ["1901"]
}

expect location(run_of([open(3, 4), open(3, 6), open(3, 7)]))
  == "Box 3, folder 4; Box 3, folders 6–7"

expect date_lines(run_of([open(3, 4), open(3, 5), open(4, 1, dates: "1902")]))
  == ["Box 3, folders 4–5: 1901", "Box 4, folder 1: 1902"]

test "dates share a line only if they're exactly the same" {
  other = each("Undated", "undated.", "un\u{200b}dated")
  expect date_lines(run_of([open(1, 1, dates: "undated"), open(1, 2, dates: other)]))
    == ["Box 1, folder 1: undated", "Box 1, folder 2: {other}"]
}
