import ./catalog { Dates, Number }
import ./folding { Listed }

fn letters(box: Number, number: Number, dates: Dates = "1901") -> Listed {
  Listed { box, number, title: "Letters", dates }
}

fn run_of(folders: [Listed]) -> Run { folding.fold(folders)[0] }

test "a run that goes on into the next box has a segment for each" {
  var folders = List<Listed>()
  for number in 4..=9 { folders.push(letters(3, number)) }
  run = run_of(folders + [letters(4, 1), letters(4, 2)])
  expect location(run) == "Box 3, folders 4–9; Box 4, folders 1–2"
  expect date_lines(run) == ["1901"]
}

expect location(run_of([letters(3, 4), letters(3, 6), letters(3, 7)]))
  == "Box 3, folder 4; Box 3, folders 6–7"

expect date_lines(run_of([letters(3, 4), letters(3, 5), letters(4, 1, "1902")]))
  == ["Box 3, folders 4–5: 1901", "Box 4, folder 1: 1902"]

test "dates share a line only if they're exactly the same" {
  other = each("Undated", "undated.", "un\u{200b}dated")
  expect date_lines(run_of([letters(1, 1, "undated"), letters(1, 2, other)]))
    == ["Box 1, folder 1: undated", "Box 1, folder 2: {other}"]
}
