// The finding aid, the folders and the lists that tests begin with.
import time
import ../catalog { Aid, Dates, Folder, Number, Title }
import ../folding { Listed }

pub const papers = Aid { title: "Papers", description: "Given in 1960.", is_published: true }

pub fn open(
  box: Number,
  number: Number,
  title: Title = "Letters",
  dates: Dates = "1901",
) -> Folder {
  Folder { box, number, title, dates, restriction: none }
}

// Its text differs from an open folder's, so that a test can look for a leak of it.
pub fn restricted(box: Number, number: Number, title: Title = "Medical files") -> Folder {
  Folder { box, number, title, dates: "1950", restriction: "Closed until 2050" }
}

// The same folders, in the form that `folding.fold` takes.
pub fn as_listed(folders: [Folder]) -> List<Listed> {
  folders.map(it => Listed { box: it.box, number: it.number, title: it.title, dates: it.dates })
}

// Boxes of 20 folders, which are dated 1901 in box 1, 1902 in box 2, and so on.
pub fn boxes_by_year(count: Size) -> List<Folder> {
  List.filled_by(count * 20, i => open(1 + i / 20, 1 + i % 20, dates: "{1901 + i / 20}"))
}

// 70 boxes of 20 folders, with each folder dated a day after the last, from 1901-01-01.
pub fn boxes_by_day() -> List<Folder> {
  start = time.parse("1901-01-01T00:00:00Z") else panic("bad time")
  List.filled_by(1_400, i => {
    open(1 + i / 20, 1 + i % 20, dates: time.format(start + 24h * i).first_bytes(10))
  })
}

// Folders 1, 3, 5 and so on to 3999, so that each is a segment of its own.
pub fn odd_numbered() -> List<Folder> { List.filled_by(2_000, i => open(1, 1 + 2 * i)) }

// How a folder differs from the one before. There are few titles and dates, so that runs are
// common.
pub data Step { move: Move, has_other_title: Bool, has_other_dates: Bool, is_restricted: Bool }
pub type Move = next | skip | back | next_box | next_box_numbered_on

pub fn drawn_list(steps: [Step], title: Title, dates: Dates) -> List<Folder> {
  var folders = List<Folder>(), box = 1, number = 1
  for step in steps {
    (box, number) = match step.move {
      :next => (box, number + 1)
      :skip => (box, number + 2)
      :back => (box, number / 2)
      :next_box => (box + 1, 1)
      :next_box_numbered_on => (box + 1, number + 1)
    }

    folders.push(Folder {
      box,
      number,
      title: if step.has_other_title { title } else { "Letters" },
      dates: if step.has_other_dates { dates } else { "1901" },
      restriction: if step.is_restricted { "Closed" } else { none },
    })
  }

  folders
}
