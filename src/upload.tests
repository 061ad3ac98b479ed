import ./catalog

fn open(number: catalog.Number) -> Folder {
  Folder { box: 1, number, title: "Letters", dates: "1901", restriction: none }
}

fn closed(number: catalog.Number) -> Folder { Folder { ..open(number), restriction: "Closed" } }

test "a folder is changed if its title, dates, restriction or note differ, and not if it's moved" {
  edited = each(
    Folder { ..open(1), title: "Maps" },
    Folder { ..open(1), dates: "1902" },
    closed(1),
    Folder { ..open(1), note: "Torn" },
  )
  expect compare([open(1), open(2), closed(3)], [closed(3), edited, open(2)])
    == Changes { added: 0, removed: 0, changed: 1, lifted: [], revealed: [] }
}

test "a restriction is lifted if it's cleared, left out or renumbered, and not if it's reworded" {
  reworded = Folder { ..closed(2), restriction: "Closed until 2050" }
  was = [closed(4), closed(2), closed(3), closed(1), open(5)]
  expect compare(was, [open(1), reworded, Folder { ..closed(3), box: 2 }]) == Changes {
    added: 1,
    removed: 3,
    changed: 2,
    lifted: [Place { box: 1, number: 4 }, Place { box: 1, number: 3 }, Place { box: 1, number: 1 }],
    revealed: [],
  }
}

test "an open row is revealed only if its exact title was on restricted folders alone" {
  was = [
    Folder { ..closed(1), title: "Wills" },
    Folder { ..closed(2), title: "Deeds" },
    closed(3),
    open(4),
  ]
  added: List<Folder> = [
    Folder { ..open(9), title: "Deeds" },
    Folder { ..open(8), title: "wills" },
    Folder { ..closed(7), title: "Wills" },
    Folder { ..open(6), title: "Wills" },
    open(5),
  ]

  expect compare(was, added + was[..3]).revealed == [
    Revealed { box: 1, number: 9, title: "Deeds" },
    Revealed { box: 1, number: 6, title: "Wills" },
  ]
}
