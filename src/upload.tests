import ./helpers/samples { open }

// It differs from the open folder at its place in nothing but its restriction.
fn closed(box: Number, number: Number) -> Folder {
  Folder { ..open(box, number), restriction: "Closed" }
}

test "a folder is changed if its title, dates, restriction or note differ, and not if it's moved" {
  edited = each(open(1, 1, "Maps"), open(1, 1, dates: "1902"), closed(1, 1), Folder {
    ..open(1, 1),
    note: "Torn",
  })

  expect compare([open(1, 1), open(1, 2), closed(1, 3)], [closed(1, 3), edited, open(1, 2)])
    == Changes { added: 0, removed: 0, changed: 1, lifted: [], revealed: [] }
}

test "a restriction is lifted if it's cleared, left out or renumbered, and not if it's reworded" {
  reworded = Folder { ..closed(1, 2), restriction: "Closed until 2050" }
  was = [closed(1, 4), closed(1, 2), closed(1, 3), closed(1, 1), open(1, 5)]
  expect compare(was, [open(1, 1), reworded, closed(2, 3)]) == Changes {
    added: 1,
    removed: 3,
    changed: 2,
    lifted: [Place { box: 1, number: 4 }, Place { box: 1, number: 3 }, Place { box: 1, number: 1 }],
    revealed: [],
  }
}

test "an open row is revealed only if its exact title was on restricted folders alone" {
  was = [
    Folder { ..closed(1, 1), title: "Wills" },
    Folder { ..closed(1, 2), title: "Deeds" },
    closed(1, 3),
    open(1, 4),
  ]
  added: List<Folder> = [
    open(1, 9, "Deeds"),
    open(1, 8, "wills"),
    Folder { ..closed(1, 7), title: "Wills" },
    open(1, 6, "Wills"),
    open(1, 5),
  ]

  expect compare(was, added + was[..3]).revealed == [
    Revealed { box: 1, number: 9, title: "Deeds" },
    Revealed { box: 1, number: 6, title: "Wills" },
  ]
}
