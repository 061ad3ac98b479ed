import ./catalog

fn open(number: catalog.Number) -> Folder {
  Folder { box: 1, number, title: "Letters", dates: "1901", restriction: none }
}

fn closed(number: catalog.Number) -> Folder { Folder { ..open(number), restriction: "Closed" } }

test "a folder is changed if its title, dates or restriction differ, and not if it's moved" {
  edited = each(Folder { ..open(1), title: "Maps" }, Folder { ..open(1), dates: "1902" }, closed(1))
  expect compare([open(1), open(2), closed(3)], [closed(3), edited, open(2)])
    == Changes { added: 0, removed: 0, changed: 1, lifted: [] }
}

test "a restriction is lifted if it's cleared, left out or renumbered, and not if it's reworded" {
  reworded = Folder { ..closed(2), restriction: "Closed until 2050" }
  was = [closed(4), closed(2), closed(3), closed(1), open(5)]
  expect compare(was, [open(1), reworded, Folder { ..closed(3), box: 2 }]) == Changes {
    added: 1,
    removed: 3,
    changed: 2,
    lifted: [Place { box: 1, number: 4 }, Place { box: 1, number: 3 }, Place { box: 1, number: 1 }],
  }
}
