// What a sheet would do to a list, and whether it may.
import error
import json { Json }
import ./catalog { Folder, Number, Place, Title, without_notes }
import ./sheet
import ./sheet_reader { Sheet }

// Folders are matched by box and number. `lifted` has the restricted ones that the sheet opens or
// leaves out, and `revealed` has its other open rows whose titles were hidden.
pub data Changes is Json {
  added: Int,
  removed: Int,
  changed: Int,
  lifted: List<Place>,
  revealed: List<Revealed>,
}

pub data Revealed { box: Number, number: Number, title: Title }

// Whether `list` has a restricted folder with this one's box and number.
pub spec fn is_closed_in(list: [Folder], folder: Folder) -> Bool {
  any other in list {
    other.box == folder.box and other.number == folder.number and other.restriction is not none
  }
}

pub spec fn lifted_places(was: [Folder], now: [Folder]) -> [Place] {
  was
    .filter(folder => folder.restriction is not none and not is_closed_in(now, folder))
    .map(folder => Place { box: folder.box, number: folder.number })
}

// Whether `list` has this title on a restricted folder, and on no open one.
pub spec fn hides_title(list: [Folder], title: Title) -> Bool {
  list.any(folder => folder.title == title)
    and list.all(folder => folder.title != title or folder.restriction is not none)
}

pub spec fn revealed_rows(was: [Folder], now: [Folder]) -> [Revealed] {
  now
    .filter(row => {
      row.restriction is none
        and hides_title(was, row.title)
        and not lifted_places(was, now).has(Place { box: row.box, number: row.number })
    })
    .map(row => Revealed { box: row.box, number: row.number, title: row.title })
}

spec fn is_same_place(one: Folder, other: Folder) -> Bool {
  one.box == other.box and one.number == other.number
}

// Whether this folder has the note that `was` has at its box and number, or none if it's new.
pub spec fn has_note_from(was: [Folder], folder: Folder) -> Bool {
  if was.any(earlier => is_same_place(earlier, folder)) {
    any earlier in was {
      is_same_place(earlier, folder) and earlier.note == folder.note
    }
  } else {
    folder.note is none
  }
}

// The table's unique index checks this at each change.
pub spec fn has_no_repeats(list: [Folder]) -> Bool {
  every j in 0..list.size {
    every i in 0..j { not is_same_place(list[i], list[j]) }
  }
}

pub spec fn began_as(sent: Sheet, id: Str, list: [Folder]) -> Bool {
  if sent.version is some(version) {
    version == sheet.version_of(id, list)
  } else {
    list.is_empty()
  }
}

// Fails unless the sheet began as `list`, since it could then undo a colleague's change.
pub fn preview(id: Str, list: [Folder], sent: Sheet) -> Changes {
  claim succeeds == began_as(sent, id, list)
  claim if succeeds { result.lifted == lifted_places(list, sent.folders) }
  claim if succeeds { result.revealed == revealed_rows(list, sent.folders) }

  match sent.version {
    some(version) => if version != sheet.version_of(id, list) {
      fail stale("the sheet is from another finding aid, or the list has changed since")
    }
    none => if not list.is_empty() {
      fail stale("a sheet with no version is only taken by a list with no folders")
    }
  }

  folders = with_notes_from(list, sent.folders)
  prove every i in 0..folders.size { without_notes(folders)[i] == without_notes(sent.folders)[i] }
  prove every folder in list {
    is_closed_in(folders, folder) == is_closed_in(sent.folders, folder)
  }

  compare(list, folders)
}

// A sheet has no notes, so each of its rows gets the one that's at its box and number in `list`.
pub fn with_notes_from(list: [Folder], rows: [Folder]) -> List<Folder> {
  claim without_notes(result) == without_notes(rows)
  claim every folder in result { has_note_from(list, folder) }

  // A sheet that nobody has edited loses nothing.
  claim if has_no_repeats(list) and rows == without_notes(list) { result == list }

  indexes = by_place(list)
  rows.map(row => Folder {
    ..row,
    note: if indexes.get(place_of(row)) is some(at) { list[at].note } else { none },
  })
}

fn stale(take reason: error.Sentence) -> error.Error { error.conflict(reason, code: "stale_sheet") }

fn compare(was: [Folder], now: [Folder]) -> Changes {
  (in_was, in_now) = (by_place(was), by_place(now))
  Changes {
    added: now.count(folder => not in_was.has(place_of(folder))),
    removed: was.count(folder => not in_now.has(place_of(folder))),
    changed: was.count(folder => in_now.get(place_of(folder)) is some(at) and now[at] != folder),
    lifted: lifted(was, now),
    revealed: revealed(was, now),
  }
}

fn lifted(was: [Folder], now: [Folder]) -> List<Place> {
  claim result == lifted_places(was, now)

  still_closed = Set.of(now.filter(folder => folder.restriction is not none).map(place_of))
  prove every folder in was {
    still_closed.has(place_of(folder)) == is_closed_in(now, folder)
  }

  was
    .filter(folder => folder.restriction is not none and not still_closed.has(place_of(folder)))
    .map(place_of)
}

fn revealed(was: [Folder], now: [Folder]) -> List<Revealed> {
  claim result == revealed_rows(was, now)

  hidden = hidden_titles(was)
  counted = Set.of(lifted(was, now))
  now
    .filter(
      row => row.restriction is none and hidden.has(row.title) and not counted.has(place_of(row))
    )
    .map(row => Revealed { box: row.box, number: row.number, title: row.title })
}

fn hidden_titles(list: [Folder]) -> Set<Title> {
  claim every title: Title { result.has(title) == hides_title(list, title) }

  var titles = Set<Title>()
  for folder in list {
    if folder.restriction is not none { titles.add(folder.title) }
  }

  for folder in list {
    if folder.restriction is none { _ = titles.swap_remove(folder.title) }
  }

  titles
}

fn by_place(folders: [Folder]) -> Map<Place, Int> {
  var indexes = Map<Place, Int>()
  for index, folder in folders { indexes[place_of(folder)] = index }
  indexes
}

fn place_of(folder: Folder) -> Place { Place { box: folder.box, number: folder.number } }
