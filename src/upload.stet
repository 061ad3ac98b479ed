// Whether a sheet that has been read may replace a list, and what that would change.
import error
import json { Json }
import ./catalog { Folder, Number, Place, Title }
import ./sheet
import ./sheet_reader { Sheet }

// Folders are matched by box and number. `lifted` has the restricted ones that the sheet opens or
// leaves out, and `revealed` has its other open rows whose titles were hidden.
pub data Changes is Json {
  added: Int,
  removed: Int,
  changed: Int,
  lifted: List<Place>,
  revealed: List<Revealed>,
}

pub data Revealed { box: Number, number: Number, title: Title }

// Returns what the sheet would change. It fails if the sheet is stale, as its upload would.
pub fn preview(id: Str, list: [Folder], sent: Sheet) -> Changes {
  claim succeeds == (began_as(sent, id, list) and shows_notes(sent, list))
  claim if succeeds { result.lifted == lifted_places(list, sent.folders) }
  claim if succeeds { result.revealed == revealed_rows(list, sent.folders) }

  refuse_if_stale(id, list, sent)
  compare(list, sent.folders)
}

// Fails unless the sheet may be saved in place of `list`, and returns what that will change.
pub fn approve(id: Str, list: [Folder], sent: Sheet, lift: Int) -> Changes {
  spec to_confirm = lifted_places(list, sent.folders).size + revealed_rows(list, sent.folders).size
  claim succeeds == (began_as(sent, id, list) and shows_notes(sent, list) and lift == to_confirm)

  refuse_if_stale(id, list, sent)
  changes = compare(list, sent.folders)
  refuse_unless_confirmed(changes, lift)
  changes
}

// A sheet is stale if saving it could undo a colleague's work. That's so if it didn't begin as the
// list that's there now, or if it has no column for that list's notes.
fn refuse_if_stale(id: Str, list: [Folder], sent: Sheet) {
  match sent.version {
    some(version) => if version != sheet.version_of(id, list) {
      fail stale("the sheet is from another finding aid, or the list has changed since")
    }
    none => if not list.is_empty() {
      fail stale("a sheet with no version is only taken by a list with no folders")
    }
  }

  if not sent.has_note_column and list.any(folder => folder.note is not none) {
    fail stale("a sheet with no Note column is only taken by a list with no notes")
  }
}

fn stale(take reason: error.Sentence) -> error.Error { error.conflict(reason, code: "stale_sheet") }

// Staff have to say how many restrictions they lift and hidden titles they reveal, so that a column
// that's cleared or sorted can't publish them by accident.
fn refuse_unless_confirmed(changes: Changes, lift: Int) {
  (lifted, revealed) = (changes.lifted.size, changes.revealed.size)
  if lift != lifted + revealed {
    fail error.conflict(
      "the sheet lifts {lifted} restrictions and reveals {revealed} titles, and ?lift= has to confirm the total",
      code: "lifts_restrictions",
    )
  }
}

fn compare(was: [Folder], now: [Folder]) -> Changes {
  (in_was, in_now) = (by_place(was), by_place(now))
  lifted = find_lifted(was, now)
  revealed = find_revealed(was, now, lifted)
  Changes {
    added: now.count(folder => not in_was.has(folder.place())),
    removed: was.count(folder => not in_now.has(folder.place())),
    changed: was.count(folder => in_now.get(folder.place()) is some(at) and now[at] != folder),
    lifted,
    revealed,
  }
}

fn find_lifted(was: [Folder], now: [Folder]) -> List<Place> {
  claim result == lifted_places(was, now)

  still_closed =
    Set.of(now.filter(folder => folder.restriction is not none).map(folder => folder.place()))
  prove every folder in was {
    still_closed.has(folder.place()) == is_closed_in(now, folder)
  }

  was
    .filter(folder => folder.restriction is not none and not still_closed.has(folder.place()))
    .map(folder => folder.place())
}

fn find_revealed(was: [Folder], now: [Folder], lifted: [Place]) -> List<Revealed> {
  proved require lifted == lifted_places(was, now)
  claim result == revealed_rows(was, now)

  hidden = hidden_titles(was)
  counted = Set.of(lifted)
  now
    .filter(
      row => row.restriction is none and hidden.has(row.title) and not counted.has(row.place())
    )
    .map(row => Revealed { box: row.box, number: row.number, title: row.title })
}

fn hidden_titles(list: [Folder]) -> Set<Title> {
  claim every title: Title { result.has(title) == hides_title(list, title) }

  shown = Set.of(list.filter(folder => folder.restriction is none).map(folder => folder.title))
  Set.of(list.filter(folder => not shown.has(folder.title)).map(folder => folder.title))
}

fn by_place(folders: [Folder]) -> Map<Place, Int> {
  var indexes = Map<Place, Int>()
  for index, folder in folders { indexes[folder.place()] = index }
  indexes
}

// The rest states the same rules plainly, for the claims here and in state.stet. It's kept apart
// from the code above, so that one slip can't change both.

// Whether `list` has a restricted folder with this one's box and number.
pub spec fn is_closed_in(list: [Folder], folder: Folder) -> Bool {
  any other in list {
    other.box == folder.box and other.number == folder.number and other.restriction is not none
  }
}

pub spec fn lifted_places(was: [Folder], now: [Folder]) -> [Place] {
  was
    .filter(folder => folder.restriction is not none and not is_closed_in(now, folder))
    .map(folder => Place { box: folder.box, number: folder.number })
}

// Whether `list` has this title on a restricted folder, and on no open one.
pub spec fn hides_title(list: [Folder], title: Title) -> Bool {
  list.any(folder => folder.title == title)
    and list.all(folder => folder.title != title or folder.restriction is not none)
}

pub spec fn revealed_rows(was: [Folder], now: [Folder]) -> [Revealed] {
  now
    .filter(row => {
      row.restriction is none
        and hides_title(was, row.title)
        and not lifted_places(was, now).has(Place { box: row.box, number: row.number })
    })
    .map(row => Revealed { box: row.box, number: row.number, title: row.title })
}

pub spec fn began_as(sent: Sheet, id: Str, list: [Folder]) -> Bool {
  if sent.version is some(version) {
    version == sheet.version_of(id, list)
  } else {
    list.is_empty()
  }
}

// Whether the sheet has a column for any notes that `list` has.
pub spec fn shows_notes(sent: Sheet, list: [Folder]) -> Bool {
  sent.has_note_column or list.all(folder => folder.note is none)
}
