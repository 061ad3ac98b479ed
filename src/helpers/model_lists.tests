// Drawn edits to a plain list of folders, which the model makes to finding aids and sheets alike.
// The model shares no code with the server, so that it can check it.
import json
import ../catalog { Folder, Note, Place }

// Chooses one of a list's folders, whatever the list's size.
pub type Pick = Int where 0 <= it < 12

// A folder to add, which gets the first free number in its box.
pub data Entry {
  is_in_box_2: Bool,
  is_maps: Bool,
  is_later: Bool,
  is_restricted: Bool,
  has_note: Bool,
}

pub type Entries = List<Entry> where it.size <= 5

pub type Change =
  | retitle
  | redate
  | restrict_or_lift
  | reword_note
  | clear_note
  | move_to_box_3
  | renumber(Pick)

pub fn place_of(folder: Folder) -> Place { Place { box: folder.box, number: folder.number } }

pub fn find(list: [Folder], place: Place) -> Int? {
  list.find_where(folder => place_of(folder) == place)
}

pub fn has_repeat(list: [Folder]) -> Bool { Set.of(list.map(place_of)).size < list.size }

// If the list is empty, this is a place that isn't in it.
pub fn picked(list: [Folder], pick: Pick) -> Place {
  if list.is_empty() { Place { box: 1, number: 1 } } else { place_of(list[pick % list.size]) }
}

// The folders that these entries would be, if they were added to the list.
pub fn new_folders(list: [Folder], entries: [Entry]) -> List<Folder> {
  var new = List<Folder>()
  for entry in entries {
    var place = Place { box: if entry.is_in_box_2 { 2 } else { 1 }, number: 1 }
    while find(list + new, place) is not none { place.number += 1 }
    new.push(Folder {
      box: place.box,
      number: place.number,
      title: if entry.is_maps { "Maps" } else { "Letters" },
      dates: if entry.is_later { "1902" } else { "1901" },
      restriction: if entry.is_restricted { "Closed" } else { none },
      note: if entry.has_note { Note("Came as {place.box}/{place.number}") } else { none },
    })
  }

  new
}

// Changes the folder, and returns a patch that would do the same.
pub fn apply(change: Change, edit folder: Folder) -> Text {
  match change {
    :retitle => {
      folder.title = if folder.title == "Maps" { "Letters" } else { "Maps" }
      json.object().put("title", folder.title).finish()
    }
    :redate => {
      folder.dates = if folder.dates == "1901" { "1902" } else { "1901" }
      json.object().put("dates", folder.dates).finish()
    }
    :restrict_or_lift => {
      folder.restriction = if folder.restriction is none { "Closed" } else { none }
      if folder.restriction is none { `{"restriction":null}` } else { `{"restriction":"Closed"}` }
    }
    :reword_note => {
      note: Note = if folder.note == "Torn" { "Lost" } else { "Torn" }
      folder.note = note
      json.object().put("note", note).finish()
    }
    :clear_note => {
      folder.note = none
      `{"note":null}`
    }
    :move_to_box_3 => {
      folder.box = 3
      `{"box":3}`
    }
    :renumber(number) => {
      folder.number = number
      json.object().put("number", number).finish()
    }
  }
}
