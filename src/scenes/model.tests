// Follows two finding aids through drawn edits and restarts, beside a model that keeps each as a
// plain list.
import csv
import json
import server/scenarios { kill, power_loss, start }
import ../catalog { Folder, Note, Place }
import ../helpers/archivists {
  add_aid, add_folders, change_aid, change_folder, list_folders, remove_aid, remove_folder,
  saved_folders,
}
import ../helpers/researchers { listed_titles, page_total, render_count, shown }
import ../helpers/samples { open }
import ../helpers/spreadsheets { outcome, put_sheet, sheet_of, without_note_column }
import ../main { with_server }

with scenarios

// One id begins with the other, so their rows are neighbors.
const drawn_ids: List<Text> = ["reed", "reed-2"]

data Model { exists: Bool = false, is_published: Bool = false, folders: List<Folder> = [] }

// A sheet that an archivist has downloaded, with the finding aid and the list that it came from.
data Download { id: Text, heading_row: Text, folders: List<Folder> }

// Chooses one of a list's folders, whatever the list's size.
type Pick = Int where 0 <= it < 12

// A folder to add, which gets the first free number in its box.
data Entry { is_in_box_2: Bool, is_maps: Bool, is_later: Bool, is_restricted: Bool, has_note: Bool }
type Entries = List<Entry> where it.size <= 5

type Action =
  | append(Entries)
  | put_ahead(Entries, Pick)
  | put_ahead_with_repeat(Entries, Pick, Pick)
  | change(Pick, Change)
  | remove(Pick)
  | upload(Upload)
  | publish_or_withdraw
  | remove_or_add_aid
  | restart(loses_power: Bool)

type Change =
  | retitle
  | redate
  | restrict_or_lift
  | reword_note
  | clear_note
  | move_to_box_3
  | renumber(Pick)

// An archivist uploads a new download, or else one of the earlier ones, from either finding aid.
data Upload {
  earlier: Pick?,
  edits: SheetEdits,
  is_preview: Bool,
  miscounts_lift: Bool,
  lacks_note_column: Bool = false,
}

type SheetEdit = add_rows(Entries) | change_row(Pick, Change) | delete_row(Pick) | reverse_rows
type SheetEdits = List<SheetEdit> where it.size <= 3

data Turn { is_on_second: Bool, action: Action }
type Turns = List<Turn> where it.size <= 20

fn Model.find(self, place: Place) -> Int? {
  @folders.find_where(folder => folder.box == place.box and folder.number == place.number)
}

fn Model.place_of(self, pick: Pick) -> Place {
  if @folders.is_empty() { return Place { box: 1, number: 1 } }
  folder = @folders[pick % @folders.size]
  Place { box: folder.box, number: folder.number }
}

fn Model.new_folders(self, entries: [Entry]) -> List<Folder> {
  var all = copy self
  for entry in entries {
    var place = Place { box: if entry.is_in_box_2 { 2 } else { 1 }, number: 1 }
    while all.find(place) is not none { place.number += 1 }
    all.folders.push(Folder {
      box: place.box,
      number: place.number,
      title: if entry.is_maps { "Maps" } else { "Letters" },
      dates: if entry.is_later { "1902" } else { "1901" },
      restriction: if entry.is_restricted { "Closed" } else { none },
      note: if entry.has_note { Note("Came as {place.box}/{place.number}") } else { none },
    })
  }

  copy all.folders[@folders.size..]
}

// Takes `folders` as its list, unless one is there twice. Returns whether it did.
fn Model.accept(edit self, take folders: List<Folder>) -> Bool {
  if Set.of(folders.map(folder => (folder.box, folder.number))).size < folders.size { return false }
  @folders = folders
  true
}

// Each of these makes an edit on both the server and the model, and checks the server's status.
fn Model.add(edit self, id: Str, new: [Folder], before: Place?) {
  status = add_folders(copy new, before, id: id).status()
  found = if before is some(place) { @find(place) } else { @folders.size }
  expect status == match found {
    _ if not @exists => 404
    none => 400
    some(at) => if @accept(@folders[..at] + new + @folders[at..]) { 201 } else { 409 }
  }
}

fn Model.change(edit self, id: Str, place: Place, change: Change) {
  at = @find(place) else {
    expect change_folder(place.box, place.number, `{"title":"Maps"}`, id: id).status() == 404
    return
  }

  var folders = copy @folders
  patch = apply(change, edit folders[at])
  expect change_folder(place.box, place.number, patch, id: id).status()
    == if @accept(folders) { 200 } else { 409 }
}

// Changes the folder, and returns a patch that would do the same.
fn apply(change: Change, edit folder: Folder) -> Text {
  match change {
    :retitle => {
      folder.title = if folder.title == "Maps" { "Letters" } else { "Maps" }
      json.object().put("title", folder.title).finish()
    }
    :redate => {
      folder.dates = if folder.dates == "1901" { "1902" } else { "1901" }
      json.object().put("dates", folder.dates).finish()
    }
    :restrict_or_lift => {
      folder.restriction = if folder.restriction is none { "Closed" } else { none }
      if folder.restriction is none { `{"restriction":null}` } else { `{"restriction":"Closed"}` }
    }
    :reword_note => {
      note: Note = if folder.note == "Torn" { "Lost" } else { "Torn" }
      folder.note = note
      json.object().put("note", note).finish()
    }
    :clear_note => {
      folder.note = none
      `{"note":null}`
    }
    :move_to_box_3 => {
      folder.box = 3
      `{"box":3}`
    }
    :renumber(number) => {
      folder.number = number
      json.object().put("number", number).finish()
    }
  }
}

fn Model.remove(edit self, id: Str, place: Place) {
  expect remove_folder(place.box, place.number, id).status()
    == if @find(place) is none { 404 } else { 204 }
  if @find(place) is some(at) { _ = @folders.remove(at) }
}

fn Model.edit_as_sheet(edit self, step: SheetEdit) {
  match step {
    :add_rows(entries) => @folders = @new_folders(entries) + @folders
    :change_row(pick, change) => if @find(@place_of(pick)) is some(at) {
      _ = apply(change, edit @folders[at])
    }
    :delete_row(pick) => if @find(@place_of(pick)) is some(at) { _ = @folders.remove(at) }
    :reverse_rows => @folders.reverse()
  }
}

// The counts and the two lists that a sheet's reply should have, as `outcome` writes them.
fn Model.changes_to(self, sheet: Model) -> Text {
  var removed = 0, changed = 0, lifted = ""
  for folder in @folders {
    at = sheet.find(Place { box: folder.box, number: folder.number })
    kept = at.map(index => sheet.folders[index])
    if kept is none { removed += 1 } else if kept != folder { changed += 1 }
    if folder.restriction is not none and kept?.restriction is none {
      lifted.add(" lifted {folder.box}/{folder.number}")
    }
  }

  var revealed = ""
  for row in sheet.folders {
    namesakes = @folders.filter(folder => folder.title == row.title)
    was_hidden =
      not namesakes.is_empty() and namesakes.all(folder => folder.restriction is not none)
    is_lifted = lifted.words().has("{row.box}/{row.number}")
    if row.restriction is none and was_hidden and not is_lifted {
      revealed.add(" revealed {row.box}/{row.number} {row.title}")
    }
  }

  "+{sheet.folders.size - @folders.size + removed} -{removed} ~{changed}{lifted}{revealed}"
}

// None of the model's text needs a quote, and only a note with digits needs a mark.
fn row_of(folder: Folder) -> Text {
  note = folder.note else ""
  mark = if note.bytes.any(byte => byte.is_digit()) { "'" } else { "" }
  "{folder.box},{folder.number},{folder.title},{folder.dates},{folder.restriction else ""},{mark}{note}"
}

fn Model.upload(edit self, id: Str, upload: Upload, downloads: [Download]) {
  from = if upload.earlier is some(pick) {
    downloads[pick % downloads.size]
  } else {
    downloads.last_where(download => download.id == id) else panic("never downloaded")
  }

  var sheet = Model { folders: from.folders }
  for step in upload.edits { sheet.edit_as_sheet(step) }
  var text = from.heading_row + sheet.folders.map(folder => "\n{row_of(folder)},").join("")
  if upload.lacks_note_column {
    text = without_note_column(text)
    for edit row in sheet.folders { row.note = none }
  }

  changes = @changes_to(sheet)
  lift = changes.count("/") + if upload.miscounts_lift { 1 } else { 0 }
  var saved = copy self
  wanted = if not @exists {
    "404 not_found"
  } else if not saved.accept(sheet.folders) {
    "400 bad_sheet"
  } else if from.id != id or from.folders != @folders {
    "409 stale_sheet"
  } else if upload.lacks_note_column and @folders.any(folder => folder.note is not none) {
    "409 stale_sheet"
  } else if upload.miscounts_lift and not upload.is_preview {
    "409 lifts_restrictions"
  } else {
    if not upload.is_preview { self = saved }
    changes
  }

  expect outcome(put_sheet(text, "?lift={lift}&preview={upload.is_preview}", id)) == wanted
}

// Downloads the sheet, which has to have the model's folders.
fn Model.download(self, id: Str) -> Download {
  sheet = sheet_of(id)
  expect csv.rows(sheet, ',')[1..].map(row => row.join(","))
    == @folders.map(folder => row_of(folder) + ",")

  Download { id, heading_row: sheet.lines()[0], folders: @folders }
}

fn Model.act(edit self, id: Str, action: Action, downloads: [Download]) {
  match action {
    :append(entries) => @add(id, @new_folders(entries), none)
    :put_ahead(entries, pick) => @add(id, @new_folders(entries), @place_of(pick))
    :put_ahead_with_repeat(entries, pick, repeated) => {
      Place { box, number } = @place_of(repeated)
      @add(id, @new_folders(entries) + [open(box, number, "Wills")], @place_of(pick))
    }
    :change(pick, change) => @change(id, @place_of(pick), change)
    :remove(pick) => @remove(id, @place_of(pick))
    :upload(upload) => @upload(id, upload, downloads)
    :publish_or_withdraw => {
      patch = json.object().put("is_published", not @is_published).finish()
      expect change_aid(patch, id: id).status() == if @exists { 200 } else { 404 }
      @is_published = @exists and not @is_published
    }
    :remove_or_add_aid => if @exists {
      expect remove_aid(id: id).status() == 204
      self = Model {}
    } else {
      expect add_aid(id, id).status() == 201
      self = Model { exists: true, is_published: true }
    }
    :restart(loses_power) => {
      if loses_power { power_loss() } else { kill() }
      start([])
    }
  }
}

// Compares all that staff and the public are shown of one finding aid with the model.
fn Model.check(self, id: Str) {
  if @exists {
    expect saved_folders(id) == @folders
  } else {
    expect list_folders(id).status() == 404
  }

  expect listed_titles().has(id) == @is_published
  wanted = @folders
    .filter(folder => folder.restriction is none)
    .map(folder => Folder { ..folder, note: none })
  expect shown(id).folders() == if @is_published { some(wanted) } else { none }
  if @is_published {
    expect page_total(id) == wanted.size.with_noun("folder", "folders")
  }
}

// Both finding aids begin with four folders, of which one has a note. Both are read after each
// turn, so every edit finds their pages and downloads in the cache. Just those of the one that it
// changes are rendered again.
fn play(turns: [Turn]) {
  with_server(() => {
    var models = [Model {}, Model {}], downloads = List<Download>()
    for at, id in drawn_ids {
      models[at].act(id, :remove_or_add_aid, [])
      models[at].add(id, List.filled_by(4, i => open(1, i + 1)), none)
      models[at].change(id, Place { box: 1, number: 3 }, :reword_note)
      models[at].check(id)
      downloads.push(models[at].download(id))
    }

    for turn in turns {
      chosen = if turn.is_on_second { 1 } else { 0 }
      was = copy models
      models[chosen].act(drawn_ids[chosen], turn.action, downloads)
      if models[chosen].exists { downloads.push(models[chosen].download(drawn_ids[chosen])) }
      for at, id in drawn_ids {
        before = render_count()
        models[at].check(id)
        is_stale = models[at] != was[at] or turn.action is :restart(_)
        expect render_count() - before == if is_stale and models[at].is_published { 2 } else { 0 }
      }
    }
  })
}

test "the server agrees with plain lists, through edits and restarts" (turns: Turns) { play(turns) }

test "a batch of any size can go ahead of any folder, even where removals left gaps" {
  maps = Entry {
    is_in_box_2: true,
    is_maps: true,
    is_later: false,
    is_restricted: false,
    has_note: true,
  }

  (size, pick) = (each(0, 1, 3, 5), each(0..3))
  actions: List<Action> = [
    :put_ahead(List.filled(size, maps), pick),
    :remove(1),
    :put_ahead(List.filled(size, maps), pick),
    :restart(loses_power: true),
  ]

  play(actions.map(action => Turn { is_on_second: false, action }))
}

test "a hidden title is revealed by any row that takes it, whatever becomes of its own" {
  own_row: SheetEdit =
    each(:delete_row(0), :change_row(0, :restrict_or_lift), :change_row(0, :retitle), :reverse_rows)
  upload = Upload {
    earlier: none,
    edits: [:change_row(1, :retitle), :change_row(2, :retitle), own_row],
    is_preview: false,
    miscounts_lift: each(false, true),
  }

  actions: List<Action> = [:change(0, :retitle), :change(0, :restrict_or_lift), :upload(upload)]
  play(actions.map(action => Turn { is_on_second: false, action }))
}

test "a sheet is taken just when its list is as it was downloaded, even after a change is undone" {
  upload = Upload {
    earlier: each(0..3),
    edits: [:delete_row(0), :change_row(0, :restrict_or_lift), :reverse_rows],
    is_preview: false,
    miscounts_lift: each(false, true),
  }

  toggle = each(Action.change(1, :restrict_or_lift), Action.change(2, :reword_note))
  toggles = List.filled(each(1, 2), toggle)
  actions: List<Action> = [:upload(upload), :restart(loses_power: true), :upload(upload)]
  play((toggles + actions).map(action => Turn { is_on_second: false, action }))
}
