// Follows two finding aids through drawn edits and restarts, beside a model that keeps each as a
// plain list.
import json
import server/scenarios { kill, power_loss, start }
import ../catalog { Folder, Place }
import ../helpers/archivists {
  add_aid, add_folders, change_aid, change_folder, list_folders, remove_aid, remove_folder,
  saved_folders,
}
import ../helpers/model_lists {
  Change, Entries, Entry, Pick, apply, find, has_repeat, new_folders, picked,
}
import ../helpers/model_sheets { ModelSheet, SheetEdit, SheetEdits }
import ../helpers/researchers { listed_titles, page_total, render_count, shown }
import ../helpers/samples { open }
import ../helpers/spreadsheets { outcome, put_sheet }
import ../main { with_server }

with scenarios

data ModelAid {
  id: Text,
  exists: Bool = false,
  is_published: Bool = false,
  folders: List<Folder> = [],
}

type Action =
  | append(Entries)
  | put_ahead(Entries, Pick)
  | put_ahead_with_repeat(Entries, Pick, Pick)
  | change(Pick, Change)
  | remove(Pick)
  | upload(Upload)
  | publish_or_withdraw
  | remove_or_add_aid
  | restart(loses_power: Bool)

// An archivist uploads a new download, or else one of the earlier ones, from either finding aid.
data Upload {
  earlier: Pick?,
  edits: SheetEdits,
  is_preview: Bool,
  miscounts_lift: Bool,
  lacks_note_column: Bool = false,
}

data Turn { is_on_second: Bool, action: Action }
type Turns = List<Turn> where it.size <= 20

// This and the methods that it calls each make an edit on both the server and the model, and check
// the server's reply.
fn ModelAid.act(edit self, action: Action, downloads: [ModelSheet]) {
  match action {
    :append(entries) => @add(new_folders(@folders, entries), none)
    :put_ahead(entries, pick) => @add(new_folders(@folders, entries), picked(@folders, pick))
    :put_ahead_with_repeat(entries, pick, repeated) => {
      Place { box, number } = picked(@folders, repeated)
      @add(new_folders(@folders, entries) + [open(box, number, "Wills")], picked(@folders, pick))
    }
    :change(pick, change) => @change(picked(@folders, pick), change)
    :remove(pick) => @remove(picked(@folders, pick))
    :upload(upload) => @upload(upload, downloads)
    :publish_or_withdraw => {
      patch = json.object().put("is_published", not @is_published).finish()
      expect change_aid(patch, id: @id).status() == if @exists { 200 } else { 404 }
      @is_published = @exists and not @is_published
    }
    :remove_or_add_aid => if @exists {
      expect remove_aid(id: @id).status() == 204
      self = ModelAid { id: @id }
    } else {
      expect add_aid(@id, title: @id).status() == 201
      self = ModelAid { id: @id, exists: true, is_published: true }
    }
    :restart(loses_power) => {
      if loses_power { power_loss() } else { kill() }
      start([])
    }
  }
}

fn ModelAid.add(edit self, new: [Folder], before: Place?) {
  status = add_folders(copy new, before, id: @id).status()
  found = if before is some(place) { find(@folders, place) } else { @folders.size }
  expect status == match found {
    _ if not @exists => 404
    none => 400
    some(at) => if @accept(@folders[..at] + new + @folders[at..]) { 201 } else { 409 }
  }
}

fn ModelAid.change(edit self, place: Place, change: Change) {
  at = find(@folders, place) else {
    expect change_folder(place.box, place.number, `{"title":"Maps"}`, id: @id).status() == 404
    return
  }

  var folders = copy @folders
  patch = apply(change, edit folders[at])
  status = change_folder(place.box, place.number, patch, id: @id).status()
  expect status == if @accept(folders) { 200 } else { 409 }
}

fn ModelAid.remove(edit self, place: Place) {
  found = find(@folders, place)
  status = remove_folder(place.box, place.number, @id).status()
  expect status == if found is none { 404 } else { 204 }
  if found is some(at) { _ = @folders.remove(at) }
}

fn ModelAid.upload(edit self, upload: Upload, downloads: [ModelSheet]) {
  var sheet = copy if upload.earlier is some(pick) {
    downloads[pick % downloads.size]
  } else {
    downloads.last_where(download => download.id == @id) else panic("never downloaded")
  }

  for step in upload.edits { sheet.make(step) }
  if upload.lacks_note_column { sheet.delete_note_column() }

  changes = sheet.changes_to(@folders)
  wanted = if not @exists {
    "404 not_found"
  } else if has_repeat(sheet.rows) {
    "400 bad_sheet"
  } else if sheet.is_stale_for(@id, @folders) {
    "409 stale_sheet"
  } else if upload.miscounts_lift and not upload.is_preview {
    "409 lifts_restrictions"
  } else {
    if not upload.is_preview { @folders = sheet.rows }
    changes.summary()
  }

  lift = changes.lifted.size + changes.revealed.size + if upload.miscounts_lift { 1 } else { 0 }
  query = "?lift={lift}&preview={upload.is_preview}"
  expect outcome(put_sheet(sheet.as_csv(), query, @id)) == wanted
}

// Takes `folders` as its list, unless one is there twice. Returns whether it did.
fn ModelAid.accept(edit self, take folders: List<Folder>) -> Bool {
  if has_repeat(folders) { return false }
  @folders = folders
  true
}

// Compares all that staff and the public are shown of the finding aid with the model.
fn ModelAid.check(self) {
  if @exists {
    expect saved_folders(@id) == @folders
  } else {
    expect list_folders(@id).status() == 404
  }

  expect listed_titles().has(@id) == @is_published
  wanted = @folders
    .filter(folder => folder.restriction is none)
    .map(folder => Folder { ..folder, note: none })
  expect shown(@id).folders() == if @is_published { some(wanted) } else { none }
  if @is_published {
    expect page_total(@id) == wanted.size.with_noun("folder", "folders")
  }
}

// Both finding aids begin with four folders, of which one has a note. Both are read after each
// turn, so every edit finds their pages and downloads in the cache. Just those of the one that it
// changes are rendered again.
fn play(turns: [Turn]) {
  with_server(() => {
    // One id begins with the other, so their rows are neighbors in the store.
    var aids = [ModelAid { id: "reed" }, ModelAid { id: "reed-2" }], downloads = List<ModelSheet>()
    for edit aid in aids {
      aid.act(:remove_or_add_aid, [])
      aid.add(List.filled_by(4, i => open(1, i + 1)), none)
      aid.change(Place { box: 1, number: 3 }, :reword_note)
      aid.check()
      downloads.push(ModelSheet.download(aid.id, aid.folders))
    }

    for turn in turns {
      was = copy aids
      edit chosen = aids[if turn.is_on_second { 1 } else { 0 }]
      chosen.act(turn.action, downloads)
      if chosen.exists {
        downloads.push(ModelSheet.download(chosen.id, chosen.folders))
      }

      for at, aid in aids {
        before = render_count()
        aid.check()
        is_outdated = aid != was[at] or turn.action is :restart(_)
        expect render_count() - before == if is_outdated and aid.is_published { 2 } else { 0 }
      }
    }
  })
}

test "the server agrees with plain lists, through edits and restarts" (turns: Turns) { play(turns) }

test "a batch of any size can go ahead of any folder, even where removals left gaps" {
  maps = Entry {
    is_in_box_2: true,
    is_maps: true,
    is_later: false,
    is_restricted: false,
    has_note: true,
  }

  (size, pick) = (each(0, 1, 3, 5), each(0..3))
  actions: List<Action> = [
    :put_ahead(List.filled(size, maps), pick),
    :remove(1),
    :put_ahead(List.filled(size, maps), pick),
    :restart(loses_power: true),
  ]

  play(actions.map(action => Turn { is_on_second: false, action }))
}

test "a hidden title is revealed by any row that takes it, whatever becomes of its own" {
  own_row: SheetEdit =
    each(:delete_row(0), :change_row(0, :restrict_or_lift), :change_row(0, :retitle), :reverse_rows)
  upload = Upload {
    earlier: none,
    edits: [:change_row(1, :retitle), :change_row(2, :retitle), own_row],
    is_preview: false,
    miscounts_lift: each(false, true),
  }

  actions: List<Action> = [:change(0, :retitle), :change(0, :restrict_or_lift), :upload(upload)]
  play(actions.map(action => Turn { is_on_second: false, action }))
}

test "a sheet is taken just when its list is as it was downloaded, even after a change is undone" {
  upload = Upload {
    earlier: each(0..3),
    edits: [:delete_row(0), :change_row(0, :restrict_or_lift), :reverse_rows],
    is_preview: false,
    miscounts_lift: each(false, true),
  }

  toggle = each(Action.change(1, :restrict_or_lift), Action.change(2, :reword_note))
  toggles = List.filled(each(1, 2), toggle)
  actions: List<Action> = [:upload(upload), :restart(loses_power: true), :upload(upload)]
  play((toggles + actions).map(action => Turn { is_on_second: false, action }))
}
