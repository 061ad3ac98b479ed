// These tests run the real server on a simulated network, disk and clock.
import csv
import json
import server/access_test { Customer }
import server/request_search
import server/scenarios { Reply, anonymous, kill, power_loss, start }
import server/two_worlds
import ./catalog { Folder, Note, Place }
import ./helpers/archivists {
  Batch, add_aid, add_folders, archivist, change_aid, change_folder, list_folders, remove_aid,
  remove_folder, saved_folders,
}
import ./helpers/researchers { listed_titles, page_total, public_paths, render_count, shown }
import ./helpers/samples { open, restricted }
import ./helpers/setups { with_folders, with_notes }
import ./helpers/spreadsheets { edited, outcome, put_sheet, sheet_of, without_note_column }

with scenarios

pub fn token_of(name: Str) -> Text { "{name}-0123456789abcdef" }

// Runs `scene` beside a server that has no data, and two archivists.
pub fn with_server(scene: fn()) { with_files([], scene) }

// The same, but the disk begins with these files.
pub fn with_files(files: [(Str, [u8])], scene: fn()) {
  tokens = "STAFF_TOKENS=ann:{token_of("ann")},bo:{token_of("bo")}"
  scenarios.run(main, settings: [tokens], files: files, scene)
}

test "only staff can add a finding aid" {
  with_server(() => {
    for stranger in [anonymous(), archivist("mallory")] {
      expect stranger.post("/staff/aids", `{"id":"reed","title":"Reed papers"}`).status() == 401
    }
  })
}

fn expect_not_found_page(path: Str) {
  reply = anonymous().get(path)
  expect reply.status() == 404 and reply.header("content-type").starts_with("text/html")
  expect reply.body == anonymous().get("/aids/nope").body
}

test "a mistyped address gets the Not found page, but staff's get JSON" {
  with_folders([], () => {
    for path in ["/aids/reed/", "/aids", "/aids/reed/containers", "/nope"] {
      expect_not_found_page(path)
    }

    reply = archivist().get("/staff/nope")
    expect reply.status() == 404 and reply.text_at("error") == "no_route"
  })
}

// An address is made of up to three of these. Some can't be decoded, or can be read in two ways.
const address_parts: List<Text> = [
  "aids", "reed", "staff", "staffroom", "Staff", "healthz", "containers.csv", "caf%C3%A9", "a%2Fb",
  "..", "a;b", "%00", "%ff", "100%",
]

type AddressPart = Int where 0 <= it < 14
type Address = List<AddressPart> where 1 <= it.size <= 3

test "any unknown address gets the Not found page, unless it's under /staff" (
  addresses: List<Address>,
  ends_in_slash: Bool,
) {
  with_folders([], () => {
    for address in addresses {
      parts = address.map(at => address_parts[at])
      path = "/" + parts.join("/") + if ends_in_slash { "/" } else { "" }
      if parts[0] == "staff" {
        expect anonymous().get(path).header("content-type").starts_with("application/json")
      } else if path is not "/healthz" | "/aids/reed" | "/aids/reed/containers.csv" {
        expect_not_found_page(path)
        expect_not_found_page("{path}?from=/staff/")
      }
    }
  })
}

test "a mistaken preview is refused, and saves nothing" {
  folders: List<Folder> = [open(1, 1), open(1, 2, "Diary"), restricted(1, 3, "Wills")]
  with_folders(folders, () => {
    sent = edited(sheet_of(), "1,2,Diary,1901", "")
    for (by, status) in [(archivist(), 400), (anonymous(), 401)] {
      for query in ["?preveiw=true", "?Preview=true", "?preview=true&x=1"] {
        expect put_sheet(sent, query, by: by).status() == status
      }

      box = "/staff/aids/reed/boxes/1"
      expect by.delete("{box}/folders/1?preview=true").status() == status
      expect by.patch("{box}/folders/3?preview=true", `{"restriction":null}`).status() == status
      expect by.delete("/staff/aids/reed?preview=true").status() == status
    }

    expect saved_folders() == folders
    expect anonymous().get("/aids/reed?utm_source=mail").status() == 200
  })
}

fn example_path(pattern: Str) -> Text {
  pattern.replace(":id", "reed").replace(":box", "1").replace(":number", "1")
}

test "every route but the public ones refuses a stranger" {
  with_folders([restricted(1, 1)], () => {
    for_anyone = ["/", "/aids/:id", "/aids/:id/containers.csv", "/healthz"]
    routes = scenarios.served_routes().filter(((_, path)) => not for_anyone.has(path))
    expect routes.size == 11
    for (method, pattern) in routes {
      path = example_path(pattern)
      for stranger in [anonymous(), archivist("mallory")] {
        expect stranger.call(method, path, if method == "GET" { "" } else { "\{}" }).status() == 401
      }
    }
  })
}

// Sends a route a request that it would accept, but for the query.
fn call_route(method: Str, pattern: Str, query: Str) -> Reply {
  path = example_path(pattern) + query
  match "{method} {pattern}" {
    "PUT /staff/aids/:id/folders.csv" => put_sheet(sheet_of() + "2,1,Maps", query)
    "POST /staff/aids" => archivist().post(path, `{"id":"hale","title":"Hale papers"}`)
    "POST /staff/aids/:id/folders" =>
      archivist().post(path, json.encode(Batch { folders: [open(2, 1)] }))
    else => archivist().call(method, path, if method == "PATCH" { `{"title":"Maps"}` } else { "" })
  }
}

test "every write refuses an option that it doesn't take, and every read ignores one" (
  drawn: Text,
) {
  with_folders([open(1, 1)], () => {
    aids = archivist().get("/staff/aids").body
    for (method, pattern) in scenarios.served_routes() {
      taken: List<Text> = match "{method} {pattern}" {
        "PUT /staff/aids/:id/folders.csv" => ["preview", "lift"]
        "GET /" | "GET /staff/aids" => ["from"]
        else => []
      }

      for name in [drawn, "preview", "lift", "from", "id", "Preview", "preview ", "lift[]"] {
        if taken.has(name) or name.is_empty() { continue }
        for query in ["?{name.percent_encode()}=true", "?&{name.percent_encode()}"] {
          reply = call_route(method, pattern, query)
          if method == "GET" {
            expect reply.status() == 200
          } else {
            expect reply.status() == 400 and reply.text_at("field") == name
          }
        }
      }
    }

    expect archivist().get("/staff/aids").body == aids and saved_folders() == [open(1, 1)]
  })
}

// These run in two worlds, of which only one has the secret. A researcher then tries every route,
// and the test fails if they're sent anything different.
test "a researcher can't tell that a restricted folder was added" {
  two_worlds.run(with_server, worlds => {
    _ = add_aid("reed")
    _ = add_folders([open(1, 1), open(1, 2)])
    _ = worlds.secretly(owner: archivist(), outsiders: [anonymous()], () => {
      add_folders([restricted(7, 1)], Place { box: 1, number: 2 })
    })

    worlds.also_get(public_paths)
  })
}

test "a researcher who saw a folder can't tell whether it was then restricted or removed" {
  two_worlds.run(with_server, worlds => {
    _ = add_aid("reed")
    _ = add_folders([open(1, 1), open(1, 2, "Diary"), open(1, 3)])
    expect shown().has("Diary")
    _ = worlds.secretly_either(
      owner: archivist(),
      outsiders: [anonymous()],
      () => change_folder(1, 2, `{"restriction":"Closed"}`),
      () => remove_folder(1, 2),
    )

    worlds.also_get(public_paths)
  })
}

test "a researcher can't tell that a note was set, reworded or cleared" {
  (set, clear) = (`{"note":"Lost"}`, `{"note":null}`)
  (box, number, patch) = each((3, 9, set), (3, 8, set), (4, 2, set), (3, 8, clear), (4, 2, clear))
  two_worlds.run(with_notes, worlds => {
    expect shown().has("Letters")
    _ = worlds.secretly(owner: archivist(), outsiders: [anonymous()], () => {
      change_folder(box, number, patch)
    })

    worlds.also_get(public_paths)
  })
}

test "a researcher can't tell that there's a draft" {
  two_worlds.run(with_server, worlds => {
    _ = worlds.secretly(owner: archivist(), outsiders: [anonymous()], () => {
      add_aid("reed", is_published: false)
    })

    worlds.also_get(public_paths)
  })
}

fn set_up_collection(name: Str) -> Customer {
  _ = add_aid(name)
  _ = add_folders([open(1, 1), restricted(1, 2), open(1, 3)], id: name)
  _ = change_folder(1, 3, `{"title":"Maps","note":"Torn"}`, id: name)

  // This list is left empty, so that the search can send its sheet again.
  _ = add_aid("{name}-2")
  _ = put_sheet("Box,Folder,Title,Dates,Restriction\n1,1,Wills", id: "{name}-2")
  _ = remove_folder(1, 1, "{name}-2")
  Customer { people: [archivist("ann"), archivist("bo")] }
}

// This sends thousands of generated requests, and fails if one breaks a rule in state.stet, causes
// a panic or gets a 500.
test "no sequence of requests breaks a rule" (seed: request_search.Seed) {
  request_search.run(with_server, seed, set_up_collection)
}

// The rest of this file follows two finding aids through drawn edits and restarts, beside a model
// that keeps each as a plain list. One id begins with the other, so their rows are neighbors.
const drawn_ids: List<Text> = ["reed", "reed-2"]

data Model { exists: Bool = false, is_published: Bool = false, folders: List<Folder> = [] }

// A sheet that an archivist has downloaded, with the finding aid and the list that it came from.
data Download { id: Text, heading_row: Text, folders: List<Folder> }

// Chooses one of a list's folders, whatever the list's size.
type Pick = Int where 0 <= it < 12

// A folder to add, which gets the first free number in its box.
data Entry { is_in_box_2: Bool, is_maps: Bool, is_later: Bool, is_restricted: Bool, has_note: Bool }
type Entries = List<Entry> where it.size <= 5

type Action =
  | append(Entries)
  | put_ahead(Entries, Pick)
  | put_ahead_with_repeat(Entries, Pick, Pick)
  | change(Pick, Change)
  | remove(Pick)
  | upload(Upload)
  | publish_or_withdraw
  | remove_or_add_aid
  | restart(loses_power: Bool)

type Change =
  | retitle
  | redate
  | restrict_or_lift
  | reword_note
  | clear_note
  | move_to_box_3
  | renumber(Pick)

// An archivist uploads a new download, or else one of the earlier ones, from either finding aid.
data Upload {
  earlier: Pick?,
  edits: SheetEdits,
  is_preview: Bool,
  miscounts_lift: Bool,
  lacks_note_column: Bool = false,
}

type SheetEdit = add_rows(Entries) | change_row(Pick, Change) | delete_row(Pick) | reverse_rows
type SheetEdits = List<SheetEdit> where it.size <= 3

data Turn { is_on_second: Bool, action: Action }
type Turns = List<Turn> where it.size <= 20

fn Model.find(self, place: Place) -> Int? {
  @folders.find_where(folder => folder.box == place.box and folder.number == place.number)
}

fn Model.place_of(self, pick: Pick) -> Place {
  if @folders.is_empty() { return Place { box: 1, number: 1 } }
  folder = @folders[pick % @folders.size]
  Place { box: folder.box, number: folder.number }
}

fn Model.new_folders(self, entries: [Entry]) -> List<Folder> {
  var all = copy self
  for entry in entries {
    var place = Place { box: if entry.is_in_box_2 { 2 } else { 1 }, number: 1 }
    while all.find(place) is not none { place.number += 1 }
    all.folders.push(Folder {
      box: place.box,
      number: place.number,
      title: if entry.is_maps { "Maps" } else { "Letters" },
      dates: if entry.is_later { "1902" } else { "1901" },
      restriction: if entry.is_restricted { "Closed" } else { none },
      note: if entry.has_note { Note("Came as {place.box}/{place.number}") } else { none },
    })
  }

  copy all.folders[@folders.size..]
}

// Takes `folders` as its list, unless one is there twice. Returns whether it did.
fn Model.accept(edit self, take folders: List<Folder>) -> Bool {
  if Set.of(folders.map(folder => (folder.box, folder.number))).size < folders.size { return false }
  @folders = folders
  true
}

// Each of these makes an edit on both the server and the model, and checks the server's status.
fn Model.add(edit self, id: Str, new: [Folder], before: Place?) {
  status = add_folders(copy new, before, id: id).status()
  found = if before is some(place) { @find(place) } else { @folders.size }
  expect status == match found {
    _ if not @exists => 404
    none => 400
    some(at) => if @accept(@folders[..at] + new + @folders[at..]) { 201 } else { 409 }
  }
}

fn Model.change(edit self, id: Str, place: Place, change: Change) {
  at = @find(place) else {
    expect change_folder(place.box, place.number, `{"title":"Maps"}`, id: id).status() == 404
    return
  }

  var folders = copy @folders
  patch = apply(change, edit folders[at])
  expect change_folder(place.box, place.number, patch, id: id).status()
    == if @accept(folders) { 200 } else { 409 }
}

// Changes the folder, and returns a patch that would do the same.
fn apply(change: Change, edit folder: Folder) -> Text {
  match change {
    :retitle => {
      folder.title = if folder.title == "Maps" { "Letters" } else { "Maps" }
      json.object().put("title", folder.title).finish()
    }
    :redate => {
      folder.dates = if folder.dates == "1901" { "1902" } else { "1901" }
      json.object().put("dates", folder.dates).finish()
    }
    :restrict_or_lift => {
      folder.restriction = if folder.restriction is none { "Closed" } else { none }
      if folder.restriction is none { `{"restriction":null}` } else { `{"restriction":"Closed"}` }
    }
    :reword_note => {
      note: Note = if folder.note == "Torn" { "Lost" } else { "Torn" }
      folder.note = note
      json.object().put("note", note).finish()
    }
    :clear_note => {
      folder.note = none
      `{"note":null}`
    }
    :move_to_box_3 => {
      folder.box = 3
      `{"box":3}`
    }
    :renumber(number) => {
      folder.number = number
      json.object().put("number", number).finish()
    }
  }
}

fn Model.remove(edit self, id: Str, place: Place) {
  expect remove_folder(place.box, place.number, id).status()
    == if @find(place) is none { 404 } else { 204 }
  if @find(place) is some(at) { _ = @folders.remove(at) }
}

fn Model.edit_as_sheet(edit self, step: SheetEdit) {
  match step {
    :add_rows(entries) => @folders = @new_folders(entries) + @folders
    :change_row(pick, change) => if @find(@place_of(pick)) is some(at) {
      _ = apply(change, edit @folders[at])
    }
    :delete_row(pick) => if @find(@place_of(pick)) is some(at) { _ = @folders.remove(at) }
    :reverse_rows => @folders.reverse()
  }
}

// The counts and the two lists that a sheet's reply should have, as `outcome` writes them.
fn Model.changes_to(self, sheet: Model) -> Text {
  var removed = 0, changed = 0, lifted = ""
  for folder in @folders {
    at = sheet.find(Place { box: folder.box, number: folder.number })
    kept = at.map(index => sheet.folders[index])
    if kept is none { removed += 1 } else if kept != folder { changed += 1 }
    if folder.restriction is not none and kept?.restriction is none {
      lifted.add(" lifted {folder.box}/{folder.number}")
    }
  }

  var revealed = ""
  for row in sheet.folders {
    namesakes = @folders.filter(folder => folder.title == row.title)
    was_hidden =
      not namesakes.is_empty() and namesakes.all(folder => folder.restriction is not none)
    is_lifted = lifted.words().has("{row.box}/{row.number}")
    if row.restriction is none and was_hidden and not is_lifted {
      revealed.add(" revealed {row.box}/{row.number} {row.title}")
    }
  }

  "+{sheet.folders.size - @folders.size + removed} -{removed} ~{changed}{lifted}{revealed}"
}

// None of the model's text needs a quote, and only a note with digits needs a mark.
fn row_of(folder: Folder) -> Text {
  note = folder.note else ""
  mark = if note.bytes.any(byte => byte.is_digit()) { "'" } else { "" }
  "{folder.box},{folder.number},{folder.title},{folder.dates},{folder.restriction else ""},{mark}{note}"
}

fn Model.upload(edit self, id: Str, upload: Upload, downloads: [Download]) {
  from = if upload.earlier is some(pick) {
    downloads[pick % downloads.size]
  } else {
    downloads.last_where(download => download.id == id) else panic("never downloaded")
  }

  var sheet = Model { folders: from.folders }
  for step in upload.edits { sheet.edit_as_sheet(step) }
  var text = from.heading_row + sheet.folders.map(folder => "\n{row_of(folder)},").join("")
  if upload.lacks_note_column {
    text = without_note_column(text)
    for edit row in sheet.folders { row.note = none }
  }

  changes = @changes_to(sheet)
  lift = changes.count("/") + if upload.miscounts_lift { 1 } else { 0 }
  var saved = copy self
  wanted = if not @exists {
    "404 not_found"
  } else if not saved.accept(sheet.folders) {
    "400 bad_sheet"
  } else if from.id != id or from.folders != @folders {
    "409 stale_sheet"
  } else if upload.lacks_note_column and @folders.any(folder => folder.note is not none) {
    "409 stale_sheet"
  } else if upload.miscounts_lift and not upload.is_preview {
    "409 lifts_restrictions"
  } else {
    if not upload.is_preview { self = saved }
    changes
  }

  expect outcome(put_sheet(text, "?lift={lift}&preview={upload.is_preview}", id)) == wanted
}

// Downloads the sheet, which has to have the model's folders.
fn Model.download(self, id: Str) -> Download {
  sheet = sheet_of(id)
  expect csv.rows(sheet, ',')[1..].map(row => row.join(","))
    == @folders.map(folder => row_of(folder) + ",")

  Download { id, heading_row: sheet.lines()[0], folders: @folders }
}

fn Model.act(edit self, id: Str, action: Action, downloads: [Download]) {
  match action {
    :append(entries) => @add(id, @new_folders(entries), none)
    :put_ahead(entries, pick) => @add(id, @new_folders(entries), @place_of(pick))
    :put_ahead_with_repeat(entries, pick, repeated) => {
      Place { box, number } = @place_of(repeated)
      @add(id, @new_folders(entries) + [open(box, number, "Wills")], @place_of(pick))
    }
    :change(pick, change) => @change(id, @place_of(pick), change)
    :remove(pick) => @remove(id, @place_of(pick))
    :upload(upload) => @upload(id, upload, downloads)
    :publish_or_withdraw => {
      patch = json.object().put("is_published", not @is_published).finish()
      expect change_aid(patch, id: id).status() == if @exists { 200 } else { 404 }
      @is_published = @exists and not @is_published
    }
    :remove_or_add_aid => if @exists {
      expect remove_aid(id: id).status() == 204
      self = Model {}
    } else {
      expect add_aid(id, id).status() == 201
      self = Model { exists: true, is_published: true }
    }
    :restart(loses_power) => {
      if loses_power { power_loss() } else { kill() }
      start([])
    }
  }
}

// Compares all that staff and the public are shown of one finding aid with the model.
fn Model.check(self, id: Str) {
  if @exists {
    expect saved_folders(id) == @folders
  } else {
    expect list_folders(id).status() == 404
  }

  expect listed_titles().has(id) == @is_published
  wanted = @folders
    .filter(folder => folder.restriction is none)
    .map(folder => Folder { ..folder, note: none })
  expect shown(id).folders() == if @is_published { some(wanted) } else { none }
  if @is_published {
    expect page_total(id) == wanted.size.with_noun("folder", "folders")
  }
}

// Both finding aids begin with four folders, of which one has a note. Both are read after each
// turn, so every edit finds their pages and downloads in the cache. Just those of the one that it
// changes are rendered again.
fn play(turns: [Turn]) {
  with_server(() => {
    var models = [Model {}, Model {}], downloads = List<Download>()
    for at, id in drawn_ids {
      models[at].act(id, :remove_or_add_aid, [])
      models[at].add(id, List.filled_by(4, i => open(1, i + 1)), none)
      models[at].change(id, Place { box: 1, number: 3 }, :reword_note)
      models[at].check(id)
      downloads.push(models[at].download(id))
    }

    for turn in turns {
      chosen = if turn.is_on_second { 1 } else { 0 }
      was = copy models
      models[chosen].act(drawn_ids[chosen], turn.action, downloads)
      if models[chosen].exists { downloads.push(models[chosen].download(drawn_ids[chosen])) }
      for at, id in drawn_ids {
        before = render_count()
        models[at].check(id)
        is_stale = models[at] != was[at] or turn.action is :restart(_)
        expect render_count() - before == if is_stale and models[at].is_published { 2 } else { 0 }
      }
    }
  })
}

test "the server agrees with plain lists, through edits and restarts" (turns: Turns) { play(turns) }

test "a batch of any size can go ahead of any folder, even where removals left gaps" {
  maps = Entry {
    is_in_box_2: true,
    is_maps: true,
    is_later: false,
    is_restricted: false,
    has_note: true,
  }

  (size, pick) = (each(0, 1, 3, 5), each(0..3))
  actions: List<Action> = [
    :put_ahead(List.filled(size, maps), pick),
    :remove(1),
    :put_ahead(List.filled(size, maps), pick),
    :restart(loses_power: true),
  ]

  play(actions.map(action => Turn { is_on_second: false, action }))
}

test "a hidden title is revealed by any row that takes it, whatever becomes of its own" {
  own_row: SheetEdit =
    each(:delete_row(0), :change_row(0, :restrict_or_lift), :change_row(0, :retitle), :reverse_rows)
  upload = Upload {
    earlier: none,
    edits: [:change_row(1, :retitle), :change_row(2, :retitle), own_row],
    is_preview: false,
    miscounts_lift: each(false, true),
  }

  actions: List<Action> = [:change(0, :retitle), :change(0, :restrict_or_lift), :upload(upload)]
  play(actions.map(action => Turn { is_on_second: false, action }))
}

test "a sheet is taken just when its list is as it was downloaded, even after a change is undone" {
  upload = Upload {
    earlier: each(0..3),
    edits: [:delete_row(0), :change_row(0, :restrict_or_lift), :reverse_rows],
    is_preview: false,
    miscounts_lift: each(false, true),
  }

  toggle = each(Action.change(1, :restrict_or_lift), Action.change(2, :reword_note))
  toggles = List.filled(each(1, 2), toggle)
  actions: List<Action> = [:upload(upload), :restart(loses_power: true), :upload(upload)]
  play((toggles + actions).map(action => Turn { is_on_second: false, action }))
}
