// The stored data. Rows are kept in memory, and each change is synced to a log on disk before its
// response is sent.
part proofs/state

import error
import server/saved_state { Tx }
import server/store
import ./catalog { Aid, AidId, Folder, Place, max_folders }
import ./filing
import ./folding { expand }
import ./paging { aids_per_page }
import ./publication { Publication, as_shown, only_open }
import ./sheet_reader { Sheet }
import ./upload { Changes }

// A folder's key is its finding aid's id and its position, so the rows are in the list's order.
// Positions may have gaps, and change when folders are put in ahead of them.
pub type State {
  aids: store.Table<Text, Aid, store.InMemory, AidIndexes> = store.Table(),
  folders: store.Table<(Text, Int), Folder, store.InMemory, FolderIndexes> = store.Table(),
  // Every change to a finding aid or its folders gives it a new stamp, which sorts after the last.
  // So a cached response that was made at this stamp is up to date.
  stamps: store.Table<Text, Text> = store.Table(),
}

// Saved data has these names, and wouldn't open without them. The first builds kept one stamp for
// the whole archive, as "version", and the store has to be told that it was dropped on purpose.
pub State is store.Tables {
  stamps as "versions"
  removed = ["version"]
}

data AidIndexes { published_title: store.Index<Text> }

AidIndexes is store.Indexes<Text, Aid> {
  fn add_keys(edit self, _id: Text, aid: Aid) {
    if aid.is_published { @published_title.add(filing.key(aid.title)) }
  }
}

// An index's key has to sort and a Place doesn't, so this has the id, the box and the number.
data FolderIndexes { place: store.Index<(Text, Int, Int)> }

FolderIndexes is store.Indexes<(Text, Int), Folder> {
  fn add_keys(edit self, key: (Text, Int), folder: Folder) {
    @place.add_unique((key.0, folder.box, folder.number))
  }
}

pub const database = saved_state.Database<State>.new()

// A finding aid's list, which is what the claims below are about: each of its rows once, in the
// order of their positions.
pub spec fn State.saved_list(self, id: Str) -> [Folder] { @saved_rows(id).map(row => row.1) }

spec fn State.saved_rows(self, id: Str) -> [((Text, Int), Folder)] {
  @folders.entries().filter(row => row.0.0 == id)
}

// How many folders come before the one at `place`, if it's in the list.
pub spec fn index_of(list: [Folder], place: Place) -> Int? {
  list.find_where(folder => folder.box == place.box and folder.number == place.number)
}

// Whether every finding aid but this one has the list that it had.
pub spec fn State.keeps_other_lists(self, was: State, id: Str) -> Bool {
  every other: Text { other == id or @saved_list(other) == was.saved_list(other) }
}

// Whether this id's finding aid is now `aid`, and every other is as it was.
pub spec fn State.has_only_set(self, was: State, id: Str, aid: Aid?) -> Bool {
  @aids.row(id) == aid and @aids.differs_only_at(was.aids, id)
}

pub fn State.add_aid(edit self, id: AidId, take aid: Aid) {
  claim succeeds == (old @aids.row(id) is none)
  claim if succeeds {
    @has_only_set(old self, id, old aid) and identical(@folders, old @folders)
  }

  if @aids.has(id) {
    fail error.conflict("a finding aid already has that id", code: "id_taken")
  }

  @aids.insert(id, aid)
}

// One page of the published finding aids' ids and titles, in order of title.
pub fn State.published_aids(self, cursor: Str) -> store.Page<(Text, Text)> {
  claim if succeeds {
    every (id, title) in result.items {
      @aids.row(id) is some(aid) and aid.is_published and aid.title == title
    }
  }

  // The index has no drafts. Testing each row as well is what proves that none is named.
  @aids
    .all_by(it => it.published_title).page<(Text, Text)>(
      cursor,
      aids_per_page,
      (id, aid) => if aid.is_published { (id, aid.title) } else { none },
    )
}

// One page of all the finding aids, including drafts, in order of id.
pub fn State.all_aids(self, cursor: Str) -> store.Page<(Text, Aid)> {
  @aids.all().page<(Text, Aid)>(cursor, aids_per_page, (id, aid) => (id, aid))
}

pub fn State.aid(self, id: Str) -> Aid { error.found(@aids.get(id)) }

pub fn State.replace_aid(edit self, id: Str, take aid: Aid) {
  claim succeeds == (old @aids.row(id) is not none)
  claim if succeeds {
    @has_only_set(old self, id, old aid) and identical(@folders, old @folders)
  }

  if not @aids.has(id) { fail error.not_found() }
  @aids.put(id, aid)
}

pub fn State.remove_aid(edit self, id: Str) {
  claim succeeds == (old @aids.row(id) is not none)
  claim if succeeds { @has_only_set(old self, id, none) }
  claim if succeeds {
    @saved_list(id).is_empty() and @keeps_other_lists(old self, id)
  }

  if not @aids.has(id) { fail error.not_found() }
  @aids.remove(id)
  _ = @folders.remove_range(:under(id))
  proof other_lists_are_kept(old self, self, id)
  proof only_one_layout(self, id, [], [])
}

pub spec fn State.published_aid(self, id: Str) -> Aid? {
  if @aids.row(id) is some(aid) and aid.is_published { aid } else { none }
}

// Returns none for a draft, as `publication` does.
pub fn State.published_stamp(self, id: Str) -> Text? {
  claim (result is none) == (@published_aid(id) is none)

  aid = try @aids.get(id)
  if not aid.is_published { return none }
  @stamps.get(id) else ""  // It may not have been changed since before stamps were kept.
}

// Returns none for a draft, as if there were no such finding aid.
pub fn State.publication(self, id: Str) -> Publication? {
  claim (result is none) == (@published_aid(id) is none)

  // Its ranges expand to the open folders of the saved list, each once, and in that list's order.
  claim if result is some(published) {
    expand(published.runs) == only_open(@saved_list(id)).map(folder => as_shown(folder))
  }

  claim if result is some(published) and @published_aid(id) is some(aid) {
    published.title == aid.title and published.description == aid.description
  }

  aid = try @aids.get(id)
  if not aid.is_published { return none }
  publication.of(aid, @folders_of(id))
}

fn State.folders_of(self, id: Str) -> List<Folder> {
  claim result == @saved_list(id)

  // This is the walk's `values`, written out since a proof doesn't know the order of those.
  var folders = List<Folder>()
  spec var positions: [Int] = []
  for row in @folders.all().under(id) {
    invariant positions.size == folders.size and is_rising(positions)
    invariant every i in 0..folders.size { @folder_at(id, positions[i]) == some(folders[i]) }
    invariant every position: Int {
      if _rest.rows_left().has((id, position)) {
        every earlier in positions { earlier < position }
      } else {
        @folders.row((id, position)) is none or positions.has(position)
      }
    }

    spec positions += [row.key().1]
    folders.push(row.value())
  }

  proof only_one_layout(self, id, positions, folders)
  folders
}

// A finding aid's whole list, including the restricted folders.
pub fn State.all_folders(self, id: Str) -> List<Folder> {
  claim if @aids.row(id) is none { fails } else { succeeds and result == @saved_list(id) }

  if not @aids.has(id) { fail error.not_found() }
  @folders_of(id)
}

// Puts `new` in the list ahead of the folder at `before`, or else at its end.
pub fn State.add_folders(edit self, id: Str, new: [Folder], before: Place?) {
  // The new folders go in together, and all that were there are kept, in their order.
  spec was = old @saved_list(id)
  spec index = if before is some(place) { index_of(was, place) } else { some(was.size) }
  claim if succeeds {
    index is some(at) and @saved_list(id) == was[..at] + new + was[at..]
  }

  claim if succeeds {
    @keeps_other_lists(old self, id) and identical(@aids, old @aids)
  }

  if not @aids.has(id) { fail error.not_found() }
  if @folders.count_under(id) + new.size > max_folders { fail catalog.list_full() }

  start = match before {
    some(place) => error.check_field("before", @position_of(id, place), "isn't in the list")
    none => @end_position(id)
  }

  proof saved_layout(self, id)
  @make_room(id, start, new.size)
  spec with_room = self
  for offset, folder in new {
    invariant every position: Int {
      @folder_at(id, position)
        == if start <= position < start + offset {
          some(new[position - start])
        } else {
          with_room.folder_at(id, position)
        }
    }

    @put_folder(id, start + offset, folder)
  }

  proof after_adding(old self, self, id, index else 0, start, new)
}

// Frees `size` positions from `start` on, by moving the folders that are there or later along.
fn State.make_room(edit self, id: Str, start: Int, size: Size) {
  spec was = old self
  claim @keeps_other_rows(was, id) and identical(@aids, was.aids)
  claim @has_room(was, id, start, size)

  later = @folders.all().under(id).from((id, start)).to_list()
  spec from = later.map(row => row.0.1)
  prove every position: Int {
    from.has(position) == (position >= start and was.folder_at(id, position) is not none)
  }

  for done, (key, _) in later {
    invariant @keeps_other_rows(was, id) and identical(@aids, was.aids)
    invariant every at: Int {
      @folder_at(id, at) == if from[..done].has(at) { none } else { was.folder_at(id, at) }
    }

    @folders.remove(key)
  }

  spec cleared = self
  for done, ((_, position), folder) in later {
    invariant @keeps_other_rows(was, id) and identical(@aids, was.aids)
    invariant every i in 0..done { from[i] + size <= Int.max_value() }
    invariant every at: Int {
      @folder_at(id, at)
        == if from[..done].has(at - size) {
          was.folder_at(id, at - size)
        } else {
          cleared.folder_at(id, at)
        }
    }

    @folders.insert((id, position + size), folder)
  }
}

pub fn State.folder(self, id: Str, place: Place) -> Folder {
  claim if index_of(@saved_list(id), place) is some(at) {
    succeeds and result == @saved_list(id)[at]
  } else {
    fails
  }

  proof saved_layout(self, id)
  error.found(@folders.find(it => it.place, (id, place.box, place.number))).1
}

// The folder keeps its position in the list, even if its numbers change.
pub fn State.replace_folder(edit self, id: Str, place: Place, folder: Folder) {
  spec was = old @saved_list(id)
  claim if succeeds {
    index_of(was, place) is some(at) and @saved_list(id) == was.with_item_at(at, folder)
  }

  claim if succeeds {
    @keeps_other_lists(old self, id) and identical(@aids, old @aids)
  }

  if not @aids.has(id) { fail error.not_found() }
  position = error.found(@position_of(id, place))
  @put_folder(id, position, folder)
  proof after_replacing(old self, self, id, index_of(was, place) else 0, folder)
}

pub fn State.remove_folder(edit self, id: Str, place: Place) {
  spec was = old @saved_list(id)
  claim if index_of(was, place) is some(at) {
    succeeds and @saved_list(id) == was.without(at)
  } else {
    fails
  }

  claim if succeeds {
    @keeps_other_lists(old self, id) and identical(@aids, old @aids)
  }

  @folders.remove((id, error.found(@position_of(id, place))))
  proof after_removing(old self, self, id, index_of(was, place) else 0)
}

// Makes the sheet's folders the whole list, unless `upload.approve` refuses it.
pub fn State.replace_list(edit self, id: Str, sent: Sheet, lift: Int) -> Changes {
  spec was = old @saved_list(id)
  claim if succeeds { @saved_list(id) == sent.folders }
  claim if succeeds {
    upload.began_as(sent, id, was) and upload.shows_notes(sent, was)
  }

  claim if succeeds {
    result.lifted == upload.lifted_places(was, sent.folders)
      and result.revealed == upload.revealed_rows(was, sent.folders)
      and lift == result.lifted.size + result.revealed.size
  }

  // Unless staff asked to lift some, every folder that was hidden is still there, and restricted.
  claim if succeeds and lift == 0 {
    every folder in was {
      folder.restriction is none or upload.is_closed_in(@saved_list(id), folder)
    }
  }

  // Nor does the public get any title that was hidden, whichever row it's now on.
  claim if succeeds and lift == 0 {
    every folder in only_open(@saved_list(id)) { not upload.hides_title(was, folder.title) }
  }

  claim if succeeds {
    @keeps_other_lists(old self, id) and identical(@aids, old @aids)
  }

  list = @all_folders(id)
  changes = upload.approve(id, list, sent, lift)

  // Saving the same list again could renumber its rows, and have its pages rendered again.
  if sent.folders == list { return changes }

  _ = @folders.remove_range(:under(id))
  proof other_lists_are_kept(old self, self, id)
  proof only_one_layout(self, id, [], [])
  @add_folders(id, sent.folders, none)
  changes
}

fn State.position_of(self, id: Str, place: Place) -> Int? {
  claim match index_of(@saved_list(id), place) {
    some(at) => result is some(position) and position == @positions(id)[at]
    none => result is none
  }

  proof saved_layout(self, id)
  ((_, position), _) = try @folders.find(it => it.place, (id, place.box, place.number))
  position
}

fn State.end_position(self, id: Str) -> Int {
  claim every position: Int { position < result or @folders.row((id, position)) is none }

  [(_, last)] = @folders.all().under(id).reversed().limit(1).keys() else return 0
  last + 1
}

fn State.put_folder(edit self, id: Str, position: Int, folder: Folder) {
  if @folders.has_conflict((id, position), folder) {
    fail error.conflict(
      "box {folder.box}, folder {folder.number} would be listed twice",
      code: "folder_taken",
    )
  }

  @folders.put((id, position), folder)
}

// The finding aids that were added, changed or removed since `before`, or whose folders were.
fn State.changed_ids(self, before: State) -> Set<Text> {
  var ids = Set<Text>()
  _ = @aids.all_changes(before.aids, (id, _, _) => {
    ids.add(id)
    true
  })

  _ = @folders.all_changes(before.folders, ((id, _), _, _) => {
    ids.add(id)
    true
  })

  ids
}

pub State is saved_state.Stored {
  fn add_to_change(before: State, edit after: State, edit tx: Tx) {
    for id in after.changed_ids(before) {
      if after.aids.has(id) { after.stamps.put(id, tx.new_id()) } else { after.stamps.remove(id) }
    }
  }

  // This runs after every change, whichever route made it. If a rule is broken, nothing is saved.
  fn rules(before: State, after: State, edit tx: Tx) {
    // A new table won't compile until it's listed here.
    State { aids, folders, stamps: _ } = after

    // Only staff can sign in, and a change from a public route has no user.
    is_unchanged = aids.all_changes(before.aids, (_, _, _) => false)
      and folders.all_changes(before.folders, (_, _, _) => false)
    tx.guard_rule("only staff change a finding aid", is_unchanged or tx.user_id != "")

    // Otherwise a new finding aid could inherit, and publish, the folders of one that had its id.
    has_aid = folders.all_changes(before.folders, ((id, _), _, new) => new is none or aids.has(id))
      and aids.all_changes(
        before.aids,
        (id, _, new) => new is not none or folders.count_under(id) == 0,
      )
    kept_has_aid = tx.keeps_rule("every folder belongs to a finding aid", has_aid)
    proved require kept_has_aid
  }
}
