// Lemmas that get from what's in each row of the table to what's in a finding aid's list.
part of state

// The row at a position, which a proof's arithmetic may take past the ends of an Int.
spec fn State.folder_at(self, id: Str, position: Int) -> Folder? {
  if Int.min_value() <= position <= Int.max_value() { @folders.row((id, position)) } else { none }
}

spec fn State.positions(self, id: Str) -> [Int] { @saved_rows(id).map(row => row.0.1) }

spec fn is_rising(positions: [Int]) -> Bool {
  every j in 0..positions.size {
    every i in 0..j { positions[i] < positions[j] }
  }
}

// Whether a finding aid's rows are just `list`, with each folder at the matching position.
spec fn State.has_layout(self, id: Str, positions: [Int], list: [Folder]) -> Bool {
  positions.size == list.size
    and is_rising(positions)
    and every i in 0..list.size { @folder_at(id, positions[i]) == some(list[i]) }
    and every position: Int {
      @folders.row((id, position)) is none or positions.has(position)
    }
}

proof fn saved_layout(state: State, id: Str) {
  claim state.has_layout(id, state.positions(id), state.saved_list(id))
}

// So to show what the saved list is, it's enough to give positions for it.
proof fn only_one_layout(state: State, id: Str, positions: [Int], list: [Folder]) {
  require state.has_layout(id, positions, list)
  claim state.saved_list(id) == list

  saved_layout(state, id)
  same_members_sorted(state.positions(id), positions, (a, b) => a < b)
}

spec fn State.keeps_other_rows(self, was: State, id: Str) -> Bool {
  every other: Text {
    every position: Int {
      other == id or @folders.row((other, position)) == was.folders.row((other, position))
    }
  }
}

proof fn other_lists_are_kept(was: State, now: State, id: Str) {
  require now.keeps_other_rows(was, id)
  claim now.keeps_other_lists(was, id)

  prove every other: Text {
    if other != id { now.saved_list(other) == was.saved_list(other) }
  } by {
    saved_layout(was, other)
    only_one_layout(now, other, was.positions(other), was.saved_list(other))
  }
}

proof fn after_replacing(was: State, now: State, id: Str, at: Int, folder: Folder) {
  require 0 <= at < was.saved_list(id).size and now.keeps_other_rows(was, id)
  require every position: Int {
    now.folder_at(id, position)
      == if position == was.positions(id)[at] { some(folder) } else { was.folder_at(id, position) }
  }

  claim now.saved_list(id) == was.saved_list(id).with_item_at(at, folder)
  claim now.keeps_other_lists(was, id)

  saved_layout(was, id)
  only_one_layout(now, id, was.positions(id), was.saved_list(id).with_item_at(at, folder))
  other_lists_are_kept(was, now, id)
}

proof fn after_removing(was: State, now: State, id: Str, at: Int) {
  require 0 <= at < was.saved_list(id).size and now.keeps_other_rows(was, id)
  require every position: Int {
    now.folder_at(id, position)
      == if position == was.positions(id)[at] { none } else { was.folder_at(id, position) }
  }

  claim now.saved_list(id) == was.saved_list(id).without(at)
  claim now.keeps_other_lists(was, id)

  saved_layout(was, id)
  only_one_layout(now, id, was.positions(id).without(at), was.saved_list(id).without(at))
  other_lists_are_kept(was, now, id)
}

// Whether the folders from `start` on have each moved along by `size`, and no others have moved.
spec fn State.has_room(self, was: State, id: Str, start: Int, size: Int) -> Bool {
  every position: Int {
    @folder_at(id, position)
      == if position < start {
        was.folder_at(id, position)
      } else if position < start + size {
        none
      } else {
        was.folder_at(id, position - size)
      }
  }
    and every position: Int {
      position < start or was.folder_at(id, position) is none or position + size <= Int.max_value()
    }
}

// The folders from index `at` on have moved along, and `new` is in the room that they left.
proof fn after_adding(was: State, now: State, id: Str, at: Int, start: Int, new: [Folder]) {
  spec positions = was.positions(id)
  spec list = was.saved_list(id)

  require 0 <= at <= list.size and now.keeps_other_rows(was, id)
  require every i in 0..list.size { (positions[i] < start) == (i < at) }
  require every position: Int {
    now.folder_at(id, position)
      == if position < start {
        was.folder_at(id, position)
      } else if position < start + new.size {
        some(new[position - start])
      } else {
        was.folder_at(id, position - new.size)
      }
  }

  require Int.min_value() <= start and (new.size == 0 or start + new.size - 1 <= Int.max_value())
  require every i in at..list.size { positions[i] + new.size <= Int.max_value() }

  claim now.saved_list(id) == list[..at] + new + list[at..]
  claim now.keeps_other_lists(was, id)

  saved_layout(was, id)
  spec moved = positions[..at]
    + range_list(start, start + new.size)
    + positions[at..].map(position => position + new.size)
  spec longer = list[..at] + new + list[at..]
  prove every i in 0..longer.size { now.folder_at(id, moved[i]) == some(longer[i]) }

  only_one_layout(now, id, moved, longer)
  other_lists_are_kept(was, now, id)
}
