// The stored data. Rows are kept in memory, and each change is synced to a log on disk before its
// response is sent.
import error
import server/saved_state { Tx }
import server/store
import ./catalog { Aid, AidId }

pub type State { aids: store.Table<Text, Aid> = store.Table() }
pub State is store.Tables

pub const database = saved_state.Database<State>.new()

pub fn State.add_aid(edit self, id: AidId, take aid: Aid) {
  if @aids.has(id) {
    fail error.conflict("a finding aid already has that id", code: "id_taken")
  }

  @aids.insert(id, aid)
}

pub State is saved_state.Stored {
  // This runs after every change, whichever route made it. If a rule is broken, nothing is saved.
  fn rules(before: State, after: State, edit tx: Tx) {
    State { aids } = after  // A new table won't compile until it's listed here.

    // Only staff can sign in, and a change from a public route has no user.
    is_unchanged = aids.all_changes(before.aids, (_, _, _) => false)
    tx.guard_rule("only staff change a finding aid", is_unchanged or tx.user_id != "")
  }
}
