// The stored data, and the rules that every change to it has to follow.
import server/saved_state { Tx }
import server/store
import ./mold { Mold }

pub type State { pub molds: store.Table<Text, Mold> = store.Table() }
pub State is store.Tables

pub const database = saved_state.Database<State>.new()

pub State is saved_state.Stored {
  keeps_members = true

  fn rules(before: State, after: State, edit tx: Tx) {
    State { molds } = after  // A new table won't compile until it's listed here.

    tx.guard_rule("a mold's record never changes", molds.all_old_rows(before.molds, _ => false))
  }
}
