// The stored data, and the rules that every change to it has to follow.
import server/saved_state { Tx }
import server/store
import ./mold { Mold }

// A quota, which bounds the work of planning a run.
pub const max_waiting_molds = 10_000

pub data MoldIndexes { is_waiting: store.Index<Bool> }

pub MoldIndexes is store.Indexes<Text, Mold> {
  fn add_keys(edit self, _id: Text, mold: Mold) { @is_waiting.add(mold.fate is :waiting) }
}

pub type State { pub molds: store.Table<Text, Mold, store.InMemory, MoldIndexes> = store.Table() }
pub State is store.Tables

pub const database = saved_state.Database<State>.new()

pub State is saved_state.Stored {
  keeps_members = true

  fn rules(before: State, after: State, edit tx: Tx) {
    State { molds } = after  // A new table won't compile until it's listed here.

    only_fate_changes = molds.all_changes(before.molds, (_, old_mold, new_mold) => {
      was = old_mold else return true
      was.fate is :waiting and new_mold is some(now) and now == Mold { ..was, fate: now.fate }
    })

    tx.guard_rule("a mold's needs never change, and its fate is settled once", only_fate_changes)

    tx.guard_rule(
      "at most 10,000 molds wait at once",
      molds.count_by(it => it.is_waiting, true) <= max_waiting_molds,
      message: "Too many molds are waiting. Pour or withdraw some first.",
    )
  }
}
