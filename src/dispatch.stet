// What happens on the floor, as changes to the State. These use no ports.
import error
import ./ladle { Ladle }
import ./planner { Candidate }
import ./state { State }
import ./units { Second }

pub fn withdraw_mold(edit state: State, id: Str) {
  var mold = error.found(state.molds.get(id))
  if mold.fate is :withdrawn { return }
  if state.ladle_assigned(id) is some(ladle_id) {
    _ = state.ladles.update(ladle_id, assigned => assigned.skip(id))
  }

  mold.fate = :withdrawn
  state.molds.put(id, mold)
}

// Plans a new ladle's first run, and returns the ladle as it's saved.
pub fn open_ladle(edit state: State, id: Str, take full: Ladle, now: Second) -> Ladle {
  full.replan(candidates(state, id), now)
  state.ladles.insert(id, full)
  full
}

// The molds that a ladle may be given, oldest first: those that wait, and aren't in another's run.
fn candidates(state: State, ladle_id: Str) -> List<Candidate> {
  var found = List<Candidate>()
  for row in state.molds.all_with_key(it => it.is_waiting, true) {
    if state.ladle_assigned(row.key()) is some(holder) and holder != ladle_id { continue }
    found.push(Candidate { mold_id: row.key(), needs: row.value().needs })
  }

  found
}
