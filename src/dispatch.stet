// What happens on the floor, as changes to the State. These use no ports.
import error
import ./state { State }

pub fn withdraw_mold(edit state: State, id: Str) {
  var mold = error.found(state.molds.get(id))
  if mold.fate is :withdrawn { return }
  mold.fate = :withdrawn
  state.molds.put(id, mold)
}
