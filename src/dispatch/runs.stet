// Finds the molds that a ladle or an order may be given, and plans a ladle's run from them.
import ../ladle { Ladle }
import ../planner { Candidate }
import ../state { State }
import ./report_time { ReportTime }

// Whether a mold waits, isn't reserved, and no ladle holds it other than this one.
internal spec fn is_free_for(state: State, ladle_id: Str?, mold_id: Str, now: Moment) -> Bool {
  state.molds.row(mold_id)?.fate == :waiting
    and (every other: Text { ladle_id == other or not state.is_held_by(other, mold_id) })
    and every order_id: Text { not state.is_reserved_by(order_id, mold_id, now) }
}

// Whether a ladle's run has only free molds, with their true needs. None of them starts late for an
// easier one's sake, and any other free mold is only left out for ones at least as demanding.
internal spec fn has_fair_run(state: State, id: Str, now: Moment) -> Bool {
  ladle = state.ladles.row(id) else return false
  (every stop in ladle.run {
    is_free_for(state, id, stop.mold_id, now)
      and state.molds.row(stop.mold_id)?.needs == stop.needs
      and planner.is_prompt(ladle.outset(), ladle.run, stop)
  })
    and every mold_id: Text {
      if state.molds.row(mold_id) is some(mold) and is_free_for(state, id, mold_id, now) {
        ladle.holds(mold_id) or planner.is_crowded_out(ladle.outset(), ladle.run, mold.needs)
      }
    }
}

// Gives a ladle a new run, and returns it as it's saved. Molds that it drops are free for others.
internal fn save_replanned(
  edit state: State,
  id: Str,
  take ladle: Ladle,
  when: ReportTime,
) -> Ladle {
  claim has_fair_run(state, id, when.stored)

  ladle.replan(candidates(state, id, when.stored), when.clock.seconds())
  state.ladles.put(id, ladle)
  ladle
}

// The molds that a ladle may be given, oldest first: those that wait, and aren't reserved or in
// another's run. An order has no ladle yet.
internal fn candidates(state: State, ladle_id: Str?, now: Moment) -> List<Candidate> {
  claim every it in result {
    is_free_for(state, ladle_id, it.mold_id, now) and state.molds.row(it.mold_id)?.needs == it.needs
  }

  claim every mold_id: Text {
    if is_free_for(state, ladle_id, mold_id, now) {
      any it in result { it.mold_id == mold_id }
    }
  }

  var found = List<Candidate>()
  for row in state.molds.all_with_key(it => it.is_waiting, true) {
    invariant every mold_id: Text {
      if is_free_for(state, ladle_id, mold_id, now) {
        _rest.rows_left().has(mold_id) or any it in found { it.mold_id == mold_id }
      }
    }

    if state.is_taken_from(ladle_id, row.key(), now) { continue }
    found.push(Candidate { mold_id: row.key(), needs: row.value().needs })
  }

  found
}
