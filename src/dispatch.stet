// What happens on the floor, as changes to the State. These use no ports.
import error
import ./ladle { Ladle }
import ./mold { Casting, Fate, Mold }
import ./planner { Candidate }
import ./state { State }
import ./units { Second, Weight }

pub fn withdraw_mold(edit state: State, id: Str) {
  mold = error.found(state.molds.get(id))
  match mold.fate {
    :waiting => settle(edit state, id, mold, :withdrawn)
    :poured(_) => fail error.conflict("That mold has been poured.", code: "already_poured")
    :withdrawn => {}
  }
}

// Ends a mold's wait, and takes it out of any run that it's in.
fn settle(edit state: State, id: Str, mold: Mold, take fate: Fate) {
  if state.ladle_assigned(id) is some(ladle_id) {
    _ = state.ladles.update(ladle_id, assigned => assigned.skip(id))
  }

  state.molds.put(id, Mold { ..mold, fate })
}

// Gives a ladle a new run, and returns it as it's saved. Molds that it drops are free for others.
pub fn save_replanned(edit state: State, id: Str, take ladle: Ladle, now: Second) -> Ladle {
  ladle.replan(candidates(state, id), now)
  state.ladles.put(id, ladle)
  ladle
}

// `kg` is the mold's own weight if it's left out. `off_run` confirms that a mold was filled though
// it isn't in the run, as when it was dropped before the crew could report it.
pub data Pour { mold_id: Text, kg: Weight? = none, off_run: Bool = false }

// Turns each mold into a casting from this ladle, and plans the rest of the run from the last one.
pub fn record_pours(edit state: State, ladle_id: Str, pours: [Pour], now: Moment) -> Ladle {
  planned = error.found(state.ladles.get(ladle_id))
  var drawn = copy planned
  for pour in pours {
    mold = state.molds.get(pour.mold_id)
      else fail error.conflict("There's no such mold.", code: "unknown_mold")
    casting = cast(ladle_id, planned, mold, pour, now)
    drawn.pour(casting.poured_kg, mold.needs.position)
    settle(edit state, pour.mold_id, mold, :poured(casting))
  }

  save_replanned(edit state, ladle_id, drawn, now.seconds())
}

fn cast(ladle_id: Str, ladle: Ladle, mold: Mold, pour: Pour, now: Moment) -> Casting {
  claim if succeeds { result.ladle_id == ladle_id }
  claim if succeeds {
    mold.fate is :waiting and mold.needs.grade == ladle.tap.grade
  }

  needs = mold.needs
  stop = ladle.run.first_where(it => it.mold_id == pour.mold_id)
  if mold.fate is not :waiting {
    fail error.conflict("That mold has been poured or withdrawn.", code: "not_waiting")
  }

  if needs.grade != ladle.tap.grade {
    fail error.conflict("That mold is for another grade.", code: "wrong_grade")
  }

  if stop is none and not pour.off_run {
    fail error.conflict("That mold isn't in this ladle's run.", code: "not_in_run")
  }

  window = ladle.cooling.window(needs.min_c, needs.max_c)
  Casting {
    ladle_id,
    poured_kg: pour.kg else needs.weight_kg,
    reported_at: now,
    planned_c: stop.map(it => ladle.cooling.predicted(it.arrives_at)),
    in_window: window.opens <= now.seconds() <= window.closes + needs.pour_seconds,
  }
}

// The molds that a ladle may be given, oldest first: those that wait, and aren't in another's run.
fn candidates(state: State, ladle_id: Str) -> List<Candidate> {
  var found = List<Candidate>()
  for row in state.molds.all_with_key(it => it.is_waiting, true) {
    if state.ladle_assigned(row.key()) is some(holder) and holder != ladle_id { continue }
    found.push(Candidate { mold_id: row.key(), needs: row.value().needs })
  }

  found
}
