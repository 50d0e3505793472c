// Places an order for a tap, or cancels one.
//
// Searching every temperature can take seconds on a full floor, and other reports wait for a
// change. So an order is placed in three steps:
// 1. Choose a temperature, in a read. Other reports go on meanwhile, and may change the floor.
// 2. Begin a change. If a mold that the temperature was chosen for has gone, give the change up and
//    go back to step 1, so that orders which want the same molds each get the best of what's left.
//    That only happens within `time_to_choose`, so a busy floor can't keep an order unanswered.
// 3. In the same change, plan the run at that temperature on the floor as it now is, and reserve
//    its molds. If that run is empty, search again right there, where nothing can spoil the choice.
//    This is the only search that holds up other reports.
import error
import server/http { Request, Response, SignedIn }
import ../furnace { NewOrder, Trial }
import ../order { Order, Terms, Turn }
import ../planner { Outset, Stop }
import ../state { database, State }
import ../units { Celsius }
import ./runs { candidates, is_free_for }

// ## Placing

const time_to_choose = 2s

// `reply` is given the new order and its id, inside the change that saves it.
pub fn place(
  caller: SignedIn<Text>,
  request: Request,
  wanted: NewOrder,
  reply: pure fn(State, Str, Order, Moment) -> Response,
) -> Response {
  began = Clock.monotonic()
  loop {
    now = Clock.now()
    chosen = database.read(request, state => choose_temperature(state, wanted, now))
    may_choose_again = Clock.monotonic() - began < time_to_choose
    return database.write(request, caller, (state, tx) => {
      if may_choose_again and has_lost_molds(state, chosen, tx.now) {
        // The store only allows a request another write if this one is rolled back and fails.
        tx.rollback()
        fail error.conflict(code: "back_to_step_1")
      }

      id = tx.new_id()
      placed = save_order(edit state, id, tx.user_id, wanted, chosen, tx.now)
      reply(state, id, placed, tx.now)
    }) catch error.Error { code: "back_to_step_1", .. } {
      continue
    }
  }
}

// Step 1.
internal fn choose_temperature(state: State, wanted: NewOrder, now: Moment) -> Trial {
  furnace.best_trial(wanted, candidates(state, none, now))
}

// Step 2. Whether any mold that a temperature was chosen for is no longer ready.
internal fn has_lost_molds(state: State, chosen: Trial, now: Moment) -> Bool {
  chosen.run.any(stop => {
    state.molds.get(stop.mold_id)?.fate != :waiting or state.is_taken_from(none, stop.mold_id, now)
  })
}

// Step 3. Returns the order as it's saved.
internal fn save_order(
  edit state: State,
  id: Str,
  crew_id: Str,
  wanted: NewOrder,
  chosen: Trial,
  now: Moment,
) -> Order {
  require not state.orders.has(id)
  spec trial = final_trial(old state, wanted, chosen.temperature_c, now)
  spec best_now = choose_temperature(old state, wanted, now)
  claim identical(state, State { ..old state, orders: state.orders })
  claim state.orders.differs_only_at((old state).orders, id)

  // However the floor has changed, there has to have been nothing to pour, either then or now.
  claim if has_open_order(old state, crew_id, now) {
    fails
  } else {
    succeeds or chosen.run.is_empty() or best_now.run.is_empty()
  }

  claim if succeeds { state.orders.row(id) == result }
  claim if succeeds {
    trial.temperature_c == chosen.temperature_c or trial == best_now
  }

  claim if succeeds {
    is_fit_to_order(old state, wanted.full_ladle(result.terms.temperature_c), trial.run, now)
      and result.is_open_at(now)
      and result.terms.crew_id == crew_id
      and result.terms.grade == wanted.grade
      and result.terms.temperature_c == trial.temperature_c
      and result.terms.weight_kg.units == trial.run.sum(stop => stop.needs.weight_kg.units)
      and result.terms.expires_at.seconds() == now.seconds() + wanted.hold_seconds
      and result.turns.size == trial.run.size
      and every i, stop in trial.run {
        result.turns[i].mold_id == stop.mold_id and result.turns[i].after_seconds == stop.arrives_at
      }
  }

  if state.open_order_of(crew_id, now) is not none {
    fail error.conflict("Claim or cancel your last order first.", code: "tap_open")
  }

  if chosen.run.is_empty() { fail nothing_to_pour() }
  Trial { temperature_c, run } = final_trial(state, wanted, chosen.temperature_c, now)
  if run.is_empty() { fail nothing_to_pour() }

  terms = Terms {
    crew_id,
    grade: wanted.grade,
    temperature_c,
    weight_kg: run.sum(stop => stop.needs.weight_kg),
    expires_at: Moment.from_seconds(now.seconds() + wanted.hold_seconds),
  }

  turns = run.map(stop => Turn { mold_id: stop.mold_id, after_seconds: stop.arrives_at })
  placed = Order { terms, turns: Frozen.of(turns), status: :open }
  state.orders.insert(id, placed)
  placed
}

// The run that a full ladle would now get at the chosen temperature, or else at the best one.
fn final_trial(state: State, wanted: NewOrder, celsius: Celsius, now: Moment) -> Trial {
  claim is_fit_to_order(state, wanted.full_ladle(result.temperature_c), result.run, now)

  ready = candidates(state, none, now)
  trial = furnace.trial_at(celsius, wanted, ready)
  if not trial.run.is_empty() { return trial }
  furnace.trial_at(choose_temperature(state, wanted, now).temperature_c, wanted, ready)
}

fn nothing_to_pour() -> error.Error {
  error.conflict("No ready mold suits that tap.", code: "nothing_to_pour")
}

// ## Cancelling

pub fn cancel_order(edit state: State, id: Str, now: Moment) {
  claim succeeds == ((old state).orders.row(id) is some(was) and was.is_open_at(now))
  claim if succeeds { state.orders.row(id)?.status == :cancelled }

  placed = error.found(state.orders.get(id))
  if placed.status_at(now) is not :open {
    fail error.conflict("That order has already ended.", code: "tap_ended")
  }

  state.orders.put(id, Order { ..placed, status: :cancelled })
}

// ## Definitions for the claims

spec fn has_open_order(state: State, crew_id: Str, now: Moment) -> Bool {
  any id: Text { state.is_open_order(id, crew_id, now) }
}

// Whether a run is sound for this ladle and has only ready molds, with their true needs. It's as
// fair to thin castings as a ladle's own run.
spec fn is_fit_to_order(state: State, full: Outset, run: [Stop], now: Moment) -> Bool {
  planner.is_walkable(full.start, full.pace, run)
    and run.sum(stop => stop.needs.weight_kg.units) <= full.iron_kg.units
    and (every stop in run {
      is_free_for(state, none, stop.mold_id, now)
        and state.molds.row(stop.mold_id)?.needs == stop.needs
        and planner.suits(full.grade, full.cooling, stop.needs, stop.arrives_at)
        and planner.is_prompt(full, run, stop)
    })
    and every mold_id: Text {
      if state.molds.row(mold_id) is some(mold) and is_free_for(state, none, mold_id, now) {
        (any stop in run { stop.mold_id == mold_id })
          or planner.is_crowded_out(full, run, mold.needs)
      }
    }
}
