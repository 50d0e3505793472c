// Places an order for a tap, or cancels one.
import error
import ../furnace { NewOrder, Trial }
import ../order { Order, Terms, Turn }
import ../planner { Outset, Stop }
import ../state { State }
import ../units { Celsius }
import ./runs { candidates, is_free_for }

// Planning at every temperature can take seconds on a full floor, and other reports wait for a
// change. So this part of an order only reads, and the floor may be different by `order_tap`.
pub fn choose_tap(state: State, wanted: NewOrder, now: Moment) -> Trial {
  furnace.best_trial(wanted, candidates(state, none, now))
}

// Whether any mold that a temperature was chosen for is no longer ready.
pub fn has_lost_molds(state: State, chosen: Trial, now: Moment) -> Bool {
  chosen.run.any(stop => {
    state.molds.get(stop.mold_id)?.fate != :waiting or state.is_taken_from(none, stop.mold_id, now)
  })
}

// Whether a run is sound for this ladle and has only ready molds, with their true needs. It's as
// fair to thin castings as a ladle's own run.
spec fn is_fit_to_order(state: State, full: Outset, run: [Stop], now: Moment) -> Bool {
  planner.is_walkable(full.start, full.pace, run)
    and run.sum(stop => stop.needs.weight_kg.units) <= full.iron_kg.units
    and (every stop in run {
      is_free_for(state, none, stop.mold_id, now)
        and state.molds.row(stop.mold_id)?.needs == stop.needs
        and planner.suits(full.grade, full.cooling, stop.needs, stop.arrives_at)
        and planner.is_prompt(full, run, stop)
    })
    and every mold_id: Text {
      if state.molds.row(mold_id) is some(mold) and is_free_for(state, none, mold_id, now) {
        (any stop in run { stop.mold_id == mold_id })
          or planner.is_crowded_out(full, run, mold.needs)
      }
    }
}

// The run that a full ladle would now get at the chosen temperature. If there's none, another
// temperature may still have one. It's chosen on this same floor, so that it can't be spoiled too.
fn confirm_tap(state: State, wanted: NewOrder, celsius: Celsius, now: Moment) -> Trial {
  claim is_fit_to_order(state, wanted.full_ladle(result.temperature_c), result.run, now)

  ready = candidates(state, none, now)
  trial = furnace.trial_at(celsius, wanted, ready)
  if not trial.run.is_empty() { return trial }
  furnace.trial_at(choose_tap(state, wanted, now).temperature_c, wanted, ready)
}

spec fn has_open_order(state: State, crew_id: Str, now: Moment) -> Bool {
  any id: Text { state.is_open_order(id, crew_id, now) }
}

// Reserves the molds that suit the chosen temperature now, and returns the order as it's saved.
pub fn order_tap(
  edit state: State,
  id: Str,
  crew_id: Str,
  wanted: NewOrder,
  chosen: Trial,
  now: Moment,
) -> Order {
  require not state.orders.has(id)
  spec tap = confirm_tap(old state, wanted, chosen.temperature_c, now)
  spec best_now = choose_tap(old state, wanted, now)
  claim identical(state, State { ..old state, orders: state.orders })
  claim state.orders.differs_only_at((old state).orders, id)

  // However the floor has changed, there has to have been nothing to pour, either then or now.
  claim if has_open_order(old state, crew_id, now) {
    fails
  } else {
    succeeds or chosen.run.is_empty() or best_now.run.is_empty()
  }

  claim if succeeds { state.orders.row(id) == result }
  claim if succeeds { tap.temperature_c == chosen.temperature_c or tap == best_now }
  claim if succeeds {
    is_fit_to_order(old state, wanted.full_ladle(result.terms.temperature_c), tap.run, now)
      and result.is_open_at(now)
      and result.terms.crew_id == crew_id
      and result.terms.grade == wanted.grade
      and result.terms.temperature_c == tap.temperature_c
      and result.terms.weight_kg.units == tap.run.sum(stop => stop.needs.weight_kg.units)
      and result.terms.expires_at.seconds() == now.seconds() + wanted.hold_seconds
      and result.turns.size == tap.run.size
      and every i, stop in tap.run {
        result.turns[i].mold_id == stop.mold_id and result.turns[i].after_seconds == stop.arrives_at
      }
  }

  if state.open_order_of(crew_id, now) is not none {
    fail error.conflict("Claim or cancel your last order first.", code: "tap_open")
  }

  if chosen.run.is_empty() { fail nothing_to_pour() }
  Trial { temperature_c, run } = confirm_tap(state, wanted, chosen.temperature_c, now)
  if run.is_empty() { fail nothing_to_pour() }

  terms = Terms {
    crew_id,
    grade: wanted.grade,
    temperature_c,
    weight_kg: run.sum(stop => stop.needs.weight_kg),
    expires_at: Moment.from_seconds(now.seconds() + wanted.hold_seconds),
  }

  turns = run.map(stop => Turn { mold_id: stop.mold_id, after_seconds: stop.arrives_at })
  placed = Order { terms, turns: Frozen.of(turns), status: :open }
  state.orders.insert(id, placed)
  placed
}

fn nothing_to_pour() -> error.Error {
  error.conflict("No ready mold suits that tap.", code: "nothing_to_pour")
}

pub fn cancel_order(edit state: State, id: Str, now: Moment) {
  claim succeeds == ((old state).orders.row(id) is some(was) and was.is_open_at(now))
  claim if succeeds { state.orders.row(id)?.status == :cancelled }

  placed = error.found(state.orders.get(id))
  if placed.status_at(now) is not :open {
    fail error.conflict("That order has already ended.", code: "tap_ended")
  }

  state.orders.put(id, Order { ..placed, status: :cancelled })
}
