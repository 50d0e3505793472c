// What happens on the floor, as changes to the State. These use no ports.
import error
import json { Json }
import ./access { Role }
import ./cooling { Cooling, CoolingRate }
import ./furnace { NewOrder, Trial }
import ./ladle { Label, Ladle, Tap }
import ./mold { Casting, Fate, Mold, Needs }
import ./order { Order, Terms, Turn }
import ./planner { Candidate, Outset, Spot, Stop }
import ./state { State }
import ./units { Amount, Celsius, Grade, Position, Weight }
import ./walking { Pace }

// ## Molds

pub fn withdraw_mold(edit state: State, id: Str, now: Moment) {
  mold = error.found(state.molds.get(id))
  match mold.fate {
    :waiting => settle(edit state, id, mold, :withdrawn, now)
    :poured(_) => fail error.conflict("That mold has been poured.", code: "already_poured")
    :withdrawn => {}
  }
}

// Whether a ladle was open and still is, and nothing has been booked to it.
spec fn has_same_books(state: State, was: State, id: Str) -> Bool {
  before = was.ladles.row(id) else return false
  after = state.ladles.row(id) else return false
  before.closed_at is none and after.closed_at is none and after.has_booked(before, 0, 0, 0)
}

// Whether the only orders to have changed are still open, on the same terms.
spec fn has_same_orders(state: State, was: State, now: Moment) -> Bool {
  state.orders.has_same_origin(was.orders) and every id: Text {
    state.orders.row(id) == was.orders.row(id)
      or (was.orders.row(id) is some(before)
        and state.orders.row(id) is some(after)
        and before.is_open_at(now)
        and after.is_open_at(now)
        and after.terms == before.terms)
  }
}

// Ends a mold's wait, and takes it out of any run or open order that it's in.
fn settle(edit state: State, id: Str, mold: Mold, take fate: Fate, now: Moment) {
  claim state.molds.differs_only_at((old state).molds, id)
  claim state.molds.row(id) == Mold { ..mold, fate }
  claim state.ladles.has_same_origin((old state).ladles)
  claim has_same_orders(state, old state, now)
  claim every ladle_id: Text {
    identical(state.ladles.row(ladle_id), (old state).ladles.row(ladle_id))
      or has_same_books(state, old state, ladle_id)
  }

  // Every other mold stays in the run or the order that it's in.
  claim every ladle_id: Text {
    every other: Text {
      if other != id and (old state).is_held_by(ladle_id, other) {
        state.is_held_by(ladle_id, other)
      }
    }
  }

  claim every order_id: Text {
    every other: Text {
      if other != id and (old state).is_reserved_by(order_id, other, now) {
        state.is_reserved_by(order_id, other, now)
      }
    }
  }

  if state.ladle_assigned(id) is some(ladle_id) {
    _ = state.ladles.update(ladle_id, assigned => assigned.skip(id))
  }

  if state.order_reserving(id, now) is some(order_id) {
    _ = state.orders.update(order_id, placed => placed.skip(id))
  }

  state.molds.put(id, Mold { ..mold, fate })
}

// ## Orders

// Planning at every temperature can take seconds on a full floor, and other reports wait for a
// change. So this part of an order only reads, and the floor may be different by `order_tap`.
pub fn choose_tap(state: State, wanted: NewOrder, now: Moment) -> Trial {
  furnace.best_trial(wanted, candidates(state, none, now))
}

// Whether any mold that a temperature was chosen for is no longer ready.
pub fn has_lost_molds(state: State, chosen: Trial, now: Moment) -> Bool {
  chosen.run.any(stop => {
    state.molds.get(stop.mold_id)?.fate != :waiting or state.is_taken_from(none, stop.mold_id, now)
  })
}

// Whether a run is sound for this ladle and has only ready molds, with their true needs. It's as
// fair to thin castings as a ladle's own run.
spec fn is_fit_to_order(state: State, full: Outset, run: [Stop], now: Moment) -> Bool {
  planner.is_walkable(full.start, full.pace, run)
    and run.sum(stop => stop.needs.weight_kg.units) <= full.iron_kg.units
    and (every stop in run {
      is_free_for(state, none, stop.mold_id, now)
        and state.molds.row(stop.mold_id)?.needs == stop.needs
        and planner.suits(full.grade, full.cooling, stop.needs, stop.arrives_at)
        and planner.is_prompt(full, run, stop)
    })
    and every mold_id: Text {
      if state.molds.row(mold_id) is some(mold) and is_free_for(state, none, mold_id, now) {
        (any stop in run { stop.mold_id == mold_id })
          or planner.is_crowded_out(full, run, mold.needs)
      }
    }
}

// The run that a full ladle would now get at the chosen temperature. If there's none, another
// temperature may still have one. It's chosen on this same floor, so that it can't be spoiled too.
fn confirm_tap(state: State, wanted: NewOrder, celsius: Celsius, now: Moment) -> Trial {
  claim is_fit_to_order(state, wanted.full_ladle(result.temperature_c), result.run, now)

  ready = candidates(state, none, now)
  trial = furnace.trial_at(celsius, wanted, ready)
  if not trial.run.is_empty() { return trial }
  furnace.trial_at(choose_tap(state, wanted, now).temperature_c, wanted, ready)
}

spec fn has_open_order(state: State, crew_id: Str, now: Moment) -> Bool {
  any id: Text { state.is_open_order(id, crew_id, now) }
}

// Reserves the molds that suit the chosen temperature now, and returns the order as it's saved.
pub fn order_tap(
  edit state: State,
  id: Str,
  crew_id: Str,
  wanted: NewOrder,
  chosen: Trial,
  now: Moment,
) -> Order {
  require not state.orders.has(id)
  spec tap = confirm_tap(old state, wanted, chosen.temperature_c, now)
  spec best_now = choose_tap(old state, wanted, now)
  claim identical(state, State { ..old state, orders: state.orders })
  claim state.orders.differs_only_at((old state).orders, id)

  // However the floor has changed, there has to have been nothing to pour, either then or now.
  claim if has_open_order(old state, crew_id, now) {
    fails
  } else {
    succeeds or chosen.run.is_empty() or best_now.run.is_empty()
  }

  claim if succeeds { state.orders.row(id) == result }
  claim if succeeds { tap.temperature_c == chosen.temperature_c or tap == best_now }
  claim if succeeds {
    is_fit_to_order(old state, wanted.full_ladle(result.terms.temperature_c), tap.run, now)
      and result.is_open_at(now)
      and result.terms.crew_id == crew_id
      and result.terms.grade == wanted.grade
      and result.terms.temperature_c == tap.temperature_c
      and result.terms.weight_kg.units == tap.run.sum(stop => stop.needs.weight_kg.units)
      and result.terms.expires_at.seconds() == now.seconds() + wanted.hold_seconds
      and result.turns.size == tap.run.size
      and every i, stop in tap.run {
        result.turns[i].mold_id == stop.mold_id and result.turns[i].after_seconds == stop.arrives_at
      }
  }

  if state.open_order_of(crew_id, now) is not none {
    fail error.conflict("Claim or cancel your last order first.", code: "tap_open")
  }

  if chosen.run.is_empty() { fail nothing_to_pour() }
  Trial { temperature_c, run } = confirm_tap(state, wanted, chosen.temperature_c, now)
  if run.is_empty() { fail nothing_to_pour() }

  terms = Terms {
    crew_id,
    grade: wanted.grade,
    temperature_c,
    weight_kg: run.sum(stop => stop.needs.weight_kg),
    expires_at: Moment.from_seconds(now.seconds() + wanted.hold_seconds),
  }

  turns = run.map(stop => Turn { mold_id: stop.mold_id, after_seconds: stop.arrives_at })
  placed = Order { terms, turns: Frozen.of(turns), status: :open }
  state.orders.insert(id, placed)
  placed
}

fn nothing_to_pour() -> error.Error {
  error.conflict("No ready mold suits that tap.", code: "nothing_to_pour")
}

pub fn cancel_order(edit state: State, id: Str, now: Moment) {
  claim succeeds == ((old state).orders.row(id) is some(was) and was.is_open_at(now))
  claim if succeeds { state.orders.row(id)?.status == :cancelled }

  placed = error.found(state.orders.get(id))
  if placed.status_at(now) is not :open {
    fail error.conflict("That order has already ended.", code: "tap_ended")
  }

  state.orders.put(id, Order { ..placed, status: :cancelled })
}

// ## A crew's reports
// Each of these returns the ladle as it's saved. A Ladle's own claims start from what's stored in
// it, and the claims here tie that to what the crew reported.

// The time of a report, which is told in two ways. After the clock is set back by up to a minute,
// the store's time stands still until the clock catches up. Orders and records go by that, as the
// store's rules do. But the iron goes on cooling, so all that's predicted goes by the clock.
pub data Now { stored: Moment, clock: Moment }

spec fn has_open(state: State, id: Str) -> Bool {
  state.ladles.row(id) is some(ladle) and ladle.closed_at is none
}

pub data NewLadle is Json {
  grade: Grade,
  weight_kg: Weight,
  temperature_c: Celsius,
  position: Position,
  label: Label? = none,
  cooling_c_per_min: CoolingRate = cooling.usual_rate,
  walk_m_per_min: Pace = walking.usual_pace,
}

pub fn claim_work(edit state: State, id: Str, crew_id: Str, new: NewLadle, now: Now) -> Ladle {
  require not state.ladles.has(id)
  claim fails == ((old state).ladles.count_by(it => it.open_crew, crew_id) > 0)
  claim if succeeds {
    state.ladles.row(id) == result and has_fair_run(state, id, now.stored)
  }

  claim if succeeds {
    result.tap.crew_id == crew_id
      and result.tap.claimed_at == now.clock
      and result.tap.grade == new.grade
      and result.tap.pace == new.walk_m_per_min
      and result.tap.weight_kg == new.weight_kg
      and result.weight_kg() == new.weight_kg
      and result.remaining_kg == new.weight_kg
      and result.cooling.is_reading(new.temperature_c, new.cooling_c_per_min, now.clock)
      and result.start == Spot { position: new.position, free_at: now.clock.seconds() }
      and result.closed_at is none
      and every mold_id: Text { result.has_held(mold_id) == result.holds(mold_id) }
  }

  // An accepted claim ends its own account's open order, and no other.
  claim every order_id: Text {
    if succeeds and (old state).is_open_order(order_id, crew_id, now.stored) {
      state.orders.row(order_id)?.status is some(:claimed(ladle_id)) and ladle_id == id
    } else {
      state.orders.row(order_id) == (old state).orders.row(order_id)
    }
  }

  // However slow a crew says that it is, it's never sent where it can't get in time.
  claim if succeeds {
    planner.is_walkable(
      Spot { position: new.position, free_at: now.clock.seconds() },
      new.walk_m_per_min,
      result.run,
    )
  }

  if state.ladles.count_by(it => it.open_crew, crew_id) > 0 {
    fail error.conflict("Close your last ladle first.", code: "ladle_open")
  }

  // Ending the order first makes its molds ready, so that they're planned like any others.
  if state.open_order_of(crew_id, now.stored) is some(order_id) {
    _ = state.orders.update(order_id, placed => { placed.status = :claimed(id) })
  }

  tap = Tap {
    crew_id,
    claimed_at: now.clock,
    label: new.label,
    grade: new.grade,
    weight_kg: new.weight_kg,
    pace: new.walk_m_per_min,
  }

  second = now.clock.seconds()
  reading = Cooling { read_c: new.temperature_c, read_at: second, rate: new.cooling_c_per_min }
  full = Ladle(tap, reading, Spot { position: new.position, free_at: second })
  save_replanned(edit state, id, full, now)
}

// What's left out stays as it was.
pub data Reading is Json {
  temperature_c: Celsius,
  position: Position? = none,
  cooling_c_per_min: CoolingRate? = none,
}

pub fn record_reading(edit state: State, id: Str, reading: Reading, now: Now) -> Ladle {
  claim succeeds == has_open(old state, id)
  claim if succeeds {
    state.ladles.row(id) == result and has_fair_run(state, id, now.stored)
  }

  claim if succeeds and (old state).ladles.row(id) is some(was) {
    rate = reading.cooling_c_per_min else was.cooling.rate
    result.cooling.is_reading(reading.temperature_c, rate, now.clock)
      and result.start.position == (reading.position else was.start.position)
      and result.start.free_at == now.clock.seconds()
      and result.has_booked(was, poured: 0, spilled: 0, returned: 0)
      and result.closed_at is none
      and result.remembers(was)
  }

  var ladle = find_open(state, id)
  rate = reading.cooling_c_per_min else ladle.cooling.rate
  ladle.take_reading(
    Cooling { read_c: reading.temperature_c, read_at: now.clock.seconds(), rate },
    reading.position else ladle.start.position,
  )
  save_replanned(edit state, id, ladle, now)
}

// For a crew that's been held up or has moved, or has iron to spare and hopes for new molds.
pub fn replan(edit state: State, id: Str, position: Position?, now: Now) -> Ladle {
  claim succeeds == has_open(old state, id)
  claim if succeeds {
    state.ladles.row(id) == result and has_fair_run(state, id, now.stored)
  }

  claim if succeeds and (old state).ladles.row(id) is some(was) {
    result.resumes(was, position else was.start.position, now.clock)
      and result.has_booked(was, poured: 0, spilled: 0, returned: 0)
  }

  // A crew that gives its position is never sent where it can't get in time.
  claim if succeeds and position is some(here) {
    planner.is_walkable(
      Spot { position: here, free_at: now.clock.seconds() },
      result.tap.pace,
      result.run,
    )
  }

  var ladle = find_open(state, id)
  if position is some(here) { ladle.move_to(here) }
  save_replanned(edit state, id, ladle, now)
}

pub fn record_spill(edit state: State, id: Str, kg: Weight, now: Now) -> Ladle {
  claim if succeeds { has_open(old state, id) }
  claim if succeeds {
    state.ladles.row(id) == result and has_fair_run(state, id, now.stored)
  }

  claim if (old state).ladles.row(id) is some(was) and was.closed_at is none {
    succeeds == (kg <= was.remaining_kg)
  }

  claim if succeeds and (old state).ladles.row(id) is some(was) {
    result.resumes(was, was.start.position, now.clock)
      and result.has_booked(was, poured: 0, spilled: kg.units, returned: 0)
  }

  var ladle = find_open(state, id)
  ladle.spill(kg)
  save_replanned(edit state, id, ladle, now)
}

// The iron that's taken by the stops that begin no later than `at`.
spec fn units_by(run: [Stop], at: Int) -> Int {
  run.sum(it => if it.arrives_at <= at { it.needs.weight_kg.units } else { 0 })
}

// Unlike a report, this doesn't plan a new run. Any molds that it drops are free for others.
pub fn correct_weight(edit state: State, id: Str, kg: Weight, now: Now) -> Ladle {
  claim if succeeds { has_open(old state, id) and state.ladles.row(id) == result }
  claim if (old state).ladles.row(id) is some(was) and was.closed_at is none {
    succeeds == (kg >= was.poured_kg + was.spilled_kg + was.returned_kg)
  }

  claim if succeeds and (old state).ladles.row(id) is some(was) {
    result.is_corrected_from(was, kg, now.clock.seconds())
  }

  // No mold, casting, order or other ladle changes.
  claim identical(state, State { ..old state, ladles: state.ladles })
  claim state.ladles.differs_only_at((old state).ladles, id)

  // A crew that has the iron for its run is never disturbed.
  claim if succeeds and (old state).ladles.row(id) is some(was) {
    result.run == was.run or was.run.sum(it => it.needs.weight_kg.units) > result.remaining_kg.units
  }

  // A mold that the crew may have filled is only freed if the iron ran out before it was full.
  claim if succeeds and (old state).ladles.row(id) is some(was) {
    every stop in was.run {
      if stop.arrives_at <= now.clock.seconds() and not result.run.has(stop) {
        units_by(result.run, stop.arrives_at) + stop.needs.weight_kg.units
          > result.remaining_kg.units
      }
    }
  }

  var ladle = find_open(state, id)
  ladle.correct_weight(kg, now.clock.seconds())
  state.ladles.put(id, ladle)
  ladle
}

pub data Closing is Json { returned_kg: Amount, spilled_kg: Amount = 0 }

pub fn close(edit state: State, id: Str, closing: Closing, now: Moment) -> Ladle {
  claim if succeeds { has_open(old state, id) and state.ladles.row(id) == result }
  claim if (old state).ladles.row(id) is some(was) and was.closed_at is none {
    succeeds == (closing.returned_kg + closing.spilled_kg == was.remaining_kg)
  }

  claim if succeeds and (old state).ladles.row(id) is some(was) {
    result.has_booked(was, poured: 0, closing.spilled_kg.units, closing.returned_kg.units)
      and result.cooling == was.cooling
      and result.start == was.start
      and result.closed_at == now
      and result.run.is_empty()
  }

  var ladle = find_open(state, id)
  ladle.close(closing.returned_kg, closing.spilled_kg, now)
  state.ladles.put(id, ladle)
  ladle
}

// `kg` is the mold's own weight if it's left out. `off_run` confirms that a mold was filled though
// it isn't in the run, as when it was dropped before the crew could report it.
pub data Pour { mold_id: Text, kg: Weight? = none, off_run: Bool = false, began_at: Moment? = none }

// Whether a pour gives no time, or one from the second of the claim or of the latest reading to
// that of the report.
spec fn has_possible_time(pour: Pour, ladle: Ladle, now: Now) -> Bool {
  began = pour.began_at else return true
  (began.seconds() >= ladle.tap.claimed_at.seconds() or began.seconds() >= ladle.cooling.read_at)
    and began.seconds() <= max(now.clock.seconds(), ladle.start.free_at)
}

// Whether the iron was within a mold's range as its pour began. If the crew didn't say when that
// was, it could have been up to a pour's length before the report.
spec fn was_in_window(pour: Pour, needs: Needs, ladle: Ladle, now: Now) -> Bool {
  if pour.began_at is some(began) {
    return ladle.cooling.is_between(needs.min_c, needs.max_c, began.seconds())
  }

  at = max(now.clock.seconds(), ladle.start.free_at)
  was_too_hot = ladle.cooling.is_above(needs.max_c, at)
  was_too_cold = ladle.cooling.is_below(needs.min_c, at - needs.pour_seconds)
  not (was_too_hot or was_too_cold)
}

// Whether a casting is a true record of a pour from this ladle.
spec fn is_record_of(casting: Casting, pour: Pour, needs: Needs, ladle: Ladle, now: Now) -> Bool {
  needs.grade == ladle.tap.grade
    and casting.poured_kg == (pour.kg else needs.weight_kg)
    and casting.reported_at == now.stored
    and casting.began_at?.seconds() == pour.began_at?.seconds()
    and has_possible_time(pour, ladle, now)
    and casting.in_window == was_in_window(pour, needs, ladle, now)
}

spec fn is_booked(state: State, pour: Pour, ladle_id: Str, ladle: Ladle, now: Now) -> Bool {
  state.molds.row(pour.mold_id) is some(mold)
    and mold.fate is :poured(casting)
    and casting.ladle_id == ladle_id
    and is_record_of(casting, pour, mold.needs, ladle, now)
}

// Where the crew is once these pours are booked. One that someone else reports from outside its run
// says nothing about that.
spec fn position_after(state: State, ladle: Ladle, pours: [Pour], user_id: Str) -> Position {
  last = pours.last_where(pour => user_id == ladle.tap.crew_id or ladle.holds(pour.mold_id))
    else return ladle.start.position
  state.molds.row(last.mold_id)?.needs.position else ladle.start.position
}

// Whether the only molds to have changed are waiting ones whose fate is now settled, and any other
// ladle has only had its run changed.
spec fn has_only_settled(state: State, was: State, ladle_id: Str) -> Bool {
  state.molds.has_same_origin(was.molds)
    and state.ladles.has_same_origin(was.ladles)
    and (every id: Text {
      state.molds.row(id) == was.molds.row(id)
        or (was.molds.row(id) is some(mold)
          and mold.fate is :waiting
          and state.molds.row(id) is some(now)
          and now == Mold { ..mold, fate: now.fate })
    })
    and every id: Text {
      id == ladle_id
        or identical(state.ladles.row(id), was.ladles.row(id))
        or has_same_books(state, was, id)
    }
}

// Whether the castings that name this ladle have grown by `units` of a Kg, and no others have.
spec fn has_cast(state: State, was: State, ladle_id: Str, units: Int) -> Bool {
  every id: Text {
    state.molds.sum_change(was.molds, mold => units_from(mold, id))
      == if id == ladle_id { units } else { 0 }
  }
}

spec fn units_from(mold: Mold, ladle_id: Str) -> Int {
  if mold.fate is :poured(it) and it.ladle_id == ladle_id { it.poured_kg.units } else { 0 }
}

// Turns each mold into a casting from this ladle, and plans the rest of the run from the last one
// that moves the crew. `user_id` and `role` are those of whoever sent the report.
pub fn record_pours(
  edit state: State,
  ladle_id: Str,
  pours: [Pour],
  user_id: Str,
  role: Role,
  now: Now,
) -> Ladle {
  claim if succeeds { has_open(old state, ladle_id) }
  claim if succeeds {
    state.ladles.row(ladle_id) == result and has_fair_run(state, ladle_id, now.stored)
  }

  claim if succeeds and (old state).ladles.row(ladle_id) is some(was) {
    every pour in pours { is_booked(state, pour, ladle_id, was, now) }
  }

  claim if succeeds and (old state).ladles.row(ladle_id) is some(was) {
    result.resumes(was, position_after(state, was, pours, user_id), now.clock)
      and result.poured_kg >= was.poured_kg
      and result.has_booked(was, result.poured_kg.units - was.poured_kg.units, 0, 0)
      and has_cast(state, old state, ladle_id, result.poured_kg.units - was.poured_kg.units)
      and has_only_settled(state, old state, ladle_id)
      and has_same_orders(state, old state, now.stored)
  }

  // A crew never takes a mold from another ladle's run or from an order, unless its own has held
  // it.
  claim if succeeds and role is not :supervisor and (old state).ladles.row(ladle_id) is some(was) {
    every pour in pours {
      was.has_held(pour.mold_id) or is_free_for(old state, ladle_id, pour.mold_id, now.stored)
    }
  }

  // No other mold becomes a casting.
  claim every id: Text {
    state.molds.row(id) == (old state).molds.row(id) or any pour in pours { pour.mold_id == id }
  }

  planned = find_open(state, ladle_id)
  var drawn = copy planned
  for done, pour in pours {
    invariant every earlier in pours[..done] { is_booked(state, earlier, ladle_id, planned, now) }
    invariant drawn.start.position == position_after(state, planned, pours[..done], user_id)
    invariant drawn.remembers(planned) and every id: Text {
      if drawn.holds(id) { planned.holds(id) }
    }

    invariant every id: Text {
      if is_free_for(state, ladle_id, id, now.stored) {
        is_free_for(old state, ladle_id, id, now.stored)
      }
    }

    invariant role is :supervisor or every earlier in pours[..done] {
      planned.has_held(earlier.mold_id)
        or is_free_for(old state, ladle_id, earlier.mold_id, now.stored)
    }

    invariant has_only_settled(state, old state, ladle_id)
    invariant has_same_orders(state, old state, now.stored)
    invariant has_cast(state, old state, ladle_id, drawn.poured_kg.units - planned.poured_kg.units)

    mold = state.molds.get(pour.mold_id)
      else fail error.conflict("There's no such mold.", code: "unknown_mold")
    holder = other_holder(state, ladle_id, pour.mold_id, now.stored)
    casting = cast(ladle_id, planned, mold, pour, holder, role, now)
    is_there = moves_crew(pour, planned, user_id)
    drawn.pour(casting.poured_kg, if is_there { mold.needs.position } else { drawn.start.position })
    settle(edit state, pour.mold_id, mold, :poured(casting), now.stored)
  }

  save_replanned(edit state, ladle_id, drawn, now)
}

// A supervisor who books a mold from outside a crew's run is catching up on an earlier pour, and
// the crew may be anywhere by now.
fn moves_crew(pour: Pour, ladle: Ladle, user_id: Str) -> Bool {
  user_id == ladle.tap.crew_id or ladle.run.any(stop => stop.mold_id == pour.mold_id)
}

type Holder = tap_order | another_ladle

// What keeps a mold from this ladle, if anything does.
fn other_holder(state: State, ladle_id: Str, mold_id: Str, now: Moment) -> Holder? {
  if not state.is_taken_from(ladle_id, mold_id, now) { return none }
  if state.order_reserving(mold_id, now) is none { :another_ladle } else { :tap_order }
}

fn refusal_for(holder: Holder) -> error.Error {
  match holder {
    :tap_order => error.conflict(
      "A tap order has reserved that mold. If you did fill it, ask a supervisor to book it.",
      code: "in_another_run",
    )
    :another_ladle => error.conflict(
      "That mold is in another ladle's run. If you did fill it, ask a supervisor to book it.",
      code: "in_another_run",
    )
  }
}

fn cast(
  ladle_id: Str,
  ladle: Ladle,
  mold: Mold,
  pour: Pour,
  holder: Holder?,
  role: Role,
  now: Now,
) -> Casting {
  claim succeeds
    == (mold.fate is :waiting
      and mold.needs.grade == ladle.tap.grade
      and (pour.off_run or any it in ladle.run { it.mold_id == pour.mold_id })
      and (holder is none or ladle.has_held(pour.mold_id) or role is :supervisor)
      and has_possible_time(pour, ladle, now))
  claim if succeeds {
    result.ladle_id == ladle_id and is_record_of(result, pour, mold.needs, ladle, now)
  }

  needs = mold.needs
  stop = ladle.run.first_where(it => it.mold_id == pour.mold_id)
  if mold.fate is not :waiting {
    fail error.conflict("That mold has been poured or withdrawn.", code: "not_waiting")
  }

  if needs.grade != ladle.tap.grade {
    fail error.conflict("That mold is for another grade.", code: "wrong_grade")
  }

  if stop is none and not pour.off_run {
    fail error.conflict("That mold isn't in this ladle's run.", code: "not_in_run")
  }

  if holder is some(other)
      and not ladle.has_held(pour.mold_id)
      and not access.may(role, :book_others_mold) {
    fail refusal_for(other)
  }

  at = ladle.time_at(now.clock.seconds())
  began = pour.began_at?.seconds()
  if began is some(second) and not (ladle.earliest_pour() <= second <= at) {
    fail error.conflict(
      "A pour can't have begun before its ladle's claim, or after its report.",
      code: "bad_time",
    )
  }

  window = ladle.cooling.window(needs.min_c, needs.max_c)
  Casting {
    ladle_id,
    poured_kg: pour.kg else needs.weight_kg,
    reported_at: now.stored,
    planned_c: stop.map(it => ladle.cooling.predicted(it.arrives_at)),
    in_window: match began {
      some(second) => window.opens <= second <= window.closes
      none => window.opens <= at <= window.closes + needs.pour_seconds
    },
    began_at: began.map(second => Moment.from_seconds(second)),
  }
}

fn find_open(state: State, id: Str) -> Ladle {
  ladle = error.found(state.ladles.get(id))
  if not ladle.is_open() {
    fail error.conflict("That ladle is closed.", code: "ladle_closed")
  }

  ladle
}

// ## Planning

// Whether a mold waits, isn't reserved, and no ladle holds it other than this one.
spec fn is_free_for(state: State, ladle_id: Str?, mold_id: Str, now: Moment) -> Bool {
  state.molds.row(mold_id)?.fate == :waiting
    and (every other: Text { ladle_id == other or not state.is_held_by(other, mold_id) })
    and every order_id: Text { not state.is_reserved_by(order_id, mold_id, now) }
}

// Whether a ladle's run has only free molds, with their true needs. None of them starts late for an
// easier one's sake, and any other free mold is only left out for ones at least as demanding.
spec fn has_fair_run(state: State, id: Str, now: Moment) -> Bool {
  ladle = state.ladles.row(id) else return false
  (every stop in ladle.run {
    is_free_for(state, id, stop.mold_id, now)
      and state.molds.row(stop.mold_id)?.needs == stop.needs
      and planner.is_prompt(ladle.outset(), ladle.run, stop)
  })
    and every mold_id: Text {
      if state.molds.row(mold_id) is some(mold) and is_free_for(state, id, mold_id, now) {
        ladle.holds(mold_id) or planner.is_crowded_out(ladle.outset(), ladle.run, mold.needs)
      }
    }
}

// Gives a ladle a new run, and returns it as it's saved. Molds that it drops are free for others.
fn save_replanned(edit state: State, id: Str, take ladle: Ladle, now: Now) -> Ladle {
  claim has_fair_run(state, id, now.stored)

  ladle.replan(candidates(state, id, now.stored), now.clock.seconds())
  state.ladles.put(id, ladle)
  ladle
}

// The molds that a ladle may be given, oldest first: those that wait, and aren't reserved or in
// another's run. An order has no ladle yet.
fn candidates(state: State, ladle_id: Str?, now: Moment) -> List<Candidate> {
  claim every it in result {
    is_free_for(state, ladle_id, it.mold_id, now) and state.molds.row(it.mold_id)?.needs == it.needs
  }

  claim every mold_id: Text {
    if is_free_for(state, ladle_id, mold_id, now) {
      any it in result { it.mold_id == mold_id }
    }
  }

  var found = List<Candidate>()
  for row in state.molds.all_with_key(it => it.is_waiting, true) {
    invariant every mold_id: Text {
      if is_free_for(state, ladle_id, mold_id, now) {
        _rest.rows_left().has(mold_id) or any it in found { it.mold_id == mold_id }
      }
    }

    if state.is_taken_from(ladle_id, row.key(), now) { continue }
    found.push(Candidate { mold_id: row.key(), needs: row.value().needs })
  }

  found
}
