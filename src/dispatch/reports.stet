// A crew's claim of a ladle, and all that it then reports except pours, which are in pouring.stet.
// Each returns the ladle as it's saved. A Ladle's own claims start from what's stored in it, and
// the claims here tie that to what the crew reported.
import error
import json { Json }
import ../cooling { Cooling, CoolingRate }
import ../ladle { Label, Ladle, Claim }
import ../planner { Spot, Stop }
import ../state { State }
import ../units { Amount, Celsius, Grade, Position, Weight }
import ../walking { Pace }
import ./report_time { ReportTime }
import ./runs { has_fair_run, save_replanned }

internal spec fn has_open(state: State, id: Str) -> Bool {
  state.ladles.row(id) is some(ladle) and ladle.closed_at is none
}

internal fn find_open(state: State, id: Str) -> Ladle {
  ladle = error.found(state.ladles.get(id))
  if not ladle.is_open() {
    fail error.conflict("That ladle is closed.", code: "ladle_closed")
  }

  ladle
}

// ## Claiming

pub data NewLadle is Json {
  grade: Grade,
  weight_kg: Weight,
  temperature_c: Celsius,
  position: Position,
  label: Label? = none,
  cooling_c_per_min: CoolingRate = cooling.usual_rate,
  walk_m_per_min: Pace = walking.usual_pace,
}

pub fn claim_work(
  edit state: State,
  id: Str,
  crew_id: Str,
  new: NewLadle,
  when: ReportTime,
) -> Ladle {
  require not state.ladles.has(id)
  claim fails == ((old state).ladles.count_by(it => it.open_crew, crew_id) > 0)
  claim if succeeds {
    state.ladles.row(id) == result and has_fair_run(state, id, when.stored)
  }

  claim if succeeds {
    result.claimed.crew_id == crew_id
      and result.claimed.claimed_at == when.clock
      and result.claimed.grade == new.grade
      and result.claimed.pace == new.walk_m_per_min
      and result.claimed.weight_kg == new.weight_kg
      and result.weight_kg() == new.weight_kg
      and result.remaining_kg == new.weight_kg
      and result.cooling.is_reading(new.temperature_c, new.cooling_c_per_min, when.clock)
      and result.start == Spot { position: new.position, free_at: when.clock.seconds() }
      and result.closed_at is none
      and every mold_id: Text { result.has_held(mold_id) == result.holds(mold_id) }
  }

  // An accepted claim ends its own account's open order, and no other.
  claim every order_id: Text {
    if succeeds and (old state).is_open_order(order_id, crew_id, when.stored) {
      state.orders.row(order_id)?.status is some(:claimed(ladle_id)) and ladle_id == id
    } else {
      state.orders.row(order_id) == (old state).orders.row(order_id)
    }
  }

  if state.ladles.count_by(it => it.open_crew, crew_id) > 0 {
    fail error.conflict("Close your last ladle first.", code: "ladle_open")
  }

  // Ending the order first makes its molds ready, so that they're planned like any others.
  if state.open_order_of(crew_id, when.stored) is some(order_id) {
    _ = state.orders.update(order_id, placed => { placed.status = :claimed(id) })
  }

  claimed = Claim {
    crew_id,
    claimed_at: when.clock,
    label: new.label,
    grade: new.grade,
    weight_kg: new.weight_kg,
    pace: new.walk_m_per_min,
  }

  second = when.clock.seconds()
  reading = Cooling { read_c: new.temperature_c, read_at: second, rate: new.cooling_c_per_min }
  full = Ladle(claimed, reading, Spot { position: new.position, free_at: second })
  save_replanned(edit state, id, full, when)
}

// ## Readings, replans and spills

// What's left out stays as it was.
pub data Reading is Json {
  temperature_c: Celsius,
  position: Position? = none,
  cooling_c_per_min: CoolingRate? = none,
}

pub fn record_reading(edit state: State, id: Str, reading: Reading, when: ReportTime) -> Ladle {
  claim succeeds == has_open(old state, id)
  claim if succeeds {
    state.ladles.row(id) == result and has_fair_run(state, id, when.stored)
  }

  claim if succeeds and (old state).ladles.row(id) is some(was) {
    rate = reading.cooling_c_per_min else was.cooling.rate
    result.cooling.is_reading(reading.temperature_c, rate, when.clock)
      and result.start.position == (reading.position else was.start.position)
      and result.start.free_at == when.clock.seconds()
      and result.has_booked(was, poured: 0, spilled: 0, returned: 0)
      and result.closed_at is none
      and result.remembers(was)
  }

  var ladle = find_open(state, id)
  rate = reading.cooling_c_per_min else ladle.cooling.rate
  ladle.take_reading(
    Cooling { read_c: reading.temperature_c, read_at: when.clock.seconds(), rate },
    reading.position else ladle.start.position,
  )
  save_replanned(edit state, id, ladle, when)
}

// For a crew that's been held up or has moved, or has iron to spare and hopes for new molds.
pub fn replan(edit state: State, id: Str, position: Position?, when: ReportTime) -> Ladle {
  claim succeeds == has_open(old state, id)
  claim if succeeds {
    state.ladles.row(id) == result and has_fair_run(state, id, when.stored)
  }

  claim if succeeds and (old state).ladles.row(id) is some(was) {
    result.resumes(was, position else was.start.position, when.clock)
      and result.has_booked(was, poured: 0, spilled: 0, returned: 0)
  }

  var ladle = find_open(state, id)
  if position is some(here) { ladle.move_to(here) }
  save_replanned(edit state, id, ladle, when)
}

pub fn record_spill(edit state: State, id: Str, kg: Weight, when: ReportTime) -> Ladle {
  claim if succeeds { has_open(old state, id) }
  claim if succeeds {
    state.ladles.row(id) == result and has_fair_run(state, id, when.stored)
  }

  claim if (old state).ladles.row(id) is some(was) and was.closed_at is none {
    succeeds == (kg <= was.remaining_kg)
  }

  claim if succeeds and (old state).ladles.row(id) is some(was) {
    result.resumes(was, was.start.position, when.clock)
      and result.has_booked(was, poured: 0, spilled: kg.units, returned: 0)
  }

  var ladle = find_open(state, id)
  ladle.spill(kg)
  save_replanned(edit state, id, ladle, when)
}

// ## Correcting the weight

// The iron that's taken by the stops that begin no later than `at`.
spec fn units_by(run: [Stop], at: Int) -> Int {
  run.sum(it => if it.arrives_at <= at { it.needs.weight_kg.units } else { 0 })
}

// Unlike a report, this doesn't plan a new run. Any molds that it drops are free for others.
pub fn correct_weight(edit state: State, id: Str, kg: Weight, when: ReportTime) -> Ladle {
  claim if succeeds { has_open(old state, id) and state.ladles.row(id) == result }
  claim if (old state).ladles.row(id) is some(was) and was.closed_at is none {
    succeeds == (kg >= was.poured_kg + was.spilled_kg + was.returned_kg)
  }

  claim if succeeds and (old state).ladles.row(id) is some(was) {
    result.is_corrected_from(was, kg, when.clock.seconds())
  }

  // No mold, casting, order or other ladle changes.
  claim identical(state, State { ..old state, ladles: state.ladles })
  claim state.ladles.differs_only_at((old state).ladles, id)

  // A crew that has the iron for its run is never disturbed.
  claim if succeeds and (old state).ladles.row(id) is some(was) {
    result.run == was.run or was.run.sum(it => it.needs.weight_kg.units) > result.remaining_kg.units
  }

  // A mold that the crew may have filled is only freed if the iron ran out before it was full.
  claim if succeeds and (old state).ladles.row(id) is some(was) {
    every stop in was.run {
      if stop.arrives_at <= when.clock.seconds() and not result.run.has(stop) {
        units_by(result.run, stop.arrives_at) + stop.needs.weight_kg.units
          > result.remaining_kg.units
      }
    }
  }

  var ladle = find_open(state, id)
  ladle.correct_weight(kg, when.clock.seconds())
  state.ladles.put(id, ladle)
  ladle
}

// ## Closing

pub data Closing is Json { returned_kg: Amount, spilled_kg: Amount = 0 }

pub fn close(edit state: State, id: Str, closing: Closing, now: Moment) -> Ladle {
  claim if succeeds { has_open(old state, id) and state.ladles.row(id) == result }
  claim if (old state).ladles.row(id) is some(was) and was.closed_at is none {
    succeeds == (closing.returned_kg + closing.spilled_kg == was.remaining_kg)
  }

  claim if succeeds and (old state).ladles.row(id) is some(was) {
    result.has_booked(was, poured: 0, closing.spilled_kg.units, closing.returned_kg.units)
      and result.cooling == was.cooling
      and result.start == was.start
      and result.closed_at == now
      and result.run.is_empty()
  }

  var ladle = find_open(state, id)
  ladle.close(closing.returned_kg, closing.spilled_kg, now)
  state.ladles.put(id, ladle)
  ladle
}
