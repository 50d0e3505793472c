// Books a report of pours, each of which turns a waiting mold into a casting.
import error
import ../access { Role }
import ../ladle { Ladle }
import ../mold { Casting, Mold, Needs }
import ../state { State }
import ../units { Position, Weight }
import ./report_time { ReportTime }
import ./reports { find_open, has_open }
import ./runs { has_fair_run, is_free_for, save_replanned }
import ./settling { has_same_books, has_same_orders, settle }

// `kg` is the mold's own weight if it's left out. `off_run` confirms that a mold was filled though
// it isn't in the run, as when it was dropped before the crew could report it.
pub data Pour { mold_id: Text, kg: Weight? = none, off_run: Bool = false, began_at: Moment? = none }

// Turns each mold into a casting from this ladle, and plans the rest of the run from the last one
// that moves the crew. `user_id` and `role` are those of whoever sent the report.
pub fn record_pours(
  edit state: State,
  ladle_id: Str,
  pours: [Pour],
  user_id: Str,
  role: Role,
  when: ReportTime,
) -> Ladle {
  claim if succeeds { has_open(old state, ladle_id) }
  claim if succeeds {
    state.ladles.row(ladle_id) == result and has_fair_run(state, ladle_id, when.stored)
  }

  claim if succeeds and (old state).ladles.row(ladle_id) is some(was) {
    every pour in pours { is_booked(state, pour, ladle_id, was, when) }
  }

  claim if succeeds and (old state).ladles.row(ladle_id) is some(was) {
    result.resumes(was, position_after(state, was, pours, user_id), when.clock)
      and result.poured_kg >= was.poured_kg
      and result.has_booked(was, result.poured_kg.units - was.poured_kg.units, 0, 0)
      and has_cast(state, old state, ladle_id, result.poured_kg.units - was.poured_kg.units)
      and has_only_settled(state, old state, ladle_id)
      and has_same_orders(state, old state, when.stored)
  }

  // A crew never takes a mold from another ladle's run or from an order, unless its own has held
  // it.
  claim if succeeds and role is not :supervisor and (old state).ladles.row(ladle_id) is some(was) {
    every pour in pours {
      was.has_held(pour.mold_id) or is_free_for(old state, ladle_id, pour.mold_id, when.stored)
    }
  }

  // No other mold becomes a casting.
  claim every id: Text {
    state.molds.row(id) == (old state).molds.row(id) or any pour in pours { pour.mold_id == id }
  }

  planned = find_open(state, ladle_id)
  var drawn = copy planned
  for done, pour in pours {
    invariant every earlier in pours[..done] { is_booked(state, earlier, ladle_id, planned, when) }
    invariant drawn.start.position == position_after(state, planned, pours[..done], user_id)
    invariant drawn.remembers(planned) and every id: Text {
      if drawn.holds(id) { planned.holds(id) }
    }

    invariant every id: Text {
      if is_free_for(state, ladle_id, id, when.stored) {
        is_free_for(old state, ladle_id, id, when.stored)
      }
    }

    invariant role is :supervisor or every earlier in pours[..done] {
      planned.has_held(earlier.mold_id)
        or is_free_for(old state, ladle_id, earlier.mold_id, when.stored)
    }

    invariant has_only_settled(state, old state, ladle_id)
    invariant has_same_orders(state, old state, when.stored)
    invariant has_cast(state, old state, ladle_id, drawn.poured_kg.units - planned.poured_kg.units)

    mold = state.molds.get(pour.mold_id)
      else fail error.conflict("There's no such mold.", code: "unknown_mold")
    holder = other_holder(state, ladle_id, pour.mold_id, when.stored)
    casting = cast(ladle_id, planned, mold, pour, holder, role, when)
    is_there = moves_crew(pour, planned, user_id)
    drawn.pour(casting.poured_kg, if is_there { mold.needs.position } else { drawn.start.position })
    settle(edit state, pour.mold_id, mold, :poured(casting), when.stored)
  }

  save_replanned(edit state, ladle_id, drawn, when)
}

// A supervisor who books a mold from outside a crew's run is catching up on an earlier pour, and
// the crew may be anywhere by now.
fn moves_crew(pour: Pour, ladle: Ladle, user_id: Str) -> Bool {
  user_id == ladle.claimed.crew_id or ladle.run.any(stop => stop.mold_id == pour.mold_id)
}

type Holder = an_order | another_ladle

// What keeps a mold from this ladle, if anything does.
fn other_holder(state: State, ladle_id: Str, mold_id: Str, now: Moment) -> Holder? {
  if not state.is_taken_from(ladle_id, mold_id, now) { return none }
  if state.order_reserving(mold_id, now) is none { :another_ladle } else { :an_order }
}

fn refusal_for(holder: Holder) -> error.Error {
  match holder {
    :an_order => error.conflict(
      "A tap order has reserved that mold. If you did fill it, ask a supervisor to book it.",
      code: "in_another_run",
    )
    :another_ladle => error.conflict(
      "That mold is in another ladle's run. If you did fill it, ask a supervisor to book it.",
      code: "in_another_run",
    )
  }
}

fn cast(
  ladle_id: Str,
  ladle: Ladle,
  mold: Mold,
  pour: Pour,
  holder: Holder?,
  role: Role,
  when: ReportTime,
) -> Casting {
  claim succeeds
    == (mold.fate is :waiting
      and mold.needs.grade == ladle.claimed.grade
      and (pour.off_run or any it in ladle.run { it.mold_id == pour.mold_id })
      and (holder is none or ladle.has_held(pour.mold_id) or role is :supervisor)
      and has_possible_time(pour, ladle, when))
  claim if succeeds {
    result.ladle_id == ladle_id and is_record_of(result, pour, mold.needs, ladle, when)
  }

  needs = mold.needs
  stop = ladle.run.first_where(it => it.mold_id == pour.mold_id)
  if mold.fate is not :waiting {
    fail error.conflict("That mold has been poured or withdrawn.", code: "not_waiting")
  }

  if needs.grade != ladle.claimed.grade {
    fail error.conflict("That mold is for another grade.", code: "wrong_grade")
  }

  if stop is none and not pour.off_run {
    fail error.conflict("That mold isn't in this ladle's run.", code: "not_in_run")
  }

  if holder is some(other)
      and not ladle.has_held(pour.mold_id)
      and not access.may(role, :book_others_mold) {
    fail refusal_for(other)
  }

  at = ladle.time_at(when.clock.seconds())
  began = pour.began_at?.seconds()
  if began is some(second) and not (ladle.earliest_pour() <= second <= at) {
    fail error.conflict(
      "A pour can't have begun before its ladle's claim, or after its report.",
      code: "bad_time",
    )
  }

  window = ladle.cooling.window(needs.min_c, needs.max_c)
  Casting {
    ladle_id,
    poured_kg: pour.kg else needs.weight_kg,
    reported_at: when.stored,
    planned_c: stop.map(it => ladle.cooling.predicted(it.arrives_at)),
    in_window: match began {
      some(second) => window.opens <= second <= window.closes
      none => window.opens <= at <= window.closes + needs.pour_seconds
    },
    began_at: began.map(second => Moment.from_seconds(second)),
  }
}

// ## Definitions for the claims

// Whether a pour gives no time, or one from the second of the claim or of the latest reading to
// that of the report.
spec fn has_possible_time(pour: Pour, ladle: Ladle, when: ReportTime) -> Bool {
  began = pour.began_at else return true
  (began.seconds() >= ladle.claimed.claimed_at.seconds()
      or began.seconds() >= ladle.cooling.read_at)
    and began.seconds() <= max(when.clock.seconds(), ladle.start.free_at)
}

// Whether the iron was within a mold's range as its pour began. If the crew didn't say when that
// was, it could have been up to a pour's length before the report.
spec fn was_in_window(pour: Pour, needs: Needs, ladle: Ladle, when: ReportTime) -> Bool {
  if pour.began_at is some(began) {
    return ladle.cooling.is_between(needs.min_c, needs.max_c, began.seconds())
  }

  at = max(when.clock.seconds(), ladle.start.free_at)
  was_too_hot = ladle.cooling.is_above(needs.max_c, at)
  was_too_cold = ladle.cooling.is_below(needs.min_c, at - needs.pour_seconds)
  not (was_too_hot or was_too_cold)
}

// Whether a casting is a true record of a pour from this ladle.
spec fn is_record_of(
  casting: Casting,
  pour: Pour,
  needs: Needs,
  ladle: Ladle,
  when: ReportTime,
) -> Bool {
  needs.grade == ladle.claimed.grade
    and casting.poured_kg == (pour.kg else needs.weight_kg)
    and casting.reported_at == when.stored
    and casting.began_at?.seconds() == pour.began_at?.seconds()
    and has_possible_time(pour, ladle, when)
    and casting.in_window == was_in_window(pour, needs, ladle, when)
}

spec fn is_booked(state: State, pour: Pour, ladle_id: Str, ladle: Ladle, when: ReportTime) -> Bool {
  state.molds.row(pour.mold_id) is some(mold)
    and mold.fate is :poured(casting)
    and casting.ladle_id == ladle_id
    and is_record_of(casting, pour, mold.needs, ladle, when)
}

// Where the crew is once these pours are booked. One that someone else reports from outside its run
// says nothing about that.
spec fn position_after(state: State, ladle: Ladle, pours: [Pour], user_id: Str) -> Position {
  last = pours.last_where(pour => user_id == ladle.claimed.crew_id or ladle.holds(pour.mold_id))
    else return ladle.start.position
  state.molds.row(last.mold_id)?.needs.position else ladle.start.position
}

// Whether the only molds to have changed are waiting ones whose fate is now settled, and any other
// ladle has only had its run changed.
spec fn has_only_settled(state: State, was: State, ladle_id: Str) -> Bool {
  state.molds.has_same_origin(was.molds)
    and state.ladles.has_same_origin(was.ladles)
    and (every id: Text {
      state.molds.row(id) == was.molds.row(id)
        or (was.molds.row(id) is some(mold)
          and mold.fate is :waiting
          and state.molds.row(id) is some(settled)
          and settled == Mold { ..mold, fate: settled.fate })
    })
    and every id: Text {
      id == ladle_id
        or identical(state.ladles.row(id), was.ladles.row(id))
        or has_same_books(state, was, id)
    }
}

// Whether the castings that name this ladle have grown by `units` of a Kg, and no others have.
spec fn has_cast(state: State, was: State, ladle_id: Str, units: Int) -> Bool {
  every id: Text {
    state.molds.sum_change(was.molds, mold => units_from(mold, id))
      == if id == ladle_id { units } else { 0 }
  }
}

spec fn units_from(mold: Mold, ladle_id: Str) -> Int {
  if mold.fate is :poured(it) and it.ladle_id == ladle_id { it.poured_kg.units } else { 0 }
}
