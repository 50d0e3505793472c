// Ends a mold's wait. A withdrawal does only that, and a pour does it for each mold that's filled.
import error
import ../mold { Fate, Mold }
import ../state { State }

pub fn withdraw_mold(edit state: State, id: Str, now: Moment) {
  mold = error.found(state.molds.get(id))
  match mold.fate {
    :waiting => settle(edit state, id, mold, :withdrawn, now)
    :poured(_) => fail error.conflict("That mold has been poured.", code: "already_poured")
    :withdrawn => {}
  }
}

// Whether a ladle was open and still is, and nothing has been booked to it.
internal spec fn has_same_books(state: State, was: State, id: Str) -> Bool {
  before = was.ladles.row(id) else return false
  after = state.ladles.row(id) else return false
  before.closed_at is none and after.closed_at is none and after.has_booked(before, 0, 0, 0)
}

// Whether the only orders to have changed are still open, on the same terms.
internal spec fn has_same_orders(state: State, was: State, now: Moment) -> Bool {
  state.orders.has_same_origin(was.orders) and every id: Text {
    state.orders.row(id) == was.orders.row(id)
      or (was.orders.row(id) is some(before)
        and state.orders.row(id) is some(after)
        and before.is_open_at(now)
        and after.is_open_at(now)
        and after.terms == before.terms)
  }
}

// Ends a mold's wait, and takes it out of any run or open order that it's in.
internal fn settle(edit state: State, id: Str, mold: Mold, take fate: Fate, now: Moment) {
  claim state.molds.differs_only_at((old state).molds, id)
  claim state.molds.row(id) == Mold { ..mold, fate }
  claim state.ladles.has_same_origin((old state).ladles)
  claim has_same_orders(state, old state, now)
  claim every ladle_id: Text {
    identical(state.ladles.row(ladle_id), (old state).ladles.row(ladle_id))
      or has_same_books(state, old state, ladle_id)
  }

  // Every other mold stays in the run or the order that it's in.
  claim every ladle_id: Text {
    every other: Text {
      if other != id and (old state).is_held_by(ladle_id, other) {
        state.is_held_by(ladle_id, other)
      }
    }
  }

  claim every order_id: Text {
    every other: Text {
      if other != id and (old state).is_reserved_by(order_id, other, now) {
        state.is_reserved_by(order_id, other, now)
      }
    }
  }

  if state.ladle_assigned(id) is some(ladle_id) {
    _ = state.ladles.update(ladle_id, assigned => assigned.skip(id))
  }

  if state.order_reserving(id, now) is some(order_id) {
    _ = state.orders.update(order_id, placed => placed.skip(id))
  }

  state.molds.put(id, Mold { ..mold, fate })
}
