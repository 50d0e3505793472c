// The stored data, and the rules that every change to it has to follow.
import server/saved_state { Tx }
import server/store
import ./access { Role }
import ./ladle { Ladle }
import ./mold { Mold }
import ./order { Order }

// A quota, which bounds the work of planning a run.
pub const max_waiting_molds = 10_000

pub data MoldIndexes {
  is_waiting: store.Index<Bool>,
  source: store.Index<(Text, Moment)>,  // a casting's ladle, and when it was reported
}

pub MoldIndexes is store.Indexes<Text, Mold> {
  fn add_keys(edit self, _id: Text, mold: Mold) {
    @is_waiting.add(mold.fate is :waiting)
    if mold.fate is :poured(casting) { @source.add((casting.ladle_id, casting.reported_at)) }
  }
}

pub data LadleIndexes {
  mold: store.Index<Text>,
  open_crew: store.Index<Text>,
  is_open: store.Index<Bool>,
  claimed_at: store.Index<Moment>,
}

pub LadleIndexes is store.Indexes<Text, Ladle> {
  fn add_keys(edit self, _id: Text, ladle: Ladle) {
    claim every mold_id: Text {
      @mold.has(mold_id) == ((old self).mold.has(mold_id) or ladle.holds(mold_id))
    }

    claim every crew_id: Text {
      @open_crew.has(crew_id)
        == ((old self).open_crew.has(crew_id)
          or (ladle.is_open() and ladle.claimed.crew_id == crew_id))
    }

    // The store refuses any change that would put a mold in two runs.
    for done, stop in ladle.run {
      invariant every earlier in ladle.run[..done] { @mold.has(earlier.mold_id) }

      @mold.add_unique(stop.mold_id)
    }

    if ladle.is_open() { @open_crew.add_unique(ladle.claimed.crew_id) }
    @is_open.add(ladle.is_open())
    @claimed_at.add(ladle.claimed.claimed_at)
  }
}

pub data OrderIndexes {
  mold: store.Index<Text>,
  open_crew: store.Index<Text>,
  is_open: store.Index<Bool>,
  lapses: store.Due,
}

pub OrderIndexes is store.Indexes<Text, Order> {
  fn add_keys(edit self, _id: Text, order: Order) {
    claim every mold_id: Text {
      @mold.has(mold_id)
        == ((old self).mold.has(mold_id) or (order.status is :open and order.lists(mold_id)))
    }

    claim every crew_id: Text {
      @open_crew.has(crew_id)
        == ((old self).open_crew.has(crew_id)
          or (order.status is :open and order.terms.crew_id == crew_id))
    }

    @is_open.add(order.status is :open)
    if order.status is not :open { return }

    // The store refuses any change that would put a mold in two open orders.
    for done, turn in order.turns.value {
      invariant every earlier in order.turns[..done] { @mold.has(earlier.mold_id) }

      @mold.add_unique(turn.mold_id)
    }

    @open_crew.add_unique(order.terms.crew_id)
    @lapses.add(order.terms.expires_at)
  }
}

pub type State {
  pub molds: store.Table<Text, Mold, store.InMemory, MoldIndexes> = store.Table(),
  pub ladles: store.Table<Text, Ladle, store.InMemory, LadleIndexes> = store.Table(),
  pub orders: store.Table<Text, Order, store.InMemory, OrderIndexes> = store.Table(),
}

pub State is store.Tables

pub spec fn State.is_held_by(self, ladle_id: Str, mold_id: Str) -> Bool {
  @ladles.row(ladle_id) is some(ladle) and ladle.holds(mold_id)
}

// A mold is assigned just while it's in a ladle's run. Its own row doesn't repeat that.
pub fn State.ladle_assigned(self, mold_id: Str) -> Text? {
  claim every ladle_id: Text { (result == ladle_id) == @is_held_by(ladle_id, mold_id) }

  (ladle_id, _) = try @ladles.find(it => it.mold, mold_id)
  ladle_id
}

pub spec fn State.is_reserved_by(self, order_id: Str, mold_id: Str, now: Moment) -> Bool {
  @orders.row(order_id) is some(order) and order.is_open_at(now) and order.lists(mold_id)
}

// A mold is reserved just while it's in an open order. Its own row doesn't repeat that either.
pub fn State.order_reserving(self, mold_id: Str, now: Moment) -> Text? {
  claim every order_id: Text {
    (result == order_id) == @is_reserved_by(order_id, mold_id, now)
  }

  (order_id, order) = try @orders.find(it => it.mold, mold_id)
  if order.status_at(now) is :open { order_id } else { none }
}

// Whether a mold is reserved, or is in the run of any ladle but this one.
pub fn State.is_taken_from(self, ladle_id: Str?, mold_id: Str, now: Moment) -> Bool {
  (@ladle_assigned(mold_id) is some(holder) and ladle_id != holder)
    or @order_reserving(mold_id, now) is not none
}

pub spec fn State.is_open_order(self, order_id: Str, crew_id: Str, now: Moment) -> Bool {
  @orders.row(order_id) is some(order) and order.is_open_at(now) and order.terms.crew_id == crew_id
}

pub fn State.open_order_of(self, crew_id: Str, now: Moment) -> Text? {
  claim every order_id: Text {
    (result == order_id) == @is_open_order(order_id, crew_id, now)
  }

  (order_id, order) = try @orders.find(it => it.open_crew, crew_id)
  if order.status_at(now) is :open { order_id } else { none }
}

// Makes each lapse final, so that setting the clock back can't open an order again.
pub fn State.save_lapses(edit self, now: Moment) {
  claim identical(self, State { ..old self, orders: @orders })
  claim @orders.has_same_origin((old self).orders)
  claim every id: Text {
    @orders.row(id) == (old self).orders.row(id)
      or ((old self).orders.row(id) is some(was)
        and was.status is :open
        and now >= was.terms.expires_at
        and @orders.row(id) == Order { ..was, status: :lapsed })
  }

  for id in @orders.all_by(it => it.lapses.index).through(now).keys() {
    _ = @orders.update(id, order => { order.status = order.status_at(now) })
  }
}

// ## The rules

pub const database = saved_state.Database<State>.new()

pub State is saved_state.Stored {
  keeps_members = true

  // Any change may have used a lapsed order's molds, so the lapse is saved along with it.
  fn add_to_change(_before: State, edit after: State, edit tx: Tx) { after.save_lapses(tx.now) }

  // A change that breaks a rule isn't saved. Some rules are also proved of every route. The rest
  // are only guarded, as are the unique indexes above.
  fn rules(before: State, after: State, edit tx: Tx) {
    // A new table won't compile until it's listed here.
    State { molds: _, ladles: _, orders: _ } = after

    // Molds, proved
    kept_needs = tx.keeps_rule(
      "a mold's needs never change, and its fate is settled once",
      only_fates_change(before, after),
    )
    proved require kept_needs

    kept_heat =
      tx.keeps_rule("a new mold takes no iron below 1100 degrees", new_molds_are_hot(before, after))
    proved require kept_heat

    kept_holders = tx.keeps_rule(
      "a crew only books a mold that's reserved or in another run if its own ladle has held it",
      books_own_molds(before, after, access.role_of(tx.role), tx.now),
    )
    proved require kept_holders

    // Molds, only guarded
    tx.guard_rule(
      "at most 10,000 molds wait at once",
      after.molds.count_by(it => it.is_waiting, true) <= max_waiting_molds,
      message: "Too many molds are waiting. Pour or withdraw some first.",
    )

    // Ladles, proved
    kept_claims = tx.keeps_rule(
      "a ladle keeps its crew, its grade and its first weight",
      claims_are_fixed(before, after),
    )
    proved require kept_claims

    kept_books = tx.keeps_rule(
      "iron that's poured or spilled never comes back",
      books_only_grow(before, after),
    )
    proved require kept_books

    kept_closed = tx.keeps_rule("a closed ladle never changes", closing_is_final(before, after))
    proved require kept_closed

    kept_places = tx.keeps_rule(
      "a pour that's booked for a crew only moves it to a stop of its run",
      crews_stay_put(before, after, tx.user_id),
    )
    proved require kept_places

    // Ladles, only guarded
    tx.guard_rule("a run has only waiting molds, once each", runs_are_true(before, after))
    tx.guard_rule(
      "what a ladle has poured is the weight of its castings",
      castings_add_up(before, after),
    )

    // Orders, proved
    kept_terms = tx.keeps_rule(
      "an order keeps its terms, ends once, and only lapses when its time is up",
      orders_end_once(before, after, tx.now),
    )
    proved require kept_terms

    // Orders, only guarded
    tx.guard_rule(
      "an open order has only waiting molds that are in no run, once each",
      reservations_are_true(before, after),
    )
    tx.guard_rule(
      "an order only loses the molds that no longer wait",
      turns_are_kept(before, after),
    )
  }
}

// ## The rules on molds, in full

fn only_fates_change(before: State, after: State) -> Bool {
  after.molds.all_changes(before.molds, (_, old_mold, new_mold) => {
    was = old_mold else return true
    was.fate is :waiting
      and new_mold is some(changed)
      and changed == Mold { ..was, fate: changed.fate }
  })
}

// This isn't part of `Needs`, since molds that were saved with a lower range still have to open.
fn new_molds_are_hot(before: State, after: State) -> Bool {
  after.molds.all_changes(before.molds, (_, old_mold, new_mold) => {
    added = new_mold else return true
    old_mold is not none or added.needs.min_c >= 1100
  })
}

fn books_own_molds(before: State, after: State, role: Role, now: Moment) -> Bool {
  role is :supervisor or after.molds.all_changes(before.molds, (id, _, new_mold) => {
    casting = new_mold?.casting() else return true
    before.may_have_filled(casting.ladle_id, id, now)
  })
}

// Whether a mold is in no run and no open order, or has been in this ladle's run.
fn State.may_have_filled(self, ladle_id: Str, mold_id: Str, now: Moment) -> Bool {
  (@ladle_assigned(mold_id) is none and @order_reserving(mold_id, now) is none)
    or (@ladles.get(ladle_id) is some(it) and it.has_held(mold_id))
}

// ## The rules on ladles, in full

fn claims_are_fixed(before: State, after: State) -> Bool {
  after.ladles.all_changes(before.ladles, (_, old_ladle, new_ladle) => {
    was = old_ladle else return true
    new_ladle is some(changed) and changed.claimed == was.claimed
  })
}

fn books_only_grow(before: State, after: State) -> Bool {
  after.ladles.all_changes(before.ladles, (_, old_ladle, new_ladle) => {
    was = old_ladle else return true
    new_ladle is some(changed)
      and changed.poured_kg >= was.poured_kg
      and changed.spilled_kg >= was.spilled_kg
  })
}

fn closing_is_final(before: State, after: State) -> Bool {
  after.ladles.all_old_rows(before.ladles, ladle => ladle.is_open())
}

fn crews_stay_put(before: State, after: State, user_id: Str) -> Bool {
  after.ladles.all_changes(before.ladles, (_, old_ladle, new_ladle) => {
    was = old_ladle else return true
    changed = new_ladle else return true
    is_booked_by_another = changed.poured_kg != was.poured_kg and user_id != was.claimed.crew_id
    position = changed.start.position
    not is_booked_by_another
      or position == was.start.position
      or was.run.any(stop => after.molds.get(stop.mold_id)?.needs.position == position)
  })
}

// This can be broken by a change to a ladle or to a mold.
fn runs_are_true(before: State, after: State) -> Bool {
  stops_are_true = after.ladles.all_changes(before.ladles, (_, _, new_ladle) => {
    after.has_true_stops(new_ladle else return true)
  })

  settled_are_skipped = after.molds.all_changes(before.molds, (id, _, new_mold) => {
    new_mold?.fate == :waiting or after.ladles.count_by(it => it.mold, id) == 0
  })

  stops_are_true and settled_are_skipped
}

fn State.has_true_stops(self, ladle: Ladle) -> Bool {
  Set.of(ladle.run.map(stop => stop.mold_id)).size == ladle.run.size and ladle.run.all(stop => {
    @molds.get(stop.mold_id) is some(mold) and mold.fate is :waiting and mold.needs == stop.needs
  })
}

// The prover can't follow this through a report of several pours, so it's only guarded here.
// `pouring.record_pours` claims the same in its own words.
fn castings_add_up(before: State, after: State) -> Bool {
  after.molds.totals_match(
    before.molds,
    key: mold => mold.casting()?.ladle_id else "",
    amount: mold => mold.casting()?.poured_kg.units else 0,
    totals: after.ladles,
    totals_before: before.ladles,
    total: ladle => ladle.poured_kg.units,
  )
}

// ## The rules on orders, in full

fn orders_end_once(before: State, after: State, now: Moment) -> Bool {
  after.orders.all_changes(before.orders, (_, old_order, new_order) => {
    was = old_order else return true
    changed = new_order else return false
    if was.status_at(now) is :open {
      changed.terms == was.terms and changed.status is not :lapsed
    } else {
      changed == Order { ..was, status: was.status_at(now) }
    }
  })
}

// This can be broken by a change to any of the three tables.
fn reservations_are_true(before: State, after: State) -> Bool {
  turns_are_free = after.orders.all_changes(before.orders, (_, _, new_order) => {
    after.has_free_turns(new_order else return true)
  })

  stops_are_unreserved = after.ladles.all_changes(before.ladles, (_, _, new_ladle) => {
    ladle = new_ladle else return true
    ladle.run.all(stop => after.orders.count_by(it => it.mold, stop.mold_id) == 0)
  })

  settled_are_unreserved = after.molds.all_changes(before.molds, (id, _, new_mold) => {
    new_mold?.fate == :waiting or after.orders.count_by(it => it.mold, id) == 0
  })

  turns_are_free and stops_are_unreserved and settled_are_unreserved
}

fn State.has_free_turns(self, order: Order) -> Bool {
  if order.status is not :open { return true }
  ids = order.turns.map(turn => turn.mold_id)
  Set.of(ids).size == ids.size and ids.all(id => {
    @molds.get(id)?.fate == :waiting and @ladles.count_by(it => it.mold, id) == 0
  })
}

fn turns_are_kept(before: State, after: State) -> Bool {
  after.orders.all_changes(before.orders, (_, old_order, new_order) => {
    was = old_order else return true
    changed = new_order else return true
    changed.status is :lapsed
      or changed.turns.value
        == was.turns.filter(turn => after.molds.get(turn.mold_id)?.fate == :waiting)
  })
}
