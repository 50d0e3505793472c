// These tests break each rule in `State.rules` on purpose. The routes never do, so nothing else
// would notice if a rule were weakened or removed.
import ./samples

// Returns the name or the message of the rule that an edit breaks, or "" if it breaks none.
fn broken_by(before: State, make_edit: fn(edit State), role: access.Role = :crew) -> Text {
  var after = copy before, tx = saved_state.fake_tx("kumar", Moment.epoch(), role.rank)
  make_edit(edit after)
  saved_state.run_rules(before, after, edit tx)
  if tx.broken_rule is some(broken) { "{broken.text()}" } else { "" }
}

fn with_molds(count: Int) -> State {
  var state = State {}
  for i in 0..count { state.molds.insert("m{i}", samples.waiting_mold()) }
  state
}

fn State.set_fate(edit self, id: Str, fate: mold.Fate) {
  expect @molds.update(id, it => { it.fate = fate })
}

test "a mold's needs never change, and its fate is settled once" {
  rule = "a mold's needs never change, and its fate is settled once"
  var floor = with_molds(1)
  expect broken_by(floor, state => state.set_fate("m0", :withdrawn)) == ""
  expect broken_by(floor, state => state.molds.remove("m0")) == rule
  expect broken_by(floor, state => {
    _ = state.molds.update("m0", it => { it.needs.weight_kg = 41 })
  }) == rule

  floor.set_fate("m0", :withdrawn)
  expect broken_by(floor, state => state.set_fate("m0", :waiting)) == rule
}

test "a new mold takes no iron below 1100 degrees" {
  var floor = State {}
  hot = Mold { ..samples.waiting_mold(), needs: samples.needs(min_c: 1100) }
  cold = Mold { ..hot, needs: samples.needs(min_c: 1099) }
  expect broken_by(floor, state => state.molds.insert("m0", hot)) == ""
  expect broken_by(floor, state => state.molds.insert("m0", cold))
    == "a new mold takes no iron below 1100 degrees"

  floor.molds.insert("m0", cold)
  expect broken_by(floor, state => state.set_fate("m0", :withdrawn)) == ""
}

test "at most 10,000 molds wait at once" {
  var floor = with_molds(10_000)
  add_one = broken_by(floor, state => state.molds.insert("new", samples.waiting_mold()))
  expect add_one.starts_with("Too many molds")

  floor.set_fate("m0", :withdrawn)
  expect broken_by(floor, state => state.molds.insert("new", samples.waiting_mold())) == ""
}

test "a run has only waiting molds, once each, and no mold is in two runs" {
  rule = "a run has only waiting molds, once each"
  var floor = with_molds(2)
  floor.set_fate("m1", :withdrawn)
  expect broken_by(floor, state => state.ladles.insert("a", samples.ladle_for(["m0"]))) == ""
  for wrong in [
    samples.ladle_for(["m1"]),
    samples.ladle_for(["missing"]),
    samples.ladle_for(["m0", "m0"]),
    samples.ladle_for(["m0"], samples.needs(kg: 1)),
  ] {
    expect broken_by(floor, state => state.ladles.insert("a", wrong)) == rule
  }

  floor.ladles.insert("a", samples.ladle_for(["m0"]))
  expect broken_by(floor, state => state.set_fate("m0", :withdrawn)) == rule
  expect floor.ladles.has_conflict("b", samples.ladle_for(["m0"], crew_id: "selvi"))
  expect not floor.ladles.has_conflict("b", samples.ladle_for([], crew_id: "selvi"))
}

test "a crew has one open ladle at most" {
  var floor = State {}, first = samples.ladle_for([])
  floor.ladles.insert("a", first)
  expect floor.ladles.has_conflict("b", samples.ladle_for([]))

  first.close(100, 0, Moment.epoch())
  floor.ladles.put("a", first)
  expect not floor.ladles.has_conflict("b", samples.ladle_for([]))
}

fn casting_from_a() -> mold.Casting {
  mold.Casting {
    ladle_id: "a",
    poured_kg: 40,
    reported_at: Moment.epoch(),
    planned_c: none,
    in_window: true,
  }
}

test "what a ladle has poured is the weight of its castings" {
  rule = "what a ladle has poured is the weight of its castings"
  var floor = with_molds(1), drawn = samples.ladle_for([])
  floor.ladles.insert("a", drawn)
  drawn.pour(40, samples.needs().position)
  casting = casting_from_a()
  expect broken_by(floor, state => state.ladles.put("a", drawn)) == rule
  expect broken_by(floor, state => state.set_fate("m0", :poured(casting))) == rule
  stray = mold.Casting { ..casting, ladle_id: "missing" }
  expect broken_by(floor, state => state.set_fate("m0", :poured(stray))) == rule
  expect broken_by(floor, state => {
    state.ladles.put("a", drawn)
    state.set_fate("m0", :poured(casting))
  }) == ""
}

// Books m0 as a casting from ladle "a", and takes it out of ladle "b"'s run.
fn State.pour_from_a(edit self) {
  expect @ladles.update("a", it => it.pour(40, samples.needs().position))
  expect @ladles.update("b", it => it.skip("m0"))
  @set_fate("m0", :poured(casting_from_a()))
}

test "a crew only books another ladle's mold if its own has held it" {
  rule = "a crew only books a mold that's reserved or in another run if its own ladle has held it"
  var floor = with_molds(1), dropped = samples.ladle_for(["m0"])
  floor.ladles.insert("a", samples.ladle_for([]))
  floor.ladles.insert("b", samples.ladle_for(["m0"], crew_id: "selvi"))
  expect broken_by(floor, state => state.pour_from_a()) == rule
  expect broken_by(floor, state => state.pour_from_a(), role: :supervisor) == ""

  dropped.replan([], 0)
  floor.ladles.put("a", dropped)
  expect broken_by(floor, state => state.pour_from_a()) == ""
}

test "a pour that's booked for a crew only moves it to a stop of its run" {
  rule = "a pour that's booked for a crew only moves it to a stop of its run"
  for (crew_id, x_m, broken) in [
    ("selvi", 0, ""),
    ("selvi", 5, ""),
    ("selvi", 9, rule),
    ("kumar", 9, ""),
  ] {
    var floor = with_molds(1)
    floor.molds.insert("planned", Mold { ..samples.waiting_mold(), needs: samples.needs(x_m: 5) })
    floor.ladles.insert("a", samples.ladle_for(["planned"], samples.needs(x_m: 5), crew_id))
    expect broken_by(floor, role: :supervisor, state => {
      expect state.ladles.update("a", it => it.pour(40, samples.needs(x_m: x_m).position))
      state.set_fate("m0", :poured(casting_from_a()))
    }) == broken
  }
}

test "a ladle keeps its crew, its grade and its first weight" {
  rule = "a ladle keeps its crew, its grade and its first weight"
  var floor = State {}
  full = samples.ladle_for([])
  floor.ladles.insert("a", full)
  heavier = Ladle(ladle.Claim { ..full.claimed, weight_kg: 101 }, full.cooling, full.start)
  expect broken_by(floor, state => state.ladles.put("a", heavier)) == rule
  expect broken_by(floor, state => state.ladles.remove("a")) == rule
}

test "iron that's poured or spilled never comes back" {
  var floor = State {}, spilled = samples.ladle_for([])
  floor.ladles.insert("a", spilled)
  spilled.spill(5)
  expect broken_by(floor, state => state.ladles.put("a", spilled)) == ""

  floor.ladles.put("a", spilled)
  expect broken_by(floor, state => state.ladles.put("a", samples.ladle_for([])))
    == "iron that's poured or spilled never comes back"
}

test "a closed ladle never changes" {
  var floor = State {}, closed = samples.ladle_for([])
  closed.close(100, 0, Moment.epoch())
  floor.ladles.insert("a", closed)
  expect broken_by(floor, state => state.ladles.put("a", samples.ladle_for([])))
    == "a closed ladle never changes"
}

// ## Orders

test "an open order has only waiting molds that are in no run, once each" {
  rule = "an open order has only waiting molds that are in no run, once each"
  var floor = with_molds(3)
  floor.set_fate("m1", :withdrawn)
  floor.ladles.insert("a", samples.ladle_for(["m2"]))
  expect broken_by(floor, state => state.orders.insert("t", samples.order_for(["m0"]))) == ""
  for wrong in [
    samples.order_for(["m1"]),
    samples.order_for(["m2"]),
    samples.order_for(["missing"]),
    samples.order_for(["m0", "m0"]),
  ] {
    expect broken_by(floor, state => state.orders.insert("t", wrong)) == rule
  }

  floor.orders.insert("t", samples.order_for(["m0"]))
  expect broken_by(floor, state => state.set_fate("m0", :withdrawn)) == rule
  expect broken_by(floor, state => state.ladles.put("a", samples.ladle_for(["m0"]))) == rule
}

test "no two open orders have the same mold or the same crew" {
  var floor = State {}
  floor.orders.insert("t", samples.order_for(["m0"]))
  expect floor.orders.has_conflict("u", samples.order_for(["m0"], crew_id: "selvi"))
  expect floor.orders.has_conflict("u", samples.order_for(["m1"]))
  expect not floor.orders.has_conflict("u", samples.order_for(["m1"], crew_id: "selvi"))

  floor.orders.put("t", Order { ..samples.order_for(["m0"]), status: :cancelled })
  expect not floor.orders.has_conflict("u", samples.order_for(["m0"]))
}

// Books m0 as a casting from ladle "a", and takes it out of order "t".
fn State.pour_reserved(edit self) {
  expect @ladles.update("a", it => it.pour(40, samples.needs().position))
  expect @orders.update("t", it => it.skip("m0"))
  @set_fate("m0", :poured(casting_from_a()))
}

test "a crew only books a reserved mold if its ladle has held it" {
  rule = "a crew only books a mold that's reserved or in another run if its own ladle has held it"
  var floor = with_molds(1), dropped = samples.ladle_for(["m0"])
  floor.ladles.insert("a", samples.ladle_for([]))
  floor.orders.insert("t", samples.order_for(["m0"]))
  expect broken_by(floor, state => state.pour_reserved()) == rule
  expect broken_by(floor, state => state.pour_reserved(), role: :supervisor) == ""

  dropped.replan([], 0)
  floor.ladles.put("a", dropped)
  expect broken_by(floor, state => state.pour_reserved()) == ""
}

fn State.set_status(edit self, status: order.Status) {
  expect @orders.update("t", it => { it.status = status })
}

test "an order keeps its terms, ends once, and only lapses when its time is up" {
  rule = "an order keeps its terms, ends once, and only lapses when its time is up"
  var floor = with_molds(1), expired = samples.order_for(["m0"])
  floor.orders.insert("t", samples.order_for(["m0"]))
  expect broken_by(floor, state => state.set_status(:cancelled)) == ""
  expect broken_by(floor, state => state.set_status(:lapsed)) == rule
  expect broken_by(floor, state => state.orders.remove("t")) == rule
  expect broken_by(floor, state => {
    _ = state.orders.update("t", it => { it.terms.weight_kg = 40 })
  }) == rule

  expired.terms.expires_at = Moment.epoch()
  floor.orders.put("t", expired)
  expect broken_by(floor, state => state.set_status(:lapsed)) == ""
  expect broken_by(floor, state => state.set_status(:claimed("a"))) == rule

  // This is a lapsed order after the clock has been set back.
  floor.orders.put("t", Order { ..samples.order_for(["m0"]), status: :lapsed })
  expect broken_by(floor, state => state.set_status(:open)) == rule
  expect broken_by(floor, state => { _ = state.orders.update("t", it => it.skip("m0")) }) == rule
}

test "an order only loses the molds that no longer wait" {
  rule = "an order only loses the molds that no longer wait"
  var floor = with_molds(2)
  floor.orders.insert("t", samples.order_for(["m0"]))
  expect broken_by(floor, state => state.orders.put("t", samples.order_for([]))) == rule
  expect broken_by(floor, state => state.orders.put("t", samples.order_for(["m0", "m1"]))) == rule
  expect broken_by(floor, state => {
    state.orders.put("t", samples.order_for([]))
    state.set_fate("m0", :withdrawn)
  }) == ""
}
