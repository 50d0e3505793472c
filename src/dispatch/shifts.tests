// Generated shifts, in which three crews compete for molds. The books are kept here too, from the
// reports alone. They say which reports have to be refused, and every run is judged against them.
import error
import server/saved_state
import ../access { Role }
import ../cooling
import ../furnace { NewOrder, Trial }
import ../ladle { Ladle }
import ../mold { Mold, Needs }
import ../order { Order, Terms, Turn }
import ../planner { Candidate, Outset, Spot, Stop }
import ../samples
import ../small_floors {
  Few, SmallLadle, SmallMold, SmallRange, Span, first_room, has_time, is_harder,
}
import ../state { State }
import ../units { Kg, Position, Weight }
import ./ordering
import ./pouring { Pour }
import ./report_time { ReportTime }
import ./reports { Closing, NewLadle, Reading }
import ./settling

type Crew = kumar | selvi | raja

// Who sends a report of pours. A supervisor can carry a ladle too.
type Sender = its_crew | a_supervisor | its_crew_as_supervisor

// A step that names a crew is about its latest ladle, which may be closed.
type Step =
  | add_mold(SmallMold)
  | withdraw(mold: Span)
  | place_order(Crew, SmallLadle, SmallRange, hold: Span)
  | cancel_order(order: Span)
  | claim_work(Crew, SmallLadle, x: Span)
  | claim_ordered(Crew)  // just the ladle that its latest order describes
  | pour_next(Crew, count: Few, extra: Span, ages: [Span?; 4])
  | pour_off_run(Crew, mold: Span, is_confirmed: Bool, by: Sender)
  // waiting molds of its grade, each from its run or from outside it
  | pour_mixed(Crew, molds: [(Bool, Span); 3], by: Sender)
  // one that was once in its run, and is now in another's or reserved
  | pour_lost(Crew, mold: Span)
  | read(Crew, heat: Span, x: Span?, rate: Span?)
  | spill(Crew, size: Span)
  | correct_weight(Crew, size: Span)
  | replan(Crew, x: Span?)
  | close(Crew, spilled_share: Few, is_miscounted: Bool)
  | wait(seconds: Span)
  | set_clock_back(seconds: Span)

// ## The books

data BookedMold {
  needs: Needs,
  is_waiting: Bool = true,
  source: Text? = none,
  kg: Kg? = none,
  in_window: Bool? = none,
}

// `outset` is what the crew's reports say of its iron, its place and its time.
data BookedLadle {
  outset: Outset,
  claimed_at: Int,
  claimed_kg: Kg,
  weight_kg: Kg,
  ever_in_run: Set<Text> = Set(),
  poured_kg: Kg = 0,
  spilled_kg: Kg = 0,
  returned_kg: Kg = 0,
  is_open: Bool = true,
}

// `chosen_from` is the molds that were ready when it was placed.
data BookedOrder { order: Order, wanted: NewOrder, chosen_from: List<Candidate> }

type Shift {
  state: State = State {},
  now: Moment = Moment.epoch(),
  role: Role = :crew,  // of whoever takes this step
  user_id: Text = "",  // the same, if it's a report of pours
  molds: Map<Text, BookedMold> = Map(),
  ladles: Map<Text, BookedLadle> = Map(),
  latest: Map<Crew, Text> = Map(),
  orders: Map<Text, BookedOrder> = Map(),
}

fn Shift.run(self, id: Str) -> List<Stop> { @state.ladles.get(id)?.run else [] }

fn Shift.open_orders(self) -> List<Text> {
  @orders.keys().filter(id => {
    @orders[id].order.status is :open and @now < @orders[id].order.terms.expires_at
  })
}

fn Shift.open_order(self, crew: Crew) -> Text? {
  @open_orders().first_where(id => @orders[id].order.terms.crew_id == crew.name)
}

fn Shift.orders_reserving(self, mold_id: Str) -> List<Text> {
  @open_orders().filter(id => @orders[id].order.turns.any(turn => turn.mold_id == mold_id))
}

// A reserved mold counts as being in another run.
fn Shift.is_in_another_run(self, ladle_id: Str, mold_id: Str) -> Bool {
  @ladles.keys().any(id => id != ladle_id and @run(id).any(stop => stop.mold_id == mold_id))
    or not @orders_reserving(mold_id).is_empty()
}

fn Shift.ready_molds(self) -> List<Candidate> {
  ids = @molds.keys().filter(id => @molds[id].is_waiting and not @is_in_another_run("", id))
  ids.map(mold_id => Candidate { mold_id, needs: @molds[mold_id].needs })
}

fn Shift.leave_orders(edit self, mold_id: Str) {
  for id in @orders_reserving(mold_id) {
    edit booked = @orders[id].order
    booked.turns = Frozen.of(booked.turns.filter(turn => turn.mold_id != mold_id))
  }
}

// The id of one of the molds so far, or of the next, which doesn't exist yet.
fn Shift.pick_mold(self, number: Int) -> Text { "m{(number % (@molds.size + 1)).zero_pad(3)}" }

fn place(x: Span) -> Position { Position { x_m: x - 20, y_m: 2 } }

fn BookedLadle.earliest_pour(self) -> Int { min(@claimed_at, @outset.cooling.read_at) }

// A time from just after now back to just before a ladle's earliest pour.
fn Shift.began_at(self, id: Str, age: Span) -> Moment {
  span = @now - Moment.from_seconds(@ladles[id].earliest_pour())
  @now + 1s - (span + 1100ms) * age / 40
}

// A refusal's code. Where one code has two causes, this adds those that its message gives.
fn reason_for(refusal: error.Error) -> Text {
  if refusal.status == 404 { return "not_found" }
  if refusal.code != "in_another_run" { return refusal.code }
  blamed = ["tap order", "ladle"].filter(holder => refusal.public_message().contains(holder))
  "in_another_run: {blamed.join(", ")}"
}

// Makes a change as the server would, and returns whether it was saved. The refusal's reason, or ""
// for none, has to be the one that's expected.
fn Shift.attempt(
  edit self,
  expected: Str,
  change: fn(edit State, ReportTime) fails error.Error,
) -> Bool {
  var after = copy @state, tx = saved_state.fake_tx(@user_id, @now, @role.rank)
  change(edit after, ReportTime { stored: @now, clock: @now }) catch e {
    expect expected == reason_for(e)
    return false
  }

  expect expected == ""
  after.save_lapses(@now)
  saved_state.run_rules(@state, after, edit tx)
  expect tx.broken_rule is none
  @state = after
  still_open = @open_orders()
  for id in @orders.keys() {
    edit booked = @orders[id].order
    if booked.status is :open and not still_open.has(id) { booked.status = :lapsed }
  }

  true
}

// The same for a report on a ladle, which is refused first of all if that's closed.
fn Shift.report(
  edit self,
  id: Str,
  expected: Str,
  change: fn(edit State, ReportTime) -> Ladle fails error.Error,
) -> Bool {
  refusal = if @ladles[id].is_open { expected } else { "ladle_closed" }
  if not @attempt(refusal, (state, when) => { _ = change(edit state, when) }) { return false }
  edit start = @ladles[id].outset.start
  start.free_at = max(start.free_at, @now.seconds())
  true
}

// ## Steps
// Those that return a Bool say whether the ladle was given a new run.

fn Shift.add_mold(edit self, needs: Needs) {
  id = @pick_mold(@molds.size)
  _ = @attempt("", (state, _) => state.molds.insert(id, Mold { ..samples.waiting_mold(), needs }))
  @molds[id] = BookedMold { needs }
}

fn Shift.withdraw(edit self, id: Str) {
  refusal = match @molds.get(id) {
    none => "not_found"
    some(booked) => if booked.source is none { "" } else { "already_poured" }
  }

  if @attempt(refusal, (state, when) => settling.withdraw_mold(edit state, id, when.stored)) {
    @molds[id].is_waiting = false
    @leave_orders(id)
  }
}

fn Shift.place_order(edit self, crew: Crew, wanted: NewOrder) {
  (id, chosen_from) = ("t{@orders.size}", @ready_molds())
  best = small_floors.slow_best_trial(wanted, chosen_from)
  refusal = if @open_order(crew) is not none {
    "tap_open"
  } else if best.run.is_empty() {
    "nothing_to_pour"
  } else {
    ""
  }

  is_saved = @attempt(refusal, (state, when) => {
    chosen = ordering.choose_temperature(state, wanted, when.stored)
    _ = ordering.save_order(edit state, id, crew.name, wanted, chosen, when.stored)
  })

  if not is_saved { return }
  terms = Terms {
    crew_id: crew.name,
    grade: wanted.grade,
    temperature_c: best.temperature_c,
    weight_kg: best.run.sum(stop => stop.needs.weight_kg),
    expires_at: Moment.from_seconds(@now.seconds()) + wanted.hold_seconds * 1s,
  }

  turns = best.run.map(stop => Turn { mold_id: stop.mold_id, after_seconds: stop.arrives_at })
  placed = Order { terms, turns: Frozen.of(turns), status: :open }
  @orders[id] = BookedOrder { order: placed, wanted, chosen_from }
}

fn Shift.cancel_order(edit self, id: Str) {
  refusal = if @open_orders().has(id) {
    ""
  } else if @orders.has(id) {
    "tap_ended"
  } else {
    "not_found"
  }

  if @attempt(refusal, (state, when) => ordering.cancel_order(edit state, id, when.stored)) {
    @orders[id].order.status = :cancelled
  }
}

// If the floor is as it was, the ladle has to get just the order's molds and times.
fn Shift.claim_ordered(edit self, crew: Crew) -> Bool {
  id = @open_order(crew) else return false
  BookedOrder { order: placed, wanted, chosen_from } = copy @orders[id]
  is_floor_unchanged = chosen_from.all(it => @molds[it.mold_id].is_waiting)
    and @ready_molds() == chosen_from.filter(it => @orders_reserving(it.mold_id) != [id])
  full = small_floors.full_ladle(wanted, placed.terms.temperature_c, @now.seconds())
  if not @claim_work(crew, Outset { ..full, iron_kg: placed.terms.weight_kg }) { return false }

  if is_floor_unchanged {
    run = @run(@latest[crew])
    expect run.map(it => (it.mold_id, it.arrives_at - @now.seconds()))
      == placed.turns.map(it => (it.mold_id, it.after_seconds))
    expect @state.ladles.get(@latest[crew])?.spare_kg() == 0
  }

  true
}

fn Shift.fresh_outset(self, small: SmallLadle, position: Position) -> Outset {
  var outset = small.outset()
  outset.cooling.read_at = @now.seconds()
  outset.start = Spot { position, free_at: @now.seconds() }
  if small.late % 5 == 4 { outset.grade = "SG500/7" }
  outset
}

fn Shift.claim_work(edit self, crew: Crew, outset: Outset) -> Bool {
  new = NewLadle {
    grade: outset.grade,
    weight_kg: max(outset.iron_kg, 1),
    temperature_c: outset.cooling.read_c,
    position: outset.start.position,
    cooling_c_per_min: outset.cooling.rate,
    walk_m_per_min: outset.pace,
  }

  id = "l{@ladles.size}"
  is_busy = @latest.get(crew) is some(last) and @ladles[last].is_open
  is_saved = @attempt(if is_busy { "ladle_open" } else { "" }, (state, when) => {
    _ = reports.claim_work(edit state, id, crew.name, new, when)
  })

  if not is_saved { return false }
  @ladles[id] = BookedLadle {
    outset: Outset { ..outset, iron_kg: new.weight_kg },
    claimed_at: @now.seconds(),
    claimed_kg: new.weight_kg,
    weight_kg: new.weight_kg,
  }

  @latest[crew] = id
  if @open_order(crew) is some(order_id) { @orders[order_id].order.status = :claimed(id) }
  true
}

fn Shift.pour_refusal(self, id: Str, pours: [Pour]) -> Text {
  outset = @ladles[id].outset
  var left_kg: Kg = outset.iron_kg
  for pour in pours {
    booked = @molds.get(pour.mold_id) else return "unknown_mold"
    if not booked.is_waiting { return "not_waiting" }
    if booked.needs.grade != outset.grade { return "wrong_grade" }
    is_in_run = @run(id).any(stop => stop.mold_id == pour.mold_id)
    if not is_in_run and not pour.off_run { return "not_in_run" }
    may_take = @role is :supervisor or @ladles[id].ever_in_run.has(pour.mold_id)
    if @is_in_another_run(id, pour.mold_id) and not may_take {
      holder = if @orders_reserving(pour.mold_id).is_empty() { "ladle" } else { "tap order" }
      return "in_another_run: {holder}"
    }

    if pour.began_at is some(began) {
      is_too_late = began.seconds() > max(@now.seconds(), outset.start.free_at)
      if began.seconds() < @ladles[id].earliest_pour() or is_too_late { return "bad_time" }
    }

    left_kg -= pour.kg else booked.needs.weight_kg
    if left_kg < 0 { return "not_enough_iron" }
  }

  ""
}

// Whether the iron was in range as a pour began. `outset` starts at the time of the report.
fn is_in_window(outset: Outset, needs: Needs, began_at: Moment?) -> Bool {
  latest = began_at?.seconds() else outset.start.free_at
  earliest = if began_at is none { latest - needs.pour_seconds } else { latest }
  small_floors.parts_left(outset.cooling, latest) <= needs.max_c * 600
    and small_floors.parts_left(outset.cooling, earliest) >= needs.min_c * 600
}

fn Shift.pour(edit self, crew: Crew, pours: [Pour], by: Sender = :its_crew) -> Bool {
  id = @latest[crew]
  planned = @run(id).map(stop => stop.mold_id)
  if by is not :its_crew { @role = :supervisor }
  @user_id = if by is :a_supervisor { "head" } else { crew.name }
  (refusal, user_id, role) = (@pour_refusal(id, pours), @user_id, @role)
  is_saved = @report(id, refusal, (state, when) => {
    pouring.record_pours(edit state, id, pours, user_id, role, when)
  })

  if not is_saved { return false }
  for pour in pours {
    needs = @molds[pour.mold_id].needs
    kg = pour.kg else needs.weight_kg
    in_window = is_in_window(@ladles[id].outset, needs, pour.began_at)
    @molds[pour.mold_id] = BookedMold { needs, is_waiting: false, source: id, kg, in_window }
    @leave_orders(pour.mold_id)
    edit booked = @ladles[id]
    booked.poured_kg += kg
    booked.outset.iron_kg -= kg
    if by is not :a_supervisor or planned.has(pour.mold_id) {
      booked.outset.start.position = needs.position
    }
  }

  true
}

// Each pick says whether its mold is in the ladle's run, and which of those it is.
fn Shift.mixed_pours(self, id: Str, picks: [(Bool, Span)]) -> List<Pour> {
  var pours = List<Pour>()
  for (is_in_run, number) in picks {
    choices = @molds.keys().filter(it => {
      @molds[it].is_waiting
        and @molds[it].needs.grade == @ladles[id].outset.grade
        and @run(id).any(stop => stop.mold_id == it) == is_in_run
        and not pours.any(pour => pour.mold_id == it)
    })

    if choices.is_empty() { continue }
    pours.push(Pour { mold_id: choices[number % choices.size], kg: 1, off_run: true })
  }

  pours
}

fn Shift.read(edit self, id: Str, reading: Reading) -> Bool {
  if not @report(id, "", (state, when) => reports.record_reading(edit state, id, reading, when)) {
    return false
  }

  edit outset = @ladles[id].outset
  outset.cooling.read_c = reading.temperature_c
  outset.cooling.read_at = @now.seconds()
  outset.start.free_at = @now.seconds()
  if reading.cooling_c_per_min is some(rate) { outset.cooling.rate = rate }
  if reading.position is some(position) { outset.start.position = position }
  true
}

fn Shift.replan(edit self, id: Str, position: Position?) -> Bool {
  if not @report(id, "", (state, when) => reports.replan(edit state, id, position, when)) {
    return false
  }

  if position is some(here) { @ladles[id].outset.start.position = here }
  true
}

fn Shift.spill(edit self, id: Str, kg: Weight) -> Bool {
  refusal = if kg > @ladles[id].outset.iron_kg { "not_enough_iron" } else { "" }
  if not @report(id, refusal, (state, when) => reports.record_spill(edit state, id, kg, when)) {
    return false
  }

  @ladles[id].spilled_kg += kg
  @ladles[id].outset.iron_kg -= kg
  true
}

fn Shift.correct_weight(edit self, id: Str, kg: Weight) {
  left_kg = @ladles[id].outset.iron_kg + kg - @ladles[id].weight_kg
  refusal = if not @ladles[id].is_open {
    "ladle_closed"
  } else if left_kg < 0 {
    "not_enough_iron"
  } else {
    ""
  }

  if @attempt(refusal, (state, when) => { _ = reports.correct_weight(edit state, id, kg, when) }) {
    @ladles[id].weight_kg = kg
    @ladles[id].outset.iron_kg = left_kg
  }
}

fn Shift.close(edit self, id: Str, spilled_share: Few, is_miscounted: Bool) {
  left_kg = @ladles[id].outset.iron_kg
  spilled_kg = Kg.units(left_kg.units * spilled_share / 3)
  returned_kg = left_kg - spilled_kg + Kg.units(if is_miscounted { 1 } else { 0 })
  (closing, refusal) =
    (Closing { returned_kg, spilled_kg }, if is_miscounted { "unbalanced" } else { "" })
  if not @report(
    id,
    refusal,
    (state, when) => reports.close(edit state, id, closing, when.stored),
  ) {
    return
  }

  edit booked = @ladles[id]
  booked.spilled_kg += spilled_kg
  booked.returned_kg += returned_kg
  booked.outset.iron_kg = 0
  booked.is_open = false
}

// Returns the crew that was given a new run, if any was.
fn Shift.apply(edit self, step: Step) -> Crew? {
  match step {
    :add_mold(small) => @add_mold(small.needs())
    :withdraw(number) => @withdraw(@pick_mold(number))
    :place_order(crew, small, range, hold) => {
      @place_order(crew, NewOrder { ..small.order(range), hold_seconds: 121 - hold * 3 })
    }
    :cancel_order(number) => @cancel_order("t{number % (@orders.size + 1)}")
    :claim_work(crew, small, x) => {
      if @claim_work(crew, @fresh_outset(small, place(x))) { return crew }
    }
    :claim_ordered(crew) => if @claim_ordered(crew) { return crew }
    :pour_next(crew, count, extra, ages) => {
      stops = @run(@latest[crew])
      pours = List.filled_by(min(count + 1, stops.size), i => {
        kg = stops[i].needs.weight_kg + Kg.units(extra * 50 - 400)
        Pour {
          mold_id: stops[i].mold_id,
          kg: if extra == 0 { none } else { kg },
          began_at: ages[i].map(age => @began_at(@latest[crew], age)),
        }
      })

      if not pours.is_empty() and @pour(crew, pours) { return crew }
    }
    :pour_off_run(crew, number, off_run, by) => {
      if @pour(crew, [Pour { mold_id: @pick_mold(number), off_run }], by) { return crew }
    }
    :pour_mixed(crew, molds, by) => {
      pours = @mixed_pours(@latest[crew], molds)
      if not pours.is_empty() and @pour(crew, pours, by) { return crew }
    }
    :pour_lost(crew, number) => {
      id = @latest[crew]
      lost = @ladles[id].ever_in_run.keys().filter(mold_id => @is_in_another_run(id, mold_id))
      if lost.is_empty() { return none }
      if @pour(crew, [Pour { mold_id: lost[number % lost.size], off_run: true }]) { return crew }
    }
    :read(crew, heat, x, rate) => {
      reading = Reading {
        temperature_c: 1460 - heat,
        position: x.map(it => place(it)),
        cooling_c_per_min: rate.map(it => cooling.Degrees.units(30 + it * 7)),
      }

      if @read(@latest[crew], reading) { return crew }
    }
    :spill(crew, size) => if @spill(@latest[crew], Kg.units(1 + size * 200)) { return crew }
    :correct_weight(crew, size) => { @correct_weight(@latest[crew], Kg.units(max(size * 250, 1))) }
    :replan(crew, x) => if @replan(@latest[crew], x.map(it => place(it))) { return crew }
    :close(crew, share, is_miscounted) => @close(@latest[crew], share, is_miscounted)
    :wait(seconds) => @now += seconds * 1500ms
    :set_clock_back(seconds) => @now -= seconds * 3s
  }

  none
}

// ## What has to hold after each step

fn Shift.expect_agreement(self) {
  var assigned = Set<Text>()
  for id, booked in @ladles {
    saved = @state.ladles.get(id) else panic("the ladle wasn't saved")
    expect saved.poured_kg == booked.poured_kg and saved.spilled_kg == booked.spilled_kg
    expect saved.returned_kg == booked.returned_kg and saved.remaining_kg == booked.outset.iron_kg
    expect saved.weight_kg() == booked.weight_kg and saved.claimed.weight_kg == booked.claimed_kg
    expect saved.is_open() == booked.is_open
    expect saved.start.position == booked.outset.start.position
    if booked.is_open {
      waiting = @molds.keys().filter(it => @molds[it].is_waiting)
      expect waiting.all(it => saved.has_held(it) == booked.ever_in_run.has(it))
    }

    expect_pourable(booked.outset, saved.run)
    for stop in saved.run {
      expect not assigned.has(stop.mold_id)
      expect @molds[stop.mold_id].is_waiting and @molds[stop.mold_id].needs == stop.needs
      expect @orders_reserving(stop.mold_id).is_empty()
      assigned.add(stop.mold_id)
    }
  }

  for id, booked in @molds {
    saved = @state.molds.get(id) else panic("the mold wasn't saved")
    expect (saved.fate is :waiting) == booked.is_waiting
    expect saved.casting()?.ladle_id == booked.source and saved.casting()?.poured_kg == booked.kg
    expect saved.casting()?.in_window == booked.in_window
    expect @orders_reserving(id).size <= 1
    expect @state.order_reserving(id, @now) == @orders_reserving(id).first()
  }

  for id, booked in @orders { expect @state.orders.get(id) == booked.order }
}

fn expect_pourable(outset: Outset, run: [Stop]) {
  expect run.sum(stop => stop.needs.weight_kg) <= outset.iron_kg
  var crew = outset.start
  for Stop { needs, arrives_at, .. } in run {
    parts = small_floors.parts_left(outset.cooling, arrives_at)
    expect needs.grade == outset.grade and needs.min_c * 600 <= parts <= needs.max_c * 600
    expect has_time(crew.position, needs.position, outset.pace, arrives_at - crew.free_at)
    crew = Spot { position: needs.position, free_at: arrives_at + needs.pour_seconds }
  }
}

// A mold that's free is only left out of a new run if those at least as demanding leave no room.
fn Shift.expect_nothing_passed_over(self, ladle_id: Str) {
  assigned = Set.of(@ladles.keys().flat_map(id => @run(id).map(stop => stop.mold_id)))
  for id, booked in @molds {
    if not booked.is_waiting or assigned.has(id) { continue }
    if not @orders_reserving(id).is_empty() { continue }
    rivals = @run(ladle_id).filter(stop => not is_harder(booked.needs, stop.needs))
    expect first_room(@ladles[ladle_id].outset, rivals, booked.needs) is none
  }
}

fn Shift.take_step(edit self, step: Step) {
  runs_before = Map.of(@ladles.keys(), id => (id, @run(id)))
  @role = :crew
  replanned = @apply(step).map(crew => @latest[crew])
  if replanned is some(id) {
    for stop in copy @run(id) { @ladles[id].ever_in_run.add(stop.mold_id) }
  }

  @expect_agreement()
  if replanned is some(id) {
    @expect_nothing_passed_over(id)
    small_floors.expect_thin_first(@ladles[id].outset, @run(id))
  }

  // Any other run only loses the molds that no longer wait, or that a correction leaves no iron
  // for.
  for id, run in runs_before {
    if replanned == id or not @ladles[id].is_open { continue }
    waiting = run.filter(stop => @molds[stop.mold_id].is_waiting)
    Outset { iron_kg, start, .. } = @ladles[id].outset
    expect @run(id) == small_floors.slow_cut(waiting, iron_kg, max(@now.seconds(), start.free_at))
  }
}

test "on any shift, each run suits what its crew reported, and the books match the reports" (
  molds: [SmallMold; 10],
  ladles: [SmallLadle; 3],
  steps: List<Step>,
) {
  var shift = Shift {}
  for small in molds { shift.take_step(:add_mold(small)) }
  for i, crew in Crew.all { shift.take_step(:claim_work(crew, ladles[i], 20)) }
  for step in steps { shift.take_step(step) }

  // Whatever has happened, each crew can empty its ladle and start another.
  for i, crew in Crew.all {
    shift.take_step(:close(crew, 0, false))
    shift.take_step(:claim_work(crew, ladles[i], 20))
  }
}

test "if a crew keeps to its run unreported, a correction frees nothing that it has filled" (
  molds: [SmallMold; 10],
  small: SmallLadle,
  seconds: [Span; 3],
  size: Span,
) {
  var shift = Shift {}
  for it in molds { shift.take_step(:add_mold(it)) }
  shift.take_step(:claim_work(:kumar, small, 20))
  id = shift.latest[:kumar]
  planned = shift.run(id)
  for it in seconds { shift.take_step(:wait(it)) }
  shift.take_step(:correct_weight(:kumar, size))

  var really_left_kg = shift.ladles[id].weight_kg
  for stop in planned {
    if stop.arrives_at > shift.now.seconds() or stop.needs.weight_kg > really_left_kg { continue }
    really_left_kg -= stop.needs.weight_kg
    expect shift.run(id).has(stop)
  }

  ahead = shift.run(id).filter(stop => stop.arrives_at > shift.now.seconds())
  expect ahead.sum(stop => stop.needs.weight_kg) <= really_left_kg
}

// Here the crews begin with orders, so that most steps meet a reserved mold.
test "on any shift, an order holds its molds until it ends, and its ladle gets what it was told" (
  molds: [SmallMold; 10],
  ladles: [SmallLadle; 3],
  ranges: [SmallRange; 3],
  holds: [Span; 3],
  steps: List<Step>,
) {
  var shift = Shift {}
  for i, crew in Crew.all { shift.take_step(:claim_work(crew, ladles[i], 20)) }
  for small in molds { shift.take_step(:add_mold(small)) }
  for i, crew in Crew.all {
    shift.take_step(:place_order(crew, ladles[i], ranges[i], holds[i]))
  }

  for step in steps { shift.take_step(step) }

  for i, crew in Crew.all {
    shift.take_step(:close(crew, 0, false))
    shift.take_step(:place_order(crew, ladles[i], ranges[i], 0))
    shift.take_step(:wait(holds[i]))
    shift.take_step(:claim_ordered(crew))
  }
}

test "whatever happens while a tap is chosen, it's saved with the run that a full ladle would get" (
  molds: [SmallMold; 10],
  small: SmallLadle,
  range: SmallRange,
  steps: [Step; 3],
  is_swept: Bool,
) {
  var shift = Shift {}
  for crew in Crew.all { shift.take_step(:claim_work(crew, small, 20)) }
  for it in molds { shift.take_step(:add_mold(it)) }
  wanted = small.order(range)
  chosen = ordering.choose_temperature(shift.state, wanted, shift.now)
  for step in steps { shift.take_step(step) }

  // The molds that suit the chosen temperature may all have gone.
  full = small_floors.full_ladle(wanted, chosen.temperature_c, 0)
  if is_swept {
    for it in shift.ready_molds() {
      if first_room(full, [], it.needs) is not none { shift.withdraw(it.mold_id) }
    }
  }

  ready = shift.ready_molds()
  expect ordering.has_lost_molds(shift.state, chosen, shift.now)
    == chosen.run.any(stop => not ready.any(it => it.mold_id == stop.mold_id))

  var expected = Trial { ..chosen, run: planner.plan(full, ready) }
  if expected.run.is_empty() { expected = small_floors.slow_best_trial(wanted, ready) }
  refusal = if chosen.run.is_empty() or expected.run.is_empty() { "nothing_to_pour" } else { "" }
  _ = shift.attempt(refusal, (state, when) => {
    placed = ordering.save_order(edit state, "late", "head", wanted, chosen, when.stored)
    expect state.orders.get("late") == placed
    expect placed.terms.temperature_c == expected.temperature_c
    expect placed.turns.map(it => (it.mold_id, it.after_seconds))
      == expected.run.map(it => (it.mold_id, Int(it.arrives_at)))
  })
}

test "an order whose molds have all gone is given another temperature, if one has a run" {
  var shift = Shift {}
  shift.add_mold(samples.needs(kg: 100, wall_mm: 3))
  shift.add_mold(samples.needs(min_c: 1441))
  wanted = NewOrder {
    grade: "FG260",
    capacity_kg: 100,
    position: samples.needs().position,
    coolest_c: 1400,
    hottest_c: 1480,
  }

  chosen = ordering.choose_temperature(shift.state, wanted, shift.now)
  expect chosen.temperature_c == 1400
  shift.withdraw("m000")
  placed = ordering.save_order(edit shift.state, "t", "kumar", wanted, chosen, shift.now)
  expect placed.terms.temperature_c == 1445 and placed.turns.map(it => it.mold_id) == ["m001"]
}
