// One filling of a ladle, from the crew's claim until it's empty. Only this module can change one,
// and each change has to keep the claims below.
import error
import server/store
import ./cooling { Cooling }
import ./planner { Candidate, Outset, Spot, Stop }
import ./units { Amount, Grade, Position, Second, Weight }
import ./walking { Pace }

pub type Label = Text where not it.is_blank() and it.size <= 200, "must be 1 to 200 bytes of text"

// What a crew's claim settles for good. `label` is the foundry's own name, such as a heat number.
// `weight_kg` is what clients see as `claimed_kg`, and the books go by `Ladle.weight_kg`.
pub data Claim {
  crew_id: Text,
  claimed_at: Moment,
  label: Label?,
  grade: Grade,
  weight_kg: Weight,
  pace: Pace,
}

pub type Ladle {
  pub readonly claimed: Claim,
  pub readonly cooling: Cooling,
  pub readonly start: Spot,  // where and when the run begins
  pub readonly run: List<Stop> = [],
  pub readonly remaining_kg: Amount,
  pub readonly poured_kg: Amount = 0,
  pub readonly spilled_kg: Amount = 0,
  pub readonly returned_kg: Amount = 0,
  pub readonly closed_at: Moment? = none,
  corrected_kg: Weight? = none,

  // The molds of its earlier runs. This is frozen because each lookup copies the ladle.
  earlier_molds: Frozen<Set<Text>> = Frozen.of(Set()),
}
  // Every kilogram is accounted for.
  claim (@corrected_kg else @claimed.weight_kg)
    == @poured_kg + @spilled_kg + @returned_kg + @remaining_kg
  claim if @closed_at is not none {
    (@corrected_kg else @claimed.weight_kg) == @poured_kg + @spilled_kg + @returned_kg
  }

  // Each mold has the ladle's grade, and the iron is within its range on arrival.
  claim every stop in @run {
    planner.suits(@claimed.grade, @cooling, stop.needs, stop.arrives_at)
  }

  // Those arrivals leave time for the walking and pouring before them.
  claim planner.is_walkable(@start, @claimed.pace, @run)

  // There's enough iron to fill every mold in the run.
  claim @run.sum(stop => stop.needs.weight_kg.units) <= @remaining_kg.units

  // Until it's closed, it remembers each waiting mold that has been in its run, and makes none up.
  claim every method except [skip, close] { @remembers(old self) }

// Saved data calls the claim "tap", so that name has to stay here, though it isn't an order.
pub Ladle is store.Row { claimed as "tap" }

pub spec fn Ladle.holds(self, mold_id: Str) -> Bool {
  any stop in @run { stop.mold_id == mold_id }
}

// Whether a waiting mold is in an open ladle's run, or ever has been.
pub fn Ladle.has_held(self, mold_id: Str) -> Bool {
  @earlier_molds.has(mold_id) or @run.any(stop => stop.mold_id == mold_id)
}

// For claims: what a run has to be planned from. `replan` builds its own, and is checked by this.
pub spec fn Ladle.outset(self) -> Outset {
  Outset {
    grade: @claimed.grade,
    iron_kg: @remaining_kg,
    cooling: @cooling,
    pace: @claimed.pace,
    start: @start,
  }
}

// For claims: whether this is the same filling as `was`, with these amounts booked since.
pub spec fn Ladle.has_booked(self, was: Ladle, poured: Int, spilled: Int, returned: Int) -> Bool {
  @claimed == was.claimed
    and @weight_kg() == was.weight_kg()
    and @poured_kg.units == was.poured_kg.units + poured
    and @spilled_kg.units == was.spilled_kg.units + spilled
    and @returned_kg.units == was.returned_kg.units + returned
}

// For claims: whether this has held just the molds that `was` had, and those now in its run.
pub spec fn Ladle.remembers(self, was: Ladle) -> Bool {
  every id: Text { @has_held(id) == (was.has_held(id) or @holds(id)) }
}

// For claims: whether the run sets out from `position` at `now`, on the same reading as `was`. It
// never sets out earlier than the last run did, which would count the iron as hotter again.
pub spec fn Ladle.resumes(self, was: Ladle, position: Position, now: Moment) -> Bool {
  @cooling == was.cooling
    and @closed_at is none
    and @start.position == position
    and @start.free_at == max(now.seconds(), was.start.free_at)
    and @remembers(was)
}

// For claims: whether this is `was` with another weight, and only as much of its run as that
// allows.
pub spec fn Ladle.is_corrected_from(self, was: Ladle, kg: Weight, second: Second) -> Bool {
  @weight_kg() == kg
    and @remaining_kg.units - was.remaining_kg.units == kg.units - was.weight_kg().units
    and planner.is_fair_cut(was.run, @remaining_kg, max(second, was.start.free_at), @run)
    and @remembers(was)
    and identical(self, Ladle {
      ..was,
      corrected_kg: @corrected_kg,
      remaining_kg: @remaining_kg,
      run: @run,
      earlier_molds: @earlier_molds,
    })
}

pub fn Ladle.new(take claimed: Claim, cooling: Cooling, start: Spot) -> Ladle {
  Ladle { remaining_kg: claimed.weight_kg, claimed, cooling, start }
}

// What the ladle held when it was full, as last corrected.
pub fn Ladle.weight_kg(self) -> Weight { @corrected_kg else @claimed.weight_kg }

// The iron that no mold in the run needs.
pub fn Ladle.spare_kg(self) -> Amount { @remaining_kg - @run.sum(stop => stop.needs.weight_kg) }

// The time to predict from. A clock that's set back doesn't make the iron hotter again.
pub fn Ladle.time_at(self, second: Second) -> Second { max(second, @start.free_at) }

// The first second in which a pour can have begun. A reading is only before the claim if the clock
// was set back in between.
pub fn Ladle.earliest_pour(self) -> Second { min(@claimed.claimed_at.seconds(), @cooling.read_at) }

// Replaces the run with one that sets out at `second`, from where the crew was last known to be.
pub fn Ladle.replan(edit self, candidates: [Candidate], second: Second) {
  claim @start.free_at == max(second, old @start.free_at) and @start.position == old @start.position
  claim identical(self, Ladle {
    ..old self,
    start: @start,
    run: @run,
    earlier_molds: @earlier_molds,
  })

  claim every stop in @run {
    planner.is_among(stop, candidates) and planner.is_prompt(@outset(), @run, stop)
  }

  claim every it in candidates {
    @holds(it.mold_id) or planner.is_crowded_out(@outset(), @run, it.needs)
  }

  @clear_run()
  @start.free_at = @time_at(second)
  outset = Outset {
    grade: @claimed.grade,
    iron_kg: @remaining_kg,
    cooling: @cooling,
    pace: @claimed.pace,
    start: @start,
  }

  @run = planner.plan(outset, candidates)
}

fn Ladle.clear_run(edit self) {
  if @run.is_empty() { return }
  mold_ids = @run.map(stop => stop.mold_id)
  @earlier_molds.edit_value(earlier => earlier.extend(mold_ids))
  @run = []
}

// Takes a mold that no longer waits out of the run. It isn't remembered, since nobody can book it
// now. The other stops keep their times, since the crew is acting on them.
pub fn Ladle.skip(edit self, mold_id: Str) {
  claim every id: Text { id == mold_id or @has_held(id) == (old self).has_held(id) }

  index = @run.find_where(stop => stop.mold_id == mold_id) else panic("the mold is in this run")
  _ = @run.remove(index)
}

// Predicts from a fresh reading. This empties the run, which has to be planned again.
pub fn Ladle.take_reading(edit self, cooling: Cooling, position: Position) {
  claim @cooling == cooling

  @clear_run()
  @cooling = cooling
  @start = Spot { position, free_at: cooling.read_at }
}

// Notes where the crew is. This empties the run, which has to be planned again.
pub fn Ladle.move_to(edit self, position: Position) {
  @clear_run()
  @start.position = position
}

// Books iron that went into a mold. This empties the run, which has to be planned again.
pub fn Ladle.pour(edit self, kg: Weight, position: Position) {
  claim fails == (kg > old @remaining_kg)
  claim if succeeds {
    @poured_kg == old @poured_kg + kg and @remaining_kg == old @remaining_kg - kg
  }

  if kg > @remaining_kg { fail not_enough_iron() }
  @move_to(position)
  @remaining_kg -= kg
  @poured_kg += kg
}

// Books iron that was lost. This empties the run, which has to be planned again.
pub fn Ladle.spill(edit self, kg: Weight) {
  claim fails == (kg > old @remaining_kg)
  claim if succeeds {
    @spilled_kg == old @spilled_kg + kg and @remaining_kg == old @remaining_kg - kg
  }

  if kg > @remaining_kg { fail not_enough_iron() }
  @clear_run()
  @remaining_kg -= kg
  @spilled_kg += kg
}

// Takes `kg` as what the ladle held when it was full. The crew is acting on the run, so that only
// loses the stops that can no longer be filled.
pub fn Ladle.correct_weight(edit self, kg: Weight, second: Second) {
  proved require @is_open()
  claim if succeeds { @is_corrected_from(old self, kg, second) }

  booked_kg = @weight_kg() - @remaining_kg
  if kg < booked_kg {
    fail error.conflict(
      "That's less than the {booked_kg} kg that's already been poured or spilled.",
      code: "not_enough_iron",
    )
  }

  kept = planner.cut(@run, kg - booked_kg, @time_at(second))
  @clear_run()  // so that it remembers the stops that are dropped
  @corrected_kg = kg
  @remaining_kg = kg - booked_kg
  @run = kept
}

// The crew has to account for exactly what's left, so that no difference is booked unseen.
pub fn Ladle.close(edit self, returned_kg: Amount, spilled_kg: Amount, now: Moment) {
  claim succeeds == (returned_kg + spilled_kg == old @remaining_kg)
  claim if succeeds {
    @returned_kg == old @returned_kg + returned_kg and @spilled_kg == old @spilled_kg + spilled_kg
  }

  claim if succeeds { @closed_at == now and @run.is_empty() }

  if returned_kg + spilled_kg != @remaining_kg {
    fail error.conflict(
      "What's returned and spilled has to add up to the {@remaining_kg} kg that's left.",
      code: "unbalanced",
    )
  }

  @run = []
  @earlier_molds = Frozen.of(Set())
  @remaining_kg = 0
  @returned_kg += returned_kg
  @spilled_kg += spilled_kg
  @closed_at = now
}

pub fn Ladle.is_open(self) -> Bool { @closed_at is none }

fn not_enough_iron() -> error.Error {
  error.conflict("That's more iron than the ladle has left.", code: "not_enough_iron")
}
