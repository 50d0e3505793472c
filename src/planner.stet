// Orders a ladle's run. The most demanding molds are planned first, and their times are then fixed.
// Each easier one gets the first time that's left, which may be while the crew would otherwise be
// waiting for the iron to cool.
part proofs/planner

import ./cooling { Cooling }
import ./mold { Needs }
import ./units { Amount, Grade, Position, Second }
import ./walking { Pace, can_walk }

// A ladle that can fill more is given them when it's planned again, as it is after each pour.
pub const max_stops = 500

pub data Candidate { mold_id: Text, needs: Needs }

// The crew starts to pour at `arrives_at`, and not before, since the iron may be too hot till then.
pub data Stop { mold_id: Text, needs: Needs, arrives_at: Second }

// Where a crew is, and when it can set out from there.
pub data Spot { position: Position, free_at: Second }

// All that the planner knows about a ladle.
pub data Outset { grade: Grade, iron_kg: Amount, cooling: Cooling, pace: Pace, start: Spot }

// ## What makes a run sound

pub spec fn suits(grade: Grade, cooling: Cooling, needs: Needs, at: Int) -> Bool {
  needs.grade == grade and cooling.is_between(needs.min_c, needs.max_c, at)
}

// Whether a crew can finish pouring at one stop, and then walk to the next in time.
spec fn can_follow(last: Stop, next: Stop, pace: Pace) -> Bool {
  seconds = next.arrives_at - last.arrives_at - last.needs.pour_seconds
  can_walk(last.needs.position, next.needs.position, pace, seconds)
}

pub spec fn is_walkable(start: Spot, pace: Pace, stops: [Stop]) -> Bool {
  every i, stop in stops {
    if i == 0 {
      can_walk(start.position, stop.needs.position, pace, stop.arrives_at - start.free_at)
    } else {
      can_follow(stops[i - 1], stop, pace)
    }
  }
}

// Whether any crew that has time for the stops of `was` has time for `stops`.
pub spec fn stays_walkable(was: [Stop], stops: [Stop]) -> Bool {
  every start: Spot {
    every pace: Pace {
      if is_walkable(start, pace, was) { is_walkable(start, pace, stops) }
    }
  }
}

pub spec fn is_among(stop: Stop, candidates: [Candidate]) -> Bool {
  any it in candidates { it.mold_id == stop.mold_id and it.needs == stop.needs }
}

// ## What makes a run fair to thin, demanding castings

// Whether `a` is thinner than `b`, or is as thin and needs hotter iron.
spec fn outranks(a: Needs, b: Needs) -> Bool {
  a.wall_mm < b.wall_mm or (a.wall_mm == b.wall_mm and a.min_c > b.min_c)
}

// Whether a crew that went straight to a mold could start it at this time.
spec fn is_reachable(outset: Outset, needs: Needs, at: Int) -> Bool {
  suits(outset.grade, outset.cooling, needs, at)
    and can_walk(outset.start.position, needs.position, outset.pace, at - outset.start.free_at)
}

// Whether there's time to pour a mold at `at` after a stop, or before it.
spec fn fits_after(stop: Stop, needs: Needs, at: Int, pace: Pace) -> Bool {
  seconds = at - stop.arrives_at - stop.needs.pour_seconds
  can_walk(stop.needs.position, needs.position, pace, seconds)
}

spec fn fits_before(stop: Stop, needs: Needs, at: Int, pace: Pace) -> Bool {
  can_walk(needs.position, stop.needs.position, pace, stop.arrives_at - at - needs.pour_seconds)
}

spec fn clashes(stop: Stop, needs: Needs, at: Int, pace: Pace) -> Bool {
  not fits_after(stop, needs, at, pace) and not fits_before(stop, needs, at, pace)
}

// Whether the stops that are at least as demanding as a mold leave it no iron, no time or no place
// in the run. Easier stops aren't counted, so they can't be the reason.
pub spec fn is_crowded_out(outset: Outset, stops: [Stop], needs: Needs) -> Bool {
  opaque
  rivals_kg = stops.sum(it => if outranks(needs, it.needs) { 0 } else { it.needs.weight_kg.units })
  rivals_kg + needs.weight_kg.units > outset.iron_kg.units
    or stops.count(it => not outranks(needs, it.needs)) >= 500  // not `max_stops`, which it checks
    or every at: Int {
      not is_reachable(outset, needs, at) or any it in stops {
        not outranks(needs, it.needs) and clashes(it, needs, at, outset.pace)
      }
    }
}

// Whether a stop has the first time that it could have. At any earlier one, the iron would be too
// hot, the crew couldn't be there yet, or an earlier stop that's at least as demanding would be in
// the way. Easier stops aren't counted, so they can't be the reason.
pub spec fn is_prompt(outset: Outset, stops: [Stop], stop: Stop) -> Bool {
  opaque
  every at: Int {
    at >= stop.arrives_at or not is_reachable(outset, stop.needs, at) or any it in stops {
      it.arrives_at < stop.arrives_at
        and not outranks(stop.needs, it.needs)
        and clashes(it, stop.needs, at, outset.pace)
    }
  }
}

// Whether a cut has to give iron to `a` before `b`.
spec fn is_served_before(a: Stop, b: Stop, second: Int) -> Bool {
  if a.arrives_at <= second {
    a.arrives_at < b.arrives_at
  } else {
    b.arrives_at > second and outranks(a.needs, b.needs)
  }
}

// The iron that's taken by the stops that needn't give way to this one.
spec fn rivals_units(stops: [Stop], stop: Stop, second: Int) -> Int {
  stops.sum(it => if is_served_before(stop, it, second) { 0 } else { it.needs.weight_kg.units })
}

// Whether `stops` has only stops of `was`, at their times, and lacks just those that there's too
// little iron for. The stops that have to give way to one aren't counted against it.
pub spec fn is_fair_cut(was: [Stop], iron_kg: Amount, second: Int, stops: [Stop]) -> Bool {
  (every stop in stops { was.has(stop) }) and every stop in was {
    stops.has(stop)
      or rivals_units(stops, stop, second) + stop.needs.weight_kg.units > iron_kg.units
  }
}

spec fn is_planned(candidate: Candidate, stops: [Stop]) -> Bool {
  any it in stops {
    it.mold_id == candidate.mold_id and it.needs == candidate.needs
  }
}

// ## Planning

// `candidates` come oldest first, which settles ties.
pub fn plan(outset: Outset, candidates: [Candidate]) -> List<Stop> {
  claim every stop in result {
    suits(outset.grade, outset.cooling, stop.needs, stop.arrives_at)
  }

  claim result.sum(stop => stop.needs.weight_kg.units) <= outset.iron_kg.units
  claim is_walkable(outset.start, outset.pace, result)

  // The needs that were checked are the mold's own.
  claim every stop in result { is_among(stop, candidates) }

  // A mold never loses its iron to an easier one, nor its turn. So a crew is never left idle while
  // there's a mold that it could pour.
  claim every it in candidates {
    is_planned(it, result) or is_crowded_out(outset, result, it.needs)
  }

  claim every stop in result { is_prompt(outset, result, stop) }

  var draft = Draft { outset, stops: [], spare_kg: outset.iron_kg }
  by_demand = candidates.sorted_by(candidate => demand(candidate.needs))
  groups = by_demand.chunks_by(candidate => demand(candidate.needs))
  proof groups_are_in_order(by_demand)
  prove every it in candidates {
    any group in groups { group.has(it) }
  }

  prove every group in groups {
    every it in group { candidates.has(it) }
  }

  for done, equals in groups {
    invariant every stop in draft.stops { is_among(stop, candidates) }
    invariant every group in groups[..done] { draft.has_settled(group) }
    invariant every j in done..groups.size { are_next(groups[j], draft.stops) }

    draft.add_all(equals)
  }

  prove draft.has_settled(candidates)
  draft.stops
}

// What's left of a run for a ladle that turns out at `second` to have only `iron_kg`. No stop
// moves.
pub fn cut(run: [Stop], iron_kg: Amount, second: Second) -> List<Stop> {
  claim result.sum(stop => stop.needs.weight_kg.units) <= iron_kg.units
  claim is_fair_cut(run, iron_kg, second, result)
  claim if run.sum(stop => stop.needs.weight_kg.units) <= iron_kg.units { result == run }
  claim stays_walkable(run, result)

  var kept = copy run, spare_kg: Amount = iron_kg
  queue = run.sorted_by(it => place_in_cut(it, second))
  spec var filled = List<Stop>()
  for done, stop in queue {
    invariant filled.sum(it => it.needs.weight_kg.units) + spare_kg.units == iron_kg.units
    invariant every it in filled { queue[..done].has(it) }
    invariant kept.sum(it => it.needs.weight_kg.units) + spare_kg.units
      == iron_kg.units + queue[done..].sum(it => it.needs.weight_kg.units)
    invariant every it: Stop {
      rivals_units(kept, it, second)
        == rivals_units(filled, it, second) + rivals_units(queue[done..], it, second)
    }

    invariant has_cut_fairly(run, iron_kg, second, kept, filled)
    invariant stays_walkable(run, kept)

    if stop.needs.weight_kg <= spare_kg {
      spare_kg -= stop.needs.weight_kg
      spec filled = filled + [stop]
    } else {
      prove every it in filled { not is_served_before(stop, it, second) }
      prove rivals_units(filled, stop, second) == filled.sum(it => it.needs.weight_kg.units)
      _ = kept.remove(kept.find(stop) else panic("each stop is only dropped once"))
    }
  }

  kept
}

// A stop whose time has come may already have been filled, so those sort first, in their order.
// The rest follow as in `plan`, and equals keep their order in the run.
fn place_in_cut(stop: Stop, second: Second) -> (Int, Int, Int) {
  (wall, coolness) = demand(stop.needs)
  if stop.arrives_at <= second { (0, stop.arrives_at, 0) } else { (1, wall, coolness) }
}

// Sorts the thinnest wall first, and then the mold that needs the hottest iron.
pub fn demand(needs: Needs) -> (Int, Int) { (needs.wall_mm.units, -needs.min_c) }

type Draft { outset: Outset, stops: List<Stop>, spare_kg: Amount }
  claim every stop in @stops {
    suits(@outset.grade, @outset.cooling, stop.needs, stop.arrives_at)
  }
  claim @stops.sum(stop => stop.needs.weight_kg.units) + @spare_kg.units == @outset.iron_kg.units
  claim is_walkable(@outset.start, @outset.pace, @stops)
  claim every stop in @stops { is_prompt(@outset, @stops, stop) }

// Adds as many as it can of some molds that are equally demanding.
fn Draft.add_all(edit self, equals: [Candidate]) {
  proved require are_next(equals, @stops)
  claim @builds_on(old self, equals)
  claim @has_settled(equals)

  var left = equals.filter(candidate => @can_fill(candidate.needs)), slot: Size = 0
  while slot <= @stops.size and not left.is_empty() {
    invariant @builds_on(old self, equals) and @has_left(left, equals)

    // The molds that are left fit no earlier gap, so the one that's added gets its first time.
    invariant @has_tried(slot, left)

    @add_soonest(slot, edit left)
    slot += 1
  }

  prove every it in equals {
    if left.has(it) or not @can_fill(it.needs) { is_crowded_out(@outset, @stops, it.needs) }
  } by {
    shut_out_everywhere(self, it.needs)
  }
}

// Of the molds that fit in after the first `slot` stops, moves the one that can be started soonest
// into the run, if there is one. None of the others can then fit in ahead of it.
fn Draft.add_soonest(edit self, slot: Size, edit left: List<Candidate>) {
  require slot <= @stops.size
  proved require are_next(left, @stops) and @has_tried(slot, left)
  claim @builds_on(old self, old left)
  claim every it in left { (old left).has(it) }
  claim every it in old left { left.has(it) or is_planned(it, @stops) }
  claim @has_tried(slot + 1, left)

  if @stops.size >= max_stops { return }
  index =
    left.find_min_by(candidate => @arrival(slot, candidate.needs) else Int.max_value()) else return
  arrives_at = @arrival(slot, left[index].needs) else return

  Candidate { mold_id, needs } = left.remove(index)
  @spare_kg -= needs.weight_kg
  @stops.insert(slot, Stop { mold_id, needs, arrives_at })
  proof starts_promptly(@outset, old @stops, slot, @stops[slot])
  prove every it in old @stops { is_prompt(@outset, @stops, it) } by {
    stays_prompt(@outset, old @stops, slot, @stops[slot], it)
  }

  prove every it in left { @shuts_out(slot, it.needs) } by {
    leaves_no_gap(@outset, @stops.get(slot - 1), @stops[slot], (old @stops).get(slot), it.needs)
  }

  prove every other: Needs {
    if is_crowded_out(@outset, old @stops, other) { is_crowded_out(@outset, @stops, other) }
  }
}

fn Draft.can_fill(self, needs: Needs) -> Bool {
  needs.grade == @outset.grade and needs.weight_kg <= @spare_kg
}

// Returns the earliest time that a mold can be started after the first `slot` stops, without
// delaying the next one.
fn Draft.arrival(self, slot: Size, needs: Needs) -> Int? {
  require slot <= @stops.size
  claim if result is none { @shuts_out(slot, needs) }
  claim if result is some(at) { is_first_after(@outset, @stops.get(slot - 1), needs, at) }

  if not @can_fill(needs) { return none }
  from = if slot == 0 { @outset.start } else { @stops[slot - 1].end() }
  window = @outset.cooling.window(needs.min_c, needs.max_c)
  walk = walking.seconds_between(from.position, needs.position, @outset.pace)
  arrives_at = max(from.free_at + walk, window.opens)
  if arrives_at > window.closes { return none }

  if @stops.get(slot) is some(next) {
    onward = walking.seconds_between(needs.position, next.needs.position, @outset.pace)
    if arrives_at + needs.pour_seconds + onward > next.arrives_at { return none }
  }

  arrives_at
}

fn Stop.end(self) -> Spot {
  Spot { position: @needs.position, free_at: @arrives_at + @needs.pour_seconds }
}
