// Orders a ladle's run. The most demanding molds are planned first, and their times are then fixed.
// Easier ones get the iron that's left, either afterward or while the crew would otherwise be
// waiting for the iron to cool.
import ./cooling { Cooling }
import ./mold { Needs }
import ./units { Amount, Grade, Position, Second }
import ./walking { Pace, can_walk }

// A ladle that can fill more is given them when it's planned again, as it is after each pour.
pub const max_stops = 500

pub data Candidate { mold_id: Text, needs: Needs }

// The crew starts to pour at `arrives_at`, and not before, since the iron may be too hot till then.
pub data Stop { mold_id: Text, needs: Needs, arrives_at: Second }

// Where a crew is, and when it can set out from there.
pub data Spot { position: Position, free_at: Second }

// All that the planner knows about a ladle.
pub data Outset { grade: Grade, iron_kg: Amount, cooling: Cooling, pace: Pace, start: Spot }

// ## What makes a run sound

pub spec fn suits(grade: Grade, cooling: Cooling, needs: Needs, at: Int) -> Bool {
  needs.grade == grade and cooling.is_between(needs.min_c, needs.max_c, at)
}

// Whether a crew can finish pouring at one stop, and then walk to the next in time.
spec fn can_follow(last: Stop, next: Stop, pace: Pace) -> Bool {
  seconds = next.arrives_at - last.arrives_at - last.needs.pour_seconds
  can_walk(last.needs.position, next.needs.position, pace, seconds)
}

pub spec fn is_walkable(start: Spot, pace: Pace, stops: [Stop]) -> Bool {
  every i, stop in stops {
    if i == 0 {
      can_walk(start.position, stop.needs.position, pace, stop.arrives_at - start.free_at)
    } else {
      can_follow(stops[i - 1], stop, pace)
    }
  }
}

spec fn is_among(stop: Stop, candidates: [Candidate]) -> Bool {
  any it in candidates { it.mold_id == stop.mold_id and it.needs == stop.needs }
}

// Whether there's no time at which a crew could pour this mold, even if it went straight there.
spec fn is_out_of_reach(outset: Outset, needs: Needs) -> Bool {
  needs.weight_kg > outset.iron_kg or every at: Int {
    not (suits(outset.grade, outset.cooling, needs, at)
      and can_walk(outset.start.position, needs.position, outset.pace, at - outset.start.free_at))
  }
}

// ## Planning

// `candidates` come oldest first, which settles ties.
pub fn plan(outset: Outset, candidates: [Candidate]) -> List<Stop> {
  claim every stop in result {
    suits(outset.grade, outset.cooling, stop.needs, stop.arrives_at)
  }

  claim result.sum(stop => stop.needs.weight_kg.units) <= outset.iron_kg.units
  claim is_walkable(outset.start, outset.pace, result)

  // The needs that were checked are the mold's own.
  claim every stop in result { is_among(stop, candidates) }

  // A crew is never left idle while there's a mold that it could pour.
  claim if result.is_empty() {
    every candidate in candidates { is_out_of_reach(outset, candidate.needs) }
  }

  var draft = Draft { outset, stops: [], spare_kg: outset.iron_kg }
  by_demand = candidates.sorted_by(candidate => demand(candidate.needs))
  groups = by_demand.chunks_by(candidate => demand(candidate.needs))
  for done, equals in groups {
    invariant if draft.stops.is_empty() {
      every group in groups[..done] {
        every candidate in group { is_out_of_reach(outset, candidate.needs) }
      }
    }

    draft.add_all(equals)
  }

  draft.stops
}

// Sorts the thinnest wall first, and then the mold that needs the hottest iron.
fn demand(needs: Needs) -> (Int, Int) { (needs.wall_mm.units, -needs.min_c) }

type Draft { outset: Outset, stops: List<Stop>, spare_kg: Amount }
  claim every stop in @stops {
    suits(@outset.grade, @outset.cooling, stop.needs, stop.arrives_at)
  }
  claim @stops.sum(stop => stop.needs.weight_kg.units) + @spare_kg.units == @outset.iron_kg.units
  claim is_walkable(@outset.start, @outset.pace, @stops)

// Adds as many as it can of some molds that are equally demanding.
fn Draft.add_all(edit self, equals: [Candidate]) {
  claim @outset == old @outset and @stops.size >= old @stops.size
  claim every stop in @stops { (old @stops).has(stop) or is_among(stop, equals) }
  claim if @stops.is_empty() {
    every it in equals { is_out_of_reach(@outset, it.needs) }
  }

  var left = equals.filter(candidate => @can_fill(candidate.needs))
  while @add_soonest(@stops.size, edit left) {
    invariant if @stops.is_empty() {
      every it in equals {
        left.has(it) or it.needs.grade != @outset.grade or it.needs.weight_kg > @outset.iron_kg
      }
    }
  }

  // The rest may fit into a wait for the iron to cool.
  var slot: Size = 0
  while slot < @stops.size and not left.is_empty() {
    if not @add_soonest(slot, edit left) { slot += 1 }
  }
}

// Of the molds that fit in after the first `slot` stops, moves the one that can be started soonest
// into the run. Returns false if none fits.
fn Draft.add_soonest(edit self, slot: Size, edit left: List<Candidate>) -> Bool {
  require slot <= @stops.size
  claim @outset == old @outset and @stops.size == old @stops.size + if result { 1 } else { 0 }
  claim every stop in @stops { (old @stops).has(stop) or is_among(stop, old left) }
  claim every it in left { (old left).has(it) }
  claim if not result { left == old left }
  claim if @stops.is_empty() {
    every it in left { is_out_of_reach(@outset, it.needs) }
  }

  if @stops.size >= max_stops { return false }
  index = left.find_min_by(candidate => @arrival(slot, candidate.needs) else Int.max_value())
    else return false
  arrives_at = @arrival(slot, left[index].needs) else return false
  Candidate { mold_id, needs } = left.remove(index)
  @spare_kg -= needs.weight_kg
  @stops.insert(slot, Stop { mold_id, needs, arrives_at })
  true
}

fn Draft.can_fill(self, needs: Needs) -> Bool {
  needs.grade == @outset.grade and needs.weight_kg <= @spare_kg
}

// Returns the earliest time that a mold can be started after the first `slot` stops, without
// delaying the next one.
fn Draft.arrival(self, slot: Size, needs: Needs) -> Int? {
  require slot <= @stops.size

  if not @can_fill(needs) { return none }
  from = if slot == 0 { @outset.start } else { @stops[slot - 1].end() }
  window = @outset.cooling.window(needs.min_c, needs.max_c)
  walk = walking.seconds_between(from.position, needs.position, @outset.pace)
  arrives_at = max(from.free_at + walk, window.opens)
  if arrives_at > window.closes { return none }

  if @stops.get(slot) is some(next) {
    onward = walking.seconds_between(needs.position, next.needs.position, @outset.pace)
    if arrives_at + needs.pour_seconds + onward > next.arrives_at { return none }
  }

  arrives_at
}

fn Stop.end(self) -> Spot {
  Spot { position: @needs.position, free_at: @arrives_at + @needs.pour_seconds }
}
