// Molds and ladles for tests to generate, and slow, plain ways to judge a run.
import ./cooling { Cooling }
import ./furnace { NewOrder, Trial }
import ./mold { Needs }
import ./planner { Candidate, Outset, Spot, Stop }
import ./units { Celsius, Kg, Position, Second }

// These ranges are small, so that molds often tie, and compete for iron and for time.
pub type Few = Int where 0 <= it <= 3
pub type Span = Int where 0 <= it <= 40

pub data SmallMold { wall: Few, size: Few, coldest: Span, width: Span, x: Span, y: Few, other: Few }
pub data SmallLadle { iron: Span, heat: Span, rate: Span, pace: Span, late: Span }
pub data SmallRange { coolest: Span, narrowing: Span }

pub fn SmallMold.needs(self) -> Needs {
  Needs {
    grade: if @other == 3 { "SG500/7" } else { "FG260" },
    weight_kg: units.Kg.units(500 + @size * 750),
    min_c: 1400 + @coldest / 8 * 8,
    max_c: 1400 + @coldest / 8 * 8 + @width,
    wall_mm: mold.Millimetres.units(30 + @wall * 10),
    pour_seconds: 5 + @size * 4,
    position: Position { x_m: @x - 20, y_m: @y },
  }
}

pub fn SmallLadle.outset(self) -> Outset {
  Outset {
    grade: "FG260",
    iron_kg: units.Kg.units(10_000 - @iron * 250),
    cooling: Cooling {
      read_c: 1460 - @heat,
      read_at: 0,
      rate: cooling.Degrees.units(30 + @rate * 7),
    },
    pace: 100 - @pace * 2,
    start: Spot { position: Position { x_m: 0, y_m: 0 }, free_at: @late },
  }
}

// The furnace's range runs from too cold for any small mold to too hot for them all.
pub fn SmallLadle.order(self, range: SmallRange) -> NewOrder {
  outset = @outset()
  NewOrder {
    grade: if @late % 5 == 4 { "SG500/7" } else { "FG260" },
    capacity_kg: max(outset.iron_kg, 1),
    position: Position { x_m: @late - 20, y_m: 2 },
    coolest_c: 1395 + range.coolest,
    hottest_c: 1395 + range.coolest + 100 - range.narrowing * 5 / 2,
    cooling_c_per_min: outset.cooling.rate,
    walk_m_per_min: outset.pace,
  }
}

pub fn numbered(molds: [Needs]) -> List<Candidate> {
  List.filled_by(molds.size, i => Candidate { mold_id: "{i}", needs: molds[i] })
}

pub fn is_harder(a: Needs, b: Needs) -> Bool {
  a.wall_mm < b.wall_mm or (a.wall_mm == b.wall_mm and a.min_c > b.min_c)
}

pub fn has_time(from: Position, to: Position, pace: Int, seconds: Int) -> Bool {
  ((from.x_m - to.x_m).abs() + (from.y_m - to.y_m).abs()) * 60 <= pace * seconds
}

// The iron's temperature, in 600ths of a degree.
pub fn parts_left(iron: Cooling, at: Int) -> Int {
  iron.read_c * 600 - iron.rate.units * (at - iron.read_at)
}

// The first time at which a mold could be added to a run without moving another stop. This tries
// every second, and calls nothing of the planner's.
pub fn first_room(outset: Outset, run: [Stop], extra: Needs) -> Int? {
  if extra.grade != outset.grade { return none }
  if run.sum(stop => stop.needs.weight_kg) + extra.weight_kg > outset.iron_kg { return none }

  // In 45 minutes, the hottest small ladle or order is too cold for any small mold.
  for at in outset.cooling.read_at..=outset.cooling.read_at + 2700 {
    parts = parts_left(outset.cooling, at)
    if parts < extra.min_c * 600 { break }
    if parts > extra.max_c * 600 { continue }
    is_clear = run.all(stop => {
      gap = if stop.arrives_at <= at {
        at - stop.arrives_at - stop.needs.pour_seconds
      } else {
        stop.arrives_at - at - extra.pour_seconds
      }

      has_time(stop.needs.position, extra.position, outset.pace, gap)
    })

    since_start = at - outset.start.free_at
    if is_clear and has_time(outset.start.position, extra.position, outset.pace, since_start) {
      return at
    }
  }

  none
}

// Each stop has to have the first time that's left by the others that are at least as demanding.
pub fn expect_thin_first(outset: Outset, run: [Stop]) {
  for stop in run {
    rivals = run.filter(it => it.mold_id != stop.mold_id and not is_harder(stop.needs, it.needs))
    expect first_room(outset, rivals, stop.needs) == stop.arrives_at
  }
}

pub fn full_ladle(wanted: NewOrder, celsius: Celsius, second: Second) -> Outset {
  Outset {
    grade: wanted.grade,
    iron_kg: wanted.capacity_kg,
    cooling: Cooling { read_c: celsius, read_at: second, rate: wanted.cooling_c_per_min },
    pace: wanted.walk_m_per_min,
    start: Spot { position: wanted.position, free_at: second },
  }
}

// Takes the most demanding mold out of a run.
fn take_hardest(edit run: List<Stop>) -> Needs? {
  index = try run.find_where(stop => not run.any(other => is_harder(other.needs, stop.needs)))
  run.remove(index).needs
}

// Which of these stops, in pouring order, is the next to be given iron in a correction.
fn next_served(stops: [Stop], second: Int) -> Int? {
  stops.find_where(it => it.arrives_at <= second)
    else stops.find_where(it => not stops.any(other => is_harder(other.needs, it.needs)))
}

// The stops that a ladle with only this much iron should keep. This calls nothing of the planner's.
pub fn slow_cut(run: [Stop], iron_kg: Kg, second: Int) -> List<Stop> {
  var undecided = copy run, filled = List<Stop>()
  while next_served(undecided, second) is some(index) {
    stop = undecided.remove(index)
    if filled.sum(it => it.needs.weight_kg) + stop.needs.weight_kg <= iron_kg { filled.push(stop) }
  }

  run.filter(stop => filled.has(stop))
}

fn is_better(take run: List<Stop>, take rival: List<Stop>) -> Bool {
  loop {
    own = take_hardest(edit run) else return false
    other = take_hardest(edit rival) else return true
    if is_harder(own, other) { return true }
    if is_harder(other, own) { return false }
  }
}

// What the furnace should tap. This calls the planner, but nothing of the furnace's.
pub fn slow_best_trial(wanted: NewOrder, candidates: [Candidate]) -> Trial {
  var trials = List<Trial>()
  for celsius in wanted.coolest_c..=wanted.hottest_c {
    if (celsius - wanted.coolest_c) % 5 != 0 and celsius != wanted.hottest_c { continue }
    run = planner.plan(full_ladle(wanted, celsius, 0), candidates)
    trials.push(Trial { temperature_c: celsius, run })
  }

  trials.first_where(trial => not trials.any(other => is_better(other.run, trial.run)))
    else panic("some run is unbeaten")
}
