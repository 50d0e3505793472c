// Works out what the furnace should tap, by planning a full ladle's run at each temperature that it
// can give.
import json { Json }
import ./cooling { Cooling, CoolingRate }
import ./planner { Candidate, Outset, Spot, Stop }
import ./units { Celsius, Grade, Position, Weight }
import ./walking { Pace }

pub type HoldSeconds = Int where 1 <= it <= 3_600

pub data NewOrder is Json {
  grade: Grade,
  capacity_kg: Weight,
  position: Position,
  coolest_c: Celsius,
  hottest_c: Celsius,
  cooling_c_per_min: CoolingRate = cooling.usual_rate,
  walk_m_per_min: Pace = walking.usual_pace,
  hold_seconds: HoldSeconds = 600,
} where 0 <= hottest_c - coolest_c <= 100, "hottest_c must be 0 to 100 above coolest_c"

const step_c = 5

// A temperature, and the run that a full ladle would get at it. Its times count from the claim.
pub data Trial { temperature_c: Celsius, run: List<Stop> }

// Returns the coolest trial whose run no other beats. `candidates` come oldest first.
pub fn best_trial(wanted: NewOrder, candidates: [Candidate]) -> Trial {
  var celsius = wanted.coolest_c, best = trial_at(celsius, wanted, candidates)
  while celsius < wanted.hottest_c {
    celsius = min(celsius + step_c, wanted.hottest_c)
    hotter = trial_at(celsius, wanted, candidates)
    if merit(hotter.run) > merit(best.run) { best = hotter }
  }

  best
}

pub fn trial_at(celsius: Celsius, wanted: NewOrder, candidates: [Candidate]) -> Trial {
  full = Outset {
    grade: wanted.grade,
    iron_kg: wanted.capacity_kg,
    cooling: Cooling { read_c: celsius, read_at: 0, rate: wanted.cooling_c_per_min },
    pace: wanted.walk_m_per_min,
    start: Spot { position: wanted.position, free_at: 0 },
  }

  Trial { temperature_c: celsius, run: planner.plan(full, candidates) }
}

// Lists a run's molds from most demanding to least, so that the better run has the greater list.
fn merit(run: [Stop]) -> List<(Int, Int)> {
  demands = run.map(stop => planner.demand(stop.needs)).sorted()
  demands.map(((wall, coolness)) => (-wall, -coolness))
}
