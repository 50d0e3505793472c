// Works out what the furnace should tap, by planning a full ladle's run at each temperature that it
// can give.
import json { Json }
import ./cooling { Cooling, CoolingRate }
import ./planner { Candidate, Outset, Spot, Stop }
import ./units { Celsius, Grade, Position, Weight }
import ./walking { Pace }

pub type HoldSeconds = Int where 1 <= it <= 3_600

pub data NewOrder is Json {
  grade: Grade,
  capacity_kg: Weight,
  position: Position,
  coolest_c: Celsius,
  hottest_c: Celsius,
  cooling_c_per_min: CoolingRate = cooling.usual_rate,
  walk_m_per_min: Pace = walking.usual_pace,
  hold_seconds: HoldSeconds = 600,
} where 0 <= hottest_c - coolest_c <= 100, "hottest_c must be 0 to 100 above coolest_c"

const step_c = 5

// A temperature, and the run that a full ladle would get at it. Its times count from the claim.
pub data Trial { temperature_c: Celsius, run: List<Stop> }

// For claims: the ladle that an order is planned for. `trial_at` builds its own.
pub spec fn NewOrder.full_ladle(self, celsius: Celsius) -> Outset {
  Outset {
    grade: @grade,
    iron_kg: @capacity_kg,
    cooling: Cooling { read_c: celsius, read_at: 0, rate: @cooling_c_per_min },
    pace: @walk_m_per_min,
    start: Spot { position: @position, free_at: 0 },
  }
}

pub spec fn NewOrder.allows(self, celsius: Int) -> Bool {
  @coolest_c <= celsius <= @hottest_c and ((celsius - @coolest_c) % 5 == 0 or celsius == @hottest_c)
}

// Whether a run is worse than the best trial's, or only as good and no cooler.
spec fn yields_to(best: Trial, other: Trial) -> Bool {
  merit(other.run) < merit(best.run)
    or (merit(other.run) == merit(best.run) and other.temperature_c >= best.temperature_c)
}

// Returns the coolest trial whose run no other beats. `candidates` come oldest first.
pub fn best_trial(wanted: NewOrder, candidates: [Candidate]) -> Trial {
  claim wanted.allows(result.temperature_c)
  claim result == trial_at(result.temperature_c, wanted, candidates)
  claim every other: Celsius {
    if wanted.allows(other) { yields_to(result, trial_at(other, wanted, candidates)) }
  }

  var celsius = wanted.coolest_c, best = trial_at(celsius, wanted, candidates)
  while celsius < wanted.hottest_c {
    invariant wanted.allows(celsius) and wanted.allows(best.temperature_c)
    invariant best.temperature_c <= celsius
      and best == trial_at(best.temperature_c, wanted, candidates)
    invariant every other: Celsius {
      if wanted.allows(other) and other <= celsius {
        yields_to(best, trial_at(other, wanted, candidates))
      }
    }

    celsius = min(celsius + step_c, wanted.hottest_c)
    hotter = trial_at(celsius, wanted, candidates)
    if merit(hotter.run) > merit(best.run) { best = hotter }
  }

  best
}

pub fn trial_at(celsius: Celsius, wanted: NewOrder, candidates: [Candidate]) -> Trial {
  claim result.temperature_c == celsius
  claim result.run == planner.plan(wanted.full_ladle(celsius), candidates)

  full = Outset {
    grade: wanted.grade,
    iron_kg: wanted.capacity_kg,
    cooling: Cooling { read_c: celsius, read_at: 0, rate: wanted.cooling_c_per_min },
    pace: wanted.walk_m_per_min,
    start: Spot { position: wanted.position, free_at: 0 },
  }

  Trial { temperature_c: celsius, run: planner.plan(full, candidates) }
}

// Lists a run's molds from most demanding to least, so that the better run has the greater list.
fn merit(run: [Stop]) -> List<(Int, Int)> {
  demands = run.map(stop => planner.demand(stop.needs)).sorted()
  demands.map(((wall, coolness)) => (-wall, -coolness))
}
