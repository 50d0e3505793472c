// Values that several modules' tests start from.
import ./cooling { Cooling }
import ./ladle { Ladle, Claim }
import ./mold { Mold, Needs, Wall }
import ./order { Order, Terms, Turn }
import ./planner { Candidate, Spot }
import ./units { Celsius, Grade, Metres, Position, Weight }

// A mold that takes 30 seconds to pour.
pub fn needs(
  grade: Grade = "FG260",
  kg: Weight = 40,
  wall_mm: Wall = 10,
  min_c: Celsius = 1350,
  max_c: Celsius = 1450,
  x_m: Metres = 0,
) -> Needs {
  position = Position { x_m, y_m: 0 }
  Needs { grade, weight_kg: kg, min_c, max_c, wall_mm, pour_seconds: 30, position }
}

pub fn waiting_mold() -> Mold {
  Mold {
    part: "pump casing",
    needs: needs(),
    reported_by: "mala",
    reported_at: Moment.epoch(),
    fate: :waiting,
  }
}

// 100 kg at 1450 °C, with a run that's planned over these molds.
pub fn ladle_for(mold_ids: [Str], mold_needs: Needs = needs(), crew_id: Str = "kumar") -> Ladle {
  claimed = Claim {
    crew_id,
    claimed_at: Moment.epoch(),
    label: none,
    grade: "FG260",
    weight_kg: 100,
    pace: 60,
  }

  start = Spot { position: Position { x_m: 0, y_m: 0 }, free_at: 0 }
  var full = Ladle(claimed, Cooling { read_c: 1450, read_at: 0, rate: 10 }, start)
  full.replan(mold_ids.map(mold_id => Candidate { mold_id, needs: mold_needs }), 0)
  full
}

// An open order for these molds, which has ten minutes left.
pub fn order_for(mold_ids: [Str], crew_id: Str = "kumar") -> Order {
  terms = Terms {
    crew_id,
    grade: "FG260",
    temperature_c: 1450,
    weight_kg: 100,
    expires_at: Moment.epoch() + 10m,
  }

  turns = List.filled_by(mold_ids.size, i => Turn { mold_id: mold_ids[i], after_seconds: i * 30 })
  Order { terms, turns: Frozen.of(turns), status: :open }
}
