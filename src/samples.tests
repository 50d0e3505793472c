// Values that several modules' tests start from.
import ./mold { Mold, Needs, Wall }
import ./units { Celsius, Grade, Metres, Position, Weight }

// A mold that takes 30 seconds to pour.
pub fn needs(
  grade: Grade = "FG260",
  kg: Weight = 40,
  wall_mm: Wall = 10,
  min_c: Celsius = 1350,
  max_c: Celsius = 1450,
  x_m: Metres = 0,
) -> Needs {
  position = Position { x_m, y_m: 0 }
  Needs { grade, weight_kg: kg, min_c, max_c, wall_mm, pour_seconds: 30, position }
}

pub fn waiting_mold() -> Mold {
  Mold {
    part: "pump casing",
    needs: needs(),
    reported_by: "mala",
    reported_at: Moment.epoch(),
    fate: :waiting,
  }
}
