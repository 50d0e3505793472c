// A mold, and what it asks of the ladle that fills it.
import ./cooling { Degrees }
import ./units { Celsius, Grade, Position, Weight }

pub type Part = Text where not it.is_blank() and it.size <= 200, "must be 1 to 200 bytes of text"
pub type Millimetres = Decimal(1)
pub type Wall = Millimetres where 0.1 <= it <= 5_000
pub type PourSeconds = Int where 1 <= it <= 3_600

// `weight_kg` includes the gates and risers, and `wall_mm` is the casting's thinnest section.
pub data Needs {
  grade: Grade,
  weight_kg: Weight,
  min_c: Celsius,
  max_c: Celsius,
  wall_mm: Wall,
  pour_seconds: PourSeconds,
  position: Position,
} where min_c <= max_c, "min_c can't be above max_c"

// `planned_c` is none if the mold wasn't in the ladle's run. `in_window` says whether the iron was
// predicted within the mold's range at `began_at`. If the crew gave no time, it says whether the
// pour was reported while the iron could still have been.
pub data Casting {
  ladle_id: Text,
  poured_kg: Weight,
  reported_at: Moment,
  planned_c: Degrees?,
  in_window: Bool,
  began_at: Moment? = none,  // the start of a second
}

pub type Fate = waiting | poured(Casting) | withdrawn

pub data Mold { part: Part, needs: Needs, reported_by: Text, reported_at: Moment, fate: Fate }

pub fn Mold.casting(self) -> Casting? {
  if @fate is :poured(casting) { casting } else { none }
}
