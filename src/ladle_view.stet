// A ladle and its run, as they're sent to a client.
import json { Json }
import ./cooling { Cooling, Degrees }
import ./ladle { Ladle }
import ./mold { Millimetres }
import ./planner { Stop }
import ./units { Kg, Position }

// The iron is predicted to be within the mold's range from `arrive_at` until `pour_by`.
pub data StopView {
  mold_id: Text,
  position: Position,
  weight_kg: Kg,
  wall_mm: Millimetres,
  min_c: Int,
  max_c: Int,
  arrive_at: Moment,
  predicted_c: Degrees,
  pour_by: Moment,
  is_overdue: Bool,
}

pub data ReadingView { temperature_c: Int, taken_at: Moment, cooling_c_per_min: Degrees }

pub data LadleView {
  id: Text,
  label: Text?,
  crew_id: Text,
  claimed_at: Moment,
  closed_at: Moment?,
  grade: Text,
  weight_kg: Kg,
  poured_kg: Kg,
  spilled_kg: Kg,
  returned_kg: Kg,
  remaining_kg: Kg,
  spare_kg: Kg,
  reading: ReadingView,
  run: List<StopView>,
}

pub LadleView is Json

pub fn of(id: Str, stored: Ladle, now: Moment) -> LadleView {
  LadleView {
    id,
    label: stored.tap.label,
    crew_id: stored.tap.crew_id,
    claimed_at: stored.tap.claimed_at,
    closed_at: stored.closed_at,
    grade: stored.tap.grade,
    weight_kg: stored.tap.weight_kg,
    poured_kg: stored.poured_kg,
    spilled_kg: stored.spilled_kg,
    returned_kg: stored.returned_kg,
    remaining_kg: stored.remaining_kg,
    spare_kg: stored.spare_kg(),
    reading: ReadingView {
      temperature_c: stored.cooling.read_c,
      taken_at: Moment.from_seconds(stored.cooling.read_at),
      cooling_c_per_min: stored.cooling.rate,
    },
    run: stored.run.map(stop => stop_view(stop, stored.cooling, now)),
  }
}

fn stop_view(stop: Stop, iron: Cooling, now: Moment) -> StopView {
  pour_by = iron.window(stop.needs.min_c, stop.needs.max_c).closes
  StopView {
    mold_id: stop.mold_id,
    position: stop.needs.position,
    weight_kg: stop.needs.weight_kg,
    wall_mm: stop.needs.wall_mm,
    min_c: stop.needs.min_c,
    max_c: stop.needs.max_c,
    arrive_at: Moment.from_seconds(stop.arrives_at),
    predicted_c: iron.predicted(stop.arrives_at),
    pour_by: Moment.from_seconds(pour_by),
    is_overdue: now.seconds() > pour_by,
  }
}
