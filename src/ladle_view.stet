// A ladle and its run, as they're sent to a client.
import json { Json }
import ./cooling { Cooling, Degrees }
import ./ladle { Ladle }
import ./mold { Millimetres }
import ./planner { Stop }
import ./units { Kg, Position }

// The iron is predicted to be within the mold's range from `arrive_at` until `pour_by`.
pub data StopView {
  mold_id: Text,
  position: Position,
  weight_kg: Kg,
  wall_mm: Millimetres,
  min_c: Int,
  max_c: Int,
  arrive_at: Moment,
  predicted_c: Degrees,
  pour_by: Moment,
  is_overdue: Bool,
}

pub data ReadingView { temperature_c: Int, taken_at: Moment, cooling_c_per_min: Degrees }

pub data LadleView {
  id: Text,
  label: Text?,
  crew_id: Text,
  claimed_at: Moment,
  closed_at: Moment?,
  grade: Text,
  weight_kg: Kg,
  claimed_kg: Kg,
  poured_kg: Kg,
  spilled_kg: Kg,
  returned_kg: Kg,
  remaining_kg: Kg,
  spare_kg: Kg,
  reading: ReadingView,
  run: List<StopView>,
}

pub LadleView is Json

spec fn shows(shown: StopView, stop: Stop, iron: Cooling, now: Moment) -> Bool {
  shown.mold_id == stop.mold_id
    and shown.position == stop.needs.position
    and shown.weight_kg == stop.needs.weight_kg
    and shown.min_c == stop.needs.min_c
    and shown.max_c == stop.needs.max_c
    and shown.arrive_at.seconds() == stop.arrives_at
    and shown.min_c * 10 <= shown.predicted_c.units <= shown.max_c * 10
    and iron.is_below(stop.needs.min_c, shown.pour_by.seconds() + 1)
    and shown.is_overdue == iron.is_below(stop.needs.min_c, now.seconds())
}

pub fn of(id: Str, stored: Ladle, now: Moment) -> LadleView {
  claim result.id == id and result.grade == stored.claimed.grade
  claim result.weight_kg == stored.weight_kg()
    and result.claimed_kg == stored.claimed.weight_kg
    and result.poured_kg == stored.poured_kg
    and result.spilled_kg == stored.spilled_kg
    and result.returned_kg == stored.returned_kg
    and result.remaining_kg == stored.remaining_kg
  claim result.spare_kg.units + stored.run.sum(it => it.needs.weight_kg.units)
    == stored.remaining_kg.units

  // The crew is shown the stops that were planned, in their order.
  claim result.run.size == stored.run.size
  claim every i, shown in result.run { shows(shown, stored.run[i], stored.cooling, now) }

  // A crew that pours whenever it's told that it may has iron within the range that it's shown.
  claim every shown in result.run {
    shown.arrive_at <= shown.pour_by and every at: Int {
      if shown.arrive_at.seconds() <= at <= shown.pour_by.seconds() {
        stored.cooling.is_between(shown.min_c, shown.max_c, at)
      }
    }
  }

  LadleView {
    id,
    label: stored.claimed.label,
    crew_id: stored.claimed.crew_id,
    claimed_at: stored.claimed.claimed_at,
    closed_at: stored.closed_at,
    grade: stored.claimed.grade,
    weight_kg: stored.weight_kg(),
    claimed_kg: stored.claimed.weight_kg,
    poured_kg: stored.poured_kg,
    spilled_kg: stored.spilled_kg,
    returned_kg: stored.returned_kg,
    remaining_kg: stored.remaining_kg,
    spare_kg: stored.spare_kg(),
    reading: ReadingView {
      temperature_c: stored.cooling.read_c,
      taken_at: Moment.from_seconds(stored.cooling.read_at),
      cooling_c_per_min: stored.cooling.rate,
    },
    run: stored.run.map(stop => stop_view(stop, stored.cooling, now)),
  }
}

fn stop_view(stop: Stop, iron: Cooling, now: Moment) -> StopView {
  pour_by = iron.window(stop.needs.min_c, stop.needs.max_c).closes
  StopView {
    mold_id: stop.mold_id,
    position: stop.needs.position,
    weight_kg: stop.needs.weight_kg,
    wall_mm: stop.needs.wall_mm,
    min_c: stop.needs.min_c,
    max_c: stop.needs.max_c,
    arrive_at: Moment.from_seconds(stop.arrives_at),
    predicted_c: iron.predicted(stop.arrives_at),
    pour_by: Moment.from_seconds(pour_by),
    is_overdue: now.seconds() > pour_by,
  }
}
