// A crew's order for a tap of the furnace, which keeps some molds for it while it's open.
// Clients know an order as a tap, as in /taps and `tap_id`. The code always calls it an order.
import ./units { Celsius, Grade, Weight }

// What the furnace has been told, and for whom. None of it ever changes.
pub data Terms {
  crew_id: Text,
  grade: Grade,
  temperature_c: Celsius,
  weight_kg: Weight,
  expires_at: Moment,  // the start of a second
}

// `after_seconds` is the crew's arrival at the mold, counted from its claim.
pub data Turn { mold_id: Text, after_seconds: Int }

pub type Status = open | claimed(ladle_id: Text) | cancelled | lapsed

// `turns` are in pouring order. They're frozen because each lookup copies the order. `status` is
// as it was last saved, so ask `status_at`.
pub data Order { terms: Terms, turns: Frozen<List<Turn>>, status: Status }

pub spec fn Order.lists(self, mold_id: Str) -> Bool {
  any turn in @turns.value { turn.mold_id == mold_id }
}

// The claims' own definition of an open order.
pub spec fn Order.is_open_at(self, now: Moment) -> Bool {
  @status is :open and now < @terms.expires_at
}

// An order lapses on time, whether or not that has been saved yet.
pub fn Order.status_at(self, now: Moment) -> Status {
  if @status is :open and now >= @terms.expires_at { :lapsed } else { @status }
}

pub fn Order.ladle_id(self) -> Text? {
  if @status is :claimed(id) { id } else { none }
}

// Takes out a mold that no longer waits. The rest stays as it is, since the furnace has been told.
pub fn Order.skip(edit self, mold_id: Str) {
  @turns.edit_value(turns => turns.retain(turn => turn.mold_id != mold_id))
}
