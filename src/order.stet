// A crew's order for a tap of the furnace, which keeps some molds for it while it's open.
import ./units { Celsius, Grade, Weight }

// What the furnace has been told, and for whom. None of it ever changes.
pub data Terms {
  crew_id: Text,
  grade: Grade,
  temperature_c: Celsius,
  weight_kg: Weight,
  expires_at: Moment,  // the start of a second
}

// `after_seconds` is the crew's arrival at the mold, counted from its claim.
pub data Turn { mold_id: Text, after_seconds: Int }

pub type Status = open | claimed(ladle_id: Text) | cancelled

// `turns` are in pouring order. They're frozen because each lookup copies the order.
pub data Order { terms: Terms, turns: Frozen<List<Turn>>, status: Status }

pub spec fn Order.lists(self, mold_id: Str) -> Bool {
  any turn in @turns.value { turn.mold_id == mold_id }
}

pub fn Order.ladle_id(self) -> Text? {
  if @status is :claimed(id) { id } else { none }
}

// Takes out a mold that no longer waits. The rest stays as it is, since the furnace has been told.
pub fn Order.skip(edit self, mold_id: Str) {
  @turns.edit_value(turns => turns.retain(turn => turn.mold_id != mold_id))
}
