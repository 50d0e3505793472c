// The requests that the scripts in test/ send, and the parts of the replies that they read.
// Everything is FG260, and a crew starts at (0, 0).
import json { Json }
import web

// ## Replies

pub type Kg = Decimal(2)

pub data Page<Item: Owned> { items: List<Item> }
pub Page<Item: Json + Owned> is Json

pub data Mold is Json { id: Text, status: Text, ladle_id: Text?, min_c: Int, max_c: Int }

// A mold in a run or in an order.
pub data Stop is Json { mold_id: Text }

pub data Order is Json {
  id: Text,
  status: Text,
  temperature_c: Int,
  weight_kg: Kg,
  molds: List<Stop>,
}

pub data Ladle is Json {
  id: Text,
  claimed_kg: Kg,
  weight_kg: Kg,
  remaining_kg: Kg,
  run: List<Stop>,
}

pub data Casting is Json { ladle_id: Text, in_window: Bool, began_at: Moment? }

// ## Requests

fn position(x_m: Int) -> json.Writer { json.object().put("x_m", x_m).put("y_m", 0) }

// A mold of 2 kg and 1350 to 1450 °C, which takes a second to pour.
pub fn report_mold(molder: web.Client, wall_mm: Int, x_m: Int = 0, part: Str = "hub") -> Mold {
  body = json.object()
    .put("part", part)
    .put("grade", "FG260")
    .put("weight_kg", 2)
    .put("min_c", 1350)
    .put("max_c", 1450)
    .put("wall_mm", wall_mm)
    .put("pour_seconds", 1)
    .object("position", position(x_m))
  molder.post_json<Mold>("/molds", body.finish())
}

// The furnace's range begins at 1400 °C.
pub fn place_order(crew: web.Client, kg: Int, hottest_c: Int, c_per_min: Int = 10) -> Order {
  body = json.object()
    .put("grade", "FG260")
    .put("capacity_kg", kg)
    .put("coolest_c", 1400)
    .put("hottest_c", hottest_c)
    .put("cooling_c_per_min", c_per_min)
    .object("position", position(0))
  crew.post_json<Order>("/taps", body.finish())
}

// The iron is at 1450 °C.
pub fn claim_ladle(crew: web.Client, kg: Int, c_per_min: Int = 10) -> Ladle {
  body = json.object()
    .put("grade", "FG260")
    .put("weight_kg", kg)
    .put("temperature_c", 1450)
    .put("cooling_c_per_min", c_per_min)
    .object("position", position(0))
  crew.post_json<Ladle>("/ladles", body.finish())
}

pub data Pour is Json { mold_id: Text, off_run: Bool = false, began_at: Moment? = none }

pub fn report_pours(crew: web.Client, ladle_id: Str, take pours: List<Pour>) {
  _ = crew.post_json<Ladle>("/ladles/{ladle_id}/pours", json.object().put("pours", pours).finish())
}

pub fn correct_weight(crew: web.Client, ladle_id: Str, kg: Int) -> Ladle {
  crew.post_json<Ladle>("/ladles/{ladle_id}/weight", json.object().put("weight_kg", kg).finish())
}
