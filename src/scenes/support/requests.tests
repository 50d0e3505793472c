// The one way to build each request that the scenes send. Only a body that has to be misshapen, or
// whose exact text matters, is written out in its test. An optional field is only sent if it's
// given.
import json { Json }
import server/scenarios { Reply, TestClient }

pub fn person_json(name: Str, role: Str) -> Text {
  json.object().put("name", name).put("password", "{name} password").put("role", role).finish()
}

fn position(x_m: Int, y_m: Int) -> json.Writer { json.object().put("x_m", x_m).put("y_m", y_m) }

// Weights are floats here, so that a test can send one that the server has to refuse.
pub fn mold_json(
  grade: Str = "FG260",
  kg: F64 = 20,
  wall_mm: Int = 10,
  min_c: Int = 1380,
  max_c: Int = 1460,
  x_m: Int = 0,
  y_m: Int = 0,
  pour_seconds: Int = 10,
  part: Str = "hub",
) -> Text {
  json.object()
    .put("part", part)
    .put("grade", grade)
    .put("weight_kg", kg)
    .put("min_c", min_c)
    .put("max_c", max_c)
    .put("wall_mm", wall_mm)
    .put("pour_seconds", pour_seconds)
    .object("position", position(x_m, y_m))
    .finish()
}

// Returns the new mold's id.
pub fn report_mold(molder: TestClient, body: Str = mold_json()) -> Text {
  molder.post("/molds", body).text_at("id")
}

// At the server's usual rates, a ladle loses a degree every 6 seconds, and goes 50 metres a minute.
pub fn ladle_json(
  grade: Str = "FG260",
  kg: F64 = 100,
  celsius: Int = 1450,
  x_m: Int = 0,
  y_m: Int = 0,
  c_per_min: F64? = none,
  m_per_min: Int? = none,
  label: Str? = none,
) -> Text {
  var body = json.object()
    .put("grade", grade)
    .put("weight_kg", kg)
    .put("temperature_c", celsius)
    .object("position", position(x_m, y_m))
  if c_per_min is some(rate) { body = body.put("cooling_c_per_min", rate) }
  if m_per_min is some(pace) { body = body.put("walk_m_per_min", pace) }
  if label is some(text) { body = body.put("label", text) }
  body.finish()
}

// Returns the path of the crew's new ladle.
pub fn claim_ladle(crew: TestClient, body: Str = ladle_json()) -> Text {
  "/ladles/{crew.post("/ladles", body).text_at("id")}"
}

pub fn order_json(
  grade: Str = "FG260",
  kg: F64 = 100,
  coolest_c: Int = 1400,
  hottest_c: Int = 1480,
  c_per_min: F64? = none,
  m_per_min: Int? = none,
  hold_seconds: Int? = none,
) -> Text {
  var body = json.object()
    .put("grade", grade)
    .put("capacity_kg", kg)
    .put("coolest_c", coolest_c)
    .put("hottest_c", hottest_c)
    .object("position", position(0, 0))
  if c_per_min is some(rate) { body = body.put("cooling_c_per_min", rate) }
  if m_per_min is some(pace) { body = body.put("walk_m_per_min", pace) }
  if hold_seconds is some(seconds) { body = body.put("hold_seconds", seconds) }
  body.finish()
}

// ## Reports on a ladle
// Each takes the path that `claim_ladle` returned.

pub data Pour is Json { mold_id: Text, kg: F64?, off_run: Bool?, began_at: Moment? }

pub fn pour(
  mold_id: Str,
  kg: F64? = none,
  off_run: Bool? = none,
  began_at: Moment? = none,
) -> Pour {
  Pour { mold_id, kg, off_run, began_at }
}

pub fn report_pours(client: TestClient, ladle: Str, take pours: List<Pour>) -> Reply {
  client.post("{ladle}/pours", json.object().put("pours", pours).finish())
}

pub fn report_reading(
  client: TestClient,
  ladle: Str,
  celsius: Int,
  x_m: Int? = none,
  c_per_min: F64? = none,
) -> Reply {
  var body = json.object().put("temperature_c", celsius)
  if x_m is some(x) { body = body.object("position", position(x, 0)) }
  if c_per_min is some(rate) { body = body.put("cooling_c_per_min", rate) }
  client.post("{ladle}/readings", body.finish())
}

pub fn report_spill(client: TestClient, ladle: Str, kg: F64) -> Reply {
  client.post("{ladle}/spills", json.object().put("kg", kg).finish())
}

// Without a place, this sends no body at all.
pub fn replan(client: TestClient, ladle: Str, x_m: Int? = none) -> Reply {
  body = x_m.map(x => json.object().object("position", position(x, 0)).finish())
  client.post("{ladle}/replan", body else "")
}

pub fn correct_weight(client: TestClient, ladle: Str, kg: F64) -> Reply {
  client.post("{ladle}/weight", json.object().put("weight_kg", kg).finish())
}

pub fn close_ladle(
  client: TestClient,
  ladle: Str,
  returned_kg: F64,
  spilled_kg: F64? = none,
) -> Reply {
  var body = json.object().put("returned_kg", returned_kg)
  if spilled_kg is some(kg) { body = body.put("spilled_kg", kg) }
  client.post("{ladle}/close", body.finish())
}
