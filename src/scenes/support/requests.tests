// The one way to build each request that the scenes send. Only a body that has to be misshapen, or
// whose exact text matters, is written out in its test. An optional field is only sent if it's
// given.
import json
import server/scenarios { Reply, TestClient }

pub fn person_json(name: Str, role: Str) -> Text {
  json.object().put("name", name).put("password", "{name} password").put("role", role).finish()
}

fn position(x_m: Int, y_m: Int) -> json.Writer { json.object().put("x_m", x_m).put("y_m", y_m) }

// Weights are floats here, so that a test can send one that the server has to refuse.
pub fn mold_json(
  grade: Str = "FG260",
  kg: F64 = 20,
  wall_mm: Int = 10,
  min_c: Int = 1380,
  max_c: Int = 1460,
  x_m: Int = 0,
  y_m: Int = 0,
  pour_seconds: Int = 10,
  part: Str = "hub",
) -> Text {
  json.object()
    .put("part", part)
    .put("grade", grade)
    .put("weight_kg", kg)
    .put("min_c", min_c)
    .put("max_c", max_c)
    .put("wall_mm", wall_mm)
    .put("pour_seconds", pour_seconds)
    .object("position", position(x_m, y_m))
    .finish()
}

// Returns the new mold's id.
pub fn report_mold(molder: TestClient, body: Str = mold_json()) -> Text {
  molder.post("/molds", body).text_at("id")
}

// At the server's usual rates, a ladle loses a degree every 6 seconds, and goes 50 metres a minute.
pub fn ladle_json(
  grade: Str = "FG260",
  kg: F64 = 100,
  celsius: Int = 1450,
  x_m: Int = 0,
  y_m: Int = 0,
  c_per_min: F64? = none,
  m_per_min: Int? = none,
  label: Str? = none,
) -> Text {
  var body = json.object()
    .put("grade", grade)
    .put("weight_kg", kg)
    .put("temperature_c", celsius)
    .object("position", position(x_m, y_m))
  if c_per_min is some(rate) { body = body.put("cooling_c_per_min", rate) }
  if m_per_min is some(pace) { body = body.put("walk_m_per_min", pace) }
  if label is some(text) { body = body.put("label", text) }
  body.finish()
}

// Returns the path of the crew's new ladle.
pub fn claim_ladle(crew: TestClient, body: Str = ladle_json()) -> Text {
  "/ladles/{crew.post("/ladles", body).text_at("id")}"
}

pub fn order_json(
  grade: Str = "FG260",
  kg: F64 = 100,
  coolest_c: Int = 1400,
  hottest_c: Int = 1480,
  c_per_min: F64? = none,
  m_per_min: Int? = none,
  hold_seconds: Int? = none,
) -> Text {
  var body = json.object()
    .put("grade", grade)
    .put("capacity_kg", kg)
    .put("coolest_c", coolest_c)
    .put("hottest_c", hottest_c)
    .object("position", position(0, 0))
  if c_per_min is some(rate) { body = body.put("cooling_c_per_min", rate) }
  if m_per_min is some(pace) { body = body.put("walk_m_per_min", pace) }
  if hold_seconds is some(seconds) { body = body.put("hold_seconds", seconds) }
  body.finish()
}

// `more` is added to each pour's fields.
pub fn pours_json(mold_ids: [Str], more: Str = "") -> Text {
  pours = mold_ids.map(id => "\{\"mold_id\":\"{id}\"{more}}")
  "\{\"pours\":[{pours.join(",")}]}"
}

// Each pour is a mold's id, and the time of day at which it was begun, if it gives one.
pub fn timed_pours_json(pours: [(Str, Str?)]) -> Text {
  items = pours.map(((id, began)) => {
    more = if began is some(time) { ",\"began_at\":\"2027-03-01T{time}Z\"" } else { "" }
    "\{\"mold_id\":\"{id}\"{more}}"
  })

  "\{\"pours\":[{items.join(",")}]}"
}

pub fn correct(client: TestClient, ladle: Str, kg: Str) -> Reply {
  client.post("{ladle}/weight", "\{\"weight_kg\":{kg}}")
}
