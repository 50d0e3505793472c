// Builds the requests that the scenes send.
import json
import server/scenarios { Reply, TestClient }

pub fn person_json(name: Str, role: Str) -> Text {
  json.object().put("name", name).put("password", "{name} password").put("role", role).finish()
}

pub fn mold_json(
  part: Str = "pump casing",
  grade: Str = "FG260",
  kg: Int = 40,
  wall_mm: Int = 10,
  min_c: Int = 1350,
  max_c: Int = 1450,
  x_m: Int = 0,
  pour_seconds: Int = 30,
  y_m: Int = 0,
) -> Text {
  json.object()
    .put("part", part)
    .put("grade", grade)
    .put("weight_kg", kg)
    .put("min_c", min_c)
    .put("max_c", max_c)
    .put("wall_mm", wall_mm)
    .put("pour_seconds", pour_seconds)
    .object("position", json.object().put("x_m", x_m).put("y_m", y_m))
    .finish()
}

// A mold that takes 20 kg and one second.
pub fn small_mold(wall_mm: Int = 10, min_c: Int = 1380, max_c: Int = 1460, x_m: Int = 0) -> Text {
  mold_json(kg: 20, wall_mm: wall_mm, min_c: min_c, max_c: max_c, x_m: x_m, pour_seconds: 1)
}

// A mold that takes 10 seconds.
pub fn quick_mold(
  kg: Int = 20,
  wall_mm: Int = 10,
  min_c: Int = 1380,
  max_c: Int = 1460,
  x_m: Int = 0,
  y_m: Int = 0,
) -> Text {
  mold_json("hub", "FG260", kg, wall_mm, min_c, max_c, x_m, pour_seconds: 10, y_m: y_m)
}

// Returns the new mold's id.
pub fn report(molder: TestClient, body: Str) -> Text { molder.post("/molds", body).text_at("id") }

// `more` is added to the order's fields.
pub fn order_json(kg: Int = 100, hottest_c: Int = 1480, more: Str = "") -> Text {
  `{"grade":"FG260","position":{"x_m":0,"y_m":0},"coolest_c":1400,`
    + "\"hottest_c\":{hottest_c},\"capacity_kg\":{kg}{more}}"
}

// A ladle that loses a degree every 6 seconds, and is carried 50 metres a minute.
pub fn ladle_json(grade: Str = "FG260", kg: Int = 100, celsius: Int = 1450) -> Text {
  json.object()
    .put("grade", grade)
    .put("weight_kg", kg)
    .put("temperature_c", celsius)
    .object("position", json.object().put("x_m", 0).put("y_m", 0))
    .finish()
}

// Returns the path of the crew's new ladle.
pub fn claim_ladle(crew: TestClient, body: Str = ladle_json()) -> Text {
  "/ladles/{crew.post("/ladles", body).text_at("id")}"
}

// `more` is added to each pour's fields.
pub fn pours_json(mold_ids: [Str], more: Str = "") -> Text {
  pours = mold_ids.map(id => "\{\"mold_id\":\"{id}\"{more}}")
  "\{\"pours\":[{pours.join(",")}]}"
}

// Each pour is a mold's id, and the time of day at which it was begun, if it gives one.
pub fn timed_pours_json(pours: [(Str, Str?)]) -> Text {
  items = pours.map(((id, began)) => {
    more = if began is some(time) { ",\"began_at\":\"2027-03-01T{time}Z\"" } else { "" }
    "\{\"mold_id\":\"{id}\"{more}}"
  })

  "\{\"pours\":[{items.join(",")}]}"
}

pub fn correct(client: TestClient, ladle: Str, kg: Str) -> Reply {
  client.post("{ladle}/weight", "\{\"weight_kg\":{kg}}")
}
