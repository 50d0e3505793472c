// Starts a scene with a head, a molder and two crews, who are all logged in.
import json
import time
import server/scenarios { Reply, TestClient, anonymous, as_user, wait }
import ../../main { with_server }
import ./requests { person_json }

pub data Shift { head: TestClient, molder: TestClient, crew: TestClient, other_crew: TestClient }

// The scene begins halfway through the second of 09:01:00. The server's clock can be a millisecond
// behind the scene's, and each request takes about ten, so this keeps them all in that second. It
// also shows up any time that isn't rounded down to the start of its second.
pub fn with_shift(past_minute: Duration = 500ms, scene: fn(Shift)) {
  with_server(() => {
    head = log_in("head")
    shift = Shift {
      head,
      molder: hire(head, "mala", "molder"),
      crew: hire(head, "kumar", "crew"),
      other_crew: hire(head, "selvi", "crew"),
    }

    wait(Clock.now().round_up(1m) + past_minute - Clock.now())
    scene(shift)
  })
}

pub fn try_login(name: Str, password: Str) -> Reply {
  anonymous().post("/login", json.object().put("name", name).put("password", password).finish())
}

pub fn log_in(name: Str) -> TestClient {
  as_user(name).with_login(try_login(name, "{name} password"))
}

pub fn hire(head: TestClient, name: Str, role: Str) -> TestClient {
  expect head.post("/people", person_json(name, role)).status() == 201
  log_in(name)
}

// A time of day such as "09:01:00", on the day that every scene begins.
pub fn today_at(time_of_day: Str) -> Moment {
  time.parse("2027-03-01T{time_of_day}Z") else panic("that isn't a time")
}
