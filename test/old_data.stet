// Runs the built server on the data in old_data/, which was written before pours had times, ladles
// remembered their earlier runs or could be corrected, or a mold's range had a floor. Kumar's ladle
// has poured one mold, and its run has one of 1420 to 1460 °C and one that was mistyped as 135 to
// 145 °C.
import exec
import io
import json { Json }
import settings
import web

type Kg = Decimal(2)

data Session is Json { token: Text }
data Mold is Json { id: Text, status: Text, ladle_id: Text?, min_c: Int, max_c: Int }
data Molds is Json { items: List<Mold> }
data Stop is Json { mold_id: Text }
data Ladle is Json { id: Text, run: List<Stop> }
data Weights is Json { claimed_kg: Kg, weight_kg: Kg, remaining_kg: Kg }
data Pour is Json { mold_id: Text, off_run: Bool }
data Order is Json { id: Text, molds: List<Stop> }
data Pours is Json { pours: List<Pour> }
data Casting is Json { ladle_id: Text, in_window: Bool, began_at: Moment? }
data Castings is Json { items: List<Casting> }

const saved_files = embed "old_data/"

const ladle_json = """
  \{"grade": "FG260", "weight_kg": 20, "temperature_c": 1450, "position": \{"x_m": 0, "y_m": 0}}
  """

const order_json = """
  \{"grade": "FG260", "capacity_kg": 20, "coolest_c": 1400, "hottest_c": 1480,
   "position": \{"x_m": 0, "y_m": 0}}
  """

fn log_in(name: Str) -> web.Client {
  url = settings.url("URL") else panic("URL isn't set")
  var api = web.Client { site: web.site(url) }
  login = json.object().put("name", name).put("password", "a long password").finish()
  api.auth = web.bearer_from_secret(api.post_json<Session>("/login", login).token, url)
  api
}

fn main() {
  io.make_folders("data")
  for (name, bytes) in saved_files { io.save("data/{name}", bytes) }
  program = settings.program("PROGRAM") else panic("PROGRAM isn't set")
  options = exec.Start { output: :pipe, error: :inherit, overrides: exec.any_environment() }
  :started(server) = exec.start(program, options) else panic("the server didn't start")
  if Exec.stream(server, :output)?.next() is none { panic("the server didn't start") }

  (head, kumar, selvi) = (log_in("head"), log_in("kumar"), log_in("selvi"))
  [_, held, mistyped] = head.get_json<Molds>("/molds").items else panic("a mold is missing")
  ladle_id = held.ladle_id else panic("the mold has left its run")
  if mistyped.min_c != 135 or mistyped.max_c != 145 { panic("the old range has changed") }
  if head.get_json<Castings>("/castings").items
      != [Casting { ladle_id, in_window: true, began_at: none }] {
    panic("the old casting has changed")
  }

  // The mistyped mold is still planned, and can be withdrawn.
  cooled = kumar.post_json<Ladle>("/ladles/{ladle_id}/readings", `{"temperature_c":1415}`)
  if cooled.run != [Stop { mold_id: mistyped.id }] { panic("the wrong mold was dropped") }
  _ = head.request("/molds/{mistyped.id}", web.Request { method: "DELETE" })
  if head.get_json<Mold>("/molds/{mistyped.id}").status != "withdrawn" { panic("it still waits") }

  // An old mold can be reserved.
  order = selvi.post_json<Order>("/taps", order_json)
  if order.molds != [Stop { mold_id: held.id }] { panic("the order wasn't given the mold") }

  // That mold was only ever in the saved run, and that counts.
  other = selvi.post_json<Ladle>("/ladles", ladle_json)
  if other.run != [Stop { mold_id: held.id }] { panic("the other crew wasn't given the mold") }
  pours = json.encode(Pours { pours: [Pour { mold_id: held.id, off_run: true }] })
  _ = kumar.post_json<Ladle>("/ladles/{ladle_id}/pours", pours)
  if head.get_json<Mold>("/molds/{held.id}").ladle_id != ladle_id { panic("its ladle is wrong") }

  // An old ladle shows the weight that it was claimed with, and can be corrected.
  saved = head.get_json<Weights>("/ladles/{ladle_id}")
  if saved.claimed_kg != 100 or saved.weight_kg != 100 { panic("the old weight has changed") }
  if kumar.post_json<Weights>("/ladles/{ladle_id}/weight", `{"weight_kg":103}`)
      != Weights { claimed_kg: 100, weight_kg: 103, remaining_kg: saved.remaining_kg + 3 } {
    panic("the correction is wrong")
  }

  if exec.stop(server, :term, 10s) is not :exited(0) { panic("the server didn't stop cleanly") }
}
