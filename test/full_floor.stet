// Runs the built server on the largest floor that it allows: 10,000 waiting molds, and a run that's
// one short of the longest, so that the planner tries every other mold in every gap. An order
// does that at each of 21 temperatures.
import exec
import json { Json }
import settings
import tasks
import web

type Kg = Decimal(2)

data Session is Json { token: Text }
data Saved is Json { id: Text }
data Stop is Json { mold_id: Text }
data Pour is Json { mold_id: Text, began_at: Moment }
data Ladle is Json { id: Text, run: List<Stop>, remaining_kg: Kg }
data Order is Json { id: Text, status: Text, weight_kg: Kg, molds: List<Stop> }
data Pours is Json { pours: List<Pour> }
data Castings is Json { items: List<Pour> }

const waiting_molds = 10_000
const pourable_molds = 499

fn start() -> exec.Child {
  program = settings.program("PROGRAM") else panic("PROGRAM isn't set")
  options = exec.Start {
    output: :pipe,
    error: :inherit,
    settings: [
      exec.EnvVar { name: "ADMIN_NAME", value: "head" },
      exec.EnvVar { name: "ADMIN_PASSWORD", value: "a long password" },
    ],
    overrides: exec.any_environment(),
  }

  :started(server) = exec.start(program, options) else panic("the server didn't start")
  if Exec.stream(server, :output)?.next() is none { panic("the server didn't start") }
  server
}

// All are equally demanding, but most are too far away to reach in time.
fn mold_json(number: Int) -> Text {
  x_m = if number < pourable_molds { number % 7 } else { 10_000 }
  json.object()
    .put("part", "p".repeat(200))
    .put("grade", "FG260")
    .put("weight_kg", 2)
    .put("min_c", 1350)
    .put("max_c", 1450)
    .put("wall_mm", 5)
    .put("pour_seconds", 1)
    .object("position", json.object().put("x_m", x_m).put("y_m", 0))
    .finish()
}

const ladle_json = """
  \{"grade": "FG260", "weight_kg": 1500, "temperature_c": 1450, "cooling_c_per_min": 1,
   "position": \{"x_m": 0, "y_m": 0}}
  """

const order_json = """
  \{"grade": "FG260", "capacity_kg": 1500, "coolest_c": 1400, "hottest_c": 1500,
   "cooling_c_per_min": 1, "position": \{"x_m": 0, "y_m": 0}}
  """

fn main() {
  url = settings.url("URL") else panic("URL isn't set")
  var api = web.Client { site: web.site(url) }, server = start()
  token = api.post_json<Session>("/login", `{"name":"head","password":"a long password"}`).token
  api.auth = web.bearer_from_secret(copy token, url)
  _ = tasks.map_index(
    waiting_molds,
    max_tasks: 32,
    number => api.post_json<Saved>("/molds", mold_json(number)),
  )

  // A crew's pours are checked against more rules than a supervisor's.
  _ = api.post_json<Saved>("/people", `{"name":"kumar","password":"a long password","role":"crew"}`)
  var crew = web.Client { site: web.site(url) }
  session = crew.post_json<Session>("/login", `{"name":"kumar","password":"a long password"}`)
  crew.auth = web.bearer_from_secret(copy session.token, url)

  ordering = Clock.monotonic()
  order = crew.post_json<Order>("/taps", order_json)
  Console.print("ordered {order.molds.size} molds in {Clock.monotonic() - ordering}")
  if order.molds.size != pourable_molds { panic("the order has {order.molds.size} molds") }

  began = Clock.monotonic()
  ladle = crew.post_json<Ladle>("/ladles", ladle_json)
  Console.print("planned {ladle.run.size} stops in {Clock.monotonic() - began}")
  if ladle.run.size != pourable_molds { panic("the run has {ladle.run.size} stops") }

  // The longest run is cut to its first stop, and the replan then has the iron for all of them.
  correcting = Clock.monotonic()
  cut = crew.post_json<Ladle>("/ladles/{ladle.id}/weight", `{"weight_kg":3}`)
  Console.print("cut the run in {Clock.monotonic() - correcting}")
  if cut.run != ladle.run[..1] { panic("the cut left {cut.run.size} stops") }
  _ = crew.post_json<Ladle>("/ladles/{ladle.id}/weight", `{"weight_kg":500000}`)

  moved = crew.post_json<Ladle>("/ladles/{ladle.id}/replan", `{"position":{"x_m":6,"y_m":0}}`)
  began_at = Clock.now()
  pours = moved.run.map(stop => Pour { mold_id: stop.mold_id, began_at })
  _ = crew.post_json<Ladle>("/ladles/{ladle.id}/pours", json.encode(Pours { pours }))

  // The correction and the pours are really on the disk.
  _ = exec.stop(server, :kill, 0s)
  server = start()
  if api.get_json<Ladle>("/ladles/{ladle.id}").remaining_kg != 499_002 {
    panic("the iron is wrong")
  }

  castings = api.get_json<Castings>("/castings?ladle_id={ladle.id}&limit=500").items
  if castings.size != pourable_molds { panic("there are {castings.size} castings") }
  if api.get_json<Order>("/taps/{order.id}") != Order { ..order, status: "claimed" } {
    panic("the order is wrong")
  }

  if exec.stop(server, :term, 10s) is not :exited(0) { panic("the server didn't stop cleanly") }
}
