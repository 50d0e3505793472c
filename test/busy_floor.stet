// Orders a tap from the built server on a large floor, while a molder keeps reporting molds that
// are thinner than those that wait.
import exec
import json { Json }
import settings
import tasks
import web

type Kg = Decimal(2)

data Session is Json { token: Text }
data Saved is Json { id: Text }
data Turn is Json { mold_id: Text }
data Order is Json { id: Text, temperature_c: Int, weight_kg: Kg, molds: List<Turn> }

fn start() -> exec.Child {
  program = settings.program("PROGRAM") else panic("PROGRAM isn't set")
  options = exec.Start {
    output: :pipe,
    error: :inherit,
    settings: [
      exec.EnvVar { name: "ADMIN_NAME", value: "head" },
      exec.EnvVar { name: "ADMIN_PASSWORD", value: "a long password" },
    ],
    overrides: exec.any_environment(),
  }

  :started(server) = exec.start(program, options) else panic("the server didn't start")
  if Exec.stream(server, :output)?.next() is none { panic("the server didn't start") }
  server
}

// Returns the new mold's id.
fn report(api: web.Client, wall_mm: Int) -> Text {
  mold = json.object()
    .put("part", "hub")
    .put("grade", "FG260")
    .put("weight_kg", 2)
    .put("min_c", 1350)
    .put("max_c", 1450)
    .put("wall_mm", wall_mm)
    .put("pour_seconds", 1)
    .object("position", json.object().put("x_m", 0).put("y_m", 0))
  api.post_json<Saved>("/molds", mold.finish()).id
}

const order_json = """
  \{"grade": "FG260", "capacity_kg": 1000, "coolest_c": 1400, "hottest_c": 1500,
   "position": \{"x_m": 0, "y_m": 0}}
  """

// Reports five thin molds a second until there's an open order, or it's too late for one.
fn keep_reporting(api: web.Client) {
  for _ in 0..55 {
    _ = report(api, wall_mm: 4)
    if not api.get_json<Orders>("/taps?status=open").items.is_empty() { return }
    _ = tasks.sleep(200ms)
  }
}

data Orders is Json { items: List<Saved> }

fn check_order(api: web.Client) {
  thin = List.filled_by(5, _ => report(api, wall_mm: 4))
  began = Clock.monotonic()
  ((order, took), _) = tasks.all(
    () => (api.post_json<Order>("/taps", order_json), Clock.monotonic() - began),
    () => keep_reporting(api),
  )

  Console.print("ordered {order.molds.size} molds in {took}")
  if took > 10s { panic("the order took {took}") }
  if order.weight_kg != 1000 or order.temperature_c != 1435 or order.molds.size != 500 {
    panic("the order is for {order.weight_kg} kg at {order.temperature_c} degrees")
  }

  if not thin.all(mold_id => order.molds.has(Turn { mold_id })) { panic("a thin mold is missing") }
  _ = api.request("/taps/{order.id}", web.Request { method: "DELETE" })
}

fn main() {
  url = settings.url("URL") else panic("URL isn't set")
  var api = web.Client { site: web.site(url) }
  server = start()
  token = api.post_json<Session>("/login", `{"name":"head","password":"a long password"}`).token
  api.auth = web.bearer_from_secret(copy token, url)

  // The floor has 3,000 thick molds, and then 9,000.
  for count in [3_000, 6_000] {
    _ = tasks.map_index(count, max_tasks: 32, _ => report(api, wall_mm: 10))
    check_order(api)
  }

  if exec.stop(server, :term, 10s) is not :exited(0) { panic("the server didn't stop cleanly") }
}
