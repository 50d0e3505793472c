// Runs the built server on the largest floor that it allows: 10,000 waiting molds, and a run that's
// one short of the longest, so that the planner tries every other mold in every gap. An order
// does that at each of 21 temperatures.
import tasks
import ./support/api { Casting, Ladle, Order, Page, Pour }
import ./support/server

const waiting_molds = 10_000
const pourable_molds = 499

fn main() {
  var process = server.start(head: "head")
  head = server.log_in("head")

  // All are equally demanding, but most are too far away to reach in time.
  _ = tasks.map_index(waiting_molds, max_tasks: 32, number => {
    x_m = if number < pourable_molds { number % 7 } else { 10_000 }
    api.report_mold(head, wall_mm: 5, x_m: x_m, part: "p".repeat(200))
  })

  // A crew's pours are checked against more rules than a supervisor's.
  crew = server.hire_crew(head, "kumar")

  ordering = Clock.monotonic()
  order = api.place_order(crew, kg: 1500, hottest_c: 1500, c_per_min: 1)
  Console.print("ordered {order.molds.size} molds in {Clock.monotonic() - ordering}")
  if order.molds.size != pourable_molds { panic("the order has {order.molds.size} molds") }

  claiming = Clock.monotonic()
  ladle = api.claim_ladle(crew, kg: 1500, c_per_min: 1)
  Console.print("planned {ladle.run.size} stops in {Clock.monotonic() - claiming}")
  if ladle.run.size != pourable_molds { panic("the run has {ladle.run.size} stops") }

  // The longest run is cut to its first stop, and the replan then has the iron for all of them.
  correcting = Clock.monotonic()
  cut = api.correct_weight(crew, ladle.id, kg: 3)
  Console.print("cut the run in {Clock.monotonic() - correcting}")
  if cut.run != ladle.run[..1] { panic("the cut left {cut.run.size} stops") }
  _ = api.correct_weight(crew, ladle.id, kg: 500_000)

  moved = crew.post_json<Ladle>("/ladles/{ladle.id}/replan", `{"position":{"x_m":6,"y_m":0}}`)
  began_at = Clock.now()
  api.report_pours(crew, ladle.id, moved.run.map(stop => Pour { mold_id: stop.mold_id, began_at }))

  // The correction and the pours are really on the disk.
  server.kill(process)
  process = server.start(head: "head")
  if head.get_json<Ladle>("/ladles/{ladle.id}").remaining_kg != 499_002 {
    panic("the iron is wrong")
  }

  castings = head.get_json<Page<Casting>>("/castings?ladle_id={ladle.id}&limit=500").items
  if castings.size != pourable_molds { panic("there are {castings.size} castings") }
  if castings.any(casting => casting.began_at is none) { panic("a casting has lost its time") }
  if head.get_json<Order>("/taps/{order.id}") != Order { ..order, status: "claimed" } {
    panic("the order is wrong")
  }

  server.stop(process)
}
