// Orders a tap from the built server on a large floor, while a molder keeps reporting molds that
// are thinner than those that wait.
import tasks
import web
import ./support/api { Order, Page, Stop }
import ./support/server

fn main() {
  process = server.start(head: "head")
  head = server.log_in("head")

  // The floor has 3,000 thick molds, and then 9,000.
  for count in [3_000, 6_000] {
    _ = tasks.map_index(count, max_tasks: 32, _ => api.report_mold(head, wall_mm: 10))
    check_order(head)
  }

  server.stop(process)
}

fn check_order(head: web.Client) {
  thin = List.filled_by(5, _ => Stop { mold_id: api.report_mold(head, wall_mm: 4).id })
  began = Clock.monotonic()
  ((order, took), _) = tasks.all(
    () => (api.place_order(head, kg: 1000, hottest_c: 1500), Clock.monotonic() - began),
    () => keep_reporting(head),
  )

  Console.print("ordered {order.molds.size} molds in {took}")
  if took > 10s { panic("the order took {took}") }
  if order.weight_kg != 1000 or order.temperature_c != 1435 or order.molds.size != 500 {
    panic("the order is for {order.weight_kg} kg at {order.temperature_c} degrees")
  }

  if not thin.all(mold => order.molds.has(mold)) { panic("a thin mold is missing") }
  _ = head.request("/taps/{order.id}", web.Request { method: "DELETE" })
}

// Reports five thin molds a second until there's an open order, or it's too late for one.
fn keep_reporting(head: web.Client) {
  for _ in 0..55 {
    _ = api.report_mold(head, wall_mm: 4)
    if not head.get_json<Page<Order>>("/taps?status=open").items.is_empty() { return }
    _ = tasks.sleep(200ms)
  }
}
