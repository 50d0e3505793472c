// Reads the server's replies.
import time
import server/scenarios { Reply, TestClient }
import ./requests { pour, report_pours }

pub fn expect_refusal(reply: Reply, code: Str) {
  expect reply.status() == 409 and reply.text_at("error") == code
}

pub fn ids_in(page: Reply) -> List<Text> {
  List.filled_by(page.int_at("items.size"), i => page.text_at("items.{i}.id"))
}

pub fn run_of(ladle: Reply) -> List<Text> {
  List.filled_by(ladle.int_at("run.size"), i => ladle.text_at("run.{i}.mold_id"))
}

// Counts each arrival from the second of the ladle's claim.
pub fn seconds_to_stops(ladle: Reply) -> List<Int> {
  claimed_at = time.parse(ladle.text_at("claimed_at")) else panic("that isn't a time")
  List.filled_by(ladle.int_at("run.size"), i => {
    arrival = time.parse(ladle.text_at("run.{i}.arrive_at")) else panic("that isn't a time")
    arrival.seconds() - claimed_at.seconds()
  })
}

pub fn expect_weights(ladle: Reply, claimed: Str, weight: Str, remaining: Str, spare: Str) {
  expect ladle.status() == 200
  expect ladle.json_at("claimed_kg") == claimed and ladle.json_at("weight_kg") == weight
  expect ladle.json_at("remaining_kg") == remaining and ladle.json_at("spare_kg") == spare
}

pub fn order_path(order: Reply) -> Text { "/taps/{order.text_at("id")}" }

// Each mold comes with its `after_seconds`.
pub fn expect_order(order: Reply, kg: Int, celsius: Int, molds: [(Str, Int)]) {
  expect order.json_at("weight_kg") == "{kg}.00" and order.int_at("temperature_c") == celsius
  expect order.int_at("molds.size") == molds.size
  for i, (id, seconds) in molds {
    expect order.text_at("molds.{i}.mold_id") == id
    expect order.int_at("molds.{i}.after_seconds") == seconds
  }
}

// The path of the ladle that the newest casting names.
pub fn source_of_casting(head: TestClient) -> Text {
  "/ladles/{head.get("/castings").text_at("items.0.ladle_id")}"
}

// Reports a pour, and returns its casting's `in_window`.
pub fn pour_is_in_window(head: TestClient, ladle: Str, mold_id: Str) -> Bool {
  expect report_pours(head, ladle, [pour(mold_id, off_run: true)]).status() == 200
  all = head.get("/castings")
  ids = List.filled_by(all.int_at("items.size"), i => all.text_at("items.{i}.mold_id"))
  index = ids.find(mold_id) else panic("the casting isn't listed")
  all.json_at("items.{index}.in_window") == "true"
}
