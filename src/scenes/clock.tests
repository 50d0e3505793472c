// What happens to a ladle when the server's clock is set back. For orders, see order_endings.tests.
import time
import server/scenarios { Reply, move_clock, wait }
import ../small_floors
import ./support/replies { expect_refusal, pour_is_in_window, run_of }
import ./support/requests {
  claim_ladle, close_ladle, correct_weight, ladle_json, mold_json, pour, replan, report_mold,
  report_pours, report_reading, report_spill,
}
import ./support/setup { Shift, today_at, with_shift }

with scenarios

test "setting the clock back doesn't make the iron hotter, and a fresh reading starts afresh" {
  with_shift(Shift { molder, crew, .. } => {
    only = report_mold(molder, mold_json(min_c: 1440))
    ladle = claim_ladle(crew)
    wait(5m)
    expect run_of(replan(crew, ladle)) == []

    move_clock(-270s)  // The store itself hides a step back of up to a minute.
    expect run_of(replan(crew, ladle)) == []
    expect run_of(report_spill(crew, ladle, 1)) == []

    fresh = report_reading(crew, ladle, 1441)
    expect run_of(fresh) == [only]
    expect fresh.text_at("run.0.arrive_at") == "2027-03-01T09:01:30.000Z"
  })
}

test "setting the clock back doesn't clear a casting whose iron was known to be too cold" {
  with_shift(Shift { molder, crew, head, .. } => {
    cold = report_mold(molder, mold_json(min_c: 1440))
    ladle = claim_ladle(crew)
    wait(5m)
    expect run_of(replan(crew, ladle)) == []
    move_clock(-270s)
    expect not pour_is_in_window(head, ladle, cold)
  })
}

test "after the clock is set back, a crew can still report a pour at the time that it was given" {
  with_shift(Shift { molder, crew, head, .. } => {
    only = report_mold(molder)
    ladle = claim_ladle(crew)
    wait(5m)
    expect replan(crew, ladle).text_at("run.0.arrive_at") == "2027-03-01T09:06:00.000Z"
    move_clock(-270s)
    (given, later) = (today_at("09:06:00"), today_at("09:06:01"))
    expect_refusal(report_pours(crew, ladle, [pour(only, began_at: later)]), "bad_time")
    expect report_pours(crew, ladle, [pour(only, began_at: given)]).status() == 200
    expect head.get("/castings").json_at("items.0.in_window") == "true"
  })
}

test "the iron cools from a reading that follows a small step back of the clock" {
  with_shift(Shift { molder, crew, head, .. } => {
    a = report_mold(molder, mold_json(min_c: 1440))
    ladle = claim_ladle(crew, ladle_json(kg: 50))
    move_clock(-50s)
    expect run_of(report_reading(crew, ladle, 1441)) == [a]

    wait(45s)
    expect run_of(replan(crew, ladle)) == []
    expect not pour_is_in_window(head, ladle, a)
  })
}

test "a pour can have begun as early as a reading that the clock puts before the claim" {
  with_shift(Shift { molder, crew, head, .. } => {
    a = report_mold(molder)
    ladle = claim_ladle(crew, ladle_json(kg: 50))
    move_clock(-5m)
    fresh = report_reading(crew, ladle, 1450)
    expect fresh.text_at("run.0.arrive_at") == "2027-03-01T08:56:00.000Z"

    wait(10s)
    (read_at, earlier) = (today_at("08:56:00"), today_at("08:55:59"))
    expect_refusal(report_pours(crew, ladle, [pour(a, began_at: earlier)]), "bad_time")
    expect report_pours(crew, ladle, [pour(a, began_at: read_at)]).status() == 200
    expect head.get("/castings").json_at("items.0.in_window") == "true"
  })
}

// Takes a new ladle through every kind of report, with the clock set back just before it's claimed
// or read. Returns what the crew and the supervisor are told, with times counted from that second.
fn story_after_step(shift: Shift, step: Duration, is_read: Bool, seconds: Int) -> List<Text> {
  Shift { molder, crew, head, .. } = shift
  molds = [
    report_mold(molder, mold_json(wall_mm: 3, min_c: 1448)),
    report_mold(molder, mold_json(wall_mm: 4, max_c: 1440)),
    report_mold(molder, mold_json(min_c: 1440, x_m: 10)),
    report_mold(molder, mold_json(min_c: 1446, x_m: 500)),
  ]

  // Requests take time, so each story starts afresh, early in a second.
  wait(Clock.now().round_up(1s) - Clock.now() + 100ms)
  if not is_read { move_clock(-step) }
  ladle = claim_ladle(crew)
  if is_read { move_clock(-step) }
  start_at = Clock.now().round_down(1s)
  var replies = List<Reply>()
  if is_read { replies.push(report_reading(crew, ladle, 1450)) }

  wait(seconds * 1s)
  replies.push(correct_weight(crew, ladle, 45))
  replies.push(correct_weight(crew, ladle, 100))
  replies.push(replan(crew, ladle))
  wait(1s)
  replies.push(report_spill(crew, ladle, 1))
  wait(1s)
  for began in [start_at - 1s, Clock.now() + 1s, start_at] {
    replies.push(report_pours(crew, ladle, [pour(molds[0], off_run: true, began_at: began)]))
  }

  var story = replies.map(reply => told(reply, molds, start_at))
  story.push("in window: {pour_is_in_window(head, ladle, molds[3])}")
  left_kg = crew.get(ladle).json_at("remaining_kg").to_float() else panic("that isn't a weight")
  expect close_ladle(crew, ladle, returned_kg: left_kg).status() == 200
  for id in molds[1..3] { expect molder.delete("/molds/{id}").status() == 204 }
  story
}

// A refusal, or else each stop's place in `molds`, its time from `start_at` and its state.
fn told(reply: Reply, molds: [Text], start_at: Moment) -> Text {
  if reply.status() == 409 { return reply.text_at("error") }
  stops = List.filled_by(reply.int_at("run.size"), i => {
    mold = molds.find(reply.text_at("run.{i}.mold_id")) else panic("that's another mold")
    arrival = time.parse(reply.text_at("run.{i}.arrive_at")) else panic("that isn't a time")
    (celsius, is_overdue) =
      (reply.json_at("run.{i}.predicted_c"), reply.json_at("run.{i}.is_overdue"))
    "{mold} after {arrival - start_at} at {celsius}, overdue: {is_overdue}"
  })

  stops.join("; ")
}

type StepBack = Int where 1 <= it <= 120  // seconds, on both sides of the store's one minute

test "from a claim or a reading on, it's as if the clock had never been set back" (
  step: StepBack,
  is_read: Bool,
  seconds: small_floors.Span,
) {
  set_time_limit(2m)
  with_shift(shift => {
    usual = story_after_step(shift, 0s, is_read, seconds)
    expect story_after_step(shift, step * 1s, is_read, seconds) == usual
    expect story_after_step(shift, step * 1h, is_read, seconds) == usual
  })
}
