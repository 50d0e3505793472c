// How an order ends: by a cancellation, by a claim or by lapsing.
import tasks
import server/scenarios { kill, move_clock, start, wait }
import ./support/replies {
  expect_order, expect_refusal, ids_in, order_path, run_of, seconds_to_stops,
}
import ./support/requests {
  claim_ladle, close_ladle, ladle_json, mold_json, order_json, pour, replan, report_mold,
  report_pours,
}
import ./support/setup { Shift, with_shift }

with scenarios

test "a supervisor can cancel an order, which then keeps its list and can't end again" {
  with_shift(Shift { molder, crew, other_crew, head } => {
    only = report_mold(molder)
    path = order_path(crew.post("/taps", order_json()))
    expect head.delete(path).status() == 204
    expect_refusal(crew.delete(path), "tap_ended")
    expect other_crew.delete(path).status() == 403
    expect crew.delete("/taps/nothing").status() == 404

    expect run_of(crew.post("/ladles", ladle_json())) == [only]
    expect crew.delete("/molds/{only}").status() == 204
    cancelled = crew.get(path)
    expect cancelled.text_at("status") == "cancelled" and not cancelled.contains("ladle_id")
    expect_order(cancelled, 20, 1400, [(only, 0)])
  })
}

test "any claim ends its account's order, whose molds get no preference" {
  grade = each("FG260", "SG500/7")
  with_shift(Shift { molder, crew, .. } => {
    (m1, m2) = (report_mold(molder), report_mold(molder))
    order = crew.post("/taps", order_json())
    thin = report_mold(molder, mold_json(wall_mm: 3))
    expect crew.get(order_path(order)).body == order.body

    ladle = crew.post("/ladles", ladle_json(grade, kg: 40, celsius: 1400))
    ready = ids_in(molder.get("/molds?status=ready"))
    if grade == "FG260" {
      expect run_of(ladle) == [thin, m1] and seconds_to_stops(ladle) == [0, 10] and ready == [m2]
    } else {
      expect run_of(ladle) == [] and ready == [m1, m2, thin]
    }

    claimed = crew.get(order_path(order))
    expect claimed.text_at("status") == "claimed"
    expect_order(claimed, 40, 1400, [(m1, 0), (m2, 10)])
  })
}

test "a thinner mold that's freed by closing the last ladle can take an ordered one's place" {
  with_shift(Shift { molder, crew, .. } => {
    a = report_mold(molder, mold_json(wall_mm: 4))
    ladle = claim_ladle(crew, ladle_json(kg: 20))
    expect run_of(crew.get(ladle)) == [a]
    b = report_mold(molder)
    order = crew.post("/taps", order_json(kg: 20))
    expect_order(order, 20, 1400, [(b, 0)])

    expect close_ladle(crew, ladle, returned_kg: 20).status() == 200
    expect run_of(crew.post("/ladles", ladle_json(kg: 20, celsius: 1400))) == [a]
    expect molder.get("/molds/{b}").text_at("status") == "ready"
    claimed = crew.get(order_path(order))
    expect claimed.text_at("status") == "claimed"
    expect_order(claimed, 20, 1400, [(b, 0)])
  })
}

test "when a claim races with a cancellation, the order ends in just one way" {
  with_shift(Shift { molder, crew, head, .. } => {
    only = report_mold(molder)
    path = order_path(crew.post("/taps", order_json()))
    replies = simulate(only: [], () => tasks.map_index(2, i => {
      if i == 0 { crew.post("/ladles", ladle_json()) } else { head.delete(path) }
    }))

    expect run_of(replies[0]) == [only]
    if replies[1].status() == 204 {
      expect crew.get(path).text_at("status") == "cancelled"
    } else {
      expect_refusal(replies[1], "tap_ended")
      expect crew.get(path).text_at("ladle_id") == replies[0].text_at("id")
    }
  })
}

// ## Lapsing

// Time may pass while the server runs or while it's down. Or the clock may jump, so that the next
// request comes before the server has saved any lapse.
type Passing = running | down | jumping

fn pass_time(how: Passing, span: Duration) {
  if how is :down { kill() }
  if how is :jumping { move_clock(span) } else { wait(span) }
  if how is :down { start([]) }
}

test "an order lapses with nobody doing anything, and its molds are ready at once" {
  how = each(Passing.all)
  with_shift(Shift { molder, crew, .. } => {
    only = report_mold(molder)
    id = crew.post("/taps", order_json(hold_seconds: 2)).text_at("id")
    path = "/taps/{id}"
    pass_time(how, 3s)
    expect crew.get(path).text_at("status") == "lapsed"
    shown = crew.get("/molds/{only}")
    expect shown.text_at("status") == "ready" and not shown.contains("tap_id")
    expect ids_in(crew.get("/molds?status=ready")) == [only]
    expect ids_in(crew.get("/molds?status=reserved")) == []
    expect ids_in(crew.get("/taps?status=open")) == []
    expect ids_in(crew.get("/taps?status=lapsed")) == [id]
    expect_refusal(crew.delete(path), "tap_ended")

    again = crew.post("/taps", order_json())
    expect_order(again, 20, 1400, [(only, 0)])
    expect ids_in(crew.get("/taps")) == [again.text_at("id"), id]
    expect_order(crew.get(path), 20, 1400, [(only, 0)])
  })
}

test "an order lapses just when it said that it would, and stays so if the clock is set back" {
  with_shift(Shift { molder, crew, .. } => {
    only = report_mold(molder)
    path = order_path(crew.post("/taps", order_json()))
    wait(599400ms)  // This ends a tenth of a second before its `expires_at`.
    expect crew.get(path).text_at("status") == "open"
    wait(200ms)
    expect crew.get(path).text_at("status") == "lapsed"

    wait(1s)
    move_clock(-5m)
    expect crew.get(path).text_at("status") == "lapsed"
    expect crew.get("/molds/{only}").text_at("status") == "ready"
  })
}

test "a claim just after a small step back of the clock ends an order, unless that had lapsed" {
  (seconds, status) = each((99, "claimed"), (101, "lapsed"))
  with_shift(Shift { molder, crew, .. } => {
    only = report_mold(molder)
    path = order_path(crew.post("/taps", order_json(hold_seconds: 100)))
    move_clock(seconds * 1s)

    // The store's time stands at its last change.
    _ = report_mold(molder, mold_json(grade: "SG500/7"))
    move_clock(-50s)
    expect run_of(crew.post("/ladles", ladle_json())) == [only]
    expect crew.get(path).text_at("status") == status
  })
}

type AfterLapse = withdraw | replan | pour | own_claim

test "whatever comes next finds a lapsed order's mold free, and leaves that order as it was" {
  (how, next) = (each(Passing.all), each(AfterLapse.all))
  with_shift(Shift { molder, crew, other_crew, .. } => {
    only = report_mold(molder)
    path = order_path(crew.post("/taps", order_json(hold_seconds: 100)))
    ladle = claim_ladle(other_crew)
    pass_time(how, 101s)
    match next {
      :withdraw => expect molder.delete("/molds/{only}").status() == 204
      :replan => expect run_of(replan(other_crew, ladle)) == [only]
      :pour => expect report_pours(other_crew, ladle, [pour(only, off_run: true)]).status() == 200
      :own_claim => expect run_of(crew.post("/ladles", ladle_json())) == [only]
    }

    move_clock(-90s)
    lapsed = crew.get(path)
    expect lapsed.text_at("status") == "lapsed" and not lapsed.contains("ladle_id")
    expect_order(lapsed, 20, 1400, [(only, 0)])
  })
}
