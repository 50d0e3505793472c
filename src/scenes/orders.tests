// Placing an order for a tap, and what it does while it's open. order_endings.tests has the rest.
import tasks
import server/scenarios { TestClient, kill, set_disk_fault, start, wait }
import ./support/replies {
  expect_order, expect_refusal, ids_in, order_path, run_of, seconds_to_stops, source_of_casting,
}
import ./support/requests {
  claim_ladle, close_ladle, correct_weight, ladle_json, mold_json, order_json, pour, replan,
  report_mold, report_pours,
}
import ./support/setup { Shift, with_shift }

with scenarios

test "an order books no iron, and keeps its molds for the ladle that it describes" {
  with_shift(Shift { molder, crew, head, .. } => {
    a = report_mold(molder, mold_json(kg: 30, wall_mm: 3, min_c: 1420, x_m: 50))
    b = report_mold(molder, mold_json(x_m: 50, y_m: 10))
    order = crew.post("/taps", order_json())
    expect order.status() == 201 and order.text_at("status") == "open"
    expect_order(order, 50, 1430, [(a, 60), (b, 82)])
    expect order.text_at("crew_id") == head.get("/people").text_at("people.2.id")
    expect order.text_at("grade") == "FG260" and not order.contains("ladle_id")
    expect order.text_at("expires_at") == "2027-03-01T09:11:00.000Z"
    expect order.json_at("molds.1")
      == "\{\"mold_id\":\"{b}\","
        + `"part":"hub","position":{"x_m":50,"y_m":10},"weight_kg":20.00,"after_seconds":82}`

    kill()
    start([])
    expect molder.get(order_path(order)).body == order.body
    expect molder.get("/taps/nothing").status() == 404
    expect ids_in(molder.get("/molds?status=reserved")) == [a, b]
    expect ids_in(molder.get("/molds?status=ready")) == []
    for id in [a, b] {
      shown = molder.get("/molds/{id}")
      expect shown.text_at("status") == "reserved"
        and shown.text_at("tap_id") == order.text_at("id")
    }

    expect head.get("/leftovers").json_at("grades") == "[]"

    wait(2s)
    ladle = crew.post("/ladles", ladle_json(kg: 50, celsius: 1430))
    expect run_of(ladle) == [a, b] and ladle.json_at("spare_kg") == "0.00"
    expect seconds_to_stops(ladle) == [60, 82]
    claimed = crew.get(order_path(order))
    expect claimed.text_at("status") == "claimed"
    expect claimed.text_at("ladle_id") == ladle.text_at("id")
    expect ids_in(molder.get("/molds?status=assigned")) == [a, b]
    expect not molder.get("/molds").contains("tap_id")
    expect_refusal(crew.delete(order_path(order)), "tap_ended")
  })
}

test "an order is for the thinnest mold that the furnace can reach, and not for the most iron" {
  (hottest_c, tapped_c) = each((1480, 1445), (1442, 1442), (1440, 1400))
  with_shift(Shift { molder, crew, .. } => {
    (b, c) = (report_mold(molder, mold_json(kg: 25)), report_mold(molder, mold_json(kg: 25)))
    a = report_mold(molder, mold_json(kg: 40, wall_mm: 3, min_c: 1441, max_c: 1470))
    order = crew.post("/taps", order_json(kg: 50, hottest_c: hottest_c))
    if hottest_c == 1440 {
      expect_order(order, 50, tapped_c, [(b, 0), (c, 10)])
    } else {
      expect_order(order, 40, tapped_c, [(a, 0)])
    }
  })
}

test "an order is just hot enough for the crew's own pace and rate of cooling" {
  (body, tapped_c, seconds) = each(
    (order_json(), 1415, 130),
    (order_json(c_per_min: 5), 1405, 130),
    (order_json(m_per_min: 25), 1435, 250),
  )
  with_shift(Shift { molder, crew, .. } => {
    a = report_mold(molder, mold_json(wall_mm: 3, min_c: 1400))
    b = report_mold(molder, mold_json(min_c: 1390, x_m: 100))
    expect_order(crew.post("/taps", body), 40, tapped_c, [(a, 0), (b, seconds)])
  })
}

test "an order that makes no sense, or is a molder's, is refused" {
  with_shift(Shift { molder, crew, head, .. } => {
    for _ in 0..2 { _ = report_mold(molder) }
    for body in [
      order_json(hottest_c: 1399),
      order_json(hottest_c: 1501),
      order_json(coolest_c: 1990, hottest_c: 2001),
      order_json(kg: 0),
      order_json(kg: 500_001),
      order_json(hold_seconds: 0),
      order_json(hold_seconds: 3601),
      order_json(c_per_min: 0),
      order_json(m_per_min: 601),
      order_json(grade: "fg 260"),
      // One has a field too many, and one has no `coolest_c`.
      `{"grade":"FG260","capacity_kg":100,"coolest_c":1400,"hottest_c":1480,"weight_kg":20,`
        + `"position":{"x_m":0,"y_m":0}}`,
      `{"grade":"FG260","capacity_kg":100,"hottest_c":1480,"position":{"x_m":0,"y_m":0}}`,
    ] {
      expect crew.post("/taps", body).status() == 400
    }

    expect molder.post("/taps", order_json()).status() == 403
    most = order_json(kg: 20, hottest_c: 1500, hold_seconds: 3600)
    least = order_json(kg: 20, hottest_c: 1400, hold_seconds: 1)
    expect crew.post("/taps", most).status() == 201
    expect head.post("/taps", least).status() == 201
  })
}

test "no other order and no other account's ladle is given a mold while it's reserved" {
  with_shift(Shift { molder, crew, other_crew, .. } => {
    molds = List.filled_by(3, _ => report_mold(molder))
    order = crew.post("/taps", order_json(kg: 40))
    expect_order(order, 40, 1400, [(molds[0], 0), (molds[1], 10)])
    expect_refusal(crew.post("/taps", order_json()), "tap_open")

    ladle = claim_ladle(other_crew)
    expect run_of(other_crew.get(ladle)) == [molds[2]]
    expect run_of(replan(other_crew, ladle)) == [molds[2]]
    expect_refusal(other_crew.post("/taps", order_json()), "nothing_to_pour")
    expect_refusal(crew.post("/taps", order_json()), "tap_open")
    refusal = report_pours(other_crew, ladle, [pour(molds[0], off_run: true)])
    expect_refusal(refusal, "in_another_run")
    for stranger in [other_crew, molder] {
      expect stranger.delete(order_path(order)).status() == 403
    }

    kill()
    start([])
    expect crew.delete(order_path(order)).status() == 204
    expect ids_in(molder.get("/molds?status=ready")) == molds[..2]
    expect run_of(other_crew.get(ladle)) == [molds[2]]
    expect run_of(replan(other_crew, ladle)) == molds
  })
}

test "a crew can order while its last ladle is open, and that ladle isn't given the molds" {
  with_shift(Shift { molder, crew, .. } => {
    m1 = report_mold(molder)
    ladle = claim_ladle(crew, ladle_json(kg: 20))
    m2 = report_mold(molder)
    order = crew.post("/taps", order_json())
    expect_order(order, 20, 1400, [(m2, 0)])
    expect run_of(crew.get(ladle)) == [m1]

    tapped = ladle_json(kg: 20, celsius: 1400)
    expect_refusal(crew.post("/ladles", tapped), "ladle_open")
    expect crew.get(order_path(order)).text_at("status") == "open"
    expect molder.delete("/molds/{m1}").status() == 204
    expect run_of(replan(crew, ladle)) == []
    expect close_ladle(crew, ladle, returned_kg: 20).status() == 200
    expect run_of(crew.post("/ladles", tapped)) == [m2]
  })
}

test "a mold that's withdrawn or poured just leaves its order" {
  with_shift(Shift { molder, crew, other_crew, head } => {
    (m1, m2) = (report_mold(molder), report_mold(molder))
    path = order_path(crew.post("/taps", order_json()))
    expect molder.delete("/molds/{m1}").status() == 204
    expect_order(crew.get(path), 40, 1400, [(m2, 10)])

    ladle = claim_ladle(other_crew)
    expect run_of(other_crew.get(ladle)) == []
    expect_refusal(report_pours(head, ladle, [pour(m2)]), "not_in_run")
    expect report_pours(head, ladle, [pour(m2, off_run: true)]).status() == 200
    expect source_of_casting(head) == ladle and not head.get("/molds").contains("tap_id")
    expect_order(crew.get(path), 40, 1400, [])
    expect crew.get(path).text_at("status") == "open"
    expect_refusal(crew.post("/taps", order_json()), "tap_open")
  })
}

test "orders are listed newest first, in pages and by status" {
  with_shift(Shift { molder, crew, other_crew, head } => {
    for _ in 0..3 { _ = report_mold(molder) }
    lapsed = crew.post("/taps", order_json(kg: 20, hold_seconds: 1)).text_at("id")
    older = head.post("/taps", order_json(kg: 20)).text_at("id")
    wait(2s)
    cancelled = crew.post("/taps", order_json(kg: 20)).text_at("id")
    expect crew.delete("/taps/{cancelled}").status() == 204
    claimed = crew.post("/taps", order_json(kg: 20)).text_at("id")
    _ = claim_ladle(crew, ladle_json(kg: 20))
    newer = other_crew.post("/taps", order_json(kg: 20))

    first = molder.get("/taps?limit=3")
    second = molder.get("/taps?limit=3&cursor={first.text_at("next")}")
    expect ids_in(first) == [newer.text_at("id"), claimed, cancelled]
    expect ids_in(second) == [older, lapsed] and second.json_at("next") == "null"
    expect first.json_at("items.0") == newer.body

    open = molder.get("/taps?status=open&limit=1")
    expect ids_in(open) == [newer.text_at("id")]
    expect ids_in(molder.get("/taps?status=open&cursor={open.text_at("next")}")) == [older]
    for (status, id) in [("claimed", claimed), ("cancelled", cancelled), ("lapsed", lapsed)] {
      expect ids_in(molder.get("/taps?status={status}")) == [id]
    }

    for query in ["status=reserved", "limit=0", "limit=501"] {
      expect molder.get("/taps?{query}").status() == 400
    }
  })
}

// ## On a busy floor

test "crews that order and claim at the same time never get the same mold" {
  with_shift(Shift { molder, crew, other_crew, head } => {
    molds = List.filled_by(5, _ => report_mold(molder))
    replies = simulate(only: [], () => tasks.map_index(4, i => match i {
      0 | 1 => crew.post("/taps", order_json(kg: 40))
      2 => other_crew.with_header("idempotency-key", "k").post("/taps", order_json(kg: 40))
      else => head.post("/ladles", ladle_json(kg: 20))
    }))

    placed = replies[..3].filter(reply => reply.status() == 201)
    expect placed.size == 2 and replies[2].status() == 201
    ordered = placed.flat_map(it => List.filled_by(2, i => it.text_at("molds.{i}.mold_id")))
    expect (ordered + run_of(replies[3])).sorted() == molds
  })
}

test "orders that want the same molds take turns, and each gets its own temperature" {
  with_shift(Shift { molder, crew, other_crew, head } => {
    thinnest = report_mold(molder, mold_json(wall_mm: 3, min_c: 1420))
    thin = report_mold(molder, mold_json(wall_mm: 4, min_c: 1450))
    thick = report_mold(molder)
    crews = [crew, other_crew, head]
    orders = simulate(only: [], () => tasks.map(crews, it => it.post("/taps", order_json(kg: 20))))
    expect orders.map(it => (it.int_at("temperature_c"), it.text_at("molds.0.mold_id"))).sorted()
      == [(1400, thick), (1420, thinnest), (1450, thin)]
  })
}

// Ways to keep changing the run that an order would get.
type Bustle = reporting | withdrawing | pouring | planning

// Keeps the floor busy for eight seconds. `molds` are its 80 oldest, and `ladle` has an empty run.
fn keep_busy(head: TestClient, how: Bustle, molds: [Text], ladle: Str) {
  _ = tasks.map_index(80, max_tasks: 80, i => {
    wait(i * 100ms)
    reply = match how {
      :reporting => head.post("/molds", mold_json(wall_mm: 199 - i))
      :withdrawing => head.delete("/molds/{molds[i]}")
      :pouring => report_pours(head, ladle, [pour(molds[i], kg: 0.01, off_run: true)])
      :planning => {
        _ = correct_weight(head, ladle, F64(20 * (i + 1)))
        replan(head, ladle)
      }
    }

    expect reply.status() < 300
  })
}

test "an order is answered in a few seconds, whatever other people keep doing" {
  how = each(Bustle.all)
  set_time_limit(2m)
  with_shift(Shift { molder, crew, other_crew, head } => {
    ladle = claim_ladle(other_crew, ladle_json(kg: 1, c_per_min: 1))
    molds = List.filled_by(82, _ => report_mold(molder, mold_json(wall_mm: 200)))

    // A scene's work takes no time. With a slow disk, what an order reads is still out of date.
    set_disk_fault(:slow(250ms))
    _ = tasks.all(
      () => keep_busy(head, how, molds, ladle),
      () => {
        wait(1s)
        began = Clock.monotonic()
        order = crew.post("/taps", order_json(kg: 40))
        expect order.status() == 201 and order.int_at("molds.size") == 2
        expect Clock.monotonic() - began < 5s
      },
    )
  })
}
