// Correcting a ladle's weight.
import tasks
import server/scenarios { kill, start, wait }
import ./support/replies {
  expect_order, expect_refusal, expect_weights, ids_in, order_path, run_of, seconds_to_stops,
  source_of_casting,
}
import ./support/requests {
  claim_ladle, close_ladle, correct_weight, ladle_json, mold_json, order_json, pour, replan,
  report_mold, report_pours, report_spill,
}
import ./support/setup { Shift, with_shift }

with scenarios

test "a correction's extra iron is spare until the crew's next report" {
  with_shift(Shift { molder, crew, .. } => {
    molds = List.filled_by(3, _ => report_mold(molder))
    ladle = claim_ladle(crew, ladle_json(kg: 45))
    before = crew.get(ladle)
    expect_weights(before, claimed: "45.00", weight: "45.00", remaining: "45.00", spare: "5.00")

    wait(2s)
    after = correct_weight(crew, ladle, 65)
    expect_weights(after, claimed: "45.00", weight: "65.00", remaining: "65.00", spare: "25.00")
    expect run_of(after) == molds[..2] and seconds_to_stops(after) == [0, 10]
    expect after.json_at("reading") == before.json_at("reading")
    expect ids_in(molder.get("/molds?status=ready")) == molds[2..]

    replanned = replan(crew, ladle)
    expect run_of(replanned) == molds and replanned.json_at("spare_kg") == "5.00"
  })
}

test "a supervisor can correct a weight, and the leftovers go by that" {
  with_shift(Shift { molder, crew, head, .. } => {
    molds = List.filled_by(2, _ => report_mold(molder))
    ladle = claim_ladle(crew)
    before = crew.get(ladle)
    after = correct_weight(head, ladle, 80.5)
    expect_weights(after, claimed: "100.00", weight: "80.50", remaining: "80.50", spare: "40.50")
    expect run_of(after) == molds and after.json_at("run") == before.json_at("run")
    expect head.get("/leftovers").json_at("grades")
      == `[{"grade":"FG260","ladles":1,"weight_kg":80.50,"poured_kg":0.00,"spilled_kg":0.00,`
        + `"returned_kg":0.00,"planned_kg":40.00,"spare_kg":40.50}]`
  })
}

test "a ladle that held more than was claimed can be closed once it's corrected" {
  with_shift(Shift { molder, crew, head, .. } => {
    only = report_mold(molder)
    ladle = claim_ladle(crew, ladle_json(kg: 50))
    expect report_pours(crew, ladle, [pour(only)]).status() == 200
    expect report_spill(crew, ladle, 2).status() == 200
    castings = head.get("/castings").body
    expect_refusal(close_ladle(crew, ladle, returned_kg: 31), "unbalanced")

    expect correct_weight(crew, ladle, 53).json_at("remaining_kg") == "31.00"
    expect close_ladle(crew, ladle, returned_kg: 31).status() == 200
    expect head.get("/castings").body == castings
    expect head.get("/leftovers").json_at("grades.0")
      == `{"grade":"FG260","ladles":1,"weight_kg":53.00,"poured_kg":20.00,"spilled_kg":2.00,`
        + `"returned_kg":31.00,"planned_kg":0.00,"spare_kg":0.00}`
    for kg in [53.0, 54.0, 1.0] {
      expect_refusal(correct_weight(crew, ladle, kg), "ladle_closed")
    }
  })
}

test "the last correction stands, even after a restart" {
  with_shift(Shift { crew, head, .. } => {
    ladle = claim_ladle(crew, ladle_json(kg: 500))
    for kg in [5.0, 50.0] { expect correct_weight(crew, ladle, kg).status() == 200 }

    kill()
    start([])
    shown = crew.get(ladle)
    expect_weights(shown, claimed: "500.00", weight: "50.00", remaining: "50.00", spare: "50.00")
    expect head.get("/ladles").json_at("items.0") == shown.body
    expect_refusal(report_spill(crew, ladle, 50.01), "not_enough_iron")
    expect report_spill(crew, ladle, 50).status() == 200
  })
}

test "a correction leaves the ladle's order as it was" {
  with_shift(Shift { molder, crew, .. } => {
    (m1, m2) = (report_mold(molder), report_mold(molder))
    order = order_path(crew.post("/taps", order_json()))
    after = correct_weight(crew, claim_ladle(crew, ladle_json(kg: 40, celsius: 1400)), 42)
    expect run_of(after) == [m1, m2] and seconds_to_stops(after) == [0, 10]
    expect after.json_at("spare_kg") == "2.00"
    expect crew.get(order).text_at("status") == "claimed"
    expect_order(crew.get(order), 40, 1400, [(m1, 0), (m2, 10)])
  })
}

test "a correction that makes no sense, or is a stranger's, is refused" {
  with_shift(Shift { molder, crew, other_crew, .. } => {
    ladle = claim_ladle(crew, ladle_json(kg: 50))
    for stranger in [other_crew, molder] {
      expect correct_weight(stranger, ladle, 60).status() == 403
    }

    for kg in [0.0, -1.0, 500_000.01, 1.005] {
      expect correct_weight(crew, ladle, kg).status() == 400
    }

    for body in ["", "\{}", `{"weight_kg":null}`, `{"weight_kg":60,"position":{"x_m":5,"y_m":0}}`] {
      expect crew.post("{ladle}/weight", body).status() == 400
    }

    expect correct_weight(crew, "/ladles/nothing", 60).status() == 404
    expect crew.get(ladle).json_at("weight_kg") == "50.00"
    expect correct_weight(crew, ladle, 0.01).json_at("weight_kg") == "0.01"
    expect correct_weight(crew, ladle, 500_000).json_at("weight_kg") == "500000.00"
  })
}

test "a correction that's sent again with its key doesn't undo a later one" {
  with_shift(Shift { crew, .. } => {
    ladle = claim_ladle(crew, ladle_json(kg: 50))
    keyed = crew.with_header("idempotency-key", "k")
    expect correct_weight(keyed, ladle, 60).status() == 200
    expect correct_weight(crew, ladle, 70).status() == 200
    expect correct_weight(keyed, ladle, 60).status() == 200
    expect crew.get(ladle).json_at("weight_kg") == "70.00"
  })
}

test "a correction can't be less than what's been poured and spilled" {
  with_shift(Shift { molder, crew, .. } => {
    molds = List.filled_by(2, _ => report_mold(molder))
    ladle = claim_ladle(crew, ladle_json(kg: 50))
    expect report_pours(crew, ladle, [pour(molds[0])]).status() == 200
    before = report_spill(crew, ladle, 2).body
    refusal = correct_weight(crew, ladle, 21.99)
    expect_refusal(refusal, "not_enough_iron")
    expect refusal.contains("22.00 kg") and crew.get(ladle).body == before

    empty = correct_weight(crew, ladle, 22)
    expect_weights(empty, claimed: "50.00", weight: "22.00", remaining: "0.00", spare: "0.00")
    expect run_of(empty) == []
    expect close_ladle(crew, ladle, returned_kg: 0).status() == 200
  })
}

// ## When there's too little iron for the run

test "a correction drops the thickest stop that it can't fill, and the crew can still report that" {
  with_shift(Shift { molder, crew, other_crew, head } => {
    // The thick mold fills the wait for the thin one, and the crew is 12 seconds from it.
    thick = report_mold(molder, mold_json(x_m: 10))
    thin = report_mold(molder, mold_json(wall_mm: 3, max_c: 1440))
    ladle = claim_ladle(crew, ladle_json(kg: 40))
    expect run_of(crew.get(ladle)) == [thick, thin]
    light = report_mold(molder, mold_json(kg: 5, wall_mm: 20))

    wait(2s)
    lighter = correct_weight(head, ladle, 39.99)
    expect run_of(lighter) == [thin] and seconds_to_stops(lighter) == [60]
    expect ids_in(molder.get("/molds?status=ready")) == [thick, light]
    expect correct_weight(head, ladle, 40).json_at("run") == lighter.json_at("run")

    other_ladle = claim_ladle(other_crew)
    expect run_of(other_crew.get(other_ladle)) == [thick, light]
    expect_refusal(report_pours(crew, ladle, [pour(thick)]), "not_in_run")
    expect report_pours(crew, ladle, [pour(thick, off_run: true)]).status() == 200
    expect source_of_casting(head) == ladle and run_of(other_crew.get(other_ladle)) == [light]
  })
}

test "a correction doesn't free a mold that the crew may have filled, even for a thinner one" {
  with_shift(Shift { molder, crew, other_crew, head } => {
    a = report_mold(molder, mold_json(pour_seconds: 2))
    b = report_mold(molder, mold_json(wall_mm: 4, max_c: 1430))
    ladle = claim_ladle(crew, ladle_json(kg: 45))
    expect run_of(crew.get(ladle)) == [a, b] and seconds_to_stops(crew.get(ladle)) == [0, 120]

    wait(5s)
    lighter = correct_weight(head, ladle, 35)
    expect run_of(lighter) == [a] and seconds_to_stops(lighter) == [0]
    expect lighter.json_at("spare_kg") == "15.00"
    expect run_of(other_crew.post("/ladles", ladle_json(kg: 50))) == [b]

    poured = report_pours(crew, ladle, [pour(a)])
    expect poured.json_at("remaining_kg") == "15.00" and run_of(poured) == []
  })
}

test "a correction keeps an overdue stop ahead of a thinner one, until the crew replans" {
  with_shift(Shift { molder, crew, .. } => {
    a = report_mold(molder, mold_json(min_c: 1450))
    b = report_mold(molder, mold_json(wall_mm: 4, max_c: 1430))
    ladle = claim_ladle(crew, ladle_json(kg: 45))
    expect run_of(crew.get(ladle)) == [a, b] and seconds_to_stops(crew.get(ladle)) == [0, 120]

    wait(2s)
    lighter = correct_weight(crew, ladle, 35)
    expect run_of(lighter) == [a] and lighter.json_at("run.0.is_overdue") == "true"
    expect molder.get("/molds/{b}").text_at("status") == "ready"
    expect run_of(replan(crew, ladle)) == [b]
  })
}

test "a correction serves each stop first from the second of its arrival, earliest first" {
  (seconds, kg, kept): (Int, F64, List<Int>) =
    each((11, 45, [18, 120]), (12, 45, [12, 120]), (18, 45, [12, 18]), (18, 35, [12]), (18, 15, []))

  with_shift(Shift { molder, crew, head, .. } => {
    a = report_mold(molder, mold_json(x_m: 10, pour_seconds: 2))
    c = report_mold(molder, mold_json(wall_mm: 6, max_c: 1447, x_m: 10, pour_seconds: 2))
    b = report_mold(molder, mold_json(wall_mm: 4, max_c: 1430))
    ladle = claim_ladle(crew, ladle_json(kg: 65))
    planned = crew.get(ladle)
    expect run_of(planned) == [a, c, b] and seconds_to_stops(planned) == [12, 18, 120]

    wait(seconds * 1s)
    expect seconds_to_stops(correct_weight(head, ladle, kg)) == kept
  })
}

test "when a correction races with a pour and a claim, the iron and the mold are only used once" {
  with_shift(Shift { molder, crew, other_crew, head } => {
    only = report_mold(molder)
    ladle = claim_ladle(crew, ladle_json(kg: 20))
    replies = simulate(only: [], () => tasks.map_index(3, i => match i {
      0 => correct_weight(head, ladle, 19)
      1 => report_pours(crew, ladle, [pour(only, off_run: true)])
      else => other_crew.post("/ladles", ladle_json())
    }))

    is_corrected = replies[0].status() == 200
    expect_refusal(replies[if is_corrected { 1 } else { 0 }], "not_enough_iron")
    after = crew.get(ladle)
    expect run_of(after) == []
    if is_corrected {
      expect_weights(after, claimed: "20.00", weight: "19.00", remaining: "19.00", spare: "19.00")
      status = if run_of(replies[2]) == [only] { "assigned" } else { "ready" }
      expect molder.get("/molds/{only}").text_at("status") == status
    } else {
      expect_weights(after, claimed: "20.00", weight: "20.00", remaining: "0.00", spare: "0.00")
      expect source_of_casting(head) == ladle and run_of(replies[2]) == []
    }
  })
}
