// Reporting pours: what's booked, whose molds a crew may book, and where it is afterward.
import tasks
import server/scenarios { kill, start, wait }
import ./support/replies {
  expect_order, expect_refusal, order_path, run_of, seconds_to_stops, source_of_casting,
}
import ./support/requests {
  claim_ladle, close_ladle, ladle_json, mold_json, order_json, pour, replan, report_mold,
  report_pours, report_reading,
}
import ./support/setup { Shift, today_at, with_shift }

with scenarios

test "a pour makes a casting, and the run goes on from that mold" {
  with_shift(Shift { molder, crew, .. } => {
    first = report_mold(molder, mold_json(kg: 40, wall_mm: 4, x_m: 50))
    second = report_mold(molder, mold_json(x_m: 75))
    ladle = claim_ladle(crew)
    wait(100s)
    after = report_pours(crew, ladle, [pour(first)])
    expect after.json_at("poured_kg") == "40.00" and after.json_at("remaining_kg") == "60.00"
    expect run_of(after) == [second]
    expect after.text_at("run.0.arrive_at") == "2027-03-01T09:03:10.000Z"

    casting = molder.get("/molds/{first}")
    expect casting.text_at("status") == "poured"
    expect casting.text_at("ladle_id") == after.text_at("id")
    expect molder.get("/molds?status=poured").text_at("items.0.id") == first
    expect_refusal(report_pours(crew, ladle, [pour(first)]), "not_waiting")
    expect_refusal(molder.delete("/molds/{first}"), "already_poured")
  })
}

test "a mold that takes more than its weight can cost the next one its place" {
  with_shift(Shift { molder, crew, .. } => {
    (first, second) =
      (report_mold(molder, mold_json(kg: 40)), report_mold(molder, mold_json(kg: 40)))
    ladle = claim_ladle(crew)
    expect run_of(report_pours(crew, ladle, [pour(first, kg: 60.01)])) == []
    expect molder.get("/molds/{second}").text_at("status") == "ready"
  })
}

test "a report with one bad pour saves none of them" {
  with_shift(Shift { molder, crew, other_crew, head } => {
    molds = List.filled_by(3, _ => report_mold(molder, mold_json(kg: 40)))
    ductile = report_mold(molder, mold_json(grade: "SG500/7"))
    ladle = claim_ladle(crew)
    before = crew.get(ladle).body
    expect_refusal(report_pours(crew, ladle, [pour(molds[0]), pour(molds[2])]), "not_in_run")
    expect_refusal(report_pours(crew, ladle, [pour(molds[0]), pour(molds[0])]), "not_waiting")
    expect_refusal(report_pours(crew, ladle, [pour(molds[0]), pour("nothing")]), "unknown_mold")
    expect_refusal(report_pours(crew, ladle, [pour(ductile, off_run: true)]), "wrong_grade")
    expect_refusal(
      report_pours(crew, ladle, [pour(molds[0], kg: 50.01), pour(molds[1], kg: 50.01)]),
      "not_enough_iron",
    )
    expect report_pours(crew, ladle, []).status() == 400
    for stranger in [molder, other_crew] {
      expect report_pours(stranger, ladle, [pour(molds[0]), pour(molds[1])]).status() == 403
    }

    expect crew.get(ladle).body == before
    expect report_pours(head, ladle, [pour(molds[0]), pour(molds[1])]).json_at("poured_kg")
      == "80.00"
  })
}

test "a report with several faults is refused for the first fault of its first bad pour" {
  with_shift(Shift { molder, crew, other_crew, head } => {
    e = report_mold(molder)
    expect run_of(other_crew.post("/ladles", ladle_json(kg: 20))) == [e]
    ladle = claim_ladle(crew, ladle_json(kg: 50))
    d = report_mold(molder, mold_json(grade: "SG500/7"))
    r = report_mold(molder)

    // Each of these is also too heavy, and begins a second before the claim.
    for (id, off_run, code) in [
      (d, false, "wrong_grade"),
      (e, false, "not_in_run"),
      (e, true, "in_another_run"),
      (r, true, "bad_time"),
    ] {
      faulty = pour(id, kg: 60, off_run: off_run, began_at: today_at("09:00:59"))
      expect_refusal(report_pours(crew, ladle, [faulty]), code)
    }

    too_heavy = pour(r, kg: 60, off_run: true)
    expect_refusal(report_pours(crew, ladle, [too_heavy, pour("nothing")]), "not_enough_iron")
    expect head.get("/castings").int_at("items.size") == 0
  })
}

test "a mold that was filled off the run is recorded, and no other crew goes to it" {
  with_shift(Shift { molder, crew, other_crew, .. } => {
    ladle = claim_ladle(crew)
    filled = report_mold(molder)
    after = report_pours(crew, ladle, [pour(filled, off_run: true)])
    expect molder.get("/molds/{filled}").text_at("ladle_id") == after.text_at("id")
    expect run_of(other_crew.post("/ladles", ladle_json())) == []
  })
}

// ## Molds that another ladle or an order holds

// Has a reading drop the first crew's only mold, which the other is then given. Returns that mold's
// id, and the paths of the two ladles.
fn hand_over_mold(shift: Shift) -> (Text, Text, Text) {
  dropped = report_mold(shift.molder, mold_json(min_c: 1420))
  ladle = claim_ladle(shift.crew)
  expect run_of(report_reading(shift.crew, ladle, 1415)) == []
  other_ladle = claim_ladle(shift.other_crew)
  expect run_of(shift.other_crew.get(other_ladle)) == [dropped]
  (dropped, ladle, other_ladle)
}

test "a crew can report a mold that was dropped from its run and given to another" {
  with_shift(shift => {
    (dropped, ladle, other_ladle) = hand_over_mold(shift)
    kill()
    start([])
    expect_refusal(report_pours(shift.crew, ladle, [pour(dropped)]), "not_in_run")
    expect report_pours(shift.crew, ladle, [pour(dropped, off_run: true)]).status() == 200
    expect source_of_casting(shift.head) == ladle
    expect run_of(shift.other_crew.get(other_ladle)) == []
  })
}

test "a crew can't report another's mold because its last ladle held it" {
  with_shift(shift => {
    (dropped, ladle, _) = hand_over_mold(shift)
    expect close_ladle(shift.crew, ladle, returned_kg: 100).status() == 200
    next_ladle = claim_ladle(shift.crew)
    expect_refusal(
      report_pours(shift.crew, next_ladle, [pour(dropped, off_run: true)]),
      "in_another_run",
    )
  })
}

test "a mold in another crew's run is left for that crew, unless a supervisor books it" {
  is_overruled = each(false, true)
  with_shift(Shift { molder, crew, other_crew, head } => {
    held = report_mold(molder)
    (ladle, other_ladle) = (claim_ladle(crew), claim_ladle(other_crew))
    free = report_mold(molder)
    (before, other_before) = (crew.get(ladle).body, other_crew.get(other_ladle).body)
    for reporter in [other_crew, head] {
      expect_refusal(report_pours(reporter, other_ladle, [pour(held)]), "not_in_run")
    }

    refusal =
      report_pours(other_crew, other_ladle, [pour(free, off_run: true), pour(held, off_run: true)])
    expect_refusal(refusal, "in_another_run")
    expect refusal.text_at("message").contains("supervisor")
    expect crew.get(ladle).body == before and other_crew.get(other_ladle).body == other_before
    expect head.get("/castings").int_at("items.size") == 0

    if is_overruled {
      expect report_pours(head, other_ladle, [pour(held, off_run: true)]).status() == 200
      expect source_of_casting(head) == other_ladle and run_of(crew.get(ladle)) == []
    } else {
      expect report_pours(crew, ladle, [pour(held)]).status() == 200
      expect source_of_casting(head) == ladle
    }
  })
}

test "a crew can report a reserved mold only if its ladle has held it, whoever's order it is" {
  is_own_order = each(false, true)
  with_shift(Shift { molder, crew, other_crew, .. } => {
    dropped = report_mold(molder, mold_json(min_c: 1420))
    ladle = claim_ladle(crew)
    expect run_of(report_reading(crew, ladle, 1415)) == []
    never_held = report_mold(molder)
    orderer = if is_own_order { crew } else { other_crew }
    order = orderer.post("/taps", order_json())
    expect_order(order, 40, 1420, [(dropped, 0), (never_held, 10)])

    both = [pour(dropped, off_run: true), pour(never_held, off_run: true)]
    expect_refusal(report_pours(crew, ladle, both), "in_another_run")
    expect crew.get(order_path(order)).body == order.body
    expect report_pours(crew, ladle, [pour(dropped, off_run: true)]).status() == 200
    expect_order(crew.get(order_path(order)), 40, 1420, [(never_held, 10)])
  })
}

test "a crew that reports a reserved mold is told about the order, and not about a ladle" {
  with_shift(Shift { molder, crew, other_crew, .. } => {
    ladle = claim_ladle(crew, ladle_json(kg: 45))
    a = report_mold(molder)
    expect_order(other_crew.post("/taps", order_json()), 20, 1400, [(a, 0)])
    refusal = report_pours(crew, ladle, [pour(a, off_run: true)])
    expect_refusal(refusal, "in_another_run")
    expect refusal.text_at("message")
      == "A tap order has reserved that mold. If you did fill it, ask a supervisor to book it."
  })
}

test "when two crews report a mold while it's being withdrawn, just one of the three is booked" {
  with_shift(shift => {
    Shift { molder, crew, other_crew, head } = shift
    (only, first, second) = hand_over_mold(shift)
    (crews, ladles) = ([crew, other_crew], [first, second])
    statuses = simulate(only: [], () => tasks.map_index(3, i => {
      if i == 2 { return molder.delete("/molds/{only}").status() }
      report_pours(crews[i], ladles[i], [pour(only, off_run: true)]).status()
    }))

    expect statuses.count(status => status == 409) == 2
    fate = head.get("/molds/{only}")
    expect (statuses[2] == 204) == (fate.text_at("status") == "withdrawn")
    for i, path in ladles {
      ladle = head.get(path)
      expect run_of(ladle) == []
      expect ladle.json_at("poured_kg") == if statuses[i] == 200 { "20.00" } else { "0.00" }
      expect fate.contains(ladle.text_at("id")) == (statuses[i] == 200)
    }
  })
}

// ## Where the crew is afterward

test "a supervisor who books a mold that's far behind a crew doesn't send it back there" {
  with_shift(Shift { molder, crew, other_crew, head } => {
    e = report_mold(molder)
    expect run_of(other_crew.post("/ladles", ladle_json(kg: 20))) == [e]
    f = report_mold(molder, mold_json(wall_mm: 4, min_c: 1440, x_m: 100))
    n = report_mold(molder, mold_json(wall_mm: 4, min_c: 1440))
    ladle = claim_ladle(crew, ladle_json(x_m: 100))
    expect run_of(crew.get(ladle)) == [f]

    refusal = report_pours(crew, ladle, [pour(e, off_run: true)])
    expect_refusal(refusal, "in_another_run")
    expect refusal.text_at("message")
      == "That mold is in another ladle's run. If you did fill it, ask a supervisor to book it."

    wait(5s)
    booked = report_pours(head, ladle, [pour(e, off_run: true)])
    expect booked.json_at("remaining_kg") == "80.00"
    expect run_of(booked) == [f] and seconds_to_stops(booked) == [5]
    expect molder.get("/molds/{n}").text_at("status") == "ready"
  })
}

type Booking = for_crew | by_crew | from_run(off_run: Bool) | on_own_ladle

test "every pour moves the crew, unless it's booked on its behalf from outside its run" {
  (booking, seconds): (Booking, Int) = each(
    (:for_crew, 24),
    (:by_crew, 12),
    (:from_run(false), 12),
    (:from_run(true), 12),
    (:on_own_ladle, 12),
  )

  with_shift(Shift { molder, crew, head, .. } => {
    ladle = claim_ladle(if booking is :on_own_ladle { head } else { crew })
    (g, h) = (report_mold(molder, mold_json(x_m: 10)), report_mold(molder, mold_json(x_m: 20)))
    if booking is :from_run(_) { expect run_of(replan(crew, ladle)) == [g, h] }

    reporter = if booking is :by_crew { crew } else { head }
    off_run = booking is not :from_run(false)
    booked = report_pours(reporter, ladle, [pour(g, off_run: off_run)])
    expect run_of(booked) == [h] and seconds_to_stops(booked) == [seconds]
  })
}

test "a supervisor's report of a stop and then another mold leaves the crew at the stop" {
  with_shift(Shift { molder, crew, head, .. } => {
    (g, h) = (report_mold(molder, mold_json(x_m: 10)), report_mold(molder, mold_json(x_m: 20)))
    ladle = claim_ladle(crew)
    expect run_of(crew.get(ladle)) == [g, h]
    e = report_mold(molder, mold_json(x_m: 100))

    wait(30s)
    booked = report_pours(head, ladle, [pour(g), pour(e, off_run: true)])
    expect booked.json_at("remaining_kg") == "60.00"
    expect run_of(booked) == [h] and seconds_to_stops(booked) == [30 + 12]

    castings = head.get("/castings")
    expect castings.text_at("items.1.mold_id") == g and castings.text_at("items.0.mold_id") == e
    expect castings.json_at("items.1.planned_c") == "1448.0"
    expect not castings.json_at("items.0").contains("planned_c")
  })
}
