// Claiming a ladle, and the run that it's given.
import tasks
import server/scenarios { kill, start, wait }
import ./support/replies { run_of }
import ./support/requests {
  claim_ladle, close_ladle, ladle_json, mold_json, pour, report_mold, report_pours,
}
import ./support/setup { Shift, with_shift }

with scenarios

test "a crew is given the molds that suit its ladle, thinnest first" {
  with_shift(Shift { molder, crew, .. } => {
    thick = report_mold(molder, mold_json(kg: 40, wall_mm: 25, x_m: 25))
    thin =
      report_mold(molder, mold_json(kg: 40, wall_mm: 4, min_c: 1420, x_m: 50, pour_seconds: 30))
    _ = report_mold(molder, mold_json(grade: "SG500/7"))
    _ = report_mold(molder, mold_json(kg: 101, wall_mm: 3))
    _ = report_mold(molder, mold_json(wall_mm: 3, min_c: 1441, x_m: 50))

    expect molder.post("/ladles", ladle_json()).status() == 403
    ladle = crew.post("/ladles", ladle_json())
    expect ladle.status() == 201 and run_of(ladle) == [thin, thick]
    expect ladle.text_at("run.0.arrive_at") == "2027-03-01T09:02:00.000Z"
    expect ladle.json_at("run.0.predicted_c") == "1440.0"
    expect ladle.text_at("run.0.pour_by") == "2027-03-01T09:04:00.000Z"
    expect ladle.text_at("run.1.arrive_at") == "2027-03-01T09:03:00.000Z"
    expect ladle.json_at("spare_kg") == "20.00"

    expect molder.get("/molds/{thin}").text_at("ladle_id") == ladle.text_at("id")
    expect molder.get("/molds?status=assigned").int_at("items.size") == 2
    expect molder.get("/molds?status=ready").int_at("items.size") == 3

    wait(181s)
    kill()
    start([])
    later = crew.get("/ladles/{ladle.text_at("id")}")
    expect run_of(later) == [thin, thick]
    expect later.json_at("run.0.is_overdue") == "true"
    expect later.json_at("run.1.is_overdue") == "false"
  })
}

test "a run is planned from the crew's own place, pace and rate of cooling" {
  with_shift(Shift { molder, crew, .. } => {
    near = report_mold(molder, mold_json(min_c: 1440, x_m: 70))
    _ = report_mold(molder, mold_json(wall_mm: 4, min_c: 1440, x_m: 71))
    ladle = crew.post("/ladles", ladle_json(x_m: 30, y_m: 10, c_per_min: 5, m_per_min: 25))
    expect run_of(ladle) == [near]
    expect ladle.text_at("run.0.arrive_at") == "2027-03-01T09:03:00.000Z"
  })
}

test "a mold and a ladle are stored, planned and shown just as they were reported" {
  with_shift(Shift { molder, crew, head, .. } => {
    needs = `"grade":"SG500/7","weight_kg":12.34,"min_c":1380,"max_c":1460,"wall_mm":4.5,`
      + `"pour_seconds":17,"position":{"x_m":-20,"y_m":35}`
    ids = List.filled_by(2, _ => report_mold(molder, `{"part":"hub",` + needs + "}"))
    people = head.get("/people")
    shown = crew.get("/molds/{ids[0]}")
    expect shown.body.contains(`"part":"hub",` + needs)
    expect shown.text_at("reported_by") == people.text_at("people.1.id")
    expect shown.text_at("reported_at").starts_with("2027-03-01T09:01:00")

    path = claim_ladle(crew, ladle_json("SG500/7", kg: 30, celsius: 1455, x_m: -5, c_per_min: 7.5))
    ladle = crew.get(path)
    expect ladle.text_at("crew_id") == people.text_at("people.2.id")
    expect ladle.json_at("reading")
      == `{"temperature_c":1455,"taken_at":"2027-03-01T09:01:00.000Z","cooling_c_per_min":7.5}`
    expect ladle.json_at("run.1")
      == "\{\"mold_id\":\"{ids[1]}\","
        + `"position":{"x_m":-20,"y_m":35},"weight_kg":12.34,"wall_mm":4.5,"min_c":1380,`
        + `"max_c":1460,"arrive_at":"2027-03-01T09:02:17.000Z","predicted_c":1445.3,`
        + `"pour_by":"2027-03-01T09:11:00.000Z","is_overdue":false}`

    wait(1m)
    closed = close_ladle(crew, path, returned_kg: 30)
    expect closed.text_at("claimed_at").starts_with("2027-03-01T09:01:00")
    expect closed.text_at("closed_at").starts_with("2027-03-01T09:02:00")
  })
}

test "a crew that has to wait for the thinnest mold pours the next thinnest before any thick one" {
  with_shift(Shift { molder, crew, .. } => {
    // The iron is too hot for the thinnest until 09:02:00, and too cold for the rest after
    // 09:02:30.
    thick = List.filled_by(
      2,
      _ => report_mold(molder, mold_json(wall_mm: 25, min_c: 1435, pour_seconds: 30)),
    )
    thin = report_mold(molder, mold_json(wall_mm: 4, min_c: 1435, pour_seconds: 30))
    thinnest = report_mold(molder, mold_json(wall_mm: 3, max_c: 1440, pour_seconds: 30))
    ladle = claim_ladle(crew)
    first_run = run_of(crew.get(ladle))

    // The crew goes where it's sent, and is a second slow over each pour.
    for seconds in [31s, 60s] {
      next = run_of(crew.get(ladle))[0]
      wait(seconds)
      expect report_pours(crew, ladle, [pour(next)]).status() == 200
    }

    for id in [thin, thinnest] {
      expect molder.get("/molds/{id}").text_at("status") == "poured"
    }

    expect first_run == [thin, thick[0], thinnest, thick[1]]
  })
}

test "crews that claim at the same time share the molds between them" {
  with_shift(Shift { molder, crew, other_crew, .. } => {
    molds = List.filled_by(3, _ => report_mold(molder, mold_json(kg: 40)))
    crews = [crew, other_crew]
    ladles = simulate(only: [], () => tasks.map(crews, it => it.post("/ladles", ladle_json())))
    expect (run_of(ladles[0]) + run_of(ladles[1])).sorted() == molds
  })
}
