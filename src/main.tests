// These tests run the real server on a simulated network, disk and clock. Each begins just after
// 09:00 UTC on 2027-03-01.
import tasks
import time
import server/access_test { Customer }
import server/request_search
import server/scenarios {
  Reply, TestClient, anonymous, as_user, checkpoint, kill, move_clock, send_sigterm, set_disk_fault,
  start, wait,
}
import ./scenes/support/replies {
  expect_order, expect_refusal, expect_weights, ids_in, run_of, seconds_to_stops, source_of_casting,
  order_path,
}
import ./scenes/support/requests {
  claim_ladle, close_ladle, correct_weight, ladle_json, mold_json, order_json, person_json, pour,
  replan, report_mold, report_pours, report_reading, report_spill,
}
import ./scenes/support/setup { Shift, hire, log_in, today_at, try_login, with_shift }
import ./small_floors

with scenarios

pub fn with_server(scenario: fn()) {
  scenarios.run(main, settings: ["ADMIN_NAME=head", "ADMIN_PASSWORD=head password"], scenario)
}

// ## People

test "only a supervisor manages accounts, and a crew can't report a mold" {
  with_server(() => {
    head = log_in("head")
    (molder, crew) = (hire(head, "mala", "molder"), hire(head, "kumar", "crew"))
    for worker in [molder, crew] {
      expect worker.post("/people", person_json("friend", "supervisor")).status() == 403
      expect worker.get("/people").status() == 403
    }

    expect head.get("/people").text_at("people.2.role") == "crew"
    expect molder.post("/molds", mold_json()).status() == 201
    expect crew.post("/molds", mold_json()).status() == 403
  })
}

test "the head supervisor can shut out another, but not the other way around" {
  with_server(() => {
    head = log_in("head")
    deputy = hire(head, "devi", "supervisor")
    people = deputy.get("/people")
    expect deputy.delete("/people/{people.text_at("people.0.id")}").status() == 403
    expect head.delete("/people/{people.text_at("people.1.id")}").status() == 204
    expect deputy.get("/people").status() == 401
    expect try_login("devi", "devi password").status() == 403
  })
}

// Starts the server again, with this name in its settings.
fn appoint_head(name: Str) -> TestClient {
  start(["ADMIN_NAME={name}", "ADMIN_PASSWORD={name} password"])
  log_in(name)
}

test "a head supervisor who has been replaced can be shut out" {
  with_server(() => {
    leaver = log_in("head")
    successor = appoint_head("nila")
    leaver_id = successor.get("/people").text_at("people.0.id")
    expect successor.delete("/people/{leaver_id}").status() == 204
    expect leaver.get("/castings").status() == 401
    expect try_login("head", "head password").status() == 403
  })
}

// Starts the server again with this name in its settings, and says whether it warned about that.
fn warns_about(name: Str) -> Bool {
  send_sigterm()
  since = checkpoint()
  start(["ADMIN_NAME={name}", "ADMIN_PASSWORD={name} password"])
  since.was_logged("no working admin")
}

test "a restart only warns about the head's account if it doesn't work" {
  with_server(() => {
    expect not warns_about("head")
    _ = hire(log_in("head"), "devi", "supervisor")

    expect not warns_about("nila")
    successor = log_in("nila")
    leaver_id = successor.get("/people").text_at("people.0.id")
    expect successor.delete("/people/{leaver_id}").status() == 204

    expect warns_about("head")
    expect try_login("head", "head password").status() == 403
  })
}

type Name = plain | capital | email

// The first two are the same account.
fn Name.typed(self) -> Text {
  match self {
    :plain => "nila"
    :capital => "Nila"
    :email => "nila@foundry.example"
  }
}

type Event = start_as(Name) | hire(Name, access.Role) | disable(Name)

test "whoever has come and gone, a start warns just when its name isn't a working head's" (
  events: [Event; 6],
) {
  set_time_limit(2m)
  with_server(() => {
    // This says of each name that's taken whether it's a working head's.
    var is_working = Map<Text, Bool>(), ids = Map<Text, Text>(), latest = log_in("head")
    for event in events {
      match event {
        :start_as(name) => {
          key = name.typed().lower_ascii()
          expect warns_about(name.typed()) == (is_working.get(key) == false)
          if is_working.has(key) { continue }
          is_working[key] = true
          ids[key] = try_login(name.typed(), "{name.typed()} password").text_at("id")
          latest = log_in(name.typed())
        }
        :hire(name, role) => {
          added = latest.post("/people", person_json(name.typed(), role.name))
          if added.status() == 201 { is_working[name.typed().lower_ascii()] = false }
        }
        :disable(name) => {
          key = name.typed().lower_ascii()
          id = ids.get(key) else continue
          if latest.delete("/people/{id}").status() == 204 { is_working[key] = false }
        }
      }
    }
  })
}

type StaffChange = new_head | restart | new_worker(access.Role)

test "whoever has come before, the latest head can do every job and shut out anyone else" (
  changes: [StaffChange; 4],
) {
  set_time_limit(2m)
  with_server(() => {
    var head = log_in("head"), others = List<TestClient>()
    for i, change in changes {
      match change {
        :new_head => others.push(replace(edit head, appoint_head("head{i}")))
        :restart => start([])
        :new_worker(role) => others.push(hire(head, "worker{i}", role.name))
      }
    }

    expect head.post("/molds", mold_json()).status() == 201
    expect head.post("/ladles", ladle_json()).status() == 201
    head_id = head.get("/molds").text_at("items.0.reported_by")
    for other in others { expect other.delete("/people/{head_id}").status() == 403 }

    people = head.get("/people")
    for i in 0..people.int_at("people.size") {
      id = people.text_at("people.{i}.id")
      expect head.delete("/people/{id}").status() == if id == head_id { 403 } else { 204 }
    }

    for other in others { expect other.get("/molds").status() == 401 }
  })
}

test "people can change their own password" {
  with_server(() => {
    molder = hire(log_in("head"), "mala", "molder")
    change = `{"old_password":"mala password","new_password":"green sand 42"}`
    expect molder.put("/password", change).status() == 200
    expect try_login("mala", "mala password").status() == 401
    expect try_login("mala", "green sand 42").text_at("role") == "molder"
  })
}

test "logging out ends one session, and the crew's other can still close its ladle" {
  with_shift(Shift { crew, .. } => {
    second_session = log_in("kumar")
    ladle = claim_ladle(crew, ladle_json(kg: 50))
    expect crew.post("/logout", "").status() == 204
    expect crew.get(ladle).status() == 401
    expect close_ladle(second_session, ladle, returned_kg: 50).status() == 200
  })
}

test "a disabled crew keeps its molds until a supervisor closes its ladle and cancels its order" {
  with_shift(Shift { molder, crew, other_crew, head } => {
    a = report_mold(molder)
    ladle = claim_ladle(crew, ladle_json(kg: 20))
    expect run_of(crew.get(ladle)) == [a]
    b = report_mold(molder)
    order = crew.post("/taps", order_json(kg: 20))
    expect head.delete("/people/{order.text_at("crew_id")}").status() == 204

    expect molder.get("/molds/{a}").text_at("status") == "assigned"
    expect molder.get("/molds/{b}").text_at("status") == "reserved"
    other_ladle = claim_ladle(other_crew, ladle_json(kg: 50))
    expect run_of(other_crew.get(other_ladle)) == []

    expect close_ladle(head, ladle, returned_kg: 20).status() == 200
    expect head.delete(order_path(order)).status() == 204
    expect run_of(replan(other_crew, other_ladle)) == [a, b]
  })
}

// ## Molds

test "a mold is saved once for each idempotency key, even across a crash" {
  with_server(() => {
    head = log_in("head").with_header("idempotency-key", "k")
    first = head.post("/molds", mold_json(kg: 40))
    expect first.status() == 201 and first.json_at("weight_kg") == "40.00"

    kill()
    start([])
    expect head.post("/molds", mold_json(kg: 40)).text_at("id") == first.text_at("id")
    expect anonymous().post("/molds", mold_json(kg: 40)).status() == 401
  })
}

test "a mold that makes no sense is refused" {
  with_server(() => {
    head = log_in("head")
    for body in [
      mold_json(part: " "),
      mold_json(grade: "fg 260"),
      mold_json(grade: ""),
      mold_json(kg: 0),
      mold_json(kg: 500_001),
      mold_json(wall_mm: 0),
      mold_json(min_c: 1461),
      mold_json(max_c: 14_500),
      mold_json(x_m: 10_001),
      mold_json(kg: 40.001),
      mold_json(pour_seconds: 0),
    ] {
      expect head.post("/molds", body).status() == 400
    }
  })
}

test "a mold can't ask for iron that would be solid" {
  with_server(() => {
    head = log_in("head")
    for (min_c, max_c) in [(135, 145), (1099, 1400)] {
      refusal = head.post("/molds", mold_json(min_c: min_c, max_c: max_c))
      expect refusal.status() == 400 and refusal.text_at("message").contains("min_c")
      expect refusal.text_at("field") == "min_c"
    }

    expect head.get("/molds").int_at("items.size") == 0
    expect head.post("/molds", mold_json(min_c: 1100, max_c: 1400)).status() == 201

    // A ladle's own temperatures have no such floor.
    ladle = claim_ladle(head, ladle_json(celsius: 0))
    expect report_reading(head, ladle, 145).status() == 200
  })
}

test "molds are listed oldest first, in pages, and a withdrawn one is no longer ready" {
  with_server(() => {
    head = log_in("head")
    ids = List.filled_by(3, _ => report_mold(head))
    for _ in 0..2 { expect head.delete("/molds/{ids[1]}").status() == 204 }
    expect head.get("/molds/{ids[1]}").text_at("status") == "withdrawn"
    expect head.get("/molds").int_at("items.size") == 3
    expect head.get("/molds?status=withdrawn").int_at("items.size") == 1

    first = head.get("/molds?status=ready&limit=1")
    second = head.get("/molds?status=ready&limit=1&cursor={first.text_at("next")}")
    expect first.text_at("items.0.id") == ids[0] and second.text_at("items.0.id") == ids[2]
    expect second.json_at("next") == "null"

    expect head.get("/molds/nothing").status() == 404
    expect head.delete("/molds/nothing").status() == 404
  })
}

// ## Claiming work

test "a crew is given the molds that suit its ladle, thinnest first" {
  with_shift(Shift { molder, crew, .. } => {
    thick = report_mold(molder, mold_json(kg: 40, wall_mm: 25, x_m: 25))
    thin =
      report_mold(molder, mold_json(kg: 40, wall_mm: 4, min_c: 1420, x_m: 50, pour_seconds: 30))
    _ = report_mold(molder, mold_json(grade: "SG500/7"))
    _ = report_mold(molder, mold_json(kg: 101, wall_mm: 3))
    _ = report_mold(molder, mold_json(wall_mm: 3, min_c: 1441, x_m: 50))

    expect molder.post("/ladles", ladle_json()).status() == 403
    ladle = crew.post("/ladles", ladle_json())
    expect ladle.status() == 201 and run_of(ladle) == [thin, thick]
    expect ladle.text_at("run.0.arrive_at") == "2027-03-01T09:02:00.000Z"
    expect ladle.json_at("run.0.predicted_c") == "1440.0"
    expect ladle.text_at("run.0.pour_by") == "2027-03-01T09:04:00.000Z"
    expect ladle.text_at("run.1.arrive_at") == "2027-03-01T09:03:00.000Z"
    expect ladle.json_at("spare_kg") == "20.00"

    expect molder.get("/molds/{thin}").text_at("ladle_id") == ladle.text_at("id")
    expect molder.get("/molds?status=assigned").int_at("items.size") == 2
    expect molder.get("/molds?status=ready").int_at("items.size") == 3

    wait(181s)
    kill()
    start([])
    later = crew.get("/ladles/{ladle.text_at("id")}")
    expect run_of(later) == [thin, thick]
    expect later.json_at("run.0.is_overdue") == "true"
    expect later.json_at("run.1.is_overdue") == "false"
  })
}

test "a run is planned from the crew's own place, pace and rate of cooling" {
  with_shift(Shift { molder, crew, .. } => {
    near = report_mold(molder, mold_json(min_c: 1440, x_m: 70))
    _ = report_mold(molder, mold_json(wall_mm: 4, min_c: 1440, x_m: 71))
    ladle = crew.post("/ladles", ladle_json(x_m: 30, y_m: 10, c_per_min: 5, m_per_min: 25))
    expect run_of(ladle) == [near]
    expect ladle.text_at("run.0.arrive_at") == "2027-03-01T09:03:00.000Z"
  })
}

test "a mold and a ladle are stored, planned and shown just as they were reported" {
  with_shift(Shift { molder, crew, head, .. } => {
    needs = `"grade":"SG500/7","weight_kg":12.34,"min_c":1380,"max_c":1460,"wall_mm":4.5,`
      + `"pour_seconds":17,"position":{"x_m":-20,"y_m":35}`
    ids = List.filled_by(2, _ => report_mold(molder, `{"part":"hub",` + needs + "}"))
    people = head.get("/people")
    shown = crew.get("/molds/{ids[0]}")
    expect shown.body.contains(`"part":"hub",` + needs)
    expect shown.text_at("reported_by") == people.text_at("people.1.id")
    expect shown.text_at("reported_at").starts_with("2027-03-01T09:01:00")

    path = claim_ladle(crew, ladle_json("SG500/7", kg: 30, celsius: 1455, x_m: -5, c_per_min: 7.5))
    ladle = crew.get(path)
    expect ladle.text_at("crew_id") == people.text_at("people.2.id")
    expect ladle.json_at("reading")
      == `{"temperature_c":1455,"taken_at":"2027-03-01T09:01:00.000Z","cooling_c_per_min":7.5}`
    expect ladle.json_at("run.1")
      == "\{\"mold_id\":\"{ids[1]}\","
        + `"position":{"x_m":-20,"y_m":35},"weight_kg":12.34,"wall_mm":4.5,"min_c":1380,`
        + `"max_c":1460,"arrive_at":"2027-03-01T09:02:17.000Z","predicted_c":1445.3,`
        + `"pour_by":"2027-03-01T09:11:00.000Z","is_overdue":false}`

    wait(1m)
    closed = close_ladle(crew, path, returned_kg: 30)
    expect closed.text_at("claimed_at").starts_with("2027-03-01T09:01:00")
    expect closed.text_at("closed_at").starts_with("2027-03-01T09:02:00")
  })
}

test "crews that claim at the same time share the molds between them" {
  with_shift(Shift { molder, crew, other_crew, .. } => {
    molds = List.filled_by(3, _ => report_mold(molder, mold_json(kg: 40)))
    crews = [crew, other_crew]
    ladles = simulate(only: [], () => tasks.map(crews, it => it.post("/ladles", ladle_json())))
    expect (run_of(ladles[0]) + run_of(ladles[1])).sorted() == molds
  })
}

test "a withdrawn mold leaves its run, and the other stops keep their times" {
  with_shift(Shift { molder, crew, .. } => {
    (first, second) = (report_mold(molder), report_mold(molder))
    ladle = crew.post("/ladles", ladle_json())
    expect crew.delete("/molds/{first}").status() == 204
    after = crew.get("/ladles/{ladle.text_at("id")}")
    expect run_of(after) == [second] and after.json_at("run.0") == ladle.json_at("run.1")
  })
}

// ## Pouring

test "a pour makes a casting, and the run goes on from that mold" {
  with_shift(Shift { molder, crew, .. } => {
    first = report_mold(molder, mold_json(kg: 40, wall_mm: 4, x_m: 50))
    second = report_mold(molder, mold_json(x_m: 75))
    ladle = claim_ladle(crew)
    wait(100s)
    after = report_pours(crew, ladle, [pour(first)])
    expect after.json_at("poured_kg") == "40.00" and after.json_at("remaining_kg") == "60.00"
    expect run_of(after) == [second]
    expect after.text_at("run.0.arrive_at") == "2027-03-01T09:03:10.000Z"

    casting = molder.get("/molds/{first}")
    expect casting.text_at("status") == "poured"
    expect casting.text_at("ladle_id") == after.text_at("id")
    expect molder.get("/molds?status=poured").text_at("items.0.id") == first
    expect_refusal(report_pours(crew, ladle, [pour(first)]), "not_waiting")
    expect_refusal(molder.delete("/molds/{first}"), "already_poured")
  })
}

test "a crew that has to wait for the thinnest mold pours the next thinnest before any thick one" {
  with_shift(Shift { molder, crew, .. } => {
    // The iron is too hot for the thinnest until 09:02:00, and too cold for the rest after
    // 09:02:30.
    thick = List.filled_by(
      2,
      _ => report_mold(molder, mold_json(wall_mm: 25, min_c: 1435, pour_seconds: 30)),
    )
    thin = report_mold(molder, mold_json(wall_mm: 4, min_c: 1435, pour_seconds: 30))
    thinnest = report_mold(molder, mold_json(wall_mm: 3, max_c: 1440, pour_seconds: 30))
    ladle = claim_ladle(crew)
    first_run = run_of(crew.get(ladle))

    // The crew goes where it's sent, and is a second slow over each pour.
    for seconds in [31s, 60s] {
      next = run_of(crew.get(ladle))[0]
      wait(seconds)
      expect report_pours(crew, ladle, [pour(next)]).status() == 200
    }

    for id in [thin, thinnest] {
      expect molder.get("/molds/{id}").text_at("status") == "poured"
    }

    expect first_run == [thin, thick[0], thinnest, thick[1]]
  })
}

test "a mold that takes more than its weight can cost the next one its place" {
  with_shift(Shift { molder, crew, .. } => {
    (first, second) =
      (report_mold(molder, mold_json(kg: 40)), report_mold(molder, mold_json(kg: 40)))
    ladle = claim_ladle(crew)
    expect run_of(report_pours(crew, ladle, [pour(first, kg: 60.01)])) == []
    expect molder.get("/molds/{second}").text_at("status") == "ready"
  })
}

test "a report with one bad pour saves none of them" {
  with_shift(Shift { molder, crew, other_crew, head } => {
    molds = List.filled_by(3, _ => report_mold(molder, mold_json(kg: 40)))
    ductile = report_mold(molder, mold_json(grade: "SG500/7"))
    ladle = claim_ladle(crew)
    before = crew.get(ladle).body
    expect_refusal(report_pours(crew, ladle, [pour(molds[0]), pour(molds[2])]), "not_in_run")
    expect_refusal(report_pours(crew, ladle, [pour(molds[0]), pour(molds[0])]), "not_waiting")
    expect_refusal(report_pours(crew, ladle, [pour(molds[0]), pour("nothing")]), "unknown_mold")
    expect_refusal(report_pours(crew, ladle, [pour(ductile, off_run: true)]), "wrong_grade")
    expect_refusal(
      report_pours(crew, ladle, [pour(molds[0], kg: 50.01), pour(molds[1], kg: 50.01)]),
      "not_enough_iron",
    )
    expect report_pours(crew, ladle, []).status() == 400
    for stranger in [molder, other_crew] {
      expect report_pours(stranger, ladle, [pour(molds[0]), pour(molds[1])]).status() == 403
    }

    expect crew.get(ladle).body == before
    expect report_pours(head, ladle, [pour(molds[0]), pour(molds[1])]).json_at("poured_kg")
      == "80.00"
  })
}

test "a report with several faults is refused for the first fault of its first bad pour" {
  with_shift(Shift { molder, crew, other_crew, head } => {
    e = report_mold(molder)
    expect run_of(other_crew.post("/ladles", ladle_json(kg: 20))) == [e]
    ladle = claim_ladle(crew, ladle_json(kg: 50))
    d = report_mold(molder, mold_json(grade: "SG500/7"))
    r = report_mold(molder)

    // Each of these is also too heavy, and begins a second before the claim.
    for (id, off_run, code) in [
      (d, false, "wrong_grade"),
      (e, false, "not_in_run"),
      (e, true, "in_another_run"),
      (r, true, "bad_time"),
    ] {
      faulty = pour(id, kg: 60, off_run: off_run, began_at: today_at("09:00:59"))
      expect_refusal(report_pours(crew, ladle, [faulty]), code)
    }

    too_heavy = pour(r, kg: 60, off_run: true)
    expect_refusal(report_pours(crew, ladle, [too_heavy, pour("nothing")]), "not_enough_iron")
    expect head.get("/castings").int_at("items.size") == 0
  })
}

test "a mold that was filled off the run is recorded, and no other crew goes to it" {
  with_shift(Shift { molder, crew, other_crew, .. } => {
    ladle = claim_ladle(crew)
    filled = report_mold(molder)
    after = report_pours(crew, ladle, [pour(filled, off_run: true)])
    expect molder.get("/molds/{filled}").text_at("ladle_id") == after.text_at("id")
    expect run_of(other_crew.post("/ladles", ladle_json())) == []
  })
}

// Has a reading drop the first crew's only mold, which the other is then given. Returns that mold's
// id, and the paths of the two ladles.
fn hand_over_mold(shift: Shift) -> (Text, Text, Text) {
  dropped = report_mold(shift.molder, mold_json(min_c: 1420))
  ladle = claim_ladle(shift.crew)
  expect run_of(report_reading(shift.crew, ladle, 1415)) == []
  other_ladle = claim_ladle(shift.other_crew)
  expect run_of(shift.other_crew.get(other_ladle)) == [dropped]
  (dropped, ladle, other_ladle)
}

test "a crew can report a mold that was dropped from its run and given to another" {
  with_shift(shift => {
    (dropped, ladle, other_ladle) = hand_over_mold(shift)
    kill()
    start([])
    expect_refusal(report_pours(shift.crew, ladle, [pour(dropped)]), "not_in_run")
    expect report_pours(shift.crew, ladle, [pour(dropped, off_run: true)]).status() == 200
    expect source_of_casting(shift.head) == ladle
    expect run_of(shift.other_crew.get(other_ladle)) == []
  })
}

test "a crew can't report another's mold because its last ladle held it" {
  with_shift(shift => {
    (dropped, ladle, _) = hand_over_mold(shift)
    expect close_ladle(shift.crew, ladle, returned_kg: 100).status() == 200
    next_ladle = claim_ladle(shift.crew)
    expect_refusal(
      report_pours(shift.crew, next_ladle, [pour(dropped, off_run: true)]),
      "in_another_run",
    )
  })
}

test "a mold in another crew's run is left for that crew, unless a supervisor books it" {
  is_overruled = each(false, true)
  with_shift(Shift { molder, crew, other_crew, head } => {
    held = report_mold(molder)
    (ladle, other_ladle) = (claim_ladle(crew), claim_ladle(other_crew))
    free = report_mold(molder)
    (before, other_before) = (crew.get(ladle).body, other_crew.get(other_ladle).body)
    for reporter in [other_crew, head] {
      expect_refusal(report_pours(reporter, other_ladle, [pour(held)]), "not_in_run")
    }

    refusal =
      report_pours(other_crew, other_ladle, [pour(free, off_run: true), pour(held, off_run: true)])
    expect_refusal(refusal, "in_another_run")
    expect refusal.text_at("message").contains("supervisor")
    expect crew.get(ladle).body == before and other_crew.get(other_ladle).body == other_before
    expect head.get("/castings").int_at("items.size") == 0

    if is_overruled {
      expect report_pours(head, other_ladle, [pour(held, off_run: true)]).status() == 200
      expect source_of_casting(head) == other_ladle and run_of(crew.get(ladle)) == []
    } else {
      expect report_pours(crew, ladle, [pour(held)]).status() == 200
      expect source_of_casting(head) == ladle
    }
  })
}

test "a supervisor who books a mold that's far behind a crew doesn't send it back there" {
  with_shift(Shift { molder, crew, other_crew, head } => {
    e = report_mold(molder)
    expect run_of(other_crew.post("/ladles", ladle_json(kg: 20))) == [e]
    f = report_mold(molder, mold_json(wall_mm: 4, min_c: 1440, x_m: 100))
    n = report_mold(molder, mold_json(wall_mm: 4, min_c: 1440))
    ladle = claim_ladle(crew, ladle_json(x_m: 100))
    expect run_of(crew.get(ladle)) == [f]

    refusal = report_pours(crew, ladle, [pour(e, off_run: true)])
    expect_refusal(refusal, "in_another_run")
    expect refusal.text_at("message")
      == "That mold is in another ladle's run. If you did fill it, ask a supervisor to book it."

    wait(5s)
    booked = report_pours(head, ladle, [pour(e, off_run: true)])
    expect booked.json_at("remaining_kg") == "80.00"
    expect run_of(booked) == [f] and seconds_to_stops(booked) == [5]
    expect molder.get("/molds/{n}").text_at("status") == "ready"
  })
}

type Booking = for_crew | by_crew | from_run(off_run: Bool) | on_own_ladle

test "every pour moves the crew, unless it's booked on its behalf from outside its run" {
  (booking, seconds): (Booking, Int) = each(
    (:for_crew, 24),
    (:by_crew, 12),
    (:from_run(false), 12),
    (:from_run(true), 12),
    (:on_own_ladle, 12),
  )

  with_shift(Shift { molder, crew, head, .. } => {
    ladle = claim_ladle(if booking is :on_own_ladle { head } else { crew })
    (g, h) = (report_mold(molder, mold_json(x_m: 10)), report_mold(molder, mold_json(x_m: 20)))
    if booking is :from_run(_) { expect run_of(replan(crew, ladle)) == [g, h] }

    reporter = if booking is :by_crew { crew } else { head }
    off_run = booking is not :from_run(false)
    booked = report_pours(reporter, ladle, [pour(g, off_run: off_run)])
    expect run_of(booked) == [h] and seconds_to_stops(booked) == [seconds]
  })
}

test "a supervisor's report of a stop and then another mold leaves the crew at the stop" {
  with_shift(Shift { molder, crew, head, .. } => {
    (g, h) = (report_mold(molder, mold_json(x_m: 10)), report_mold(molder, mold_json(x_m: 20)))
    ladle = claim_ladle(crew)
    expect run_of(crew.get(ladle)) == [g, h]
    e = report_mold(molder, mold_json(x_m: 100))

    wait(30s)
    booked = report_pours(head, ladle, [pour(g), pour(e, off_run: true)])
    expect booked.json_at("remaining_kg") == "60.00"
    expect run_of(booked) == [h] and seconds_to_stops(booked) == [30 + 12]

    castings = head.get("/castings")
    expect castings.text_at("items.1.mold_id") == g and castings.text_at("items.0.mold_id") == e
    expect castings.json_at("items.1.planned_c") == "1448.0"
    expect not castings.json_at("items.0").contains("planned_c")
  })
}

test "when two crews report a mold while it's being withdrawn, just one of the three is booked" {
  with_shift(shift => {
    Shift { molder, crew, other_crew, head } = shift
    (only, first, second) = hand_over_mold(shift)
    (crews, ladles) = ([crew, other_crew], [first, second])
    statuses = simulate(only: [], () => tasks.map_index(3, i => {
      if i == 2 { return molder.delete("/molds/{only}").status() }
      report_pours(crews[i], ladles[i], [pour(only, off_run: true)]).status()
    }))

    expect statuses.count(status => status == 409) == 2
    fate = head.get("/molds/{only}")
    expect (statuses[2] == 204) == (fate.text_at("status") == "withdrawn")
    for i, path in ladles {
      ladle = head.get(path)
      expect run_of(ladle) == []
      expect ladle.json_at("poured_kg") == if statuses[i] == 200 { "20.00" } else { "0.00" }
      expect fate.contains(ladle.text_at("id")) == (statuses[i] == 200)
    }
  })
}

// ## Readings

test "a colder reading cuts the run short, and a hotter one extends it" {
  with_shift(Shift { molder, crew, .. } => {
    // Each takes 5 degrees to pour, so iron at 1450 reaches three of them.
    body = mold_json(kg: 10, min_c: 1440, max_c: 1480, pour_seconds: 30)
    molds = List.filled_by(5, _ => report_mold(molder, body))
    ladle = claim_ladle(crew)
    expect run_of(crew.get(ladle)) == molds[..3]

    expect run_of(report_reading(crew, ladle, 1444)) == molds[..1]
    expect molder.get("/molds/{molds[1]}").text_at("status") == "ready"

    wait(1m)
    hotter = report_reading(crew, ladle, 1460)
    expect run_of(hotter) == molds and hotter.json_at("run.4.predicted_c") == "1440.0"
    expect hotter.text_at("reading.taken_at") == "2027-03-01T09:02:00.000Z"
  })
}

test "a reading can correct the crew's position and the rate of cooling" {
  with_shift(Shift { molder, crew, .. } => {
    far = report_mold(molder, mold_json(min_c: 1440, x_m: 100))
    ladle = claim_ladle(crew)
    expect run_of(report_reading(crew, ladle, 1450)) == []
    expect run_of(report_reading(crew, ladle, 1450, c_per_min: 5)) == [far]
    expect run_of(report_reading(crew, ladle, 1449)) == []
    expect run_of(report_reading(crew, ladle, 1445, x_m: 50)) == [far]
  })
}

test "a reading, a spill or a replan leaves the crew where it last poured" {
  with_shift(Shift { molder, crew, .. } => {
    first = report_mold(molder, mold_json(wall_mm: 4, x_m: 100))
    _ = report_mold(molder, mold_json(x_m: 0))
    ladle = claim_ladle(crew)
    wait(150s)
    expect report_pours(crew, ladle, [pour(first)]).status() == 200

    // The other mold is two minutes back along the aisle.
    for reply in [
      report_reading(crew, ladle, 1425),
      report_spill(crew, ladle, 1),
      replan(crew, ladle),
    ] {
      expect reply.text_at("run.0.arrive_at") == "2027-03-01T09:05:30.000Z"
    }
  })
}

test "a replan sets out from where the crew says that it is, on the same reading" {
  with_shift(Shift { molder, crew, .. } => {
    only = report_mold(molder, mold_json(x_m: 50))
    claimed = crew.post("/ladles", ladle_json())
    expect claimed.text_at("run.0.arrive_at") == "2027-03-01T09:02:00.000Z"

    ladle = "/ladles/{claimed.text_at("id")}"
    far = replan(crew, ladle, x_m: -500)
    expect run_of(far) == [] and far.json_at("reading") == claimed.json_at("reading")

    // Once the crew has given its place, no body and an empty one both leave it there.
    for i, body in [`{"position":{"x_m":50,"y_m":0}}`, "", "\{}"] {
      wait(1s)
      near = crew.post("{ladle}/replan", body)
      expect run_of(near) == [only] and near.json_at("reading") == claimed.json_at("reading")
      expect near.text_at("run.0.arrive_at") == "2027-03-01T09:01:0{i + 1}.000Z"
      kill()
      start([])
    }
  })
}

type Report = readings | replan | spills | pours

// The claims begin once a request has been read, so they can't see a route drop part of one.
test "whichever report gives a position, it's refused or later runs set out from there" (
  reports: [(Report, small_floors.Span?); 5],
) {
  set_time_limit(2m)
  with_shift(Shift { molder, crew, .. } => {
    target = report_mold(molder, mold_json(wall_mm: 3))
    ladle = claim_ladle(crew, ladle_json(kg: 200))
    var known_x_m = 0
    for (kind, x_m) in reports {
      var fields: List<Text> = match kind {
        :readings => [`"temperature_c":1450`]
        :replan => []
        :spills => [`"kg":1`]
        :pours => {
          // This never joins the run.
          filled = report_mold(molder, mold_json(min_c: 1460, x_m: 45))
          ["\"pours\":[\{\"mold_id\":\"{filled}\",\"off_run\":true}]"]
        }
      }

      if x_m is some(x) { fields.push("\"position\":\{\"x_m\":{x},\"y_m\":0}") }
      reply = crew.post("{ladle}/{kind.name}", "\{{fields.join(",")}}")
      is_refused = x_m is not none and kind is :spills | :pours
      expect reply.status() == if is_refused { 400 } else { 200 }
      if is_refused { continue }

      known_x_m = if kind is :pours { 45 } else { x_m else known_x_m }
      arrival = Moment.from_seconds(Clock.now().seconds() + (known_x_m * 60).ceil_div(50))
      expect reply.text_at("run.0.mold_id") == target
      expect reply.text_at("run.0.arrive_at") == "{arrival}"
    }
  })
}

test "a replan whose body makes no sense is refused, and changes nothing" {
  with_shift(Shift { molder, crew, .. } => {
    _ = report_mold(molder, mold_json(x_m: 50))
    ladle = claim_ladle(crew)
    before = crew.get(ladle).body
    wait(5s)
    for body in [
      `{"nonsense": 1}`,
      `{"temperature_c":1400}`,
      `{"position":{"x_m":50}}`,
      `{"position":{"x_m":10001,"y_m":0}}`,
      `{"position":`,
      "[]",
      "null",
      " ",
    ] {
      expect crew.post("{ladle}/replan", body).status() == 400
    }

    expect crew.post("{ladle}/replan", "x_m=50", :form).status() == 400
    expect crew.post("{ladle}/replan", "by the door", :text).status() == 400
    expect crew.get(ladle).body == before
  })
}

test "setting the clock back doesn't make the iron hotter, and a fresh reading starts afresh" {
  with_shift(Shift { molder, crew, .. } => {
    only = report_mold(molder, mold_json(min_c: 1440))
    ladle = claim_ladle(crew)
    wait(5m)
    expect run_of(replan(crew, ladle)) == []

    move_clock(-270s)  // The store itself hides a step back of up to a minute.
    expect run_of(replan(crew, ladle)) == []
    expect run_of(report_spill(crew, ladle, 1)) == []

    fresh = report_reading(crew, ladle, 1441)
    expect run_of(fresh) == [only]
    expect fresh.text_at("run.0.arrive_at") == "2027-03-01T09:01:30.000Z"
  })
}

test "a silent crew keeps its molds until its run is planned again" {
  with_shift(Shift { molder, crew, other_crew, head } => {
    held = report_mold(molder)
    ladle = claim_ladle(crew)
    wait(1h)
    other_ladle = claim_ladle(other_crew)
    expect run_of(other_crew.get(other_ladle)) == []

    expect replan(other_crew, ladle).status() == 403
    expect run_of(replan(head, ladle)) == []
    expect run_of(replan(other_crew, other_ladle)) == [held]
  })
}

// ## Spilling and closing

test "a spill drops the molds that can no longer be filled, thickest first" {
  with_shift(Shift { molder, crew, .. } => {
    thick = report_mold(molder, mold_json(kg: 40))
    thin = report_mold(molder, mold_json(kg: 40, wall_mm: 4))
    ladle = claim_ladle(crew)
    expect run_of(report_spill(crew, ladle, 20)) == [thin, thick]
    expect run_of(report_spill(crew, ladle, 0.01)) == [thin]
    expect_refusal(report_spill(crew, ladle, 80), "not_enough_iron")
    expect report_spill(crew, ladle, -1).status() == 400
  })
}

test "a ladle closes only when its kilograms add up, and its molds go to the next" {
  with_shift(Shift { molder, crew, .. } => {
    (first, second) =
      (report_mold(molder, mold_json(kg: 40)), report_mold(molder, mold_json(kg: 40)))
    ladle = claim_ladle(crew)
    expect report_pours(crew, ladle, [pour(first)]).status() == 200
    expect report_spill(crew, ladle, 2.5).status() == 200
    expect_refusal(crew.post("/ladles", ladle_json()), "ladle_open")
    for refusal in [
      close_ladle(crew, ladle, 57.49),
      close_ladle(crew, ladle, 57.5, spilled_kg: 0.01),
    ] {
      expect_refusal(refusal, "unbalanced")
      expect refusal.contains("57.50 kg")
    }

    closed = close_ladle(crew, ladle, returned_kg: 56, spilled_kg: 1.5)
    expect closed.json_at("poured_kg") == "40.00" and closed.json_at("spilled_kg") == "4.00"
    expect closed.json_at("returned_kg") == "56.00" and closed.json_at("remaining_kg") == "0.00"
    expect run_of(closed) == []
    expect_refusal(close_ladle(crew, ladle, returned_kg: 0), "ladle_closed")
    expect_refusal(report_pours(crew, ladle, [pour(second)]), "ladle_closed")
    expect run_of(crew.post("/ladles", ladle_json())) == [second]
  })
}

test "when a pour races with a close, just one of them is booked" {
  with_shift(Shift { molder, crew, head, .. } => {
    only = report_mold(molder)
    ladle = claim_ladle(crew)
    statuses = simulate(only: [], () => tasks.map_index(2, i => {
      if i == 0 { return report_pours(crew, ladle, [pour(only)]).status() }

      close_ladle(head, ladle, returned_kg: 100).status()
    }))

    expect statuses.sorted() == [200, 409]
    expected = if statuses[0] == 200 { "poured" } else { "ready" }
    expect molder.get("/molds/{only}").text_at("status") == expected
  })
}

// ## The supervisor's reports

test "the supervisor sees each casting's ladle, and which castings are suspect" {
  with_shift(Shift { molder, crew, other_crew, head } => {
    molds =
      List.filled_by(3, _ => report_mold(molder, mold_json(kg: 40, min_c: 1350, pour_seconds: 30)))
    first = claim_ladle(crew, ladle_json(label: "heat 17"))
    second = claim_ladle(other_crew)
    wait(630s)  // The iron left the molds' range one pour ago.
    _ = report_pours(other_crew, second, [pour(molds[2], kg: 39)])
    wait(1s)
    first_id = report_pours(crew, first, [pour(molds[0]), pour(molds[1])]).text_at("id")

    all = head.get("/castings")
    expect all.int_at("items.size") == 3 and all.text_at("items.0.mold_id") == molds[2]
    expect "/ladles/{all.text_at("items.0.ladle_id")}" == second
    expect all.json_at("items.0.is_short") == "true" and all.json_at("items.0.in_window") == "true"

    one = head.get("/castings?ladle_id={first_id}")
    expect one.int_at("items.size") == 2 and one.text_at("items.0.mold_id") == molds[1]
    expect one.text_at("items.0.ladle_label") == "heat 17"
    expect one.json_at("items.0.planned_c") == "1445.0"
    expect one.json_at("items.0.is_short") == "false"
    expect one.json_at("items.0.in_window") == "false"
  })
}

// Reports a pour, and returns its casting's `in_window`.
fn pour_is_in_window(head: TestClient, ladle: Str, mold_id: Str) -> Bool {
  expect report_pours(head, ladle, [pour(mold_id, off_run: true)]).status() == 200
  all = head.get("/castings")
  ids = List.filled_by(all.int_at("items.size"), i => all.text_at("items.{i}.mold_id"))
  index = ids.find(mold_id) else panic("the casting isn't listed")
  all.json_at("items.{index}.in_window") == "true"
}

test "a casting is marked if it's reported while the iron is too hot" {
  with_shift(Shift { molder, crew, head, .. } => {
    molds = List.filled_by(2, _ => report_mold(molder, mold_json(max_c: 1440)))
    ladle = claim_ladle(crew)
    wait(59s)
    expect not pour_is_in_window(head, ladle, molds[0])
    wait(1s)
    expect pour_is_in_window(head, ladle, molds[1])
  })
}

test "setting the clock back doesn't clear a casting whose iron was known to be too cold" {
  with_shift(Shift { molder, crew, head, .. } => {
    cold = report_mold(molder, mold_json(min_c: 1440))
    ladle = claim_ladle(crew)
    wait(5m)
    expect run_of(replan(crew, ladle)) == []
    move_clock(-270s)
    expect not pour_is_in_window(head, ladle, cold)
  })
}

test "molds that were poured on time and reported together are in their windows" {
  with_shift(Shift { molder, crew, head, .. } => {
    a = report_mold(molder, mold_json(wall_mm: 3, min_c: 1448, pour_seconds: 1))
    b = report_mold(molder, mold_json(pour_seconds: 1))
    ladle = claim_ladle(crew, ladle_json(c_per_min: 60))
    planned = crew.get(ladle)
    expect run_of(planned) == [a, b]
    expect planned.text_at("run.0.arrive_at") == "2027-03-01T09:01:00.000Z"
    expect planned.text_at("run.1.arrive_at") == "2027-03-01T09:01:01.000Z"

    wait(6s)
    pours = [pour(a, began_at: today_at("09:01:00")), pour(b, began_at: today_at("09:01:01"))]
    expect report_pours(crew, ladle, pours).status() == 200
    kill()
    start([])
    all = head.get("/castings")
    expect all.json_at("items.1.in_window") == "true" and all.json_at("items.0.in_window") == "true"
    expect all.text_at("items.1.began_at") == "2027-03-01T09:01:00.000Z"
    expect all.text_at("items.0.began_at") == "2027-03-01T09:01:01.000Z"
  })
}

test "a pour is judged by the start of the second in which it began, or else by its report" {
  (began, shown, in_window): (Str?, Str?, Bool) = each(
    ("09:01:02.000", "09:01:02.000", true),
    ("09:01:02.999", "09:01:02.000", true),
    ("09:01:03.000", "09:01:03.000", false),
    (none, none, false),
  )

  with_shift(Shift { molder, crew, head, .. } => {
    a = report_mold(molder, mold_json(wall_mm: 3, min_c: 1448, pour_seconds: 1))
    b = report_mold(molder, mold_json(pour_seconds: 1))
    ladle = claim_ladle(crew, ladle_json(c_per_min: 60))
    wait(6s)
    pours = [pour(a, began_at: began.map(it => today_at(it))), pour(b)]
    expect report_pours(crew, ladle, pours).status() == 200
    all = head.get("/castings")
    expect all.json_at("items.1.in_window") == "{in_window}"
    expect all.json_at("items.0.in_window") == "true"
    expect not all.json_at("items.0").contains("began_at")
    match shown {
      some(time) => expect all.text_at("items.1.began_at") == "2027-03-01T{time}Z"
      none => expect not all.contains("began_at")
    }
  })
}

test "a casting that was begun too hot is marked, going by the latest reading" {
  (began, is_read_again, in_window) = each(
    ("09:01:03.000", false, false),
    ("09:01:04.000", false, true),
    ("09:01:03.000", true, true),
  )
  with_shift(Shift { molder, crew, head, .. } => {
    c = report_mold(molder, mold_json(min_c: 1400, max_c: 1446))
    ladle = claim_ladle(crew, ladle_json(c_per_min: 60))
    wait(6s)
    if is_read_again { expect report_reading(crew, ladle, 1440).status() == 200 }

    expect report_pours(crew, ladle, [pour(c, began_at: today_at(began))]).status() == 200
    expect head.get("/castings").json_at("items.0.in_window") == "{in_window}"
  })
}

test "a pour can't have begun before its ladle's claim or after its report" {
  with_shift(Shift { molder, crew, head, .. } => {
    (first, second) = (report_mold(molder), report_mold(molder))
    ladle = claim_ladle(crew, ladle_json(c_per_min: 60))
    wait(6s)
    before = crew.get(ladle).body
    at_claim = today_at("09:01:00")
    for wrong in ["09:00:59.000", "09:00:59.999", "09:01:07.000", "10:01:00.000"] {
      pours = [pour(first, began_at: at_claim), pour(second, began_at: today_at(wrong))]
      expect_refusal(report_pours(crew, ladle, pours), "bad_time")
    }

    no_time = "\{\"pours\":[\{\"mold_id\":\"{first}\",\"began_at\":\"soon\"}]}"
    expect crew.post("{ladle}/pours", no_time).status() == 400
    expect head.get("/castings").int_at("items.size") == 0 and crew.get(ladle).body == before

    ends = [pour(first, began_at: today_at("09:01:06.999")), pour(second, began_at: at_claim)]
    expect report_pours(crew, ladle, ends).json_at("poured_kg") == "40.00"
  })
}

test "after the clock is set back, a crew can still report a pour at the time that it was given" {
  with_shift(Shift { molder, crew, head, .. } => {
    only = report_mold(molder)
    ladle = claim_ladle(crew)
    wait(5m)
    expect replan(crew, ladle).text_at("run.0.arrive_at") == "2027-03-01T09:06:00.000Z"
    move_clock(-270s)
    (given, later) = (today_at("09:06:00"), today_at("09:06:01"))
    expect_refusal(report_pours(crew, ladle, [pour(only, began_at: later)]), "bad_time")
    expect report_pours(crew, ladle, [pour(only, began_at: given)]).status() == 200
    expect head.get("/castings").json_at("items.0.in_window") == "true"
  })
}

test "the iron cools from a reading that follows a small step back of the clock" {
  with_shift(Shift { molder, crew, head, .. } => {
    a = report_mold(molder, mold_json(min_c: 1440))
    ladle = claim_ladle(crew, ladle_json(kg: 50))
    move_clock(-50s)
    expect run_of(report_reading(crew, ladle, 1441)) == [a]

    wait(45s)
    expect run_of(replan(crew, ladle)) == []
    expect not pour_is_in_window(head, ladle, a)
  })
}

test "a pour can have begun as early as a reading that the clock puts before the claim" {
  with_shift(Shift { molder, crew, head, .. } => {
    a = report_mold(molder)
    ladle = claim_ladle(crew, ladle_json(kg: 50))
    move_clock(-5m)
    fresh = report_reading(crew, ladle, 1450)
    expect fresh.text_at("run.0.arrive_at") == "2027-03-01T08:56:00.000Z"

    wait(10s)
    (read_at, earlier) = (today_at("08:56:00"), today_at("08:55:59"))
    expect_refusal(report_pours(crew, ladle, [pour(a, began_at: earlier)]), "bad_time")
    expect report_pours(crew, ladle, [pour(a, began_at: read_at)]).status() == 200
    expect head.get("/castings").json_at("items.0.in_window") == "true"
  })
}

// Takes a new ladle through every kind of report, with the clock set back just before it's claimed
// or read. Returns what the crew and the supervisor are told, with times counted from that second.
fn story_after_step(shift: Shift, step: Duration, is_read: Bool, seconds: Int) -> List<Text> {
  Shift { molder, crew, head, .. } = shift
  molds = [
    report_mold(molder, mold_json(wall_mm: 3, min_c: 1448)),
    report_mold(molder, mold_json(wall_mm: 4, max_c: 1440)),
    report_mold(molder, mold_json(min_c: 1440, x_m: 10)),
    report_mold(molder, mold_json(min_c: 1446, x_m: 500)),
  ]

  // Requests take time, so each story starts afresh, early in a second.
  wait(Clock.now().round_up(1s) - Clock.now() + 100ms)
  if not is_read { move_clock(-step) }
  ladle = claim_ladle(crew)
  if is_read { move_clock(-step) }
  start_at = Clock.now().round_down(1s)
  var replies = List<Reply>()
  if is_read { replies.push(report_reading(crew, ladle, 1450)) }

  wait(seconds * 1s)
  replies.push(correct_weight(crew, ladle, 45))
  replies.push(correct_weight(crew, ladle, 100))
  replies.push(replan(crew, ladle))
  wait(1s)
  replies.push(report_spill(crew, ladle, 1))
  wait(1s)
  for began in [start_at - 1s, Clock.now() + 1s, start_at] {
    replies.push(report_pours(crew, ladle, [pour(molds[0], off_run: true, began_at: began)]))
  }

  var story = replies.map(reply => told(reply, molds, start_at))
  story.push("in window: {pour_is_in_window(head, ladle, molds[3])}")
  left_kg = crew.get(ladle).json_at("remaining_kg").to_float() else panic("that isn't a weight")
  expect close_ladle(crew, ladle, returned_kg: left_kg).status() == 200
  for id in molds[1..3] { expect molder.delete("/molds/{id}").status() == 204 }
  story
}

// A refusal, or else each stop's place in `molds`, its time from `start_at` and its state.
fn told(reply: Reply, molds: [Text], start_at: Moment) -> Text {
  if reply.status() == 409 { return reply.text_at("error") }
  stops = List.filled_by(reply.int_at("run.size"), i => {
    mold = molds.find(reply.text_at("run.{i}.mold_id")) else panic("that's another mold")
    arrival = time.parse(reply.text_at("run.{i}.arrive_at")) else panic("that isn't a time")
    (celsius, is_overdue) =
      (reply.json_at("run.{i}.predicted_c"), reply.json_at("run.{i}.is_overdue"))
    "{mold} after {arrival - start_at} at {celsius}, overdue: {is_overdue}"
  })

  stops.join("; ")
}

type StepBack = Int where 1 <= it <= 120  // seconds, on both sides of the store's one minute

test "from a claim or a reading on, it's as if the clock had never been set back" (
  step: StepBack,
  is_read: Bool,
  seconds: small_floors.Span,
) {
  set_time_limit(2m)
  with_shift(shift => {
    usual = story_after_step(shift, 0s, is_read, seconds)
    expect story_after_step(shift, step * 1s, is_read, seconds) == usual
    expect story_after_step(shift, step * 1h, is_read, seconds) == usual
  })
}

fn ladle_weights(page: Reply) -> List<Text> {
  List.filled_by(page.int_at("items.size"), i => page.json_at("items.{i}.weight_kg"))
}

test "the supervisor sees the leftover metal of each grade, for any period" {
  with_shift(Shift { molder, crew, other_crew, head } => {
    molds = List.filled_by(2, _ => report_mold(molder, mold_json(kg: 40)))
    first = claim_ladle(crew)
    _ = report_pours(crew, first, [pour(molds[0])])
    _ = close_ladle(crew, first, returned_kg: 57, spilled_kg: 3)
    wait(1m)
    _ = claim_ladle(other_crew, ladle_json(grade: "SG500/7", kg: 70))
    _ = claim_ladle(crew, ladle_json(kg: 50))

    all = head.get("/leftovers")
    expect all.json_at("grades.0")
      == `{"grade":"FG260","ladles":2,"weight_kg":150.00,"poured_kg":40.00,"spilled_kg":3.00,`
        + `"returned_kg":57.00,"planned_kg":40.00,"spare_kg":10.00}`
    expect all.json_at("grades.1.spare_kg") == "70.00"
    expect head.get("/leftovers?to=2027-03-01T09:02:00Z").json_at("grades.0.weight_kg") == "100.00"
    expect head.get("/leftovers?from=2027-03-01T09:02:00Z").json_at("grades.0.weight_kg") == "50.00"
    expect head.get("/leftovers?from=2028-01-01T00:00:00Z&to=2027-01-01T00:00:00Z")
        .json_at("grades")
      == "[]"

    expect ladle_weights(head.get("/ladles")) == ["50.00", "70.00", "100.00"]
    expect ladle_weights(head.get("/ladles?status=open")) == ["50.00", "70.00"]
    expect head.get("/ladles?status=closed").json_at("items.0.returned_kg") == "57.00"
    for path in ["/ladles", "/castings", "/leftovers"] { expect crew.get(path).status() == 403 }
  })
}

test "castings and ladles are listed in pages, with the newest ladle first" {
  with_shift(Shift { molder, crew, other_crew, head } => {
    [a, b, c] = List.filled_by(3, _ => report_mold(molder)) else panic("there are three")
    older = claim_ladle(crew, ladle_json(kg: 40))
    newer = claim_ladle(other_crew, ladle_json(kg: 20))
    expect report_pours(other_crew, newer, [pour(c)]).status() == 200
    expect report_pours(crew, older, [pour(a)]).status() == 200
    wait(1s)
    expect report_pours(crew, older, [pour(b)]).status() == 200

    castings = head.get("/castings?limit=2")
    expect castings.int_at("items.size") == 2
    expect castings.text_at("items.0.mold_id") == c and castings.text_at("items.1.mold_id") == b
    rest = head.get("/castings?limit=2&cursor={castings.text_at("next")}")
    expect rest.int_at("items.size") == 1 and rest.text_at("items.0.mold_id") == a
    expect rest.json_at("next") == "null"

    ladles = head.get("/ladles?limit=1")
    expect ids_in(ladles).map(id => "/ladles/{id}") == [newer]
    last = head.get("/ladles?limit=1&cursor={ladles.text_at("next")}")
    expect ids_in(last).map(id => "/ladles/{id}") == [older] and last.json_at("next") == "null"
  })
}

// ## Ordering a tap

test "an order books no iron, and keeps its molds for the ladle that it describes" {
  with_shift(Shift { molder, crew, head, .. } => {
    a = report_mold(molder, mold_json(kg: 30, wall_mm: 3, min_c: 1420, x_m: 50))
    b = report_mold(molder, mold_json(x_m: 50, y_m: 10))
    order = crew.post("/taps", order_json())
    expect order.status() == 201 and order.text_at("status") == "open"
    expect_order(order, 50, 1430, [(a, 60), (b, 82)])
    expect order.text_at("crew_id") == head.get("/people").text_at("people.2.id")
    expect order.text_at("grade") == "FG260" and not order.contains("ladle_id")
    expect order.text_at("expires_at") == "2027-03-01T09:11:00.000Z"
    expect order.json_at("molds.1")
      == "\{\"mold_id\":\"{b}\","
        + `"part":"hub","position":{"x_m":50,"y_m":10},"weight_kg":20.00,"after_seconds":82}`

    kill()
    start([])
    expect molder.get(order_path(order)).body == order.body
    expect molder.get("/taps/nothing").status() == 404
    expect ids_in(molder.get("/molds?status=reserved")) == [a, b]
    expect ids_in(molder.get("/molds?status=ready")) == []
    for id in [a, b] {
      shown = molder.get("/molds/{id}")
      expect shown.text_at("status") == "reserved"
        and shown.text_at("tap_id") == order.text_at("id")
    }

    expect head.get("/leftovers").json_at("grades") == "[]"

    wait(2s)
    ladle = crew.post("/ladles", ladle_json(kg: 50, celsius: 1430))
    expect run_of(ladle) == [a, b] and ladle.json_at("spare_kg") == "0.00"
    expect seconds_to_stops(ladle) == [60, 82]
    claimed = crew.get(order_path(order))
    expect claimed.text_at("status") == "claimed"
    expect claimed.text_at("ladle_id") == ladle.text_at("id")
    expect ids_in(molder.get("/molds?status=assigned")) == [a, b]
    expect not molder.get("/molds").contains("tap_id")
    expect_refusal(crew.delete(order_path(order)), "tap_ended")
  })
}

test "an order is for the thinnest mold that the furnace can reach, and not for the most iron" {
  (hottest_c, tapped_c) = each((1480, 1445), (1442, 1442), (1440, 1400))
  with_shift(Shift { molder, crew, .. } => {
    (b, c) = (report_mold(molder, mold_json(kg: 25)), report_mold(molder, mold_json(kg: 25)))
    a = report_mold(molder, mold_json(kg: 40, wall_mm: 3, min_c: 1441, max_c: 1470))
    order = crew.post("/taps", order_json(kg: 50, hottest_c: hottest_c))
    if hottest_c == 1440 {
      expect_order(order, 50, tapped_c, [(b, 0), (c, 10)])
    } else {
      expect_order(order, 40, tapped_c, [(a, 0)])
    }
  })
}

test "an order is just hot enough for the crew's own pace and rate of cooling" {
  (body, tapped_c, seconds) = each(
    (order_json(), 1415, 130),
    (order_json(c_per_min: 5), 1405, 130),
    (order_json(m_per_min: 25), 1435, 250),
  )
  with_shift(Shift { molder, crew, .. } => {
    a = report_mold(molder, mold_json(wall_mm: 3, min_c: 1400))
    b = report_mold(molder, mold_json(min_c: 1390, x_m: 100))
    expect_order(crew.post("/taps", body), 40, tapped_c, [(a, 0), (b, seconds)])
  })
}

test "an order that makes no sense, or is a molder's, is refused" {
  with_shift(Shift { molder, crew, head, .. } => {
    for _ in 0..2 { _ = report_mold(molder) }
    for body in [
      order_json(hottest_c: 1399),
      order_json(hottest_c: 1501),
      order_json(coolest_c: 1990, hottest_c: 2001),
      order_json(kg: 0),
      order_json(kg: 500_001),
      order_json(hold_seconds: 0),
      order_json(hold_seconds: 3601),
      order_json(c_per_min: 0),
      order_json(m_per_min: 601),
      order_json(grade: "fg 260"),
      // One has a field too many, and one has no `coolest_c`.
      `{"grade":"FG260","capacity_kg":100,"coolest_c":1400,"hottest_c":1480,"weight_kg":20,`
        + `"position":{"x_m":0,"y_m":0}}`,
      `{"grade":"FG260","capacity_kg":100,"hottest_c":1480,"position":{"x_m":0,"y_m":0}}`,
    ] {
      expect crew.post("/taps", body).status() == 400
    }

    expect molder.post("/taps", order_json()).status() == 403
    most = order_json(kg: 20, hottest_c: 1500, hold_seconds: 3600)
    least = order_json(kg: 20, hottest_c: 1400, hold_seconds: 1)
    expect crew.post("/taps", most).status() == 201
    expect head.post("/taps", least).status() == 201
  })
}

test "no other order and no other account's ladle is given a mold while it's reserved" {
  with_shift(Shift { molder, crew, other_crew, .. } => {
    molds = List.filled_by(3, _ => report_mold(molder))
    order = crew.post("/taps", order_json(kg: 40))
    expect_order(order, 40, 1400, [(molds[0], 0), (molds[1], 10)])
    expect_refusal(crew.post("/taps", order_json()), "tap_open")

    ladle = claim_ladle(other_crew)
    expect run_of(other_crew.get(ladle)) == [molds[2]]
    expect run_of(replan(other_crew, ladle)) == [molds[2]]
    expect_refusal(other_crew.post("/taps", order_json()), "nothing_to_pour")
    expect_refusal(crew.post("/taps", order_json()), "tap_open")
    refusal = report_pours(other_crew, ladle, [pour(molds[0], off_run: true)])
    expect_refusal(refusal, "in_another_run")
    for stranger in [other_crew, molder] {
      expect stranger.delete(order_path(order)).status() == 403
    }

    kill()
    start([])
    expect crew.delete(order_path(order)).status() == 204
    expect ids_in(molder.get("/molds?status=ready")) == molds[..2]
    expect run_of(other_crew.get(ladle)) == [molds[2]]
    expect run_of(replan(other_crew, ladle)) == molds
  })
}

test "a supervisor can cancel an order, which then keeps its list and can't end again" {
  with_shift(Shift { molder, crew, other_crew, head } => {
    only = report_mold(molder)
    path = order_path(crew.post("/taps", order_json()))
    expect head.delete(path).status() == 204
    expect_refusal(crew.delete(path), "tap_ended")
    expect other_crew.delete(path).status() == 403
    expect crew.delete("/taps/nothing").status() == 404

    expect run_of(crew.post("/ladles", ladle_json())) == [only]
    expect crew.delete("/molds/{only}").status() == 204
    cancelled = crew.get(path)
    expect cancelled.text_at("status") == "cancelled" and not cancelled.contains("ladle_id")
    expect_order(cancelled, 20, 1400, [(only, 0)])
  })
}

test "any claim ends its account's order, whose molds get no preference" {
  grade = each("FG260", "SG500/7")
  with_shift(Shift { molder, crew, .. } => {
    (m1, m2) = (report_mold(molder), report_mold(molder))
    order = crew.post("/taps", order_json())
    thin = report_mold(molder, mold_json(wall_mm: 3))
    expect crew.get(order_path(order)).body == order.body

    ladle = crew.post("/ladles", ladle_json(grade, kg: 40, celsius: 1400))
    ready = ids_in(molder.get("/molds?status=ready"))
    if grade == "FG260" {
      expect run_of(ladle) == [thin, m1] and seconds_to_stops(ladle) == [0, 10] and ready == [m2]
    } else {
      expect run_of(ladle) == [] and ready == [m1, m2, thin]
    }

    claimed = crew.get(order_path(order))
    expect claimed.text_at("status") == "claimed"
    expect_order(claimed, 40, 1400, [(m1, 0), (m2, 10)])
  })
}

test "a crew can order while its last ladle is open, and that ladle isn't given the molds" {
  with_shift(Shift { molder, crew, .. } => {
    m1 = report_mold(molder)
    ladle = claim_ladle(crew, ladle_json(kg: 20))
    m2 = report_mold(molder)
    order = crew.post("/taps", order_json())
    expect_order(order, 20, 1400, [(m2, 0)])
    expect run_of(crew.get(ladle)) == [m1]

    tapped = ladle_json(kg: 20, celsius: 1400)
    expect_refusal(crew.post("/ladles", tapped), "ladle_open")
    expect crew.get(order_path(order)).text_at("status") == "open"
    expect molder.delete("/molds/{m1}").status() == 204
    expect run_of(replan(crew, ladle)) == []
    expect close_ladle(crew, ladle, returned_kg: 20).status() == 200
    expect run_of(crew.post("/ladles", tapped)) == [m2]
  })
}

test "a thinner mold that's freed by closing the last ladle can take an ordered one's place" {
  with_shift(Shift { molder, crew, .. } => {
    a = report_mold(molder, mold_json(wall_mm: 4))
    ladle = claim_ladle(crew, ladle_json(kg: 20))
    expect run_of(crew.get(ladle)) == [a]
    b = report_mold(molder)
    order = crew.post("/taps", order_json(kg: 20))
    expect_order(order, 20, 1400, [(b, 0)])

    expect close_ladle(crew, ladle, returned_kg: 20).status() == 200
    expect run_of(crew.post("/ladles", ladle_json(kg: 20, celsius: 1400))) == [a]
    expect molder.get("/molds/{b}").text_at("status") == "ready"
    claimed = crew.get(order_path(order))
    expect claimed.text_at("status") == "claimed"
    expect_order(claimed, 20, 1400, [(b, 0)])
  })
}

test "a mold that's withdrawn or poured just leaves its order" {
  with_shift(Shift { molder, crew, other_crew, head } => {
    (m1, m2) = (report_mold(molder), report_mold(molder))
    path = order_path(crew.post("/taps", order_json()))
    expect molder.delete("/molds/{m1}").status() == 204
    expect_order(crew.get(path), 40, 1400, [(m2, 10)])

    ladle = claim_ladle(other_crew)
    expect run_of(other_crew.get(ladle)) == []
    expect_refusal(report_pours(head, ladle, [pour(m2)]), "not_in_run")
    expect report_pours(head, ladle, [pour(m2, off_run: true)]).status() == 200
    expect source_of_casting(head) == ladle and not head.get("/molds").contains("tap_id")
    expect_order(crew.get(path), 40, 1400, [])
    expect crew.get(path).text_at("status") == "open"
    expect_refusal(crew.post("/taps", order_json()), "tap_open")
  })
}

test "a crew can report a reserved mold only if its ladle has held it, whoever's order it is" {
  is_own_order = each(false, true)
  with_shift(Shift { molder, crew, other_crew, .. } => {
    dropped = report_mold(molder, mold_json(min_c: 1420))
    ladle = claim_ladle(crew)
    expect run_of(report_reading(crew, ladle, 1415)) == []
    never_held = report_mold(molder)
    orderer = if is_own_order { crew } else { other_crew }
    order = orderer.post("/taps", order_json())
    expect_order(order, 40, 1420, [(dropped, 0), (never_held, 10)])

    both = [pour(dropped, off_run: true), pour(never_held, off_run: true)]
    expect_refusal(report_pours(crew, ladle, both), "in_another_run")
    expect crew.get(order_path(order)).body == order.body
    expect report_pours(crew, ladle, [pour(dropped, off_run: true)]).status() == 200
    expect_order(crew.get(order_path(order)), 40, 1420, [(never_held, 10)])
  })
}

test "a crew that reports a reserved mold is told about the order, and not about a ladle" {
  with_shift(Shift { molder, crew, other_crew, .. } => {
    ladle = claim_ladle(crew, ladle_json(kg: 45))
    a = report_mold(molder)
    expect_order(other_crew.post("/taps", order_json()), 20, 1400, [(a, 0)])
    refusal = report_pours(crew, ladle, [pour(a, off_run: true)])
    expect_refusal(refusal, "in_another_run")
    expect refusal.text_at("message")
      == "A tap order has reserved that mold. If you did fill it, ask a supervisor to book it."
  })
}

// Time may pass while the server runs or while it's down. Or the clock may jump, so that the next
// request comes before the server has saved any lapse.
type Passing = running | down | jumping

fn pass_time(how: Passing, span: Duration) {
  if how is :down { kill() }
  if how is :jumping { move_clock(span) } else { wait(span) }
  if how is :down { start([]) }
}

test "an order lapses with nobody doing anything, and its molds are ready at once" {
  how = each(Passing.all)
  with_shift(Shift { molder, crew, .. } => {
    only = report_mold(molder)
    id = crew.post("/taps", order_json(hold_seconds: 2)).text_at("id")
    path = "/taps/{id}"
    pass_time(how, 3s)
    expect crew.get(path).text_at("status") == "lapsed"
    shown = crew.get("/molds/{only}")
    expect shown.text_at("status") == "ready" and not shown.contains("tap_id")
    expect ids_in(crew.get("/molds?status=ready")) == [only]
    expect ids_in(crew.get("/molds?status=reserved")) == []
    expect ids_in(crew.get("/taps?status=open")) == []
    expect ids_in(crew.get("/taps?status=lapsed")) == [id]
    expect_refusal(crew.delete(path), "tap_ended")

    again = crew.post("/taps", order_json())
    expect_order(again, 20, 1400, [(only, 0)])
    expect ids_in(crew.get("/taps")) == [again.text_at("id"), id]
    expect_order(crew.get(path), 20, 1400, [(only, 0)])
  })
}

test "an order lapses just when it said that it would, and stays so if the clock is set back" {
  with_shift(Shift { molder, crew, .. } => {
    only = report_mold(molder)
    path = order_path(crew.post("/taps", order_json()))
    wait(599400ms)  // This ends a tenth of a second before its `expires_at`.
    expect crew.get(path).text_at("status") == "open"
    wait(200ms)
    expect crew.get(path).text_at("status") == "lapsed"

    wait(1s)
    move_clock(-5m)
    expect crew.get(path).text_at("status") == "lapsed"
    expect crew.get("/molds/{only}").text_at("status") == "ready"
  })
}

test "a claim just after a small step back of the clock ends an order, unless that had lapsed" {
  (seconds, status) = each((99, "claimed"), (101, "lapsed"))
  with_shift(Shift { molder, crew, .. } => {
    only = report_mold(molder)
    path = order_path(crew.post("/taps", order_json(hold_seconds: 100)))
    move_clock(seconds * 1s)

    // The store's time stands at its last change.
    _ = report_mold(molder, mold_json(grade: "SG500/7"))
    move_clock(-50s)
    expect run_of(crew.post("/ladles", ladle_json())) == [only]
    expect crew.get(path).text_at("status") == status
  })
}

type AfterLapse = withdraw | replan | pour | own_claim

test "whatever comes next finds a lapsed order's mold free, and leaves that order as it was" {
  (how, next) = (each(Passing.all), each(AfterLapse.all))
  with_shift(Shift { molder, crew, other_crew, .. } => {
    only = report_mold(molder)
    path = order_path(crew.post("/taps", order_json(hold_seconds: 100)))
    ladle = claim_ladle(other_crew)
    pass_time(how, 101s)
    match next {
      :withdraw => expect molder.delete("/molds/{only}").status() == 204
      :replan => expect run_of(replan(other_crew, ladle)) == [only]
      :pour => expect report_pours(other_crew, ladle, [pour(only, off_run: true)]).status() == 200
      :own_claim => expect run_of(crew.post("/ladles", ladle_json())) == [only]
    }

    move_clock(-90s)
    lapsed = crew.get(path)
    expect lapsed.text_at("status") == "lapsed" and not lapsed.contains("ladle_id")
    expect_order(lapsed, 20, 1400, [(only, 0)])
  })
}

test "orders are listed newest first, in pages and by status" {
  with_shift(Shift { molder, crew, other_crew, head } => {
    for _ in 0..3 { _ = report_mold(molder) }
    lapsed = crew.post("/taps", order_json(kg: 20, hold_seconds: 1)).text_at("id")
    older = head.post("/taps", order_json(kg: 20)).text_at("id")
    wait(2s)
    cancelled = crew.post("/taps", order_json(kg: 20)).text_at("id")
    expect crew.delete("/taps/{cancelled}").status() == 204
    claimed = crew.post("/taps", order_json(kg: 20)).text_at("id")
    _ = claim_ladle(crew, ladle_json(kg: 20))
    newer = other_crew.post("/taps", order_json(kg: 20))

    first = molder.get("/taps?limit=3")
    second = molder.get("/taps?limit=3&cursor={first.text_at("next")}")
    expect ids_in(first) == [newer.text_at("id"), claimed, cancelled]
    expect ids_in(second) == [older, lapsed] and second.json_at("next") == "null"
    expect first.json_at("items.0") == newer.body

    open = molder.get("/taps?status=open&limit=1")
    expect ids_in(open) == [newer.text_at("id")]
    expect ids_in(molder.get("/taps?status=open&cursor={open.text_at("next")}")) == [older]
    for (status, id) in [("claimed", claimed), ("cancelled", cancelled), ("lapsed", lapsed)] {
      expect ids_in(molder.get("/taps?status={status}")) == [id]
    }

    for query in ["status=reserved", "limit=0", "limit=501"] {
      expect molder.get("/taps?{query}").status() == 400
    }
  })
}

test "crews that order and claim at the same time never get the same mold" {
  with_shift(Shift { molder, crew, other_crew, head } => {
    molds = List.filled_by(5, _ => report_mold(molder))
    replies = simulate(only: [], () => tasks.map_index(4, i => match i {
      0 | 1 => crew.post("/taps", order_json(kg: 40))
      2 => other_crew.with_header("idempotency-key", "k").post("/taps", order_json(kg: 40))
      else => head.post("/ladles", ladle_json(kg: 20))
    }))

    placed = replies[..3].filter(reply => reply.status() == 201)
    expect placed.size == 2 and replies[2].status() == 201
    ordered = placed.flat_map(it => List.filled_by(2, i => it.text_at("molds.{i}.mold_id")))
    expect (ordered + run_of(replies[3])).sorted() == molds
  })
}

// Ways to keep changing the run that an order would get.
type Bustle = reporting | withdrawing | pouring | planning

// Keeps the floor busy for eight seconds. `molds` are its 80 oldest, and `ladle` has an empty run.
fn keep_busy(head: TestClient, how: Bustle, molds: [Text], ladle: Str) {
  _ = tasks.map_index(80, max_tasks: 80, i => {
    wait(i * 100ms)
    reply = match how {
      :reporting => head.post("/molds", mold_json(wall_mm: 199 - i))
      :withdrawing => head.delete("/molds/{molds[i]}")
      :pouring => report_pours(head, ladle, [pour(molds[i], kg: 0.01, off_run: true)])
      :planning => {
        _ = correct_weight(head, ladle, F64(20 * (i + 1)))
        replan(head, ladle)
      }
    }

    expect reply.status() < 300
  })
}

test "an order is answered in a few seconds, whatever other people keep doing" {
  how = each(Bustle.all)
  set_time_limit(2m)
  with_shift(Shift { molder, crew, other_crew, head } => {
    ladle = claim_ladle(other_crew, ladle_json(kg: 1, c_per_min: 1))
    molds = List.filled_by(82, _ => report_mold(molder, mold_json(wall_mm: 200)))

    // A scene's work takes no time. With a slow disk, what an order reads is still out of date.
    set_disk_fault(:slow(250ms))
    _ = tasks.all(
      () => keep_busy(head, how, molds, ladle),
      () => {
        wait(1s)
        began = Clock.monotonic()
        order = crew.post("/taps", order_json(kg: 40))
        expect order.status() == 201 and order.int_at("molds.size") == 2
        expect Clock.monotonic() - began < 5s
      },
    )
  })
}

test "orders that want the same molds take turns, and each gets its own temperature" {
  with_shift(Shift { molder, crew, other_crew, head } => {
    thinnest = report_mold(molder, mold_json(wall_mm: 3, min_c: 1420))
    thin = report_mold(molder, mold_json(wall_mm: 4, min_c: 1450))
    thick = report_mold(molder)
    crews = [crew, other_crew, head]
    orders = simulate(only: [], () => tasks.map(crews, it => it.post("/taps", order_json(kg: 20))))
    expect orders.map(it => (it.int_at("temperature_c"), it.text_at("molds.0.mold_id"))).sorted()
      == [(1400, thick), (1420, thinnest), (1450, thin)]
  })
}

test "when a claim races with a cancellation, the order ends in just one way" {
  with_shift(Shift { molder, crew, head, .. } => {
    only = report_mold(molder)
    path = order_path(crew.post("/taps", order_json()))
    replies = simulate(only: [], () => tasks.map_index(2, i => {
      if i == 0 { crew.post("/ladles", ladle_json()) } else { head.delete(path) }
    }))

    expect run_of(replies[0]) == [only]
    if replies[1].status() == 204 {
      expect crew.get(path).text_at("status") == "cancelled"
    } else {
      expect_refusal(replies[1], "tap_ended")
      expect crew.get(path).text_at("ladle_id") == replies[0].text_at("id")
    }
  })
}

// ## Correcting a ladle's weight

test "a correction's extra iron is spare until the crew's next report" {
  with_shift(Shift { molder, crew, .. } => {
    molds = List.filled_by(3, _ => report_mold(molder))
    ladle = claim_ladle(crew, ladle_json(kg: 45))
    before = crew.get(ladle)
    expect_weights(before, claimed: "45.00", weight: "45.00", remaining: "45.00", spare: "5.00")

    wait(2s)
    after = correct_weight(crew, ladle, 65)
    expect_weights(after, claimed: "45.00", weight: "65.00", remaining: "65.00", spare: "25.00")
    expect run_of(after) == molds[..2] and seconds_to_stops(after) == [0, 10]
    expect after.json_at("reading") == before.json_at("reading")
    expect ids_in(molder.get("/molds?status=ready")) == molds[2..]

    replanned = replan(crew, ladle)
    expect run_of(replanned) == molds and replanned.json_at("spare_kg") == "5.00"
  })
}

test "a supervisor can correct a weight, and the leftovers go by that" {
  with_shift(Shift { molder, crew, head, .. } => {
    molds = List.filled_by(2, _ => report_mold(molder))
    ladle = claim_ladle(crew)
    before = crew.get(ladle)
    after = correct_weight(head, ladle, 80.5)
    expect_weights(after, claimed: "100.00", weight: "80.50", remaining: "80.50", spare: "40.50")
    expect run_of(after) == molds and after.json_at("run") == before.json_at("run")
    expect head.get("/leftovers").json_at("grades")
      == `[{"grade":"FG260","ladles":1,"weight_kg":80.50,"poured_kg":0.00,"spilled_kg":0.00,`
        + `"returned_kg":0.00,"planned_kg":40.00,"spare_kg":40.50}]`
  })
}

test "a ladle that held more than was claimed can be closed once it's corrected" {
  with_shift(Shift { molder, crew, head, .. } => {
    only = report_mold(molder)
    ladle = claim_ladle(crew, ladle_json(kg: 50))
    expect report_pours(crew, ladle, [pour(only)]).status() == 200
    expect report_spill(crew, ladle, 2).status() == 200
    castings = head.get("/castings").body
    expect_refusal(close_ladle(crew, ladle, returned_kg: 31), "unbalanced")

    expect correct_weight(crew, ladle, 53).json_at("remaining_kg") == "31.00"
    expect close_ladle(crew, ladle, returned_kg: 31).status() == 200
    expect head.get("/castings").body == castings
    expect head.get("/leftovers").json_at("grades.0")
      == `{"grade":"FG260","ladles":1,"weight_kg":53.00,"poured_kg":20.00,"spilled_kg":2.00,`
        + `"returned_kg":31.00,"planned_kg":0.00,"spare_kg":0.00}`
    for kg in [53.0, 54.0, 1.0] {
      expect_refusal(correct_weight(crew, ladle, kg), "ladle_closed")
    }
  })
}

test "the last correction stands, even after a restart" {
  with_shift(Shift { crew, head, .. } => {
    ladle = claim_ladle(crew, ladle_json(kg: 500))
    for kg in [5.0, 50.0] { expect correct_weight(crew, ladle, kg).status() == 200 }

    kill()
    start([])
    shown = crew.get(ladle)
    expect_weights(shown, claimed: "500.00", weight: "50.00", remaining: "50.00", spare: "50.00")
    expect head.get("/ladles").json_at("items.0") == shown.body
    expect_refusal(report_spill(crew, ladle, 50.01), "not_enough_iron")
    expect report_spill(crew, ladle, 50).status() == 200
  })
}

test "a correction leaves the ladle's order as it was" {
  with_shift(Shift { molder, crew, .. } => {
    (m1, m2) = (report_mold(molder), report_mold(molder))
    order = order_path(crew.post("/taps", order_json()))
    after = correct_weight(crew, claim_ladle(crew, ladle_json(kg: 40, celsius: 1400)), 42)
    expect run_of(after) == [m1, m2] and seconds_to_stops(after) == [0, 10]
    expect after.json_at("spare_kg") == "2.00"
    expect crew.get(order).text_at("status") == "claimed"
    expect_order(crew.get(order), 40, 1400, [(m1, 0), (m2, 10)])
  })
}

test "a correction that makes no sense, or is a stranger's, is refused" {
  with_shift(Shift { molder, crew, other_crew, .. } => {
    ladle = claim_ladle(crew, ladle_json(kg: 50))
    for stranger in [other_crew, molder] {
      expect correct_weight(stranger, ladle, 60).status() == 403
    }

    for kg in [0.0, -1.0, 500_000.01, 1.005] {
      expect correct_weight(crew, ladle, kg).status() == 400
    }

    for body in ["", "\{}", `{"weight_kg":null}`, `{"weight_kg":60,"position":{"x_m":5,"y_m":0}}`] {
      expect crew.post("{ladle}/weight", body).status() == 400
    }

    expect correct_weight(crew, "/ladles/nothing", 60).status() == 404
    expect crew.get(ladle).json_at("weight_kg") == "50.00"
    expect correct_weight(crew, ladle, 0.01).json_at("weight_kg") == "0.01"
    expect correct_weight(crew, ladle, 500_000).json_at("weight_kg") == "500000.00"
  })
}

test "a correction that's sent again with its key doesn't undo a later one" {
  with_shift(Shift { crew, .. } => {
    ladle = claim_ladle(crew, ladle_json(kg: 50))
    keyed = crew.with_header("idempotency-key", "k")
    expect correct_weight(keyed, ladle, 60).status() == 200
    expect correct_weight(crew, ladle, 70).status() == 200
    expect correct_weight(keyed, ladle, 60).status() == 200
    expect crew.get(ladle).json_at("weight_kg") == "70.00"
  })
}

test "a correction can't be less than what's been poured and spilled" {
  with_shift(Shift { molder, crew, .. } => {
    molds = List.filled_by(2, _ => report_mold(molder))
    ladle = claim_ladle(crew, ladle_json(kg: 50))
    expect report_pours(crew, ladle, [pour(molds[0])]).status() == 200
    before = report_spill(crew, ladle, 2).body
    refusal = correct_weight(crew, ladle, 21.99)
    expect_refusal(refusal, "not_enough_iron")
    expect refusal.contains("22.00 kg") and crew.get(ladle).body == before

    empty = correct_weight(crew, ladle, 22)
    expect_weights(empty, claimed: "50.00", weight: "22.00", remaining: "0.00", spare: "0.00")
    expect run_of(empty) == []
    expect close_ladle(crew, ladle, returned_kg: 0).status() == 200
  })
}

test "a correction drops the thickest stop that it can't fill, and the crew can still report that" {
  with_shift(Shift { molder, crew, other_crew, head } => {
    // The thick mold fills the wait for the thin one, and the crew is 12 seconds from it.
    thick = report_mold(molder, mold_json(x_m: 10))
    thin = report_mold(molder, mold_json(wall_mm: 3, max_c: 1440))
    ladle = claim_ladle(crew, ladle_json(kg: 40))
    expect run_of(crew.get(ladle)) == [thick, thin]
    light = report_mold(molder, mold_json(kg: 5, wall_mm: 20))

    wait(2s)
    lighter = correct_weight(head, ladle, 39.99)
    expect run_of(lighter) == [thin] and seconds_to_stops(lighter) == [60]
    expect ids_in(molder.get("/molds?status=ready")) == [thick, light]
    expect correct_weight(head, ladle, 40).json_at("run") == lighter.json_at("run")

    other_ladle = claim_ladle(other_crew)
    expect run_of(other_crew.get(other_ladle)) == [thick, light]
    expect_refusal(report_pours(crew, ladle, [pour(thick)]), "not_in_run")
    expect report_pours(crew, ladle, [pour(thick, off_run: true)]).status() == 200
    expect source_of_casting(head) == ladle and run_of(other_crew.get(other_ladle)) == [light]
  })
}

test "a correction doesn't free a mold that the crew may have filled, even for a thinner one" {
  with_shift(Shift { molder, crew, other_crew, head } => {
    a = report_mold(molder, mold_json(pour_seconds: 2))
    b = report_mold(molder, mold_json(wall_mm: 4, max_c: 1430))
    ladle = claim_ladle(crew, ladle_json(kg: 45))
    expect run_of(crew.get(ladle)) == [a, b] and seconds_to_stops(crew.get(ladle)) == [0, 120]

    wait(5s)
    lighter = correct_weight(head, ladle, 35)
    expect run_of(lighter) == [a] and seconds_to_stops(lighter) == [0]
    expect lighter.json_at("spare_kg") == "15.00"
    expect run_of(other_crew.post("/ladles", ladle_json(kg: 50))) == [b]

    poured = report_pours(crew, ladle, [pour(a)])
    expect poured.json_at("remaining_kg") == "15.00" and run_of(poured) == []
  })
}

test "a correction keeps an overdue stop ahead of a thinner one, until the crew replans" {
  with_shift(Shift { molder, crew, .. } => {
    a = report_mold(molder, mold_json(min_c: 1450))
    b = report_mold(molder, mold_json(wall_mm: 4, max_c: 1430))
    ladle = claim_ladle(crew, ladle_json(kg: 45))
    expect run_of(crew.get(ladle)) == [a, b] and seconds_to_stops(crew.get(ladle)) == [0, 120]

    wait(2s)
    lighter = correct_weight(crew, ladle, 35)
    expect run_of(lighter) == [a] and lighter.json_at("run.0.is_overdue") == "true"
    expect molder.get("/molds/{b}").text_at("status") == "ready"
    expect run_of(replan(crew, ladle)) == [b]
  })
}

test "a correction serves each stop first from the second of its arrival, earliest first" {
  (seconds, kg, kept): (Int, F64, List<Int>) =
    each((11, 45, [18, 120]), (12, 45, [12, 120]), (18, 45, [12, 18]), (18, 35, [12]), (18, 15, []))

  with_shift(Shift { molder, crew, head, .. } => {
    a = report_mold(molder, mold_json(x_m: 10, pour_seconds: 2))
    c = report_mold(molder, mold_json(wall_mm: 6, max_c: 1447, x_m: 10, pour_seconds: 2))
    b = report_mold(molder, mold_json(wall_mm: 4, max_c: 1430))
    ladle = claim_ladle(crew, ladle_json(kg: 65))
    planned = crew.get(ladle)
    expect run_of(planned) == [a, c, b] and seconds_to_stops(planned) == [12, 18, 120]

    wait(seconds * 1s)
    expect seconds_to_stops(correct_weight(head, ladle, kg)) == kept
  })
}

test "when a correction races with a pour and a claim, the iron and the mold are only used once" {
  with_shift(Shift { molder, crew, other_crew, head } => {
    only = report_mold(molder)
    ladle = claim_ladle(crew, ladle_json(kg: 20))
    replies = simulate(only: [], () => tasks.map_index(3, i => match i {
      0 => correct_weight(head, ladle, 19)
      1 => report_pours(crew, ladle, [pour(only, off_run: true)])
      else => other_crew.post("/ladles", ladle_json())
    }))

    is_corrected = replies[0].status() == 200
    expect_refusal(replies[if is_corrected { 1 } else { 0 }], "not_enough_iron")
    after = crew.get(ladle)
    expect run_of(after) == []
    if is_corrected {
      expect_weights(after, claimed: "20.00", weight: "19.00", remaining: "19.00", spare: "19.00")
      status = if run_of(replies[2]) == [only] { "assigned" } else { "ready" }
      expect molder.get("/molds/{only}").text_at("status") == status
    } else {
      expect_weights(after, claimed: "20.00", weight: "20.00", remaining: "0.00", spare: "0.00")
      expect source_of_casting(head) == ladle and run_of(replies[2]) == []
    }
  })
}

// ## Failures, strangers and generated requests

test "nobody but its crew or a supervisor can report on a ladle" {
  with_shift(Shift { molder, crew, other_crew, .. } => {
    ladle = claim_ladle(crew)
    for stranger in [molder, other_crew] {
      expect report_reading(stranger, ladle, 1400).status() == 403
      expect report_spill(stranger, ladle, 1).status() == 403
      expect close_ladle(stranger, ladle, returned_kg: 100).status() == 403
    }
  })
}

// A scene that starts then overlaps the server's own writes, and so has more points to fail at.
const on_the_minute = 0s

// This runs many times, each with a crash, a power loss or a disk fault at another point.
test "whatever fails, an acknowledged report is kept, and a retry books its iron once" {
  with_shift(on_the_minute, Shift { molder, crew, head, .. } => {
    poured = report_mold(molder, mold_json(kg: 40))
    ladle = claim_ladle(crew)
    pourer = crew.with_header("idempotency-key", "pour")
    spiller = crew.with_header("idempotency-key", "spill")
    (pour_reply, spill_reply) = simulate(() => {
      (report_pours(pourer, ladle, [pour(poured)]), report_spill(spiller, ladle, 5))
    })

    saved = crew.get(ladle)
    is_booked = saved.json_at("poured_kg") == "40.00"
    expect is_booked == (head.get("/castings").int_at("items.size") == 1)
    if pour_reply.end is :status(200) { expect is_booked }
    if spill_reply.end is :status(200) { expect saved.json_at("spilled_kg") == "5.00" }

    expect report_pours(pourer, ladle, [pour(poured)]).status() == 200
    expect report_spill(spiller, ladle, 5).status() == 200
    expect crew.get(ladle).json_at("remaining_kg") == "55.00"
  })
}

test "whatever fails, an acknowledged order is kept, and a retry places or cancels it once" {
  with_shift(on_the_minute, Shift { molder, crew, .. } => {
    only = report_mold(molder)
    (orderer, body) = (crew.with_header("idempotency-key", "tap"), order_json(hold_seconds: 3600))
    first = simulate(() => orderer.post("/taps", body))

    saved = ids_in(crew.get("/taps"))
    expect ids_in(crew.get("/molds?status=reserved")) == saved.map(_ => only)
    if first.end is :status(201) { expect saved == [first.text_at("id")] }

    retry = orderer.post("/taps", body)
    expect retry.status() == 201 and ids_in(crew.get("/taps")) == [retry.text_at("id")]
    canceller = crew.with_header("idempotency-key", "cancel")
    for _ in 0..2 { expect canceller.delete(order_path(retry)).status() == 204 }
  })
}

test "whatever fails, an acknowledged correction is kept, along with the cut in its run" {
  with_shift(on_the_minute, Shift { molder, crew, .. } => {
    molds = List.filled_by(2, _ => report_mold(molder))
    ladle = claim_ladle(crew, ladle_json(kg: 40))
    keyed = crew.with_header("idempotency-key", "weight")
    first = simulate(() => correct_weight(keyed, ladle, 25))

    saved = crew.get(ladle)
    is_corrected = saved.json_at("weight_kg") == "25.00"
    expect run_of(saved) == molds[..if is_corrected { 1 } else { 2 }]
    if first.end is :status(200) { expect is_corrected }

    expect correct_weight(keyed, ladle, 25).status() == 200
    after = crew.get(ladle)
    expect_weights(after, claimed: "40.00", weight: "25.00", remaining: "25.00", spare: "5.00")
  })
}

// Takes a molder and a crew through every route, so that the next two tests can copy the requests.
// The molder has to finish first, or the access test can't try the crew's one-off requests as them.
fn set_up_team(name: Str) -> Customer {
  head = log_in("head")
  (molder, crew) = (hire(head, "{name}-molder", "molder"), hire(head, "{name}-crew", "crew"))
  molds = List.filled_by(5, _ => report_mold(molder, mold_json(kg: 40, part: "{name} casing")))
  _ = molder.delete("/molds/{molds[4]}")
  for _ in 0..2 {
    _ = report_mold(molder, mold_json("SG500/7", kg: 40, part: "{name} hub"))
  }

  // Both ladles are left with 99 kg, so that a copy of this close can work on the open one.
  finished = claim_ladle(crew, ladle_json(kg: 139))
  _ = report_pours(crew, finished, [pour(molds[0])])
  _ = close_ladle(crew, finished, returned_kg: 99)
  ladle = claim_ladle(crew, ladle_json(kg: 90))
  _ = correct_weight(crew, ladle, 100)
  _ = report_reading(crew, ladle, 1440)
  _ = report_spill(crew, ladle, 1)
  _ = replan(crew, ladle)
  _ = replan(crew, ladle, x_m: 5)
  _ = crew.delete("/molds/{molds[1]}")
  ductile = order_json("SG500/7", kg: 40)
  _ = crew.delete(order_path(crew.post("/taps", ductile)))
  _ = crew.post("/taps", ductile)
  Customer {
    people: [crew, molder],
    staff: [head],
    staff_only: ["/people/*", "GET /ladles", "/castings", "/leftovers"],
    refused: [(molder, "POST /ladles/*"), (molder, "POST /taps"), (crew, "POST /molds")],
  }
}

// Everyone works on one floor, so molds and the sight of a ladle or an order are shared.
test "no route lets a stranger in, or lets someone act outside their role or their ladle" {
  set_time_limit(5m)
  access_test.run(with_server, set_up_team, [
    :shared("/molds/*"),
    :shared("GET /ladles/:id"),
    :shared("GET /taps/*"),
    :shared_reply("POST /taps"),
  ])
}

// This sends thousands of requests, and fails if one breaks a rule in state.stet or gets a 500.
test "no sequence of requests breaks a rule" (seed: request_search.Seed) {
  set_time_limit(5m)
  request_search.run(with_server, seed, set_up_team)
}
