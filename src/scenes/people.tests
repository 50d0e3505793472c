// Accounts: logging in, who may manage whom, and the head who comes from the settings.
import server/scenarios { TestClient, checkpoint, send_sigterm, start }
import ../access
import ../main { with_server }
import ./support/replies { order_path, run_of }
import ./support/requests {
  claim_ladle, close_ladle, ladle_json, mold_json, order_json, person_json, replan, report_mold,
}
import ./support/setup { Shift, hire, log_in, try_login, with_shift }

with scenarios

test "only a supervisor manages accounts, and a crew can't report a mold" {
  with_server(() => {
    head = log_in("head")
    (molder, crew) = (hire(head, "mala", "molder"), hire(head, "kumar", "crew"))
    for worker in [molder, crew] {
      expect worker.post("/people", person_json("friend", "supervisor")).status() == 403
      expect worker.get("/people").status() == 403
    }

    expect head.get("/people").text_at("people.2.role") == "crew"
    expect molder.post("/molds", mold_json()).status() == 201
    expect crew.post("/molds", mold_json()).status() == 403
  })
}

test "people can change their own password" {
  with_server(() => {
    molder = hire(log_in("head"), "mala", "molder")
    change = `{"old_password":"mala password","new_password":"green sand 42"}`
    expect molder.put("/password", change).status() == 200
    expect try_login("mala", "mala password").status() == 401
    expect try_login("mala", "green sand 42").text_at("role") == "molder"
  })
}

test "logging out ends one session, and the crew's other can still close its ladle" {
  with_shift(Shift { crew, .. } => {
    second_session = log_in("kumar")
    ladle = claim_ladle(crew, ladle_json(kg: 50))
    expect crew.post("/logout", "").status() == 204
    expect crew.get(ladle).status() == 401
    expect close_ladle(second_session, ladle, returned_kg: 50).status() == 200
  })
}

test "a disabled crew keeps its molds until a supervisor closes its ladle and cancels its order" {
  with_shift(Shift { molder, crew, other_crew, head } => {
    a = report_mold(molder)
    ladle = claim_ladle(crew, ladle_json(kg: 20))
    expect run_of(crew.get(ladle)) == [a]
    b = report_mold(molder)
    order = crew.post("/taps", order_json(kg: 20))
    expect head.delete("/people/{order.text_at("crew_id")}").status() == 204

    expect molder.get("/molds/{a}").text_at("status") == "assigned"
    expect molder.get("/molds/{b}").text_at("status") == "reserved"
    other_ladle = claim_ladle(other_crew, ladle_json(kg: 50))
    expect run_of(other_crew.get(other_ladle)) == []

    expect close_ladle(head, ladle, returned_kg: 20).status() == 200
    expect head.delete(order_path(order)).status() == 204
    expect run_of(replan(other_crew, other_ladle)) == [a, b]
  })
}

// ## Heads

test "the head supervisor can shut out another, but not the other way around" {
  with_server(() => {
    head = log_in("head")
    deputy = hire(head, "devi", "supervisor")
    people = deputy.get("/people")
    expect deputy.delete("/people/{people.text_at("people.0.id")}").status() == 403
    expect head.delete("/people/{people.text_at("people.1.id")}").status() == 204
    expect deputy.get("/people").status() == 401
    expect try_login("devi", "devi password").status() == 403
  })
}

// Starts the server again, with this name in its settings.
fn appoint_head(name: Str) -> TestClient {
  start(["ADMIN_NAME={name}", "ADMIN_PASSWORD={name} password"])
  log_in(name)
}

test "a head supervisor who has been replaced can be shut out" {
  with_server(() => {
    leaver = log_in("head")
    successor = appoint_head("nila")
    leaver_id = successor.get("/people").text_at("people.0.id")
    expect successor.delete("/people/{leaver_id}").status() == 204
    expect leaver.get("/castings").status() == 401
    expect try_login("head", "head password").status() == 403
  })
}

// Starts the server again with this name in its settings, and says whether it warned about that.
fn warns_about(name: Str) -> Bool {
  send_sigterm()
  since = checkpoint()
  start(["ADMIN_NAME={name}", "ADMIN_PASSWORD={name} password"])
  since.was_logged("no working admin")
}

test "a restart only warns about the head's account if it doesn't work" {
  with_server(() => {
    expect not warns_about("head")
    _ = hire(log_in("head"), "devi", "supervisor")

    expect not warns_about("nila")
    successor = log_in("nila")
    leaver_id = successor.get("/people").text_at("people.0.id")
    expect successor.delete("/people/{leaver_id}").status() == 204

    expect warns_about("head")
    expect try_login("head", "head password").status() == 403
  })
}

type Name = plain | capital | email

// The first two are the same account.
fn Name.typed(self) -> Text {
  match self {
    :plain => "nila"
    :capital => "Nila"
    :email => "nila@foundry.example"
  }
}

type Event = start_as(Name) | hire(Name, access.Role) | disable(Name)

test "whoever has come and gone, a start warns just when its name isn't a working head's" (
  events: [Event; 6],
) {
  set_time_limit(2m)
  with_server(() => {
    // This says of each name that's taken whether it's a working head's.
    var is_working = Map<Text, Bool>(), ids = Map<Text, Text>(), latest = log_in("head")
    for event in events {
      match event {
        :start_as(name) => {
          key = name.typed().lower_ascii()
          expect warns_about(name.typed()) == (is_working.get(key) == false)
          if is_working.has(key) { continue }
          is_working[key] = true
          ids[key] = try_login(name.typed(), "{name.typed()} password").text_at("id")
          latest = log_in(name.typed())
        }
        :hire(name, role) => {
          added = latest.post("/people", person_json(name.typed(), role.name))
          if added.status() == 201 { is_working[name.typed().lower_ascii()] = false }
        }
        :disable(name) => {
          key = name.typed().lower_ascii()
          id = ids.get(key) else continue
          if latest.delete("/people/{id}").status() == 204 { is_working[key] = false }
        }
      }
    }
  })
}

type StaffChange = new_head | restart | new_worker(access.Role)

test "whoever has come before, the latest head can do every job and shut out anyone else" (
  changes: [StaffChange; 4],
) {
  set_time_limit(2m)
  with_server(() => {
    var head = log_in("head"), others = List<TestClient>()
    for i, change in changes {
      match change {
        :new_head => others.push(replace(edit head, appoint_head("head{i}")))
        :restart => start([])
        :new_worker(role) => others.push(hire(head, "worker{i}", role.name))
      }
    }

    expect head.post("/molds", mold_json()).status() == 201
    expect head.post("/ladles", ladle_json()).status() == 201
    head_id = head.get("/molds").text_at("items.0.reported_by")
    for other in others { expect other.delete("/people/{head_id}").status() == 403 }

    people = head.get("/people")
    for i in 0..people.int_at("people.size") {
      id = people.text_at("people.{i}.id")
      expect head.delete("/people/{id}").status() == if id == head_id { 403 } else { 204 }
    }

    for other in others { expect other.get("/molds").status() == 401 }
  })
}
