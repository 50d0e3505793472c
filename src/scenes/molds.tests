// Reporting, listing and withdrawing molds.
import server/scenarios { anonymous, kill, start }
import ../main { with_server }
import ./support/replies { run_of }
import ./support/requests { claim_ladle, ladle_json, mold_json, report_mold, report_reading }
import ./support/setup { Shift, log_in, with_shift }

with scenarios

test "a mold is saved once for each idempotency key, even across a crash" {
  with_server(() => {
    head = log_in("head").with_header("idempotency-key", "k")
    first = head.post("/molds", mold_json(kg: 40))
    expect first.status() == 201 and first.json_at("weight_kg") == "40.00"

    kill()
    start([])
    expect head.post("/molds", mold_json(kg: 40)).text_at("id") == first.text_at("id")
    expect anonymous().post("/molds", mold_json(kg: 40)).status() == 401
  })
}

test "a mold that makes no sense is refused" {
  with_server(() => {
    head = log_in("head")
    for body in [
      mold_json(part: " "),
      mold_json(grade: "fg 260"),
      mold_json(grade: ""),
      mold_json(kg: 0),
      mold_json(kg: 500_001),
      mold_json(wall_mm: 0),
      mold_json(min_c: 1461),
      mold_json(max_c: 14_500),
      mold_json(x_m: 10_001),
      mold_json(kg: 40.001),
      mold_json(pour_seconds: 0),
    ] {
      expect head.post("/molds", body).status() == 400
    }
  })
}

test "a mold can't ask for iron that would be solid" {
  with_server(() => {
    head = log_in("head")
    for (min_c, max_c) in [(135, 145), (1099, 1400)] {
      refusal = head.post("/molds", mold_json(min_c: min_c, max_c: max_c))
      expect refusal.status() == 400 and refusal.text_at("message").contains("min_c")
      expect refusal.text_at("field") == "min_c"
    }

    expect head.get("/molds").int_at("items.size") == 0
    expect head.post("/molds", mold_json(min_c: 1100, max_c: 1400)).status() == 201

    // A ladle's own temperatures have no such floor.
    ladle = claim_ladle(head, ladle_json(celsius: 0))
    expect report_reading(head, ladle, 145).status() == 200
  })
}

test "molds are listed oldest first, in pages, and a withdrawn one is no longer ready" {
  with_server(() => {
    head = log_in("head")
    ids = List.filled_by(3, _ => report_mold(head))
    for _ in 0..2 { expect head.delete("/molds/{ids[1]}").status() == 204 }
    expect head.get("/molds/{ids[1]}").text_at("status") == "withdrawn"
    expect head.get("/molds").int_at("items.size") == 3
    expect head.get("/molds?status=withdrawn").int_at("items.size") == 1

    first = head.get("/molds?status=ready&limit=1")
    second = head.get("/molds?status=ready&limit=1&cursor={first.text_at("next")}")
    expect first.text_at("items.0.id") == ids[0] and second.text_at("items.0.id") == ids[2]
    expect second.json_at("next") == "null"

    expect head.get("/molds/nothing").status() == 404
    expect head.delete("/molds/nothing").status() == 404
  })
}

test "a withdrawn mold leaves its run, and the other stops keep their times" {
  with_shift(Shift { molder, crew, .. } => {
    (first, second) = (report_mold(molder), report_mold(molder))
    ladle = crew.post("/ladles", ladle_json())
    expect crew.delete("/molds/{first}").status() == 204
    after = crew.get("/ladles/{ladle.text_at("id")}")
    expect run_of(after) == [second] and after.json_at("run.0") == ladle.json_at("run.1")
  })
}
