// The supervisor's lists of castings and ladles, and the leftover metal.
import server/scenarios { Reply, wait }
import ./support/replies { ids_in }
import ./support/requests {
  claim_ladle, close_ladle, ladle_json, mold_json, pour, report_mold, report_pours,
}
import ./support/setup { Shift, with_shift }

with scenarios

test "the supervisor sees each casting's ladle, and which castings are suspect" {
  with_shift(Shift { molder, crew, other_crew, head } => {
    molds =
      List.filled_by(3, _ => report_mold(molder, mold_json(kg: 40, min_c: 1350, pour_seconds: 30)))
    first = claim_ladle(crew, ladle_json(label: "heat 17"))
    second = claim_ladle(other_crew)
    wait(630s)  // The iron left the molds' range one pour ago.
    _ = report_pours(other_crew, second, [pour(molds[2], kg: 39)])
    wait(1s)
    first_id = report_pours(crew, first, [pour(molds[0]), pour(molds[1])]).text_at("id")

    all = head.get("/castings")
    expect all.int_at("items.size") == 3 and all.text_at("items.0.mold_id") == molds[2]
    expect "/ladles/{all.text_at("items.0.ladle_id")}" == second
    expect all.json_at("items.0.is_short") == "true" and all.json_at("items.0.in_window") == "true"

    one = head.get("/castings?ladle_id={first_id}")
    expect one.int_at("items.size") == 2 and one.text_at("items.0.mold_id") == molds[1]
    expect one.text_at("items.0.ladle_label") == "heat 17"
    expect one.json_at("items.0.planned_c") == "1445.0"
    expect one.json_at("items.0.is_short") == "false"
    expect one.json_at("items.0.in_window") == "false"
  })
}

fn ladle_weights(page: Reply) -> List<Text> {
  List.filled_by(page.int_at("items.size"), i => page.json_at("items.{i}.weight_kg"))
}

test "the supervisor sees the leftover metal of each grade, for any period" {
  with_shift(Shift { molder, crew, other_crew, head } => {
    molds = List.filled_by(2, _ => report_mold(molder, mold_json(kg: 40)))
    first = claim_ladle(crew)
    _ = report_pours(crew, first, [pour(molds[0])])
    _ = close_ladle(crew, first, returned_kg: 57, spilled_kg: 3)
    wait(1m)
    _ = claim_ladle(other_crew, ladle_json(grade: "SG500/7", kg: 70))
    _ = claim_ladle(crew, ladle_json(kg: 50))

    all = head.get("/leftovers")
    expect all.json_at("grades.0")
      == `{"grade":"FG260","ladles":2,"weight_kg":150.00,"poured_kg":40.00,"spilled_kg":3.00,`
        + `"returned_kg":57.00,"planned_kg":40.00,"spare_kg":10.00}`
    expect all.json_at("grades.1.spare_kg") == "70.00"
    expect head.get("/leftovers?to=2027-03-01T09:02:00Z").json_at("grades.0.weight_kg") == "100.00"
    expect head.get("/leftovers?from=2027-03-01T09:02:00Z").json_at("grades.0.weight_kg") == "50.00"
    expect head.get("/leftovers?from=2028-01-01T00:00:00Z&to=2027-01-01T00:00:00Z")
        .json_at("grades")
      == "[]"

    expect ladle_weights(head.get("/ladles")) == ["50.00", "70.00", "100.00"]
    expect ladle_weights(head.get("/ladles?status=open")) == ["50.00", "70.00"]
    expect head.get("/ladles?status=closed").json_at("items.0.returned_kg") == "57.00"
    for path in ["/ladles", "/castings", "/leftovers"] { expect crew.get(path).status() == 403 }
  })
}

test "castings and ladles are listed in pages, with the newest ladle first" {
  with_shift(Shift { molder, crew, other_crew, head } => {
    [a, b, c] = List.filled_by(3, _ => report_mold(molder)) else panic("there are three")
    older = claim_ladle(crew, ladle_json(kg: 40))
    newer = claim_ladle(other_crew, ladle_json(kg: 20))
    expect report_pours(other_crew, newer, [pour(c)]).status() == 200
    expect report_pours(crew, older, [pour(a)]).status() == 200
    wait(1s)
    expect report_pours(crew, older, [pour(b)]).status() == 200

    castings = head.get("/castings?limit=2")
    expect castings.int_at("items.size") == 2
    expect castings.text_at("items.0.mold_id") == c and castings.text_at("items.1.mold_id") == b
    rest = head.get("/castings?limit=2&cursor={castings.text_at("next")}")
    expect rest.int_at("items.size") == 1 and rest.text_at("items.0.mold_id") == a
    expect rest.json_at("next") == "null"

    ladles = head.get("/ladles?limit=1")
    expect ids_in(ladles).map(id => "/ladles/{id}") == [newer]
    last = head.get("/ladles?limit=1&cursor={ladles.text_at("next")}")
    expect ids_in(last).map(id => "/ladles/{id}") == [older] and last.json_at("next") == "null"
  })
}
