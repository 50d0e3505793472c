// Spilling iron, and closing a ladle.
import tasks
import server/scenarios
import ./support/replies { expect_refusal, run_of }
import ./support/requests {
  claim_ladle, close_ladle, ladle_json, mold_json, pour, report_mold, report_pours, report_spill,
}
import ./support/setup { Shift, with_shift }

with scenarios

test "a spill drops the molds that can no longer be filled, thickest first" {
  with_shift(Shift { molder, crew, .. } => {
    thick = report_mold(molder, mold_json(kg: 40))
    thin = report_mold(molder, mold_json(kg: 40, wall_mm: 4))
    ladle = claim_ladle(crew)
    expect run_of(report_spill(crew, ladle, 20)) == [thin, thick]
    expect run_of(report_spill(crew, ladle, 0.01)) == [thin]
    expect_refusal(report_spill(crew, ladle, 80), "not_enough_iron")
    expect report_spill(crew, ladle, -1).status() == 400
  })
}

test "a ladle closes only when its kilograms add up, and its molds go to the next" {
  with_shift(Shift { molder, crew, .. } => {
    (first, second) =
      (report_mold(molder, mold_json(kg: 40)), report_mold(molder, mold_json(kg: 40)))
    ladle = claim_ladle(crew)
    expect report_pours(crew, ladle, [pour(first)]).status() == 200
    expect report_spill(crew, ladle, 2.5).status() == 200
    expect_refusal(crew.post("/ladles", ladle_json()), "ladle_open")
    for refusal in [
      close_ladle(crew, ladle, returned_kg: 57.49),
      close_ladle(crew, ladle, returned_kg: 57.5, spilled_kg: 0.01),
    ] {
      expect_refusal(refusal, "unbalanced")
      expect refusal.contains("57.50 kg")
    }

    closed = close_ladle(crew, ladle, returned_kg: 56, spilled_kg: 1.5)
    expect closed.json_at("poured_kg") == "40.00" and closed.json_at("spilled_kg") == "4.00"
    expect closed.json_at("returned_kg") == "56.00" and closed.json_at("remaining_kg") == "0.00"
    expect run_of(closed) == []
    expect_refusal(close_ladle(crew, ladle, returned_kg: 0), "ladle_closed")
    expect_refusal(report_pours(crew, ladle, [pour(second)]), "ladle_closed")
    expect run_of(crew.post("/ladles", ladle_json())) == [second]
  })
}

test "when a pour races with a close, just one of them is booked" {
  with_shift(Shift { molder, crew, head, .. } => {
    only = report_mold(molder)
    ladle = claim_ladle(crew)
    statuses = simulate(only: [], () => tasks.map_index(2, i => {
      if i == 0 { return report_pours(crew, ladle, [pour(only)]).status() }

      close_ladle(head, ladle, returned_kg: 100).status()
    }))

    expect statuses.sorted() == [200, 409]
    expected = if statuses[0] == 200 { "poured" } else { "ready" }
    expect molder.get("/molds/{only}").text_at("status") == expected
  })
}
