// Crashes, power losses and disk faults. Each test runs many times, with a fault at another point.
import server/scenarios
import ./support/replies { expect_weights, ids_in, order_path, run_of }
import ./support/requests {
  claim_ladle, correct_weight, ladle_json, mold_json, order_json, pour, report_mold, report_pours,
  report_spill,
}
import ./support/setup { Shift, with_shift }

with scenarios

// A scene that starts then overlaps the server's own writes, and so has more points to fail at.
const on_the_minute = 0s

test "whatever fails, an acknowledged report is kept, and a retry books its iron once" {
  with_shift(on_the_minute, Shift { molder, crew, head, .. } => {
    poured = report_mold(molder, mold_json(kg: 40))
    ladle = claim_ladle(crew)
    pourer = crew.with_header("idempotency-key", "pour")
    spiller = crew.with_header("idempotency-key", "spill")
    (pour_reply, spill_reply) = simulate(() => {
      (report_pours(pourer, ladle, [pour(poured)]), report_spill(spiller, ladle, 5))
    })

    saved = crew.get(ladle)
    is_booked = saved.json_at("poured_kg") == "40.00"
    expect is_booked == (head.get("/castings").int_at("items.size") == 1)
    if pour_reply.end is :status(200) { expect is_booked }
    if spill_reply.end is :status(200) { expect saved.json_at("spilled_kg") == "5.00" }

    expect report_pours(pourer, ladle, [pour(poured)]).status() == 200
    expect report_spill(spiller, ladle, 5).status() == 200
    expect crew.get(ladle).json_at("remaining_kg") == "55.00"
  })
}

test "whatever fails, an acknowledged order is kept, and a retry places or cancels it once" {
  with_shift(on_the_minute, Shift { molder, crew, .. } => {
    only = report_mold(molder)
    (orderer, body) = (crew.with_header("idempotency-key", "tap"), order_json(hold_seconds: 3600))
    first = simulate(() => orderer.post("/taps", body))

    saved = ids_in(crew.get("/taps"))
    expect ids_in(crew.get("/molds?status=reserved")) == saved.map(_ => only)
    if first.end is :status(201) { expect saved == [first.text_at("id")] }

    retry = orderer.post("/taps", body)
    expect retry.status() == 201 and ids_in(crew.get("/taps")) == [retry.text_at("id")]
    canceller = crew.with_header("idempotency-key", "cancel")
    for _ in 0..2 { expect canceller.delete(order_path(retry)).status() == 204 }
  })
}

test "whatever fails, an acknowledged correction is kept, along with the cut in its run" {
  with_shift(on_the_minute, Shift { molder, crew, .. } => {
    molds = List.filled_by(2, _ => report_mold(molder))
    ladle = claim_ladle(crew, ladle_json(kg: 40))
    keyed = crew.with_header("idempotency-key", "weight")
    first = simulate(() => correct_weight(keyed, ladle, 25))

    saved = crew.get(ladle)
    is_corrected = saved.json_at("weight_kg") == "25.00"
    expect run_of(saved) == molds[..if is_corrected { 1 } else { 2 }]
    if first.end is :status(200) { expect is_corrected }

    expect correct_weight(keyed, ladle, 25).status() == 200
    after = crew.get(ladle)
    expect_weights(after, claimed: "40.00", weight: "25.00", remaining: "25.00", spare: "5.00")
  })
}
