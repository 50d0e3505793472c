// Who may use each route, and thousands of generated requests.
import server/access_test { Customer }
import server/request_search
import server/scenarios
import ../main { with_server }
import ./support/replies { order_path }
import ./support/requests {
  claim_ladle, close_ladle, correct_weight, ladle_json, mold_json, order_json, pour, replan,
  report_mold, report_pours, report_reading, report_spill,
}
import ./support/setup { Shift, hire, log_in, with_shift }

with scenarios

test "nobody but its crew or a supervisor can report on a ladle" {
  with_shift(Shift { molder, crew, other_crew, .. } => {
    ladle = claim_ladle(crew)
    for stranger in [molder, other_crew] {
      expect report_reading(stranger, ladle, 1400).status() == 403
      expect report_spill(stranger, ladle, 1).status() == 403
      expect close_ladle(stranger, ladle, returned_kg: 100).status() == 403
    }
  })
}

// Takes a molder and a crew through every route, so that the next two tests can copy the requests.
// The molder has to finish first, or the access test can't try the crew's one-off requests as them.
fn set_up_team(name: Str) -> Customer {
  head = log_in("head")
  (molder, crew) = (hire(head, "{name}-molder", "molder"), hire(head, "{name}-crew", "crew"))
  molds = List.filled_by(5, _ => report_mold(molder, mold_json(kg: 40, part: "{name} casing")))
  _ = molder.delete("/molds/{molds[4]}")
  for _ in 0..2 {
    _ = report_mold(molder, mold_json("SG500/7", kg: 40, part: "{name} hub"))
  }

  // Both ladles are left with 99 kg, so that a copy of this close can work on the open one.
  finished = claim_ladle(crew, ladle_json(kg: 139))
  _ = report_pours(crew, finished, [pour(molds[0])])
  _ = close_ladle(crew, finished, returned_kg: 99)
  ladle = claim_ladle(crew, ladle_json(kg: 90))
  _ = correct_weight(crew, ladle, 100)
  _ = report_reading(crew, ladle, 1440)
  _ = report_spill(crew, ladle, 1)
  _ = replan(crew, ladle)
  _ = replan(crew, ladle, x_m: 5)
  _ = crew.delete("/molds/{molds[1]}")
  ductile = order_json("SG500/7", kg: 40)
  _ = crew.delete(order_path(crew.post("/taps", ductile)))
  _ = crew.post("/taps", ductile)
  Customer {
    people: [crew, molder],
    staff: [head],
    staff_only: ["/people/*", "GET /ladles", "/castings", "/leftovers"],
    refused: [(molder, "POST /ladles/*"), (molder, "POST /taps"), (crew, "POST /molds")],
  }
}

// Everyone works on one floor, so molds and the sight of a ladle or an order are shared.
test "no route lets a stranger in, or lets someone act outside their role or their ladle" {
  set_time_limit(5m)
  access_test.run(with_server, set_up_team, [
    :shared("/molds/*"),
    :shared("GET /ladles/:id"),
    :shared("GET /taps/*"),
    :shared_reply("POST /taps"),
  ])
}

// This sends thousands of requests, and fails if one breaks a rule in state.stet or gets a 500.
test "no sequence of requests breaks a rule" (seed: request_search.Seed) {
  set_time_limit(5m)
  request_search.run(with_server, seed, set_up_team)
}
