// The routes by which a crew claims work and reports on its ladle.
import error
import json { Json }
import server/http { Created, Reply, Request, Response, SignedIn }
import server/saved_state { Tx }
import server/verbs { Verbs }
import ./access
import ./dispatch/pouring { Pour }
import ./dispatch/report_time { ReportTime }
import ./dispatch/reports { Closing, NewLadle, Reading }
import ./ladle { Ladle }
import ./ladle_view { LadleView }
import ./state { database, State }
import ./units { Position, Weight }

pub fn add_routes(edit router: http.Router<Text>) {
  router.write("POST /ladles", claim_work)
  router.read("GET /ladles/:id", show)
  router.write("POST /ladles/:id/pours", report_pours)
  router.write("POST /ladles/:id/readings", report_reading)
  router.write("POST /ladles/:id/replan", replan)
  router.write("POST /ladles/:id/spills", report_spill)
  router.write("POST /ladles/:id/weight", correct_weight)
  router.write("POST /ladles/:id/close", close)
}

fn claim_work(caller: SignedIn<Text>, request: Request, new: NewLadle) -> Response {
  access.permit(caller, :claim_work)
  database.write(request, caller, (state, tx) => {
    (id, when) = (tx.new_id(), report_time.of(tx))
    ladle = reports.claim_work(edit state, id, tx.user_id, new, when)
    Created(ladle_view.of(id, ladle, when.clock)).respond()
  })
}

fn show(_: SignedIn<Text>, request: Request, id: Str) -> LadleView {
  now = Clock.now()
  database.read(request, state => ladle_view.of(id, error.found(state.ladles.get(id)), now))
}

// Every report or correction goes through here, and gets the ladle as it is afterward.
fn report(
  caller: SignedIn<Text>,
  request: Request,
  id: Str,
  apply: pure fn(edit State, Tx, ReportTime) -> Ladle fails error.Error,
) -> Response {
  database.write(request, caller, (state, tx) => {
    access.permit_report(caller, error.found(state.ladles.get(id)).claimed.crew_id)
    when = report_time.of(tx)
    http.json_of(200, ladle_view.of(id, apply(edit state, tx, when), when.clock))
  })
}

type PourList = List<Pour> where not it.is_empty(), "can't be empty"
data Pours is Json { pours: PourList }

fn report_pours(caller: SignedIn<Text>, request: Request, id: Str, body: Pours) -> Response {
  report(caller, request, id, (state, tx, when) => {
    pouring.record_pours(edit state, id, body.pours, tx.user_id, access.role_of(tx.role), when)
  })
}

fn report_reading(caller: SignedIn<Text>, request: Request, id: Str, body: Reading) -> Response {
  report(
    caller,
    request,
    id,
    (state, _, when) => reports.record_reading(edit state, id, body, when),
  )
}

data Replan is Json { position: Position? = none }

fn replan(
  caller: SignedIn<Text>,
  request: Request,
  id: Str,
  sent: http.Body,
  body: http.Later<Replan>,
) -> Response {
  position = if sent.bytes.is_empty() { none } else { body.read().position }
  report(caller, request, id, (state, _, when) => reports.replan(edit state, id, position, when))
}

data Spill is Json { kg: Weight }

fn report_spill(caller: SignedIn<Text>, request: Request, id: Str, body: Spill) -> Response {
  report(caller, request, id, (state, _, when) => {
    reports.record_spill(edit state, id, body.kg, when)
  })
}

data Correction is Json { weight_kg: Weight }

fn correct_weight(caller: SignedIn<Text>, request: Request, id: Str, body: Correction) -> Response {
  report(caller, request, id, (state, _, when) => {
    reports.correct_weight(edit state, id, body.weight_kg, when)
  })
}

fn close(caller: SignedIn<Text>, request: Request, id: Str, body: Closing) -> Response {
  report(caller, request, id, (state, _, when) => reports.close(edit state, id, body, when.stored))
}
