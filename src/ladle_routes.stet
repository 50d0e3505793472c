// The routes by which a crew claims work and reports on its ladle.
import error
import json { Json }
import server/http { Created, Reply, Request, Response, SignedIn }
import server/saved_state { Tx }
import server/verbs { Verbs }
import ./access
import ./dispatch/pouring { Pour }
import ./dispatch/report_time { Now }
import ./dispatch/reports { Closing, NewLadle, Reading }
import ./ladle { Ladle }
import ./ladle_view { LadleView }
import ./state { database, State }
import ./units { Position, Weight }

pub fn add_routes(edit router: http.Router<Text>) {
  router.write("POST /ladles", claim_work)
  router.read("GET /ladles/:id", show)
  router.write("POST /ladles/:id/pours", report_pours)
  router.write("POST /ladles/:id/readings", report_reading)
  router.write("POST /ladles/:id/replan", replan)
  router.write("POST /ladles/:id/spills", report_spill)
  router.write("POST /ladles/:id/weight", correct_weight)
  router.write("POST /ladles/:id/close", close)
}

// The clock is only used where it's behind the store's time, so the two are usually the same.
fn now_in(tx: Tx) -> Now { Now { stored: tx.now, clock: min(Clock.now(), tx.now) } }

fn claim_work(caller: SignedIn<Text>, request: Request, new: NewLadle) -> Response {
  access.permit(caller, :claim_work)
  database.write(request, caller, (state, tx) => {
    (id, now) = (tx.new_id(), now_in(tx))
    ladle = reports.claim_work(edit state, id, tx.user_id, new, now)
    Created(ladle_view.of(id, ladle, now.clock)).respond()
  })
}

fn show(_: SignedIn<Text>, request: Request, id: Str) -> LadleView {
  now = Clock.now()
  database.read(request, state => ladle_view.of(id, error.found(state.ladles.get(id)), now))
}

// Every report or correction goes through here, and gets the ladle as it is afterward.
fn report(
  caller: SignedIn<Text>,
  request: Request,
  id: Str,
  apply: pure fn(edit State, Tx, Now) -> Ladle fails error.Error,
) -> Response {
  database.write(request, caller, (state, tx) => {
    access.permit_report(caller, error.found(state.ladles.get(id)).tap.crew_id)
    now = now_in(tx)
    http.json_of(200, ladle_view.of(id, apply(edit state, tx, now), now.clock))
  })
}

type PourList = List<Pour> where not it.is_empty(), "can't be empty"
data Pours is Json { pours: PourList }

fn report_pours(caller: SignedIn<Text>, request: Request, id: Str, body: Pours) -> Response {
  report(caller, request, id, (state, tx, now) => {
    pouring.record_pours(edit state, id, body.pours, tx.user_id, access.role_of(tx.role), now)
  })
}

fn report_reading(caller: SignedIn<Text>, request: Request, id: Str, body: Reading) -> Response {
  report(caller, request, id, (state, _, now) => reports.record_reading(edit state, id, body, now))
}

data Replan is Json { position: Position? = none }

fn replan(
  caller: SignedIn<Text>,
  request: Request,
  id: Str,
  sent: http.Body,
  body: http.Later<Replan>,
) -> Response {
  position = if sent.bytes.is_empty() { none } else { body.read().position }
  report(caller, request, id, (state, _, now) => reports.replan(edit state, id, position, now))
}

data Spill is Json { kg: Weight }

fn report_spill(caller: SignedIn<Text>, request: Request, id: Str, body: Spill) -> Response {
  report(caller, request, id, (state, _, now) => {
    reports.record_spill(edit state, id, body.kg, now)
  })
}

data Correction is Json { weight_kg: Weight }

fn correct_weight(caller: SignedIn<Text>, request: Request, id: Str, body: Correction) -> Response {
  report(caller, request, id, (state, _, now) => {
    reports.correct_weight(edit state, id, body.weight_kg, now)
  })
}

fn close(caller: SignedIn<Text>, request: Request, id: Str, body: Closing) -> Response {
  report(caller, request, id, (state, _, now) => reports.close(edit state, id, body, now.stored))
}
