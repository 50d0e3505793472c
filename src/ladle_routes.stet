// The routes by which a crew claims work and reports on its ladle.
import error
import json { Json }
import server/http { Created, Reply, Request, Response, SignedIn }
import server/saved_state
import server/verbs { Verbs }
import ./access
import ./cooling { Cooling, CoolingRate }
import ./dispatch { Pour }
import ./ladle { Label, Ladle, Tap }
import ./ladle_view { LadleView }
import ./planner { Spot }
import ./state { database, State }
import ./units { Amount, Celsius, Grade, Position, Weight }
import ./walking { Pace }

pub fn add_routes(edit router: http.Router<Text>) {
  router.write("POST /ladles", claim_work)
  router.read("GET /ladles/:id", show)
  router.write("POST /ladles/:id/pours", report_pours)
  router.write("POST /ladles/:id/readings", report_reading)
  router.write("POST /ladles/:id/replan", replan)
  router.write("POST /ladles/:id/spills", report_spill)
  router.write("POST /ladles/:id/close", close)
}

data NewLadle is Json {
  grade: Grade,
  weight_kg: Weight,
  temperature_c: Celsius,
  position: Position,
  label: Label? = none,
  cooling_c_per_min: CoolingRate = 10,
  walk_m_per_min: Pace = 50,
}

fn claim_work(caller: SignedIn<Text>, request: Request, new: NewLadle) -> Response {
  access.permit(caller, :claim_work)
  database.write(request, caller, (state, tx) => {
    if state.ladles.count_by(it => it.open_crew, tx.user_id) > 0 {
      fail error.conflict("Close your last ladle first.", code: "ladle_open")
    }

    (id, now) = (tx.new_id(), tx.now.seconds())
    tap = Tap {
      crew_id: tx.user_id,
      claimed_at: tx.now,
      label: new.label,
      grade: new.grade,
      weight_kg: new.weight_kg,
      pace: new.walk_m_per_min,
    }

    reading = Cooling { read_c: new.temperature_c, read_at: now, rate: new.cooling_c_per_min }
    full = Ladle(tap, reading, Spot { position: new.position, free_at: now })
    Created(ladle_view.of(id, dispatch.save_replanned(edit state, id, full, now), tx.now)).respond()
  })
}

fn show(_: SignedIn<Text>, request: Request, id: Str) -> LadleView {
  now = Clock.now()
  database.read(request, state => ladle_view.of(id, error.found(state.ladles.get(id)), now))
}

// Every report on a ladle goes through here, and gets the ladle as it is afterward.
fn report(
  caller: SignedIn<Text>,
  request: Request,
  id: Str,
  apply: saved_state.EditWith<State, Ladle, Ladle>,
) -> Response {
  database.write(request, caller, (state, tx) => {
    ladle = error.found(state.ladles.get(id))
    access.permit_report(caller, ladle.tap.crew_id)
    if not ladle.is_open() {
      fail error.conflict("That ladle is closed.", code: "ladle_closed")
    }

    http.json_of(200, ladle_view.of(id, apply(edit state, edit tx, ladle), tx.now))
  })
}

type PourList = List<Pour> where not it.is_empty(), "can't be empty"
data Pours is Json { pours: PourList }

fn report_pours(caller: SignedIn<Text>, request: Request, id: Str, body: Pours) -> Response {
  report(
    caller,
    request,
    id,
    (state, tx, _) => dispatch.record_pours(edit state, id, body.pours, tx.now),
  )
}

// What's left out stays as it was.
data Reading is Json {
  temperature_c: Celsius,
  position: Position? = none,
  cooling_c_per_min: CoolingRate? = none,
}

fn report_reading(caller: SignedIn<Text>, request: Request, id: Str, body: Reading) -> Response {
  report(caller, request, id, (state, tx, stored) => {
    now = tx.now.seconds()
    rate = body.cooling_c_per_min else stored.cooling.rate
    var ladle = stored
    ladle.take_reading(
      Cooling { read_c: body.temperature_c, read_at: now, rate },
      body.position else stored.start.position,
    )
    dispatch.save_replanned(edit state, id, ladle, now)
  })
}

// For a crew that's been held up, or has iron to spare and hopes for new molds.
fn replan(caller: SignedIn<Text>, request: Request, id: Str) -> Response {
  report(
    caller,
    request,
    id,
    (state, tx, ladle) => dispatch.save_replanned(edit state, id, ladle, tx.now.seconds()),
  )
}

data Spill is Json { kg: Weight }

fn report_spill(caller: SignedIn<Text>, request: Request, id: Str, body: Spill) -> Response {
  report(caller, request, id, (state, tx, stored) => {
    var ladle = stored
    ladle.spill(body.kg)
    dispatch.save_replanned(edit state, id, ladle, tx.now.seconds())
  })
}

data Closing is Json { returned_kg: Amount, spilled_kg: Amount = 0 }

fn close(caller: SignedIn<Text>, request: Request, id: Str, body: Closing) -> Response {
  report(caller, request, id, (state, tx, stored) => {
    var ladle = stored
    ladle.close(body.returned_kg, body.spilled_kg, tx.now)
    state.ladles.put(id, ladle)
    ladle
  })
}
