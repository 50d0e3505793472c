// The routes by which a crew orders a tap or cancels it, and anyone looks at the orders.
import error
import json { Json }
import server/http { Created, Reply, Request, Response, SignedIn }
import server/jobs
import server/verbs { Verbs }
import ./access
import ./dispatch/ordering
import ./furnace { NewOrder }
import ./order { Order, Turn }
import ./paging { Page, PageSize }
import ./state { database, State }
import ./units { Kg, Position }

pub fn add_routes(edit router: http.Router<Text>) {
  // A change usually gets a second, but an order's may have to search. See dispatch/ordering.stet.
  router.with(http.Options { cpu: 10s }, group => group.write("POST /taps", place))
  router.read("GET /taps", list)
  router.read("GET /taps/:id", show)
  router.write("DELETE /taps/:id", cancel)

  // This saves a lapse when nothing else is happening on the floor.
  router.background(
    () => jobs.when_due(
      database,
      state => state.orders.times(it => it.lapses),
      (state, tx, _) => state.save_lapses(tx.now),
    )
  )
}

type Status = open | claimed | cancelled | lapsed

fn status_of(stored: Order, now: Moment) -> Status {
  match stored.status_at(now) {
    :open => :open
    :claimed(_) => :claimed
    :cancelled => :cancelled
    :lapsed => :lapsed
  }
}

data TurnView { mold_id: Text, part: Text, position: Position, weight_kg: Kg, after_seconds: Int }

data OrderView is Json {
  id: Text,
  crew_id: Text,
  status: Status,
  ladle_id: Text?,
  grade: Text,
  temperature_c: Int,
  weight_kg: Kg,
  expires_at: Moment,
  molds: List<TurnView>,
}

fn view(state: State, id: Str, stored: Order, now: Moment) -> OrderView {
  OrderView {
    id,
    crew_id: stored.terms.crew_id,
    status: status_of(stored, now),
    ladle_id: stored.ladle_id(),
    grade: stored.terms.grade,
    temperature_c: stored.terms.temperature_c,
    weight_kg: stored.terms.weight_kg,
    expires_at: stored.terms.expires_at,
    molds: stored.turns.map(turn => turn_view(state, turn)),
  }
}

fn turn_view(state: State, turn: Turn) -> TurnView {
  mold = state.molds.get(turn.mold_id) else panic("a mold is never removed")
  TurnView {
    mold_id: turn.mold_id,
    part: mold.part,
    position: mold.needs.position,
    weight_kg: mold.needs.weight_kg,
    after_seconds: turn.after_seconds,
  }
}

fn place(caller: SignedIn<Text>, request: Request, wanted: NewOrder) -> Response {
  access.permit(caller, :place_order)
  ordering.place(caller, request, wanted, (state, id, placed, now) => {
    Created(view(state, id, placed, now)).respond()
  })
}

data Wanted is http.Query {
  status: Status? = none,
  cursor: Text = "",
  limit: PageSize = paging.usual_size,
}

fn list(_: SignedIn<Text>, request: Request, wanted: Wanted) -> Page<OrderView> {
  now = Clock.now()
  database.read(request, state => {
    page = if wanted.status == :open {
      rows = state.orders.all_with_key(it => it.is_open, true).reversed()
      rows.page(wanted.cursor, wanted.limit, (id, stored) => listed(state, id, stored, wanted, now))
    } else {
      // The index would miss an order whose lapse hasn't been saved yet.
      rows = state.orders.all().reversed()
      rows.page(wanted.cursor, wanted.limit, (id, stored) => listed(state, id, stored, wanted, now))
    }

    paging.reply(page)
  })
}

fn listed(state: State, id: Str, stored: Order, wanted: Wanted, now: Moment) -> OrderView? {
  if wanted.status is some(status) and status != status_of(stored, now) { return none }
  view(state, id, stored, now)
}

fn show(_: SignedIn<Text>, request: Request, id: Str) -> OrderView {
  now = Clock.now()
  database.read(request, state => view(state, id, error.found(state.orders.get(id)), now))
}

fn cancel(caller: SignedIn<Text>, request: Request, id: Str) -> Response {
  database.write(request, caller, (state, tx) => {
    access.permit_cancel(caller, error.found(state.orders.get(id)).terms.crew_id)
    ordering.cancel_order(edit state, id, tx.now)
    http.empty(204)
  })
}
