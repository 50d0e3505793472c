// The routes that report, list and withdraw molds.
import error
import format
import json { Json }
import server/http { Created, Reply, Request, Response, SignedIn }
import server/verbs { Verbs }
import ./access
import ./dispatch/settling
import ./mold { Mold, Needs, Part }
import ./paging { Page, PageSize }
import ./state { database, State }

pub fn add_routes(edit router: http.Router<Text>) {
  router.write("POST /molds", report)
  router.read("GET /molds", list)
  router.read("GET /molds/:id", show)
  router.write("DELETE /molds/:id", withdraw)
}

data NewMold is Json { part: Part, needs: format.Flat<Needs> }

// Colder iron would be solid, so a mold that asks for it has been mistyped.
type Molten = Int where 1100 <= it

type Status = ready | reserved | assigned | poured | withdrawn

data MoldView is Json {
  id: Text,
  status: Status,
  ladle_id: Text?,
  tap_id: Text?,  // the order that has reserved it
  part: Text,
  needs: format.Flat<Needs>,
  reported_by: Text,
  reported_at: Moment,
}

fn view(state: State, id: Str, stored: Mold, now: Moment) -> MoldView {
  ladle_id = stored.casting()?.ladle_id else state.ladle_assigned(id)
  order_id = state.order_reserving(id, now)
  status: Status = match stored.fate {
    :waiting if order_id is not none => :reserved
    :waiting => if ladle_id is none { :ready } else { :assigned }
    :poured(_) => :poured
    :withdrawn => :withdrawn
  }

  MoldView {
    id,
    status,
    ladle_id,
    tap_id: order_id,
    part: stored.part,
    needs: format.Flat(stored.needs),
    reported_by: stored.reported_by,
    reported_at: stored.reported_at,
  }
}

fn report(caller: SignedIn<Text>, request: Request, new: NewMold) -> Response {
  access.permit(caller, :report_mold)
  database.write(request, caller, (state, tx) => {
    _ = error.check_field("min_c", Molten.of(new.needs.value.min_c), "must be at least 1100")
    id = tx.new_id()
    reported = Mold {
      part: new.part,
      needs: new.needs.value,
      reported_by: tx.user_id,
      reported_at: tx.now,
      fate: :waiting,
    }

    state.molds.insert(id, reported)
    Created(view(state, id, reported, tx.now)).respond()
  })
}

data Wanted is http.Query {
  status: Status? = none,
  cursor: Text = "",
  limit: PageSize = paging.usual_size,
}

fn list(_: SignedIn<Text>, request: Request, wanted: Wanted) -> Page<MoldView> {
  now = Clock.now()
  database.read(request, state => {
    page = if wanted.status is some(status) {
      rows = state.molds.all_with_key(it => it.is_waiting, status is :ready | :reserved | :assigned)
      rows.page(wanted.cursor, wanted.limit, (id, stored) => {
        shown = view(state, id, stored, now)
        if shown.status == status { shown } else { none }
      })
    } else {
      rows = state.molds.all()
      rows.page(wanted.cursor, wanted.limit, (id, stored) => view(state, id, stored, now))
    }

    paging.reply(page)
  })
}

fn show(_: SignedIn<Text>, request: Request, id: Str) -> MoldView {
  now = Clock.now()
  database.read(request, state => view(state, id, error.found(state.molds.get(id)), now))
}

fn withdraw(caller: SignedIn<Text>, request: Request, id: Str) -> Response {
  access.permit(caller, :withdraw_mold)
  database.write(request, caller, (state, tx) => {
    settling.withdraw_mold(edit state, id, tx.now)
    http.empty(204)
  })
}
