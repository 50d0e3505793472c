// The routes by which molders report their molds.
import format
import json { Json }
import server/http { Created, Reply, Request, Response, SignedIn }
import server/verbs { Verbs }
import ./access
import ./mold { Mold, Needs, Part }
import ./state { database }

pub fn add_routes(edit router: http.Router<Text>) { router.write("POST /molds", report) }

data NewMold is Json { part: Part, needs: format.Flat<Needs> }

data MoldView is Json {
  id: Text,
  part: Text,
  needs: format.Flat<Needs>,
  reported_by: Text,
  reported_at: Moment,
}

fn view(id: Str, stored: Mold) -> MoldView {
  MoldView {
    id,
    part: stored.part,
    needs: format.Flat(stored.needs),
    reported_by: stored.reported_by,
    reported_at: stored.reported_at,
  }
}

fn report(caller: SignedIn<Text>, request: Request, new: NewMold) -> Response {
  access.permit(caller, :report_mold)
  database.write(request, caller, (state, tx) => {
    id = tx.new_id()
    reported = Mold {
      part: new.part,
      needs: new.needs.value,
      reported_by: tx.user_id,
      reported_at: tx.now,
    }

    state.molds.insert(id, reported)
    Created(view(id, reported)).respond()
  })
}
