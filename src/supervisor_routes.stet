// What the supervisor looks at: the ladles, the leftover metal, and where each casting came from.
import json { Json }
import server/http { Request, Staff }
import server/verbs { Verbs }
import ./cooling { Degrees }
import ./ladle { Ladle }
import ./ladle_view { LadleView }
import ./mold { Mold }
import ./paging { Page, PageSize }
import ./state { database, State }
import ./units { Kg }

pub fn add_routes(edit router: http.Router<Text>) {
  router.read("GET /ladles", list_ladles)
  router.read("GET /castings", list_castings)
  router.read("GET /leftovers", leftovers)
}

// ## Ladles

type LadleStatus = open | closed

data WantedLadles is http.Query {
  status: LadleStatus? = none,
  cursor: Text = "",
  limit: PageSize = paging.usual_size,
}

fn list_ladles(_: Staff<Text>, request: Request, wanted: WantedLadles) -> Page<LadleView> {
  now = Clock.now()
  database.read(request, state => {
    page = if wanted.status is some(status) {
      rows = state.ladles.all_with_key(it => it.is_open, status is :open).reversed()
      rows.page(wanted.cursor, wanted.limit, (id, stored) => ladle_view.of(id, stored, now))
    } else {
      rows = state.ladles.all().reversed()
      rows.page(wanted.cursor, wanted.limit, (id, stored) => ladle_view.of(id, stored, now))
    }

    paging.reply(page)
  })
}

// ## Castings

data CastingView is Json {
  mold_id: Text,
  part: Text,
  grade: Text,
  ladle_id: Text,
  ladle_label: Text?,
  crew_id: Text,
  poured_kg: Kg,
  is_short: Bool,
  began_at: Moment?,
  reported_at: Moment,
  planned_c: Degrees?,
  in_window: Bool,
}

fn casting_view(state: State, mold_id: Str, stored: Mold) -> CastingView? {
  claim (result is none) == (stored.fate is not :poured(_))
  claim if result is some(shown) and stored.fate is :poured(casting) {
    shown.mold_id == mold_id
      and shown.part == stored.part
      and shown.grade == stored.needs.grade
      and shown.ladle_id == casting.ladle_id
      and shown.crew_id == state.ladles.row(casting.ladle_id)?.claimed.crew_id
      and shown.began_at == casting.began_at
      and shown.reported_at == casting.reported_at
      and shown.poured_kg == casting.poured_kg
      and shown.is_short == (casting.poured_kg < stored.needs.weight_kg)
      and shown.in_window == casting.in_window
  }

  casting = try stored.casting()
  source = state.ladles.get(casting.ladle_id) else panic("a ladle is never removed")
  CastingView {
    mold_id,
    part: stored.part,
    grade: stored.needs.grade,
    ladle_id: casting.ladle_id,
    ladle_label: source.claimed.label,
    crew_id: source.claimed.crew_id,
    poured_kg: casting.poured_kg,
    is_short: casting.poured_kg < stored.needs.weight_kg,
    began_at: casting.began_at,
    reported_at: casting.reported_at,
    planned_c: casting.planned_c,
    in_window: casting.in_window,
  }
}

data WantedCastings is http.Query {
  ladle_id: Text? = none,
  cursor: Text = "",
  limit: PageSize = paging.usual_size,
}

fn list_castings(_: Staff<Text>, request: Request, wanted: WantedCastings) -> Page<CastingView> {
  database.read(request, state => {
    var rows = state.molds.all_by(it => it.source).reversed()
    if wanted.ladle_id is some(id) { rows = rows.under(id) }
    paging.reply(
      rows.page(wanted.cursor, wanted.limit, (id, stored) => casting_view(state, id, stored))
    )
  })
}

// ## Leftover metal

// The iron that's still in open ladles is either `planned_kg` or `spare_kg`.
data GradeTotals is Json {
  grade: Text,
  ladles: Int = 0,
  weight_kg: Kg = 0,
  poured_kg: Kg = 0,
  spilled_kg: Kg = 0,
  returned_kg: Kg = 0,
  planned_kg: Kg = 0,
  spare_kg: Kg = 0,
}

spec fn GradeTotals.adds_up(self) -> Bool {
  @weight_kg == @poured_kg + @spilled_kg + @returned_kg + @planned_kg + @spare_kg
}

fn GradeTotals.add(edit self, ladle: Ladle) {
  claim if (old self).adds_up() { @adds_up() }
  claim @poured_kg == old @poured_kg + ladle.poured_kg
    and @spilled_kg == old @spilled_kg + ladle.spilled_kg
    and @returned_kg == old @returned_kg + ladle.returned_kg
    and @planned_kg.units == old @planned_kg.units + ladle.run.sum(it => it.needs.weight_kg.units)
    and @weight_kg == old @weight_kg + ladle.weight_kg()

  spare_kg = ladle.spare_kg()
  @ladles += 1
  @weight_kg += ladle.weight_kg()
  @poured_kg += ladle.poured_kg
  @spilled_kg += ladle.spilled_kg
  @returned_kg += ladle.returned_kg
  @planned_kg += ladle.remaining_kg - spare_kg
  @spare_kg += spare_kg
}

// It covers the ladles that were claimed at or after `from`, and before `to`.
data Period is http.Query { from: Moment? = none, to: Moment? = none }

data Leftovers is Json { grades: List<GradeTotals> }

fn leftovers(_: Staff<Text>, request: Request, period: Period) -> Leftovers {
  database.read(request, state => {
    var rows = state.ladles.all_by(it => it.claimed_at), by_grade = Map<Text, GradeTotals>()
    if period.from is some(from) { rows = rows.from(from) }
    if period.to is some(to) { rows = rows.before(to) }
    for row in take rows {
      ladle = row.value()
      by_grade.get_or_insert(ladle.claimed.grade, GradeTotals { grade: ladle.claimed.grade })
        .add(ladle)
    }

    Leftovers { grades: by_grade.values().sorted_by(totals => totals.grade[..]) }
  })
}
