// Generated shifts, in which three ladles compete for molds. The books are kept here too, from the
// steps alone, and compared after each one.
import server/saved_state
import ./samples
import ./units { Kg }

type Few = Int where 0 <= it <= 2
type Span = Int where 0 <= it <= 60

type Step =
  | add_mold(kg: Span, wall: Few, min_c: Span, x_m: Span)
  | withdraw(mold: Span)
  | pour_next(ladle: Few, kg: Span)
  | pour_off_run(ladle: Few, mold: Span)
  | read(ladle: Few, celsius: Span)
  | wait(seconds: Span)

type Books { sources: Map<Text, Text> = Map(), poured: Map<Text, Kg> = Map(), molds: Int = 0 }

fn Books.pour(edit self, ladle_id: Str, mold_id: Str, kg: Kg) {
  expect not @sources.has(mold_id)
  @sources[mold_id] = ladle_id
  @poured.get_or_insert(ladle_id, 0) += kg
}

fn State.ladle(self, id: Str) -> Ladle { @ladles.get(id) else panic("the test made three") }

// Fails where the server would refuse the request.
fn apply(edit state: State, edit books: Books, edit now: Moment, step: Step) {
  match step {
    :add_mold(kg, wall, min_c, x_m) => {
      wall_mm = mold.Millimetres.units(30 + wall)
      needs = samples.needs("FG260", Kg.units(100 + kg * 100), wall_mm, 1390 + min_c, 1450, x_m)
      state.molds.insert("m{books.molds}", Mold { ..samples.waiting_mold(), needs })
      books.molds += 1
    }
    :withdraw(number) => withdraw_mold(edit state, "m{number % 8}")
    :pour_next(ladle, extra) => {
      stop = state.ladle("{ladle}").run.first() else return
      kg = stop.needs.weight_kg + Kg.units(extra * 10)
      _ = record_pours(edit state, "{ladle}", [Pour { mold_id: stop.mold_id, kg }], now)
      books.pour("{ladle}", stop.mold_id, kg)
    }
    :pour_off_run(ladle, number) => {
      pour = Pour { mold_id: "m{number % 8}", kg: 7, off_run: true }
      _ = record_pours(edit state, "{ladle}", [pour], now)
      books.pour("{ladle}", pour.mold_id, 7)
    }
    :read(ladle, celsius) => {
      _ = record_reading(edit state, "{ladle}", Reading { temperature_c: 1410 + celsius }, now)
    }
    :wait(seconds) => now += seconds * 1s
  }
}

fn expect_agreement(state: State, books: Books) {
  var assigned = Set<Text>()
  for (id, ladle) in state.ladles.all().to_list() {
    expect ladle.remaining_kg == 100 - (books.poured.get(id) else 0)
    for stop in ladle.run {
      expect not assigned.has(stop.mold_id) and state.molds.get(stop.mold_id)?.fate == :waiting
      assigned.add(stop.mold_id)
    }
  }

  for (id, stored) in state.molds.all().to_list() {
    expect stored.casting()?.ladle_id == books.sources.get(id)
  }
}

test "on any shift, no mold is in two runs, and the castings match what was poured" (
  steps: List<Step>,
) {
  var state = State {}, books = Books {}, now = Moment.epoch()
  for id in ["0", "1", "2"] { state.ladles.insert(id, samples.ladle_for([])) }
  for step in steps {
    var after = copy state, tx = saved_state.fake_tx("kumar", now)
    apply(edit after, edit books, edit now, step) catch error.Error { status: 404 | 409, .. } {
      continue
    }

    saved_state.run_rules(state, after, edit tx)
    expect tx.broken_rule is none
    state = after
    expect_agreement(state, books)
  }
}
