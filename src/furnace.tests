import ./mold { Needs }
import ./samples { needs }
import ./small_floors { SmallLadle, SmallMold, SmallRange, numbered }

// Its iron loses a degree every 6 seconds.
const usual = NewOrder {
  grade: "FG260",
  capacity_kg: 100,
  position: Position { x_m: 0, y_m: 0 },
  coolest_c: 1400,
  hottest_c: 1480,
}

// Shows the temperature, and then each mold's place in the list.
fn best_for(molds: [Needs], wanted: NewOrder = usual) -> Text {
  best = best_trial(wanted, numbered(molds))
  "{best.temperature_c}: {best.run.map(stop => stop.mold_id).join(" ")}"
}

test "the coolest, each step of 5 degrees above it and the hottest are tried" {
  narrow = NewOrder { ..usual, coolest_c: 1402, hottest_c: 1414 }
  expect best_for([needs(min_c: 1402)], narrow) == "1402: 0"
  expect best_for([needs(min_c: 1403)], narrow) == "1407: 0"
  expect best_for([needs(min_c: 1413)], narrow) == "1414: 0"
  expect best_for([needs(min_c: 1415)], narrow) == "1402: "
  expect best_for([needs()], NewOrder { ..usual, hottest_c: 1400 }) == "1400: 0"

  top = NewOrder { ..usual, coolest_c: 1999, hottest_c: 2000 }
  expect best_for([needs(min_c: 2000, max_c: 2000)], top) == "2000: 0"
}

test "one more demanding mold beats any number of easier ones" {
  expect best_for([needs(), needs(), needs(kg: 90, wall_mm: 9.9, min_c: 1420)]) == "1420: 2"
  expect best_for([needs(), needs(), needs(kg: 90, min_c: 1420)]) == "1420: 2"
}

test "a run that goes on beats one that ends, and a heavier one doesn't beat a lighter" {
  expect best_for([needs(min_c: 1400), needs(min_c: 1400)]) == "1405: 0 1"
  expect best_for([needs(kg: 90, min_c: 1400, x_m: 25), needs(kg: 20, min_c: 1400)]) == "1400: 1"
}

test "runs are compared by demand, and not in pouring order" {
  // At 1420 degrees, the thick mold fills the wait for the thin one.
  expect best_for([needs(wall_mm: 3, max_c: 1400), needs(min_c: 1420)]) == "1420: 1 0"
}

test "on any floor, the best trial is the one that's found by trying every degree" (
  small: SmallLadle,
  range: SmallRange,
  molds: List<SmallMold>,
) {
  (wanted, candidates) = (small.order(range), numbered(molds.map(it => it.needs())))
  expect best_trial(wanted, candidates) == small_floors.slow_best_trial(wanted, candidates)
}

test "a ladle of just the best run's weight gets that run, whenever it's claimed" (
  small: SmallLadle,
  range: SmallRange,
  molds: List<SmallMold>,
  later: u16,
) {
  (wanted, candidates) = (small.order(range), numbered(molds.map(it => it.needs())))
  best = best_trial(wanted, candidates)
  tapped = Outset {
    ..small_floors.full_ladle(wanted, best.temperature_c, later),
    iron_kg: best.run.sum(stop => stop.needs.weight_kg),
  }

  expect planner.plan(tapped, candidates)
    == best.run.map(stop => Stop { ..stop, arrives_at: stop.arrives_at + later })
}
