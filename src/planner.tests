import ./samples { needs }
import ./small_floors { SmallLadle, SmallMold, expect_thin_first, first_room, is_harder, numbered }

// 100 kg at 1450 °C, which loses a degree every 6 seconds, and is carried a metre a second.
const ladle = Outset {
  grade: "FG260",
  iron_kg: 100,
  cooling: Cooling { read_c: 1450, read_at: 0, rate: 10 },
  pace: 60,
  start: Spot { position: Position { x_m: 0, y_m: 0 }, free_at: 0 },
}

// Shows each stop as the mold's place in the list, and its time.
fn shown(run: [Stop]) -> Text {
  run.map(stop => "{stop.mold_id}@{stop.arrives_at}").join(" ")
}

fn run_for(molds: [Needs], outset: Outset = ladle) -> Text { shown(plan(outset, numbered(molds))) }

expect run_for([]) == ""
expect run_for([needs(grade: "SG500/7"), needs()]) == "1@0"

test "the thinnest goes first, then the one that needs the hottest iron, the nearest and the oldest" {
  expect run_for([needs(wall_mm: 20), needs(wall_mm: 4, x_m: 10)]) == "1@10 0@50"
  expect run_for([needs(), needs(min_c: 1400, x_m: 10)]) == "1@10 0@50"
  expect run_for([needs(x_m: 10), needs(x_m: 5)]) == "1@5 0@40"
  expect run_for([needs(), needs(), needs()]) == "0@0 1@30"
}

test "a mold is only planned if it can be filled to the top" {
  expect run_for([needs(kg: 100)]) == "0@0"
  expect run_for([needs(kg: 100.01)]) == ""
  expect run_for([needs(kg: 60, wall_mm: 3), needs(kg: 60, wall_mm: 4), needs(kg: 40)])
    == "0@0 2@30"
}

test "walking and pouring both cool the iron" {
  expect run_for([needs(min_c: 1440, x_m: 60)]) == "0@60"
  expect run_for([needs(min_c: 1440, x_m: 61)]) == ""
  expect run_for([needs(wall_mm: 3), needs(min_c: 1440, x_m: 30)]) == "0@0 1@60"
  expect run_for([needs(wall_mm: 3), needs(min_c: 1440, x_m: 31)]) == "0@0"
}

test "a crew waits for iron that's too hot, and meanwhile pours what won't make it late" {
  thin = needs(wall_mm: 3, max_c: 1440)
  expect run_for([thin]) == "0@60"
  expect run_for([thin, needs(min_c: 1445, x_m: 15)]) == "1@15 0@60"
  expect run_for([thin, needs(min_c: 1445, x_m: 16)]) == "0@60"
  expect run_for([thin, needs(kg: 61, min_c: 1445)]) == "0@60"
}

test "a wait is filled by the most demanding molds that fit in it" {
  (thinnest, thin) = (needs(kg: 10, wall_mm: 3, max_c: 1440), needs(kg: 10, wall_mm: 4))
  expect run_for([thinnest, thin]) == "1@0 0@60"
  expect run_for([thinnest, thin, needs(min_c: 1445)]) == "1@0 2@30 0@60"
  expect run_for([thinnest, thin, needs(min_c: 1446)]) == "1@0 0@60"
}

test "a run has at most 500 stops" {
  slow = Outset { ..ladle, cooling: Cooling { ..ladle.cooling, rate: 0.1 } }
  expect plan(slow, numbered(List.filled(501, needs(kg: 0.1)))).size == 500
}

// ## Cutting a run

// Unless it's given a time, this cuts the run before its first stop.
fn cut_for(molds: [Needs], iron_kg: Amount, second: Second = -1) -> Text {
  shown(cut(plan(ladle, numbered(molds)), iron_kg, second))
}

expect cut_for([], 0) == ""

test "a cut keeps the stops that can still be filled to the top, and among equals the earliest" {
  equals = [needs(x_m: 10), needs()]
  expect cut_for(equals, 80) == "1@0 0@40"
  expect cut_for(equals, 79.99) == "1@0"
  expect cut_for(equals, 39.99) == ""
}

test "a cut drops an easier stop before a more demanding one, even if it comes first" {
  for hard in [needs(wall_mm: 3, max_c: 1440), needs(min_c: 1400, max_c: 1440)] {
    expect cut_for([hard, needs()], 80) == "1@0 0@60"
    expect cut_for([hard, needs()], 79) == "0@60"
  }
}

test "a cut gives an easier stop the iron that's too little for a thinner one" {
  molds = [needs(kg: 30, wall_mm: 3), needs(kg: 50, wall_mm: 4), needs(kg: 10)]
  expect cut_for(molds, 80) == "0@0 1@30"
  expect cut_for(molds, 79) == "0@0 2@60"
  expect cut_for(molds, 29) == "2@60"
}

test "a cut serves a stop whose time has come first, and drops it only if it can't be filled" {
  molds = [needs(kg: 30, wall_mm: 3, max_c: 1440), needs()]
  expect cut_for(molds, 69, second: -1) == "0@60"
  for second in [0, 60, 1_000_000_000] {
    expect cut_for(molds, 69, second) == "1@0"
    expect cut_for(molds, 39, second) == "0@60"
  }
}

// ## Generated floors

test "a mold is left out only if those at least as demanding leave no room for it" (
  small: SmallLadle,
  molds: List<SmallMold>,
) {
  (outset, candidates) = (small.outset(), numbered(molds.map(it => it.needs())))
  run = plan(outset, candidates)
  for candidate in candidates {
    times_planned = run.count(stop => stop.mold_id == candidate.mold_id)
    rivals = run.filter(stop => not is_harder(candidate.needs, stop.needs))
    expect times_planned == 1
      or (times_planned == 0 and first_room(outset, rivals, candidate.needs) is none)
  }
}

test "no mold is poured later than it has to be, except for others that are at least as demanding" (
  small: SmallLadle,
  molds: List<SmallMold>,
) {
  expect_thin_first(small.outset(), plan(small.outset(), numbered(molds.map(it => it.needs()))))
}

test "a crew that pours its first mold on time is given the rest of the same run" (
  small: SmallLadle,
  molds: List<SmallMold>,
) {
  (outset, candidates) = (small.outset(), numbered(molds.map(it => it.needs())))
  run = plan(outset, candidates)
  first = run.first() else return
  after = Outset { ..outset, iron_kg: outset.iron_kg - first.needs.weight_kg, start: first.end() }
  expect plan(after, candidates.filter(it => it.mold_id != first.mold_id)) == run[1..]
}

test "easier molds change neither which harder ones are poured, nor when" (
  small: SmallLadle,
  molds: List<SmallMold>,
  bar: SmallMold,
) {
  (outset, candidates) = (small.outset(), numbered(molds.map(it => it.needs())))
  harder = candidates.filter(candidate => not is_harder(bar.needs(), candidate.needs))
  expect plan(outset, harder)
    == plan(outset, candidates).filter(stop => not is_harder(bar.needs(), stop.needs))
}

test "a cut keeps just the stops that those ahead of them leave iron for, whenever it's made" (
  small: SmallLadle,
  molds: [SmallMold; 10],
  lighter: SmallLadle,
) {
  run = plan(small.outset(), numbered(molds.map(it => it.needs())))
  iron_kg = lighter.outset().iron_kg
  for second in run.flat_map(stop => [stop.arrives_at - 1, stop.arrives_at]) {
    expect cut(run, iron_kg, second) == small_floors.slow_cut(run, iron_kg, second)
  }
}
