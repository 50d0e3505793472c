// Why `plan` is fair to thin castings. Molds are tried hardest first, so every stop so far is a
// rival of the mold in hand. One that fits no gap is crowded out, and one that takes the first gap
// that it fits is prompt. Later stops can't undo either.
part of planner

// Whether some molds are equally demanding, and no stop so far is easier than they are.
spec fn are_next(molds: [Candidate], stops: [Stop]) -> Bool {
  every it in molds {
    (every stop in stops { not outranks(it.needs, stop.needs) })
      and (every other in molds { not outranks(it.needs, other.needs) })
  }
}

// Whether this draft is `was` with stops added for some of these molds.
spec fn Draft.builds_on(self, was: Draft, molds: [Candidate]) -> Bool {
  @outset == was.outset
    and @spare_kg <= was.spare_kg
    and @stops.size >= was.stops.size
    and (every stop in was.stops { @stops.has(stop) })
    and (every stop in @stops { was.stops.has(stop) or is_among(stop, molds) })
    and every needs: Needs {
      if is_crowded_out(@outset, was.stops, needs) { is_crowded_out(@outset, @stops, needs) }
    }
}

// Whether `left` is those of `equals` that are still to be tried.
spec fn Draft.has_left(self, left: [Candidate], equals: [Candidate]) -> Bool {
  are_next(equals, @stops) and (every it in left { equals.has(it) }) and every it in equals {
    left.has(it) or is_planned(it, @stops) or not @can_fill(it.needs)
  }
}

spec fn Draft.has_settled(self, molds: [Candidate]) -> Bool {
  every it in molds {
    is_planned(it, @stops) or is_crowded_out(@outset, @stops, it.needs)
  }
}

// Whether there's no time for a mold between two stops. `last` is none at the start of a run,
// and `next` is none at its end.
spec fn is_gap_short(outset: Outset, last: Stop?, next: Stop?, needs: Needs) -> Bool {
  opaque
  every at: Int {
    not is_reachable(outset, needs, at)
      or (last is some(stop) and not fits_after(stop, needs, at, outset.pace))
      or (next is some(stop) and not fits_before(stop, needs, at, outset.pace))
  }
}

// Whether a mold can't be started before `first`, by a crew that comes from `last`.
spec fn is_first_after(outset: Outset, last: Stop?, needs: Needs, first: Int) -> Bool {
  every at: Int {
    at >= first
      or not is_reachable(outset, needs, at)
      or (last is some(stop) and not fits_after(stop, needs, at, outset.pace))
  }
}

// Whether a mold can't go in after the first `slot` stops.
spec fn Draft.shuts_out(self, slot: Int, needs: Needs) -> Bool {
  @stops.size >= max_stops
    or needs.weight_kg > @spare_kg
    or is_gap_short(@outset, @stops.get(slot - 1), @stops.get(slot), needs)
}

// Whether none of these molds can go into any of the run's first `slots` gaps.
spec fn Draft.has_tried(self, slots: Int, molds: [Candidate]) -> Bool {
  every it in molds {
    every slot in 0..slots { @shuts_out(slot, it.needs) }
  }
}

proof fn shut_out_everywhere(draft: Draft, needs: Needs) {
  require every stop in draft.stops { not outranks(needs, stop.needs) }
  require every slot in 0..=draft.stops.size { draft.shuts_out(slot, needs) }
  claim is_crowded_out(draft.outset, draft.stops, needs)

  if draft.stops.size < max_stops and needs.weight_kg <= draft.spare_kg {
    prove every at: Int {
      not is_reachable(draft.outset, needs, at)
        or any it in draft.stops { clashes(it, needs, at, draft.outset.pace) }
    } by {
      finds_clash(draft.outset, draft.stops, needs, at, draft.stops.size)
    }
  }
}

// A time that's in none of the first `slot` gaps is after those stops, or clashes with one of them.
proof fn finds_clash(outset: Outset, stops: [Stop], needs: Needs, at: Int, slot: Int) {
  require 0 <= slot <= stops.size
  require every k in 0..slot { is_gap_short(outset, stops.get(k - 1), stops.get(k), needs) }
  decreases slot
  claim slot == 0
    or not is_reachable(outset, needs, at)
    or fits_after(stops[slot - 1], needs, at, outset.pace)
    or any k in 0..slot { clashes(stops[k], needs, at, outset.pace) }

  if slot > 0 { finds_clash(outset, stops, needs, at, slot - 1) }
}

proof fn stops_are_in_order(outset: Outset, stops: [Stop], last: Int) {
  require is_walkable(outset.start, outset.pace, stops) and last < stops.size
  decreases last
  claim every k in 0..=last { stops[k].arrives_at <= stops[last].arrives_at }

  if last > 0 { stops_are_in_order(outset, stops, last - 1) }
}

// A stop that takes the start of the first gap that it fits couldn't have had an earlier time.
proof fn starts_promptly(outset: Outset, stops: [Stop], slot: Int, new: Stop) {
  require 0 <= slot <= stops.size and is_walkable(outset.start, outset.pace, stops)
  require every it in stops { not outranks(new.needs, it.needs) }
  require every k in 0..slot {
    is_gap_short(outset, stops.get(k - 1), stops.get(k), new.needs)
  }

  require is_first_after(outset, stops.get(slot - 1), new.needs, new.arrives_at)
  require slot == 0 or stops[slot - 1].arrives_at < new.arrives_at
  claim is_prompt(outset, stops[..slot] + [new] + stops[slot..], new)

  stops_are_in_order(outset, stops, slot - 1)
  prove every at: Int {
    at >= new.arrives_at
      or not is_reachable(outset, new.needs, at)
      or any k in 0..slot { clashes(stops[k], new.needs, at, outset.pace) }
  } by {
    finds_clash(outset, stops, new.needs, at, slot)
  }
}

// No mold fits in ahead of the one that can be started soonest.
proof fn leaves_no_gap(outset: Outset, last: Stop?, new: Stop, next: Stop?, needs: Needs) {
  require if next is some(stop) { can_follow(new, stop, outset.pace) }
  claim if is_gap_short(outset, last, next, needs)
      or is_first_after(outset, last, needs, new.arrives_at) {
    is_gap_short(outset, last, new, needs)
  }
}

proof fn stays_prompt(outset: Outset, stops: [Stop], slot: Int, new: Stop, stop: Stop) {
  require 0 <= slot <= stops.size
  claim if is_prompt(outset, stops, stop) {
    is_prompt(outset, stops[..slot] + [new] + stops[slot..], stop)
  }
}

// ## The order of the groups

spec fn is_no_harder(later: [Candidate], earlier: [Candidate]) -> Bool {
  every a in later {
    every b in earlier { not outranks(a.needs, b.needs) }
  }
}

// Each of the groups is of one demand, and is no harder than those before it.
spec fn are_in_order(groups: [List<Candidate>]) -> Bool {
  every j in 0..groups.size {
    every i in 0..j + 1 { is_no_harder(groups[j], groups[i]) }
  }
}

proof fn groups_are_in_order(sorted: [Candidate]) {
  require every j in 0..sorted.size {
    every i in 0..j { not outranks(sorted[j].needs, sorted[i].needs) }
  }

  decreases sorted.size

  spec groups = sorted.chunks_by(candidate => demand(candidate.needs))
  claim are_in_order(groups)
  claim every group in groups {
    every it in group { sorted.has(it) }
  }

  if sorted.size > 0 {
    spec rest = sorted[groups[0].size..]
    groups_are_in_order(rest)
    prove groups[1..] == rest.chunks_by(candidate => demand(candidate.needs))
    prove is_no_harder(rest, groups[0])
    prove every j in 1..groups.size { is_no_harder(groups[j], groups[0]) }
  }
}

// ## Cutting a run

// Whether the stops that are filled already account for each one that's been dropped.
spec fn has_cut_fairly(
  run: [Stop],
  iron_kg: Amount,
  second: Int,
  kept: [Stop],
  filled: [Stop],
) -> Bool {
  (every it in kept { run.has(it) })
    and (every it in run {
      kept.has(it) or rivals_units(filled, it, second) + it.needs.weight_kg.units > iron_kg.units
    })
    and (kept == run or run.sum(it => it.needs.weight_kg.units) > iron_kg.units)
}
