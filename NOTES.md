# Notes

README.md explains the words that are used here.

## Open questions about the spec

None.

## Rules that must always hold

1. **Grade.** A mold is only assigned to a ladle of its own grade.
2. **Heat.** A mold is only assigned if the iron is predicted to be within its range when the crew
   arrives, allowing for the walking and pouring that come before it.
3. **Weight.** No mold is planned for a ladle that can't fill it completely.
4. **A ladle's books.** Its kilograms, as last corrected, equal those poured, spilled and returned,
   plus what's still in it. That's never less than nothing, and a closed ladle has nothing in it.
   Its `claimed_kg` never changes.
5. **Who holds a mold.** A waiting mold is in one ladle's run, in one open order, or in neither. So
   two crews are never sent to the same mold, and nobody is sent to one that's poured or withdrawn.
   A crew can never book a mold that another ladle or any order holds, even its own order, unless
   that mold has been in its own ladle's run. Having been in an order doesn't count as that.
6. **Thin castings first.** When a run is planned, a thinner, more demanding casting never loses its
   iron or its turn to an easier one. Every waiting mold that no other ladle or open order holds is
   considered.
7. **Where a run starts.** Every new run sets out at the time of its report, from the crew's last
   known position: that of its claim, of a reading or a replan that gave one, or of its last pour
   that moved it. Booking a mold on a crew's behalf never moves it, unless that mold was in its run
   just before the report. Pours count in the order that they're listed, whatever their times.
8. **Castings.** Every casting names the ladle that it came from, and its record and marks never
   change. One with a `began_at` is `in_window` exactly when the iron was predicted within its range
   at that second.
9. **Corrections.** A correction never changes a casting, or what has been poured or spilled. It
   never gives a crew a new stop, or changes a stop's time. If it leaves too little iron for the run,
   the iron goes first to the stops whose `arrive_at` has come, earliest first, even if they're
   overdue. It then goes to the others from the most demanding down, and among equals to the
   earliest. Only a stop that can't be filled from what's left is dropped, so a lighter one may stay.
10. **What an order promises.** If nothing else on the floor changes, a ladle claimed with its
    order's figures, place and rates gets exactly that order's molds, at those seconds, with no spare
    iron.
11. **How an order ends.** An order keeps its grade, weight, temperature and times. It's never open
    while the server's time is at or past its `expires_at`. Once its end has been saved, it keeps
    that end and the molds that it had, even if the clock is set back. Until a lapse is saved, a
    clock that goes back can open the order again.
12. **An order is answered** however busy the floor stays.

## Other rules

### Planning
- Among equally demanding molds, the one that can be started soonest goes first, and then the oldest.
- A thick mold can be passed over for as long as thinner ones keep coming, even if it needs hotter
  iron.
- There's no longest wait for iron that's too hot. The thinnest mold that fits fills such a wait,
  even if a thicker one could only be poured then.
- An easier mold never goes first if that delays a thinner one, even one that has time to spare. So a
  ladle can fill one mold where the other order would have filled two.
- The iron only has to be in range on arrival. A molder should allow for a long pour in the mold's
  lowest temperature.
- Runs are planned in whole seconds, and a report counts as made at the start of its second.
- A ladle is opened even if no mold suits it, since its iron still has to be accounted for.
- A ladle keeps its molds until its crew or a supervisor reports on it, even if the crew goes silent
  or a later ladle would suit them better. Nobody else's new mold or claim changes its run. A mold
  that's withdrawn, or that another crew has filled, is just taken out, and the other stops keep
  their times.

### Reports and corrections
- A pour, a spill or a close can't be corrected. A wrong reading is mended by sending another.
- A pour is recorded even if it's early, late or short, since it has happened. The casting is marked.
- A pour of the wrong grade, or into a withdrawn mold, isn't a casting. Report that iron as a spill.
- A report of pours is refused whole, for its first bad pour. Each is tested for `unknown_mold`,
  `not_waiting`, `wrong_grade`, `not_in_run`, `in_another_run`, `bad_time` and `not_enough_iron`, in
  that order.
- A correction doesn't count as a report in these notes, and doesn't move the ladle's time. A mold
  that it drops is `ready` at once, and still counts as having been in that run. Correcting the
  weight back doesn't restore it.

### Orders
- An order's temperature is chosen from the floor as it stood at some moment of the request, and so
  is `nothing_to_pour`. Its molds go by the floor when it's saved, so one that's reported or freed in
  between is missed if it only suits another temperature. An order that loses one of its chosen molds
  in between chooses again. Two seconds into the request, it only does so if no ready mold suits the
  temperature that it has.
- An order doesn't count on the molds in its crew's own open ladle. Closing that ladle frees them,
  which changes the floor, so the next run may differ from the order.

### The clock
- If the server's clock is set back, a ladle's time stands still at its latest report, for its run,
  its corrections and its castings' marks, and a pour's `began_at` may be as late as that time. That
  lasts until the clock catches up or the crew sends a fresh reading. The iron cools from a claim or
  a reading that follows a step back of any size.
- An order that's open when the clock is set back waits for the clock to reach its `expires_at`.

### Accounts and records
- A supervisor's order is for the supervisor's own account.
- Disabling an account leaves its ladle and its order open, and they keep their molds.
- Only a head, who is a supervisor from the server's settings, can disable another supervisor. A head
  can disable an earlier head, but not a later one, and nobody can disable themselves.
- Nothing is ever deleted. A withdrawn mold and a disabled account stay on record, and neither can
  be brought back. Someone who forgets their password needs a new account.
