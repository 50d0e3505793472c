# Notes

## Open questions about the spec

None.

## Rules that must always hold

1. A mold is only assigned to a ladle of its own grade.
2. A mold is only assigned if the iron is predicted to be within its range when the crew arrives,
   allowing for the walking and pouring that come before it.
3. No mold is planned for a ladle that can't fill it completely.
4. Each ladle's kilograms, as last corrected, equal those poured, spilled and returned, plus what's
   still in it. That's never less than nothing, and a closed ladle has nothing in it.
5. Two crews are never sent to the same mold, and nobody is sent to one that's poured or withdrawn.
6. Every casting names the ladle that it came from, and that record never changes.
7. When a run is planned, a thinner, more demanding casting never loses its iron or its turn to an
   easier one. Every waiting mold that no other ladle or open order holds is considered. Nor does it
   lose its iron to an easier one when a correction cuts the run, unless that one's time has come.
8. A casting with a `began_at` is `in_window` exactly when the iron is predicted within its range at
   that second.
9. A crew can never book a mold that's reserved or in another ladle's run, and has never been in its
   own ladle's.
10. Every new run sets out from the crew's last known position.
11. A reserved mold is in exactly one open order, and in no ladle's run.
12. If nothing else on the floor changes, a ladle claimed with its order's figures, place and rates
    gets exactly that order's molds, at those seconds, with no spare iron.
13. An order keeps its grade, weight, temperature and times. It ends once, and then keeps the molds
    that it had. It's never open from its `expires_at` on.
14. A ladle's `claimed_kg` never changes.
15. A correction never changes a casting, or what has been poured or spilled.
16. A correction never gives a crew a new stop, or changes a stop's time.
17. In a correction, a stop whose time has come never loses its iron to a later one.
18. Booking a mold from outside a crew's run, on its behalf, never moves that crew.
19. An order is answered however busy the floor stays.

## Other rules

- The iron is predicted to cool in a straight line from the latest reading, at 10 °C a minute unless
  the crew gives its ladle's own rate.
- The thinnest wall goes first, and among equal walls the mold that needs the hottest iron. So a thick
  mold can be passed over for as long as thinner ones keep coming, even if it needs hotter iron.
- A crew waits for iron that's too hot to cool into a mold's range. There's no longest wait.
- The thinnest mold that fits fills such a wait, even if a thicker one could only be poured then.
- An easier mold never goes first if that delays a thinner one, even one that has time to spare. So a
  ladle can fill one mold where the other order would have filled two.
- A new mold, however thin, waits for a crew's next report, and doesn't change a run that's under way.
- The iron only has to be in range on arrival. A molder should allow for a long pour in the mold's
  lowest temperature.
- A crew that goes silent keeps its molds until it or a supervisor reports on the ladle.
- A pour, a spill or a close can't be corrected. A wrong reading is mended by sending another.
- No more than a ladle's weight, as last corrected, can be booked.
- If a correction leaves too little iron for the run, the iron goes first to the stops whose
  `arrive_at` has come, earliest first, even if they're overdue. It then goes to the others from the
  most demanding down, and among equals to the earliest. A stop that can't be filled from what's left
  is dropped, and a lighter one may then stay. Correcting the weight back doesn't restore it.
- A mold that a correction drops is `ready` at once, and still counts as having been in that run.
- A correction doesn't count as a report in the rules here. It frees no overdue stop that there's
  iron for, and doesn't move the ladle's time.
- Among equally demanding molds, the one that can be started soonest goes first, and then the oldest.
- A mold stays with the ladle that it's assigned to, even if a later ladle would suit it better.
- A new run starts from the time of the report, at the crew's last known position: that of its
  claim, its last pour that moved it, or a reading or a replan that gave one.
- If the server's clock is set back, a ladle's time stands still at its latest report, for its run,
  its corrections and its castings' marks, until the clock catches up or the crew sends a fresh
  reading. A pour's `began_at` may be as late as that time.
- The iron cools from a claim or a reading that follows a step back of any size.
- The times in a report of pours may come in any order. The next run starts from the time of the
  report, at the last mold in the list that moves the crew. That goes by the run as it was before the
  report, so a mold that had already been dropped counts as outside it.
- Nobody else's new mold or claim changes a crew's run. A mold that's withdrawn, or that another
  crew has filled, is just taken out, and the other stops keep their times.
- A ladle is opened even if no mold suits it, since its iron still has to be accounted for.
- A later reading doesn't change the mark of a casting that's already booked.
- A pour is recorded even if it's early, late or short, since it has happened. The casting is marked.
- A report of pours is refused whole, for its first bad pour. Each is tested for `unknown_mold`,
  `not_waiting`, `wrong_grade`, `not_in_run`, `in_another_run`, `bad_time` and `not_enough_iron`, in
  that order.
- A saved mold whose `min_c` is below 1100 is planned, poured and withdrawn like any other. Claims and
  readings may give any temperature from 0 to 2000 °C.
- A ladle that was saved with no record of its earlier runs counts from its saved run.
- A pour of the wrong grade, or into a withdrawn mold, isn't a casting. Report that iron as a spill.
- Runs are planned in whole seconds, and a report counts as made at the start of its second.
- An order's temperature is chosen from the floor as it stood at some moment of the request, and so
  is `nothing_to_pour`. Its molds go by the floor when it's saved. A mold that's reported or freed in
  between may be missed, if it only suits another temperature.
- An order that loses one of its chosen molds before it's saved chooses its temperature again. Two
  seconds into the request, it only does so if no ready mold suits the one that it has.
- An order doesn't count on the molds in its crew's own open ladle. Closing that ladle frees them,
  which changes the floor, so the next run may differ from the order.
- A mold that's reserved by a crew's own order is out of bounds for its open ladle too, unless that
  ladle has held it. Having been in an order doesn't count as having been in a ladle's run.
- An order that has lapsed stays so if the clock is set back. One that's still open waits for the
  clock to reach its `expires_at`.
- A claim at or after `expires_at` is an ordinary claim, and the order stays `lapsed`.
- A supervisor's order is for the supervisor's own account. Disabling an account leaves its order
  open until that's cancelled or lapses.
- Nothing is ever deleted. A withdrawn mold and a disabled account stay on record, and neither can
  be brought back. Someone who forgets their password needs a new account.
- Only a head, who is a supervisor from the server's settings, can disable another supervisor. A head
  can disable an earlier head, but not a later one, and nobody can disable themselves.
