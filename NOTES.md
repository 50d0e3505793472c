# Notes

## Open questions about the spec

- **How fast does the iron cool?** The spec doesn't say. We draw a straight line from the latest
  reading, at 10 °C a minute unless the crew gives its ladle's own rate. The foundry should measure
  its ladles.
- **Which comes first, thin or demanding?** We take the thinnest wall first, and among equal walls
  the mold that needs the hottest iron. So a thick mold can be passed over for as long as thinner
  ones keep coming, even if it needs hotter iron than they do.
- **May a crew wait for iron that's too hot?** We say yes. Its arrival is planned for when the iron
  has cooled into the mold's range. There's no longest wait.
- **Which mold should fill such a wait?** The thinnest that fits, since thin castings go first. So a
  thicker mold that could only have been poured in that wait may be left for the next ladle. Keeping
  the wait for those would fill a few more molds where thick ones need hot iron too, but would give
  some thin ones the last and coldest of it.
- **May an easier mold go first if that would save it?** Not if it delays a thinner one, even one that
  has time to spare. So a ladle can fill one mold where the other order would have filled two.
- **Should a new thin mold change a run that's under way?** It waits for a crew's next report, and by
  then thicker ones may have had the iron. The alternative is to change a run without telling its crew.
- **Must the iron stay in range until the pour ends?** The spec says "on arrival", so only that is
  required. A molder should allow for a long pour in the mold's lowest temperature.
- **What happens to the molds of a crew that goes silent?** It keeps them, since it may have poured
  them, until it or a supervisor reports on the ladle.
- **Can a report be corrected?** Not a pour, a spill or a close, so a mistyped weight stays in the
  books. A wrong reading is mended by sending another.
- **What if a ladle held more than its crew claimed?** We refuse to book more than the claimed
  weight, and have no way to top a ladle up.

## Rules that must always hold

1. A mold is only assigned to a ladle of its own grade.
2. A mold is only assigned if the iron is predicted to be within its range when the crew arrives,
   allowing for the walking and pouring that come before it.
3. No mold is planned for a ladle that can't fill it completely.
4. Each ladle's kilograms equal those poured, spilled and returned, plus what's still in it. A
   closed ladle has nothing in it.
5. Two crews are never sent to the same mold, and nobody is sent to one that's poured or withdrawn.
6. Every casting names the ladle that it came from, and that record never changes.
7. When a run is planned, a thinner, more demanding casting never loses its iron or its turn to an
   easier one. Every waiting mold that no other ladle holds is considered.
8. A casting with a `began_at` is `in_window` exactly when the iron is predicted within its range at
   that second.
9. A crew can never book a mold that's in another ladle's run and has never been in its own ladle's.
10. Every new run sets out from the crew's last known position.

## Other rules

- Among equally demanding molds, the one that can be started soonest goes first, and then the oldest.
- A mold stays with the ladle that it's assigned to, even if a later ladle would suit it better.
- A new run starts from the time of the report, at the crew's last known position: that of its
  claim, its last pour, or a reading or a replan that gave one.
- If the server's clock is set back, a ladle's time stands still at its latest report, both for its
  run and for marking castings, until the clock catches up or the crew sends a fresh reading. A
  pour's `began_at` may be as late as that time.
- The times in a report of pours may come in any order. The next run starts from the time of the
  report, at the mold that's listed last.
- Nobody else's new mold or claim changes a crew's run. A mold that's withdrawn, or that another
  crew has filled, is just taken out, and the other stops keep their times.
- A ladle is opened even if no mold suits it, since its iron still has to be accounted for.
- A pour is recorded even if it's early, late or short, since it has happened. The casting is marked.
- A report of pours is refused whole, for its first bad pour. Each is tested for `unknown_mold`,
  `not_waiting`, `wrong_grade`, `not_in_run`, `in_another_run`, `bad_time` and `not_enough_iron`, in
  that order.
- A saved mold whose `min_c` is below 1100 is planned, poured and withdrawn like any other. Claims and
  readings may give any temperature from 0 to 2000 °C.
- A ladle that was saved with no record of its earlier runs counts from its saved run.
- A pour of the wrong grade, or into a withdrawn mold, isn't a casting. Report that iron as a spill.
- Runs are planned in whole seconds, and a report counts as made at the start of its second.
- Nothing is ever deleted. A withdrawn mold and a disabled account stay on record, and neither can
  be brought back. Someone who forgets their password needs a new account.
- Only a head, who is a supervisor from the server's settings, can disable another supervisor. A head
  can disable an earlier head, but not a later one, and nobody can disable themselves.
