# Reviews

## 2027-01-09, at 10a5838

Unless it says otherwise, everything is FG260 and at (0, 0). A mold takes 20 kg and 10 seconds, and
has a 10 mm wall and a range of 1380 to 1460 °C. A claim is at 1450 °C, in second T. X and Y are crews.

### What was tried

All of it was on the built server:
- The edges of a correction, odd numbers, times, names and queries, strangers, and repeated keys.
- Six crews ordering, claiming, correcting, pouring and closing at once, for 25,000 requests and
  through seven kills. All 1,594 ladles, their castings and the leftovers matched books kept outside.
- 10,000 molds in 20 runs of 500 stops, a report of 500 pours, and eight orders at once.
- A linked data folder, a second server on the same folder, and a journal that's cut short.

No kilogram was lost, and nobody could do what isn't theirs. Setting the clock back wasn't tried.

### Bugs

**1. On a large floor, an order is never placed while a molder keeps reporting molds that suit it.**
- Input: 9,000 molds wait, each of 2 kg, 1 second and 1350 to 1450 °C. A molder reports another
  each second, the same but with a 4 mm wall. X sends `POST /taps` with a `capacity_kg` of 1000 and a
  range of 1400 to 1500 °C.
- Right answer: 201 in a second or two. README.md says that an order takes about a second at this
  size while other reports go on, and with the molder stopped this one took 1.1 seconds.
- What it did: after 30 seconds, 503 `unavailable`, and no order. It did the same with 3,000 molds
  and five new ones a second. With 9,000 molds of 5 to 20 kg, a 48-stop run and ten new ones a second,
  the order took 6.8 seconds and not 0.2. On a mixed floor of 1,000, orders were prompt.

**2. Each ordinary restart warns that the head's account doesn't work.** This one is small.
- Input: start it as README.md says, stop it, and start it again with the same settings.
- Right answer: no such warning, since the head can still log in and add supervisors.
- What it did: it logged "WARNING: no working admin has the admin's name. … To add an admin, give a
  new name". An operator who does that makes another head, and one who learns to ignore it will miss
  a true warning. It isn't just the library's way: a scratch copy with a fixed rank for the head
  logged no such line.

### For the owner to decide

These follow README.md and NOTES.md, but could hurt. The first four come with corrections.

1. **A correction can free a mold that's already been filled.** Mold A is ordinary but takes 2
   seconds, and B is 4 mm and 1380 to 1430 °C. X claims 45 kg, and gets A at T and B at T+120. X fills
   A, and means to report both together. At T+5 the office corrects the weight to 35. A was dropped,
   and Y's claim was sent to it. X's run still had B, with 15 kg "spare", though only 15 kg was really
   left for that 20 kg mold. X's report of A got 409 `not_in_run` until it added `off_run`. A crew
   can report its pours before its own reading, but it can't know when the office will correct.
   Should a correction treat a stop whose time has come as filled?
2. **A slip in a correction can cost a crew its whole run.** X has 50 kg and two stops. The office
   types 5, and at once 50. X's run stayed empty, Y's claim got both molds, and X's replan got none.
   Nothing tells a crew that's walking, so both crews would go to the same molds.
3. **A correction can keep a stop that's too cold, and drop one that's good.** A is 4 mm and 1450 to
   1460 °C, and B is ordinary. X claims 45 kg, and at T+2 that's corrected to 35. The run kept only A,
   marked `is_overdue`. B is free for other crews until X's next report.
4. **A mistyped spill keeps out the true weight.** X claims 50 kg, and books a spill of 40 that was
   really 4. The scale's 30 kg got 409 `not_enough_iron`, and the spill can't be corrected.

The foundry has already accepted the rules behind the rest:

5. **Without `began_at`, a casting can be `in_window` from a ladle that was never hot enough.** Two
   molds need 1400 °C and take 60 seconds. X claims at 1392 °C, gets no stops, and reports both with
   `off_run`. The one with no time was `in_window`. The one begun at T wasn't.
6. **A ladle that's left open holds its molds,** even once its crew's account is disabled. Y's claim
   got an empty run.
7. **There's no longest wait.** At 0.1 °C a minute, a mold of up to 1400 °C was held for 8 hours 20
   minutes.
8. **Only the start of a pour has to be in range.** A 600-second pour that needs 1440 °C was planned
   for iron at 1440 °C, which would end at 1340 °C.
9. **A thin mold with time to spare can shut out a thicker one.** With a 4 mm mold of 60 seconds that
   needs 1300 °C, and a 10 mm one that needs 1445 °C, the run had only the first. Both fit the other
   way round.
