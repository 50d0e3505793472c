# Reviews

## 2027-01-09, at 10a5838

Unless it says otherwise, everything is FG260 and at (0, 0). A mold takes 20 kg and 10 seconds, and
has a 10 mm wall and a range of 1380 to 1460 °C. A claim is at 1450 °C, in second T. X and Y are crews.

### What was tried

All of it was on the built server:
- The edges of a correction, odd numbers, times, names and queries, strangers, and repeated keys.
- Six crews ordering, claiming, correcting, pouring and closing at once, for 25,000 requests and
  through seven kills. All 1,594 ladles, their castings and the leftovers matched books kept outside.
- 10,000 molds in 20 runs of 500 stops, a report of 500 pours, and eight orders at once.
- A linked data folder, a second server on the same folder, and a journal that's cut short.

No kilogram was lost, and nobody could do what isn't theirs. Setting the clock back wasn't tried.

### Bugs

**1. On a large floor, an order is never placed while a molder keeps reporting molds that suit it.**
- Input: 9,000 molds wait, each of 2 kg, 1 second and 1350 to 1450 °C. A molder reports another
  each second, the same but with a 4 mm wall. X sends `POST /taps` with a `capacity_kg` of 1000 and a
  range of 1400 to 1500 °C.
- Right answer: 201 in a second or two. README.md says that an order takes about a second at this
  size while other reports go on, and with the molder stopped this one took 1.1 seconds.
- What it did: after 30 seconds, 503 `unavailable`, and no order. It did the same with 3,000 molds
  and five new ones a second. With 9,000 molds of 5 to 20 kg, a 48-stop run and ten new ones a second,
  the order took 6.8 seconds and not 0.2. On a mixed floor of 1,000, orders were prompt.

**2. Each ordinary restart warns that the head's account doesn't work.** This one is small.
- Input: start it as README.md says, stop it, and start it again with the same settings.
- Right answer: no such warning, since the head can still log in and add supervisors.
- What it did: it logged "WARNING: no working admin has the admin's name. … To add an admin, give a
  new name". An operator who does that makes another head, and one who learns to ignore it will miss
  a true warning. It isn't just the library's way: a scratch copy with a fixed rank for the head
  logged no such line.

### For the owner to decide

These follow README.md and NOTES.md, but could hurt. The first four come with corrections.

1. **A correction can free a mold that's already been filled.** Mold A is ordinary but takes 2
   seconds, and B is 4 mm and 1380 to 1430 °C. X claims 45 kg, and gets A at T and B at T+120. X fills
   A, and means to report both together. At T+5 the office corrects the weight to 35. A was dropped,
   and Y's claim was sent to it. X's run still had B, with 15 kg "spare", though only 15 kg was really
   left for that 20 kg mold. X's report of A got 409 `not_in_run` until it added `off_run`. A crew
   can report its pours before its own reading, but it can't know when the office will correct.
   Should a correction treat a stop whose time has come as filled?
2. **A slip in a correction can cost a crew its whole run.** X has 50 kg and two stops. The office
   types 5, and at once 50. X's run stayed empty, Y's claim got both molds, and X's replan got none.
   Nothing tells a crew that's walking, so both crews would go to the same molds.
3. **A correction can keep a stop that's too cold, and drop one that's good.** A is 4 mm and 1450 to
   1460 °C, and B is ordinary. X claims 45 kg, and at T+2 that's corrected to 35. The run kept only A,
   marked `is_overdue`. B is free for other crews until X's next report.
4. **A mistyped spill keeps out the true weight.** X claims 50 kg, and books a spill of 40 that was
   really 4. The scale's 30 kg got 409 `not_enough_iron`, and the spill can't be corrected.

The foundry has already accepted the rules behind the rest:

5. **Without `began_at`, a casting can be `in_window` from a ladle that was never hot enough.** Two
   molds need 1400 °C and take 60 seconds. X claims at 1392 °C, gets no stops, and reports both with
   `off_run`. The one with no time was `in_window`. The one begun at T wasn't.
6. **A ladle that's left open holds its molds,** even once its crew's account is disabled. Y's claim
   got an empty run.
7. **There's no longest wait.** At 0.1 °C a minute, a mold of up to 1400 °C was held for 8 hours 20
   minutes.
8. **Only the start of a pour has to be in range.** A 600-second pour that needs 1440 °C was planned
   for iron at 1440 °C, which would end at 1340 °C.
9. **A thin mold with time to spare can shut out a thicker one.** With a 4 mm mold of 60 seconds that
   needs 1300 °C, and a 10 mm one that needs 1445 °C, the run had only the first. Both fit the other
   way round.

## 2027-01-09, at 42fe2b9

This one looked where the review above didn't, and has the same defaults. The code hasn't changed
since, so that review's bugs and questions still stand.

### What was tried

The clock was set back in the tests' simulation of the server. The rest was on the built one:
- Steps back of 50 seconds to a day, across claims, readings, pours and orders.
- Data from three earlier releases, stopped or killed. It all opened, and each of those releases then
  refused the corrected data and left it whole.
- Orders on 400 odd floors, against real claims at each temperature. Three copies of one keyed order
  at once, from twelve crews. A lapse while the server was down.
- A history of 102,000 ladles and 408,000 castings, which restarted in 1.4 seconds. One ladle that
  poured 10,000 molds. The slowest order, on a full floor of varied molds, took 2.9 seconds.
- A journal that can't grow, 3,900 keyed pours in 512 MB of memory, and the 10,001st mold.
- Misspelled and repeated fields, chunked bodies, Tamil names, new passwords and a replaced head.

No data was lost, and nothing panicked.

### Bugs

**1. For up to a minute after a small step back of the clock, even a fresh reading doesn't cool.**
This one is small: at the usual rate, the iron counts as at most 10 °C too hot.
- Input: a mold needs 1440 to 1460 °C. X claims at 09:01:00, and the clock is then set back 50
  seconds. X at once sends a reading of 1441 °C. 45 seconds later it replans, and reports the mold
  with `off_run` and no time.
- Right answer: an empty run, and `in_window` false, since the iron is down to 1433.5 °C. NOTES.md
  says that a ladle's time only stands still until "the crew sends a fresh reading". A step of 70
  seconds did give that answer.
- What it did: it dated the reading 09:01:00, 50 seconds ahead of the clock. The replan gave the mold
  at a `predicted_c` of 1441, and the casting was `in_window`. A ladle that was first claimed after
  the step didn't cool either.

### For the owner to decide

These follow README.md, NOTES.md and the tickets, but could hurt. The worst is first.

1. **An order leaves almost no margin,** since ties go to the coolest. For one 4 mm mold of 1420 to
   1460 °C, a furnace of 1400 to 1480 °C was told 1420. The stop's `pour_by` was its `arrive_at`, and
   it was overdue a second after the claim. On 100 random floors of 20 molds, an order's tightest stop
   had 12 seconds to spare at the median, and never over 29. Iron that was 3 °C under the order lost
   an ordered mold on 66 of them. Should an order allow some degrees or seconds?
2. **A supervisor who books an earlier pour moves the crew back to that mold.** X is at (100, 0),
   where its one stop is a 4 mm mold that needs 1440 °C. A supervisor books a mold at (0, 0) on X's
   ladle, as `in_another_run` advises. X's run lost the thin mold beside it, and had one at (0, 0) for
   that same second, which also needs 1440 °C. That's a 120-second walk, and the iron would be 1430 °C.
3. **A spill can't say where the crew is.** A mold at (10, 0) needs 1447 °C. X walks there, arrives on
   time at T+12, and reports a 1 kg spill. The run was empty, as if X had the walk still to make. A
   reading of 1448 °C left it empty, until it was sent with a `position`.
4. **A filled mold can be left with no ladle for good.** X fills three molds, and a molder withdraws
   the second before X reports. The whole report got 409 `not_waiting`, which doesn't say which mold,
   and a supervisor couldn't book that one either. Likewise, once a supervisor had closed a ladle, its
   unreported pour got 409 `ladle_closed`, and Y's claim was sent to that mold.
5. **A retry can send two crews to one mold.** X has 45 kg and two stops, and sends a reading with an
   `Idempotency-Key`. The office corrects the weight to 35, and Y's claim gets the dropped mold. X's
   retry got the first reply, with both stops, as a repeat always does.
6. **A large step back of the clock hides cold iron, or refuses true times.** With the clock set back
   an hour after the claim, a replan 30 minutes later still predicted 1450 °C and not 1150, and the
   casting was `in_window`. With it set back 5 minutes and a fresh reading, a `began_at` of the new
   `arrive_at` got 409 `bad_time`, and so did the second of the claim. Only a pour with no time passed.
7. **A mistyped pour is final.** A pour of 0.2 kg that was meant as 20 left a good casting `is_short`.
   Reporting the other 19.8 kg got 409 `not_waiting`, so that can only be booked as spilled or returned.
