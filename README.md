# Pour While It's Hot

Molten iron starts to cool the moment that it enters a ladle. This program tells each pouring crew
in a foundry which molds to fill, and when, so that every mold gets enough iron of the right grade
while that's at the right temperature. It also shows the supervisor how much metal is left over, and
which ladle each casting came from. It's a JSON service over HTTP, which saves each change before it
replies.

## How it works

1. A molder reports each **mold** that's ready, with the grade, weight and range of temperature that
   it needs.
2. A **tap** is one filling of a ladle from the furnace. A crew can first place an **order** for
   one. The reply says how much iron to draw and how hot, and reserves the molds that it's meant for.
3. The crew fills its ladle, and sends a **claim**, which gives the iron's real grade, weight and
   temperature. The reply has a **run**, which is a list of molds to fill. Each **stop** in the run
   is one mold, with the time at which to start pouring it.
4. As it works, the crew sends **reports**: of the molds that it has poured, of a spill, of a fresh
   temperature **reading**, or just to ask for a **replan**. Each gets a new run. A mold that has
   been poured becomes a **casting**.
5. If the ladle's weight turns out to be wrong, the crew or a supervisor sends a **correction**.
6. The crew **closes** the ladle, by saying what became of the iron that was left.

The most **demanding** molds get the iron first. Those are the ones with the thinnest walls, and
among equal walls the ones that need the hottest iron. If the iron is still too hot for one, the crew
is told when to start, and meanwhile pours the most demanding molds that won't make it late. The iron
is predicted to cool in a straight line from the claim or the latest reading. NOTES.md has the finer
rules.

## Running it

    stet build
    ADMIN_NAME=head ADMIN_PASSWORD='a long password' tmp/main

The server listens on `HOST` and `PORT` (127.0.0.1:8080), and saves its data in the folder `DATA`
(data/). The two settings above make the account of the head supervisor, who can then add everyone
else. To replace the head, start the server with a new name and password, and have the new head
disable the old. If the name is a disabled head's, or someone else's, the server logs a warning and
adds nobody.

### An example

This takes one ladle from its order to its close, on a server with no data yet. The head does every
job, and nobody waits for the crew to walk. Paste the steps into another shell. The iron cools in
real time, so go from step 3 to step 4 within a minute, and finish within five.

First log in, and define three helpers.

    api() { p=$1; shift; curl -s "127.0.0.1:8080$p" -H "Authorization: Bearer $TOKEN" "$@"; echo; }
    field() { grep -o "\"$1\":\"[^\"]*" | head -1 | cut -d'"' -f4; }
    now() { date -u +%Y-%m-%dT%H:%M:%SZ; }
    TOKEN=$(curl -s 127.0.0.1:8080/login --json '{"name": "head", "password": "a long password"}' | field token)

**1. Report two molds,** a thick housing nearby and a thin impeller further off. This keeps their ids.

    HOUSING=$(api /molds --json '{"part": "housing", "grade": "FG260", "weight_kg": 30, "wall_mm": 12,
      "min_c": 1320, "max_c": 1450, "pour_seconds": 15, "position": {"x_m": 10, "y_m": 0}}' | field id)
    IMPELLER=$(api /molds --json '{"part": "impeller", "grade": "FG260", "weight_kg": 42.5, "wall_mm": 4,
      "min_c": 1400, "max_c": 1450, "pour_seconds": 20, "position": {"x_m": 30, "y_m": 5}}' | field id)

**2. Order a tap** for a ladle that holds up to 100 kg.

    api /taps --json '{"grade": "FG260", "capacity_kg": 100, "coolest_c": 1400, "hottest_c": 1480,
      "position": {"x_m": 0, "y_m": 0}}'

The reply has a `weight_kg` of 72.50, which is just what the two molds take, and a `temperature_c` of
1410. The iron loses 7 °C on the 42-second walk to the impeller, so 1405 would be too cold for it.

**3. Claim the ladle** with the order's figures, and look at it.

    LADLE=$(api /ladles --json '{"grade": "FG260", "weight_kg": 72.5, "temperature_c": 1410,
      "position": {"x_m": 0, "y_m": 0}}' | field id)
    api /ladles/$LADLE

Its `run` has the impeller first, since that's thinner, with a `predicted_c` of 1403.0. The housing
comes second. Each stop should be started between its `arrive_at` and its `pour_by`. `spare_kg` is 0.00.

**4. Report the first pour.**

    api /ladles/$LADLE/pours --json '{"pours": [{"mold_id": "'$IMPELLER'", "began_at": "'$(now)'"}]}'

`remaining_kg` is now 30.00, and the new `run` has just the housing.

**5. Send a fresh reading, and then report the second pour.**

    api /ladles/$LADLE/readings --json '{"temperature_c": 1390}'
    api /ladles/$LADLE/pours --json '{"pours": [{"mold_id": "'$HOUSING'", "began_at": "'$(now)'"}]}'

The first reply predicts 1385.0 at the housing. In the second, the `run` is empty and `remaining_kg`
is 0.00.

**6. Correct the weight, and close the ladle.** The crew finds 1.5 kg still in it, so it really held 74.

    api /ladles/$LADLE/weight --json '{"weight_kg": 74}'
    api /ladles/$LADLE/close --json '{"returned_kg": 1.5}'

The correction brings `remaining_kg` to 1.50, and the close books that as `returned_kg`.

**7. See what the supervisor sees.**

    api /castings
    api /leftovers

Both castings name the ladle in their `ladle_id`, and both are `in_window`, which means that the iron
was predicted to be in range as they were begun. Of 74.00 kg of FG260, 72.50 were poured and 1.50
returned.

## Routes

A supervisor may use every route. A field with `?` can be left out, and its default is in brackets.

| Route | Who | What it takes or does |
|-|-|-|
| `POST /molds` | molder | `part`, `grade`, `weight_kg` (with gates and risers), `wall_mm` (thinnest section), `min_c` (at least 1100), `max_c`, `pour_seconds`, `position` |
| `GET /molds`, `GET /molds/:id` | all staff | Oldest first. `?status=` is `ready`, `reserved`, `assigned`, `poured` or `withdrawn` |
| `DELETE /molds/:id` | all staff | Withdraws a mold that hasn't been poured |
| `POST /taps` | crew | Orders a tap: `grade`, `capacity_kg`, `position`, `coolest_c`, `hottest_c` (0 to 100 above it), `cooling_c_per_min?` (10), `walk_m_per_min?` (50), `hold_seconds?` (600, up to 3600). One open order for each account |
| `GET /taps`, `GET /taps/:id` | all staff | Newest first. `?status=` is `open`, `claimed`, `cancelled` or `lapsed` |
| `DELETE /taps/:id` | its crew | Cancels an open order. One that has ended gets 409 `tap_ended` |
| `POST /ladles` | crew | Claims a run: `grade`, `weight_kg`, `temperature_c`, `position`, `label?`, `cooling_c_per_min?` (10), `walk_m_per_min?` (50). One open ladle for each account |
| `GET /ladles/:id` | all staff | The ladle's kilograms and its run. `claimed_kg` is its `weight_kg` before any correction |
| `POST /ladles/:id/readings` | its crew | `temperature_c`, `position?`, `cooling_c_per_min?` |
| `POST /ladles/:id/pours` | its crew | `pours`, a list of `mold_id`, `kg?` (the mold's weight), `began_at?` and `off_run?` |
| `POST /ladles/:id/spills` | its crew | `kg` |
| `POST /ladles/:id/weight` | its crew | `weight_kg`, which is what the ladle really held when it was full |
| `POST /ladles/:id/replan` | its crew | `position?`, or no body. Plans again from now, as after a delay or a move, or to pick up new molds |
| `POST /ladles/:id/close` | its crew | `returned_kg` and `spilled_kg?`, which must add up to `remaining_kg` |
| `GET /ladles` | supervisor | Newest first. `?status=` is `open` or `closed` |
| `GET /castings` | supervisor | Each casting and its ladle, newest ladle first. `?ladle_id=` picks one ladle's |
| `GET /leftovers` | supervisor | Kilograms by grade, for ladles claimed `?from=` one time and before `&to=` another, as in `2027-03-01T09:00:00Z` |
| `POST /people`, `GET /people`, `DELETE /people/:id` | supervisor | Adds (`name`, `password`, and a `role` of `molder`, `crew` or `supervisor`), lists and disables accounts |
| `POST /login`, `POST /logout`, `PUT /password` | all staff | `name` and `password`; nothing; `old_password` and `new_password` |
| `GET /healthz` | anyone | Says whether the server is up |

### Ordering a tap

Order a tap before you fill the ladle, to learn its `temperature_c`, `weight_kg` and `molds`. You can
also claim a ladle without an order.

The server plans a full ladle's run at `coolest_c`, at each 5 °C step above it, and at `hottest_c`.
It compares those runs from their most demanding mold down. A run that goes on beats one that ends,
and ties go to the coolest. You get 409 `tap_open` if you already have an open order, or else
`nothing_to_pour` if every run is empty.

An open order's molds are `reserved` and show its `tap_id`, and no ladle or other order is given them.
One that's withdrawn or poured just leaves the order, whose figures and times stay as they were.

Your next accepted claim ends your order, which then shows its `ladle_id`. The run is planned from
what you claim, among the order's molds and the ready ones, with no preference. If there's no claim
before `expires_at`, the order lapses. Molds that are freed can join other runs at their next report.

### Following a run

Pour each stop between its `arrive_at` and its `pour_by`. After that it's marked `is_overdue`, and
you should take a reading.

Each reading, pour, spill and replan replies with a new run, which replaces the old one. So report
all the molds that you've filled in one request, in the order that you poured them. Report them
before a reading or a spill, which could otherwise free a mold that you've filled for another crew.

The new run starts from where the crew was last known to be. Each pour moves the crew to its mold,
except one that a supervisor books on someone else's ladle from outside its run. A crew that's
elsewhere must replan with its `position`.

### Reporting pours

If you filled a mold that isn't in your run, confirm it with `"off_run": true`. A mold that's
reserved or in another ladle's run, and has never been in yours, still gets 409 `in_another_run`, and
the message says which it is. If you did fill it, ask a supervisor, who can report it on your ladle.

Give each pour's `began_at`, written like `arrive_at`. Its casting shows that second, and is
`in_window` exactly when the iron is predicted within the mold's range then, on the line through the
latest reading. The time can't be before the second of the claim or of the latest reading, whichever
is earlier, or after that of the report. One that is gets 409 `bad_time`.

If a pour has no time, `in_window` is false if it was reported while the iron was predicted too hot,
or more than a pour's length after the iron became too cold. A casting `is_short` if it got less than
its mold's weight.

### Correcting a ladle's weight

Correct the weight before the close, as often as you need to. `remaining_kg` moves by the same
amount, and everything later goes by the last figure, as do the leftovers. A weight below what's been
poured and spilled gets 409 `not_enough_iron`.

A correction plans no new run, so extra iron is spare until your next report. If there's now too
little for the run, it loses the stops that can't be filled, and the rest keep their times. Stops
whose `arrive_at` has come are served first, earliest first, and then the most demanding.

### Leftover metal

For closed ladles, the leftover metal is `returned_kg`. For open ones it's `spare_kg`, which is the
iron that their runs have no mold for.

### Requests and replies

- Kilograms have up to two decimal places. Temperatures are whole °C, from 0 to 2000.
- A grade is written in capitals, with no spaces.
- A position is `{"x_m", "y_m"}` in whole metres, and crews walk along those two axes.
- A list comes as `{"items", "next"}`. It takes `?limit=` (100, up to 500), and `?cursor=` with the
  last page's `next`.
- An error comes as `{"error", "message"}`.
- If you send an `Idempotency-Key` header with each report, a retry won't be booked twice.

## Limits

- Up to 10,000 molds can wait at once, and a run shows up to 500 stops at a time. At that size,
  planning a run took about 0.2 seconds. An order took one to three, during most of which other
  reports go on. Orders that want the same molds take turns, and a busy floor only adds a few seconds.
- All history is kept in memory as well as on disk.
- An order leaves no margin for a tap that's light or cold. Its weight is exactly that of its molds,
  and its temperature is the coolest that gives the best run. So a ladle that's a little under either
  figure may not be given all the molds.
- A page of long orders or long ladles may end before its `limit`. Go on until `next` is null.
- A repeated `Idempotency-Key` gets the first reply, whose run may be out of date. After a retry,
  `GET /ladles/:id` shows the run as it is.
- An order that lapses because the clock jumps forward can open again, if the clock goes back before
  the lapse is saved. Saving it takes up to two seconds.
- The program only knows what's been reported. Until a pour is reported, its mold counts as waiting
  and its iron as still in the ladle. So a correction can free for another crew a mold that was filled
  before its `arrive_at`, and keep a stop that the real iron won't fill. It can also keep an overdue
  stop that was never filled, and drop a thinner one that's in time.
- After the clock is set back, the iron counts as hotter than it is until the crew's next reading.
- Without a `began_at`, `in_window` doesn't show that the iron was ever in the mold's range.
- Thin castings come first when a run is planned. A mold that's reported or freed later, or iron
  that a withdrawal frees, isn't looked at until the crew's next report.
- An order's temperature is chosen just before it's saved. If the floor changes in between, another
  temperature may have become better.

## What's proved, and what's only tested

What's proved holds for every input, and `stet prove` checks the proofs. What's tested holds for the
cases that were tried, which `stet test --scripts` runs.

### Proved of every ladle

- Each mold in its run has its grade, and the predicted temperature at the planned arrival is within
  the mold's range. The arrivals leave time for all the walking and pouring before them.
- Its `remaining_kg` is enough to fill every mold in its run completely.
- Its kilograms, as last corrected, equal those poured, spilled, returned and still in it, and none
  are still in it once it's closed.

### Proved of every claim, report and close that's accepted

- The ladle's grade, kilograms, pace, reading and place are the ones that its crew reported, and
  what a report leaves out stays as it was. After pours, the crew is at the report's last mold that
  moves it, or else where it was.
- A new run starts at the time of the report. If the clock has been set back, it starts no earlier
  than the last run did, unless the report is a fresh reading.
- A new run has only waiting molds that no other ladle or open order holds.
- Such a mold is never left out for an easier one. It's left out only if the ladle couldn't pour it
  anyway, or if stops that are at least as demanding take its iron, its time or all 500 places.
- Each stop in a new run has the first time that it could have. At any earlier one, the iron would
  be too hot, the crew couldn't be there yet, or a stop that's at least as demanding would be in the
  way. So an easier mold only goes first in a time that a harder one in the run couldn't use.
- Until it's closed, the ladle remembers each waiting mold that has been in its run, and no mold
  that hasn't.
- Each pour makes a casting that names its ladle and has the reported weight, and the ladle's
  `poured_kg` grows by just that much. Any `began_at` is the reported second, and lies between the
  claim or the latest reading and the start of the new run. `in_window` is as it's described above,
  with a time or without.

### Proved of every correction

- It's accepted exactly when the ladle is open and the weight covers what's been poured and spilled.
  That becomes the ladle's weight, and `remaining_kg` moves by the same amount.
- The run gains no stop, and no stop's time changes. A stop whose time has come is only dropped if
  the earlier ones that remain leave too little iron for it. Any other is only dropped for those
  whose time has come, and those that are at least as demanding.
- A dropped stop's mold becomes free for other crews, and the ladle remembers it. Nothing else
  changes in that ladle, or in any mold, casting, order or other ladle.

### Proved of every order that's accepted

- Its molds were waiting, in no run and in no other open order. A full ladle at its temperature would
  reach each of them in range at its `after_seconds`, and thin castings come first as in any run.
- Its weight is their total, and fits the capacity. It expires `hold_seconds` after its own second.
- Its temperature is the one that was chosen beforehand, or else the search's pick as it's saved.
- Its account had no open order. It reserves its molds, and changes nothing else.
- Its account's next accepted claim ends it, if it's still open, and no other claim does. It can be
  cancelled exactly while it's open.

### Proved of the search for a temperature

- Of the temperatures that are to be tried, it picks the one whose run ranks highest, and the coolest
  in a tie.
- An account with no open order is only refused one if the search found no run, either beforehand or
  as the order was to be saved.

It's only tested that runs are ranked as described above, that the search is given all the ready
molds, and that its pick is passed on to be saved.

### Proved of every route, and also checked on every change

- A casting's record, a mold's needs, and a ladle's crew, grade and `claimed_kg` never change. Nor
  does a closed ladle.
- A ladle's `poured_kg` and `spilled_kg` never go down.
- A crew can't book a mold that's reserved or in another ladle's run, unless it has been in its own
  ladle's run. A supervisor can.
- A pour that someone else books on a ladle leaves the crew where it was, or at a stop of its run.
- No new mold has a `min_c` below 1100.
- An order keeps its crew, grade, weight, temperature and `expires_at`. It can't lapse before that
  time, or end in another way from then on. Once its end has been saved, it never changes.

### Proved of what's shown

- A ladle's kilograms, and its stops' molds, places and arrivals, are the stored ones.
- The iron is predicted to be in range from each `arrive_at` to its `pour_by`, and too cold a second
  later.
- A casting is shown with its own part, grade, ladle, weight, times and marks.

### Not proved, but checked on every change

A change isn't saved if it breaks one of these.

- No mold is in two runs, or twice in one. A run has only waiting molds, with their true needs.
- No mold is in two open orders, twice in one, or in both an open order and a run. An open order has
  only waiting molds, and an order only loses those that no longer wait.
- What a ladle has poured is the weight of the castings that name it.
- A crew has one open ladle and one open order at most, and at most 10,000 molds wait.

### Only tested

- A valid report of pours is accepted, and each refusal gives the right error. Generated shifts
  compare those, and every run, with books that are kept from the reports alone.
- A ladle that's claimed with its order's figures, place and rates, on an unchanged floor, gets just
  that order's molds and times, with no spare iron. Generated shifts check that, which orders are
  accepted, and each order's temperature against a slow, plain search.
- An order is answered in a few seconds on a busy floor, and orders take turns.
- Orders are shown correctly, and a lapse is saved even if nothing else happens.
- Each report is dated by the clock, so the iron cools after the clock has been set back.
- Ties go to the mold that can be started soonest, and then to the oldest.
- Nobody else's report moves a crew's stops, or changes which waiting molds its ladle remembers.
- Among equally demanding stops that are still to come, a correction gives the iron to the earliest.
- Requests are read and replies are written correctly, and a mold is stored as it was reported. Each
  list and total has the right rows, and `predicted_c` and `planned_c` have the right values.
- Data from an earlier release still opens. A ladle in it counts from its saved run, and shows its
  `claimed_kg`.
- People can only do what their role allows, and a start warns just when the name in the settings
  isn't a working head's.
- Reports and corrections survive crashes, retries and races.

### Where the proofs stop

- The prediction is a straight line, and nothing proves that real iron follows it.
- A run isn't proved to be the best one. Another order of equally demanding molds might fit more in.
- The proofs start once a request has been read and allowed, and its change to the stored data has
  begun. They end before a reply is written as JSON, and take the store's word for what its tables
  and indexes do.
- They don't lift any of the limits above.

## Where things are

| Path | What's there |
|-|-|
| src/main.stet, src/accounts.stet, src/*_routes.stet | The start of the server, and its routes |
| src/dispatch/ | What orders, claims, reports and withdrawals do to the stored data |
| src/state.stet | The stored tables, and the rules that every change has to keep |
| src/mold.stet, src/ladle.stet, src/order.stet | The rows of those tables |
| src/planner.stet, src/furnace.stet | Planning a run, and choosing an order's temperature |
| src/scenes/ | Tests of the whole server in a simulation, with a file for each subject |
| src/dispatch/shifts.tests, src/small_floors.tests | Generated shifts, and the slow models that judge them |
| test/ | Scripts that run the built server on the largest floor, a busy floor and old data |
