# Pour While It's Hot

A foundry dispatcher that gives each ladle crew a sequence of molds to fill before the iron cools.
Molders report molds, a crew orders a tap and claims a run with its ladle, and the supervisor sees the
leftover metal and each casting's ladle. It's a JSON service over HTTP, which saves each change
before it replies.

Thin, demanding castings get the iron first. If the iron is still too hot for one, the crew is told
when to start, and meanwhile pours the most demanding molds that won't make it late. NOTES.md has
the rules.

## Running it

    stet build
    ADMIN_NAME=head ADMIN_PASSWORD='a long password' tmp/main

Those two settings make the head supervisor's account. To replace the head, start it with a new name
and password, and have the new head disable the old. If the name is a disabled head's, or someone
else's, it logs a warning and adds nobody. It listens on `HOST` and `PORT` (127.0.0.1:8080), and
saves its data in the folder `DATA` (data/). In another shell:

    api() { p=$1; shift; curl -s "127.0.0.1:8080$p" -H "Authorization: Bearer $TOKEN" "$@"; echo; }
    field() { grep -o "\"$1\":\"[^\"]*" | head -1 | cut -d'"' -f4; }
    TOKEN=$(curl -s 127.0.0.1:8080/login --json '{"name": "head", "password": "a long password"}' | field token)

    MOLD=$(api /molds --json '{"part": "impeller", "grade": "FG260", "weight_kg": 42.5, "wall_mm": 4,
      "min_c": 1400, "max_c": 1450, "pour_seconds": 20, "position": {"x_m": 30, "y_m": 5}}' | field id)
    api /taps --json '{"grade": "FG260", "capacity_kg": 100, "coolest_c": 1400, "hottest_c": 1480,
      "position": {"x_m": 0, "y_m": 0}}'
    LADLE=$(api /ladles --json '{"grade": "FG260", "weight_kg": 100, "temperature_c": 1455,
      "position": {"x_m": 0, "y_m": 0}}' | field id)
    api /ladles/$LADLE
    api /ladles/$LADLE/readings --json '{"temperature_c": 1440}'
    api /ladles/$LADLE/pours --json '{"pours": [{"mold_id": "'$MOLD'"}]}'
    api /ladles/$LADLE/weight --json '{"weight_kg": 103}'
    api /ladles/$LADLE/close --json '{"returned_kg": 59, "spilled_kg": 1.5}'
    api /castings
    api /leftovers

## Routes

A supervisor may use them all. A field with `?` can be left out.

| Route | Who | What it takes or does |
|-|-|-|
| `POST /molds` | molder | `part`, `grade`, `weight_kg` (with gates and risers), `wall_mm` (thinnest section), `min_c` (at least 1100), `max_c`, `pour_seconds`, `position` |
| `GET /molds`, `GET /molds/:id` | all staff | Oldest first. `?status=` is `ready`, `reserved`, `assigned`, `poured` or `withdrawn` |
| `DELETE /molds/:id` | all staff | Withdraws a mold that hasn't been poured |
| `POST /taps` | crew | Orders a tap: `grade`, `capacity_kg`, `position`, `coolest_c`, `hottest_c` (0 to 100 above it), `cooling_c_per_min?` (10), `walk_m_per_min?` (50), `hold_seconds?` (600, up to 3600). One open order for each account |
| `GET /taps`, `GET /taps/:id` | all staff | Newest first. `?status=` is `open`, `claimed`, `cancelled` or `lapsed` |
| `DELETE /taps/:id` | its crew | Cancels an open order. One that has ended gets 409 `tap_ended` |
| `POST /ladles` | crew | Claims a run: `grade`, `weight_kg`, `temperature_c`, `position`, `label?`, `cooling_c_per_min?` (10), `walk_m_per_min?` (50). One open ladle for each account |
| `GET /ladles/:id` | all staff | The ladle's kilograms and its run. `claimed_kg` is its `weight_kg` before any correction |
| `POST /ladles/:id/readings` | its crew | `temperature_c`, `position?`, `cooling_c_per_min?` |
| `POST /ladles/:id/pours` | its crew | `pours`, a list of `mold_id`, `kg?` (the mold's weight), `began_at?` and `off_run?` |
| `POST /ladles/:id/spills` | its crew | `kg` |
| `POST /ladles/:id/weight` | its crew | `weight_kg`, which is what the ladle really held when it was full |
| `POST /ladles/:id/replan` | its crew | `position?`, or no body. Plans again from now, as after a delay or a move, or to pick up new molds |
| `POST /ladles/:id/close` | its crew | `returned_kg` and `spilled_kg?`, which must add up to `remaining_kg` |
| `GET /ladles` | supervisor | Newest first. `?status=` is `open` or `closed` |
| `GET /castings` | supervisor | Each casting and its ladle, newest ladle first. `?ladle_id=` picks one ladle's |
| `GET /leftovers` | supervisor | Kilograms by grade, for ladles claimed `?from=` one time and before `&to=` another, as in `2027-03-01T09:00:00Z` |
| `POST /people`, `GET /people`, `DELETE /people/:id` | supervisor | Adds (`name`, `password`, and a `role` of `molder`, `crew` or `supervisor`), lists and disables accounts |
| `POST /login`, `POST /logout`, `PUT /password` | all staff | `name` and `password`; nothing; `old_password` and `new_password` |
| `GET /healthz` | anyone | Says whether the server is up |

- **Order a tap before you fill the ladle,** to learn its `temperature_c`, `weight_kg` and `molds`.
  A full ladle's run is planned at `coolest_c`, each 5 °C step above it, and `hottest_c`. Runs are
  compared from their most demanding mold down, a run that goes on beats one that ends, and ties go
  to the coolest. You get 409 `tap_open` if you have an open order, or else `nothing_to_pour` if every
  run is empty. Claiming without an order works too.
- An open order's molds are `reserved` and show its `tap_id`. No ladle or other order is given them.
  One that's withdrawn or poured just leaves the order, whose figures and times stay as they were.
- **Your next accepted claim ends your order,** which then shows its `ladle_id`. The run is planned
  from what you report, among the order's molds and the ready ones, with no preference. With no
  claim, the order lapses at `expires_at`. Molds that are freed join other runs at their next report.
- **Each reading, pour and spill replies with a new run,** which replaces the old one. So report all
  the molds that you've filled in one request, in the order that you poured them. If you filled one
  that isn't in the run, confirm it with `"off_run": true`. Report pours before a reading or a spill,
  which could otherwise free a mold that you've filled for another crew.
- **Correct the weight before the close,** as often as you need to. `remaining_kg` moves by the same
  amount, and everything later goes by the last figure, as do the leftovers. No new run is planned, so
  extra iron is spare until your next report. If there's now too little for the run, it loses the
  stops that can't be filled, and the rest keep their times. Stops whose `arrive_at` has come are
  served first, earliest first, and then thin castings. So a mold that's filled early, and not yet
  reported, can still be freed for another crew. A weight below what's been poured and spilled gets
  409 `not_enough_iron`.
- A mold that's reserved or in another ladle's run, and has never been in yours, gets 409
  `in_another_run` even with `off_run`, and the message says which. If you did fill it, ask a
  supervisor, who can report it on your ladle.
- Each pour moves the crew to its mold, except one that a supervisor books on someone else's ladle
  from outside its run. If no pour in a report moves the crew, the new run starts where it was last
  known to be. **A crew that's elsewhere must replan with its `position`.**
- **Pour each stop between its `arrive_at` and its `pour_by`.** After that it's marked `is_overdue`,
  and you should take a reading.
- **Give each pour's `began_at`,** written like `arrive_at`. Its casting shows that second, and is
  `in_window` exactly when the iron is predicted within the mold's range then, on the line through
  the latest reading. A time before the second of the claim or of the latest reading, whichever is
  earlier, or after that of the report, gets 409 `bad_time`. Without a time, `in_window` is false if
  the pour was reported while the iron was predicted too hot, or over a pour's length after it became
  too cold.
- A casting `is_short` if it got less than its mold's weight.
- Leftover metal is `returned_kg` for closed ladles, and `spare_kg` for what open ones have no mold for.
- Kilograms have up to two decimal places, and temperatures are whole °C. A grade is in capitals with
  no spaces. A position is `{"x_m", "y_m"}` in whole metres, and crews walk along those two axes.
- Lists come as `{"items", "next"}`, and take `?limit=` (100, up to 500) and `?cursor=` (the last
  `next`). A page of long orders may end before its limit. Errors come as `{"error", "message"}`.
- Send an `Idempotency-Key` header with each report, and a retry won't be booked twice.
- Up to 10,000 molds can wait at once, and a run shows up to 500 stops at a time. At that size,
  planning took about 0.2 seconds, and an order one to three, during most of which other reports
  go on. Orders that want the same molds take turns, and a busy floor only adds a few seconds. All
  history is kept in memory as well as on disk.

## How we know it's right

**Proved,** for every ladle that the program can hold:
- Each mold in its run has its grade, and the predicted temperature at the planned arrival is within
  the mold's range. The arrivals leave time for all the walking and pouring before them.
- Its `remaining_kg` is enough to fill every mold in its run completely.
- Its kilograms, as last corrected, equal those poured, spilled, returned and still in it, and none
  are still in it once it's closed.

**Proved,** for every claim, reading, pour, spill, replan and close that's accepted:
- The ladle's grade, kilograms, pace, reading and place are the ones that its crew reported, and
  what a report leaves out stays as it was. After pours, the crew is at the report's last mold that
  moves it, or else where it was.
- A new run starts at the time of the report. If the clock has been set back, it starts no earlier
  than the last run did, unless the report is a fresh reading.
- A new run has only waiting molds that no other ladle or open order holds.
- Such a mold is never left out for an easier one. It's left out only if the ladle couldn't pour it
  anyway, or if stops that are at least as demanding take its iron, its time or all 500 places.
- Each stop in a new run has the first time that it could have. At any earlier one, the iron would
  be too hot, the crew couldn't be there yet, or a stop that's at least as demanding would be in the
  way. So an easier mold only goes first in a time that a harder one in the run couldn't use.
- Until it's closed, the ladle remembers each waiting mold that has been in its run, and no mold
  that hasn't.
- Each pour makes a casting that names its ladle and has the reported weight, and the ladle's
  `poured_kg` grows by just that much. Any `began_at` is the reported second, and lies between the
  claim or the latest reading and the start of the new run. `in_window` is as it's described above,
  with a time or without.

**Proved,** for every correction:
- It's accepted exactly when the ladle is open and the weight covers what's been poured and spilled.
  That becomes the ladle's weight, and `remaining_kg` moves by the same amount.
- The run gains no stop, and no stop's time changes. A stop whose time has come is only dropped if
  the earlier ones that remain leave too little iron for it. Any other is only dropped for those
  whose time has come, and those that are at least as demanding.
- A dropped stop's mold becomes free for other crews, and the ladle remembers it. Nothing else
  changes in that ladle, or in any mold, casting, order or other ladle.

**Proved,** for every order that's accepted:
- Its molds were waiting, in no run and in no other open order. A full ladle at its temperature would
  reach each of them in range at its `after_seconds`, and thin castings come first as in any run.
- Its weight is their total, and fits the capacity. It expires `hold_seconds` after its own second.
- Its temperature is the one that was chosen beforehand, or else the search's pick as it's saved.
- Its account had no open order. It reserves its molds, and changes nothing else.
- Its account's next accepted claim ends it, if it's still open, and no other claim does. It can be
  cancelled exactly while it's open.

**Proved** of the search for a temperature: of those that are to be tried, it picks the one whose run
ranks highest, and the coolest in a tie. It's only tested that runs are ranked as described above,
that the search is given all the ready molds, and that the route passes on what it picked. It's proved
that an account with no open order is only refused one if the search found no run, either beforehand
or as the order was to be saved.

**Proved,** for every route, and also checked on every change:
- A casting's record, a mold's needs, and a ladle's crew, grade and `claimed_kg` never change. Nor
  does a closed ladle.
- A ladle's `poured_kg` and `spilled_kg` never go down.
- A crew can't book a mold that's reserved or in another ladle's run, unless it has been in its own
  ladle's run. A supervisor can.
- A pour that someone else books on a ladle leaves the crew where it was, or at a stop of its run.
- No new mold has a `min_c` below 1100.
- An order keeps its crew, grade, weight, temperature and `expires_at`. It can't lapse before that
  time, or end in another way from then on. Once its end has been saved, it never changes.

**Proved** of what's shown: a ladle's kilograms, and its stops' molds, places and arrivals, are the
stored ones. The iron is predicted to be in range from each `arrive_at` to its `pour_by`, and too
cold a second later. A casting is shown with its own part, grade, ladle, weight, times and marks.

**Where the proofs stop:**
- The prediction is a straight line, and nothing proves that real iron follows it.
- They go by what's been reported. Until a pour is reported, its mold counts as waiting and its iron
  as still in the ladle. So a correction can free a mold that was filled before its `arrive_at`,
  and keep a stop that the real iron won't fill. It can also keep an overdue stop that was never
  filled, and drop a thinner one that's in time.
- After the clock is set back, the iron counts as hotter than it is until the crew's next reading.
- Without a `began_at`, `in_window` doesn't show that the iron was ever in the mold's range.
- Thin castings come first when a run is planned. A mold that's reported or freed later, or iron
  that a withdrawal frees, isn't looked at until the crew's next report.
- A run isn't proved to be the best one. Another order of equally demanding molds might fit more in.
- An order's temperature is chosen just before it's saved. If the floor changes in between, another
  temperature may have become better.
- The proofs start once a request has been read, allowed and handed to src/dispatch/. They end
  before a reply is written as JSON, and take the store's word for what its tables and indexes do.

**Checked on every change,** which isn't saved if it breaks one of these:
- No mold is in two runs, or twice in one. A run has only waiting molds, with their true needs.
- No mold is in two open orders, twice in one, or in both an open order and a run. An open order has
  only waiting molds, and an order only loses those that no longer wait.
- What a ladle has poured is the weight of the castings that name it.
- A crew has one open ladle and one open order at most, and at most 10,000 molds wait.

**Only tested:**
- That a valid report of pours is accepted, and which error each refusal gives. Generated shifts
  compare those, and every run, with books that are kept from the reports alone.
- That a ladle claimed with its order's figures, place and rates, on an unchanged floor, gets just
  that order's molds and times, with no spare iron. Generated shifts check that, which orders are
  accepted, and each order's temperature against a slow, plain search.
- That an order is answered in a few seconds on a busy floor, and that orders take turns.
- That each report is dated by the clock, so that the iron cools after the clock has been set back.
- That a start warns just when the name in the settings isn't a working head's.
- That orders are shown correctly, and that a lapse is saved even if nothing else happens.
- That ties go to the mold that can be started soonest and then to the oldest, and that nobody
  else's report moves a crew's stops or changes which waiting molds its ladle remembers.
- That among equally demanding stops that are still to come, a correction gives the iron to the
  earliest.
- That requests are read and replies written correctly, that a mold is stored as it was reported,
  which rows go into each list and total, and the exact `predicted_c` and `planned_c`.
- That data from an earlier release still opens, and that a ladle in it counts from its saved run
  and shows its `claimed_kg`.
- Who may do what, and that reports and corrections survive crashes, retries and races.
