# Pour While It's Hot

A foundry dispatcher that gives each ladle crew a sequence of molds to fill before the iron cools.
Molders report molds, a crew claims a run with its ladle, and the supervisor sees the leftover metal
and each casting's ladle. It's a JSON service over HTTP, which saves each change before it replies.

Thin, demanding castings get the iron first. If the iron is still too hot for one, the crew is told
when to start, and meanwhile pours any easier mold that won't make it late. NOTES.md has the rules,
and the questions that the foundry should answer, such as how fast its ladles really cool.

## Running it

    stet build
    ADMIN_NAME=head ADMIN_PASSWORD='a long password' tmp/main

Those two settings make the first supervisor's account. It listens on `HOST` and `PORT`
(127.0.0.1:8080), and saves its data in the folder `DATA` (data/). In another shell:

    api() { p=$1; shift; curl -s "127.0.0.1:8080$p" -H "Authorization: Bearer $TOKEN" "$@"; echo; }
    field() { grep -o "\"$1\":\"[^\"]*" | head -1 | cut -d'"' -f4; }
    TOKEN=$(curl -s 127.0.0.1:8080/login --json '{"name": "head", "password": "a long password"}' | field token)

    MOLD=$(api /molds --json '{"part": "impeller", "grade": "FG260", "weight_kg": 42.5, "wall_mm": 4,
      "min_c": 1400, "max_c": 1450, "pour_seconds": 20, "position": {"x_m": 30, "y_m": 5}}' | field id)
    LADLE=$(api /ladles --json '{"grade": "FG260", "weight_kg": 100, "temperature_c": 1455,
      "position": {"x_m": 0, "y_m": 0}}' | field id)
    api /ladles/$LADLE
    api /ladles/$LADLE/readings --json '{"temperature_c": 1440}'
    api /ladles/$LADLE/pours --json '{"pours": [{"mold_id": "'$MOLD'"}]}'
    api /ladles/$LADLE/close --json '{"returned_kg": 56, "spilled_kg": 1.5}'
    api /castings
    api /leftovers

## Routes

A supervisor may use them all. A field with `?` can be left out.

| Route | Who | What it takes or does |
|-|-|-|
| `POST /molds` | molder | `part`, `grade`, `weight_kg` (with gates and risers), `wall_mm` (thinnest section), `min_c`, `max_c`, `pour_seconds`, `position` |
| `GET /molds`, `GET /molds/:id` | all staff | Oldest first. `?status=` is `ready`, `assigned`, `poured` or `withdrawn` |
| `DELETE /molds/:id` | all staff | Withdraws a mold that hasn't been poured |
| `POST /ladles` | crew | Claims a run: `grade`, `weight_kg`, `temperature_c`, `position`, `label?`, `cooling_c_per_min?` (10), `walk_m_per_min?` (50). One open ladle for each account |
| `GET /ladles/:id` | all staff | The ladle's kilograms and its run |
| `POST /ladles/:id/readings` | its crew | `temperature_c`, `position?`, `cooling_c_per_min?` |
| `POST /ladles/:id/pours` | its crew | `pours`, a list of `mold_id`, `kg?` (the mold's weight) and `off_run?` |
| `POST /ladles/:id/spills` | its crew | `kg` |
| `POST /ladles/:id/replan` | its crew | Plans again from now, as after a delay or to pick up new molds |
| `POST /ladles/:id/close` | its crew | `returned_kg` and `spilled_kg?`, which must add up to `remaining_kg` |
| `GET /ladles` | supervisor | Newest first. `?status=` is `open` or `closed` |
| `GET /castings` | supervisor | Each casting and its ladle, newest ladle first. `?ladle_id=` picks one ladle's |
| `GET /leftovers` | supervisor | Kilograms by grade, for ladles claimed `?from=` one time and before `&to=` another, as in `2027-03-01T09:00:00Z` |
| `POST /people`, `GET /people`, `DELETE /people/:id` | supervisor | Adds (`name`, `password`, and a `role` of `molder`, `crew` or `supervisor`), lists and disables accounts |
| `POST /login`, `POST /logout`, `PUT /password` | all staff | `name` and `password`; nothing; `old_password` and `new_password` |
| `GET /healthz` | anyone | Says whether the server is up |

- **Each reading, pour and spill replies with a new run,** which replaces the old one. So report all
  the molds that you've filled in one request, in the order that you poured them. If you filled one
  that isn't in the run, confirm it with `"off_run": true`.
- **Pour each stop between its `arrive_at` and its `pour_by`.** After that it's marked `is_overdue`,
  and you should take a reading.
- A casting `is_short` if it got less than its mold's weight. `in_window` is false if it was
  reported while the iron was predicted too hot, or over a pour's length after it became too cold.
- Leftover metal is `returned_kg` for closed ladles, and `spare_kg` for what open ones have no mold for.
- Kilograms have up to two decimal places, and temperatures are whole °C. A grade is in capitals with
  no spaces. A position is `{"x_m", "y_m"}` in whole metres, and crews walk along those two axes.
- Lists come as `{"items", "next"}`, and take `?limit=` (100, up to 500) and `?cursor=` (the last
  `next`). Errors come as `{"error", "message"}`.
- Send an `Idempotency-Key` header with each report, and a retry won't be booked twice.
- Up to 10,000 molds can wait at once, and a run shows up to 500 stops at a time. At that size,
  planning took about 0.2 seconds. All history is kept in memory as well as on disk.

## How we know it's right

**Proved,** for every ladle that the program can hold:
- Each mold in its run has its grade, and the predicted temperature on arrival is within the mold's
  range. The arrivals leave time for all the walking and pouring before them.
- It has enough iron left to fill every mold in its run completely.
- Its kilograms equal those poured, spilled, returned and still in it, and none are still in it once
  it's closed.

It's also proved that the planner gives an empty run only if none of the molds offered to it could
be poured. The prediction is a straight line, and nothing proves that real iron follows it.

**Checked on every change,** which isn't saved if it breaks one of these:
- No mold is in two runs, or twice in one. A run has only waiting molds, with their true needs.
- What a ladle has poured is the weight of the castings that name it.
- A casting's record, a mold's needs, a ladle's first weight and a closed ladle never change.

**Only tested:** that thin castings come first and no mold that fits is left out, which molds are
offered to the planner, that requests are read and replies and reports written correctly, who may do
what, and that reports survive crashes, retries and races.
