// Readings and replans, and where the new run sets out from.
import server/scenarios { kill, start, wait }
import ../small_floors
import ./support/replies { run_of }
import ./support/requests {
  claim_ladle, ladle_json, mold_json, pour, replan, report_mold, report_pours, report_reading,
  report_spill,
}
import ./support/setup { Shift, with_shift }

with scenarios

test "a colder reading cuts the run short, and a hotter one extends it" {
  with_shift(Shift { molder, crew, .. } => {
    // Each takes 5 degrees to pour, so iron at 1450 reaches three of them.
    body = mold_json(kg: 10, min_c: 1440, max_c: 1480, pour_seconds: 30)
    molds = List.filled_by(5, _ => report_mold(molder, body))
    ladle = claim_ladle(crew)
    expect run_of(crew.get(ladle)) == molds[..3]

    expect run_of(report_reading(crew, ladle, 1444)) == molds[..1]
    expect molder.get("/molds/{molds[1]}").text_at("status") == "ready"

    wait(1m)
    hotter = report_reading(crew, ladle, 1460)
    expect run_of(hotter) == molds and hotter.json_at("run.4.predicted_c") == "1440.0"
    expect hotter.text_at("reading.taken_at") == "2027-03-01T09:02:00.000Z"
  })
}

test "a reading can correct the crew's position and the rate of cooling" {
  with_shift(Shift { molder, crew, .. } => {
    far = report_mold(molder, mold_json(min_c: 1440, x_m: 100))
    ladle = claim_ladle(crew)
    expect run_of(report_reading(crew, ladle, 1450)) == []
    expect run_of(report_reading(crew, ladle, 1450, c_per_min: 5)) == [far]
    expect run_of(report_reading(crew, ladle, 1449)) == []
    expect run_of(report_reading(crew, ladle, 1445, x_m: 50)) == [far]
  })
}

test "a reading, a spill or a replan leaves the crew where it last poured" {
  with_shift(Shift { molder, crew, .. } => {
    first = report_mold(molder, mold_json(wall_mm: 4, x_m: 100))
    _ = report_mold(molder, mold_json(x_m: 0))
    ladle = claim_ladle(crew)
    wait(150s)
    expect report_pours(crew, ladle, [pour(first)]).status() == 200

    // The other mold is two minutes back along the aisle.
    for reply in [
      report_reading(crew, ladle, 1425),
      report_spill(crew, ladle, 1),
      replan(crew, ladle),
    ] {
      expect reply.text_at("run.0.arrive_at") == "2027-03-01T09:05:30.000Z"
    }
  })
}

test "a replan sets out from where the crew says that it is, on the same reading" {
  with_shift(Shift { molder, crew, .. } => {
    only = report_mold(molder, mold_json(x_m: 50))
    claimed = crew.post("/ladles", ladle_json())
    expect claimed.text_at("run.0.arrive_at") == "2027-03-01T09:02:00.000Z"

    ladle = "/ladles/{claimed.text_at("id")}"
    far = replan(crew, ladle, x_m: -500)
    expect run_of(far) == [] and far.json_at("reading") == claimed.json_at("reading")

    // Once the crew has given its place, no body and an empty one both leave it there.
    for i, body in [`{"position":{"x_m":50,"y_m":0}}`, "", "\{}"] {
      wait(1s)
      near = crew.post("{ladle}/replan", body)
      expect run_of(near) == [only] and near.json_at("reading") == claimed.json_at("reading")
      expect near.text_at("run.0.arrive_at") == "2027-03-01T09:01:0{i + 1}.000Z"
      kill()
      start([])
    }
  })
}

type Report = readings | replan | spills | pours

// The claims begin once a request has been read, so they can't see a route drop part of one.
test "whichever report gives a position, it's refused or later runs set out from there" (
  reports: [(Report, small_floors.Span?); 5],
) {
  set_time_limit(2m)
  with_shift(Shift { molder, crew, .. } => {
    target = report_mold(molder, mold_json(wall_mm: 3))
    ladle = claim_ladle(crew, ladle_json(kg: 200))
    var known_x_m = 0
    for (kind, x_m) in reports {
      // These are written out, since a position is added even to the reports that don't take one.
      var fields: List<Text> = match kind {
        :readings => [`"temperature_c":1450`]
        :replan => []
        :spills => [`"kg":1`]
        :pours => {
          // This never joins the run.
          filled = report_mold(molder, mold_json(min_c: 1460, x_m: 45))
          ["\"pours\":[\{\"mold_id\":\"{filled}\",\"off_run\":true}]"]
        }
      }

      if x_m is some(x) { fields.push("\"position\":\{\"x_m\":{x},\"y_m\":0}") }
      reply = crew.post("{ladle}/{kind.name}", "\{{fields.join(",")}}")
      is_refused = x_m is not none and kind is :spills | :pours
      expect reply.status() == if is_refused { 400 } else { 200 }
      if is_refused { continue }

      known_x_m = if kind is :pours { 45 } else { x_m else known_x_m }
      arrival = Moment.from_seconds(Clock.now().seconds() + (known_x_m * 60).ceil_div(50))
      expect reply.text_at("run.0.mold_id") == target
      expect reply.text_at("run.0.arrive_at") == "{arrival}"
    }
  })
}

test "a replan whose body makes no sense is refused, and changes nothing" {
  with_shift(Shift { molder, crew, .. } => {
    _ = report_mold(molder, mold_json(x_m: 50))
    ladle = claim_ladle(crew)
    before = crew.get(ladle).body
    wait(5s)
    for body in [
      `{"nonsense": 1}`,
      `{"temperature_c":1400}`,
      `{"position":{"x_m":50}}`,
      `{"position":{"x_m":10001,"y_m":0}}`,
      `{"position":`,
      "[]",
      "null",
      " ",
    ] {
      expect crew.post("{ladle}/replan", body).status() == 400
    }

    expect crew.post("{ladle}/replan", "x_m=50", :form).status() == 400
    expect crew.post("{ladle}/replan", "by the door", :text).status() == 400
    expect crew.get(ladle).body == before
  })
}

test "a silent crew keeps its molds until its run is planned again" {
  with_shift(Shift { molder, crew, other_crew, head } => {
    held = report_mold(molder)
    ladle = claim_ladle(crew)
    wait(1h)
    other_ladle = claim_ladle(other_crew)
    expect run_of(other_crew.get(other_ladle)) == []

    expect replan(other_crew, ladle).status() == 403
    expect run_of(replan(head, ladle)) == []
    expect run_of(replan(other_crew, other_ladle)) == [held]
  })
}
