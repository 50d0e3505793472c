// When a pour began, and whether its casting is `in_window`. clock.tests sets the clock back too.
import server/scenarios { kill, start, wait }
import ./support/replies { expect_refusal, pour_is_in_window, run_of }
import ./support/requests {
  claim_ladle, ladle_json, mold_json, pour, report_mold, report_pours, report_reading,
}
import ./support/setup { Shift, today_at, with_shift }

with scenarios

test "a casting is marked if it's reported while the iron is too hot" {
  with_shift(Shift { molder, crew, head, .. } => {
    molds = List.filled_by(2, _ => report_mold(molder, mold_json(max_c: 1440)))
    ladle = claim_ladle(crew)
    wait(59s)
    expect not pour_is_in_window(head, ladle, molds[0])
    wait(1s)
    expect pour_is_in_window(head, ladle, molds[1])
  })
}

test "molds that were poured on time and reported together are in their windows" {
  with_shift(Shift { molder, crew, head, .. } => {
    a = report_mold(molder, mold_json(wall_mm: 3, min_c: 1448, pour_seconds: 1))
    b = report_mold(molder, mold_json(pour_seconds: 1))
    ladle = claim_ladle(crew, ladle_json(c_per_min: 60))
    planned = crew.get(ladle)
    expect run_of(planned) == [a, b]
    expect planned.text_at("run.0.arrive_at") == "2027-03-01T09:01:00.000Z"
    expect planned.text_at("run.1.arrive_at") == "2027-03-01T09:01:01.000Z"

    wait(6s)
    pours = [pour(a, began_at: today_at("09:01:00")), pour(b, began_at: today_at("09:01:01"))]
    expect report_pours(crew, ladle, pours).status() == 200
    kill()
    start([])
    all = head.get("/castings")
    expect all.json_at("items.1.in_window") == "true" and all.json_at("items.0.in_window") == "true"
    expect all.text_at("items.1.began_at") == "2027-03-01T09:01:00.000Z"
    expect all.text_at("items.0.began_at") == "2027-03-01T09:01:01.000Z"
  })
}

test "a pour is judged by the start of the second in which it began, or else by its report" {
  (began, shown, in_window): (Str?, Str?, Bool) = each(
    ("09:01:02.000", "09:01:02.000", true),
    ("09:01:02.999", "09:01:02.000", true),
    ("09:01:03.000", "09:01:03.000", false),
    (none, none, false),
  )

  with_shift(Shift { molder, crew, head, .. } => {
    a = report_mold(molder, mold_json(wall_mm: 3, min_c: 1448, pour_seconds: 1))
    b = report_mold(molder, mold_json(pour_seconds: 1))
    ladle = claim_ladle(crew, ladle_json(c_per_min: 60))
    wait(6s)
    pours = [pour(a, began_at: began.map(it => today_at(it))), pour(b)]
    expect report_pours(crew, ladle, pours).status() == 200
    all = head.get("/castings")
    expect all.json_at("items.1.in_window") == "{in_window}"
    expect all.json_at("items.0.in_window") == "true"
    expect not all.json_at("items.0").contains("began_at")
    match shown {
      some(time) => expect all.text_at("items.1.began_at") == "2027-03-01T{time}Z"
      none => expect not all.contains("began_at")
    }
  })
}

test "a casting that was begun too hot is marked, going by the latest reading" {
  (began, is_read_again, in_window) = each(
    ("09:01:03.000", false, false),
    ("09:01:04.000", false, true),
    ("09:01:03.000", true, true),
  )
  with_shift(Shift { molder, crew, head, .. } => {
    c = report_mold(molder, mold_json(min_c: 1400, max_c: 1446))
    ladle = claim_ladle(crew, ladle_json(c_per_min: 60))
    wait(6s)
    if is_read_again { expect report_reading(crew, ladle, 1440).status() == 200 }

    expect report_pours(crew, ladle, [pour(c, began_at: today_at(began))]).status() == 200
    expect head.get("/castings").json_at("items.0.in_window") == "{in_window}"
  })
}

test "a pour can't have begun before its ladle's claim or after its report" {
  with_shift(Shift { molder, crew, head, .. } => {
    (first, second) = (report_mold(molder), report_mold(molder))
    ladle = claim_ladle(crew, ladle_json(c_per_min: 60))
    wait(6s)
    before = crew.get(ladle).body
    at_claim = today_at("09:01:00")
    for wrong in ["09:00:59.000", "09:00:59.999", "09:01:07.000", "10:01:00.000"] {
      pours = [pour(first, began_at: at_claim), pour(second, began_at: today_at(wrong))]
      expect_refusal(report_pours(crew, ladle, pours), "bad_time")
    }

    not_a_time = "\{\"pours\":[\{\"mold_id\":\"{first}\",\"began_at\":\"soon\"}]}"
    expect crew.post("{ladle}/pours", not_a_time).status() == 400
    expect head.get("/castings").int_at("items.size") == 0 and crew.get(ladle).body == before

    ends = [pour(first, began_at: today_at("09:01:06.999")), pour(second, began_at: at_claim)]
    expect report_pours(crew, ladle, ends).json_at("poured_kg") == "40.00"
  })
}
