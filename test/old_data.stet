// Runs the built server on the data in old_data/, which was written before pours had times, ladles
// remembered their earlier runs or could be corrected, or a mold's range had a floor. Kumar's ladle
// has poured one mold, and its run has one of 1420 to 1460 °C and one that was mistyped as 135 to
// 145 °C.
import io
import web
import ./support/api { Casting, Ladle, Mold, Page, Pour, Stop }
import ./support/server

const saved_files = embed "old_data/"

fn main() {
  io.make_folders("data")
  for (name, bytes) in saved_files { io.save("data/{name}", bytes) }
  process = server.start()
  (head, kumar, selvi) = (server.log_in("head"), server.log_in("kumar"), server.log_in("selvi"))

  [_, held, mistyped] = head.get_json<Page<Mold>>("/molds").items else panic("a mold is missing")
  ladle_id = held.ladle_id else panic("the mold has left its run")
  if mistyped.min_c != 135 or mistyped.max_c != 145 { panic("the old range has changed") }
  if head.get_json<Page<Casting>>("/castings").items
      != [Casting { ladle_id, in_window: true, began_at: none }] {
    panic("the old casting has changed")
  }

  // The mistyped mold is still planned, and can be withdrawn.
  cooled = kumar.post_json<Ladle>("/ladles/{ladle_id}/readings", `{"temperature_c":1415}`)
  if cooled.run != [Stop { mold_id: mistyped.id }] { panic("the wrong mold was dropped") }
  _ = head.request("/molds/{mistyped.id}", web.Request { method: "DELETE" })
  if head.get_json<Mold>("/molds/{mistyped.id}").status != "withdrawn" { panic("it still waits") }

  // An old mold can be reserved.
  order = api.place_order(selvi, kg: 20, hottest_c: 1480)
  if order.molds != [Stop { mold_id: held.id }] { panic("the order wasn't given the mold") }

  // That mold was only ever in the saved run, and that counts.
  other = api.claim_ladle(selvi, kg: 20)
  if other.run != [Stop { mold_id: held.id }] { panic("the other crew wasn't given the mold") }
  api.report_pours(kumar, ladle_id, [Pour { mold_id: held.id, off_run: true }])
  if head.get_json<Mold>("/molds/{held.id}").ladle_id != ladle_id { panic("its ladle is wrong") }

  // An old ladle shows the weight that it was claimed with, and can be corrected.
  saved = head.get_json<Ladle>("/ladles/{ladle_id}")
  if saved.claimed_kg != 100 or saved.weight_kg != 100 { panic("the old weight has changed") }
  if api.correct_weight(kumar, ladle_id, kg: 103)
      != Ladle { ..saved, weight_kg: 103, remaining_kg: saved.remaining_kg + 3 } {
    panic("the correction is wrong")
  }

  server.stop(process)
}
