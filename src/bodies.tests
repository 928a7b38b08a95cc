// Scenes in which a write is sent something that it doesn't take.
import keys
import server/scenarios
import ./helpers {
  add_client, add_interpreter, all_rows, assign, let_pass, scheduler, span_json, total_cents,
  with_server,
}

with scenarios
with keys.Keys, keys.KeyChecks = helpers.test_keys()

test "canceling or waiving refuses a body that asks for only a part" {
  with_server(() => {
    (clinic, ann, bo) = (add_client("clinic"), add_interpreter("ann"), add_interpreter("bo"))
    id = clinic.book("03 10:00-14:00")
    _ = (assign(id, ann), assign(id, bo))
    let_pass(39h)

    before = all_rows()
    for body in ["\{\"keep\":{span_json("03 10:00-13:00")}}", "the last hour"] {
      expect clinic.http.post("/sessions/{id}/cancel", body).status() == 400
    }

    expect clinic.http.post("/bookings/1/cancel", "\{\"session_ids\":[{id}]}").status() == 400
    expect all_rows() == before and clinic.lines() == ""

    expect clinic.http.post("/sessions/{id}/cancel", "\{}").status() == 200
    expect total_cents(clinic) == 72000
    expect scheduler().post("/cancellations/1/waive", `{"percent": 50}`).status() == 400
    expect total_cents(clinic) == 72000
    expect scheduler().post("/cancellations/1/waive", "").status() == 200
    expect total_cents(clinic) == 36000
  })
}
