import keys
import server/scenarios { anonymous }
import ./helpers { add_client, add_interpreter, scheduler, with_server }

with scenarios
with Keys, keys.KeyChecks = helpers.test_keys()

test "only schedulers hand out tokens, and a new token ends the last one" {
  with_server(() => {
    ann = add_interpreter("ann")
    expect ann.http.get("/accounts").status() == 200
    expect anonymous().get("/accounts").status() == 401
    expect ann.http.post("/accounts/{ann.id}/token", "").status() == 403
    expect scheduler().post("/accounts/{ann.id}/token", "").status() == 201
    expect ann.http.get("/accounts").status() == 401
  })
}

test "a rate is set by a scheduler, and hidden from other accounts" {
  with_server(() => {
    (ann, clinic) = (add_interpreter("ann"), add_client("clinic"))
    expect ann.http.put("/accounts/{ann.id}/rate", `{"hourly_cents":7000}`).status() == 403
    expect scheduler().put("/accounts/{ann.id}/rate", `{"hourly_cents":0}`).status() == 400
    expect scheduler().put("/accounts/{ann.id}/rate", `{"hourly_cents":7000}`).status() == 200
    expect ann.http.get("/accounts").int_at("items.0.hourly_cents") == 7000
    expect clinic.http.get("/accounts").int_at("items.size") == 1
    expect scheduler().get("/accounts").int_at("items.size") == 3
  })
}

test "everyone but a scheduler has a rate" {
  with_server(() => {
    expect scheduler().post("/accounts", `{"name":"a","role":"client"}`).status() == 400
    expect scheduler().post("/accounts", `{"name":"a","role":"scheduler"}`).status() == 201
    expect scheduler().put("/accounts/1/rate", `{"hourly_cents":1}`).status() == 404
  })
}
