// What the scenes share. They run the real server beside an empty database, on a simulated network
// and a clock that starts just after 09:00 UTC on Monday 2027-03-01.
import json
import keys { FakeKeys }
import server/db { Schema }
import server/scenarios { TestClient, as_user }
import server/test_db
import ./database
import ./main

const admin_token: Str = "the admin's token for tests"

// The test database accepts any client, so its password is empty.
pub fn test_keys() -> FakeKeys {
  FakeKeys.with_keys([("DATABASE_URL", "".bytes), ("ADMIN_TOKEN", admin_token.bytes)])
}

pub fn with_server(scene: fn()) { test_db.run(main.main, database.Migrations.steps, scene) }

fn with_token(name: Str, token: Str) -> TestClient {
  as_user(name).with_header("authorization", "Bearer {token}")
}

pub fn scheduler() -> TestClient { with_token("admin", admin_token) }

pub data Person { id: Int, http: TestClient }

fn add_person(name: Str, role: Str, hourly_cents: Int) -> Person {
  body = json.object().put("name", name).put("role", role).put("hourly_cents", hourly_cents)
  id = scheduler().post("/accounts", body.finish()).int_at("id")
  token = scheduler().post("/accounts/{id}/token", "").text_at("token")
  Person { id, http: with_token(name, token) }
}

// By default a client is billed $1.50 a minute, and an interpreter is paid $1.
pub fn add_client(name: Str, hourly_cents: Int = 9000) -> Person {
  add_person(name, "client", hourly_cents)
}

pub fn add_interpreter(name: Str, hourly_cents: Int = 6000) -> Person {
  add_person(name, "interpreter", hourly_cents)
}
