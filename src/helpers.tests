// What the scenes share. They run the real server beside an empty database, on a simulated network
// and a clock that starts just after 09:00 UTC on Monday 2027-03-01.
import json
import keys { FakeKeys }
import sql
import server/db { Schema }
import server/scenarios { Reply, TestClient, as_user, kill, start, wait }
import server/test_db
import ./database
import ./main

const admin_token: Str = "the admin's token for tests"

// The test database accepts any client, so its password is empty.
pub fn test_keys() -> FakeKeys {
  FakeKeys.with_keys([("DATABASE_URL", "".bytes), ("ADMIN_TOKEN", admin_token.bytes)])
}

pub fn with_server(scene: fn()) { test_db.run(main.main, database.Migrations.steps, scene) }

// The database has `rows`, and the migrations before the first one that has `next_migration` in its
// SQL. The server runs the rest as it starts.
pub fn with_old_database(next_migration: Str, rows: [Sql], scene: fn()) {
  steps = database.Migrations.steps
  next = steps.find_where(it => it.statement().with_placeholders().contains(next_migration))
    else panic("a migration has that")
  test_db.run(main.main, steps[..next], inserts: rows, scene)
}

fn with_token(name: Str, token: Str) -> TestClient {
  as_user(name).with_header("authorization", "Bearer {token}")
}

pub fn scheduler() -> TestClient { with_token("admin", admin_token) }

pub data Person { id: Int, http: TestClient }

fn add_person(name: Str, role: Str, hourly_cents: Int) -> Person {
  body = json.object().put("name", name).put("role", role).put("hourly_cents", hourly_cents)
  id = scheduler().post("/accounts", body.finish()).int_at("id")
  token = scheduler().post("/accounts/{id}/token", "").text_at("token")
  Person { id, http: with_token(name, token) }
}

// By default a client is billed $1.50 a minute, and an interpreter is paid $1.
pub fn add_client(name: Str, hourly_cents: Int = 9000) -> Person {
  add_person(name, "client", hourly_cents)
}

pub fn add_interpreter(name: Str, hourly_cents: Int = 6000) -> Person {
  add_person(name, "interpreter", hourly_cents)
}

// Takes a day of March 2027 and two times in UTC, as in "02 10:00-11:30", and returns a span's
// JSON.
pub fn span_json(when: Str) -> Text {
  (day, from, to) =
    (when.bytes[..2].utf8_lossy(), when.bytes[3..8].utf8_lossy(), when.bytes[9..].utf8_lossy())
  json.object()
    .put("starts_at", "2027-03-{day}T{from}:00Z")
    .put("ends_at", "2027-03-{day}T{to}:00Z")
    .finish()
}

pub fn Person.book_series(self, times: [Str]) -> Reply {
  sessions = times.map(when => span_json(when)).join(",")
  @http.post("/bookings", "\{\"title\":\"{@http.name}'s class\",\"sessions\":[{sessions}]}")
}

// Books one session, and returns its id.
pub fn Person.book(self, when: Str) -> Int { @book_series([when]).int_at("sessions.0.id") }

pub fn try_assign(
  session_id: Int,
  interpreter: Person,
  hourly_cents: Int? = none,
  when: Str? = none,
) -> Reply {
  var fields = "\"interpreter_id\":{interpreter.id}"
  if hourly_cents is some(rate) { fields.add(",\"hourly_cents\":{rate}") }
  if when is some(time) { fields.add(",\"time\":{span_json(time)}") }
  scheduler().post("/sessions/{session_id}/places", "\{{fields}}")
}

// Returns the place's id.
pub fn assign(
  session_id: Int,
  interpreter: Person,
  hourly_cents: Int? = none,
  when: Str? = none,
) -> Int {
  try_assign(session_id, interpreter, hourly_cents, when).int_at("id")
}

pub fn correct_rate(by: TestClient, place_id: Int, hourly_cents: Int) -> Reply {
  by.put("/places/{place_id}/rate", "\{\"hourly_cents\":{hourly_cents}}")
}

// A scheduler takes someone off all of their place. `how` is "withdraw" or "release".
pub fn take_off(how: Str, place_id: Int) {
  expect scheduler().post("/places/{place_id}/{how}", "").status() == 204
}

// Gives up the rest of a place. `how` is "withdraw" or "release".
pub fn give_up(by: TestClient, how: Str, place_id: Int, keep: Str) -> Reply {
  by.post("/places/{place_id}/{how}", "\{\"keep\":{span_json(keep)}}")
}

pub fn Person.report(self, when: Str, session_ids: List<Int>? = none) -> Reply {
  @http.post("/timesheets", "\{{timesheet_fields(when, session_ids)}}")
}

// A scheduler sends it for them.
pub fn report_for(interpreter: Person, when: Str, session_ids: List<Int>? = none) -> Reply {
  fields = timesheet_fields(when, session_ids)
  scheduler().post("/timesheets", "\{\"interpreter_id\":{interpreter.id},{fields}}")
}

fn timesheet_fields(when: Str, session_ids: List<Int>?) -> Text {
  time = "\"time\":{span_json(when)}"
  if session_ids is some(ids) { "{time},\"session_ids\":{json.encode(ids)}" } else { time }
}

// Time passes quickest while the server is off.
pub fn let_pass(time: Duration) {
  kill()
  wait(time)
  start([])
}

// Like the clock's start, it's just after that whole minute.
pub fn wait_until(moment: Moment) { let_pass(1m * (moment - Clock.now()).ms().ceil_div(60_000)) }

pub fn move_session(by: TestClient, id: Int, when: Str) -> Reply {
  by.put("/sessions/{id}/time", span_json(when))
}

pub fn move_leaving_open(by: TestClient, id: Int, when: Str, leave_open: Bool = true) -> Reply {
  by.put("/sessions/{id}/time", span_json(when).replace("}", ",\"leave_open\":{leave_open}}"))
}

pub fn cancel(by: TestClient, id: Int) -> Reply { by.post("/sessions/{id}/cancel", "") }

// Writes a span's JSON in the form that `span_json` takes.
pub fn short_time(time: json.Node) -> Text {
  (from, to) = (time.at("starts_at").text(), time.at("ends_at").text())
  concat([from.bytes[8..10], " ", from.bytes[11..16], "-", to.bytes[11..16]]).utf8_lossy()
}

// Writes each of a session's held places as its interpreter's name and its time.
pub fn team_of(session_id: Int) -> Text {
  (listed, accounts) = (json.parse(scheduler().get("/sessions").body), scheduler().get("/accounts"))
  var found = List<Text>()
  for session in listed.at("items").items() {
    if session.at("id").int() != session_id { continue }
    for member in session.at("team").items() {
      name = accounts.text_at("items.{member.at("interpreter_id").int() - 1}.name")
      found.push("{name} {short_time(member.at("time"))}")
    }
  }

  found.join(", ")
}

// Writes each gap of an item in the unfilled report as its time, its open places and who's idle.
pub fn gaps_in(item: json.Node) -> Text {
  gaps = item.at("gaps").items().map(gap => {
    idle = gap.at("idle_interpreter_ids").json()
    "{short_time(gap.at("time"))} {gap.at("open_places").int()} {idle}"
  })

  gaps.join(", ")
}

// Writes each session that's unfilled as its open places and its gaps, even if it's past.
pub fn unfilled() -> List<Text> {
  listed = json.parse(scheduler().get("/reports/unfilled?from=2027-03-01T00:00:00Z").body)
  listed.at("items").items().map(it => "{it.at("open_places").int()} open: {gaps_in(it)}")
}

// Writes each line's kind, minutes and cents.
pub fn summary(lines_json: Str) -> Text {
  lines = json.parse(lines_json)
  var found = List<Text>()
  for line in lines.root().items() {
    found.push("{line.at("kind").text()} {line.at("minutes").int()} {line.at("cents").int()}")
  }

  found.join(", ")
}

pub fn Person.lines(self) -> Text { summary(@http.get("/lines").json_at("items")) }

// All of someone's lines, whether or not they're issued.
pub fn total_cents(of: Person) -> Int {
  lines = json.parse(of.http.get("/lines").body)
  lines.at("items").items().map(line => line.at("cents").int()).sum()
}

// The rate that each cancellation is paid at.
pub fn fee_rates() -> List<Int> {
  listed = json.parse(scheduler().get("/cancellations").body)
  listed.at("items").items().map(it => it.at("hourly_cents").int())
}

pub fn issue(to: Person) -> Reply {
  scheduler().post("/statements", json.object().put("account_id", to.id).finish())
}

pub fn issued_cents(to: Person) -> Int { issue(to).int_at("total_cents") }

pub fn number(cell: Text?) -> Int {
  (cell else panic("it isn't null")).to_int() else panic("it's a number")
}

// Settling a session writes its unissued lines again, under new ids. Returns how many were written.
pub fn lines_written(request: fn()) -> Int {
  before = last_line_id()
  request()
  last_line_id() - before
}

pub fn last_line_id() -> Int {
  number(test_db.rows("select last_value - (not is_called)::int from line_id_seq")[0][0])
}

// Every row that a request could change, to compare before and after.
pub fn all_rows() -> List<List<List<Text?>>> {
  [
    test_db.rows("select it::text from account it order by id"),
    test_db.rows("select it::text from agency it order by id"),
    test_db.rows("select it::text from booking it order by id"),
    test_db.rows("select it::text from session it order by id"),
    test_db.rows("select it::text from place it order by id"),
    test_db.rows("select it::text from timesheet it order by id"),
    test_db.rows("select it::text from cancellation it order by id"),
    test_db.rows("select it::text from old_offset it order by session_id, other_id"),
    test_db.rows("select it::text from line it order by id"),
    test_db.rows("select it::text from statement it order by id"),
  ]
}
