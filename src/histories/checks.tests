// Compares what the server has stored, and what it reports, with the model.
import json
import server/test_db
import ../helpers { Person, number, scheduler }
import ../model/money
import ../model/reports { Reported }
import ../model/state { Model }
import ../model/times { Time, clock_time, whole_day }

// ## Lines

// Compares how many times each line stands, once reversals are taken off.
pub fn check_lines(model: Model) {
  var extra: Map<Text, Int> = Map.of(standing_lines(), row => (row[0] else "", number(row[1])))
  for line in money.lines(model) { extra.get_or_insert(line.text(), 0) -= 1 }
  extra.retain((_, count) => count != 0)
  expect extra.entry_list() == []
}

fn standing_lines() -> List<List<Text?>> {
  test_db.rows("""
    select concat_ws(' ', account_id, session_id, interpreter_id,
        to_char(starts_at at time zone 'UTC', 'DD HH24:MI-')
          || to_char(ends_at at time zone 'UTC', 'HH24:MI'),
        kind, hourly_cents, percent, abs(minutes), cents * sign(minutes)::int),
      sum(sign(minutes)::int)
    from line group by 1 order by 1
    """)
}

// Whatever the model's lines say, they're paid at least the best promise for each canceled minute.
pub fn check_promises_kept(model: Model, who: Int) {
  promised = whole_day.all().sum(minute => {
    model.promised(who, minute)
        .map(i => model.promises[i].promised_rate * model.promises[i].percent)
        .max()
      else 0
  })

  pay = test_db.rows("select coalesce(sum(cents), 0) from line where account_id = {who}")
  expect 6000 * number(pay[0][0]) >= promised
}

// A request that settled a session twice would have replaced lines that it wrote itself.
pub fn check_settles_once(request: fn()) {
  before = helpers.last_line_id()
  written = helpers.lines_written(request)
  expect number(test_db.rows("select count(*) from line where id > {before}")[0][0]) == written
}

// Every line but this interpreter's new ones.
pub fn lines_apart_from(who: Int) -> List<List<Text?>> {
  test_db.rows(
    "select * from line where (account_id <> {who} or statement_id is not null) order by id"
  )
}

// What the first session's client is billed for this interpreter.
pub fn billed_for(interpreter: Person) -> Int {
  number(
    test_db.rows("""
      select coalesce(sum(cents), 0) from line
      where session_id = 1 and interpreter_id = {interpreter.id} and account_id <> interpreter_id
      """)[0][0]
  )
}

// The sessions whose clients are billed for some work.
pub fn sessions_with_work() -> List<Int> {
  test_db.rows("select distinct session_id from line where kind = 'work'").map(it => number(it[0]))
}

// ## Reports

pub fn check_gaps(model: Model) {
  listed = json.parse(scheduler().get("/reports/unfilled?from=2027-03-01T00:00:00Z").body)
  found = listed.at("items").items().map(it => {
    "{it.at("session_id").int()} {it.at("idle_interpreter_ids").json()} {helpers.gaps_in(it)}"
  })

  expect found
    == List
      .filled_by(model.jobs.size, i => i)
      .filter(i => reports.unfilled(model, i).count > 0)
      .sorted_by(i => (model.jobs[i].time.from, model.jobs[i].id))
      .map(
        i => "{model.jobs[i].id} {reports.idle_ids(model, model.jobs[i].time)} {reports.gaps(model, i)}"
      )
}

// A report has each item that overlaps the period, whole and in order.
fn check_report(name: Str, id: Str, count: Str, items: [Reported]) {
  for (from, to) in [(0, 300), (0, 17), (37, 38), (60, 77), (98, 121)] {
    period = "from=2027-03-02T{clock_time(from)}:00Z&to=2027-03-02T{clock_time(to)}:00Z"
    listed = json.parse(scheduler().get("/reports/{name}?{period}").body)
    found = listed.at("items").items().map(it => {
      "{helpers.short_time(it.at("time"))} {it.at(id).int()} {it.at(count).int()}"
    })

    expect found
      == items
        .filter(it => it.count > 0 and it.time.meets(Time { from, to }))
        .sorted_by(it => (it.time.from, it.id))
        .map(it => "{it.time.when()} {it.id} {it.count}")
  }
}

pub fn check_reports(model: Model) {
  check_report(
    "idle",
    "interpreter_id",
    "minutes",
    model.rates.keys().flat_map(who => reports.idle(model, who)),
  )
  check_report(
    "unfilled",
    "session_id",
    "open_places",
    List.filled_by(model.jobs.size, i => reports.unfilled(model, i)),
  )
  check_gaps(model)
  check_report(
    "unworked",
    "place_id",
    "unworked_minutes",
    model.seats.map(seat => reports.unworked(model, seat)),
  )
  check_report(
    "unbooked",
    "id",
    "unbooked_minutes",
    model.sheets.map(sheet => reports.unbooked(model, sheet)),
  )
}

// ## Teams

// Compares each session's team. Beside that, whatever the model says, no minute has too many, and
// no more work is billed than the session has room for.
pub fn check_teams(model: Model) {
  listed = json.parse(scheduler().get("/sessions").body)
  work = test_db.rows("""
    select session_id, sum(minutes) from line
    where kind = 'work' and account_id <> interpreter_id group by 1 order by 1
    """)
  for session in listed.at("items").items() {
    job = model.jobs.find_where(it => it.id == session.at("id").int()) else panic("it was booked")
    team = session.at("team")
      .items()
      .map(it => (it.at("interpreter_id").int(), helpers.short_time(it.at("time"))))
    seats = model.seats.filter(seat => seat.job == job)
    expect team == seats.map(seat => (seat.who, seat.time.when()))

    (size, minutes) = (session.at("team_size").int(), model.jobs[job].time.all())
    expect minutes.all(minute => seats.count(seat => seat.time.has(minute)) <= size)
    expect work.all(
      row => number(row[0]) != model.jobs[job].id or number(row[1]) <= size * minutes.size
    )
  }
}

// Whatever the model's teams are, no place has a minute that was withdrawn from it.
pub fn check_withdrawals_stand(model: Model) {
  held = test_db.rows("""
    select id, extract(epoch from starts_at - '2027-03-02 10:00Z')::int / 60,
      extract(epoch from ends_at - '2027-03-02 10:00Z')::int / 60
    from place where status = 'held'
    """)
  for row in held {
    time = Time { from: number(row[1]), to: number(row[2]) }
    expect time.all().filter(minute => model.withdrawn.has((number(row[0]), minute))) == []
  }
}
