// Keeps each session's lines in step with its places, timesheets and cancellations. A line that's
// on no statement yet is simply replaced.
import sql { Row }
import server/db { Tx }
import ./access
import ./cancellations
import ./overlaps
import ./places { Place }
import ./rules/corrections { Entry }
import ./rules/fees { Diary }
import ./rules/items
import ./rules/work { PlaceWork }
import ./sessions
import ./timesheets

const other_overlaps_own: Sql = overlaps.between("other", "own")

// Call this once in a transaction that changes sessions, their places or their timesheets. With
// `only_account`, everyone else's lines stay as they are.
pub fn update(edit tx: Tx, session_ids: [Int], only_account: Int? = none) {
  ids = session_ids + affected_by(edit tx, session_ids)
  linked = linked_by_old_offsets(edit tx, ids)
  for id in ids + linked.filter(it => not ids.has(it)) { settle(edit tx, id, only_account) }
  if only_account is none and not linked.is_empty() {
    tx.execute("delete from {access.all_old_offsets()} where session_id = any({linked})")
  }
}

// A session's lines may still have an offset that today's rule gives to another. Settling just one
// of the two would count that minute twice or not at all, so this returns every session that's
// linked to these by a chain of such pairs.
fn linked_by_old_offsets(edit tx: Tx, session_ids: [Int]) -> List<Int> {
  tx.all<Int>("""
    with recursive linked (id) as (
      select other_id from {access.all_old_offsets()} where session_id = any({session_ids})
      union
      select pair.other_id from linked join {access.all_old_offsets()} pair on pair.session_id = linked.id
    )
    select id from linked order by id
    """)
}

// Returns the other sessions whose offsets these can change, since they were canceled at the same
// time.
pub fn affected_by(edit tx: Tx, session_ids: [Int]) -> List<Int> {
  tx.all<Int>("""
    select distinct other.session_id
    from (
      select interpreter_id, starts_at, ends_at from {access.all_places()}
      where session_id = any({session_ids}) and status = 'held'
      union
      select interpreter_id, starts_at, ends_at from {access.all_cancellations()}
      where session_id = any({session_ids}) and percent > 0
    ) own
    join {access.all_cancellations()} other on other.interpreter_id = own.interpreter_id
      and {other_overlaps_own}
    where other.percent > 0 and other.session_id <> all({session_ids})
    order by other.session_id
    """)
}

data NewLine is Row { session_id: Int, entry: Entry }

fn settle(edit tx: Tx, session_id: Int, only_account: Int?) {
  var lines = access.all_lines().where("session_id = {session_id}")
  var entries = due(edit tx, session_id)
  if only_account is some(id) {
    lines = lines.where("account_id = {id}")
    entries.retain(entry => entry.account_id == id)
  }

  issued = tx.all<Entry>("select * from {lines} where statement_id is not null order by id")
  pending = corrections.still_to_issue(issued, entries)
  tx.execute("delete from {lines} where statement_id is null")
  _ = tx.insert_all(access.all_lines(), pending.map(entry => NewLine { session_id, entry }))
}

fn due(edit tx: Tx, session_id: Int) -> List<Entry> {
  session = sessions.find(edit tx, session_id)
  diary = diary_around(edit tx, session_id)
  hours = items.SessionHours {
    time: if session.is_canceled { none } else { session.time },
    hourly_cents: session.hourly_cents,
    team_size: session.team_size,
    counted_as_supplied: session.counted_as_supplied,
    solo_premium_percent: session.terms.value.solo_premium_percent,
    team: with_timesheets(
      edit tx,
      access.all_places().where("session_id = {session_id}").read_only(),
    ),
    cancellations: diary.cancellations.filter(it => it.session_id == session_id),
  }

  hours.bill(diary).map(item => Entry { account_id: session.client_id, item })
    + hours.pay(diary).map(item => Entry { account_id: item.interpreter_id, item })
}

// Everything of the same interpreter's that overlaps one of this session's paid cancellations. It
// has to meet `Diary.is_enough` for each of them.
fn diary_around(edit tx: Tx, session_id: Int) -> Diary {
  promises = access.all_cancellations().where("""
    id in (
      select other.id from {access.all_cancellations()} own
      join {access.all_cancellations()} other on other.interpreter_id = own.interpreter_id
        and {other_overlaps_own}
      where own.session_id = {session_id} and own.percent > 0 and other.percent > 0)
    """)
  found = cancellations.find_all(edit tx, promises.read_only())
  if found.is_empty() { return Diary { cancellations: found, places: [] } }

  overlapping = access.all_places().where("""
    id in (
      select other.id from {access.all_cancellations()} own
      join {access.all_places()} other on other.interpreter_id = own.interpreter_id
        and {other_overlaps_own}
      where own.session_id = {session_id} and own.percent > 0)
    """)
  Diary { cancellations: found, places: with_timesheets(edit tx, overlapping.read_only()) }
}

fn with_timesheets(edit tx: Tx, rows: sql.Rows<access.Places>) -> List<PlaceWork> {
  held = tx.all<Place>("select * from {rows} where status = 'held' order by id")
  held.map(place => PlaceWork {
    session_id: place.session_id,
    interpreter_id: place.interpreter_id,
    time: place.time,
    hourly_cents: place.hourly_cents,
    timesheets: timesheets.during(edit tx, place.interpreter_id, place.time),
  })
}
