// What needs a scheduler's attention.
import json { Json }
import sql { Row }
import server/db { Page, Tx }
import server/http
import server/owned
import server/verbs { Verbs }
import ./access { Role, Scheduler }
import ./overlaps { Period }
import ./rules/span { Span }
import ./rules/team { Gap, Member }
import ./rules/terms { TeamSize }
import ./sessions
import ./timesheets { Matched }

pub fn add_routes(edit router: http.Router<Text>) {
  router.query("GET /reports/unfilled", unfilled)
  router.query("GET /reports/idle", idle)
  router.query("GET /reports/unworked", unworked)
  router.query("GET /reports/unbooked", unbooked)
  router.query("GET /reports/unissued", unissued)
}

type Paging = owned.Wanted<500>

const paid_overlaps_wanted: Sql = overlaps.between("paid", "wanted")
const place_overlaps_wanted: Sql = overlaps.between("place", "wanted")
const sent_overlaps_place: Sql = overlaps.between("sent", "place")

// `open_places` is the most in any minute. `idle_interpreter_ids` are free for all of `time` and
// already paid for some of it, so booking one of them reduces a fee.
data Unfilled is Json {
  session_id: Int,
  booking_id: Int,
  title: Text,
  time: Span,
  open_places: Int,
  idle_interpreter_ids: List<Int>,
  gaps: List<GapView>,
}

data GapView is Json { time: Span, open_places: Int, idle_interpreter_ids: List<Int> }

data ShortStaffed is Row {
  session_id: Int,
  booking_id: Int,
  title: Text,
  time: Span,
  team_size: TeamSize,
  team: json.AsText<List<Member>>,
}

fn ShortStaffed.gaps(self) -> List<Gap> { team.gaps(@team.value, @team_size, @time) }

fn unfilled(_: Scheduler, edit tx: Tx, period: Period, paging: Paging) -> Page<Unfilled> {
  // No minute has too many, so one has too few just when the places' lengths fall short.
  var rows: sql.Rows<ShortStaffed> = """
    select session.id as session_id, session.booking_id, booking.title, session.starts_at,
      session.ends_at, session.team_size, session.team
    from {sessions.views(access.all_sessions().read_only())} as session
    join {access.all_bookings()} on booking.id = session.booking_id
    where not session.is_canceled and (session.ends_at - session.starts_at) * session.team_size > (
      select coalesce(sum(place.ends_at - place.starts_at), '0') from {access.all_places()}
      where place.session_id = session.id and place.status = 'held')
    """
  from = period.from else Clock.now()
  rows = Period { ..period, from }.filter(rows).where(overlaps.near_or_after(from))
  page = tx.page<ShortStaffed>(rows, "starts_at, session_id", paging.page())

  found = page.items.map(it => it.gaps())
  times = page.items.map(it => it.time) + found.flat_map(gaps => gaps.map(gap => gap.time))
  idle_ids = idle_during(edit tx, Set.of(times).keys())
  var items = List<Unfilled>()
  for i, session in page.items {
    items.push(Unfilled {
      session_id: session.session_id,
      booking_id: session.booking_id,
      title: session.title,
      time: session.time,
      open_places: found[i].map(gap => gap.open_places).max() else panic("it's short of someone"),
      idle_interpreter_ids: idle_ids[session.time],
      gaps: found[i].map(gap => GapView {
        time: gap.time,
        open_places: gap.open_places,
        idle_interpreter_ids: idle_ids[gap.time],
      }),
    })
  }

  Page { items, next: page.next }
}

data IdleDuring is Row { time: Span, interpreter_ids: List<Int> }

// Returns, for each of these times, who's free for all of it and already paid for some of it.
fn idle_during(edit tx: Tx, times: [Span]) -> Map<Span, List<Int>> {
  (starts, ends) = (times.map(it => it.starts_at()), times.map(it => it.ends_at()))
  found = tx.all<IdleDuring>("""
    select wanted.starts_at, wanted.ends_at,
      array(
        select distinct paid.interpreter_id from {access.all_cancellations()} paid
        where paid.percent > 0 and {paid_overlaps_wanted}
          and not exists (
            select 1 from {access.all_places()}
            where place.interpreter_id = paid.interpreter_id and place.status = 'held'
              and {place_overlaps_wanted})
        order by paid.interpreter_id
      ) as interpreter_ids
    from unnest({starts}::timestamptz[], {ends}::timestamptz[]) as wanted (starts_at, ends_at)
    """)
  Map.of(found, it => (it.time, it.interpreter_ids))
}

// A stretch that an interpreter is owed a fee for and isn't booked in. It may be longer than a
// Span.
data Idle is Json, Row { interpreter_id: Int, time: span.Times, minutes: Int }

fn idle(_: Scheduler, edit tx: Tx, period: Period, paging: Paging) -> Page<Idle> {
  from = period.from else Clock.now()

  // A stretch can run any distance beyond the period, so the cancellations are joined up first.
  rows: sql.Rows<Idle> = """
    select paid.interpreter_id, lower(stretch) as starts_at, upper(stretch) as ends_at,
      (extract(epoch from upper(stretch) - lower(stretch)) / 60)::bigint as minutes
    from (
      select interpreter_id, unnest(range_agg(tstzrange(starts_at, ends_at))) as run
      from {access.all_cancellations()} where percent > 0 group by interpreter_id
    ) paid
    cross join lateral (select lower(paid.run) as starts_at, upper(paid.run) as ends_at) wanted
    cross join lateral unnest(tstzmultirange(paid.run) - coalesce((
      select range_agg(tstzrange(place.starts_at, place.ends_at)) from {access.all_places()}
      where place.interpreter_id = paid.interpreter_id and place.status = 'held'
        and {place_overlaps_wanted}
    ), tstzmultirange())) stretch
    where upper(paid.run) > {from}
    """
  tx.page<Idle>(Period { ..period, from }.filter(rows), "starts_at, interpreter_id", paging.page())
}

// A place that's over, and that timesheets don't fully cover.
data Unworked is Json, Row {
  place_id: Int,
  session_id: Int,
  interpreter_id: Int,
  time: Span,
  unworked_minutes: Int,
}

fn unworked(_: Scheduler, edit tx: Tx, period: Period, paging: Paging) -> Page<Unworked> {
  var rows: sql.Rows<Unworked> = """
    select place.id as place_id, place.session_id, place.interpreter_id, place.starts_at,
      place.ends_at,
      (extract(epoch from place.ends_at - place.starts_at - coalesce((
        select sum(least(place.ends_at, sent.ends_at) - greatest(place.starts_at, sent.starts_at))
        from {access.all_timesheets()} sent
        where sent.interpreter_id = place.interpreter_id
          and {sent_overlaps_place}
      ), '0')) / 60)::bigint as unworked_minutes
    from {access.all_places()} where place.status = 'held' and place.ends_at <= {Clock.now()}
    """
  rows = period.filter(rows).where("unworked_minutes > 0")
  tx.page<Unworked>(rows, "starts_at, place_id", paging.page())
}

// Timesheets that run beyond what was booked.
fn unbooked(_: Scheduler, edit tx: Tx, period: Period, paging: Paging) -> Page<Matched> {
  rows = period.filter(timesheets.matched(access.all_timesheets().read_only()))
  tx.page<Matched>(rows.where("unbooked_minutes > 0"), "starts_at, id", paging.page())
}

// An account that has lines for a new statement.
data Unissued is Json, Row { account_id: Int, name: Text, role: Role, total_cents: Int }

fn unissued(_: Scheduler, edit tx: Tx, paging: Paging) -> Page<Unissued> {
  rows: sql.Rows<Unissued> = """
    select line.account_id, account.name, account.role, sum(line.cents)::bigint as total_cents
    from {access.all_lines()} join {access.all_accounts()} on account.id = line.account_id
    where line.statement_id is null group by line.account_id, account.name, account.role
    """
  tx.page<Unissued>(rows, "account_id", paging.page())
}
