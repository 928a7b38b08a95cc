// Finds, saves and lists sessions.
import error
import json { Json }
import sql { Row }
import server/db { Page, Tx }
import server/http
import server/owned
import server/verbs { Verbs }
import ./access { Caller }
import ./overlaps { Period }
import ./places { Place }
import ./rules/fees { Cancellation }
import ./rules/money { HourlyCents }
import ./rules/span { Span }
import ./rules/supply
import ./rules/team { Member }
import ./rules/terms { TeamSize, Terms }

pub fn add_routes(edit router: http.Router<Text>) { router.query("GET /sessions", list_sessions) }

// A session, with what its booking agreed.
pub data Session is Row {
  id: Int,
  time: Span,
  team_size: TeamSize,
  counted_as_supplied: List<Int>,
  is_canceled: Bool,
  client_id: Int,
  hourly_cents: HourlyCents,
  terms: json.AsText<Terms>,
}

// This finds anyone's, so check first that the caller may reach it.
pub fn find(edit tx: Tx, id: Int) -> Session {
  find_among(edit tx, access.all_sessions().read_only(), id)
}

pub fn find_visible(edit tx: Tx, caller: Caller, id: Int) -> Session {
  find_among(edit tx, access.visible_sessions(caller), id)
}

fn find_among(edit tx: Tx, sessions: sql.Rows<access.Sessions>, id: Int) -> Session {
  error.found(tx.one<Session>("""
    select session.*, booking.client_id, booking.hourly_cents, booking.terms
    from {sessions} join {access.all_bookings()} on booking.id = session.booking_id
    where session.id = {id}
    """))
}

pub fn Session.check_not_canceled(self) {
  if @is_canceled {
    fail error.conflict("The session is canceled.", code: "canceled")
  }
}

// ## Changing one

// A change of time is what picks who's counted as supplied, and `joined_by` ends that for one of
// them. `held` and `canceled` are the session's from before the change.
pub fn Session.changed_by(
  self,
  change: team.Change,
  now: Moment,
  held: [Place],
  canceled: [Cancellation],
) -> Session {
  counted_as_supplied = supply.counted_after_change(
    @counted_as_supplied,
    @team_size,
    held.map(place => place.interpreter_id),
    canceled,
    now,
    change.after,
  )
  Session { ..self, time: change.after, team_size: change.size, counted_as_supplied }
}

// Someone who's back on the team has to be there, and gains nothing by leaving it again.
pub fn Session.joined_by(self, interpreter_id: Int) -> Session {
  Session { ..self, counted_as_supplied: @counted_as_supplied.filter(who => who != interpreter_id) }
}

// What the booking agreed never changes, so this writes only the session's own fields.
pub fn save(edit tx: Tx, before: Session, after: Session) {
  if after == before { return }
  tx.must_change("""
    update {access.all_sessions()}
    set starts_at = {after.time.starts_at()}, ends_at = {after.time.ends_at()},
      team_size = {after.team_size}, counted_as_supplied = {after.counted_as_supplied}::bigint[],
      is_canceled = {after.is_canceled}
    where id = {before.id}
    """)
}

// ## Showing them

pub data SessionView is Json, Row {
  id: Int,
  booking_id: Int,
  time: Span,
  team_size: TeamSize,
  is_canceled: Bool,
  interpreter_ids: List<Int>,
  team: json.AsText<List<Member>>,
}

pub fn views(sessions: sql.Rows<access.Sessions>) -> sql.Rows<SessionView> {
  """
    select id, booking_id, starts_at, ends_at, team_size, is_canceled,
      array(
        select place.interpreter_id from {access.all_places()}
        where place.session_id = session.id and place.status = 'held' order by place.id
      ) as interpreter_ids,
      array_to_json(array(
        select json_build_object('interpreter_id', place.interpreter_id, 'time', json_build_object(
          'starts_at', to_char(place.starts_at at time zone 'UTC', 'YYYY-MM-DD"T"HH24:MI:SS"Z"'),
          'ends_at', to_char(place.ends_at at time zone 'UTC', 'YYYY-MM-DD"T"HH24:MI:SS"Z"')))
        from {access.all_places()}
        where place.session_id = session.id and place.status = 'held' order by place.id
      )) as team
    from {sessions}
    """
}

pub fn view(edit tx: Tx, caller: Caller, id: Int) -> SessionView {
  error.found(tx.find<SessionView>(views(access.visible_sessions(caller)), id))
}

pub fn of_booking(edit tx: Tx, caller: Caller, booking_id: Int) -> List<SessionView> {
  tx.all<SessionView>("""
    select * from {views(access.visible_sessions(caller))} as session
    where booking_id = {booking_id} order by starts_at, id
    """)
}

fn list_sessions(
  caller: Caller,
  edit tx: Tx,
  period: Period,
  paging: owned.Wanted<500>,
) -> Page<SessionView> {
  rows = period.filter(views(access.visible_sessions(caller)))
  tx.page<SessionView>(rows, "starts_at, id", paging.page())
}
