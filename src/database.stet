// The tables, and the rules that the database itself keeps.
import server/db
import server/db_rules
import server/idempotency_sql

pub type Migrations {}

// At startup the server runs any of these that it hasn't run before. To change a table, add a step
// at the end, and never edit one that has run.
pub Migrations is db.Schema {
  steps = [
    db.app_id("f57554fdbb9340a7"),
    idempotency_sql.create_table,
    db.step(
      "create_account",
      """
        create table account (
          id bigserial primary key,
          name text not null,
          role text not null check (role in ('client', 'interpreter', 'scheduler')),
          hourly_cents bigint check (hourly_cents > 0),
          token_hash bytea unique,
          check ((role = 'scheduler') = (hourly_cents is null)));
        insert into account (name, role) values ('admin', 'scheduler')
        """,
    ),
    db.step(
      "create_agency",
      """
        create table agency (id bigint primary key check (id = 1), terms jsonb not null);
        insert into agency values (1, '\{
          "cancellation": [\{"under_hours": 24, "percent": 100}, \{"under_hours": 48, "percent": 50}],
          "team_over_minutes": 60,
          "solo_premium_percent": 50}')
        """,
    ),
    db.step(
      "create_booking",
      """
        create table booking (
          id bigserial primary key,
          client_id bigint not null references account,
          title text not null,
          hourly_cents bigint not null check (hourly_cents > 0),
          terms jsonb not null);
        create index booking_by_client on booking (client_id, id);
        create table session (
          id bigserial primary key,
          booking_id bigint not null references booking,
          starts_at timestamptz not null,
          ends_at timestamptz not null check (ends_at > starts_at),
          team_size bigint not null check (team_size in (1, 2)),
          is_canceled boolean not null default false);
        create index session_by_booking on session (booking_id);
        create index session_by_time on session (starts_at, id)
        """,
    ),
    db.step(
      "create_place",
      """
        create table place (
          id bigserial primary key,
          session_id bigint not null references session,
          interpreter_id bigint not null references account,
          starts_at timestamptz not null,
          ends_at timestamptz not null check (ends_at > starts_at),
          hourly_cents bigint not null check (hourly_cents > 0),
          status text not null default 'held' check (status in ('held', 'released', 'withdrawn')),
          constraint one_place_at_a_time exclude using gist (
            int8range(interpreter_id, interpreter_id, '[]') with &&,
            tstzrange(starts_at, ends_at) with &&) where (status = 'held'));
        create index place_by_session on place (session_id);
        create index place_by_interpreter on place (interpreter_id, starts_at);
        create index place_by_time on place (starts_at, id)
        """,
    ),
    db_rules.always(
      "team_fits",
      "session",
      """
        (select count(*) from place where session_id = session.id and status = 'held')
          <= case when is_canceled then 0 else team_size end
        """,
    ),
    db_rules.always(
      "places_follow_their_session",
      "session",
      """
        not exists (
          select 1 from place where session_id = session.id and status = 'held'
            and (starts_at <> session.starts_at or ends_at <> session.ends_at))
        """,
    ),
    db.step(
      "create_timesheet",
      """
        create table timesheet (
          id bigserial primary key,
          interpreter_id bigint not null references account,
          starts_at timestamptz not null,
          ends_at timestamptz not null check (ends_at > starts_at),
          constraint reported_once exclude using gist (
            int8range(interpreter_id, interpreter_id, '[]') with &&,
            tstzrange(starts_at, ends_at) with &&));
        create index timesheet_by_interpreter on timesheet (interpreter_id, starts_at);
        create index timesheet_by_time on timesheet (starts_at, id)
        """,
    ),
    db.step(
      "create_cancellation",
      """
        alter table place add column least_percent bigint not null default 0;
        create table cancellation (
          id bigserial primary key,
          session_id bigint not null references session,
          interpreter_id bigint not null references account,
          starts_at timestamptz not null,
          ends_at timestamptz not null check (ends_at > starts_at),
          hourly_cents bigint not null check (hourly_cents > 0),
          percent bigint not null check (percent between 0 and 100),
          payer text not null check (payer in ('client', 'agency')),
          canceled_at timestamptz not null);
        create index cancellation_by_session on cancellation (session_id);
        create index cancellation_by_interpreter on cancellation (interpreter_id, starts_at);
        create index cancellation_by_time on cancellation (starts_at)
        """,
    ),
    db_rules.on_update(
      "a_promise_is_final",
      "cancellation",
      """
        new.payer = 'agency' and new.id = old.id and new.session_id = old.session_id
          and new.interpreter_id = old.interpreter_id and new.starts_at = old.starts_at
          and new.ends_at = old.ends_at and new.hourly_cents = old.hourly_cents
          and new.percent = old.percent
        """,
    ),
    db_rules.on_delete("a_promise_is_kept", "cancellation", "false"),
    db.step(
      "create_line",
      """
        create table line (
          id bigserial primary key,
          session_id bigint not null references session,
          account_id bigint not null references account,
          statement_id bigint,
          interpreter_id bigint not null references account,
          kind text not null check (kind in ('work', 'solo_premium', 'cancellation_fee', 'offset')),
          starts_at timestamptz not null,
          ends_at timestamptz not null,
          minutes bigint not null,
          hourly_cents bigint not null,
          percent bigint not null,
          cents bigint not null);
        create index line_by_session on line (session_id);
        create index line_by_account on line (account_id, id)
        """,
    ),
    db.step(
      "create_statement",
      """
        create table statement (
          id bigserial primary key,
          account_id bigint not null references account,
          kind text not null check (kind in ('bill', 'credit', 'pay')),
          issued_at timestamptz not null,
          total_cents bigint not null,
          unique (account_id, id));
        alter table line add foreign key (account_id, statement_id) references statement (account_id, id);
        create index line_by_statement on line (statement_id, id);
        create index unissued_line_by_account on line (account_id) where statement_id is null
        """,
    ),
    db_rules.always(
      "statement_adds_up",
      "statement",
      "total_cents = (select sum(cents) from line where statement_id = statement.id)",
    ),
    db_rules.on_update("a_statement_is_final", "statement", "false"),
    db_rules.on_update("an_issued_line_is_final", "line", "old.statement_id is null"),
    db_rules.on_delete("an_issued_line_is_kept", "line", "old.statement_id is null"),
    db.step(
      "add_counted_as_supplied",
      "alter table session add column counted_as_supplied bigint[] not null default '\{}'",
    ),
    // An older build would stretch every place over its whole session.
    db.step(
      "places_have_their_own_time",
      """
        create unique index one_place_on_a_session on place (session_id, interpreter_id)
          where status = 'held'
        """,
    ).block_rollback(),
    // A session has the most interpreters at the start of one of its places.
    db_rules.always(
      "team_fits_each_minute",
      "session",
      """
        not exists (
          select 1 from place where place.session_id = session.id and place.status = 'held'
            and (
              select count(*) from place other
              where other.session_id = session.id and other.status = 'held'
                and other.starts_at <= place.starts_at and other.ends_at > place.starts_at
            ) > case when session.is_canceled then 0 else session.team_size end)
        """,
    ),
    db_rules.always(
      "places_are_within_their_session",
      "session",
      """
        not exists (
          select 1 from place where session_id = session.id and status = 'held'
            and (starts_at < session.starts_at or ends_at > session.ends_at))
        """,
    ),
    db_rules.drop("team_fits"),
    db_rules.drop("places_follow_their_session"),
    // An older build would take back what a corrected rate had added to a fee.
    db.step(
      "add_cancellation_place",
      "alter table cancellation add column place_id bigint references place",
    ).block_rollback(),
    db_rules.drop("a_promise_is_final"),
    // Only held places' fees are matched, and the others are left without one. Until now, a fee
    // always had its place's rate, and a released place's last fee had exactly its time.
    db.step(
      "fill_cancellation_place",
      """
        update cancellation fee set place_id = held.id from place held
        where held.status = 'held' and held.session_id = fee.session_id
          and held.interpreter_id = fee.interpreter_id
          and not exists (
            select 1 from cancellation later
            where later.session_id = fee.session_id and later.interpreter_id = fee.interpreter_id
              and later.id >= fee.id and later.hourly_cents <> held.hourly_cents)
          and not exists (
            select 1 from place gone
            where gone.status = 'released' and gone.session_id = fee.session_id
              and gone.interpreter_id = fee.interpreter_id
            group by gone.starts_at, gone.ends_at, gone.hourly_cents
            having count(*) > (
              select count(*) from cancellation earlier
              where earlier.session_id = fee.session_id and earlier.interpreter_id = fee.interpreter_id
                and earlier.id < fee.id and earlier.hourly_cents = gone.hourly_cents
                and earlier.starts_at = gone.starts_at and earlier.ends_at = gone.ends_at))
        """,
    ),
    db_rules.on_update(
      "a_promise_is_final_with_its_place",
      "cancellation",
      """
        new.payer = 'agency' and new.id = old.id and new.session_id = old.session_id
          and new.interpreter_id = old.interpreter_id and new.starts_at = old.starts_at
          and new.ends_at = old.ends_at and new.hourly_cents = old.hourly_cents
          and new.percent = old.percent and new.place_id is not distinct from old.place_id
        """,
    ),
    // Work used to offset the first fee, even if its own session had one. This pairs the sessions
    // that an offset may move between, in both orders. An older build would move it back.
    db.step(
      "create_old_offset",
      """
        create table old_offset (
          session_id bigint not null references session,
          other_id bigint not null references session,
          primary key (session_id, other_id));
        insert into old_offset
        select distinct pair.*
        from place
        join cancellation own on own.session_id = place.session_id
          and own.interpreter_id = place.interpreter_id
        join cancellation earlier on earlier.interpreter_id = own.interpreter_id
          and earlier.starts_at > own.starts_at - interval '24 hours'
          and earlier.starts_at < own.ends_at and earlier.ends_at > own.starts_at
        cross join lateral (
          values (own.session_id, earlier.session_id), (earlier.session_id, own.session_id)) pair
        where place.status = 'held' and own.percent > 0 and earlier.percent > 0
          and earlier.id < own.id and earlier.session_id <> own.session_id
          and exists (
            select 1 from timesheet sent
            where sent.interpreter_id = own.interpreter_id
              and sent.starts_at > own.starts_at - interval '24 hours' and sent.starts_at < own.ends_at
              and greatest(sent.starts_at, place.starts_at, own.starts_at, earlier.starts_at)
                < least(sent.ends_at, place.ends_at, own.ends_at, earlier.ends_at))
        """,
    ).block_rollback(),
    // `withdrawn` is the time that was given up from a place, and not assigned again. An older
    // build wouldn't keep it up to date.
    db.step(
      "add_place_withdrawn",
      """
        alter table place add column withdrawn tstzmultirange not null default '\{}',
          add constraint withdrawn_time_is_not_held
            check (not (withdrawn && tstzrange(starts_at, ends_at)))
        """,
    ).block_rollback(),
  ]
}
