// The tables, and the rules that the database itself keeps.
import server/db
import server/idempotency_sql

pub type Migrations {}

// At startup the server runs any of these that it hasn't run before. To change a table, add a step
// at the end, and never edit one that has run.
pub Migrations is db.Schema {
  steps = [
    db.app_id("f57554fdbb9340a7"),
    idempotency_sql.create_table,
    db.step(
      "create_account",
      """
        create table account (
          id bigserial primary key,
          name text not null,
          role text not null check (role in ('client', 'interpreter', 'scheduler')),
          hourly_cents bigint check (hourly_cents > 0),
          token_hash bytea unique,
          check ((role = 'scheduler') = (hourly_cents is null)));
        insert into account (name, role) values ('admin', 'scheduler')
        """,
    ),
    db.step(
      "create_agency",
      """
        create table agency (id bigint primary key check (id = 1), terms jsonb not null);
        insert into agency values (1, '\{
          "cancellation": [\{"under_hours": 24, "percent": 100}, \{"under_hours": 48, "percent": 50}],
          "team_over_minutes": 60,
          "solo_premium_percent": 50}')
        """,
    ),
    db.step(
      "create_booking",
      """
        create table booking (
          id bigserial primary key,
          client_id bigint not null references account,
          title text not null,
          hourly_cents bigint not null check (hourly_cents > 0),
          terms jsonb not null);
        create index booking_by_client on booking (client_id, id);
        create table session (
          id bigserial primary key,
          booking_id bigint not null references booking,
          starts_at timestamptz not null,
          ends_at timestamptz not null check (ends_at > starts_at),
          team_size bigint not null check (team_size in (1, 2)),
          is_canceled boolean not null default false);
        create index session_by_booking on session (booking_id);
        create index session_by_time on session (starts_at, id)
        """,
    ),
  ]
}
