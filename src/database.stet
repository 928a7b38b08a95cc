// The tables, and the rules that the database itself keeps.
import server/db
import server/idempotency_sql

pub type Migrations {}

// At startup the server runs any of these that it hasn't run before. To change a table, add a step
// at the end, and never edit one that has run.
pub Migrations is db.Schema {
  steps = [
    db.app_id("f57554fdbb9340a7"),
    idempotency_sql.create_table,
    db.step(
      "create_account",
      """
        create table account (
          id bigserial primary key,
          name text not null,
          role text not null check (role in ('client', 'interpreter', 'scheduler')),
          hourly_cents bigint check (hourly_cents > 0),
          token_hash bytea unique,
          check ((role = 'scheduler') = (hourly_cents is null)));
        insert into account (name, role) values ('admin', 'scheduler')
        """,
    ),
  ]
}
