// The tables, and the rules that the database keeps whichever route or program writes to it.
import server/db
import server/idempotency_sql

pub type Migrations {}

// At startup the server runs any of these that it hasn't run before. To change a table, add a step
// at the end, and never edit one that has run.
pub Migrations is db.Schema {
  steps = [
    db.app_id("b80c6a334650d760"),
    idempotency_sql.create_table,
    db.step(
      "create_part",
      """
        create table part (code text primary key, name text not null);
        create unique index part_has_one_spelling on part (lower(code))
        """,
    ),
    db.step(
      "create_account",
      """
        create table account (
          id bigserial primary key,
          name text not null,
          role text not null check (role in ('technician', 'dispatcher', 'manager')),
          token_hash bytea unique);
        insert into account (name, role) values ('admin', 'manager')
        """,
    ),
    db.step(
      "create_symptom",
      """
        create table symptom (code text primary key, name text not null);
        create unique index symptom_has_one_spelling on symptom (lower(code))
        """,
    ),
    db.step(
      "create_van",
      """
        create table van (
          id bigserial primary key,
          name text not null,
          technician_id bigint unique references account,
          on_duty boolean not null default true,
          latitude float8 check (latitude between -90 and 90),
          longitude float8 check (longitude between -180 and 180),
          located_at timestamptz,
          check (num_nulls(latitude, longitude, located_at) in (0, 3)))
        """,
    ),
    db.step(
      "create_depot",
      """
        create table depot (
          id bigserial primary key,
          name text not null,
          latitude float8 not null check (latitude between -90 and 90),
          longitude float8 not null check (longitude between -180 and 180),
          parts text[] not null)
        """,
    ),
  ]
}
