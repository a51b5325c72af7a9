// The tables, and the rules that the database itself keeps.
import server/db
import server/idempotency_sql

pub type Migrations {}

// At startup the server runs any of these that it hasn't run before. To change a table, add a step
// at the end, and never edit one that has run.
pub Migrations is db.Schema {
  steps = [
    // Another app has another id, so neither starts on the other's database. Only change it if you
    // copy this project to begin a new app.
    db.app_id("38fdf20a6175dc82"),
    idempotency_sql.create_table,
    db.step(
      "create_account",
      """
        create table account (
          id bigserial primary key,
          name text not null,
          role text not null,
          token_hash bytea unique);
        insert into account (name, role) values ('admin', 'admin')
        """,
    ),
    db.step(
      "create_line",
      """
        create table line (
          id bigserial primary key,
          name text not null,
          name_key text not null unique)
        """,
    ),
    db.step(
      "create_capacity",
      """
        create table capacity (
          line_id bigint not null references line,
          first_day date not null,
          tonnes_per_day bigint not null check (tonnes_per_day between 0 and 1000000),
          primary key (line_id, first_day))
        """,
    ),
    db.step(
      "create_equipment_and_cause",
      """
        create table equipment (
          id bigserial primary key,
          name text not null,
          name_key text not null unique,
          kind text not null check (kind in ('equipment', 'gas_supply')));
        create table cause (
          id bigserial primary key,
          name text not null,
          name_key text not null unique)
        """,
    ),
  ]
}
