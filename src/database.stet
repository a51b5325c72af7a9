// The tables, and the rules that the database itself keeps.
import server/db
import server/db_rules
import server/idempotency_sql

pub type Migrations {}

// At startup the server runs any of these that it hasn't run before. To change a table, add a step
// at the end, and never edit one that has run.
pub Migrations is db.Schema {
  steps = [
    // Another app has another id, so neither starts on the other's database. Only change it if you
    // copy this project to begin a new app.
    db.app_id("38fdf20a6175dc82"),
    idempotency_sql.create_table,
    db.step(
      "create_account",
      """
        create table account (
          id bigserial primary key,
          name text not null,
          role text not null,
          token_hash bytea unique);
        insert into account (name, role) values ('admin', 'admin')
        """,
    ),
    db.step(
      "create_line",
      """
        create table line (
          id bigserial primary key,
          name text not null,
          name_key text not null unique)
        """,
    ),
    db.step(
      "create_capacity",
      """
        create table capacity (
          line_id bigint not null references line,
          first_day date not null,
          tonnes_per_day bigint not null check (tonnes_per_day between 0 and 1000000),
          primary key (line_id, first_day))
        """,
    ),
    db.step(
      "create_equipment_and_cause",
      """
        create table equipment (
          id bigserial primary key,
          name text not null,
          name_key text not null unique,
          kind text not null check (kind in ('equipment', 'gas_supply')));
        create table cause (
          id bigserial primary key,
          name text not null,
          name_key text not null unique)
        """,
    ),
    // A limit that was logged twice would take two shares of its item's part. The ids are compared
    // as ranges, since an exclusion on plain numbers needs an extension.
    db.step(
      "create_line_limit",
      """
        create table line_limit (
          id bigserial primary key,
          line_id bigint not null references line,
          equipment_id bigint not null references equipment,
          cause_id bigint not null references cause,
          tonnes_per_day bigint not null check (tonnes_per_day between 0 and 1000000),
          starts_at timestamptz not null,
          ends_at timestamptz check (ends_at > starts_at),
          note text not null,
          logged_by bigint not null references account,
          constraint limit_logged_once exclude using gist (
            tstzrange(starts_at, ends_at) with &&,
            int8range(line_id, line_id, '[]') with &&,
            int8range(equipment_id, equipment_id, '[]') with &&,
            int8range(cause_id, cause_id, '[]') with &&,
            int8range(tonnes_per_day, tonnes_per_day, '[]') with &&));
        create index limit_by_line on line_limit (line_id, id)
        """,
    ),
    db.step(
      "create_output",
      """
        create table output (
          line_id bigint not null references line,
          day date not null,
          tonnes bigint not null check (tonnes between 0 and 1000000),
          logged_by bigint not null references account,
          primary key (line_id, day))
        """,
    ),
    db_rules.always(
      "output_has_capacity",
      "output",
      "exists (select 1 from capacity where line_id = output.line_id and first_day <= output.day)",
      message: "A line needs a capacity for every day that has an output.",
    ),
    // The first account's token is ADMIN_TOKEN. A stored one would outlast a change to that.
    db.step(
      "first_admin_has_no_stored_token",
      """
        update account set token_hash = null where id = 1;
        alter table account
          add constraint first_admin_has_no_stored_token check (id <> 1 or token_hash is null)
        """,
    ),
    db.step(
      "create_plant_clock",
      """
        create table plant_clock (
          is_only_row boolean primary key default true check (is_only_row),
          time_zone text not null,
          day_starts_at time not null)
        """,
    ),
    db.step(
      "create_plan",
      """
        create table plan (
          id bigserial primary key,
          name text not null,
          name_key text not null constraint plan_named_once unique);
        create table plan_job (
          plan_id bigint not null references plan on delete cascade,
          position bigint not null check (position between 0 and 19),
          equipment_id bigint references equipment,
          cause_id bigint references cause,
          line_id bigint references line,
          tonnes_per_day bigint check (tonnes_per_day between 0 and 1000000),
          primary key (plan_id, position),
          check (equipment_id is not null or cause_id is not null))
        """,
    ),
    db.step(
      "add_output_capacity",
      """
        alter table output
          add column capacity_per_day bigint check (capacity_per_day between 0 and 1000000)
        """,
    ),
  ]
}
