// The operators' log of what each line made each day.
import error
import json { Json }
import sql { Row }
import time { Date }
import server/db { Page, Tx }
import server/http
import server/row
import server/verbs { Verbs }
import ./access { Operator, Reader, Router }
import ./calendar
import ./lines
import ./losses/slices { Rate }
import ./queries { Paging }

pub fn add_routes(edit router: Router) {
  router.change("PUT /lines/:line_id/outputs/:day", log_output)
  router.change("DELETE /lines/:line_id/outputs/:day", remove_output)
  router.query("GET /lines/:line_id/outputs", list_outputs)
}

// `capacity_per_day` replaces the line's usual capacity for that day alone.
data NewOutput is Json { tonnes: Rate, capacity_per_day: Rate? = none }
data OwnCapacity is Row { capacity_per_day: Rate? }

fn log_output(operator: Operator, edit tx: Tx, line_id: Int, day: Date, new: NewOutput) {
  line = lines.find(edit tx, line_id)

  // Part of a day's output would show a shortfall that hasn't happened.
  if not calendar.of_plant().has_ended(day, Clock.now()) {
    fail error.conflict("That day hasn't ended yet.", code: "day_not_over")
  }

  // The caller's right depends on the capacity that the day had, and `returning` only gives a row
  // as it now is. So the first write leaves that column alone, to learn it and to lock the row in
  // one statement, which is all that most outputs need. A refusal rolls that write back. A date
  // that the database can't store also gets its 400 here, before any 403.
  rows = access.editable_outputs(operator)
  before = row.required(tx.execute_one<OwnCapacity>("""
    insert into {rows} (line_id, day, tonnes, logged_by)
    values ({line.id}, {day}, {new.tonnes}, {operator.account_id})
    on conflict (line_id, day) do update set tonnes = excluded.tonnes, logged_by = excluded.logged_by
    returning capacity_per_day
    """))

  access.check_capacity_change(operator, before.capacity_per_day, new.capacity_per_day)
  if new.capacity_per_day != before.capacity_per_day {
    tx.execute("""
      update {rows} set capacity_per_day = {new.capacity_per_day}
      where line_id = {line.id} and day = {day}
      """)
  }
}

fn remove_output(operator: Operator, edit tx: Tx, line_id: Int, day: Date) {
  before = error.found(tx.execute_one<OwnCapacity>("""
    delete from {access.editable_outputs(operator)} where line_id = {line_id} and day = {day}
    returning capacity_per_day
    """))

  access.check_capacity_change(operator, before.capacity_per_day, none)
}

data Output is Json, Row { day: Date, tonnes: Rate, capacity_per_day: Rate?, logged_by: Int }
data Filter is http.Query { from: Date? }

fn list_outputs(
  _: Reader,
  edit tx: Tx,
  request: http.Request,
  line_id: Int,
  filter: Filter,
  paging: Paging,
) -> Page<Output> {
  queries.validate_list<Filter>(request)
  line = lines.find(edit tx, line_id)
  var rows = access.outputs().where("line_id = {line.id}")
  if filter.from is some(from) { rows = rows.where("day >= {from}") }
  tx.page<Output>(rows, "day", paging.page())
}
