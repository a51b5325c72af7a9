// The operators' log of what each line made each day.
import error
import json { Json }
import sql { Row }
import time { Date }
import server/db { Page, Tx }
import server/http
import server/verbs { Verbs }
import ./access { Operator, Reader, Router }
import ./calendar
import ./lines
import ./losses/slices { Rate }
import ./queries { Paging }

pub fn add_routes(edit router: Router) {
  router.change("PUT /lines/:line_id/outputs/:day", log_output)
  router.change("DELETE /lines/:line_id/outputs/:day", remove_output)
  router.query("GET /lines/:line_id/outputs", list_outputs)
}

data NewOutput is Json { tonnes: Rate }

fn log_output(operator: Operator, edit tx: Tx, line_id: Int, day: Date, new: NewOutput) {
  line = lines.find(edit tx, line_id)

  // Part of a day's output would show a shortfall that hasn't happened.
  if not calendar.of_plant().has_ended(day, Clock.now()) {
    fail error.conflict("That day hasn't ended yet.", code: "day_not_over")
  }

  tx.execute("""
    insert into {access.editable_outputs(operator)} (line_id, day, tonnes, logged_by)
    values ({line.id}, {day}, {new.tonnes}, {operator.account_id})
    on conflict (line_id, day) do update set tonnes = excluded.tonnes, logged_by = excluded.logged_by
    """)
}

fn remove_output(operator: Operator, edit tx: Tx, line_id: Int, day: Date) {
  tx.must_change(
    "delete from {access.editable_outputs(operator)} where line_id = {line_id} and day = {day}"
  )
}

data Output is Json, Row { day: Date, tonnes: Rate, logged_by: Int }
data Filter is http.Query { from: Date? }

fn list_outputs(
  _: Reader,
  edit tx: Tx,
  request: http.Request,
  line_id: Int,
  filter: Filter,
  paging: Paging,
) -> Page<Output> {
  queries.check_list_names<Filter>(request)
  line = lines.find(edit tx, line_id)
  var rows = access.outputs().where("line_id = {line.id}")
  if filter.from is some(from) { rows = rows.where("day >= {from}") }
  tx.page<Output>(rows, "day", paging.page())
}
