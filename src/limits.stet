// The operators' log of the periods when equipment or a gas supply limited a line.
import error
import json { Json }
import sql { Row }
import server/db { Page, Tx }
import server/http { Created }
import server/row
import server/row_ids { Id }
import server/verbs { Verbs }
import ./access { Limits, Operator, Reader, Router }
import ./catalog { Cause, Equipment }
import ./losses/slices { Rate }
import ./queries { Paging }
import ./refusals { check_exists }

pub fn add_routes(edit router: Router) {
  router.change("POST /limits", log_limit)
  router.read("GET /limits", list_limits)
  router.read("GET /limits/:id", show_limit)
  router.change("PATCH /limits/:id", correct_limit)
  router.change("DELETE /limits/:id", remove_limit)
}

type Note = Text where it.char_count() <= 2000

// What an operator may write. `tonnes_per_day` is what the line could still make, so 0 is a stop.
data Details is Json, Row {
  line_id: Int,
  equipment_id: Int,
  cause_id: Int,
  tonnes_per_day: Rate,
  starts_at: Moment,
  ends_at: Moment? = none,
  note: Note = "",
}

data Entry is Row {
  id: Id<Limits>,
  line_id: Int,
  equipment_id: Int,
  cause_id: Int,
  tonnes_per_day: Rate,
  starts_at: Moment,
  ends_at: Moment?,
  note: Text,
  logged_by: Int,  // The account that wrote it last.
}

Entry is Json { writes_null = true }

// A line's writers take turns, since two copies of a limit that are saved at once can deadlock on
// `limit_logged_once`.
fn Details.lock_and_validate(self, edit tx: Tx) {
  check_exists("line_id", access.lock_line(edit tx, @line_id))
  check_exists("equipment_id", tx.find<Equipment>(access.equipment(), @equipment_id))
  check_exists("cause_id", tx.find<Cause>(access.causes(), @cause_id))
  if @ends_at is some(end) and end <= @starts_at {
    fail error.with_field(error.bad_request("A limit has to end after it starts."), "ends_at")
  }
}

fn log_limit(operator: Operator, edit tx: Tx, new: Details) -> Created<Entry> {
  new.lock_and_validate(edit tx)
  Created(row.required(tx.execute_one<Entry>("""
    insert into {access.editable_limits(operator)}
      (line_id, equipment_id, cause_id, tonnes_per_day, starts_at, ends_at, note, logged_by)
    values ({new.line_id}, {new.equipment_id}, {new.cause_id}, {new.tonnes_per_day},
      {new.starts_at}, {new.ends_at}, {new.note}, {operator.account_id})
    returning *
    """)))
}

// `from` and `to` pick the limits that were in force at some time between them.
data Filter is http.Query { line_id: Int?, from: Moment?, to: Moment?, has_end: Bool? }

fn list_limits(_: Reader, request: http.Request, filter: Filter, paging: Paging) -> Page<Entry> {
  queries.validate_list<Filter>(request)
  if filter.from is some(from) and filter.to is some(to) and to < from {
    fail error.with_field(error.bad_request("A range can't end before it starts."), "to")
  }

  var rows = access.limits()
  if filter.line_id is some(id) { rows = rows.where("line_id = {id}") }
  if filter.from is some(from) { rows = rows.where("ends_at is null or ends_at > {from}") }
  if filter.to is some(to) { rows = rows.where("starts_at < {to}") }
  if filter.has_end is some(has_end) { rows = rows.where("(ends_at is not null) = {has_end}") }
  db.page<Entry>(rows, "id", paging.page())
}

fn show_limit(_: Reader, id: Int) -> Entry { error.found(db.find<Entry>(access.limits(), id)) }

data Editable is Row { id: Int, details: Details, logged_by: Int }

fn correct_limit(operator: Operator, edit tx: Tx, id: Int, patch: http.Patch<Details>) -> Entry {
  rows = access.editable_limits(operator)
  before = error.found(tx.find<Editable>(rows, id))
  details = patch.applied_to(before.details)
  details.lock_and_validate(edit tx)
  tx.save(rows, before, Editable { id, details, logged_by: operator.account_id })
  row.required(tx.find<Entry>(rows, id))
}

fn remove_limit(operator: Operator, edit tx: Tx, id: Int) {
  tx.must_change("delete from {access.editable_limits(operator)} where id = {id}")
}
