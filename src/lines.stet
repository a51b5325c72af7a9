// The plant's production lines, and what each can make when nothing limits it.
import error
import json { Json }
import sql { Row }
import time { Date }
import server/db { Page, Tx }
import server/http { Created }
import server/row
import server/row_ids { Id }
import server/verbs { Verbs }
import ./access { Engineer, Lines, Reader, Router }
import ./losses/slices { Rate }
import ./names { Name }
import ./queries { NoFilter, Paging }

pub fn add_routes(edit router: Router) {
  router.change("POST /lines", add_line)
  router.read("GET /lines", list_lines)
  router.change("PUT /lines/:line_id/capacities/:first_day", set_capacity)
  router.change("DELETE /lines/:line_id/capacities/:first_day", remove_capacity)
  router.query("GET /lines/:line_id/capacities", list_capacities)
}

pub data Line is Json, Row { id: Id<Lines>, name: Text }
data NewLine is Json { name: Name }

fn add_line(engineer: Engineer, edit tx: Tx, new: NewLine) -> Created<Line> {
  Created(row.required(tx.execute_one<Line>("""
    insert into {access.editable_lines(engineer)} (name, name_key)
    values ({new.name}, {names.key(new.name)}) returning *
    """)))
}

fn list_lines(_: Reader, request: http.Request, paging: Paging) -> Page<Line> {
  queries.validate_list<NoFilter>(request)
  db.page<Line>(access.lines(), "id", paging.page())
}

// Fails with 404 if there's no such line.
pub fn find(edit tx: Tx, id: Int) -> Line { error.found(tx.find<Line>(access.lines(), id)) }

// A capacity holds from its first day until the line's next one, so rerating a line leaves its
// earlier days as they were.
pub data Capacity is Json, Row { first_day: Date, tonnes_per_day: Rate }
data NewCapacity is Json { tonnes_per_day: Rate }

fn set_capacity(engineer: Engineer, edit tx: Tx, line_id: Int, first_day: Date, new: NewCapacity) {
  line = find(edit tx, line_id)
  tx.execute("""
    insert into {access.editable_capacities(engineer)} (line_id, first_day, tonnes_per_day)
    values ({line.id}, {first_day}, {new.tonnes_per_day})
    on conflict (line_id, first_day) do update set tonnes_per_day = excluded.tonnes_per_day
    """)
}

fn remove_capacity(engineer: Engineer, edit tx: Tx, line_id: Int, first_day: Date) {
  tx.must_change("""
    delete from {access.editable_capacities(engineer)}
    where line_id = {line_id} and first_day = {first_day}
    """)
}

fn list_capacities(
  _: Reader,
  edit tx: Tx,
  request: http.Request,
  line_id: Int,
  paging: Paging,
) -> Page<Capacity> {
  queries.validate_list<NoFilter>(request)
  line = find(edit tx, line_id)
  tx.page<Capacity>(access.capacities().where("line_id = {line.id}"), "first_day", paging.page())
}
