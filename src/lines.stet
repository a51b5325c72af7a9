// The plant's production lines.
import json { Json }
import sql { Row }
import server/db { Tx }
import server/http { Created }
import server/row_ids { Id }
import server/verbs { Verbs }
import ./access { Engineer, Lines }
import ./names { Name }

pub fn add_routes(edit router: http.Router<Text>) { router.change("POST /lines", add_line) }

data Line is Json, Row { id: Id<Lines>, name: Text }
data NewLine is Json { name: Name }

fn add_line(engineer: Engineer, edit tx: Tx, new: NewLine) -> Created<Line> {
  line = tx.execute_one<Line>("""
    insert into {access.editable_lines(engineer)} (name, name_key)
    values ({new.name}, {names.key(new.name)})
    on conflict (name_key) do nothing returning *
    """)
    else fail names.taken()

  Created(line)
}
