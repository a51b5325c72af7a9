// The equipment and the causes that operators choose from when they log a limit.
import json { Json }
import sql { Row }
import server/db { Page, Tx }
import server/http { Created }
import server/row
import server/row_ids { Id }
import server/verbs { Verbs }
import ./access { Causes, Engineer, EquipmentItems, Reader, Router }
import ./names { Name }
import ./queries { NoFilter, Paging }

pub fn add_routes(edit router: Router) {
  router.change("POST /equipment", add_equipment)
  router.read("GET /equipment", list_equipment)
  router.change("POST /causes", add_cause)
  router.read("GET /causes", list_causes)
}

// A gas supply is listed with the equipment, so that one ranking compares them. Either may limit
// any line.
pub type Kind = equipment | gas_supply
pub Kind is Json
pub Kind is Row

pub data Equipment is Json, Row { id: Id<EquipmentItems>, name: Text, kind: Kind }
data NewEquipment is Json { name: Name, kind: Kind = :equipment }

fn add_equipment(engineer: Engineer, edit tx: Tx, new: NewEquipment) -> Created<Equipment> {
  Created(row.required(tx.execute_one<Equipment>("""
    insert into {access.editable_equipment(engineer)} (name, name_key, kind)
    values ({new.name}, {names.key(new.name)}, {new.kind}) returning *
    """)))
}

fn list_equipment(_: Reader, request: http.Request, paging: Paging) -> Page<Equipment> {
  queries.validate_list<NoFilter>(request)
  db.page<Equipment>(access.equipment(), "id", paging.page())
}

pub data Cause is Json, Row { id: Id<Causes>, name: Text }
data NewCause is Json { name: Name }

fn add_cause(engineer: Engineer, edit tx: Tx, new: NewCause) -> Created<Cause> {
  Created(row.required(tx.execute_one<Cause>("""
    insert into {access.editable_causes(engineer)} (name, name_key)
    values ({new.name}, {names.key(new.name)}) returning *
    """)))
}

fn list_causes(_: Reader, request: http.Request, paging: Paging) -> Page<Cause> {
  queries.validate_list<NoFilter>(request)
  db.page<Cause>(access.causes(), "id", paging.page())
}
