// The equipment and the causes that operators choose from when they log a limit.
import json { Json }
import sql { Row }
import server/db { Page, Tx }
import server/http { Created }
import server/row_ids { Id }
import server/verbs { Verbs }
import ./access { Causes, Engineer, EquipmentItems, Reader, Router }
import ./losses/slices { Limit }
import ./names { Name }
import ./queries { NoFilter, Paging }

pub fn add_routes(edit router: Router) {
  router.change("POST /equipment", add_equipment)
  router.read("GET /equipment", list_equipment)
  router.change("POST /causes", add_cause)
  router.read("GET /causes", list_causes)
}

// A gas supply is listed with the equipment, so that one ranking compares them. Either may limit
// any line.
pub type Kind = equipment | gas_supply
pub Kind is Json
pub Kind is Row

pub data Equipment is Json, Row { id: Id<EquipmentItems>, name: Text, kind: Kind }
data NewEquipment is Json { name: Name, kind: Kind = :equipment }

fn add_equipment(engineer: Engineer, edit tx: Tx, new: NewEquipment) -> Created<Equipment> {
  equipment = tx.execute_one<Equipment>("""
    insert into {access.editable_equipment(engineer)} (name, name_key, kind)
    values ({new.name}, {names.key(new.name)}, {new.kind})
    on conflict (name_key) do nothing returning *
    """)
    else fail names.taken()

  Created(equipment)
}

fn list_equipment(_: Reader, request: http.Request, paging: Paging) -> Page<Equipment> {
  queries.check_list_names<NoFilter>(request)
  db.page<Equipment>(access.equipment(), "id", paging.page())
}

pub data Cause is Json, Row { id: Id<Causes>, name: Text }
data NewCause is Json { name: Name }

fn add_cause(engineer: Engineer, edit tx: Tx, new: NewCause) -> Created<Cause> {
  cause = tx.execute_one<Cause>("""
    insert into {access.editable_causes(engineer)} (name, name_key)
    values ({new.name}, {names.key(new.name)})
    on conflict (name_key) do nothing returning *
    """)
    else fail names.taken()

  Created(cause)
}

fn list_causes(_: Reader, request: http.Request, paging: Paging) -> Page<Cause> {
  queries.check_list_names<NoFilter>(request)
  db.page<Cause>(access.causes(), "id", paging.page())
}

// The equipment and the causes that some limits or jobs refer to, for a report to show.
pub type Index { equipment_by_id: Map<Int, Equipment>, causes_by_id: Map<Int, Cause> }
  claim every id, equipment in @equipment_by_id { equipment.id.value == id }
  claim every id, cause in @causes_by_id { cause.id.value == id }

pub fn index_of(edit tx: Tx, limits: [Limit]) -> Index {
  var equipment_ids = Set<Int>(), cause_ids = Set<Int>()
  for limit in limits {
    equipment_ids.add(limit.equipment_id)
    cause_ids.add(limit.cause_id)
  }

  index_of_ids(edit tx, equipment_ids, cause_ids)
}

pub fn index_of_ids(edit tx: Tx, equipment_ids: Set<Int>, cause_ids: Set<Int>) -> Index {
  equipment =
    tx.all<Equipment>("select * from {access.equipment()} where id = any({equipment_ids.keys()})")
  causes = tx.all<Cause>("select * from {access.causes()} where id = any({cause_ids.keys()})")
  Index {
    equipment_by_id: Map.of(equipment, each => (each.id.value, each)),
    causes_by_id: Map.of(causes, each => (each.id.value, each)),
  }
}

pub fn Index.equipment(self, id: Int) -> Equipment {
  claim result.id.value == id

  @equipment_by_id.get(id) else panic("the index has the equipment that a report shows")
}

pub fn Index.cause(self, id: Int) -> Cause {
  claim result.id.value == id

  @causes_by_id.get(id) else panic("the index has the causes that a report shows")
}
