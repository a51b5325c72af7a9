// Looks up the equipment and the causes that a report may have to name.
import server/db { Tx }
import ./access
import ./catalog { Cause, Equipment }
import ./logbook { Logbook }
import ./plans { JobDetails }

pub type Index { equipment_by_id: Map<Int, Equipment>, causes_by_id: Map<Int, Cause> }
  claim every id, equipment in @equipment_by_id { equipment.id.value == id }
  claim every id, cause in @causes_by_id { cause.id.value == id }

// Reads those that some lines' limits or a plan's jobs refer to.
pub fn read(edit tx: Tx, books: [Logbook], jobs: [JobDetails] = []) -> Index {
  var equipment_ids = Set.of(jobs.filter_map(job => job.equipment_id))
  var cause_ids = Set.of(jobs.filter_map(job => job.cause_id))
  for book in books {
    for limit in book.limits {
      equipment_ids.add(limit.equipment_id)
      cause_ids.add(limit.cause_id)
    }
  }

  equipment =
    tx.all<Equipment>("select * from {access.equipment()} where id = any({equipment_ids.keys()})")
  causes = tx.all<Cause>("select * from {access.causes()} where id = any({cause_ids.keys()})")
  Index {
    equipment_by_id: Map.of(equipment, each => (each.id.value, each)),
    causes_by_id: Map.of(causes, each => (each.id.value, each)),
  }
}

pub fn Index.equipment(self, id: Int) -> Equipment {
  claim result.id.value == id

  @equipment_by_id.get(id) else panic("the index has the equipment that a report shows")
}

pub fn Index.cause(self, id: Int) -> Cause {
  claim result.id.value == id

  @causes_by_id.get(id) else panic("the index has the causes that a report shows")
}
