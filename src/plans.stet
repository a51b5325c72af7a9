// The engineers' repair plans, each a named list of jobs.
import error
import json { Json }
import sql { Row }
import server/db { Page, Tx }
import server/http { Created }
import server/row
import server/row_ids { Id }
import server/verbs { Verbs }
import ./access { Engineer, Plans, Reader, Router }
import ./catalog { Cause, Equipment }
import ./lines { Line }
import ./losses/jobs { Job }
import ./losses/repairs { Repair }
import ./losses/slices { Limit, Rate }
import ./names { Name }
import ./queries { NoFilter, Paging }
import ./refusals { check_exists }

pub fn add_routes(edit router: Router) {
  router.change("POST /plans", add_plan)
  router.query("GET /plans", list_plans)
  router.query("GET /plans/:id", show_plan)
  router.change("PATCH /plans/:id", change_plan)
  router.change("DELETE /plans/:id", remove_plan)
}

// A job as an engineer writes it. With `tonnes_per_day` it's a partial repair.
pub data JobDetails {
  equipment_id: Int? = none,
  cause_id: Int? = none,
  line_id: Int? = none,
  tonnes_per_day: Rate? = none,
} where equipment_id is not none or cause_id is not none, "must have equipment_id, cause_id or both"

pub JobDetails is Json
pub JobDetails is Row

pub fn JobDetails.job(self) -> Job {
  claim every limit: Limit {
    result.repair.is_of(limit)
      == ((@equipment_id else limit.equipment_id) == limit.equipment_id
        and (@cause_id else limit.cause_id) == limit.cause_id)
  }

  claim result.line_id == @line_id and result.tonnes_per_day == @tonnes_per_day

  repair: Repair = match (@equipment_id, @cause_id) {
    (some(equipment), some(cause)) => :both(equipment, cause)
    (some(equipment), none) => :equipment(equipment)
    (none, some(cause)) => :cause(cause)
    (none, none) => never
  }

  Job { repair, line_id: @line_id, tonnes_per_day: @tonnes_per_day }
}

type Jobs = List<JobDetails> where 1 <= it.size <= 20, "must have 1 to 20 jobs"

data Details is Json { name: Name, jobs: Jobs }
pub data Plan is Json { id: Id<Plans>, name: Text, jobs: List<JobDetails> }

data PlanRow is Row { id: Id<Plans>, name: Text }
data JobRow is Row { plan_id: Int, position: Int, job: JobDetails }

fn validate(edit tx: Tx, jobs: [JobDetails]) {
  for at, job in jobs {
    if job.equipment_id is some(id) {
      check_exists("jobs[{at}].equipment_id", tx.find<Equipment>(access.equipment(), id))
    }

    if job.cause_id is some(id) {
      check_exists("jobs[{at}].cause_id", tx.find<Cause>(access.causes(), id))
    }

    if job.line_id is some(id) {
      check_exists("jobs[{at}].line_id", tx.find<Line>(access.lines(), id))
    }
  }
}

fn add_plan(engineer: Engineer, edit tx: Tx, new: Details) -> Created<Plan> {
  validate(edit tx, new.jobs)
  id = row.required(tx.execute_one<Int>("""
    insert into {access.editable_plans(engineer)} (name, name_key)
    values ({new.name}, {names.key(new.name)}) returning id
    """))
  add_jobs(engineer, edit tx, id, new.jobs)
  Created(find(edit tx, id))
}

fn add_jobs(engineer: Engineer, edit tx: Tx, plan_id: Int, jobs: [JobDetails]) {
  rows = List.filled_by(jobs.size, position => JobRow { plan_id, position, job: jobs[position] })
  _ = tx.insert_all(access.editable_plan_jobs(engineer), rows)
}

// Fails with 404 if there's no such plan.
pub fn find(edit tx: Tx, id: Int) -> Plan {
  found = error.found(tx.find<PlanRow>(access.plans(), id))
  with_jobs(edit tx, [found])[0]
}

fn with_jobs(edit tx: Tx, plans: [PlanRow]) -> List<Plan> {
  rows = tx.all<JobRow>("""
    select * from {access.plan_jobs()}
    where plan_id = any({plans.map(plan => plan.id.value)}) order by plan_id, position
    """)
  by_plan = rows.group_by(each => each.plan_id)
  plans.map(plan => {
    own = by_plan.get(plan.id.value) else panic("a plan is saved with its jobs")
    Plan { id: plan.id, name: plan.name, jobs: own.map(each => each.job) }
  })
}

fn list_plans(_: Reader, edit tx: Tx, request: http.Request, paging: Paging) -> Page<Plan> {
  queries.validate_list<NoFilter>(request)
  page = tx.page<PlanRow>(access.plans(), "id", paging.page())
  Page { items: with_jobs(edit tx, page.items), next: page.next }
}

fn show_plan(_: Reader, edit tx: Tx, id: Int) -> Plan { find(edit tx, id) }

// Just what a patch sends. It isn't merged with the saved plan, whose name needn't be a `Name`.
data Changes { name: Name?, jobs: Jobs? }
Changes is Json { null_is_none = false }

fn change_plan(engineer: Engineer, edit tx: Tx, id: Int, patch: http.Patch<Changes>) -> Plan {
  before = find(edit tx, id)
  changes = patch.applied_to(Changes { name: none, jobs: none })
  (name, jobs) = (changes.name else before.name, changes.jobs else before.jobs)
  validate(edit tx, jobs)
  tx.must_change("""
    update {access.editable_plans(engineer)}
    set name = {name}, name_key = {names.key(name)} where id = {id}
    """)
  tx.execute("delete from {access.editable_plan_jobs(engineer)} where plan_id = {id}")
  add_jobs(engineer, edit tx, id, jobs)
  find(edit tx, id)
}

// The database removes its jobs with it.
fn remove_plan(engineer: Engineer, edit tx: Tx, id: Int) {
  tx.must_change("delete from {access.editable_plans(engineer)} where id = {id}")
}
