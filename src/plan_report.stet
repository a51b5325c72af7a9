// The report of what a plan's whole list of jobs would have recovered.
import error
import json { Json }
import time { Date }
import server/db { Tx }
import server/http
import server/verbs { Verbs }
import ./access { Reader, Router }
import ./calendar { Calendar }
import ./catalog { Cause, Equipment, Index }
import ./logbook { Logbook, MissingDay }
import ./losses/balance { Balance }
import ./losses/jobs { Job }
import ./losses/outcomes { Gains, Outcome }
import ./losses/trials { Trial }
import ./plans { JobDetails }
import ./queries

pub fn add_routes(edit router: Router) { router.read("GET /plans/:id/report", report_on_plan) }

data Report is Json {
  balance: Balance,
  lost: Int,
  recoverable: Int,
  jobs: List<ShownJob>,
  worth_adding: List<ShownAddition>,
  missing_days: List<MissingDay>,
}

data ShownJob is Json {
  equipment: Equipment?,
  cause: Cause?,
  line_id: Int?,
  tonnes_per_day: Int?,
  alone: Int,
  so_far: Int,
  without: Int,
}

data ShownAddition is Json { equipment: Equipment, recoverable: Int }

// It includes both days. With no line, the report is for the whole plant.
data Scope is http.Query { from: KnownDate, to: KnownDate, line_id: Int? }

// The database has no year 0, and wouldn't name the field.
type KnownDate = Date where it.year >= 1, "must be in the year 1 or later"

const max_days = 366

fn Scope.dates(self) -> List<Date> {
  if not (0 <= @to.day_number() - @from.day_number() < max_days) {
    fail error.with_field(error.bad_request("A report covers 1 to 366 days."), "to")
  }

  @from.through(@to)
}

fn report_on_plan(_: Reader, request: http.Request, id: Int, scope: Scope) -> Report {
  queries.check_names<Scope>(request)
  (plant, now, dates) = (calendar.of_plant(), Clock.now(), scope.dates())
  (planned, books, index) = db.snapshot(tx => {
    plan = plans.find(edit tx, id)
    found = logbook.read_lines(edit tx, plant, scope.line_id, scope.from, scope.to)
    named = index_of(edit tx, plan.jobs, found)
    (plan.jobs, found, named)
  })

  request.compute(() => report(plant, now, dates, planned, books, index))
}

fn index_of(edit tx: Tx, planned: [JobDetails], books: [Logbook]) -> Index {
  var equipment_ids = Set.of(planned.filter_map(job => job.equipment_id))
  for book in books {
    equipment_ids.extend(book.limits.map(limit => limit.equipment_id))
  }

  catalog.index_of_ids(edit tx, equipment_ids, Set.of(planned.filter_map(job => job.cause_id)))
}

fn report(
  plant: Calendar,
  now: Moment,
  dates: [Date],
  planned: [JobDetails],
  books: [Logbook],
  index: Index,
) -> Report {
  outcome = add_up(plant, books, dates, planned.map(details => details.job()))
  Report {
    balance: outcome.balance,
    lost: outcome.total.lost,
    recoverable: outcome.total.recoverable,
    jobs: List.filled_by(planned.size, at => show_job(planned[at], outcome.by_job[at], index)),
    worth_adding: outcome.worth_adding().map(each => ShownAddition {
      equipment: index.equipment(each.equipment_id),
      recoverable: each.recoverable,
    }),
    missing_days: books.flat_map(book => book.missing_days(plant, now, dates)),
  }
}

fn add_up(plant: Calendar, books: [Logbook], dates: [Date], work: [Job]) -> Outcome {
  var outcome = Outcome.empty(copy work)
  for book in books {
    for date in dates {
      day = book.day(plant, date) else continue
      outcome.add(Trial.of(book.line_id, day))
    }
  }

  outcome
}

fn show_job(details: JobDetails, gains: Gains, index: Index) -> ShownJob {
  ShownJob {
    equipment: details.equipment_id.map(id => index.equipment(id)),
    cause: details.cause_id.map(id => index.cause(id)),
    line_id: details.line_id,
    tonnes_per_day: details.tonnes_per_day,
    alone: gains.alone,
    so_far: gains.so_far,
    without: gains.without,
  }
}
