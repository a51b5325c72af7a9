// The report of what a plan's whole list of jobs would have recovered.
import error
import json { Json }
import time { Date }
import server/db
import server/http
import server/verbs { Verbs }
import ./access { Reader, Router }
import ./calendar { Calendar }
import ./catalog { Cause, Equipment }
import ./logbook { Logbook }
import ./losses/balance { Balance, Part }
import ./losses/jobs { Job }
import ./losses/outcomes { Figure, Gains, Outcome }
import ./losses/repairs { Repair }
import ./losses/slices { Rate }
import ./losses/trials { Trial }
import ./monthly
import ./name_index { Index }
import ./plans { JobDetails }
import ./queries
import ./warnings { DoubtfulDay, MissingDay, Warnings, doubtful_days, doubtful_days_of_line }

pub fn add_routes(edit router: Router) { router.read("GET /plans/:id/report", report_on_plan) }

data Report is Json {
  balance: Balance,
  lost: Int,
  recoverable: Int,
  jobs: List<ShownJob>,
  worth_adding: List<ShownAddition>,
  missing_days: List<MissingDay>,
  doubtful_days: List<DoubtfulDay>,
}

data ShownJob is Json {
  equipment: Equipment?,
  cause: Cause?,
  line_id: Int?,
  tonnes_per_day: Rate?,
  alone: Int,
  so_far: Int,
  without: Int,
}

data ShownAddition is Json { equipment: Equipment, recoverable: Int }

// It includes both days. With no line, the report is for the whole plant.
data Scope is http.Query { from: KnownDate, to: KnownDate, line_id: Int? }

// The database has no year 0, and wouldn't name the field.
type KnownDate = Date where it.year >= 1, "must be in the year 1 or later"

const max_days = 366

fn Scope.dates(self) -> List<Date> {
  if not (0 <= @to.day_number() - @from.day_number() < max_days) {
    fail error.with_field(error.bad_request("A report covers 1 to 366 days."), "to")
  }

  @from.through(@to)
}

fn report_on_plan(_: Reader, request: http.Request, id: Int, scope: Scope) -> Report {
  queries.validate<Scope>(request)
  (plant, now, dates) = (calendar.of_plant(), Clock.now(), scope.dates())
  (planned, books, index) = db.snapshot(tx => {
    plan = plans.find(edit tx, id)
    found = logbook.read_lines(edit tx, plant, scope.line_id, scope.from, scope.to)
    named = name_index.read(edit tx, found, plan.jobs)
    (plan.jobs, found, named)
  })

  request.compute(() => report(plant, now, dates, planned, books, index))
}

// A figure for a list of jobs, added up over each of some lines' days that has an output.
spec fn sum_of_days(
  figure: Figure,
  work: [Job],
  plant: Calendar,
  books: [Logbook],
  dates: [Date],
) -> Int {
  books.sum(book => sum_of_line(figure, work, plant, book, dates))
}

spec fn sum_of_line(
  figure: Figure,
  work: [Job],
  plant: Calendar,
  book: Logbook,
  dates: [Date],
) -> Int {
  dates.sum(date => of_date(figure, work, plant, book, date))
}

spec fn of_date(figure: Figure, work: [Job], plant: Calendar, book: Logbook, date: Date) -> Int {
  if book.explain(plant, date) is some(day) { figure.of_day(day, book.line_id, work) } else { 0 }
}

spec fn is_best_first(listed: [ShownAddition]) -> Bool {
  every j in 0..listed.size {
    every i in 0..j {
      listed[i].recoverable > listed[j].recoverable
        or (listed[i].recoverable == listed[j].recoverable
          and listed[i].equipment.id.value < listed[j].equipment.id.value)
    }
  }
}

// It names the same equipment, cause, line and rate.
spec fn ShownJob.shows(self, details: JobDetails) -> Bool {
  @equipment.map(each => each.id.value) == details.equipment_id
    and @cause.map(each => each.id.value) == details.cause_id
    and @line_id == details.line_id
    and @tonnes_per_day == details.tonnes_per_day
}

fn report(
  plant: Calendar,
  now: Moment,
  dates: [Date],
  planned: [JobDetails],
  books: [Logbook],
  index: Index,
) -> Report {
  spec work = planned.map(details => details.job())
  claim every part: Part {
    part.of(result.balance) == sum_of_days(:balance(part), work, plant, books, dates)
  }

  claim result.lost == sum_of_days(:lost, work, plant, books, dates)
  claim result.recoverable == sum_of_days(:recoverable, work, plant, books, dates)
  claim result.recoverable <= result.lost <= result.balance.explained
  claim result.jobs.size == planned.size and every at, job in result.jobs {
    job.shows(planned[at])
      and job.alone == sum_of_days(:alone(at), work, plant, books, dates)
      and job.so_far == sum_of_days(:so_far(at), work, plant, books, dates)
      and job.without == sum_of_days(:without(at), work, plant, books, dates)
  }

  // An item is listed just if it would add something, even if it was never charged.
  claim every id: Int {
    (any each in result.worth_adding { each.equipment.id.value == id })
      == (sum_of_days(:with_item(id), work, plant, books, dates) > result.recoverable)
  }

  claim every each in result.worth_adding {
    each.recoverable == sum_of_days(:with_item(each.equipment.id.value), work, plant, books, dates)
  }

  claim is_best_first(result.worth_adding)
  claim result.doubtful_days == doubtful_days(plant, books, dates)

  Sums { outcome, warnings } =
    add_up(plant, now, books, dates, planned.map(details => details.job()))
  Report {
    balance: outcome.balance,
    lost: outcome.total.lost,
    recoverable: outcome.total.recoverable,
    jobs: List.filled_by(planned.size, at => show_job(planned[at], outcome.by_job[at], index)),
    worth_adding: outcome.worth_adding().map(each => ShownAddition {
      equipment: index.equipment(each.equipment_id),
      recoverable: each.recoverable,
    }),
    missing_days: warnings.missing,
    doubtful_days: warnings.doubtful,
  }
}

data Sums { outcome: Outcome, warnings: Warnings }

fn add_up(plant: Calendar, now: Moment, books: [Logbook], dates: [Date], work: [Job]) -> Sums {
  claim result.outcome.work == work
  claim every figure: Figure {
    figure.of_outcome(result.outcome) == sum_of_days(figure, work, plant, books, dates)
  }

  claim result.warnings.doubtful == doubtful_days(plant, books, dates)

  var outcome = Outcome.empty(copy work), warnings = Warnings {}
  for done, book in books {
    for at, date in dates {
      invariant every figure: Figure {
        figure.of_outcome(outcome)
          == sum_of_days(figure, work, plant, books[..done], dates)
            + sum_of_line(figure, work, plant, book, dates[..at])
      }

      invariant warnings.doubtful
        == doubtful_days(plant, books[..done], dates)
          + doubtful_days_of_line(plant, book, dates[..at])

      found = book.day(plant, date).map(day => Trial.of(book.line_id, day))
      warnings.add(plant, now, book, date, found?.day)
      if found is some(trial) { outcome.add(trial) }
    }
  }

  Sums { outcome, warnings }
}

fn show_job(details: JobDetails, gains: Gains, index: Index) -> ShownJob {
  claim result.shows(details)
  claim result.alone == gains.alone
    and result.so_far == gains.so_far
    and result.without == gains.without

  ShownJob {
    equipment: details.equipment_id.map(id => index.equipment(id)),
    cause: details.cause_id.map(id => index.cause(id)),
    line_id: details.line_id,
    tonnes_per_day: details.tonnes_per_day,
    alone: gains.alone,
    so_far: gains.so_far,
    without: gains.without,
  }
}

// ## The rules that compare reports

// If two lists have the same jobs, each has all of the other's. So this also shows that their order
// and any repeats change nothing.
pub proof fn more_jobs_recover_no_less(
  fewer: [Job],
  more: [Job],
  plant: Calendar,
  books: [Logbook],
  dates: [Date],
) {
  require every job in fewer { more.has(job) }
  claim sum_of_days(:recoverable, fewer, plant, books, dates)
    <= sum_of_days(:recoverable, more, plant, books, dates)

  prove every book in books {
    sum_of_line(:recoverable, fewer, plant, book, dates)
      <= sum_of_line(:recoverable, more, plant, book, dates)
  } by {
    prove every date in dates {
      of_date(:recoverable, fewer, plant, book, date)
        <= of_date(:recoverable, more, plant, book, date)
    } by {
      if book.explain(plant, date) is some(day) {
        trials.more_jobs_recover_no_less(day, book.line_id, fewer, more)
      }
    }
  }
}

// The sums on the right are what a month's report is proved to show.
pub proof fn one_job_has_its_ranked_figures(
  repair: Repair,
  plant: Calendar,
  books: [Logbook],
  dates: [Date],
) {
  spec work = [Job { repair }]
  claim sum_of_days(:lost, work, plant, books, dates)
    == monthly.sum_of_days(:lost(repair), plant, books, dates)
  claim sum_of_days(:recoverable, work, plant, books, dates)
    == monthly.sum_of_days(:recoverable(repair), plant, books, dates)

  prove every book in books {
    sum_of_line(:lost, work, plant, book, dates)
        == monthly.sum_of_line(:lost(repair), plant, book, dates)
      and sum_of_line(:recoverable, work, plant, book, dates)
        == monthly.sum_of_line(:recoverable(repair), plant, book, dates)
  } by {
    prove every date in dates {
      if book.explain(plant, date) is some(day) {
        trials.charged_to(day, book.line_id, work) == repairs.charged_to(day, repair)
          and trials.recovered_by(day, book.line_id, work) == repairs.recovered_by(day, repair)
      }
    } by {
      if book.explain(plant, date) is some(day) {
        trials.one_job_is_its_repair(day, book.line_id, repair)
      }
    }
  }
}
