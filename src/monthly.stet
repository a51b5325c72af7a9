// The report that ranks a month's losses by equipment and by cause.
import json { Json }
import time { Date, YearMonth }
import server/db { Tx }
import server/http
import server/verbs { Verbs }
import ./access { Operator }
import ./calendar { Calendar }
import ./catalog { Cause, Equipment, Index }
import ./lines
import ./logbook { Logbook }
import ./losses/balance { Balance }
import ./losses/days
import ./losses/tally { Ranked, Tally }

pub fn add_routes(edit router: http.Router<Text>) { router.read("GET /months/:month", rank_month) }

data Report is Json {
  month: YearMonth,
  balance: Balance,
  by_equipment: List<Entry>,
  by_cause: List<Entry>,
  by_equipment_and_cause: List<Entry>,
  days: List<CountedDay>,
  missing_days: List<MissingDay>,
}

data Entry is Json { equipment: Equipment?, cause: Cause?, lost: Int, recoverable: Int }
data CountedDay is Json { line_id: Int, day: Date, balance: Balance }
data MissingDay is Json { line_id: Int, day: Date }

// With no line, the report is for the whole plant.
data Scope is http.Query { line_id: Int? }

fn rank_month(_: Operator, request: http.Request, month: YearMonth, scope: Scope) -> Report {
  (plant, now) = (calendar.of_plant(), Clock.now())
  (books, index) = db.snapshot(tx => {
    var found = List<Logbook>()
    for line_id in line_ids(edit tx, scope) {
      found.push(logbook.read(edit tx, plant, line_id, month.first_day(), month.last_day()))
    }

    named = catalog.index_of(edit tx, found.flat_map(book => copy book.limits))
    (found, named)
  })

  request.compute(() => report(plant, now, month, books, index))
}

fn line_ids(edit tx: Tx, scope: Scope) -> List<Int> {
  id = scope.line_id else return tx.all<Int>("select id from {access.lines()} order by id")
  [lines.find(edit tx, id).id.value]
}

fn report(
  plant: Calendar,
  now: Moment,
  month: YearMonth,
  books: [Logbook],
  index: Index,
) -> Report {
  var total = Tally.empty(), counted = List<CountedDay>(), missing_days = List<MissingDay>()
  for book in books {
    for day in month.first_day().through(month.last_day()) {
      if book.day(plant, day) is some(logged) {
        explained = days.explain(logged)
        total.add(explained)
        counted.push(CountedDay { line_id: book.line_id, day, balance: explained.balance })
      } else if plant.has_ended(day, now) and book.is_in_service(day) {
        missing_days.push(MissingDay { line_id: book.line_id, day })
      }
    }
  }

  Report {
    month,
    balance: total.balance,
    by_equipment: show(total.ranking(:equipment), index),
    by_cause: show(total.ranking(:cause), index),
    by_equipment_and_cause: show(total.ranking(:both), index),
    days: counted,
    missing_days,
  }
}

fn show(ranking: [Ranked], index: Index) -> List<Entry> {
  ranking.map(each => {
    (lost, recoverable) = (each.estimate.lost, each.estimate.recoverable)
    match each.repair {
      :equipment(id) => Entry { equipment: index.equipment(id), cause: none, lost, recoverable }
      :cause(id) => Entry { equipment: none, cause: index.cause(id), lost, recoverable }
      :both(equipment_id, cause_id) => Entry {
        equipment: index.equipment(equipment_id),
        cause: index.cause(cause_id),
        lost,
        recoverable,
      }
    }
  })
}
