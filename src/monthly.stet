// The report that ranks a month's losses by equipment and by cause.
import json { Json }
import time { Date, YearMonth }
import server/db
import server/http
import server/verbs { Verbs }
import ./access { Reader, Router }
import ./calendar { Calendar }
import ./catalog { Cause, Equipment }
import ./logbook { Logbook }
import ./losses/balance { Balance, Part }
import ./losses/repairs { Grouping, Repair }
import ./losses/tally { Figure, Ranked, Tally }
import ./name_index { Index }
import ./queries
import ./warnings { DoubtfulDay, MissingDay, Warnings, doubtful_days }

pub fn add_routes(edit router: Router) { router.read("GET /months/:month", rank_month) }

data Report is Json {
  month: YearMonth,
  balance: Balance,
  by_equipment: List<Entry>,
  by_cause: List<Entry>,
  by_equipment_and_cause: List<Entry>,
  days: List<CountedDay>,
  missing_days: List<MissingDay>,
  doubtful_days: List<DoubtfulDay>,
}

data Entry is Json { equipment: Equipment?, cause: Cause?, lost: Int, recoverable: Int }
data CountedDay is Json { line_id: Int, day: Date, balance: Balance }

// With no line, the report is for the whole plant.
data Scope is http.Query { line_id: Int? }

fn rank_month(_: Reader, request: http.Request, month: YearMonth, scope: Scope) -> Report {
  queries.validate<Scope>(request)
  (plant, now) = (calendar.of_plant(), Clock.now())
  (books, index) = db.snapshot(tx => {
    found = logbook.read_lines(edit tx, plant, scope.line_id, month.first_day(), month.last_day())
    named = name_index.read(edit tx, found)
    (found, named)
  })

  request.compute(() => report(plant, now, month, books, index))
}

// A figure, added up over each of some lines' days that has an output.
pub spec fn sum_of_days(figure: Figure, plant: Calendar, books: [Logbook], dates: [Date]) -> Int {
  books.sum(book => sum_of_line(figure, plant, book, dates))
}

pub spec fn sum_of_line(figure: Figure, plant: Calendar, book: Logbook, dates: [Date]) -> Int {
  dates.sum(date => if book.explain(plant, date) is some(day) { figure.of_day(day) } else { 0 })
}

// The repair that a reader would take an entry to be about.
spec fn Entry.repair(self) -> Repair? {
  if @equipment is some(equipment) {
    if @cause is some(cause) { return Repair.both(equipment.id.value, cause.id.value) }
    return Repair.equipment(equipment.id.value)
  }

  Repair.cause((try @cause).id.value)
}

spec fn is_ranking(entries: [Entry], explained: Int) -> Bool {
  entries.sum(entry => entry.lost) == explained
    and entries.all_distinct(entry => entry.repair())
    and (every entry in entries { entry.lost > 0 and entry.recoverable <= entry.lost })
    and every j in 0..entries.size {
      every i in 0..j {
        entries[i].lost > entries[j].lost
          or (entries[i].lost == entries[j].lost
            and entries[i].recoverable >= entries[j].recoverable)
      }
    }
}

spec fn Entry.is_sum_of(self, plant: Calendar, books: [Logbook], dates: [Date]) -> Bool {
  @repair() is some(repair)
    and @lost == sum_of_days(:lost(repair), plant, books, dates)
    and @recoverable == sum_of_days(:recoverable(repair), plant, books, dates)
}

spec fn CountedDay.is_from(self, plant: Calendar, books: [Logbook]) -> Bool {
  any book in books {
    book.line_id == @line_id and book.explain(plant, @day) is some(day) and day.balance == @balance
  }
}

fn report(
  plant: Calendar,
  now: Moment,
  month: YearMonth,
  books: [Logbook],
  index: Index,
) -> Report {
  // The month is the sum of its days, and of the days that it lists.
  spec dates = month.first_day().through(month.last_day())
  claim every part: Part {
    part.of(result.balance) == sum_of_days(:balance(part), plant, books, dates)
      and part.of(result.balance) == result.days.sum(day => part.of(day.balance))
  }

  claim every day in result.days { day.is_from(plant, books) }
  claim result.doubtful_days == doubtful_days(plant, books, dates)
  claim every entry in result.by_equipment {
    entry.repair() is some(:equipment(_)) and entry.is_sum_of(plant, books, dates)
  }

  claim every entry in result.by_cause {
    entry.repair() is some(:cause(_)) and entry.is_sum_of(plant, books, dates)
  }

  claim every entry in result.by_equipment_and_cause {
    entry.repair() is some(:both(_, _)) and entry.is_sum_of(plant, books, dates)
  }

  // Each ranking is in order, names nobody twice, and adds up to the explained loss.
  claim is_ranking(result.by_equipment, result.balance.explained)
  claim is_ranking(result.by_cause, result.balance.explained)
  claim is_ranking(result.by_equipment_and_cause, result.balance.explained)

  sums = add_up(plant, now, books, month.first_day().through(month.last_day()))
  Report {
    month,
    balance: sums.total.balance,
    by_equipment: show(sums.total, :equipment, index),
    by_cause: show(sums.total, :cause, index),
    by_equipment_and_cause: show(sums.total, :both, index),
    days: sums.counted,
    missing_days: sums.warnings.missing,
    doubtful_days: sums.warnings.doubtful,
  }
}

data Sums { total: Tally, counted: List<CountedDay>, warnings: Warnings }

fn add_up(plant: Calendar, now: Moment, books: [Logbook], dates: [Date]) -> Sums {
  claim every figure: Figure {
    figure.of_tally(result.total) == sum_of_days(figure, plant, books, dates)
  }

  claim every part: Part {
    part.of(result.total.balance) == result.counted.sum(day => part.of(day.balance))
  }

  claim every day in result.counted { day.is_from(plant, books) }
  claim result.warnings.doubtful == doubtful_days(plant, books, dates)

  var total = Tally.empty(), counted = List<CountedDay>(), warnings = Warnings {}
  for done, book in books {
    // The tally is the sum of the lines that are done, and below, of this line's days so far too.
    invariant every figure: Figure {
      figure.of_tally(total) == sum_of_days(figure, plant, books[..done], dates)
    }

    invariant every part: Part {
      Figure.balance(part).of_tally(total) == counted.sum(day => part.of(day.balance))
    }

    invariant warnings.doubtful == doubtful_days(plant, books[..done], dates)

    for at, day in dates {
      invariant every figure: Figure {
        figure.of_tally(total)
          == sum_of_days(figure, plant, books[..done], dates)
            + sum_of_line(figure, plant, book, dates[..at])
      }

      found = book.explain(plant, day)
      warnings.add(plant, now, book, day, found)
      explained = found else continue
      total.add(explained)
      counted.push(CountedDay { line_id: book.line_id, day, balance: explained.balance })
    }
  }

  Sums { total, counted, warnings }
}

fn show(total: Tally, grouping: Grouping, index: Index) -> List<Entry> {
  claim is_ranking(result, total.balance.explained)
  claim every entry in result {
    entry.repair() is some(repair)
      and repair.grouping() == grouping
      and entry.lost == Figure.lost(repair).of_tally(total)
      and entry.recoverable == Figure.recoverable(repair).of_tally(total)
  }

  ranking = total.ranking(grouping)
  var entries = List<Entry>()
  for at, ranked in ranking {
    invariant entries.size == at
      and entries.sum(each => each.lost) == ranking[..at].sum(each => each.estimate.lost)
    invariant every i in 0..at {
      entries[i].repair() == ranking[i].repair
        and entries[i].lost == ranking[i].estimate.lost
        and entries[i].recoverable == ranking[i].estimate.recoverable
    }

    entries.push(show_entry(ranked, index))
  }

  entries
}

fn show_entry(ranked: Ranked, index: Index) -> Entry {
  claim result.repair() == ranked.repair
  claim result.lost == ranked.estimate.lost and result.recoverable == ranked.estimate.recoverable

  (lost, recoverable) = (ranked.estimate.lost, ranked.estimate.recoverable)
  match ranked.repair {
    :equipment(id) => Entry { equipment: index.equipment(id), cause: none, lost, recoverable }
    :cause(id) => Entry { equipment: none, cause: index.cause(id), lost, recoverable }
    :both(equipment_id, cause_id) => Entry {
      equipment: index.equipment(equipment_id),
      cause: index.cause(cause_id),
      lost,
      recoverable,
    }
  }
}
