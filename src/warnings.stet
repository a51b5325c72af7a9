// The days that a month's or a plan's report asks its reader to check: those that should have an
// output and don't, and those whose stops exceed their shortfall.
import json { Json }
import time { Date }
import ./calendar { Calendar }
import ./logbook { Logbook }
import ./losses/days { Explanation }
import ./losses/doubts

pub data MissingDay is Json { line_id: Int, day: Date }
pub data DoubtfulDay is Json { line_id: Int, day: Date, tonnes: Int }

// Each list is in the order that its days were added.
pub data Warnings { missing: List<MissingDay> = [], doubtful: List<DoubtfulDay> = [] }

// `explained` is none if the day has no output. A report passes what it has worked out anyway,
// since explaining the day again would be slow.
pub fn Warnings.add(
  edit self,
  plant: Calendar,
  now: Moment,
  book: Logbook,
  day: Date,
  explained: read Explanation?,
) {
  claim if explained is some(known) and DoubtfulDay.of(book.line_id, day, known) is some(found) {
    @doubtful == old @doubtful + [found]
  } else {
    @doubtful == old @doubtful
  }

  if explained is some(known) {
    if DoubtfulDay.of(book.line_id, day, known) is some(found) { @doubtful.push(found) }
  } else if plant.has_ended(day, now) and book.is_in_service(day) {
    @missing.push(MissingDay { line_id: book.line_id, day })
  }
}

// Returns none unless the day's stops exceed its shortfall by a tonne or more.
fn DoubtfulDay.of(line_id: Int, day: Date, explained: Explanation) -> DoubtfulDay? {
  claim (result is not none) == (doubts.doubtful_tonnes(explained) > 0)
  claim if result is some(found) {
    found.line_id == line_id
      and found.day == day
      and found.tonnes == doubts.doubtful_tonnes(explained)
  }

  tonnes = doubts.doubtful_tonnes(explained)
  if tonnes > 0 { DoubtfulDay { line_id, day, tonnes } } else { none }
}

// Each doubtful day of some lines, in the order of the books and then of the dates.
pub spec fn doubtful_days(plant: Calendar, books: [Logbook], dates: [Date]) -> [DoubtfulDay] {
  books.flat_map(book => doubtful_days_of_line(plant, book, dates))
}

pub spec fn doubtful_days_of_line(plant: Calendar, book: Logbook, dates: [Date]) -> [DoubtfulDay] {
  dates.filter_map(date => DoubtfulDay.of(book.line_id, date, try book.explain(plant, date)))
}
