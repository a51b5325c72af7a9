// Asks for reports, and reads them in forms that are short enough to compare.
import json
import server/scenarios { Reply }
import ./people { admin }
import ./plant { save_plan }

// Train 1's report for 2026-02-10.
pub fn day_report() -> Reply { admin().get("/lines/1/days/2026-02-10") }

// The whole plant's equipment in February 2026.
pub fn month_ranking() -> Text {
  ranking_of(admin().get("/months/2026-02"), "by_equipment", "equipment")
}

// Saves a new plan with these jobs, and returns its report on Train 1's 2026-02-10.
pub fn try_jobs(jobs: [Str]) -> Reply {
  id = save_plan(admin(), "Plan {admin().get("/plans").int_at("items.size") + 1}", jobs)
  admin().get("/plans/{id}/report?from=2026-02-10&to=2026-02-10&line_id=1")
}

// The capacity, the output, the explained and unexplained losses, and the surplus.
pub fn balance_of(report: Reply) -> List<Int> {
  ["capacity", "output", "explained", "unexplained", "surplus"].map(
    name => report.int_at("balance.{name}")
  )
}

// The id and tonnes of each charge in one of a day's slices.
pub fn charges_of(report: Reply, slice: Int) -> List<(Int, Int)> {
  list = "slices.{slice}.charges"
  List.filled_by(report.int_at("{list}.size"), at => {
    (report.int_at("{list}.{at}.limit_id"), report.int_at("{list}.{at}.tonnes"))
  })
}

// Each entry's name, with its lost and recoverable tonnes.
pub fn ranking_of(report: Reply, list: Str, part: Str) -> Text {
  List
    .filled_by(report.int_at("{list}.size"), i => {
      name = report.text_at("{list}.{i}.{part}.name")
      "{name} {report.int_at("{list}.{i}.lost")}/{report.int_at("{list}.{i}.recoverable")}"
    })
    .join(", ")
}

// An entry in `doubtful_days`. The day is in 2026, as in "02-10".
pub fn doubt(line: Int, day: Str, tonnes: Int) -> Text {
  json.object().int("line_id", line).text("day", "2026-{day}").int("tonnes", tonnes).finish()
}
