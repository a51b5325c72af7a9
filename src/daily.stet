// The report that explains one line's day, slice by slice.
import error
import json { Json }
import time { Date }
import server/db
import server/http
import server/verbs { Verbs }
import ./access { Reader, Router }
import ./calendar
import ./catalog { Cause, Equipment }
import ./logbook
import ./losses/balance { Balance }
import ./losses/charges { Charge }
import ./losses/days { Day }
import ./losses/dealing { ChargedSlice }
import ./losses/slices { Rate }
import ./name_index { Index }

pub fn add_routes(edit router: Router) { router.read("GET /lines/:line_id/days/:day", explain_day) }

data Report is Json {
  line_id: Int,
  day: Date,
  starts_at: Moment,
  ends_at: Moment,
  balance: Balance,
  implied_loss: Int,
  slices: List<ShownSlice>,
}

data ShownSlice is Json {
  starts_at: Moment,
  ends_at: Moment,
  allowed_tonnes_per_day: Int,
  limits_in_force: List<Int>,
  charges: List<ShownCharge>,
}

data ShownCharge is Json { limit_id: Int, equipment: Equipment, cause: Cause, tonnes: Int }

fn explain_day(_: Reader, request: http.Request, line_id: Int, day: Date) -> Report {
  plant = calendar.of_plant()
  (books, index) = db.snapshot(tx => {
    found = logbook.read_lines(edit tx, plant, line_id, day, day)
    named = name_index.read(edit tx, found)
    (found, named)
  })

  logged = books[0].day(plant, day)
    else fail error.new(404, "No output is logged for that day.", code: "no_output")

  request.compute(() => report(line_id, day, logged, index))
}

// It has the slice's times, and charges the same tonnes to the same limits, equipment and causes.
spec fn ShownSlice.shows(self, charged: ChargedSlice) -> Bool {
  @starts_at == charged.slice.starts_at
    and @ends_at == charged.slice.ends_at
    and @charges.size == charged.charges.size
    and every i, shown in @charges { shown.shows(charged.charges[i]) }
}

spec fn ShownCharge.shows(self, charge: Charge) -> Bool {
  @limit_id == charge.limit.id
    and @equipment.id.value == charge.limit.equipment_id
    and @cause.id.value == charge.limit.cause_id
    and @tonnes == charge.tonnes
}

fn report(line_id: Int, day: Date, logged: Day, index: Index) -> Report {
  claim result.balance == days.explain(logged).balance
  claim result.slices.size == days.explain(logged).slices.size
    and every i, shown in result.slices { shown.shows(days.explain(logged).slices[i]) }

  // A slice's charges are listed in the order that their limits were logged, which is that of their
  // ids.
  claim every slice in result.slices {
    every j in 0..slice.charges.size {
      every i in 0..j { slice.charges[i].limit_id <= slice.charges[j].limit_id }
    }
  }

  explained = days.explain(logged)
  Report {
    line_id,
    day,
    starts_at: logged.starts_at,
    ends_at: logged.ends_at,
    balance: explained.balance,
    implied_loss: explained.implied_loss,
    slices: explained.slices.map(each => show_slice(each, logged.capacity_per_day, index)),
  }
}

fn show_slice(charged: ChargedSlice, capacity: Rate, index: Index) -> ShownSlice {
  claim result.shows(charged)

  ShownSlice {
    starts_at: charged.slice.starts_at,
    ends_at: charged.slice.ends_at,
    allowed_tonnes_per_day: charges.allowed_rate(capacity, charged.slice.limits),
    limits_in_force: charged.slice.limits.map(limit => limit.id),
    charges: charged.charges.map(charge => ShownCharge {
      limit_id: charge.limit.id,
      equipment: index.equipment(charge.limit.equipment_id),
      cause: index.cause(charge.limit.cause_id),
      tonnes: charge.tonnes,
    }),
  }
}
