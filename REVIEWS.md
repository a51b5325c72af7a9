# Reviews

## 2027-01-07, at b429ced: no bug found

### What was tried
All of it was on the built server, with Postgres.

- **The figures.** 1,312 generated days, their months and 48 plans' reports matched a separate model
  in exact fractions. They had ties, stops, lines that beat their limits, days with their own
  capacity, and capacities from 0 to 1,000,000. They covered nine time zones, with clock changes at
  the day's start and a skipped date. The model took a tie's odd tonnes from the day's report.
- **Odd input.** Years 0, 1 and 9999, nanoseconds, a leap second, names that look alike, a NUL,
  repeated fields and query names, odd patches, paging, and malformed clock settings.
- **Strangers and roles.** Every route with no token, a wrong one and an operator's. A write that was
  waiting for a database lock when its token was replaced got 401, and saved nothing.
- **Repeats, races and restarts.** Up to 32 writers on two copies, 40 requests with one idempotency
  key, and a capacity removed while an output was logged. Also cut database connections, and a kill
  during writes followed by retries. Nothing was lost or saved twice.
- **Size.** Twenty jobs over a year of six lines took 1 s with 40 limits a day on each, 9 s with 2% of
  those never ended, and 4 s with a new limit every five minutes (632,448 in all).

### For the owner to decide
These follow README.md and NOTES.md, so they aren't counted as bugs, but each could hurt a user. The
worst is first. The line can make 12,000 tonnes a day, and the day is 2026-02-10.

1. **A stop that nobody ended takes the blame for later losses.** Compressor stops on 02-01, with no
   end. Fans allow 9,000 all day on 02-10, and output is 9,000. The month charges Compressor 3,000
   and Fans nothing, though a line that was stopped all day can't have made 9,000. The month gives no
   warning, and the day only has `implied_loss` 12,000. Should reports flag a day whose stops exceed
   its shortfall?
2. **An operator can't enter the morning report's two figures.** `{"tonnes": 11400,
   "capacity_per_day": 11400}` gets 403, and the tonnes aren't saved either. This is the open
   question in NOTES.md.
3. **An operator can still make a loss vanish, and the old figure isn't kept.** Compressor stops for
   12 hours, output is 6,000, and it's charged 6,000. An operator sends the output again as 60,000,
   five times capacity, and gets 204. Compressor leaves the ranking, and the month has surplus
   48,000. Should such an output be refused, months be closed, or earlier values be kept?
4. **A gain can promise more than another limit allowed that day.** Compressor stops from 00:00 to
   06:00, Pipeline allows 9,000 all day, and output is 8,000. The month and a plan both say that
   fixing Compressor recovers 2,250. That makes 10,250, on a day when the gas was logged as allowing
   9,000. The tickets ask for this figure, but neither report says that the line beat its limits.
5. **A day of total shutdown counts for nothing unless someone logs 0.** With an all-day stop and no
   output, the month has no loss and an empty ranking. The day is only in `missing_days`.
6. **An empty `line_id` gives the whole plant.** `GET /months/2026-02?line_id=`, as a script with an
   unset variable would send, gets 200 with every line added up. A plan's report does the same.
   `?line=1` is refused because it would be misread in just this way.
7. **A tie's odd tonne goes to the same item every day.** Two items each allow 11,999 for all of
   February, and each day's output is 11,999. The first is charged 28, and the second isn't ranked.
8. **A very large tie has no day's report.** With 900 items stopped at staggered times that all
   overlap, the day gets 500 for CPU time, and its month takes 14 s. README.md gives this size.
