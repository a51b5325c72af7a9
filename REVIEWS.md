# Reviews

Of the things for the owner to decide below, 1, 2, 6, 9, 12 and 16 have since been settled. README.md
and NOTES.md say what holds now.

## 2027-01-07, at b429ced: no bug found

### What was tried
All of it was on the built server, with Postgres.

- **The figures.** 1,312 generated days, their months and 48 plans' reports matched a separate model
  in exact fractions. They had ties, stops, lines that beat their limits, days with their own
  capacity, and capacities from 0 to 1,000,000. They covered nine time zones, with clock changes at
  the day's start and a skipped date. The model took a tie's odd tonnes from the day's report.
- **Odd input.** Years 0, 1 and 9999, nanoseconds, a leap second, names that look alike, a NUL,
  repeated fields and query names, odd patches, paging, and malformed clock settings.
- **Strangers and roles.** Every route with no token, a wrong one and an operator's. A write that was
  waiting for a database lock when its token was replaced got 401, and saved nothing.
- **Repeats, races and restarts.** Up to 32 writers on two copies, 40 requests with one idempotency
  key, and a capacity removed while an output was logged. Also cut database connections, and a kill
  during writes followed by retries. Nothing was lost or saved twice.
- **Size.** Twenty jobs over a year of six lines took 1 s with 40 limits a day on each, 9 s with 2% of
  those never ended, and 4 s with a new limit every five minutes (632,448 in all).

### For the owner to decide
These follow README.md and NOTES.md, so they aren't counted as bugs, but each could hurt a user. The
worst is first. The line can make 12,000 tonnes a day, and the day is 2026-02-10.

1. **A stop that nobody ended takes the blame for later losses.** Compressor stops on 02-01, with no
   end. Fans allow 9,000 all day on 02-10, and output is 9,000. The month charges Compressor 3,000
   and Fans nothing, though a line that was stopped all day can't have made 9,000. The month gives no
   warning, and the day only has `implied_loss` 12,000. Should reports flag a day whose stops exceed
   its shortfall?
2. **An operator can't enter the morning report's two figures.** `{"tonnes": 11400,
   "capacity_per_day": 11400}` gets 403, and the tonnes aren't saved either. This is the open
   question in NOTES.md.
3. **An operator can still make a loss vanish, and the old figure isn't kept.** Compressor stops for
   12 hours, output is 6,000, and it's charged 6,000. An operator sends the output again as 60,000,
   five times capacity, and gets 204. Compressor leaves the ranking, and the month has surplus
   48,000. Should such an output be refused, months be closed, or earlier values be kept?
4. **A gain can promise more than another limit allowed that day.** Compressor stops from 00:00 to
   06:00, Pipeline allows 9,000 all day, and output is 8,000. The month and a plan both say that
   fixing Compressor recovers 2,250. That makes 10,250, on a day when the gas was logged as allowing
   9,000. The tickets ask for this figure, but neither report says that the line beat its limits.
5. **A day of total shutdown counts for nothing unless someone logs 0.** With an all-day stop and no
   output, the month has no loss and an empty ranking. The day is only in `missing_days`.
6. **An empty `line_id` gives the whole plant.** `GET /months/2026-02?line_id=`, as a script with an
   unset variable would send, gets 200 with every line added up. A plan's report does the same.
   `?line=1` is refused because it would be misread in just this way.
7. **A tie's odd tonne goes to the same item every day.** Two items each allow 11,999 for all of
   February, and each day's output is 11,999. The first is charged 28, and the second isn't ranked.
8. **A very large tie has no day's report.** With 900 items stopped at staggered times that all
   overlap, the day gets 500 for CPU time, and its month takes 14 s. README.md gives this size.

## 2027-01-07, at f3f6f0f: no bug found

### What was tried
This looked where the review above didn't, on the built server with Postgres. What README.md calls
proved wasn't checked again.

- **A tie's odd tonnes.** 600 generated days, with times to the second, were each logged four ways:
  as drawn, in shuffled pieces, with second causes, and with limits that hold nothing back. No tonne
  moved between items. All 13,622 tied slices were shared as a separate model of the turns says.
- **Upgrades and backups.** Data from builds of 5d3410d and 59a2efc gave the same reports after an
  upgrade, and after `pg_dump` and `pg_restore` so did this build's. The restored database still
  refused bad writes. Also a rollback, odd database defaults (date style, zone, encoding), clocks
  edited by hand, and recent changes to zones' rules.
- **Five years of logs** (438,238 limits on 300 items). 32 reports of a plan's year at once all gave
  the same reply within 12 s, and writes went on. A report stops when its caller hangs up.
- **Sustained writes.** Twelve importers at once, outputs during reratings, and two limits swapping
  lines. A swap can deadlock for a second, and then gets the right 409.
- **Requests.** One idempotency key across accounts, routes, corrections, deletions and an upgrade.
  Mistyped fields, ways to write numbers and times, and pages of 1,000 of the longest notes and plans.

### For the owner to decide
These are in addition to the eight above, and again follow README.md and NOTES.md. The worst is
first. The line can make 12,000 tonnes a day, and the day is 2026-02-10.

9. **A dismissed admin can keep someone else's account.** An admin gets a new token for an
   engineer's account, and is then shut out as README.md says. That token still works, and what it
   writes is `logged_by` the engineer. The engineer's own token stops working, which is the only sign
   through the API: `GET /accounts` shows `has_token` true for both. Should README.md say to replace
   every token when an admin leaves, or the list show who issued each, and when?
10. **An engineer who corrects the tonnes can drop the day's own capacity without knowing.** Compressor
    stops for 12 hours, and the entry is 6,000 with `capacity_per_day` 11,400. Sending
    `{"tonnes": 6010}` gets 204, and Compressor's charge goes from 5,400 to 5,990. The ticket asks for
    this, but the old figure isn't kept, and no report says whether a capacity is the day's own. Nor
    is a slip flagged: 1,140 for 11,400, with output 11,500, gives surplus 10,360.
11. **An older build ignores a day's own capacity.** A build of 59a2efc starts on today's database,
    with one line in its log. For README.md's hot day it reports capacity 12,000, while a new copy
    beside it reports 10,800. It also lets an operator delete that entry. Should it refuse to start?
12. **A restore brings back a token that was replaced since the backup.** It got 401 before the
    restore and 200 after. README.md says nothing about backups.
13. **A limit that ties with one item after another pays far less than half.** Pipeline allows 11,976
    all day, and 24 other items allow the same for an hour each. Output is 11,976. Pipeline's exact
    share is 12 of the 24 tonnes, and it's charged 1, since each newcomer has waited longest. The
    error is under a tonne a slice, but it always favors the standing limit.
14. **Limits that nobody ended pile up until a plan's year gets 504.** In the five years above, it
    took 1 s with none, 10 s with 830, and timed out with 2,524 (0.6%). Months still took under a
    second. README.md gives the sizes by limits in force, and the reply doesn't point to the cause.
15. **A start that fails still stores the clock.** A first start with no clock settings, on a port
    that's in use, stores UTC and exits. The next, with `Australia/Perth`, is refused because it
    "would move past days", though there are none. README.md's `psql` line mends it.
16. **An invisible character makes a second name.** `K-101` with a zero-width space after it, as a
    paste can leave, is accepted beside `K-101`, and so is that character alone. Items can't be
    renamed or removed, so both stay on the list for operators to choose from.
