# Notes

## Open questions for the owner
1. **What if a line made more than its logged limits allow?** The limits then claim more tonnes than
   were lost. We trust the metered output: only the real shortfall is charged, and every slice's
   loss shrinks in proportion. So "surplus" means output above capacity, and nothing else. The other
   reading would charge the limits in full and call the difference surplus.
2. **What if a line made less than its tightest limit allows?** The limit is charged what its own
   rate accounts for, and the rest is unexplained, even if that limit lasted all day.
3. **Do tied limits share by record, or by department?** By record, equally. Equipment with two tied
   limits gets two shares.
4. **Should a tie's odd tonnes even out between departments, or over a month?** They go by record,
   and turns start again each day, so a total can drift by up to a tonne a slice. At a tonne an hour,
   a limit that lasts all day gets 1, and equipment that ties with it but is logged anew each hour
   gets 23. At a tonne a day, twins end a month at 31 and 0. Turns by equipment would mend the
   first, but could put twins more than a tonne apart. Carrying them over would mend the second, but
   a correction would then change later days.
5. **Should rounding be fair to equipment, or to causes?** To equipment. A cause's total can be out by
   up to a tonne a day for each item that it affects. Doing both needs a much larger calculation.
6. **How many limits can a line have in force at once?** Nothing caps it, and about 1,200 can make
   that month's report fail for the whole plant until they're removed (README.md has the sizes). A
   cap would refuse the entry instead.
7. **Should the time zone and the day's start be stored with the data?** They're settings, so a copy
   that's started without them reports on UTC days, with no warning. Stored, they'd stop it starting.
8. **Should admins be able to list accounts, and close them?** They can only replace a token, by an
   id that they've kept. So it takes SQL to find who `logged_by` is, or an account that a dismissed
   admin left behind.
9. **Should `/healthz` fail while the database is down?** It answers 200, and the other routes 503.

## Rules that must always hold
1. Only the tightest limit in a slice is charged. Nobody is blamed for a time when their limit
   wasn't in force, or when another was tighter.
2. Tied limits share the loss equally, to the nearest whole tonne. Two with the same rate and times
   end each day within a tonne of each other.
3. Output plus explained and unexplained loss equals capacity in whole tonnes, with any surplus
   shown separately. Nobody is charged for a tonne that wasn't lost.
4. A repair's estimated gain never exceeds the loss charged to it, and stops where the next limit
   takes over.
5. A month's figures are the sums of its days' figures, and each ranking adds up to the month's
   explained loss.
6. Only the plant's own people see the figures, and only engineers change what a line is measured
   against. Once a token has been replaced, nothing more is saved with it, even by a request that
   had already begun.

## Other rules
- A day's explained loss is rounded to the nearest tonne, and a half rounds up. Apart from ties, each
  limit, item of equipment, and pair of equipment and cause ends the day within a tonne of its exact
  loss.
- A tie's odd tonnes go to its limits in turn: each to the one that has waited longest for a tonne
  from a tie. Every day, the turns start again in the order that the limits were logged.
- A limit at or above the line's capacity is kept, and never charged.
- A limit includes its start and not its end. One with no end stays in force until it's given one,
  and one may be logged ahead of time.
- A limit is on one line. A gas supply that holds back several is logged on each.
- Two limits that match in line, equipment, cause and rate can't overlap (409 `already_logged`).
- A repair removes every limit with its equipment, its cause or both. In each slice it recovers what
  was lost, less what the limits that are left would have cost. It recovers no unexplained loss.
  A day's gain is rounded to the nearest tonne, but never above that day's charge.
- Rankings go by tonnes lost, then by tonnes recoverable, and leave out whatever was charged nothing.
- A production day is named for the date on which it starts. If the clocks change, its capacity
  follows its length. A starting time that they repeat means the first, and one that they skip moves
  forward with them.
- Output can only be logged for a day that has ended (409 `day_not_over`) and has a capacity (409).
- A day with no output has no report (404 `no_output`), and counts for nothing in its month. It's in
  `missing_days` if it has ended and the line's capacity was above 0.
- One day's or line's surplus never cancels another's loss.
- Months are never closed. Any operator may correct or remove any limit or output, and the reports
  follow at once. `logged_by` is the account that wrote it last, and earlier values aren't kept.
- Account 1's only token is `ADMIN_TOKEN`, so it can't be sent a new one (409 `token_is_a_setting`).
- Lines, equipment and causes can't be renamed or removed. Within each, names that differ only in
  case or in spaces at the ends are the same name (409 `name_taken`).
- Rates and outputs are whole numbers from 0 to 1,000,000. A name has up to 100 characters, and a
  note up to 2,000.
