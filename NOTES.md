# Notes

## Rules that must always hold
1. Only the tightest limit in a slice is charged. Nobody is blamed for a time when their limit
   wasn't in force, or when another was tighter.
2. A slice's loss is shared equally among the items of equipment that have a tightest limit there,
   and each item's part equally among its own tightest limits, in whole tonnes. So an item's share of
   a tie doesn't depend on how many limits it has in it. Two items that are tightest in just the same
   slices end the day within a tonne of each other, and so do two limits of one item with the same
   rate and times. A gas supply counts as an item.
3. Output plus explained and unexplained loss equals capacity in whole tonnes, with any surplus
   shown separately. Nobody is charged for a tonne that wasn't lost.
4. A repair's estimated gain never exceeds the loss charged to it, and stops where the next limit
   takes over.
5. A month's figures are the sums of its days' figures, and each ranking adds up to the month's
   explained loss.
6. Only the plant's own people see the figures, and only engineers change what a line is measured
   against. Once a token has been replaced, nothing more is saved with it, even by a request that
   had already begun.
7. A slowdown is charged nothing until that day's full stops are charged in full.
8. A restart never moves a day.
9. A plan never recovers more than the loss charged to the limits that it changes. In no slice does
   it take a line past a limit that's left.
10. Adding a job never lowers what a plan recovers, and neither the order of its jobs nor a repeat
    changes the total.
11. Over a month, a plan of one job with no line or rate has just the figures of that repair's entry
    in the rankings.
12. A day's own capacity changes no figure of any other day or line.
13. A day with its own capacity has just the figures that it would have if the line's usual capacity
    were that rate, in every report.
14. A report lists as doubtful just those of its days whose stops exceed the shortfall by a tonne or
    more. Being doubtful changes none of a day's figures.
15. After README.md's steps for when an admin leaves or a backup is restored, no earlier token works,
    whatever its holder did before or during them.

## Other rules
- If a line made more than its limits allow, only the real shortfall is charged. Slices whose
  tightest limit is 0 keep their whole loss, and the others shrink in proportion to fit the rest. If
  the stops alone exceed the shortfall, they shrink in proportion, and the others lose nothing.
  "Surplus" means output above capacity, and nothing else.
- Loss beyond a limit's own rate is unexplained, even if that limit lasted all day.
- A day's explained loss is rounded to the nearest tonne, and a half rounds up. Apart from ties, each
  limit, item of equipment, and pair of equipment and cause ends the day within a tonne of its exact
  loss. Rounding is fair to equipment and not to causes, so a cause's total can be out by up to a
  tonne a day for each item that it affects.
- Stops are charged "in full" if together they get at least their loss, rounded to the nearest tonne.
  One of them may still be rounded down.
- A slice's charges are listed in the order that their limits were logged.
- Among items, and among one item's limits, a tie's odd tonnes go in turn: each to the one that has
  waited longest for a tonne from a tie. One that's alone uses no turn. Turns start again each day,
  with items in order of id and limits in the order that they were logged.
- A limit at or above the line's capacity is kept, and never charged.
- A limit includes its start and not its end. One with no end stays in force until it's given one,
  and one may be logged ahead of time.
- Nothing caps how many limits are in force at once. README.md has the sizes at which a report fails.
- A limit is on one line. A gas supply that holds back several is logged on each.
- Two limits that match in line, equipment, cause and rate can't overlap (409 `already_logged`).
- A repair removes every limit with its equipment, its cause or both. In each slice it recovers what
  was lost, less what the limits that are left would have cost. It recovers no unexplained loss.
  A day's gain is rounded to the nearest tonne, but never above that day's charge.
- A plan's job matches limits as a repair does, on its own line if it has one. A partial repair only
  changes those below its rate. Each limit gets the best result of any job.
- Some jobs' gain is counted as a repair's is, and rounded once for each line's day. So rounding can
  add up to half a tonne to what rule 9 allows the day's slices. And if a line already beat a limit
  in other slices, its output plus the gain can be above that limit's rate for the day.
- An item can be worth adding to a plan though it was never charged, or already has a job that's
  partial or on one line.
- Any engineer may change or delete any plan. Earlier versions aren't kept.
- Rankings go by tonnes lost, then by tonnes recoverable, and leave out whatever was charged nothing.
- A production day is named for the date on which it starts. If the clocks change, its capacity
  follows its length. A starting time that they repeat means the first, and one that they skip moves
  forward with them.
- `PLANT_TIME_ZONE` has to have the stored zone's own name, so `Etc/UTC` differs from `UTC`.
  `DAY_STARTS_AT` is compared as a time, so `06:00` is the same as `06:00:00`. The zone's rules come
  with the build, so a newer one may correct them.
- Output can only be logged for a day that has ended (409 `day_not_over`) and has a usual capacity
  (409), even if it's sent with its own.
- Only an engineer may add, change or remove a day's own capacity, even one that equals the usual
  capacity. An operator may correct that day's tonnes by sending its capacity again unchanged, but
  gets 403 for leaving it out or for deleting the output, and nothing is saved.
- A day with no output has no report (404 `no_output`), and counts for nothing in its month. It's in
  `missing_days` if it has ended and the line's usual capacity was above 0.
- One day's or line's surplus never cancels another's loss.
- Months are never closed. Any operator may correct or remove any limit or output, so long as that
  leaves a day's own capacity as it was, and the reports follow at once. `logged_by` is the account
  that wrote it last, and earlier values aren't kept.
- Account 1's only token is `ADMIN_TOKEN`, so it can't be sent a new one (409 `token_is_a_setting`).
- Only admins can list the accounts. Account 1 is always listed as having a token.
- `/healthz` only says that the service is running. While the database is down it answers 200, and
  the other routes 503.
- Lines, equipment and causes can't be renamed or removed. Within each, and among plans, names that
  differ only in case or in spaces at the ends are the same name (409 `name_taken`).
- A plan whose stored name has an invisible character can be patched, so long as the patch leaves
  the name out or gives a good one. Sending the stored name again gets 400.
- Rates and outputs are whole numbers from 0 to 1,000,000. A name has up to 100 characters, and a
  note up to 2,000.
