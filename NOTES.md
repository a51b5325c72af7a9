# Notes

## Rules that must always hold
1. Only the tightest limit in a slice is charged. Nobody is blamed for a time when their limit
   wasn't in force, or when another was tighter.
2. A slice's loss is shared equally among the items of equipment that have a tightest limit there,
   and each item's part equally among its own tightest limits, in whole tonnes. So an item's share of
   a tie doesn't depend on how many limits it has in it. Two items that are tightest in just the same
   slices end the day within a tonne of each other, and so do two limits of one item with the same
   rate and times. A gas supply counts as an item.
3. Output plus explained and unexplained loss equals capacity in whole tonnes, with any surplus
   shown separately. Nobody is charged for a tonne that wasn't lost.
4. A repair or a plan never recovers more than the loss charged to the limits that it changes. In
   each slice, its gain stops where the next limit takes over.
5. A month's figures are the sums of its days' figures, and each ranking adds up to the month's
   explained loss.
6. Only the plant's own people see the figures, and only engineers change what a line is measured
   against.
7. A slowdown is charged nothing until that day's full stops are charged in full. That means that
   together they get at least their loss to the nearest tonne, though one may be rounded down.
8. A restart never moves a day.
9. Adding a job never lowers what a plan recovers, and neither the order of its jobs nor a repeat
   changes the total.
10. Over a month, a plan of one job with no line or rate has just the figures of that repair's entry
    in the rankings.
11. In every report, a day with its own capacity has just the figures that it would have if the line's
    usual capacity were that rate, and no figure of any other day or line changes.
12. A report lists as doubtful just those of its days whose stops exceed the shortfall by a tonne or
    more.
13. Once a token has been replaced, nothing more is saved with it, even by a request that had already
    begun. After README.md's steps for when an admin leaves or a backup is restored, no earlier token
    works, whatever its holder did before or during them.

## Other rules

### Rounding and rankings
- A day's explained loss is rounded to the nearest tonne, and a half rounds up. Apart from ties, each
  pair of equipment and cause ends the day within a tonne of its exact loss. Rounding is fair to
  equipment and not to causes, so a cause's total can be out by up to a tonne a day for each item
  that it affects.
- Among items, and among one item's limits, a tie's odd tonnes go in turn: each to the one that has
  waited longest for a tonne from a tie. One that's alone uses no turn. Turns start again each day,
  with items in order of id and limits in the order that they were logged.
- A gain is rounded once for each line's day, which can add up to half a tonne to what rule 4 allows
  that day's slices.
- Rankings go by tonnes lost, then by tonnes recoverable, and then by which was charged first, taking
  the lines in order of id.

### Limits
- A limit includes its start and not its end. One with no end stays in force until it's given one.
- A limit may be logged ahead of time, and may be at or above the line's capacity.
- A limit is on one line. A gas supply that holds back several is logged on each.
- Two limits that match in line, equipment, cause and rate can't overlap (409 `already_logged`).

### Days and outputs
- A production day is named for the date on which it starts. If the clocks change, its capacity
  follows its length. A starting time that they repeat means the first, and one that they skip moves
  forward with them.
- `PLANT_TIME_ZONE` has to have the stored zone's own name, so `Etc/UTC` differs from `UTC`.
  `DAY_STARTS_AT` is compared as a time, so `06:00` is the same as `06:00:00`. The zone's rules come
  with the build, so a newer one may correct them.
- Output can only be logged for a day that has ended (409 `day_not_over`) and has a usual capacity
  (409).
- A day with no output has no report (404 `no_output`). It's in `missing_days` if it has ended and
  the line's usual capacity was above 0.
- Months are never closed, and the reports follow a correction at once. Nobody owns a limit, an output
  or a plan, and their earlier values aren't kept. `logged_by` is the account that wrote an entry last.

### Names and requests
- Lines, equipment and causes can't be renamed or removed. Within each, and among plans, names that
  differ only in case or in spaces at the ends are the same name (409 `name_taken`).
- A plan whose stored name has an invisible character can be patched, so long as the patch leaves
  the name out or gives a good one. Sending the stored name again gets 400.
- Rates and outputs are whole numbers from 0 to 1,000,000. A name has up to 100 characters, and a
  note up to 2,000.
- Account 1's only token is `ADMIN_TOKEN`, so it's always listed as having one, and can't be sent a
  new one (409 `token_is_a_setting`).
- `/healthz` only says that the service is running. While the database is down it answers 200, and
  the other routes 503.
