# Lost gas plant production

An HTTP service that explains each day's shortfall in liquefied gas. Operators log each line's
output, and the periods when equipment or a gas supply limited it. The service slices the day
wherever the limits change, and charges each slice's loss to its tightest limit. Engineers get
monthly rankings by equipment and cause, with what fixing each would have recovered, and can ask
the same of a whole work list over as much as a year.

## Running it

Build it with `stet build`, which writes tmp/main. It needs Postgres 14 or later, and creates its
own tables.

    export DATABASE_URL=postgres://user:password@localhost/plant
    export ADMIN_TOKEN=$(openssl rand -hex 16)
    tmp/main &

| Setting | What it is | Default |
|-|-|-|
| `PLANT_TIME_ZONE` | The plant's zone, such as `Australia/Perth` | `UTC` |
| `DAY_STARTS_AT` | The local time at which a production day starts, such as `06:00` | `00:00` |
| `HOST`, `PORT` | Where it listens | `127.0.0.1`, `8080` |
| `HOSTS` | The names that it answers to, once it's deployed | |

The first start stores the first two in the database, with the default for one that's left out. A
database from before they were stored gets them at its next start, so give that start the settings
that you've been using. From then on, one that's left out takes its stored value, and one that differs
stops the service from starting.

Changing them moves past days too. To do that on purpose, stop every copy of the service, run this
with your own values, and start it with the new settings or with none:

    psql "$DATABASE_URL" -c "update plant_clock set time_zone = 'Asia/Qatar', day_starts_at = '07:00'"

## When an admin leaves, or a backup is restored

Replace every token, `ADMIN_TOKEN` included. An admin can ask for a token for any account but the
first, and can add more admins, and the service can't know who holds a token. A backup brings back
the tokens of its time, even those that have been replaced since.

Keep to this order. While the service runs, one admin's token that's left is enough to get new ones.

1. Stop every copy of the service, and wait until they've all exited. If you're restoring a backup,
   do that now, and don't start a copy yet.
2. End every stored token. If the admin who left knew the database's password, change that first.

       psql "$DATABASE_URL" -c "update account set token_hash = null"

3. Make a new `ADMIN_TOKEN`, put it wherever the old one was kept, and start every copy with it.

       export ADMIN_TOKEN=$(openssl rand -hex 16)
       tmp/main &

4. With that token, list the accounts by `GET /accounts`, and call `POST /accounts/:id/token` for each
   person who should still get in. Check the account's id and role as well as its name, since two
   accounts can have one name. Leave the others with no token.

## An example

A train can make 12,000 tonnes a day. Its compressor trips from 04:00 to 12:00, and low gas pressure
halves it from 08:00 to 20:00. It makes 5,500 tonnes.

    api() { curl -s -X "$1" "127.0.0.1:8080$2" -H "Authorization: Bearer $ADMIN_TOKEN" ${3:+--json "$3"}; echo; }

    api POST /lines '{"name": "Train 1"}'
    api PUT /lines/1/capacities/2026-01-01 '{"tonnes_per_day": 12000}'
    api POST /equipment '{"name": "Compressor"}'
    api POST /equipment '{"name": "Pipeline", "kind": "gas_supply"}'
    api POST /causes '{"name": "Trip"}'
    api POST /causes '{"name": "Low pressure"}'

    api POST /limits '{"line_id": 1, "equipment_id": 1, "cause_id": 1, "tonnes_per_day": 0,
      "starts_at": "2026-02-10T04:00:00Z", "ends_at": "2026-02-10T12:00:00Z"}'
    api POST /limits '{"line_id": 1, "equipment_id": 2, "cause_id": 2, "tonnes_per_day": 6000,
      "starts_at": "2026-02-10T08:00:00Z", "ends_at": "2026-02-10T20:00:00Z"}'
    api PUT /lines/1/outputs/2026-02-10 '{"tonnes": 5500}'

    api GET /lines/1/days/2026-02-10
    api GET /months/2026-02

The month's report begins like this. The compressor is charged 4,000 tonnes, but fixing it would
have recovered only 3,000, because the pipeline would have taken over at 08:00.

    {"month": "2026-02",
     "balance": {"capacity": 12000, "output": 5500, "explained": 6000, "unexplained": 500, "surplus": 0},
     "by_equipment": [
       {"equipment": {"id": 1, "name": "Compressor", "kind": "equipment"}, "lost": 4000, "recoverable": 3000},
       {"equipment": {"id": 2, "name": "Pipeline", "kind": "gas_supply"}, "lost": 2000, "recoverable": 2000}],

Each `recoverable` is for that repair alone, so they can't be added together. For that, save a plan.
This one fixes the compressor, and has low pressure cost a quarter of the train's rate and not half.

    api POST /plans '{"name": "May shutdown",
      "jobs": [{"equipment_id": 1}, {"cause_id": 2, "tonnes_per_day": 9000}]}'
    api GET '/plans/1/report?from=2026-02-10&to=2026-02-10'

Apart, the jobs recover 3,000 tonnes and 1,000, but together they recover 4,500.

    {"balance": {"capacity": 12000, "output": 5500, "explained": 6000, "unexplained": 500, "surplus": 0},
     "lost": 6000,
     "recoverable": 4500,
     "jobs": [
       {"equipment": {"id": 1, "name": "Compressor", "kind": "equipment"},
        "alone": 3000, "so_far": 3000, "without": 1000},
       {"cause": {"id": 2, "name": "Low pressure"}, "tonnes_per_day": 9000,
        "alone": 1000, "so_far": 4500, "without": 3000}],
     "worth_adding": [
       {"equipment": {"id": 2, "name": "Pipeline", "kind": "gas_supply"}, "recoverable": 6000}],
     "missing_days": [],
     "doubtful_days": []}

`lost` is what was charged to the limits that the plan changes. A job's `alone` is what it recovers
by itself, `so_far` is with the jobs before it, and `without` is what all the others recover.
`worth_adding` has each item whose full repair would recover more, and the plan's total with it.
That can be one that was never charged, or that already has a job that's partial or on one line.

A job with a `line_id` is only done on that line. One with `tonnes_per_day` is a partial repair, which
only changes the limits below that rate.

Suppose that day was hot, and the morning report corrects the train's capacity to 10,800. An
engineer sends both figures together.

    api PUT /lines/1/outputs/2026-02-10 '{"tonnes": 5500, "capacity_per_day": 10800}'
    api GET /lines/1/days/2026-02-10

Every report now measures that line's day against 10,800, and its other days stay as they were.

    "balance": {"capacity": 10800, "output": 5500, "explained": 5200, "unexplained": 100, "surplus": 0}

Like any capacity, it's a rate for 24 hours. It still holds if the line's usual capacities change. A
`PUT` replaces the whole entry, so one without it, or with null, returns the day to the usual
capacity. Only an engineer may add, change or remove it, even if it equals the usual capacity. So an
operator who corrects that day's tonnes has to send the same `capacity_per_day` again, and can't
delete the entry. Otherwise they get 403, and nothing is saved.

## Doubtful days

A stop that nobody ended takes the blame for every later loss. So a month's report, and a plan's
whatever its jobs, lists each day on which a line's stops would have cost at least a tonne more than
it really fell short. This line was logged as stopped all day, and made 9,000 tonnes.

    "doubtful_days": [{"line_id": 1, "day": "2026-02-10", "tonnes": 9000}]

`tonnes` is the whole loss of the slices whose tightest limit is 0, less the day's shortfall (0 if it
has a surplus), rounded down. The list is in order of line and then day.

The log can't say whether the stop or the output is wrong, so the day still counts as it was logged.
Before you act on the report, check these for each listed day, and correct whichever is wrong:

- **Its stops.** The day's own report shows them. Look for one that has no end, or that has the wrong
  times or line. `GET /limits?has_end=false` lists every limit that's still open.
- **Its output,** and any `capacity_per_day` that was sent with it.

A forgotten slowdown isn't caught, since only limits of 0 count. Nor is a wrong stop on a day whose
shortfall is large enough to cover it.

## Routes

Send a token as `Authorization: Bearer …`. An `engineer` may do all that an `operator` may, and an
`admin` all that an engineer may.

| Route | Who | Body or query |
|-|-|-|
| `POST /accounts` | admin | `name`, `role` |
| `GET /accounts` | admin | Lists each account's `id`, `name`, `role` and `has_token` |
| `POST /accounts/:id/token` | admin | Returns a new token, and ends the account's last one |
| `POST /lines`, `POST /causes` | engineer | `name` |
| `POST /equipment` | engineer | `name`, and `kind`, which is `equipment` (the default) or `gas_supply` |
| `PUT`, `DELETE /lines/:id/capacities/:first_day` | engineer | `tonnes_per_day`, which holds until the next capacity |
| `PUT`, `DELETE /lines/:id/outputs/:day` | operator | `tonnes`, and optionally `capacity_per_day` for that day alone, which only an engineer may add, change or remove |
| `POST /limits` | operator | `line_id`, `equipment_id`, `cause_id`, `tonnes_per_day` (what the line could still make), `starts_at`, and optionally `ends_at` and `note` |
| `GET`, `PATCH`, `DELETE /limits/:id` | operator | Any of those fields |
| `GET /limits` | operator | `?line_id=`, `from=`, `to=`, `has_end=`. A `to` that's before `from` gets 400 |
| `GET /lines`, `/equipment`, `/causes`, `/lines/:id/capacities` | operator | |
| `GET /lines/:id/outputs` | operator | `?from=`. An entry shows `capacity_per_day` if it has one |
| `GET /lines/:id/days/:day` | operator | Returns `balance`, `implied_loss`, and `slices` with their `charges` |
| `GET /months/:month` | operator | `?line_id=`, or else the whole plant. Returns `balance`, `by_equipment`, `by_cause`, `by_equipment_and_cause`, `days`, `missing_days` and `doubtful_days` |
| `POST /plans` | engineer | `name`, and 1 to 20 `jobs`. Each has `equipment_id`, `cause_id` or both, and optionally `line_id` and `tonnes_per_day` (what a partial repair raises its limits to) |
| `PATCH`, `DELETE /plans/:id` | engineer | `name`, the whole list of `jobs`, or both |
| `GET /plans`, `/plans/:id` | operator | |
| `GET /plans/:id/report` | operator | `?from=` and `to=`, which are both included and cover up to 366 days, and `line_id=` or else the whole plant |
| `GET /healthz` | anyone | |

To shut an operator or an engineer out, replace their token and discard the new one. The account is
still listed with `has_token` true, but nobody holds that token. That isn't enough for an admin: see
[When an admin leaves, or a backup is restored](#when-an-admin-leaves-or-a-backup-is-restored).

A list has `items` and `next`, and takes `?limit=` and `after=`. On a list, or a month's or a plan's
report, a query name that the route doesn't take gets 400, with the code `unknown_name` and that name
in `field`. One that it does take gets 400 too, with that name in `field`, if its value is empty or
it has no `=`. The one exception is an empty `after`, which means the first page.

A name that's sent for a line, an item of equipment, a cause, a plan or an account gets 400, with the
field `name`, if it has an invisible character anywhere. That means a control character, such as a tab
or a newline, or one that Unicode calls default ignorable, such as a zero-width space, a soft hyphen,
or the joiners in some emoji and scripts. Other look-alikes, such as a Latin and a Cyrillic K, still
count as different names. A name that was stored before this rule stays as it is, and keeps working.

A write that's retried with the same `Idempotency-Key` header is done once, except that a request for
a token always makes a new one. NOTES.md has the finer rules.

## What's proved, and what's tested

The rules below are proved for any limits, capacities, outputs and jobs that were read from the
database. Their numbers are those in NOTES.md. A line *beat its limits* if it made more than they
allow. A slice is a *stop* if its tightest limit is 0, and a *slowdown* if that's higher.

- **What a day is worked out from.** It uses that day's output, and every limit that was in force
  during it, in the order logged. Its capacity is the one sent with the output, or else the line's
  usual one for that date. It ends when the next day starts.
- **A day's own capacity (11).** That day is worked out just as if the line's usual capacity were
  that rate. The line's other days aren't affected.
- **Blame (1).** The slices cover the day, with no gap or overlap, and no limit starts or ends inside
  one. A slice is charged to every limit that was in force throughout it, was below capacity and had
  none tighter, and to no other. A charge may be 0 tonnes.
- **Ties (2).** In a slice, the tied items' shares differ by at most a tonne, however many limits each
  has. So do the charges of one item's tied limits. Two items that are tightest in just the same
  slices end the day level, or with the lower id charged a tonne more. So do two limits of one item
  with the same rate and times. That tonne can go to the same one every day of a month.
- **The balance (3).** Output + explained + unexplained = capacity + surplus, for a day and for a
  month. A day's surplus is its output above capacity. Its explained loss is what the limits imply,
  or the shortfall if that's less, and its charges add up to exactly that. A slice's charges add up
  to within a tonne of its loss.
- **Stops come first (7).** If the line beat its limits, the stops keep their whole loss, and the
  slowdowns shrink in proportion to fit the rest of the shortfall. If the stops alone exceed it, they
  shrink in proportion, and the slowdowns are charged nothing. Together, the stops are charged at
  least the loss that they keep, rounded to the nearest tonne.
- **Repairs (4).** A repair removes just the limits with its equipment, its cause or both. In each
  slice it gains what was lost, less what the limits that are left would have cost, and never less
  than 0. A day's gain is the sum of those, to the nearest tonne, but never more than the loss charged
  to the repair. Nor is a month's. A repair that leaves no limit recovers all of the explained loss.
- **Months (5).** Each figure in a month's balance, and each entry's `lost` and `recoverable`, is the
  sum over its days that have an output. The balance is also the sum of the `days` that are listed.
  Each ranking is in order, and adds up to the explained loss. No entry appears twice, or with
  nothing lost.
- **Plans (4, 9, 10).** Each limit gets the best result of the jobs that match it. The gain is then
  counted as a repair's is, and is never more than the charge to the limits that the plan changes.
  Adding a job never lowers it, and the jobs' order and repeats don't change it. A plan of one job
  with no line or rate has the same `lost` and `recoverable` as that repair in a month's rankings.
- **A plan's report.** Its balance, `lost`, `recoverable` and each job's three figures are sums over
  its days that have an output. `worth_adding` lists each item that would add something once, with
  the plan's new total, highest first. It lists no others.
- **Doubtful days (12).** A month's report and a plan's list just those of their days that have an
  output, and whose stops would cost at least a tonne more than the shortfall. Each is listed once, in
  order of date within its line, with that excess rounded down. A day is never listed if the line
  could have made its output in the time that it wasn't stopped.
- **A day's report** shows the balance, the slices' times and the charges just as they were worked
  out. A slice's charges are in order of their limits' ids, which are given out as they're logged.
- **Strangers (6).** Every route but `/healthz` is registered as needing a signed-in caller.

That a gain stops where the next limit takes over (4) is proved for each slice, before rounding.
It doesn't hold for a whole day. If the line beat a limit in other slices, its output plus the gain
can be more than that limit allows in a day.

The proofs begin once the rows have been read, and end before a report is written as JSON. They don't
rule out an overflow or a panic, which would fail the request.

Only tested:

- That SQL saves what was sent, and reads the right rows at one moment. That includes reading the
  same rows for a month as for its days' own reports. Generated entries and corrections are compared
  with an hour-by-hour model, across a change of the clocks.
- That a day's own capacity leaves other lines alone (11), since each line's rows are read apart, and
  that whole replies are the same as with that usual capacity.
- When a day starts by the plant's clock, and that a rate in tonnes a day is counted over 24 hours.
  That a restart never moves a day (8), on generated series of starts.
- Who gets a tie's odd tonne, beyond what's said above, and which slice gets a rounded one. So it's
  only tested that logging an item's limits another way moves not even a tonne between items, and
  that, without ties, each limit and each item ends the day within a tonne of its exact loss.
- That a report's lines are in order of id.
- `missing_days`, the names in a report, and the rest of a day's report, such as `limits_in_force`.
  Passing a request's line, dates and plan to a report, refusing unknown or empty query names and
  backward ranges, and writing JSON.
- Refusing invisible characters in names, for which every Unicode character is tried.
- Saving, changing and deleting plans, and refusing bad ones. That a plan's report reads the same
  rows as a month's, and that plans change no other report.
- Checking tokens, including one that's replaced during a write (13), and what each role may see and
  change (6), including a day's own capacity. That no earlier token outlasts the steps for when an
  admin leaves or a backup is restored (13).
- Retries, people writing at the same time, and that generated requests never get a 500.

Checked at run time: the database refuses a limit that's logged twice, an output that has no
usual capacity, a second plan with one name, and a stored token for the account that `ADMIN_TOKEN`
signs in to.

Nothing caps how many limits are in force at once.
A month of six lines with 500 limits a day on each took 3 s and 35 MB. With 1,000 a day on one line,
about half of them in force at once, it took 5 s. With 900 items tied at once, that day's own report
ran out of CPU time (500), and with 1,200 its month ran out of memory. A request gets 30 s (or else
504) and 256 MiB (507).

A plan of twenty jobs over a year of six lines, with 40 limits a day on each, took 1 s and 25 MB. It
took 5 s when they were all stops that lasted up to a day, and 19 s when each line had about 200
limits in force at once.
