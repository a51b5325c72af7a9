# Lost gas plant production

This HTTP service explains each day's shortfall at a liquefied gas plant, where several things are
often wrong at once. Operators log each production line's output, and its *limits*, which are the
periods when equipment or a gas supply held it back. The service cuts the day into *slices* wherever
the limits change, and charges each slice's loss to its tightest limit. Any loss that no limit
accounts for is shown as unexplained.

Engineers get monthly rankings by equipment and cause, with what fixing each would have recovered.
They can ask the same of a whole list of repairs, over as much as a year.

## Explaining a shortfall

You need Stet, curl 7.82 or later, and an empty database in Postgres 14 or later. Put that database's
address in `DATABASE_URL`, as in `postgres://user:password@localhost/plant`. Then run these commands
in one shell, from the project's top.

First build the service and start it. It creates its own tables. Days run from midnight UTC here, and
the first start stores that, so read [Running a plant](#running-a-plant) before you start a real one.

```sh
stet build
export ADMIN_TOKEN=$(openssl rand -hex 16)
tmp/main &
curl -s --retry 10 --retry-connrefused -o /dev/null 127.0.0.1:8080/healthz

api() { curl -s -X "$2" "127.0.0.1:8080$3" -H "Authorization: Bearer $1" ${4:+--json} ${4:+"$4"}; echo; }
admin() { api "$ADMIN_TOKEN" "$@"; }
operator() { api "$OPERATOR_TOKEN" "$@"; }
```

As the admin, describe the plant. It has one line, which can make 12,000 tonnes a day. Then add an
operator, whose account is the second, and give her a token.

```sh
admin POST /lines '{"name": "Train 1"}'
admin PUT /lines/1/capacities/2026-02-28 '{"tonnes_per_day": 12000}'
admin POST /equipment '{"name": "Compressor"}'
admin POST /equipment '{"name": "Pipeline", "kind": "gas_supply"}'
admin POST /causes '{"name": "Trip"}'
admin POST /causes '{"name": "Low pressure"}'

admin POST /accounts '{"name": "Olga", "role": "operator"}'
OPERATOR_TOKEN=$(admin POST /accounts/2/token | cut -d '"' -f 4)
```

The operator logs a bad day. The compressor tripped from 04:00 to 12:00, low gas pressure halved the
line from 08:00 to 20:00, and it made 5,500 tonnes. Then she asks for the month's report.

```sh
operator POST /limits '{"line_id": 1, "equipment_id": 1, "cause_id": 1, "tonnes_per_day": 0,
  "starts_at": "2026-02-28T04:00:00Z", "ends_at": "2026-02-28T12:00:00Z"}'
operator POST /limits '{"line_id": 1, "equipment_id": 2, "cause_id": 2, "tonnes_per_day": 6000,
  "starts_at": "2026-02-28T08:00:00Z", "ends_at": "2026-02-28T20:00:00Z"}'
operator PUT /lines/1/outputs/2026-02-28 '{"tonnes": 5500}'

operator GET /months/2026-02
```

This is the whole reply, with line breaks added. The compressor is charged 4,000 tonnes, but fixing it
would have recovered only 3,000, because the pipeline would have taken over at 08:00.

```json
{"month": "2026-02",
 "balance": {"capacity": 12000, "output": 5500, "explained": 6000, "unexplained": 500, "surplus": 0},
 "by_equipment": [
   {"equipment": {"id": 1, "name": "Compressor", "kind": "equipment"}, "lost": 4000, "recoverable": 3000},
   {"equipment": {"id": 2, "name": "Pipeline", "kind": "gas_supply"}, "lost": 2000, "recoverable": 2000}],
 "by_cause": [
   {"cause": {"id": 1, "name": "Trip"}, "lost": 4000, "recoverable": 3000},
   {"cause": {"id": 2, "name": "Low pressure"}, "lost": 2000, "recoverable": 2000}],
 "by_equipment_and_cause": [
   {"equipment": {"id": 1, "name": "Compressor", "kind": "equipment"},
    "cause": {"id": 1, "name": "Trip"}, "lost": 4000, "recoverable": 3000},
   {"equipment": {"id": 2, "name": "Pipeline", "kind": "gas_supply"},
    "cause": {"id": 2, "name": "Low pressure"}, "lost": 2000, "recoverable": 2000}],
 "days": [
   {"line_id": 1, "day": "2026-02-28",
    "balance": {"capacity": 12000, "output": 5500, "explained": 6000, "unexplained": 500, "surplus": 0}}],
 "missing_days": [],
 "doubtful_days": []}
```

To see that day slice by slice, run `operator GET /lines/1/days/2026-02-28`. A day with no output
counts for nothing in a report, so log 0 for a day of total shutdown.

## Planning repairs

Each `recoverable` is for that repair alone, so they can't be added together. For that, an engineer
or an admin saves a plan. This one fixes the compressor, and has low pressure cost a quarter of the
line's rate and not half.

```sh
admin POST /plans '{"name": "May shutdown",
  "jobs": [{"equipment_id": 1}, {"cause_id": 2, "tonnes_per_day": 9000}]}'
operator GET '/plans/1/report?from=2026-02-28&to=2026-02-28'
```

Apart, the jobs recover 3,000 tonnes and 1,000, but together they recover 4,500.

```json
{"balance": {"capacity": 12000, "output": 5500, "explained": 6000, "unexplained": 500, "surplus": 0},
 "lost": 6000,
 "recoverable": 4500,
 "jobs": [
   {"equipment": {"id": 1, "name": "Compressor", "kind": "equipment"},
    "alone": 3000, "so_far": 3000, "without": 1000},
   {"cause": {"id": 2, "name": "Low pressure"}, "tonnes_per_day": 9000,
    "alone": 1000, "so_far": 4500, "without": 3000}],
 "worth_adding": [
   {"equipment": {"id": 2, "name": "Pipeline", "kind": "gas_supply"}, "recoverable": 6000}],
 "missing_days": [],
 "doubtful_days": []}
```

`lost` is what was charged to the limits that the plan changes. A job's `alone` is what it recovers
by itself, `so_far` is with the jobs before it, and `without` is what all the others recover.
`worth_adding` has each item whose full repair would recover more, and the plan's total with it.
That can be one that was never charged, or that already has a job that's partial or on one line.

A job with a `line_id` is only done on that line. One with `tonnes_per_day` is a partial repair, which
only changes the limits below that rate.

## A day's own capacity

Suppose that day was hot, and the morning report corrects the line's capacity to 10,800. An engineer
or an admin sends both figures together.

```sh
admin PUT /lines/1/outputs/2026-02-28 '{"tonnes": 5500, "capacity_per_day": 10800}'
operator GET /lines/1/days/2026-02-28
```

Every report now measures that line's day against 10,800, so 5,200 tonnes are explained and 100
aren't. The line's other days stay as they were.

Like any capacity, it's a rate for 24 hours. It still holds if the line's usual capacities change. A
`PUT` replaces the whole entry, so one without it, or with null, returns the day to the usual
capacity. Only an engineer may add, change or remove it, even if it equals the usual capacity. So an
operator who corrects that day's tonnes has to send the same `capacity_per_day` again, and can't
delete the entry. Otherwise they get 403, and nothing is saved.

## Doubtful days

A stop that nobody ended takes the blame for every later loss. So a month's report, and a plan's
whatever its jobs, lists each day on which a line's stops would have cost at least a tonne more than
it really fell short. A line that was logged as stopped all day, and yet made 9,000 tonnes, gets this
entry in `doubtful_days`.

    {"line_id": 1, "day": "2026-02-28", "tonnes": 9000}

`tonnes` is the whole loss of the slices whose tightest limit is 0, less the day's shortfall (0 if it
has a surplus), rounded down. The list is in order of line and then day.

The log can't say whether the stop or the output is wrong, so the day still counts as it was logged.
Before you act on the report, check these for each listed day, and correct whichever is wrong:

- **Its stops.** The day's own report shows them. Look for one that has no end, or that has the wrong
  times or line. `GET /limits?has_end=false` lists every limit that's still open.
- **Its output,** and any `capacity_per_day` that was sent with it.

A forgotten slowdown isn't caught, since only limits of 0 count. Nor is a wrong stop on a day whose
shortfall is large enough to cover it.

## Routes

Send a token as `Authorization: Bearer …`. An `engineer` may do all that an `operator` may, and an
`admin` all that an engineer may.

| Route | Who | Body or query |
|-|-|-|
| `POST /accounts` | admin | `name`, `role` |
| `GET /accounts` | admin | Lists each account's `id`, `name`, `role` and `has_token` |
| `POST /accounts/:id/token` | admin | Returns a new token, and ends the account's last one |
| `POST /lines`, `POST /causes` | engineer | `name` |
| `POST /equipment` | engineer | `name`, and `kind`, which is `equipment` (the default) or `gas_supply` |
| `PUT`, `DELETE /lines/:id/capacities/:first_day` | engineer | `tonnes_per_day`, which holds until the next capacity |
| `PUT`, `DELETE /lines/:id/outputs/:day` | operator | `tonnes`, and optionally `capacity_per_day` for that day alone, which only an engineer may add, change or remove |
| `POST /limits` | operator | `line_id`, `equipment_id`, `cause_id`, `tonnes_per_day` (what the line could still make), `starts_at`, and optionally `ends_at` and `note` |
| `GET`, `PATCH`, `DELETE /limits/:id` | operator | Any of those fields |
| `GET /limits` | operator | `?line_id=`, `from=`, `to=`, `has_end=`. A `to` that's before `from` gets 400 |
| `GET /lines`, `/equipment`, `/causes`, `/lines/:id/capacities` | operator | |
| `GET /lines/:id/outputs` | operator | `?from=`. An entry shows `capacity_per_day` if it has one |
| `GET /lines/:id/days/:day` | operator | Returns `balance`, `implied_loss`, and `slices` with their `charges` |
| `GET /months/:month` | operator | `?line_id=`, or else the whole plant. Returns `balance`, `by_equipment`, `by_cause`, `by_equipment_and_cause`, `days`, `missing_days` and `doubtful_days` |
| `POST /plans` | engineer | `name`, and 1 to 20 `jobs`. Each has `equipment_id`, `cause_id` or both, and optionally `line_id` and `tonnes_per_day` (what a partial repair raises its limits to) |
| `PATCH`, `DELETE /plans/:id` | engineer | `name`, the whole list of `jobs`, or both |
| `GET /plans`, `/plans/:id` | operator | |
| `GET /plans/:id/report` | operator | `?from=` and `to=`, which are both included and cover up to 366 days, and `line_id=` or else the whole plant |
| `GET /healthz` | anyone | |

To shut an operator or an engineer out, replace their token and discard the new one. The account is
still listed with `has_token` true, but nobody holds that token. That isn't enough for an admin: see
[When an admin leaves, or a backup is restored](#when-an-admin-leaves-or-a-backup-is-restored).

A list has `items` and `next`, and takes `?limit=` and `after=`. On a list, or a month's or a plan's
report, a query name that the route doesn't take gets 400, with the code `unknown_name` and that name
in `field`. One that it does take gets 400 too, with that name in `field`, if its value is empty or
it has no `=`. The one exception is an empty `after`, which means the first page.

A name that's sent for a line, an item of equipment, a cause, a plan or an account gets 400, with the
field `name`, if it has an invisible character anywhere. That means a control character, such as a tab
or a newline, or one that Unicode calls default ignorable, such as a zero-width space, a soft hyphen,
or the joiners in some emoji and scripts. Other look-alikes, such as a Latin and a Cyrillic K, still
count as different names. A name that was stored before this rule stays as it is, and keeps working.

A write that's retried with the same `Idempotency-Key` header is done once, except that a request for
a token always makes a new one. NOTES.md has the finer rules.

## Running a plant

Any number of copies of one build can share a database. Each takes these settings from its environment.

| Setting | What it is | Default |
|-|-|-|
| `DATABASE_URL` | The database's address | |
| `ADMIN_TOKEN` | The first admin's token, of at least 16 bytes | |
| `PLANT_TIME_ZONE` | The plant's zone, such as `Australia/Perth` | `UTC` |
| `DAY_STARTS_AT` | The local time at which a production day starts, such as `06:00` | `00:00` |
| `HOST`, `PORT` | Where it listens | `127.0.0.1`, `8080` |
| `HOSTS` | The names that it answers to, once it's deployed | |

The first start stores `PLANT_TIME_ZONE` and `DAY_STARTS_AT` in the database, with the default for one
that's left out. A database from before they were stored gets them at its next start, so give that
start the settings that you've been using. From then on, one that's left out takes its stored value,
and one that differs stops the service from starting.

Changing them moves past days too. To do that on purpose, stop every copy of the service, run this
with your own values, and start it with the new settings or with none:

    psql "$DATABASE_URL" -c "update plant_clock set time_zone = 'Asia/Qatar', day_starts_at = '07:00'"

### When an admin leaves, or a backup is restored

Replace every token, `ADMIN_TOKEN` included. An admin can ask for a token for any account but the
first, and can add more admins, and the service can't know who holds a token. A backup brings back
the tokens of its time, even those that have been replaced since.

Keep to this order. While the service runs, one admin's token that's left is enough to get new ones.

1. Stop every copy of the service, and wait until they've all exited. If you're restoring a backup,
   do that now, and don't start a copy yet.
2. End every stored token. If the admin who left knew the database's password, change that first.

       psql "$DATABASE_URL" -c "update account set token_hash = null"

3. Make a new `ADMIN_TOKEN`, put it wherever the old one was kept, and start every copy with it.

       export ADMIN_TOKEN=$(openssl rand -hex 16)
       tmp/main &

4. With that token, list the accounts by `GET /accounts`, and call `POST /accounts/:id/token` for each
   person who should still get in. Check the account's id and role as well as its name, since two
   accounts can have one name. Leave the others with no token.

## Known limits

- An older build must not share the database. It would start, but it ignores a day's own capacity.
- A first start that fails, as on a port that's in use, still stores the clock. If that was the wrong
  one, mend it by the `psql` line in [Running a plant](#running-a-plant).
- A standing limit that ties with many short ones is undercharged, by less than a tonne a slice, since
  each newcomer is first in line for an odd tonne. If it ties with 24 items for an hour each, and each
  hour costs a tonne, it's charged 1 tonne and not 12.
- Of two items that tie day after day, the same one can get the odd tonne every day.
- A gain stops at the next limit in each slice, but not over a whole day. If the line made more than
  a limit allows in other slices, its output plus the gain can be more than that limit allows in a day.
- Limits that nobody ended pile up, and can slow a plan's report until it times out. Among five years
  of logs, a plan's year took 1 s with none, 10 s with 830, and timed out with 2,524.
  `GET /limits?has_end=false` finds them.

Nothing caps how many limits are in force at once, but a request gets only 30 s (or else 504) and
256 MiB (507). These sizes were measured.

| Report | Limits | Result |
|-|-|-|
| A month of six lines | 500 a day on each | 3 s and 35 MB |
| A month of one line | 1,000 a day, about half of them in force at once | 5 s |
| A day | 900 items tied at once | Out of CPU time (500) |
| A month | 1,200 items tied at once | Out of memory |
| Twenty jobs over a year of six lines | 40 a day on each | 1 s and 25 MB |
| The same | All of those are stops that last up to a day | 5 s |
| The same | About 200 in force at once on each line | 19 s |

## What's proved, and what's tested

`stet prove` checks the proofs, and `stet test --scripts` runs the tests. A number in brackets is that
of a rule in NOTES.md.

The proofs hold for any limits, capacities, outputs and jobs. They begin once the rows have been read
from the database, and end before a report is written as JSON. They don't rule out an overflow or a
panic, which would fail the request.

### The three rules in SPEC.md are proved

1. **Only the tightest limit in a slice is charged, and tied limits share the loss** (1, 2). A slice is
   charged to every limit that was in force throughout it, was below capacity and had none tighter,
   and to no other. A charge may be 0 tonnes. Tied items' shares of a slice differ by at most a tonne,
   however many limits each has, and so do the charges of one item's tied limits.
2. **Output plus explained and unexplained loss equals capacity in whole tonnes, with any surplus shown
   separately** (3). That holds for a day and for a month. A day's surplus is its output above
   capacity. Its explained loss is what the limits imply, or the shortfall if that's less, and its
   charges add up to exactly that.
3. **A repair's estimated gain never exceeds the loss charged to it** (4). That holds for a day and for
   a month. Nor does a plan's gain exceed the charge to the limits that it changes.

### More that's proved about a day

- A day is worked out from its output, and every limit that was in force during it, in the order
  logged. Its capacity is the one sent with the output, or else the line's usual one for that date.
  It ends when the next day starts.
- A day with its own capacity is worked out just as if the line's usual capacity were that rate, and
  the line's other days aren't affected (11).
- The slices cover the day, with no gap or overlap, and no limit starts or ends inside one. A slice's
  charges add up to within a tonne of its loss.
- Two items that are tightest in just the same slices end the day level, or with the lower id charged
  a tonne more. So do two limits of one item with the same rate and times (2).
- Stops come first (7). A slice is a *stop* if its tightest limit is 0, and a *slowdown* if that's
  higher. If the line made more than its limits allow, the stops keep their whole loss, and the
  slowdowns shrink in proportion to fit the rest of the shortfall. If the stops alone exceed it, they
  shrink in proportion, and the slowdowns are charged nothing. Together, the stops are charged at
  least the loss that they keep, rounded to the nearest tonne.

### More that's proved about repairs and plans

- A repair removes just the limits with its equipment, its cause or both. In each slice it gains what
  was lost, less what the limits that are left would have cost, and never less than 0. So before
  rounding, a slice's gain stops where the next limit takes over (4).
- A day's gain is the sum of its slices' gains to the nearest tonne, or the repair's charge if that's
  less. A repair that leaves no limit recovers all of the explained loss.
- In a plan, each limit gets the best result of the jobs that match it, and the gain is then counted
  as a repair's is. So in no slice does it take the line past a limit that's left (4). Adding a job
  never lowers it, and the jobs' order and repeats don't change it (9).
- A plan of one job with no line or rate has the same `lost` and `recoverable` as that repair in a
  month's rankings (10).

### More that's proved about the reports

- A day's report shows the balance, the slices' times and the charges just as they were worked out. A
  slice's charges are in order of their limits' ids, which are given out as they're logged.
- Each figure in a month's balance, and each entry's `lost` and `recoverable`, is the sum over its
  days that have an output (5). The balance is also the sum of the `days` that are listed. Each
  ranking is in order, and adds up to the explained loss. No entry appears twice, or with nothing lost.
- A plan's balance, `lost`, `recoverable` and each job's three figures are sums over its days that
  have an output. `worth_adding` lists each item that would add something once, with the plan's new
  total, highest first. It lists no others.
- A month's report and a plan's list as doubtful just those of their days that have an output, and
  whose stops would cost at least a tonne more than the shortfall (12). Each is listed once, in order
  of date within its line, with that excess rounded down. A day is never listed if the line could
  have made its output in the time that it wasn't stopped.
- Every route but `/healthz` is registered as needing a signed-in caller (6).

### What's only tested

- SQL saves what was sent, and reads the right rows at one moment. A month reads the same rows as its
  days' own reports, and a plan's report the same as a month's. Generated entries and corrections are
  compared with an hour-by-hour model, across a change of the clocks.
- A day's own capacity leaves other lines alone, and whole replies are the same as with that usual
  capacity (11).
- A day starts by the plant's clock, and a rate in tonnes a day is counted over 24 hours. A restart
  never moves a day (8), which is tried on generated series of starts.
- A tie's odd tonnes go in the turns that NOTES.md gives, and logging an item's limits another way
  moves not even a tonne between items. Without ties, each limit and each item ends the day within a
  tonne of its exact loss.
- A report is for the line, dates and plan that were asked for, has its lines in order of id, and is
  written correctly as JSON. Its names and `missing_days` are right, and so is the rest of a day's
  report, such as `limits_in_force`.
- Plans can be saved, changed and deleted, and they change no other report.
- Bad plans, unknown or empty query names, and backward ranges are refused. So is a name with an
  invisible character, for which every Unicode character is tried.
- Tokens are checked, and each role sees and changes only what it may, including a day's own capacity
  (6). A token that's replaced during a write saves nothing, and none outlasts the steps for when an
  admin leaves or a backup is restored (13).
- A retry saves nothing twice, people can write at the same time, and generated requests never get
  a 500.

The database itself refuses a limit that's logged twice, an output that has no usual capacity, a name
that's taken, and a stored token for the account that `ADMIN_TOKEN` signs in to.
