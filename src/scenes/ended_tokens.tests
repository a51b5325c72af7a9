// A token that has ended does nothing more, whether it was replaced alone or with all the others.
import sql
import tasks
import server/db
import server/scenarios { Reply, TestClient, wait }
import server/test_db
import ../main { admin_token, set_admin_token, with_server }
import ./helpers/people { add_account, add_person, admin, issue_token, with_token }
import ./helpers/plant {
  Period, fix_compressor, log_bad_day, named, plan_body, set_capacity, train_1, train_2, with_plant,
}

with main

// ## Replacing a token during a request

// Replaces an account's token while `send` is still sending its request, and returns that request's
// status.
fn status_if_revoked_during(
  account: Int,
  client: TestClient,
  send: fn(TestClient) -> Reply,
) -> Int {
  statuses = tasks.map_index(2, task => {
    if task == 0 { return send(client.with_slow_body(500ms)).status() }
    wait(250ms)
    admin().post("/accounts/{account}/token", "").status()
  })

  expect statuses[1] == 201
  statuses[0]
}

test "an admin can't win their account back with a request that they began before losing it" {
  with_server(() => {
    mal = add_person("mal", "admin")
    expect status_if_revoked_during(2, mal, slow => slow.post("/accounts/2/token", "\{}")) == 401
  })
}

test "if two admins replace each other's tokens at once, only one succeeds" {
  with_server(() => {
    admins = [add_person("ada", "admin"), add_person("mal", "admin")]
    statuses = simulate(only: [], () => {
      tasks.map_index(2, i => admins[i].post("/accounts/{3 - i}/token", "").status())
    })

    expect statuses.has(201) and statuses.has(401)
  })
}

test "no write is saved after its token has ended, whenever it began" {
  with_plant((eve, olga) => {
    log_bad_day(olga, train_1, "02-10", 5500)
    _ = set_capacity(eve, train_1, "2026-01-15", 900)
    account = add_account(admin(), "mal", "admin")
    stop = Period { line: train_2, from: "03-29T04", to: "03-29T05" }
    writes: List<(Text, Text, Text)> = [
      ("POST", "/accounts", `{"name":"friend","role":"admin"}`),
      ("POST", "/accounts/2/token", `{}`),
      ("POST", "/lines", named("New")),
      ("POST", "/equipment", named("New")),
      ("POST", "/causes", named("New")),
      ("PUT", "/lines/1/capacities/2026-02-01", `{"tonnes_per_day":1}`),
      ("DELETE", "/lines/1/capacities/2026-01-15", `{}`),
      ("PUT", "/lines/1/outputs/2026-02-11", `{"tonnes":1}`),
      ("DELETE", "/lines/1/outputs/2026-02-10", `{}`),
      ("POST", "/limits", stop.body()),
      ("PATCH", "/limits/1", `{"tonnes_per_day":1}`),
      ("DELETE", "/limits/2", `{}`),
      ("POST", "/plans", plan_body("New", [fix_compressor])),
      ("PATCH", "/plans/1", named("Newer")),
      ("DELETE", "/plans/1", `{}`),
    ]
    for (method, path, body) in writes {
      revoked = issue_token(admin(), account)
      expect status_if_revoked_during(account, revoked, slow => slow.call(method, path, body))
        == 401

      // The same request is fine from someone whose token lasts.
      lasting = issue_token(admin(), account)
      expect lasting.with_slow_body(500ms).call(method, path, body).status() is 200..=204
    }
  })
}

// ## Replacing every token

fn run_sql(statement: Sql) {
  with db.Pool = db.new_pool(), db.Db = test_db.of_scene() {
    _ = db.execute(db.unchecked(statement))
  }
}

// Follows README.md's steps until the service is running again, and returns the first admin with
// their new token. `meanwhile` runs after each step.
fn end_every_token(meanwhile: fn()) -> TestClient {
  scenarios.kill()
  meanwhile()

  run_sql("update account set token_hash = null")
  meanwhile()

  new_token = "the admin's next token for tests"
  set_admin_token(new_token)
  scenarios.start([])
  meanwhile()

  with_token("admin", new_token)
}

test "a dismissed admin can't get in with a token that they asked for in someone else's name" {
  with_server(() => {
    bob = add_person("Bob", "admin")
    ann = add_account(admin(), "Ann", "engineer")
    third = add_account(bob, "Third", "admin")
    kept = [issue_token(bob, ann), issue_token(bob, third)]
    _ = issue_token(admin(), 2)
    for client in kept { expect client.get("/lines").status() == 200 }

    first = end_every_token(() => {})
    for client in kept[..] + [bob, admin()] { expect client.get("/lines").status() == 401 }
    expect issue_token(first, ann).get("/lines").status() == 200
  })
}

type AccountId = Int where 2 <= it <= 5
type Ploy = add_admin | ask_for_token(AccountId)
type Ploys = List<Ploy> where it.size <= 4

// Tries each ploy with every token that's held, and keeps any token that it gets.
fn try_ploys(edit held: List<TestClient>, ploys: [Ploy]) {
  for ploy in ploys {
    for client in copy held {
      reply = match ploy {
        :add_admin => client.post("/accounts", `{"name":"Ann","role":"admin"}`)
        :ask_for_token(id) => client.post("/accounts/{id}/token", "")
      }

      if reply.end is :status(201) {
        if ploy is :ask_for_token(_) { held.push(with_token("mal", reply.text_at("token"))) }
        break
      }
    }
  }
}

test "after README.md's steps no earlier token works, whatever was done before or during them" (
  before_backup: Ploys,
  after_backup: Ploys,
  is_restored: Bool,
  during: Ploys,
) {
  set_time_limit(120s)
  with_server(() => {
    var held: List<TestClient> = [
      add_person("Bob", "admin"),
      add_person("Ann", "engineer"),
      admin(),
    ]
    try_ploys(edit held, before_backup)
    run_sql("create table backup as select * from account")
    try_ploys(edit held, after_backup)
    if is_restored {
      run_sql(
        "update account set token_hash = (select token_hash from backup where id = account.id)"
      )
    }

    first = end_every_token(() => try_ploys(edit held, during))
    ann = issue_token(first, 3)
    for client in held { expect client.get("/lines").status() == 401 }
    expect ann.get("/lines").status() == 200
  })
}
