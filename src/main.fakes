// Starts the real server beside a database, on a simulated network and clock. A file of tests gets
// these providers by `with main`.
import keys { FakeKeys }
import sql
import server/db { Schema }
import server/scenarios
import server/test_db

with scenarios

pub const admin_token: Str = "the admin's token for tests"

// The test database accepts any client, so its password is empty.
with Keys, KeyChecks =
  FakeKeys.with_keys([("DATABASE_URL", "".bytes), ("ADMIN_TOKEN", admin_token.bytes)])

// Runs a scene beside a database that has had `migrations` and then `inserts`. The server runs any
// later migrations as it starts. Without `autostart`, the scene has to start it.
pub fn with_server(
  settings: [Str] = [],
  migrations: [db.Step] = database.Migrations.steps,
  inserts: [Sql] = [],
  autostart: Bool = true,
  scene: fn(),
) {
  test_db.run(main, migrations, autostart: autostart, settings: settings, inserts: inserts, scene)
}

// The migrations of a build from before the one that has this SQL.
pub fn migrations_before(statement: Str) -> List<db.Step> {
  steps = database.Migrations.steps
  at = steps.find_where(step => step.statement().with_placeholders().contains(statement))
    else panic("a migration has that statement")

  copy steps[..at]
}

// The server reads it at its next start.
pub fn set_admin_token(token: Str) { Keys.put("ADMIN_TOKEN", token.bytes) }
