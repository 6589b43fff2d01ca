// Runs the real server beside an empty database, on a simulated network and clock. A file of scenes
// says `with main`, and puts each one inside `with_server`.
import keys { FakeKeys }
import sql
import server/scenarios
import server/test_db

pub const admin_token: Str = "the admin's token for tests"

with scenarios

// The test database accepts any client, so its password is empty.
with Keys, KeyChecks =
  FakeKeys.with_keys([("DATABASE_URL", "".bytes), ("ADMIN_TOKEN", admin_token.bytes)])

pub fn with_server(scene: fn()) { test_db.run(main, database.Migrations.steps, scene) }

// The server starts on a database that an older build left, from before this column was added.
pub fn with_upgraded_server(column: Str, rows: [Sql], scene: fn()) {
  steps = database.Migrations.steps
  adding = "add column {column} "
  at = steps.find_where(step => step.statement().with_placeholders().contains(adding))
  test_db.run(main, steps[..at else panic("a migration adds that column")], inserts: rows, scene)
}
