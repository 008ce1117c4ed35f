// Starts the real server for the tests in scenes/, beside a database of its own and on a simulated
// network and clock. A file of those tests says `with main`.
import keys { FakeKeys }
import sql
import server/db { Schema }
import server/scenarios
import server/test_db

pub const admin_token: Str = "the admin's token for tests"

with scenarios

// The test database accepts any client, so its password is empty.
with Keys, KeyChecks =
  FakeKeys.with_keys([("DATABASE_URL", "".bytes), ("ADMIN_TOKEN", admin_token.bytes)])

pub fn with_server(scene: fn()) { test_db.run(main, database.Migrations.steps, scene) }

// Starts on these rows, for a scene that couldn't make them by requests, or not quickly.
pub fn with_rows(rows: [Sql], scene: fn()) {
  test_db.run(main, database.Migrations.steps, inserts: rows, scene)
}

// How many of the migrations each earlier release had. Steps are only ever added at the end.
pub table Release      | step_count: Size {
  before_token_issuers | 11  // Its last was `indexed_tag_is_final`.
  before_corrections   | 13  // Its last was `add_token_issuer`.
}

// Starts on these rows, in the tables as that release left them. The server runs the later steps.
pub fn with_old_database(release: Release, rows: [Sql], scene: fn()) {
  test_db.run(main, database.Migrations.steps[..release.step_count], inserts: rows, scene)
}
