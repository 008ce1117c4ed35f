// Reaches a scene's database directly, as another program would.
import sql
import server/db
import server/scenarios { wait }
import server/test_db

pub fn stored_rows() -> List<List<Text?>> {
  test_db.rows("""
    select (id, name, role)::text from account
    union all select beach::text from beach
    union all select sighting::text from sighting
    union all select correction::text from correction
    union all select wording_owner::text from wording_owner
    order by 1
    """)
}

// Why the database refused the statement, if it did.
pub fn refusal_of(statement: Sql) -> Text? {
  with db.Pool = db.new_pool(), db.Db = test_db.of_scene() {
    db.transaction(tx => tx.execute(db.unchecked(statement))) catch e { return "{e}" }
  }

  none
}

pub const set_aside_by: Sql =
  "update sighting set set_aside_at = now(), set_aside_reason = 'misread', set_aside_by ="

pub fn hold_lock(statement: Sql, time: Duration) {
  with db.Pool = db.new_pool(), db.Db = test_db.of_scene() {
    db.transaction_no_retry(tx => {
      // A transaction that's idle for 3 s is ended.
      for _ in 0..time.seconds() {
        _ = tx.execute_and_count(db.unchecked(statement))
        wait(1s)
      }
    })
  }
}
