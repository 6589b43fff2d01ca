// Goes to the database behind the server's back, to break its rules or to hold a request up.
import sim
import sql
import tasks
import server/db
import server/scenarios { Reply }
import server/test_db

// Sends the statements as one transaction. Returns the rule that refused it, or else "saved".
pub fn forced(statements: [Sql]) -> Text {
  with db.Pool = db.new_pool(), db.Db = test_db.of_scene() {
    db.transaction(tx => {
      for statement in statements { tx.execute(db.unchecked(statement)) }
    }) catch e {
      why = "{e.detail()}"
      rule = why.strip_prefix("it broke the rule ") else return why
      expect e.status == 500  // Only a route with a bug could break one.
      return rule
    }
  }

  "saved"
}

// Sends the calls half a second apart, while a transaction of the test's own has run `statements`
// and holds their locks. That stops a call at an exact point, which a search of orders could miss.
// Returns each call's reply, and when it came.
pub fn while_holding(
  statements: [Sql],
  count: Size,
  lasts: Duration? = none,
  call: concurrent fn(Int) -> Reply,
) -> List<(Reply, Moment)> {
  (_, replies) = tasks.all(
    () => with db.Pool = db.new_pool(), db.Db = test_db.of_scene() {
      db.transaction_no_retry(tx => {
        for statement in statements { tx.execute(db.unchecked(statement)) }
        ends = Clock.now() + (lasts else (500ms * (count + 1)))
        while Clock.now() < ends {
          // A write is only sent with the next read, and an idle transaction is soon ended.
          _ = tx.one<Int>("select 1")
          sim.sleep(min(2s, ends - Clock.now()))
        }
      })
    },
    () => tasks.map_index(count, i => {
      sim.sleep(500ms * (i + 1))
      (call(i), Clock.now())
    }),
  )

  replies
}

// This stops a carry or its preview as it reads the steps. Locks and loads go past it, but an
// override can't commit, since a rule that it's checked by reads this table.
pub const stall_carries: Sql = "lock table undo"

// A carry saves Ann's override and then Bob's, and here it stops between them.
pub const stall_saving: Sql = "select from account where name = 'bob' for update"
