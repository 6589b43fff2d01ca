// Has transactions take turns in the order that they came. Row locks alone don't do that: Postgres
// lets a new `for share` go past a writer who's waiting, so a stream of edits could keep one
// waiting for ever. Its advisory locks do queue. A turn lasts until its transaction ends.
import sql
import server/db { Tx }

// Take an account's turn before a version's, and either before the row locks that go with it.
pub type Subject = account(Int) | version(Int)

// For a write that relies on the subject, alongside any other that does. A transaction that only
// reads takes no turn, so that nothing has to wait for a long preview.
pub fn share(edit tx: Tx, subject: Subject) {
  _ = tx.one<Int>("""
    select 1 from pg_advisory_xact_lock_shared({subject.key()})
    where not current_setting('transaction_read_only')::boolean
    """)
}

// For a change to the subject. It waits for those who are sharing it, and later ones wait for it.
pub fn take_alone(edit tx: Tx, subject: Subject) {
  _ = tx.one<Int>("select 1 from pg_advisory_xact_lock({subject.key()})")
}

// These locks belong to the whole database, which another installation may be using.
fn Subject.key(self) -> sql.Fragment<Subject> {
  name = match self {
    :account(id) => " account {id}"
    :version(id) => " version {id}"
  }

  "hashtextextended(current_schema() || {name}, 0)"
}
