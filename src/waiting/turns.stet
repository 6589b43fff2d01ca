// Has transactions take turns in the order that they came. Row locks alone don't do that: Postgres
// lets a new `for share` go past a writer who's waiting, so a stream of edits could keep one
// waiting for ever. Its advisory locks do queue. A turn lasts until its transaction ends.
import sql
import server/db { Tx }
import ./retries { Delay }

// Take an account's turn before a version's, and either before the row locks that go with it.
pub type Subject = account(Int) | version(Int)

// For a write that relies on the subject, alongside any other that does. A transaction that only
// reads takes no turn, so that nothing has to wait for a long preview.
pub fn share(edit tx: Tx, subject: Subject) {
  is_shared = tx.one<Bool>("""
    select pg_try_advisory_xact_lock_shared({key_of(subject.name())})
    where not current_setting('transaction_read_only')::boolean
    """)

  if is_shared == false { fail Delay.stop.failure() }
}

// For a stop, which is a change to the subject that may rule out its writes. It waits for those who
// are sharing it, and later ones wait for it.
pub fn take_alone(edit tx: Tx, subject: Subject) {
  _ = tx.one<Int>("select 1 from pg_advisory_xact_lock({key_of(subject.name())})")
}

pub fn Subject.name(self) -> Text {
  match self {
    :account(id) => "account {id}"
    :version(id) => "version {id}"
  }
}

internal type LockKey {}

// These locks belong to the whole database, which another installation may be using.
internal fn key_of(name: Str) -> sql.Fragment<LockKey> {
  "hashtextextended(current_schema() || ' ' || {name}, 0)"
}
