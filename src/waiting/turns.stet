// Has transactions take turns in the order that they came. Row locks alone don't do that: Postgres
// lets a new `for share` go past a writer who's waiting, so a stream of edits could keep one
// waiting for ever. Its advisory locks do queue. A turn lasts until its transaction ends.
import sql
import server/db { Tx }
import ./retries { Delay }

// ## Accounts and versions

// Take an account's turn before a version's, and either before the row locks that go with it.
pub type Subject = account(Int) | version(Int)

// For a write that relies on the subject, alongside any other that does. A transaction that only
// reads takes no turn, so that nothing has to wait for a long preview.
pub fn share(edit tx: Tx, subject: Subject) {
  is_shared = tx.one<Bool>("""
    select pg_try_advisory_xact_lock_shared({key_of(subject.name())})
    where not current_setting('transaction_read_only')::boolean
    """)

  if is_shared == false { fail Delay.stop.failure() }
}

// For a stop, which is a change to the subject that may rule out its writes. It waits for those who
// are sharing it, and later ones wait for it.
pub fn take_alone(edit tx: Tx, subject: Subject) {
  _ = tx.one<Int>("select 1 from pg_advisory_xact_lock({key_of(subject.name())})")
}

pub fn Subject.name(self) -> Text {
  match self {
    :account(id) => "account {id}"
    :version(id) => "version {id}"
  }
}

// ## Grids

// Some of a version's grids in one region. With no family or no period, it has them all. A turn is
// for a span, since Postgres has no room for a lock on each of thousands of grids.
pub data Span { version: Int, region: Text, family: Text?, period: Text? }

// For an edit, whose span is its one grid. It shares each span that has that grid, and returns
// false if a carry has one of those, or is waiting for it.
pub fn share_grid(edit tx: Tx, grid: Span) -> Bool {
  tx.one<Bool>("""
    select pg_try_advisory_xact_lock_shared({grid.key()})
      and pg_try_advisory_xact_lock_shared({Span { ..grid, family: none }.key()})
      and pg_try_advisory_xact_lock_shared({Span { ..grid, period: none }.key()})
      and pg_try_advisory_xact_lock_shared({Span { ..grid, family: none, period: none }.key()})
    """)
    == true
}

// For a carry. It waits for the span's edits that are under way, and keeps later ones out.
pub fn take_span(edit tx: Tx, span: Span) {
  // Only one carry at a time gets past this, so it's only edits that it then waits for.
  is_only = tx.one<Bool>("select pg_try_advisory_xact_lock({key_of("carry of {span.name()}")})")
  if is_only != true { fail Delay.carry.failure() }
  _ = tx.one<Int>("select 1 from pg_advisory_xact_lock({span.key()})")
}

fn Span.name(self) -> Text {
  "grids {@version} {@region} {@family else "*"} {@period else "*"}"
}

fn Span.key(self) -> sql.Fragment<Key> { key_of(@name()) }

type Key {}

// These locks belong to the whole database, which another installation may be using.
fn key_of(name: Str) -> sql.Fragment<Key> {
  "hashtextextended(current_schema() || ' ' || {name}, 0)"
}
