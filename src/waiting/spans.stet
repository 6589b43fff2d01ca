// Has edits and carries take turns at grids. A span is what one carry can cover in a version: all
// of a region's grids, or those of one family, one period or both. A turn is for a span, since
// Postgres has no room for a lock on each of thousands of grids.
import server/db { Tx }
import /src/access { Editor }
import /src/stored { GridFilter, Key }
import ./retries { Delay }
import ./turns { key_of }

// For an edit. It shares each span that has its grid, and returns false if a carry has one of
// those, or is waiting for it.
pub fn share(edit tx: Tx, grid: Key) -> Bool {
  Key { version_id, family, region, period } = grid
  tx.one<Bool>("""
    select pg_try_advisory_xact_lock_shared({key_of(name_of(version_id, region, family, period))})
      and pg_try_advisory_xact_lock_shared({key_of(name_of(version_id, region, none, period))})
      and pg_try_advisory_xact_lock_shared({key_of(name_of(version_id, region, family, none))})
      and pg_try_advisory_xact_lock_shared({key_of(name_of(version_id, region, none, none))})
    """)
    == true
}

// For a carry. It waits for the edits that are under way in its grids, in both versions, and keeps
// others out until the commit. A grid can still be added.
pub fn take_alone(edit tx: Tx, editor: Editor, filter: GridFilter, from: Int, into: Int) {
  // Every carry takes them in one order, so that two can't each keep the other out.
  for version in [min(from, into), max(from, into)] {
    span = name_of(version, editor.region, filter.family, filter.period)

    // Only one carry of a span gets past this, so it's only edits that it then waits for.
    is_only = tx.one<Bool>("select pg_try_advisory_xact_lock({key_of("carry of {span}")})")
    if is_only != true { fail Delay.carry.failure() }
    _ = tx.one<Int>("select 1 from pg_advisory_xact_lock({key_of(span)})")
  }

  // No edit has any of these now, so one that's locked is a carry's, whose span overlaps this one.
  if not stored.try_lock_all(edit tx, editor, filter, from, into) { fail Delay.carry.failure() }
}

fn name_of(version: Int, region: Str, family: Str?, period: Str?) -> Text {
  "grids {version} {region} {family else "*"} {period else "*"}"
}
