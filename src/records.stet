// Saves the record of an override, a lock or a release, whether it's made by hand or by a carry.
import server/db { Tx }
import ./access { Person, Planner }
import ./grid { Cell, Leaf, number_at, top }
import ./stored { Edit }

// `drift_before` is how far the grid's total was above its original. The manager's report is worked
// out from that, `before` and `after`.
pub type Record =
  | override(before: Int, after: Int, drift_before: Int, reason: Text)
  | lock(units: Int)
  | release

// `leaves` are the grid's just before the override.
pub fn of_override(leaves: [Leaf], cell: Cell, units: Int, reason: Str) -> Record {
  Record.override(
    before: number_at(leaves, cell),
    after: units,
    drift_before: number_at(leaves, top) - leaves.sum(leaf => leaf.original),
    reason: reason,
  )
}

// Ends an edit that's the planner's own with these leaves, and returns the grid's new revision.
pub fn save_by_hand(
  edit tx: Tx,
  planner: Planner,
  change: Edit,
  leaves: [Leaf],
  cell: Cell,
  record: Record,
) -> Int {
  revision = change.save(edit tx, leaves)
  stamp = Stamp { grid_id: change.grid.id, revision, author_id: planner.id, carried_from: none }
  write(edit tx, planner, stamp, cell, record)
  revision
}

// A step that a carry has made on the new grid.
pub data Made { cell: Cell, author: Person, record: Record }

// Ends an edit with what was carried from the version `from`. Each step stays its author's.
pub fn save_carried(
  edit tx: Tx,
  carrier: Planner,
  change: Edit,
  leaves: [Leaf],
  from: Int,
  steps: [Made],
) {
  _ = change.save(edit tx, leaves, steps.size)
  for i, step in steps {
    stamp = Stamp {
      grid_id: change.grid.id,
      revision: change.grid.revision + 1 + i,
      author_id: step.author.id,
      carried_from: from,
    }

    write(edit tx, carrier, stamp, step.cell, step.record)
  }
}

// Where a record belongs, and whose it is.
type Stamp { grid_id: Int, revision: Int, author_id: Int, carried_from: Int? }

fn write(edit tx: Tx, sender: Planner, stamp: Stamp, cell: Cell, record: Record) {
  Stamp { grid_id, revision, author_id, carried_from } = stamp
  carrier_id = carried_from.map(_ => sender.id)

  // A carry only saves its result, and not the earlier numbers that an undo would need.
  is_undoable = carried_from is none
  match record {
    :override(before, after, drift_before, reason) => tx.execute("""
      insert into {access.overrides_for(sender)} (grid_id, revision, planner_id, product, store,
        before, after, drift_before, reason, is_undoable, carrier_id, carried_from)
      values ({grid_id}, {revision}, {author_id}, {cell.product}, {cell.store},
        {before}, {after}, {drift_before}, {reason}, {is_undoable}, {carrier_id}, {carried_from})
      """)
    :lock(units) => tx.execute("""
      insert into {access.locks_for(sender)}
        (grid_id, product, store, units, locker_id, locked_revision, carrier_id, carried_from)
      values ({grid_id}, {cell.product}, {cell.store}, {units}, {author_id}, {revision},
        {carrier_id}, {carried_from})
      """)
    // This names the lock as the index `locked_once` does, so that no other is looked at.
    :release => tx.must_change("""
      update {access.locks_for(sender)}
      set releaser_id = {author_id}, released_at = now(), released_revision = {revision}
      where grid_id = {grid_id} and released_at is null
        and coalesce(product, '') = {cell.product else ""} and coalesce(store, '') = {cell.store else ""}
      """)
  }
}
