// Reads a grid's steps from its records.
import sql { Row }
import server/db { Tx }
import server/row
import ./access { Person }
import ./grid { Cell, Units }
import ./replay { Action, Step }
import ./timeline { Event, LockEvents }

pub fn count(edit tx: Tx, grid_id: Int) -> Int {
  row.required(tx.one<Int>("""
    select (select count(*) from {access.overrides()} where grid_id = {grid_id})
      + (select count(*) + count(released_at) from {access.locks()} where grid_id = {grid_id})
    """))
}

// The grid has to stay at `revision` meanwhile.
pub fn read(edit tx: Tx, grid_id: Int, revision: Int) -> List<Step> {
  overrides = tx.all<OverrideRow>("""
    select override.id, product, store, before, after, reason, revision, made_at,
      planner_id, person.name as planner,
      exists (select 1 from {access.undos()} where override_id = override.id) as is_undone
    from {access.overrides()} join {access.people()} person on person.id = override.planner_id
    where grid_id = {grid_id} order by revision
    """)

  // A lock gets its id while its edit holds the grid, so these are in order too.
  locks = tx.all<LockRow>("""
    select cell_lock.id, product, store, units,
      locked_revision, locked_at, locker_id, locker.name as locker,
      released_revision, released_at, releaser_id, releaser.name as releaser
    from {access.locks()}
    join {access.people()} locker on locker.id = cell_lock.locker_id
    left join {access.people()} releaser on releaser.id = cell_lock.releaser_id
    where grid_id = {grid_id} order by cell_lock.id
    """)

  timeline.in_order(
    overrides.map(row => row.event()),
    locks.map(row => LockEvents { lock: row.lock(), release: row.release() }),
    revision,
  )
}

data OverrideRow is Row {
  id: Int,
  cell: Cell,
  before: Units,
  after: Units,
  reason: Text,
  revision: Int,
  made_at: Moment,
  planner_id: Int,
  planner: Text,
  is_undone: Bool,
}

fn OverrideRow.event(self) -> Event {
  author = Person { id: @planner_id, name: @planner }
  action: Action = if @is_undone { :undone_override } else { :override(@before, @after, @reason) }
  step = Step { id: @id, cell: @cell, author, action }
  Event { step, revision: @revision, at: @made_at }
}

data LockRow is Row {
  id: Int,
  cell: Cell,
  units: Units,
  locked_revision: Int?,
  locked_at: Moment,
  locker_id: Int,
  locker: Text,
  released_revision: Int?,
  released_at: Moment?,
  releaser_id: Int?,
  releaser: Text?,
}

fn LockRow.lock(self) -> Event {
  author = Person { id: @locker_id, name: @locker }
  step = Step { id: @id, cell: @cell, author, action: :lock(@units, @released_at is none) }
  Event { step, revision: @locked_revision, at: @locked_at }
}

fn LockRow.release(self) -> Event? {
  author = Person { id: try @releaser_id, name: try @releaser }
  step = Step { id: @id, cell: @cell, author, action: :release }
  Event { step, revision: @released_revision, at: try @released_at }
}
