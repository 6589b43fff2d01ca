// Planners lock and release cells. A lock's record stays after it's released.
import error
import format
import json { Json }
import sql { Row }
import server/db { Page, Tx }
import server/http
import server/verbs { Verbs }
import ./access { Bearer, Planner, Reader }
import ./cells
import ./edits
import ./grid { number_at }
import ./inputs { Code, Paging }
import ./records { Record }
import ./routes
import ./stored { GridFilter, Saved }
import ./versions

pub fn add_routes(edit router: http.Router<Bearer>) {
  routes.change(edit router, "PUT /versions/:version/cells/:item/:place/:period/lock", add_lock)
  routes.change(
    edit router,
    "DELETE /versions/:version/cells/:item/:place/:period/lock",
    release_lock,
  )
  router.query("GET /versions/:version/locks", list_locks)
}

data NewLock is Json { revision: Int }

fn add_lock(
  planner: Planner,
  edit tx: Tx,
  version: Int,
  item: Code,
  place: Code,
  period: Code,
  new: NewLock,
) -> Saved {
  (change, cell) = edits.begin_at_cell(edit tx, planner, version, item, place, period, new.revision)
  cells.insist_exists(change.grid, cell)
  if change.grid.locks.has(cell) {
    fail error.conflict("That cell is locked already.", "already_locked")
  }

  leaves = change.grid.leaves
  record = Record.lock(number_at(leaves, cell))
  Saved { revision: records.save_by_hand(edit tx, planner, change, leaves, cell, record) }
}

data Release is http.Query { revision: Int }

fn release_lock(
  planner: Planner,
  edit tx: Tx,
  version: Int,
  item: Code,
  place: Code,
  period: Code,
  release: Release,
) -> Saved {
  (change, cell) =
    edits.begin_at_cell(edit tx, planner, version, item, place, period, release.revision)
  if not change.grid.locks.has(cell) { fail error.not_found("That cell isn't locked.") }
  leaves = change.grid.leaves
  Saved { revision: records.save_by_hand(edit tx, planner, change, leaves, cell, :release) }
}

data ListedLock is Json, Row {
  id: Int,
  item: Text,
  place: Text,
  period: Text,
  units: Int,
  locked_by: Text,
  locked_at: Moment,
  released_by: Text?,
  released_at: Moment?,
  carried: format.Flat<Carried>,
}

// These are null for a lock that wasn't carried, whereas a standing lock's release is left out.
data Carried is Row { carried_by: Text?, carried_from: Int? }
Carried is Json { writes_null = true }

fn list_locks(
  _: Reader,
  edit tx: Tx,
  version: Int,
  filter: GridFilter,
  paging: Paging,
) -> Page<ListedLock> {
  versions.insist_exists(edit tx, version)
  rows: sql.Rows<ListedLock> = """
    select cell_lock.id, coalesce(product, family) as item, coalesce(store, region) as place, period,
      cell_lock.units, locker.name as locked_by, locked_at, releaser.name as released_by, released_at,
      carrier.name as carried_by, carried_from
    from {access.locks()}
    join {filter.grids_of(version)} on grid.id = cell_lock.grid_id
    join {access.people()} locker on locker.id = cell_lock.locker_id
    left join {access.people()} releaser on releaser.id = cell_lock.releaser_id
    left join {access.people()} carrier on carrier.id = cell_lock.carrier_id
    """
  tx.page<ListedLock>(rows, "id", paging.page())
}
