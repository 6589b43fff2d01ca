// Planners preview, make and undo overrides. An override's record stays after it's undone.
import error
import json { Json }
import sql { Row }
import server/db { Page, Tx }
import server/http { Created }
import server/row_ids { Searchable }
import server/verbs { Verbs }
import ./access { Bearer, Planner, Reader }
import ./cells { CellName }
import ./edits
import ./grid { Cell, Leaf, Totals, Units }
import ./inputs { Code, Paging }
import ./reconcile
import ./records
import ./refusals
import ./routes
import ./stored { Grid, GridFilter }
import ./versions

pub fn add_routes(edit router: http.Router<Bearer>) {
  router.query("GET /versions/:version/cells/:item/:place/:period/preview", preview)
  routes.change(
    edit router,
    "POST /versions/:version/cells/:item/:place/:period/overrides",
    add_override,
  )
  routes.change(
    edit router,
    "POST /versions/:version/cells/:item/:place/:period/undo",
    undo_override,
  )
  router.query("GET /versions/:version/overrides", list_overrides)
}

data Change is Json { item: Text, place: Text, before: Int, after: Int }

Change is Searchable {
  skip item
  skip place
}

// `changes` has every cell that moves, above the target as well as beneath it.
data Effect is Json { revision: Int, changes: List<Change> }

type Plan { leaves: List<Leaf>, changes: List<Change> }

// A preview and an override share this, so at one revision they can't differ.
fn plan(current: Grid, target: Cell, units: Units) -> Plan {
  cells.insist_exists(current, target)
  leaves = reconcile.override(current.leaves, current.locks.keys(), target, units) catch refusal {
    fail refusals.error_for(refusal, current)
  }

  Plan.of(current, leaves)
}

fn Plan.of(current: Grid, take leaves: List<Leaf>) -> Plan {
  before = Totals.of(current.leaves)
  changes = Totals.of(leaves).by_cell.filter_map((cell, total) => {
    if total.units == before.at(cell).units { return none }
    CellName { item, place } = cells.name_of(current.key, cell)
    Change { item, place, before: before.at(cell).units, after: total.units }
  })

  Plan { leaves, changes }
}

data Proposal is http.Query { units: Units }

fn preview(
  planner: Planner,
  edit tx: Tx,
  version: Int,
  item: Code,
  place: Code,
  period: Code,
  proposal: Proposal,
) -> Effect {
  (key, cell) = cells.locate(edit tx, version, item, place, period)
  planner.insist_has_region(edit tx, key.region)
  versions.state_of(edit tx, version).insist_on_draft()
  current = stored.read(edit tx, key)
  Effect { revision: current.revision, changes: plan(current, cell, proposal.units).changes }
}

type Reason = Text where it.char_count() <= 1000
data NewOverride is Json { units: Units, revision: Int, reason: Reason = "" }

fn add_override(
  planner: Planner,
  edit tx: Tx,
  version: Int,
  item: Code,
  place: Code,
  period: Code,
  new: NewOverride,
) -> Created<Effect> {
  (change, cell) = edits.begin_at_cell(edit tx, planner, version, item, place, period, new.revision)
  Plan { leaves, changes } = plan(change.grid, cell, new.units)
  record = records.of_override(change.grid.leaves, cell, new.units, new.reason)
  revision = records.save_by_hand(edit tx, planner, change, leaves, cell, record)
  Created(Effect { revision, changes })
}

data NewUndo is Json { revision: Int }

fn undo_override(
  planner: Planner,
  edit tx: Tx,
  version: Int,
  item: Code,
  place: Code,
  period: Code,
  new: NewUndo,
) -> Effect {
  (change, cell) = edits.begin_at_cell(edit tx, planner, version, item, place, period, new.revision)
  current = change.grid
  cells.insist_exists(current, cell)
  latest = find_to_undo(edit tx, current, cell)
  earlier = change.numbers_before(edit tx, latest.revision)
  restored = reconcile.undo(current.leaves, current.locks.keys(), earlier) catch refusal {
    fail refusals.error_for(refusal, current)
  }

  Plan { leaves, changes } = Plan.of(current, restored)
  revision = change.save(edit tx, leaves)
  tx.execute("""
    insert into {access.undos_for(planner)} (override_id, grid_id, revision, undoer_id)
    values ({latest.id}, {current.id}, {revision}, {planner.id})
    """)

  Effect { revision, changes }
}

data LatestOverride is Row {
  id: Int,
  revision: Int,
  cell: Cell,
  is_undoable: Bool,
  is_undone: Bool,
}

fn find_to_undo(edit tx: Tx, current: Grid, cell: Cell) -> LatestOverride {
  latest = tx.one<LatestOverride>("""
    select id, revision, product, store, is_undoable,
      exists (select 1 from {access.undos()} where override_id = override.id) as is_undone
    from {access.overrides()} where grid_id = {current.id} order by revision desc limit 1
    """)
    else fail cannot_undo("These cells have no override.")

  if latest.cell != cell { fail cannot_undo("The latest override is of another cell.") }
  if latest.is_undone { fail cannot_undo("The latest override is undone already.") }
  if not latest.is_undoable {
    fail cannot_undo("The latest override was made by a carry, or before undoing was possible.")
  }

  latest
}

fn cannot_undo(why: error.Sentence) -> error.Error { error.conflict(why, "cannot_undo") }

data ListedOverride is Row {
  id: Int,
  item: Text,
  place: Text,
  period: Text,
  revision: Int,
  before: Int,
  after: Int,
  reason: Text,
  planner: Text,
  made_at: Moment,
  carried_by: Text?,
  carried_from: Int?,
  undone_by: Text?,
  undone_at: Moment?,
}

ListedOverride is Json { writes_null = true }

fn list_overrides(
  _: Reader,
  edit tx: Tx,
  version: Int,
  filter: GridFilter,
  paging: Paging,
) -> Page<ListedOverride> {
  versions.insist_exists(edit tx, version)
  rows: sql.Rows<ListedOverride> = """
    select override.id, coalesce(product, family) as item, coalesce(store, region) as place, period,
      override.revision, before, after, reason, person.name as planner, made_at,
      carrier.name as carried_by, carried_from, undoer.name as undone_by, undone_at
    from {access.overrides()}
    join {filter.grids_of(version)} on grid.id = override.grid_id
    join {access.people()} person on person.id = override.planner_id
    left join {access.people()} carrier on carrier.id = override.carrier_id
    left join {access.undos()} on undo.override_id = override.id
    left join {access.people()} undoer on undoer.id = undo.undoer_id
    """
  tx.page<ListedOverride>(rows, "id", paging.page())
}
