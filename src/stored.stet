// Reads and saves grids. Every change to one goes through an `Edit`, which is only given to someone
// who has seen the grid's latest revision. src/edits.stet has the ways to get one.
import error
import json { Json }
import sql { Row }
import server/db { Tx }
import server/http
import ./access { Editor }
import ./grid { Cell, Leaf, Totals, Units, top }
import ./inputs { Code }

// ## Which grids

// Names one grid.
pub data Key is Row { version_id: Int, family: Text, region: Text, period: Text }

fn Key.condition(self) -> sql.Fragment<Key> {
  "version_id = {@version_id} and region = {@region} and family = {@family} and period = {@period}"
}

// Picks some of a version's grids, for a list, a report or a carry.
pub data GridFilter is http.Query {
  family: Code? = none,
  region: Code? = none,
  period: Code? = none,
}

fn GridFilter.condition(self) -> sql.Fragment<GridFilter> {
  var wanted: sql.Fragment<GridFilter> = "true"
  if @family is some(family) { wanted = "{wanted} and family = {family}" }
  if @region is some(region) { wanted = "{wanted} and region = {region}" }
  if @period is some(period) { wanted = "{wanted} and period = {period}" }
  wanted
}

pub fn GridFilter.grids_of(self, version: Int) -> sql.Rows<access.Grids> {
  access.grids().where("version_id = {version} and {@condition()}")
}

// ## Reading

// `revision` counts the changes to the grid, so it's 0 before its first forecasts are loaded.
pub type Grid {
  pub readonly id: Int,
  pub readonly key: Key,
  pub readonly revision: Int,
  pub readonly leaves: List<Leaf>,
  pub readonly locks: Map<Cell, Lock>,
}

pub data Lock is Row { id: Int, cell: Cell, units: Int, locked_by: Text }

data Head is Row { id: Int, revision: Int }

fn find_head(edit tx: Tx, key: Key) -> Head? {
  tx.one<Head>("select id, revision from {access.grids()} where {key.condition()}")
}

pub fn insist_exists(edit tx: Tx, key: Key) { _ = find_head(edit tx, key) else fail no_such_cell() }

pub fn read(edit tx: Tx, key: Key) -> Grid {
  head = find_head(edit tx, key) else fail no_such_cell()
  read_rest(edit tx, key, head)
}

fn read_rest(edit tx: Tx, key: Key, head: Head) -> Grid {
  // Rounding ties go by this order, so it mustn't depend on the database's language.
  leaves = tx.all<Leaf>("""
    select product, store, original, units from {access.forecasts()} where grid_id = {head.id}
    order by product collate "C", store collate "C"
    """)

  locks = tx.all<Lock>("""
    select cell_lock.id, product, store, units, person.name as locked_by
    from {access.locks()} join {access.people()} person on person.id = cell_lock.locker_id
    where grid_id = {head.id} and released_at is null order by cell_lock.id
    """)

  Grid {
    id: head.id,
    key,
    revision: head.revision,
    leaves,
    locks: Map.of(locks, lock => (copy lock.cell, copy lock)),
  }
}

pub fn no_such_cell() -> error.Error { error.not_found("There's no forecast for that cell.") }

// ## Saving

// Adds an empty grid unless it's there already, and returns whether it did. It looks first, since a
// conflict would wait for a carry that's saving the grid.
pub fn create(edit tx: Tx, editor: Editor, key: Key) -> Bool {
  added = tx.execute_one<Int>("""
    insert into {access.grids_for(editor)} (version_id, family, region, period)
    select {key.version_id}, {key.family}, {key.region}, {key.period}
    where not exists (select 1 from {access.grids()} where {key.condition()})
    on conflict do nothing returning id
    """)

  added is not none
}

// Locks these grids in both versions until the commit. It doesn't wait, but returns false if
// another transaction has any of them.
pub fn try_lock_all(edit tx: Tx, editor: Editor, filter: GridFilter, from: Int, into: Int) -> Bool {
  rows = access.grids_for(editor).where("version_id in ({from}, {into}) and {filter.condition()}")
  tx.one<Bool>("""
    select count(*) = (select count(*) from {rows})
    from (select id from {rows} order by id for no key update skip locked) held
    """)
    == true
}

pub check Edit { pub readonly editor: Editor, pub readonly grid: Grid }

// `seen` is the revision that the caller decided on their change from.
pub fn begin_edit(edit tx: Tx, take editor: Editor, key: Key, seen: Int) -> Edit {
  claim if succeeds { result.grid.revision == seen }

  // Other edits wait while the cells are read, so one that's out of date doesn't read them.
  claim before read_rest(_, _, found) { found.revision == seen }

  // Another edit to this grid waits here, and then reads what this one saved.
  head = tx.one<Head>(
    "select id, revision from {access.grids_for(editor)} where {key.condition()} for no key update"
  ) else fail no_such_cell()
  if head.revision != seen {
    fail error.conflict(
      "These cells are at revision {head.revision}, and not {seen}. Read them again.",
      "stale_revision",
    )
  }

  Edit { editor, grid: read_rest(edit tx, key, head) }
}

data Earlier is Row { cell: Cell, units_before: Units? }

// What the leaves that an override changed had just before it. It has to be the grid's latest, and
// not undone. Nothing else changes those leaves again, since a later load can only add others.
pub fn Edit.numbers_before(self, edit tx: Tx, override_revision: Int) -> Map<Cell, Units> {
  rows = tx.all<Earlier>("""
    select product, store, units_before from {access.forecasts()}
    where grid_id = {@grid.id} and changed_revision = {override_revision}
    """)

  Map.of(rows, row => (copy row.cell, row.units_before else panic("an override adds no leaf")))
}

// The reply to an edit.
pub data Saved is Json { revision: Int }

data StoredLeaf is Row { grid_id: Int, leaf: Leaf, changed_revision: Int }

// Ends the edit with these leaves, and returns the grid's new revision. Each of its steps takes
// one.
pub fn Edit.save(self, edit tx: Tx, leaves: [Leaf], steps: Int = 1) -> Int {
  require steps > 0

  total = Totals.of(leaves).at(top)
  revision = @grid.revision + steps

  // This comes first, or the database refuses the forecasts. A revision can only rise by one.
  for next in @grid.revision + 1..=revision {
    tx.must_change("""
      update {access.grids_for(@editor)}
      set revision = {next}, original = {total.original}, units = {total.units}
      where id = {@grid.id}
      """)
  }

  unchanged = Set.of(@grid.leaves)
  changed = leaves.filter(leaf => not unchanged.has(leaf))
  _ = tx.insert_all(
    access.forecasts_for(@editor),
    changed.map(leaf => StoredLeaf { grid_id: @grid.id, leaf, changed_revision: revision }),
    on_conflict: """
      (grid_id, product, store) do update set original = excluded.original, units = excluded.units,
        changed_revision = excluded.changed_revision, units_before = forecast.units
      """,
  )

  revision
}
