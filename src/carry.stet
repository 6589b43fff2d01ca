// Planners carry a region's overrides and locks from one version into another.
import error
import json { Json }
import sql { Row, Rows }
import server/db { Tx }
import server/http
import server/row
import server/row_ids { Searchable }
import server/verbs { Verbs }
import ./access { Bearer, Planner }
import ./allowance { Allowance, Measure }
import ./cells { CellName }
import ./edits
import ./grid { number_at, top }
import ./hierarchy
import ./inputs { Code }
import ./records
import ./refusals { NamedLock }
import ./replay { Keep, Obstacle, Replay, Skip }
import ./routes
import ./steps
import ./stored { GridFilter, Key }
import ./versions
import ./waiting/queues

pub fn add_routes(edit router: http.Router<Bearer>) {
  router.read("GET /versions/:version/regions/:region/carry", preview)
  routes.change(edit router, "POST /versions/:version/regions/:region/carry", carry, :carry)
}

data Proposal is http.Query { from: Int, keep: Keep, family: Code? = none, period: Code? = none }

fn preview(planner: Planner, version: Int, region: Code, asked: Proposal) -> Outcome {
  queues.as_carry(() => db.snapshot(tx => {
    scope = Scope.of(edit tx, version, region, asked)
    planner.insist_has_region(edit tx, region)
    versions.state_of(edit tx, version).insist_on_draft()
    plans = plan(edit tx, scope.pairs(edit tx), asked.keep)
    Outcome { revision: scope.revision(edit tx), grids: plans.map(each => each.outcome()) }
  }))
}

data NewCarry is Json {
  from: Int,
  keep: Keep,
  family: Code? = none,
  period: Code? = none,
  revision: Int,
}

fn carry(planner: Planner, edit tx: Tx, version: Int, region: Code, new: NewCarry) -> Outcome {
  asked = Proposal { from: new.from, keep: new.keep, family: new.family, period: new.period }
  scope = Scope.of(edit tx, version, region, asked)
  editor = planner.editing(edit tx, region)
  held = edits.hold_grids(edit tx, editor, scope.filter, scope.from, scope.into)

  // The revision is read after the pairs, so that it counts any grid that's just been added to
  // them.
  pairs = scope.pairs(edit tx)
  var revision = scope.revision(edit tx)
  if revision != new.revision {
    fail error.conflict(
      "These grids are at revision {revision}, and not {new.revision}. Preview the carry again.",
      "stale_revision",
    )
  }

  plans = plan(edit tx, pairs, new.keep)
  for each in plans {
    work = each.work else continue
    made = work.replay.made
    if made.is_empty() { continue }

    change = held.begin_edit(edit tx, planner.editing(edit tx, region), each.key, work.revision)
    records.save_carried(edit tx, planner, change, work.replay.leaves, scope.from, made)
    revision += made.size
  }

  Outcome { revision, grids: plans.map(each => each.outcome()) }
}

// ## Which grids are covered

type Scope { from: Int, into: Int, filter: GridFilter }

fn Scope.of(edit tx: Tx, version: Int, region: Code, asked: Proposal) -> Scope {
  error.check(asked.from != version, "A version can't be carried into itself.", "same_version")
  if not hierarchy.is_region(edit tx, region) { fail error.not_found("There's no such region.") }
  versions.insist_exists(edit tx, asked.from)
  filter = GridFilter { family: asked.family, region, period: asked.period }
  Scope { from: asked.from, into: version, filter }
}

// Adding or editing a grid raises its revision, and nothing lowers one, so any change shows here.
fn Scope.revision(self, edit tx: Tx) -> Int {
  row.required(tx.one<Int>("""
    select coalesce(sum(revision), 0)::bigint from (
      select revision from {@filter.grids_of(@from)}
      union all select revision from {@filter.grids_of(@into)}) covered
    """))
}

type Status = carried | no_forecast | already_edited
Status is Json

// An old grid that has steps, and the `key` of the new one, which may not be there.
data Pair is Row { old_id: Int, old_revision: Int, key: Key, is_loaded: Bool, is_edited: Bool }

// One more than the limit is enough to show that there are too many.
fn Scope.pairs(self, edit tx: Tx) -> List<Pair> {
  tx.all<Pair>("""
    select source.id as old_id, source.revision as old_revision,
      {@into}::bigint as version_id, source.family, source.region, source.period,
      target.id is not null as is_loaded,
      exists (select 1 from {access.overrides()} where grid_id = target.id)
        or exists (select 1 from {access.locks()} where grid_id = target.id) as is_edited
    from {@filter.grids_of(@from)} source
    left join {@filter.grids_of(@into)} target
      on target.family = source.family and target.period = source.period
    where exists (select 1 from {access.overrides()} where grid_id = source.id)
      or exists (select 1 from {access.locks()} where grid_id = source.id)
    order by source.family collate "C", source.period collate "C" limit {Measure.grids.most + 1}
    """)
}

table status_of(is_loaded: Bool, is_edited: Bool) -> Status {
  false | _     => :no_forecast
  true  | true  => :already_edited
  true  | false => :carried
}

// ## What becomes of them

type Plan { key: Key, status: Status, work: Work? = none }

// `revision` and `before` are the new grid's, as it was found.
type Work { revision: Int, before: Int, replay: Replay }

// A preview and a carry share this, so at one revision they can't differ.
fn plan(edit tx: Tx, pairs: [Pair], keep: Keep) -> List<Plan> {
  var plans = List<Plan>(), left = Allowance.start()
  left.spend(:grids, pairs.size)
  for pair in pairs {
    status = status_of(pair.is_loaded, pair.is_edited)
    work = if status == :carried { some(work_out(edit tx, pair, keep, edit left)) } else { none }
    plans.push(Plan { key: pair.key, status, work })
  }

  plans
}

fn work_out(edit tx: Tx, pair: Pair, keep: Keep, edit left: Allowance) -> Work {
  left.spend(:steps, steps.count(edit tx, pair.old_id))
  current = stored.read(edit tx, pair.key)
  left.spend(:cells, current.leaves.size)
  taken = steps.read(edit tx, pair.old_id, pair.old_revision)
  for step in taken {
    left.spend(:effort, allowance.effort_of(current.leaves, step))
  }

  var remade = Replay.new(current.leaves, taken)
  while remade.next_step() is some(step) {
    left.keep_going(edit tx)
    known = remade.skipped.size
    remade.make(step, keep)
    left.spend(:named_locks, remade.skipped[known..].sum(skip => skip.locks.size))
  }

  Work { revision: current.revision, before: number_at(current.leaves, top), replay: remade }
}

// ## The reply

data Outcome is Json { revision: Int, grids: List<GridOutcome> }

data GridOutcome is Json {
  family: Text,
  period: Text,
  status: Status,
  before: Int?,
  after: Int?,
  skipped: List<Skipped>?,
}

GridOutcome is Searchable {
  skip family
  skip period
}

type Kind = override | lock
Kind is Json

data Skipped is Json {
  kind: Kind,
  id: Int,
  item: Text,
  place: Text,
  code: Obstacle,
  locks: List<NamedLock>,
}

Skipped is Searchable {
  skip item
  skip place
  skip locks
}

fn Plan.outcome(self) -> GridOutcome {
  GridOutcome {
    family: @key.family,
    period: @key.period,
    status: @status,
    before: @work?.before,
    after: @work.map(work => number_at(work.replay.leaves, top)),
    skipped: @work.map(work => work.replay.skipped.map(skip => view_of(@key, skip))),
  }
}

fn view_of(key: Key, skip: Skip) -> Skipped {
  CellName { item, place } = cells.name_of(key, skip.step.cell)
  Skipped {
    kind: if skip.step.action is :lock(..) { :lock } else { :override },
    id: skip.step.id,
    item,
    place,
    code: skip.obstacle,
    locks: skip.locks.map(lock => NamedLock.of(key, lock.cell, lock.units, lock.locked_by)),
  }
}
