// What the service should have saved, as plain lists, and what its routes should then show.
import json { Json }
import server/scenarios { TestClient }
import ./grid { Cell, Leaf, max_units, top }
import ./reconcile
import ./samples { sum_at }

pub data Key { version: Int, family: Text, region: Text, period: Text }

pub fn Key.item(self, cell: Cell) -> Text { copy (cell.product else @family) }
pub fn Key.place(self, cell: Cell) -> Text { copy (cell.store else @region) }

pub fn Key.cell_at(self, item: Str, place: Str) -> Cell {
  Cell {
    product: if item == @family { none } else { item },
    store: if place == @region { none } else { place },
  }
}

fn Key.filter(self) -> Text { "family={@family}&region={@region}&period={@period}" }

pub fn Key.path_to(self, cell: Cell) -> Text {
  "/versions/{@version}/cells/{@item(cell)}/{@place(cell)}/{@period}"
}

pub data Carrier { name: Text, from: Int }

pub data Lock {
  cell: Cell,
  units: Int,
  locked_by: Text,
  released_by: Text? = none,
  carrier: Carrier? = none,
}

// It keeps the whole grid, so that the report needn't be worked out as the server does it.
pub data Override {
  planner: Text,
  cell: Cell,
  revision: Int,
  before: List<Leaf>,
  after: List<Leaf>,
  carrier: Carrier? = none,
  undone_by: Text? = none,
}

// Each has a position in the grid's overrides or its locks.
pub type Step = override(Size) | lock(Size) | release(Size)

pub data Grid {
  key: Key,
  revision: Int = 0,
  leaves: List<Leaf> = [],
  locks: List<Lock> = [],
  overrides: List<Override> = [],
  steps: List<Step> = [],
}

pub fn Grid.has(self, cell: Cell) -> Bool { samples.cells_of(@leaves).has(cell) }

pub fn Grid.locked(self) -> List<Cell> {
  @locks.filter(lock => lock.released_by is none).map(lock => copy lock.cell)
}

pub data Decision is Json { action: Text, revision: Int, manager: Text }

pub data Version {
  id: Int,
  state: Text = "draft",
  grids: List<Grid>,
  decisions: List<Decision> = [],
}

pub fn Version.revision(self) -> Int { @grids.sum(each => each.revision) }

fn original_at(leaves: [Leaf], cell: Cell) -> Int {
  sum_at(leaves.map(leaf => Leaf { ..copy leaf, units: leaf.original }), cell)
}

// ## Carrying

pub data Skip { step: Step, cell: Cell, code: Text, locks: List<Lock> }

// Takes the old grid's steps as their planners would by hand, and returns those that it couldn't.
pub fn Grid.carry(edit self, source: Grid, keep: Str, carrier: Carrier) -> List<Skip> {
  var skipped = List<Skip>(), made_as = Map<Size, Size>(), handed_on = Map<Cell, Int>()
  var put_off = List<(Size, List<Size>)>()  // each lock, and those whose releases it waits for
  for step in source.steps {
    match step {
      :override(at) => {
        made = source.overrides[at]
        if made.undone_by is not none {
          skipped.push(Skip { step, cell: made.cell, code: "undone", locks: [] })
          continue
        }

        (before, after) = (sum_at(made.before, made.cell), sum_at(made.after, made.cell))
        change = after - before + (handed_on.swap_remove(made.cell) else 0)
        units = if keep == "number" { after } else { sum_at(@leaves, made.cell) + change }
        if @try_override(step, made.planner, made.cell, units, carrier) is some(skip) {
          if skip.code != "no_such_cell" { handed_on[made.cell] = change }
          skipped.push(skip)
        }
      }
      :lock(at) => {
        skip = @try_lock(source, at, carrier, edit made_as) else continue
        waits_for = skip.locks.map(held => {
          made_as.keys().first_where(each => @locks[made_as[each]] == held)
            else panic("it's carried")
        })

        is_passing = waits_for.all(each => source.locks[each].released_by is not none)
        if source.locks[at].released_by is none and skip.code == "locks_in_the_way" and is_passing {
          put_off.push((at, waits_for))
        } else {
          skipped.push(skip)
        }
      }
      :release(at) => {
        lock = made_as.get(at) else continue
        @locks[lock].released_by = source.locks[at].released_by
        @steps.push(:release(lock))
        @revision += 1

        for edit each in put_off { each.1.retain(other => other != at) }
        for (due, _) in put_off.filter(each => each.1.is_empty()) {
          if @try_lock(source, due, carrier, edit made_as) is some(skip) { skipped.push(skip) }
        }

        put_off.retain(each => not each.1.is_empty())
      }
    }
  }

  skipped
}

// `made_as` has the position of each of the old grid's locks that's been made in this one.
fn Grid.try_lock(
  edit self,
  source: Grid,
  at: Size,
  carrier: Carrier,
  edit made_as: Map<Size, Size>,
) -> Skip? {
  Lock { cell, units, locked_by, released_by, .. } = source.locks[at]
  if not @has(cell) or (released_by is none and sum_at(@leaves, cell) != units) {
    if @try_override(:lock(at), locked_by, cell, units, carrier) is some(skip) { return skip }
  }

  made_as[at] = @locks.size
  @steps.push(:lock(@locks.size))
  @locks.push(Lock { cell, units: sum_at(@leaves, cell), locked_by, carrier })
  @revision += 1
  none
}

fn Grid.try_override(
  edit self,
  step: Step,
  planner: Str,
  cell: Cell,
  units: Int,
  carrier: Carrier,
) -> Skip? {
  if not @has(cell) { return Skip { step, cell, code: "no_such_cell", locks: [] } }
  if units < 0 { return Skip { step, cell, code: "below_zero", locks: [] } }
  too_large = Skip { step, cell, code: "too_large", locks: [] }
  if units > max_units { return too_large }
  after = reconcile.override(@leaves, @locked(), cell, units) catch refusal {
    :locks_in_the_way(named) = refusal else return too_large
    locks = @locks.filter(lock => lock.released_by is none and named.has(lock.cell))
    return Skip { step, cell, code: "locks_in_the_way", locks }
  }

  @revision += 1
  @steps.push(:override(@overrides.size))
  @overrides.push(Override { planner, cell, revision: @revision, before: @leaves, after, carrier })
  @leaves = after
  none
}

// The id of a step's record.
pub fn Grid.id_of(self, step: Step, client: TestClient) -> Int {
  (list, at) = match step {
    :override(at) => ("overrides", at)
    :lock(at) | :release(at) => ("locks", at)
  }

  client.get("/versions/{@key.version}/{list}?{@key.filter()}").int_at("items.{at}.id")
}

// ## Cells and records

data ShownCell is Json { item: Text, place: Text, original: Int, units: Int, locked: Bool }
data ShownGrid is Json { revision: Int, original: Int, units: Int }

data ShownLock is Json {
  item: Text,
  place: Text,
  units: Int,
  locked_by: Text,
  released_by: Text?,
  carried_by: Text?,
  carried_from: Int?,
}

data ShownOverride is Json {
  item: Text,
  place: Text,
  revision: Int,
  before: Int,
  after: Int,
  planner: Text,
  carried_by: Text?,
  carried_from: Int?,
  undone_by: Text?,
}

fn items_at<T: Json + Owned>(client: TestClient, path: Str) -> List<T> {
  json.decode<List<T>>(client.get(path).json_at("items"))
}

pub fn Grid.expect_cells(self, client: TestClient) {
  reply = client.get(@key.path_to(top))
  if @leaves.is_empty() {
    expect reply.status() == 404
    return
  }

  expected = samples.cells_of(@leaves).map(cell => ShownCell {
    item: @key.item(cell),
    place: @key.place(cell),
    original: original_at(@leaves, cell),
    units: sum_at(@leaves, cell),
    locked: @locked().has(cell),
  })

  expect reply.int_at("revision") == @revision
  expect reply.json_at("cell") == json.encode(expected[0])
  expect json.decode<List<ShownCell>>(reply.json_at("beneath")) == expected[1..]
}

fn Grid.expect_records(self, client: TestClient) {
  version = "/versions/{@key.version}"
  filter = @key.filter()
  total = ShownGrid {
    revision: @revision,
    original: original_at(@leaves, top),
    units: sum_at(@leaves, top),
  }

  expect items_at<ShownGrid>(client, "{version}/forecasts?{filter}")
    == [total].filter(each => each.revision > 0)

  expect items_at<ShownLock>(client, "{version}/locks?{filter}") == @locks.map(lock => ShownLock {
    item: @key.item(lock.cell),
    place: @key.place(lock.cell),
    units: lock.units,
    locked_by: lock.locked_by,
    released_by: lock.released_by,
    carried_by: lock.carrier?.name,
    carried_from: lock.carrier?.from,
  })

  expect items_at<ShownOverride>(client, "{version}/overrides?{filter}")
    == @overrides.map(made => ShownOverride {
      item: @key.item(made.cell),
      place: @key.place(made.cell),
      revision: made.revision,
      before: sum_at(made.before, made.cell),
      after: sum_at(made.after, made.cell),
      planner: made.planner,
      carried_by: made.carrier?.name,
      carried_from: made.carrier?.from,
      undone_by: made.undone_by,
    })
}

pub fn Version.expect_shown(self, manager: TestClient) {
  reply = manager.get("/versions/{@id}")
  expect reply.text_at("state") == @state and reply.int_at("revision") == @revision()
  expect items_at<Decision>(manager, "/versions/{@id}/approvals") == @decisions
  for each in @grids {
    each.expect_cells(manager)
    each.expect_records(manager)
  }

  for region, in_region in @grids.group_by(each => copy each.key.region) {
    path = "/versions/{@id}/regions/{region}/movers"
    expect_report(items_at<FamilyReport>(manager, path), in_region)
    for period, in_period in in_region.group_by(each => copy each.key.period) {
      expect_report(items_at<FamilyReport>(manager, "{path}?period={period}"), in_period)
    }
  }
}

// ## Who moved a family furthest

data Mover is Json { planner: Text, overrides: Int, net: Int, away: Int }

data FamilyReport is Json {
  family: Text,
  original: Int,
  units: Int,
  furthest: List<Text>,
  planners: List<Mover>,
}

fn distance(leaves: [Leaf]) -> Int { (sum_at(leaves, top) - original_at(leaves, top)).abs() }

fn expect_report(shown: [FamilyReport], grids: [Grid]) {
  by_family = grids.filter(each => each.revision > 0).group_by(each => copy each.key.family)
  expect shown == by_family.keys().sorted().map(family => report_on(family, by_family[family]))

  // However it's shared out, somebody answers for every unit that a family has moved.
  for report in shown {
    expect report.planners.sum(mover => mover.away)
      == by_family[report.family].sum(each => distance(each.leaves))
    expect report.planners.sum(mover => mover.net) == report.units - report.original
  }
}

fn report_on(family: Str, grids: [Grid]) -> FamilyReport {
  standing = grids.flat_map(each => each.overrides.filter(made => made.undone_by is none))
  by_planner = standing.group_by(made => copy made.planner)
  var planners = by_planner.map((planner, theirs) => Mover {
    planner,
    overrides: theirs.size,
    net: theirs.sum(made => sum_at(made.after, top) - sum_at(made.before, top)),
    away: theirs.sum(made => distance(made.after) - distance(made.before)),
  })

  planners.sort_by(mover => (-mover.away, mover.planner[..]))
  leaders = planners.filter(mover => mover.away > 0 and mover.away == planners[0].away)
  FamilyReport {
    family,
    original: grids.sum(each => original_at(each.leaves, top)),
    units: grids.sum(each => sum_at(each.leaves, top)),
    furthest: leaders.map(mover => copy mover.planner),
    planners,
  }
}
