// Draws a history of requests, and takes each step on both the server and the model.
import json { Json }
import random { Rng }
import server/scenarios { Reply, TestClient }
import ./grid { Cell, Leaf }
import ./judge
import ./model { Grid, Key, Version }
import ./samples { sum_at }

pub data Planner { name: Text, client: TestClient, regions: List<Text> }

table members_of(group: Str) -> Str {
  "drinks" => "cola tea"
  "snacks" => "nuts"
  "north"  => "leeds york"
  else     => "bath"
}

fn possible_leaves(key: Key) -> List<Leaf> {
  members_of(key.family).words().list().flat_map(product => {
    members_of(key.region).words().map(store => Leaf { product, store, original: 0, units: 0 })
  })
}

// Each grid differs from the first in one way, so a statement that leaves out a condition shows.
fn new_version(id: Int) -> Version {
  first = Key { version: id, family: "drinks", region: "north", period: "jan" }
  keys = [
    first,
    Key { ..first, family: "snacks" },
    Key { ..first, region: "south" },
    Key { ..first, period: "feb" },
  ]
  Version { id, grids: keys.map(key => Grid { key }) }
}

// Most steps go to the first version and the first grid, so that they meet.
fn mostly_first(edit rng: Rng, count: Int) -> Int {
  if rng.below(2) == 0 { 0 } else { rng.below(count) }
}

fn mostly_right(edit rng: Rng, revision: Int) -> Int {
  if rng.below(12) == 0 { revision + [-1, 1][rng.below(2)] } else { revision }
}

// The server has the hierarchies, and no versions yet. Returns the ways in which steps ended.
pub fn play(manager: TestClient, planners: [Planner], seed: u64, steps: Int) -> Set<Text> {
  var rng = random.new(seed)
  var versions: List<Version> = [new_version(1), new_version(2)]
  var outcomes = Set<Text>()
  for name in ["Spring", "Summer"] {
    expect manager.post("/versions", json.object().put("name", name).finish()).status() == 201
  }

  outcomes.add(decide(edit versions[0], manager, "approve", 0))  // A draw is seldom this early.
  for step in 0..steps {
    // The new version takes the second place, so that its carried steps are followed by others.
    if step == steps * 2 / 3 {
      versions.insert(1, next_cycle(3, versions[0], manager, planners[0], edit rng, edit outcomes))
    }

    edit version = versions[mostly_first(edit rng, 2)]
    if rng.below(if version.state == "approved" { 2 } else { 14 }) == 0 {
      // Publishing ends a version's history, so it's left until late.
      actions = ["approve", if step < steps * 4 / 5 { "reopen" } else { "publish" }]
      action = actions[rng.below(2)]
      outcomes.add(
        decide(edit version, manager, action, mostly_right(edit rng, version.revision()))
      )
      continue
    }

    is_draft = version.state == "draft"
    edit chosen = version.grids[mostly_first(edit rng, 4)]
    attempt = Attempt { is_draft, revision: mostly_right(edit rng, chosen.revision) }
    outcomes.add(
      edit_grid(edit chosen, attempt, manager, planners[rng.below(planners.size)], edit rng)
    )
    chosen.expect_cells(manager)
  }

  for from in 0..2 {
    versions.push(
      next_cycle(4 + from, versions[from], manager, planners[0], edit rng, edit outcomes)
    )
  }

  for version in versions { version.expect_shown(manager) }
  outcomes
}

// The status of a reply, or the code of a refusal that has one.
fn outcome(reply: Reply) -> Text {
  if reply.status() is 403 | 409 { reply.text_at("code") } else { "{reply.status()}" }
}

fn expect_outcome(reply: Reply, expected: Str) -> Text {
  expect outcome(reply) == expected
  expected
}

fn decide(edit version: Version, manager: TestClient, action: Str, revision: Int) -> Text {
  body = json.object().put("action", action).put("revision", revision).finish()
  reply = manager.post("/versions/{version.id}/approvals", body)
  (from, to) = match action {
    "approve" => ("draft", "approved")
    "reopen" => ("approved", "draft")
    else => ("approved", "published")
  }

  if version.state != from { return expect_outcome(reply, "wrong_state") }
  if revision != version.revision() { return expect_outcome(reply, "stale_revision") }
  if revision == 0 { return expect_outcome(reply, "empty_version") }

  expect reply.text_at("state") == to
  version.state = to
  version.decisions.push(model.Decision { action, revision, manager: "meg" })
  action
}

// ## Edits

// An edit's `revision` is the one that it names, which may be wrong.
type Attempt { is_draft: Bool, revision: Int }

fn edit_grid(
  edit chosen: Grid,
  attempt: Attempt,
  manager: TestClient,
  planner: Planner,
  edit rng: Rng,
) -> Text {
  possible = possible_leaves(chosen.key)
  if rng.below(5) < if chosen.leaves.is_empty() { 4 } else { 1 } {
    var loaded = possible
    rng.shuffle(edit loaded)
    loaded.truncate(1 + rng.below(2))  // A grid fills slowly, so later loads add cells under locks.
    for edit leaf in loaded {
      known = chosen.leaves.first_where(each => each.cell() == leaf.cell())
      leaf.original = if known is some(same) and rng.below(3) > 0 {
        same.original
      } else {
        rng.below(5)
      }

      leaf.units = leaf.original
    }

    return load(edit chosen, attempt, manager, loaded)
  }

  cells = samples.cells_of(possible)
  cell = cells[if rng.below(4) == 0 { 0 } else { rng.below(cells.size) }]
  match rng.below(9) {
    0 | 1 => lock(edit chosen, attempt, planner, cells[rng.below(cells.size)])
    2 => release(edit chosen, attempt, planner, copy (rng.choice(chosen.locked()) else cell))
    3 | 4 => {
      latest = chosen.overrides.last()?.cell else cell
      undo(edit chosen, attempt, planner, copy (if rng.below(5) == 0 { cell } else { latest }))
    }
    else => override(edit chosen, attempt, planner, cell, rng.below(10))
  }
}

data LoadedCell is Json { product: Text, store: Text, units: Int }

fn load(edit chosen: Grid, attempt: Attempt, manager: TestClient, loaded: [Leaf]) -> Text {
  body = json.object()
    .put("family", chosen.key.family)
    .put("region", chosen.key.region)
    .put("period", chosen.key.period)
    .put("revision", attempt.revision)
    .put("cells", loaded.map(leaf => LoadedCell {
      product: leaf.product,
      store: leaf.store,
      units: leaf.units,
    }))

  reply = manager.post("/versions/{chosen.key.version}/forecasts", body.finish())
  if not attempt.is_draft { return expect_outcome(reply, "not_a_draft") }
  if attempt.revision != chosen.revision { return expect_outcome(reply, "stale_revision") }

  var after = chosen.leaves
  for leaf in loaded {
    at = after.find_where(known => known.cell() == leaf.cell()) else {
      after.push(leaf)
      continue
    }

    if after[at].original == leaf.original { continue }
    if not chosen.overrides.is_empty() { return expect_outcome(reply, "originals_are_final") }
    after[at] = leaf
  }

  moved = chosen.locked().filter(cell => sum_at(after, cell) != sum_at(chosen.leaves, cell))
  expect named_by(reply, chosen) == moved
  if not moved.is_empty() { return "load met a lock" }

  chosen.leaves = after.sorted_by(leaf => (leaf.product[..], leaf.store[..]))
  count_edit(edit chosen, reply)
  "load"
}

fn count_edit(edit chosen: Grid, reply: Reply) {
  chosen.revision += 1
  expect reply.int_at("revision") == chosen.revision
}

data NamedLock is Json { item: Text, place: Text, units: Int }

// The locks that a reply says are in the way.
fn named_by(reply: Reply, chosen: Grid) -> List<Cell> {
  if outcome(reply) != "locks_in_the_way" { return [] }
  json.decode<List<NamedLock>>(reply.json_at("locks")).map(named => {
    cell = chosen.key.cell_at(named.item, named.place)
    expect named.units == sum_at(chosen.leaves, cell)
    cell
  })
}

// What stops any edit by a planner.
fn Attempt.refusal(self, chosen: Grid, planner: Planner, cell: Cell) -> Text? {
  if not planner.regions.has(chosen.key.region) { return "not_your_region" }
  if not @is_draft { return "not_a_draft" }
  if chosen.revision > 0 and @revision != chosen.revision { return "stale_revision" }
  if chosen.has(cell) { none } else { "404" }
}

fn lock(edit chosen: Grid, attempt: Attempt, planner: Planner, cell: Cell) -> Text {
  body = json.object().put("revision", attempt.revision).finish()
  reply = planner.client.put("{chosen.key.path_to(cell)}/lock", body)
  if attempt.refusal(chosen, planner, cell) is some(why) { return expect_outcome(reply, why) }
  if chosen.locked().has(cell) { return expect_outcome(reply, "already_locked") }

  chosen.steps.push(:lock(chosen.locks.size))
  chosen.locks.push(model.Lock {
    cell,
    units: sum_at(chosen.leaves, cell),
    locked_by: planner.name,
  })

  count_edit(edit chosen, reply)
  "lock"
}

fn release(edit chosen: Grid, attempt: Attempt, planner: Planner, cell: Cell) -> Text {
  reply = planner.client.delete("{chosen.key.path_to(cell)}/lock?revision={attempt.revision}")
  if attempt.refusal(chosen, planner, cell) is some(why) { return expect_outcome(reply, why) }
  at = chosen.locks.find_where(each => each.cell == cell and each.released_by is none)
    else return expect_outcome(reply, "404")

  chosen.locks[at].released_by = planner.name
  chosen.steps.push(:release(at))
  count_edit(edit chosen, reply)
  "release"
}

data Change is Json { item: Text, place: Text, before: Int, after: Int }

// The rules leave some choice of numbers, so the model takes the server's once they're judged.
fn override(edit chosen: Grid, attempt: Attempt, planner: Planner, cell: Cell, units: Int) -> Text {
  (path, before) = (chosen.key.path_to(cell), copy chosen.leaves)
  preview = planner.client.get("{path}/preview?units={units}")
  body = json.object().put("units", units).put("revision", attempt.revision).finish()
  reply = planner.client.post("{path}/overrides", body)
  if attempt.refusal(chosen, planner, cell) is some(why) {
    expect why == "stale_revision" or outcome(preview) == why
    return expect_outcome(reply, why)
  }

  named = named_by(reply, chosen)
  judge.expect_named(before, chosen.locked(), cell, units, named)
  if not named.is_empty() {
    expect preview.body == reply.body
    return "override met a lock"
  }

  expect preview.int_at("revision") == chosen.revision
  expect preview.json_at("changes") == reply.json_at("changes")
  after = with_changes(chosen, json.decode<List<Change>>(reply.json_at("changes")))
  judge.expect_rescaled(before, chosen.locked(), cell, units, after)
  count_edit(edit chosen, reply)
  chosen.leaves = after
  chosen.steps.push(:override(chosen.overrides.size))
  chosen.overrides.push(model.Override {
    planner: planner.name,
    cell,
    revision: chosen.revision,
    before,
    after,
  })

  "override"
}

fn undo(edit chosen: Grid, attempt: Attempt, planner: Planner, cell: Cell) -> Text {
  body = json.object().put("revision", attempt.revision).finish()
  reply = planner.client.post("{chosen.key.path_to(cell)}/undo", body)
  if attempt.refusal(chosen, planner, cell) is some(why) { return expect_outcome(reply, why) }
  latest = chosen.overrides.last() else return expect_outcome(reply, "cannot_undo")
  if latest.cell != cell or latest.undone_by is not none or latest.carrier is not none {
    return expect_outcome(reply, "cannot_undo")
  }

  changed = latest.before.filter(leaf => not latest.after.has(leaf))
  after = chosen.leaves.map(leaf => {
    copy (changed.first_where(earlier => earlier.cell() == leaf.cell()) else leaf)
  })

  moved = chosen.locked().filter(held => sum_at(after, held) != sum_at(chosen.leaves, held))
  expect named_by(reply, chosen) == moved
  if not moved.is_empty() { return "undo met a lock" }

  expect with_changes(chosen, json.decode<List<Change>>(reply.json_at("changes"))) == after
  count_edit(edit chosen, reply)
  chosen.leaves = after
  chosen.overrides[chosen.overrides.size - 1].undone_by = planner.name
  "undo"
}

// Returns the leaves as the changes leave them, which have to list just the cells that then differ.
fn with_changes(chosen: Grid, changes: [Change]) -> List<Leaf> {
  numbers = Map.of(changes, change => (chosen.key.cell_at(change.item, change.place), change.after))
  after =
    chosen.leaves.map(leaf => Leaf { ..copy leaf, units: numbers.get(leaf.cell()) else leaf.units })
  expected = samples.cells_of(after).map(cell => Change {
    item: chosen.key.item(cell),
    place: chosen.key.place(cell),
    before: sum_at(chosen.leaves, cell),
    after: sum_at(after, cell),
  })

  expect changes == expected.filter(change => change.before != change.after)
  after
}

// ## Carrying

// Starts a version with most of the forecasts, and carries the north into it twice.
fn next_cycle(
  id: Int,
  source: Version,
  manager: TestClient,
  planner: Planner,
  edit rng: Rng,
  edit outcomes: Set<Text>,
) -> Version {
  expect manager.post("/versions", json.object().put("name", "{id}").finish()).int_at("id") == id
  var version = new_version(id)
  for edit each in version.grids {
    var loaded = List<Leaf>()
    for leaf in possible_leaves(each.key) {
      units = rng.below(8)
      if rng.below(5) > 0 { loaded.push(Leaf { ..copy leaf, original: units, units }) }
    }

    if loaded.is_empty() { continue }
    _ = load(edit each, Attempt { is_draft: true, revision: 0 }, manager, loaded)
  }

  for _ in 0..2 {
    outcomes.extend(carry(edit version, source, planner, ["number", "change"][rng.below(2)]))
  }

  version
}

data BlockingLock is Json { item: Text, place: Text, units: Int, locked_by: Text }

data Skipped is Json {
  kind: Text,
  id: Int,
  item: Text,
  place: Text,
  code: Text,
  locks: List<BlockingLock>,
}

data CarriedGrid is Json {
  family: Text,
  period: Text,
  status: Text,
  before: Int? = none,
  after: Int? = none,
  skipped: List<Skipped> = [],
}

// Returns the grids' statuses, and why steps were skipped.
fn carry(edit version: Version, source: Version, planner: Planner, keep: Str) -> List<Text> {
  path = "/versions/{version.id}/regions/north/carry"
  preview = planner.client.get("{path}?from={source.id}&keep={keep}")
  body = json.object().put("from", source.id).put("keep", keep)
  reply = planner.client.post(path, body.put("revision", preview.int_at("revision")).finish())
  expect reply.json_at("grids") == preview.json_at("grids")

  var expected = List<CarriedGrid>()
  for i, from in source.grids {
    if from.key.region != "north" or from.steps.is_empty() { continue }
    expected.push(carry_grid(edit version.grids[i], from, planner, keep))
  }

  expected.sort_by(each => (each.family[..], each.period[..]))
  expect json.decode<List<CarriedGrid>>(reply.json_at("grids")) == expected
  expected.flat_map(each => [copy each.status] + each.skipped.map(skip => "skipped {skip.code}"))
}

fn carry_grid(edit into: Grid, from: Grid, planner: Planner, keep: Str) -> CarriedGrid {
  key = from.key
  (family, period) = (key.family, key.period)
  if into.leaves.is_empty() { return CarriedGrid { family, period, status: "no_forecast" } }
  if not into.steps.is_empty() {
    return CarriedGrid { family, period, status: "already_edited" }
  }

  before = sum_at(into.leaves, Cell {})
  skips = into.carry(from, keep, model.Carrier { name: planner.name, from: key.version })
  skipped = skips.map(skip => Skipped {
    kind: if skip.step is :override(_) { "override" } else { "lock" },
    id: from.id_of(skip.step, planner.client),
    item: key.item(skip.cell),
    place: key.place(skip.cell),
    code: skip.code,
    locks: skip.locks.map(held => BlockingLock {
      item: key.item(held.cell),
      place: key.place(held.cell),
      units: held.units,
      locked_by: held.locked_by,
    }),
  })

  after = sum_at(into.leaves, Cell {})
  CarriedGrid { family, period, status: "carried", before, after, skipped }
}
