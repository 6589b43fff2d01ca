// Draws a history of requests, and takes each step on both the server and the model.
import json { Json }
import random { Rng }
import server/scenarios { Reply, TestClient }
import ./grid { Cell, Leaf }
import ./judge
import ./model { Grid, Key, Version }
import ./samples { sum_at }

pub data Planner { name: Text, client: TestClient, regions: List<Text> }

table members_of(group: Str) -> Str {
  "drinks" => "cola tea"
  "snacks" => "nuts"
  "north"  => "leeds york"
  else     => "bath"
}

fn possible_leaves(key: Key) -> List<Leaf> {
  members_of(key.family).words().list().flat_map(product => {
    members_of(key.region).words().map(store => Leaf { product, store, original: 0, units: 0 })
  })
}

// Each grid differs from the first in one way, so a statement that leaves out a condition shows.
fn new_version(id: Int) -> Version {
  first = Key { version: id, family: "drinks", region: "north", period: "jan" }
  keys = [
    first,
    Key { ..first, family: "snacks" },
    Key { ..first, region: "south" },
    Key { ..first, period: "feb" },
  ]
  Version { id, grids: keys.map(key => Grid { key }) }
}

// Most steps go to the first version and the first grid, so that they meet.
fn mostly_first(edit rng: Rng, count: Int) -> Int {
  if rng.below(2) == 0 { 0 } else { rng.below(count) }
}

fn mostly_right(edit rng: Rng, revision: Int) -> Int {
  if rng.below(12) == 0 { revision + [-1, 1][rng.below(2)] } else { revision }
}

// The server has the hierarchies, and no versions yet. Returns the ways in which steps ended.
pub fn play(manager: TestClient, planners: [Planner], seed: u64, steps: Int) -> Set<Text> {
  var rng = random.new(seed), versions = [new_version(1), new_version(2)], outcomes = Set<Text>()
  for name in ["Spring", "Summer"] {
    expect manager.post("/versions", json.object().put("name", name).finish()).status() == 201
  }

  outcomes.add(decide(edit versions[0], manager, "approve", 0))  // A draw is seldom this early.
  for step in 0..steps {
    edit version = versions[mostly_first(edit rng, 2)]
    if rng.below(if version.state == "approved" { 2 } else { 14 }) == 0 {
      // Publishing ends a version's history, so it's left until late.
      actions = ["approve", if step < steps * 4 / 5 { "reopen" } else { "publish" }]
      action = actions[rng.below(2)]
      outcomes.add(
        decide(edit version, manager, action, mostly_right(edit rng, version.revision()))
      )
      continue
    }

    is_draft = version.state == "draft"
    edit chosen = version.grids[mostly_first(edit rng, 4)]
    attempt = Attempt { is_draft, revision: mostly_right(edit rng, chosen.revision) }
    outcomes.add(
      edit_grid(edit chosen, attempt, manager, planners[rng.below(planners.size)], edit rng)
    )
    chosen.expect_cells(manager)
  }

  for version in versions { version.expect_shown(manager) }
  outcomes
}

// The status of a reply, or the code of a refusal that has one.
fn outcome(reply: Reply) -> Text {
  if reply.status() is 403 | 409 { reply.text_at("code") } else { "{reply.status()}" }
}

fn expect_outcome(reply: Reply, expected: Str) -> Text {
  expect outcome(reply) == expected
  expected
}

fn decide(edit version: Version, manager: TestClient, action: Str, revision: Int) -> Text {
  body = json.object().put("action", action).put("revision", revision).finish()
  reply = manager.post("/versions/{version.id}/approvals", body)
  (from, to) = match action {
    "approve" => ("draft", "approved")
    "reopen" => ("approved", "draft")
    else => ("approved", "published")
  }

  if version.state != from { return expect_outcome(reply, "wrong_state") }
  if revision != version.revision() { return expect_outcome(reply, "stale_revision") }
  if revision == 0 { return expect_outcome(reply, "empty_version") }

  expect reply.text_at("state") == to
  version.state = to
  version.decisions.push(model.Decision { action, revision, manager: "meg" })
  action
}

// ## Edits

// An edit's `revision` is the one that it names, which may be wrong.
type Attempt { is_draft: Bool, revision: Int }

fn edit_grid(
  edit chosen: Grid,
  attempt: Attempt,
  manager: TestClient,
  planner: Planner,
  edit rng: Rng,
) -> Text {
  possible = possible_leaves(chosen.key)
  if rng.below(5) < if chosen.leaves.is_empty() { 4 } else { 1 } {
    var loaded = possible
    rng.shuffle(edit loaded)
    loaded.truncate(1 + rng.below(2))  // A grid fills slowly, so later loads add cells under locks.
    for edit leaf in loaded {
      known = chosen.leaves.first_where(each => each.cell() == leaf.cell())
      leaf.original = if known is some(same) and rng.below(3) > 0 {
        same.original
      } else {
        rng.below(5)
      }

      leaf.units = leaf.original
    }

    return load(edit chosen, attempt, manager, loaded)
  }

  cells = samples.cells_of(possible)
  cell = cells[if rng.below(4) == 0 { 0 } else { rng.below(cells.size) }]
  match rng.below(7) {
    0 | 1 => lock(edit chosen, attempt, planner, cells[rng.below(cells.size)])
    2 => release(edit chosen, attempt, planner, copy (rng.choice(chosen.locked()) else cell))
    else => override(edit chosen, attempt, planner, cell, rng.below(10))
  }
}

data LoadedCell is Json { product: Text, store: Text, units: Int }

fn load(edit chosen: Grid, attempt: Attempt, manager: TestClient, loaded: [Leaf]) -> Text {
  body = json.object()
    .put("family", chosen.key.family)
    .put("region", chosen.key.region)
    .put("period", chosen.key.period)
    .put("revision", attempt.revision)
    .put("cells", loaded.map(leaf => LoadedCell {
      product: leaf.product,
      store: leaf.store,
      units: leaf.units,
    }))

  reply = manager.post("/versions/{chosen.key.version}/forecasts", body.finish())
  if not attempt.is_draft { return expect_outcome(reply, "not_a_draft") }
  if attempt.revision != chosen.revision { return expect_outcome(reply, "stale_revision") }

  var after = chosen.leaves
  for leaf in loaded {
    at = after.find_where(known => known.cell() == leaf.cell()) else {
      after.push(leaf)
      continue
    }

    if after[at].original == leaf.original { continue }
    if not chosen.overrides.is_empty() { return expect_outcome(reply, "originals_are_final") }
    after[at] = leaf
  }

  moved = chosen.locked().filter(cell => sum_at(after, cell) != sum_at(chosen.leaves, cell))
  expect named_by(reply, chosen) == moved
  if not moved.is_empty() { return "load met a lock" }

  chosen.leaves = after.sorted_by(leaf => (leaf.product[..], leaf.store[..]))
  count_edit(edit chosen, reply)
  "load"
}

fn count_edit(edit chosen: Grid, reply: Reply) {
  chosen.revision += 1
  expect reply.int_at("revision") == chosen.revision
}

data NamedLock is Json { item: Text, place: Text, units: Int }

// The locks that a reply says are in the way.
fn named_by(reply: Reply, chosen: Grid) -> List<Cell> {
  if outcome(reply) != "locks_in_the_way" { return [] }
  json.decode<List<NamedLock>>(reply.json_at("locks")).map(named => {
    cell = chosen.key.cell_at(named.item, named.place)
    expect named.units == sum_at(chosen.leaves, cell)
    cell
  })
}

// What stops any edit by a planner.
fn Attempt.refusal(self, chosen: Grid, planner: Planner, cell: Cell) -> Text? {
  if not planner.regions.has(chosen.key.region) { return "not_your_region" }
  if not @is_draft { return "not_a_draft" }
  if chosen.revision > 0 and @revision != chosen.revision { return "stale_revision" }
  if chosen.has(cell) { none } else { "404" }
}

fn lock(edit chosen: Grid, attempt: Attempt, planner: Planner, cell: Cell) -> Text {
  body = json.object().put("revision", attempt.revision).finish()
  reply = planner.client.put("{chosen.key.path_to(cell)}/lock", body)
  if attempt.refusal(chosen, planner, cell) is some(why) { return expect_outcome(reply, why) }
  if chosen.locked().has(cell) { return expect_outcome(reply, "already_locked") }

  chosen.locks.push(model.Lock {
    cell,
    units: sum_at(chosen.leaves, cell),
    locked_by: planner.name,
  })

  count_edit(edit chosen, reply)
  "lock"
}

fn release(edit chosen: Grid, attempt: Attempt, planner: Planner, cell: Cell) -> Text {
  reply = planner.client.delete("{chosen.key.path_to(cell)}/lock?revision={attempt.revision}")
  if attempt.refusal(chosen, planner, cell) is some(why) { return expect_outcome(reply, why) }
  at = chosen.locks.find_where(each => each.cell == cell and each.released_by is none)
    else return expect_outcome(reply, "404")

  chosen.locks[at].released_by = planner.name
  count_edit(edit chosen, reply)
  "release"
}

data Change is Json { item: Text, place: Text, before: Int, after: Int }

// The rules leave some choice of numbers, so the model takes the server's once they're judged.
fn override(edit chosen: Grid, attempt: Attempt, planner: Planner, cell: Cell, units: Int) -> Text {
  (path, before) = (chosen.key.path_to(cell), copy chosen.leaves)
  preview = planner.client.get("{path}/preview?units={units}")
  body = json.object().put("units", units).put("revision", attempt.revision).finish()
  reply = planner.client.post("{path}/overrides", body)
  if attempt.refusal(chosen, planner, cell) is some(why) {
    expect why == "stale_revision" or outcome(preview) == why
    return expect_outcome(reply, why)
  }

  named = named_by(reply, chosen)
  judge.expect_named(before, chosen.locked(), cell, units, named)
  if not named.is_empty() {
    expect preview.body == reply.body
    return "override met a lock"
  }

  expect preview.int_at("revision") == chosen.revision
  expect preview.json_at("changes") == reply.json_at("changes")
  after = with_changes(chosen, json.decode<List<Change>>(reply.json_at("changes")))
  judge.expect_rescaled(before, chosen.locked(), cell, units, after)
  count_edit(edit chosen, reply)
  chosen.leaves = after
  chosen.overrides.push(model.Override {
    planner: planner.name,
    cell,
    revision: chosen.revision,
    before,
    after,
  })

  "override"
}

// Returns the leaves as the changes leave them, which have to list just the cells that then differ.
fn with_changes(chosen: Grid, changes: [Change]) -> List<Leaf> {
  numbers = Map.of(changes, change => (chosen.key.cell_at(change.item, change.place), change.after))
  after =
    chosen.leaves.map(leaf => Leaf { ..copy leaf, units: numbers.get(leaf.cell()) else leaf.units })
  expected = samples.cells_of(after).map(cell => Change {
    item: chosen.key.item(cell),
    place: chosen.key.place(cell),
    before: sum_at(chosen.leaves, cell),
    after: sum_at(after, cell),
  })

  expect changes == expected.filter(change => change.before != change.after)
  after
}
