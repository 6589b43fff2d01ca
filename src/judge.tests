// Judges what came of an override by the rules in NOTES.md, slowly, and with none of its code.
import ./grid { Cell, Leaf }
import ./samples { sum_at }

// ## One that was accepted

pub fn expect_rescaled(leaves: [Leaf], locks: [Cell], target: Cell, units: Int, after: [Leaf]) {
  expect sum_at(after, target) == units
  expect locks.all(lock => sum_at(after, lock) == sum_at(leaves, lock))
  expect leaves.all(each => samples.cells_above(each).has(target) or after.has(each))

  // No lock is a reason to treat two leaves differently if they're under just the same ones.
  beneath = leaves.filter(each => samples.cells_above(each).has(target))
  for _, alike in beneath.group_by(each => locks_above(each, locks)) {
    rescaled = after.filter(each => alike.any(known => known.cell() == each.cell()))
    samples.expect_shares(weighed(alike), rescaled, sum_at(rescaled, target))
  }

  // Units only shift beneath locked totals once the free leaves have nothing to give.
  if left_for_free_leaves(leaves, locks, target, units) is none {
    expect after.all(each => not is_free(each, locks, target) or each.units == 0)
  } else {
    expect leaves.all(each => is_free(each, locks, target) or after.has(each))
  }
}

// What the free leaves have to add up to if no other moves. It's none if they can't.
pub fn left_for_free_leaves(leaves: [Leaf], locks: [Cell], target: Cell, units: Int) -> Int? {
  held = leaves.filter(each => not is_free(each, locks, target))
  left = units - sum_at(held, target)
  if left == 0 or (left > 0 and held.size < leaves.size) { left } else { none }
}

// What NOTES.md says that each leaf's share goes by, as its `units`.
fn weighed(alike: [Leaf]) -> List<Leaf> {
  if alike.any(each => each.units > 0) { return copy alike }
  has_originals = alike.any(each => each.original > 0)
  alike.map(each => Leaf { ..copy each, units: if has_originals { each.original } else { 1 } })
}

fn locks_above(each: Leaf, locks: [Cell]) -> List<Cell> {
  samples.cells_above(each).filter(cell => locks.has(cell))
}

fn is_free(each: Leaf, locks: [Cell], target: Cell) -> Bool {
  samples.cells_above(each).has(target) and locks_above(each, locks).is_empty()
}

// ## Whether it should have been

// `named` are the locks that its refusal named, and are none if it was accepted.
pub fn expect_named(leaves: [Leaf], locks: [Cell], target: Cell, units: Int, named: [Cell]) {
  ways = ways_to_make_room(leaves, locks, target, units)
  expect named.is_empty() == ways.any(way => way.is_empty())
  if named.is_empty() { return }
  expect ways.any(way => way.all(lock => named.has(lock)))
  expect could_be_named(leaves, locks, target, units).has_all(Set.of(named))
}

// Every way to share `units` among `count` leaves.
fn splits_of(units: Int, count: Int) -> List<List<Int>> {
  if count == 1 { return [[units]] }
  var splits = List<List<Int>>()
  for last in 0..=units {
    for others in splits_of(units - last, count - 1) { splits.push(others + [last]) }
  }

  splits
}

// Tries all the numbers that give the target `units`, and returns the sets of locks that they move,
// but not one that has another inside it. So releasing any one set makes room, and takes all of it.
fn ways_to_make_room(leaves: [Leaf], locks: [Cell], target: Cell, units: Int) -> List<List<Cell>> {
  beneath = leaves.filter(each => samples.cells_above(each).has(target))
  is_under = locks.map(lock => beneath.map(each => samples.cells_above(each).has(lock)))
  var ways = Set<List<Size>>()
  for split in splits_of(units, beneath.size) {
    var moved = List<Size>()
    for lock in 0..locks.size {
      var change = 0
      for i, each in beneath {
        if is_under[lock][i] { change += split[i] - each.units }
      }

      if change != 0 { moved.push(lock) }
    }

    ways.add(moved)
  }

  ways
    .filter(way => not ways.any(other => other != way and other.all(lock => way.has(lock))))
    .map(way => way.map(lock => copy locks[lock]))
}

// A lock is in the way if releasing it is part of making room, for `units` or for a number on the
// way there.
fn could_be_named(leaves: [Leaf], locks: [Cell], target: Cell, units: Int) -> Set<Cell> {
  now = sum_at(leaves, target)
  var found = Set<Cell>()
  for number in min(now, units)..=max(now, units) {
    for way in ways_to_make_room(leaves, locks, target, number) { found.extend(way) }
  }

  found
}
