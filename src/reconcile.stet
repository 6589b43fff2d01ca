// Works out what an override, an undo or a load does to a grid, given its locks.
import ./balance { Slot }
import ./grid { Cell, Leaf, Totals, Units, is_beneath, max_leaves, max_units, top, units_at }
import ./rescale
import ./sharing

// Why a grid can't be changed as asked.
pub type Refusal = locks_in_the_way(List<Cell>) | too_large | too_many_leaves | originals_are_final

// Returns the leaves with some original forecasts added or corrected. Once a grid has been
// overridden, a correction would erase a planner's work, so leaves can only be added.
pub fn load(leaves: [Leaf], locks: [Cell], loaded: [Leaf], is_overridden: Bool) -> List<Leaf> {
  claim if succeeds {
    every lock in locks { units_at(result, lock) == units_at(leaves, lock) }
  }

  claim if succeeds { units_at(result, top) <= max_units }

  // A listed cell gets its numbers, unless it's in an overridden grid with that original already.
  claim if succeeds and has_no_repeats(loaded) {
    every leaf in loaded {
      if is_overridden and lists(leaves, leaf) {
        any known in leaves {
          known.cell() == leaf.cell() and known.original == leaf.original
        }
      } else {
        result.has(leaf)
      }
    }
  }

  // The others keep theirs, and so does every cell of an overridden grid.
  claim if succeeds and has_no_repeats(leaves) {
    every leaf in leaves {
      if is_overridden or not lists(loaded, leaf) { result.has(leaf) }
    }
  }

  // No cell is made up, or counted twice.
  claim if succeeds {
    every leaf in result { leaves.has(leaf) or loaded.has(leaf) }
  }

  claim if succeeds { has_no_repeats(result) }

  by_cell = merge(Map.of(leaves, leaf => (leaf.cell(), copy leaf)), loaded, is_overridden)
  if by_cell.size > max_leaves { fail Refusal.too_many_leaves }

  after = by_cell.values()
  totals = Totals.of(after)
  moved = moved_locks(Totals.of(leaves), totals, locks)
  if not moved.is_empty() { fail Refusal.locks_in_the_way(moved) }
  if max(totals.at(top).units, totals.at(top).original) > max_units { fail Refusal.too_large }
  after
}

fn merge(take by_cell: Map<Cell, Leaf>, loaded: [Leaf], is_overridden: Bool) -> Map<Cell, Leaf> {
  claim if succeeds and has_no_repeats(loaded) {
    every leaf in loaded { is_merged(leaf, old by_cell, result, is_overridden) }
  }

  claim every cell: Cell {
    if succeeds and result.get(cell) != (old by_cell).get(cell) {
      not (is_overridden and (old by_cell).has(cell))
        and result.get(cell) is some(leaf)
        and leaf.cell() == cell
        and loaded.has(leaf)
    }
  }

  for done, leaf in loaded {
    invariant every cell: Cell {
      if by_cell.get(cell) != (old by_cell).get(cell) {
        not (is_overridden and (old by_cell).has(cell))
          and any i in 0..done { by_cell.get(cell) == loaded[i] and loaded[i].cell() == cell }
      }
    }

    if is_overridden and by_cell.get(leaf.cell()) is some(known) {
      if known.original != leaf.original { fail Refusal.originals_are_final }
    } else {
      by_cell[leaf.cell()] = leaf
    }
  }

  by_cell
}

spec fn is_merged(
  leaf: Leaf,
  before: Map<Cell, Leaf>,
  after: Map<Cell, Leaf>,
  is_overridden: Bool,
) -> Bool {
  if is_overridden and before.get(leaf.cell()) is some(known) {
    known.original == leaf.original
  } else {
    after.get(leaf.cell()) == leaf
  }
}

spec fn lists(leaves: [Leaf], leaf: Leaf) -> Bool {
  any other in leaves { other.cell() == leaf.cell() }
}

spec fn has_no_repeats(leaves: [Leaf]) -> Bool {
  every i in 0..leaves.size {
    every j in 0..i { leaves[i].cell() != leaves[j].cell() }
  }
}

// Returns the leaves as they are once `target` has the number `units`.
pub fn override(leaves: [Leaf], locks: [Cell], target: Cell, units: Units) -> List<Leaf> {
  require leaves.any(leaf => target.covers(leaf))
  claim if succeeds { units_at(result, target) == units }
  claim if succeeds {
    every lock in locks { units_at(result, lock) == units_at(leaves, lock) }
  }

  claim if succeeds { units_at(result, top) <= max_units }

  // Nothing changes but the numbers of leaves beneath the target.
  claim if succeeds {
    result.size == leaves.size and every i in 0..leaves.size {
      result[i] == Leaf { ..leaves[i], units: result[i].units }
        and (is_beneath(leaves[i], target) or result[i].units == leaves[i].units)
    }
  }

  // A refusal for locks names at least one, and only cells that are locked.
  claim if fails Refusal.locks_in_the_way(named) {
    named.size > 0 and every cell in named { locks.has(cell) }
  }

  beneath = leaves.filter(leaf => target.covers(leaf))
  fitted = fit_freely(beneath, Set.of(locks), units) else fit_or_refuse(beneath, locks, units)
  after = leaves.map(leaf => {
    Leaf { ..copy leaf, units: if target.covers(leaf) { fitted[leaf.cell()] } else { leaf.units } }
  })

  totals = Totals.of(after)
  if totals.at(top).units > max_units { fail Refusal.too_large }

  // The search isn't proved, so its answer is checked.
  if totals.at(target).units != units
      or not moved_locks(Totals.of(leaves), totals, locks).is_empty() {
    panic("an override missed its number or moved a lock")
  }

  after
}

// Returns the leaves with their `earlier` numbers back. A lock or a load that has come since then
// may leave no room for those.
pub fn undo(leaves: [Leaf], locks: [Cell], earlier: Map<Cell, Units>) -> List<Leaf> {
  claim if succeeds {
    result.size == leaves.size and every i in 0..leaves.size {
      result[i] == Leaf { ..leaves[i], units: result[i].units }
        and match earlier.get(leaves[i].cell()) {
          some(units) => result[i].units == units
          none => result[i].units == leaves[i].units
        }
    }
  }

  claim if succeeds {
    every lock in locks { units_at(result, lock) == units_at(leaves, lock) }
  }

  claim if succeeds { units_at(result, top) <= max_units }

  claim if fails Refusal.locks_in_the_way(named) {
    named.size > 0 and every cell in named { locks.has(cell) }
  }

  after = leaves.map(leaf => Leaf { ..copy leaf, units: earlier.get(leaf.cell()) else leaf.units })
  totals = Totals.of(after)
  moved = moved_locks(Totals.of(leaves), totals, locks)
  if not moved.is_empty() { fail Refusal.locks_in_the_way(moved) }
  if totals.at(top).units > max_units { fail Refusal.too_large }
  after
}

fn moved_locks(before: Totals, after: Totals, locks: [Cell]) -> List<Cell> {
  locks.filter(lock => after.at(lock).units != before.at(lock).units)
}

// From here on, `leaves` are just those beneath the target, so `top` stands for all of them. No
// other leaf moves, so a lock holds exactly when the part of it that's among these keeps its sum.

// Usually the leaves that are under no lock can take the whole change. This then gives what
// `fit_or_refuse` would, without its search, which a carry hasn't time to make for every step.
fn fit_freely(leaves: [Leaf], locks: Set<Cell>, units: Units) -> Map<Cell, Units>? {
  free = leaves.filter(leaf => locks_over(leaf, locks).is_empty())
  left = units - (leaves.sum(leaf => leaf.units) - free.sum(leaf => leaf.units))
  if locks.has(top) or free.is_empty() or left < 0 { return none }

  is_line = free.all(leaf => leaf.product == free[0].product)
    or free.all(leaf => leaf.store == free[0].store)
  rescaled = if is_line { rescale.rescale_line(free, left) } else { rescale.rescale(free, left) }
  var numbers = Map.of(leaves, leaf => (leaf.cell(), leaf.units))
  for leaf in rescaled { numbers[leaf.cell()] = leaf.units }
  numbers
}

// One lock can hide behind another, as a leaf's does behind its store's. So a refusal goes on
// setting aside the locks that it meets until the rest leave room, and releasing them all is then
// enough.
fn fit_or_refuse(leaves: [Leaf], locks: [Cell], units: Units) -> Map<Cell, Units> {
  current = Totals.of(leaves)
  var standing = Set.of(locks)
  if units != current.at(top).units { _ = standing.swap_remove(top) }
  loop {
    var slots = first_choice(leaves, current, standing, units)
    at_limits = balance.balance(edit slots)
    if at_limits.is_empty() {
      in_the_way = locks.filter(lock => not standing.has(lock))
      if in_the_way.is_empty() { return in_proportion(leaves, standing, slots) }
      fail Refusal.locks_in_the_way(in_the_way)
    }

    met = at_limits.filter(cell => standing.has(cell))
    if met.is_empty() { panic("only a lock can stop an override") }
    for cell in met { _ = standing.swap_remove(cell) }
  }
}

// The leaves that are under no lock take the whole change, and for now the first has all their
// units. If they can't, because there are none or they've reached zero, the slots don't add up yet.
// Balancing them then shifts units between the leaves of locked totals, which can make room where a
// product's lock crosses a store's.
fn first_choice(
  leaves: [Leaf],
  current: Totals,
  locks: Set<Cell>,
  units: Units,
) -> Map<Cell, Slot> {
  var chosen = leaves.filter(leaf => not locks_over(leaf, locks).is_empty())
  left = max(units - chosen.sum(leaf => leaf.units), 0)
  for i, leaf in leaves.filter(leaf => locks_over(leaf, locks).is_empty()) {
    chosen.push(Leaf { ..copy leaf, units: if i == 0 { left } else { 0 } })
  }

  var slots = Map<Cell, Slot>()
  for cell, total in Totals.of(chosen).by_cell {
    slots[cell] = if cell == top {
      Slot.fixed(units)
    } else if locks.has(cell) {
      Slot.fixed(current.at(cell).units)
    } else {
      Slot.nearest(total.units, 0, max_units)
    }
  }

  slots
}

// The slots fit, but in no proportion. So what their crossings gained is shared out afresh, where
// the grid allows that. Leaves that are under just the same locks can share out their units in any
// way without moving one, so each such group is then rescaled to the sum that it's left with.
fn in_proportion(leaves: [Leaf], locks: Set<Cell>, slots: Map<Cell, Slot>) -> Map<Cell, Units> {
  var crossings = List<Leaf>(), groups = Map<List<Cell>, List<Leaf>>()
  for leaf in leaves {
    over = locks_over(leaf, locks)
    if over is [Cell { store: none, .. }, Cell { product: none, .. }] {
      crossings.push(leaf)
    } else {
      groups.get_or_insert(over, []).push(leaf)
    }
  }

  shortfall = crossings.sum(leaf => slots[leaf.cell()].units - leaf.units)
  gains = sharing.gains(crossings, shortfall, lock => {
    if groups.get([lock]) is some(alike) { alike.sum(leaf => leaf.units) } else { 0 }
  })

  var numbers = Map<Cell, Units>()
  for leaf in crossings {
    cell = leaf.cell()
    numbers[cell] = if gains.get(cell) is some(gain) {
      leaf.units + gain
    } else {
      slots[cell].units
    }
  }

  for over, alike in groups {
    sum = if over is [lock] and gains.get(lock) is some(part) {
      alike.sum(leaf => leaf.units) - part
    } else {
      alike.sum(leaf => slots[leaf.cell()].units)
    }

    for leaf in rescale.rescale(alike, sum) { numbers[leaf.cell()] = leaf.units }
  }

  numbers
}

// This leaves out `top`, which is over every leaf.
fn locks_over(leaf: Leaf, locks: Set<Cell>) -> List<Cell> {
  [leaf.cell(), Cell { product: leaf.product }, Cell { store: leaf.store }].filter(
    cell => locks.has(cell)
  )
}
