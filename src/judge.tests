// Judges what came of an override by the rules in NOTES.md, slowly, and with none of its code.
import ./grid { Cell, Leaf, top }
import ./samples { sum_at }

// ## One that was accepted

pub fn expect_rescaled(leaves: [Leaf], locks: [Cell], target: Cell, units: Int, after: [Leaf]) {
  expect sum_at(after, target) == units
  expect locks.all(lock => sum_at(after, lock) == sum_at(leaves, lock))
  expect leaves.all(each => samples.cells_above(each).has(target) or after.has(each))

  // No lock is a reason to treat two leaves differently if they're under just the same ones.
  beneath = leaves.filter(each => samples.cells_above(each).has(target))
  for _, alike in beneath.group_by(each => locks_above(each, locks)) {
    rescaled = after.filter(each => alike.any(known => known.cell() == each.cell()))
    samples.expect_shares(weighed(alike), rescaled, sum_at(rescaled, target))
  }

  // Units only shift beneath locked totals once the free leaves have nothing to give.
  if left_for_free_leaves(leaves, locks, target, units) is none {
    expect after.all(each => not is_free(each, locks, target) or each.units == 0)
    expect_shared(shift_for(beneath, locks, units), after)
  } else {
    expect leaves.all(each => is_free(each, locks, target) or after.has(each))
  }
}

// What the free leaves have to add up to if no other moves. It's none if they can't.
pub fn left_for_free_leaves(leaves: [Leaf], locks: [Cell], target: Cell, units: Int) -> Int? {
  held = leaves.filter(each => not is_free(each, locks, target))
  left = units - sum_at(held, target)
  if left == 0 or (left > 0 and held.size < leaves.size) { left } else { none }
}

// What NOTES.md says that each leaf's share goes by, as its `units`.
fn weighed(alike: [Leaf]) -> List<Leaf> {
  if alike.any(each => each.units > 0) { return copy alike }
  has_originals = alike.any(each => each.original > 0)
  alike.map(each => Leaf { ..copy each, units: if has_originals { each.original } else { 1 } })
}

fn locks_above(each: Leaf, locks: [Cell]) -> List<Cell> {
  samples.cells_above(each).filter(cell => locks.has(cell))
}

fn is_free(each: Leaf, locks: [Cell], target: Cell) -> Bool {
  samples.cells_above(each).has(target) and locks_above(each, locks).is_empty()
}

// ## One that shifted units beneath locked totals

// A locked product or store that has a crossing. `weight` is what its other unlocked leaves have.
type Giver { cell: Cell, weight: Int }

// The shortfall is negative for a rise.
type Shift { shortfall: Int, crossings: List<Leaf>, products: List<Giver>, stores: List<Giver> }

fn shift_for(leaves: [Leaf], locks: [Cell], units: Int) -> Shift {
  crossings = leaves.filter(each => {
    locks_above(each, locks) == [Cell { product: each.product }, Cell { store: each.store }]
  })

  givers = locks
    .filter(lock => crossings.any(each => samples.cells_above(each).has(lock)))
    .map(lock => Giver {
      cell: lock,
      weight: sum_at(leaves.filter(each => locks_above(each, locks) == [lock]), lock),
    })

  Shift {
    shortfall: sum_at(leaves.filter(each => not is_free(each, locks, top)), top) - units,
    crossings,
    products: givers.filter(giver => giver.cell.store is none),
    stores: givers.filter(giver => giver.cell.product is none),
  }
}

fn expect_shared(shift: Shift, after: [Leaf]) {
  if not shift.allows_shares() { return }
  crossed = after.filter(each => shift.crossings.any(known => known.cell() == each.cell()))
  gains = Map.of(samples.cells_of(crossed), cell => {
    (copy cell, sum_at(crossed, cell) - sum_at(shift.crossings, cell))
  })

  // A locked total hasn't moved, so what its crossings gained is what its other leaves gave.
  expect roundings(shift.shortfall, shift.products)
    .has(shift.products.map(each => gains[each.cell]))
  expect roundings(shift.shortfall, shift.stores).has(shift.stores.map(each => gains[each.cell]))

  if shift.crossings.size < shift.products.size * shift.stores.size { return }
  allowed = Map.of(shift.crossings, each => {
    (across, down) = (gains[Cell { product: each.product }], gains[Cell { store: each.store }])
    (each.cell(), rounded_either_way(across, down, shift.shortfall))
  })

  if shift.crossings.any(each => allowed[each.cell()].any(gain => each.units + gain < 0)) { return }
  for cell, choices in allowed { expect choices.has(gains[cell]) }
}

fn rounded_either_way(amount: Int, times: Int, over: Int) -> List<Int> {
  Set.of([Round.floor, :ceiling].filter_map(way => amount.mul_div(times, over, way))).keys()
}

// Every way to round the givers' parts so that they add up. There's none if they have only zeros.
fn roundings(shortfall: Int, givers: [Giver]) -> List<List<Int>> {
  whole = givers.sum(giver => giver.weight)
  if whole == 0 { return [] }
  var ways: List<List<Int>> = [[]]
  for giver in givers {
    choices = rounded_either_way(shortfall, giver.weight, whole)
    ways = ways.flat_map(way => choices.map(part => way + [part]))
  }

  ways.filter(way => way.sum() == shortfall)
}

// Whether some numbers let every locked product and store take its share, if the family has
// `units`.
pub fn allows_shares(leaves: [Leaf], locks: [Cell], units: Int) -> Bool {
  shift_for(leaves, locks, units).allows_shares()
}

fn Shift.allows_shares(self) -> Bool {
  roundings(@shortfall, @products).any(product_parts => {
    roundings(@shortfall, @stores).any(store_parts => @allows(product_parts, store_parts))
  })
}

// By Hall's theorem, the crossings can take these parts unless some products would need more in
// them than all the stores that they cross would have.
fn Shift.allows(self, product_parts: [Int], store_parts: [Int]) -> Bool {
  var sums = Map<Cell, Int>()
  for i, each in @products {
    sums[each.cell] = sum_at(@crossings, each.cell) + product_parts[i]
  }

  for i, each in @stores {
    sums[each.cell] = sum_at(@crossings, each.cell) + store_parts[i]
  }

  var subsets: List<List<Cell>> = [[]]
  for each in @products { subsets += subsets.map(others => others + [each.cell]) }

  sums.all((_, sum) => sum >= 0) and subsets.all(products => {
    theirs = @crossings.filter(each => products.has(Cell { product: each.product }))
    stores = Set.of(theirs.map(each => Cell { store: each.store })).keys()
    products.sum(cell => sums[cell]) <= stores.sum(cell => sums[cell])
  })
}

// ## Whether it should have been accepted

// `named` are the locks that its refusal named, and are none if it was accepted.
pub fn expect_named(leaves: [Leaf], locks: [Cell], target: Cell, units: Int, named: [Cell]) {
  ways = ways_to_make_room(leaves, locks, target, units)
  expect named.is_empty() == ways.any(way => way.is_empty())
  if named.is_empty() { return }
  expect ways.any(way => way.all(lock => named.has(lock)))
  expect could_be_named(leaves, locks, target, units).has_all(Set.of(named))
}

// Every way to share `units` among `count` leaves.
fn splits_of(units: Int, count: Int) -> List<List<Int>> {
  if count == 1 { return [[units]] }
  var splits = List<List<Int>>()
  for last in 0..=units {
    for others in splits_of(units - last, count - 1) { splits.push(others + [last]) }
  }

  splits
}

// Tries all the numbers that give the target `units`, and returns the sets of locks that they move,
// but not one that has another inside it. So releasing any one set makes room, and takes all of it.
fn ways_to_make_room(leaves: [Leaf], locks: [Cell], target: Cell, units: Int) -> List<List<Cell>> {
  beneath = leaves.filter(each => samples.cells_above(each).has(target))
  is_under = locks.map(lock => beneath.map(each => samples.cells_above(each).has(lock)))
  var ways = Set<List<Size>>()
  for split in splits_of(units, beneath.size) {
    var moved = List<Size>()
    for lock in 0..locks.size {
      var change = 0
      for i, each in beneath {
        if is_under[lock][i] { change += split[i] - each.units }
      }

      if change != 0 { moved.push(lock) }
    }

    ways.add(moved)
  }

  ways
    .filter(way => not ways.any(other => other != way and other.all(lock => way.has(lock))))
    .map(way => way.map(lock => copy locks[lock]))
}

// A lock is in the way if releasing it is part of making room, for `units` or for a number on the
// way there.
fn could_be_named(leaves: [Leaf], locks: [Cell], target: Cell, units: Int) -> Set<Cell> {
  now = sum_at(leaves, target)
  var found = Set<Cell>()
  for number in min(now, units)..=max(now, units) {
    for way in ways_to_make_room(leaves, locks, target, number) { found.extend(way) }
  }

  found
}
