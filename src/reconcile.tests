import random
import ./judge
import ./samples { numbers_of, sparse_table_of, sum_at, table_of }

fn product(p: Int) -> Cell { Cell { product: "p{p}" } }
fn store(s: Int) -> Cell { Cell { store: "s{s}" } }
fn leaf(p: Int, s: Int) -> Cell { Cell { product: "p{p}", store: "s{s}" } }

// Overrides a cell of this grid:
//
//          s0  s1
//     p0   10  30
//     p1   20  40
fn overridden(locks: [Cell], target: Cell, units: Units) -> List<Int> {
  numbers_of(override(table_of([[10, 30], [20, 40]]), locks, target, units))
}

// The locks that stop an override, which are none if it fits.
fn in_the_way(leaves: [Leaf], locks: [Cell], target: Cell, units: Units) -> List<Cell> {
  _ = override(leaves, locks, target, units) catch :locks_in_the_way(named) { return named }
  []
}

fn stopped_by(locks: [Cell], target: Cell, units: Units) -> List<Cell> {
  in_the_way(table_of([[10, 30], [20, 40]]), locks, target, units)
}

test "an override at any level rescales just the leaves beneath it" {
  expect overridden([], top, 200) == [20, 60, 40, 80]
  expect overridden([], product(0), 20) == [5, 15, 20, 40]
  expect overridden([], store(0), 33) == [11, 30, 22, 40]
  expect overridden([], leaf(1, 1), 7) == [10, 30, 20, 7]
}

test "leaves under a lock stay, and the others take the whole change" {
  expect overridden([leaf(1, 1)], top, 160) == [20, 60, 40, 40]
  expect overridden([product(0)], top, 70) == [10, 30, 10, 20]
  expect overridden([store(1)], product(0), 31) == [1, 30, 20, 40]
  expect overridden([product(0), store(0)], top, 60) == [10, 30, 20, 0]
}

test "where locks cross, units shift beneath them if nothing else makes room" {
  expect overridden([product(0), store(0)], top, 55) == [15, 25, 15, 0]
  expect overridden([product(0), store(0), leaf(1, 1)], top, 104) == [6, 34, 24, 40]
  expect stopped_by([product(0), store(0)], top, 39) == [product(0)]
}

test "the leaves that give up units beneath crossing locks do so in proportion" {
  leaves = table_of([[30, 20, 40], [30, 30, 30], [30, 30, 30]])
  expect numbers_of(override(leaves, [product(0), store(0)], top, 120))
    == [60, 10, 20, 15, 0, 0, 15, 0, 0]
}

test "a refusal names the locks in the way, and no others" {
  expect stopped_by([leaf(0, 1), leaf(1, 1)], top, 69) == [leaf(0, 1), leaf(1, 1)]
  expect stopped_by([store(0), store(1), product(1)], product(0), 41) == [store(0), store(1)]
  expect stopped_by([top, product(0), store(1), leaf(0, 0)], leaf(0, 0), 9)
    == [top, product(0), leaf(0, 0)]
  expect stopped_by([product(0), store(0), leaf(0, 0)], product(0), 39) == [product(0)]
  expect in_the_way(table_of([[0, 5, 5]]), [leaf(0, 0), leaf(0, 1)], top, 4) == [leaf(0, 1)]
}

test "a cut doesn't name a lock that only keeps units from going where they'd be no help" {
  expect in_the_way(table_of([[0, 0], [0, 1]]), [product(1), leaf(1, 0)], top, 0) == [product(1)]
  expect in_the_way(table_of([[0, 9], [5, 7]]), [product(1), store(0), leaf(1, 0)], top, 11)
    == [product(1)]
}

test "an override that moves nothing gets past any lock" {
  expect overridden([top, product(0)], product(0), 40) == [10, 30, 20, 40]
  expect overridden([top], top, 100) == [10, 30, 20, 40]
}

test "no total may pass the largest number" {
  expect overridden([], leaf(0, 0), max_units - 90)[0] == max_units - 90
  expect overridden([], leaf(0, 0), max_units - 89) fails :too_large
}

// ## Proportion around locks

fn expect_in_proportion(leaves: [Leaf], locks: [Cell], target: Cell, units: Units) {
  after = override(leaves, locks, target, units) catch :locks_in_the_way(_) {
    expect judge.left_for_free_leaves(leaves, locks, target, units) is none
    return
  }

  judge.expect_rescaled(leaves, locks, target, units, after)
}

type Digit = Int where 0 <= it <= 9

// A drawn grid seldom has many zeros together, or a large number, so each is also tried with those.
table Shape | originals: Int | units: Int {
  as_drawn  | 1              | 1
  large     | 1              | 1_000_000_007
  zeroed    | 1              | 0
  all_zero  | 0              | 0
}

fn Shape.leaves_of(self, rows: [[(Digit, Digit)?; 4]; 4]) -> List<Leaf> {
  var leaves = List<Leaf>()
  for p, row in rows {
    for s, drawn in row {
      (original, units) = drawn else continue
      leaves.push(Leaf {
        product: "p{p}",
        store: "s{s}",
        original: original * @originals,
        units: units * @units,
      })
    }
  }

  leaves
}

type FewPicks = List<u8> where it.size <= 5

test "the free leaves take the whole change in proportion, and the others stay" (
  rows: [[(Digit, Digit)?; 4]; 4],
  locked: FewPicks,
  aim: u8,
  amount: u8,
) {
  for shape in Shape.all {
    leaves = shape.leaves_of(rows)
    if leaves.is_empty() { return }
    cells = samples.cells_of(leaves)
    locks = Set.of(locked.map(pick => copy cells[pick % cells.size])).keys()
    for target in [top, cells[aim % cells.size]] {
      now = sum_at(leaves, target)
      for units in [Int(amount), now + amount, now * 2 / 3] {
        expect_in_proportion(leaves, locks, target, units)
      }
    }
  }
}

test "the free leaves take the change beneath every total of a grid, around every pair of locks" {
  leaves = table_of([[7, 1, 12], [3, 0, 5], [9, 4, 2]])
  cells = samples.cells_of(leaves)
  for i, first in cells {
    for second in cells[..i] {
      for target in cells.filter(cell => cell.product is none or cell.store is none) {
        now = sum_at(leaves, target)
        for units in [now / 2, now + 10] {
          expect_in_proportion(leaves, [first, second], target, units)
        }
      }
    }
  }
}

test "the shortcut for free leaves gives just the numbers that the search would" (
  rows: [[(Digit, Digit)?; 4]; 4],
  locked: FewPicks,
  amount: u8,
) {
  for shape in Shape.all {
    leaves = shape.leaves_of(rows)
    if leaves.is_empty() { return }
    cells = samples.cells_of(leaves)
    locks = Set.of(locked.map(pick => copy cells[pick % cells.size]))
    for target in cells {
      beneath = leaves.filter(each => target.covers(each))
      now = sum_at(leaves, target)
      for units in [Int(amount), now, now + amount, now * 2 / 3] {
        numbers = fit_freely(beneath, locks, units) else continue
        expect numbers == fit_or_refuse(beneath, locks.keys(), units)
      }
    }
  }
}

// Few of those overrides have to shift units, so these lock totals that cross, and try numbers all
// the way from nothing to twice the grid's. A 1 in `locked` locks that leaf too.
test "where locks cross, leaves under the same ones keep their proportions" (
  rows: [[Digit; 4]; 4],
  locked: [[Digit; 4]; 4],
  products: [Bool; 4],
  stores: [Bool; 4],
) {
  var locks = List<Cell>()
  for p, row in locked {
    if products[p] { locks.push(product(p)) }
    if stores[p] { locks.push(store(p)) }
    for s, drawn in row {
      if drawn == 1 { locks.push(leaf(p, s)) }
    }
  }

  // At the larger scale, twice a grid of nines is nearly the largest number.
  for scale in [1, max_units / 288] {
    leaves = table_of(rows.map(row => row[..].map(digit => Units(digit * scale))))
    now = sum_at(leaves, top)
    for eighths in 0..=16 { expect_in_proportion(leaves, locks, top, now * eighths / 8) }
    expect_in_proportion(leaves, locks, top, max_units)
  }
}

// ## Sharing a shortfall

// Locks on the totals of the first few products and stores.
fn first_locked(products: Size, stores: Size) -> List<Cell> {
  List.filled_by(products, p => product(p)) + List.filled_by(stores, s => store(s))
}

// Each product's numbers, without its gaps, once the family has `units`.
fn rows_after(leaves: [Leaf], locks: [Cell], units: Units) -> List<List<Int>> {
  after = override(leaves, locks, top, units)
  after.group_by(each => copy each.product).map((_, row) => numbers_of(row))
}

test "the locked products and stores share a cut" {
  rows = rows_after(table_of(List.filled(20, List.filled(30, 100))), first_locked(15, 20), 52_000)
  for row in rows[..15] { expect row == List.filled(20, 110) + List.filled(10, 80) }
  for row in rows[15..] { expect row == List.filled(20, 70) + List.filled(10, 0) }

  expect rows_after(table_of(List.filled(3, [30, 30, 30])), first_locked(2, 1), 190)
    == [[40, 25, 25], [40, 25, 25], [10, 0, 0]]
}

test "a cut is shared around gaps, without heaping it on any crossing" {
  var leaves = table_of(List.filled(20, List.filled(30, 100)))
  for p in 0..15 { leaves.retain(each => each.cell() != leaf(p, p)) }
  rows = rows_after(leaves, first_locked(15, 20), 50_500)
  for row in rows[..15] {
    expect row[..19].all(units => 100 <= units <= 125)
    expect row[19..] == List.filled(10, 80)
  }

  for row in rows[15..] { expect row == List.filled(20, 70) + List.filled(10, 0) }
}

test "each locked total gives in proportion to what it has outside the crossings" {
  leaves = table_of([[100, 100, 120], [100, 100, 40], [60, 180, 50]])
  locks = first_locked(2, 2)
  expect rows_after(leaves, locks, 720) == [[115, 145, 60], [105, 115, 20], [40, 120, 0]]
  expect rows_after(leaves, locks, 640) == [[130, 190, 0], [110, 130, 0], [20, 60, 0]]
  expect in_the_way(leaves, locks, top, 639) == [store(0), store(1)]
}

test "a locked product that has no crossing gives nothing" {
  expect rows_after(table_of(List.filled(4, [30, 30, 30])), first_locked(3, 1) + [leaf(0, 0)], 280)
    == [[30, 30, 30], [40, 25, 25], [40, 25, 25], [10, 0, 0]]
}

test "a rise that has no free leaf to go to is shared too" {
  leaves = sparse_table_of([[30, 30, 30], [30, 30, 30], [30, none, none]])
  expect rows_after(leaves, first_locked(2, 1), 230) == [[20, 35, 35], [20, 35, 35], [50]]
}

test "a cut that fits is accepted even if no numbers allow the shares" {
  leaves = sparse_table_of([[10, none, 100], [none, 10, 10], [10, 100, 0]])
  expect rows_after(leaves, first_locked(2, 2), 220) == [[20, 90], [20, 0], [0, 90, 0]]
}

test "the parts are rounded the other way if the gaps only allow that" {
  leaves = sparse_table_of([[10, none, 50], [none, 10, 49], [49, 50, 0]])
  expect rows_after(leaves, first_locked(2, 2), 197) is [[21, 39], [20, 39], [38, 40, 0]]
    | [[20, 40], [21, 38], [39, 39, 0]]
}

test "a crossing loses in a cut if the parts need it to" {
  leaves = sparse_table_of([[none, 50, 90], [50, 50, 10], [90, 10, 0]])
  expect rows_after(leaves, first_locked(2, 2), 300) == [[95, 45], [95, 10, 5], [45, 5, 0]]
}

test "the other crossings make up for one that a rise would take below zero" {
  leaves = sparse_table_of([[4, 50, 10], [50, 50, 10], [10, 10, none]])
  expect rows_after(leaves, first_locked(2, 2), 234) == [[0, 34, 30], [34, 46, 30], [30, 30]]
}

test "a rise is accepted even if the locked products have only zeros to go by" {
  leaves = sparse_table_of([[30, 0], [30, 0], [30, none]])
  expect rows_after(leaves, first_locked(2, 1), 150) == [[0, 30], [0, 30], [90]]
}

// Each product crosses only its own store and the next, so rescaling runs out of rounds.
test "the parts hold along a chain of crossings" {
  leaves = sparse_table_of(List.filled_by(41, p => List.filled_by(41, s => {
    if s == p or s == p + 1 or max(p, s) == 40 { some(1_000_000) } else { none }
  })))

  rows = rows_after(leaves, first_locked(40, 40), 139_000_000)
  for row in rows[..39] { expect row == [1_500_000, 1_000_000, 500_000] }
  expect rows[39..] == [[1_500_000, 500_000], List.filled(40, 500_000) + [0]]
}

// Draws a grid whose locks cross, and calls `try_one` with numbers for the family that fit only if
// units shift. Half of the grids have gaps and locked leaves, and half have no free leaf.
fn with_drawn_shifts(seed: u64, scale: Int, try_one: fn([Leaf], [Cell], Units)) {
  var rng = random.new(seed)
  (products, stores) = (1 + rng.below(4), 1 + rng.below(4))
  (has_gaps, has_free) = (rng.below(2) == 0, rng.below(2) == 0)
  var leaves = List<Leaf>(), locks = first_locked(products, stores)
  for p in 0..products + 2 {
    for s in 0..stores + 2 {
      if p >= products and s >= stores and not has_free { continue }
      if has_gaps and rng.below(5) == 0 { continue }
      if has_gaps and rng.below(8) == 0 { locks.push(leaf(p, s)) }
      units = if rng.below(4) == 0 { rng.below(2) } else { rng.below(10 * scale) }
      leaves.push(Leaf { product: "p{p}", store: "s{s}", original: units, units })
    }
  }

  if leaves.is_empty() { return }
  for sixteenths in 6..=24 {
    units = sum_at(leaves, top) * sixteenths / 16
    if judge.left_for_free_leaves(leaves, locks, top, units) is none
        and in_the_way(leaves, locks, top, units).is_empty() {
      try_one(leaves, locks, units)
    }
  }
}

test "each locked product and store takes its share, wherever the grid allows it" (seed: u64) {
  // At the largest scale, a rise by half in a full grid is nearly the largest number.
  for scale in [1, 100, max_units / 540] {
    with_drawn_shifts(seed, scale, (leaves, locks, units) => {
      expect_in_proportion(leaves, locks, top, units)
    })
  }
}

// Up to eight parts may each be rounded the other way, and so may the leaf itself.
test "where a grid allows the shares, the order of the codes only decides the rounding" (
  seed: u64,
) {
  with_drawn_shifts(seed, 1000, (leaves, locks, units) => {
    if not judge.allows_shares(leaves, locks, units) { return }
    backwards = override(leaves.reversed(), locks.reversed(), top, units).reversed()
    for i, each in override(leaves, locks, top, units) {
      expect (each.units - backwards[i].units).abs() <= 9
    }
  })
}

// ## A slow model

type Small = Int where 0 <= it <= 2
type Amount = Int where 0 <= it <= 7
type Pick = Int where 0 <= it < 12

fn expect_as_the_model(leaves: [Leaf], locks: [Cell], target: Cell, units: Units) {
  named = in_the_way(leaves, locks, target, units)
  judge.expect_named(leaves, locks, target, units, named)
  expect named.all(lock => locks.has(lock))
  expect named.all(lock => leaves.any(each => lock.covers(each) and target.covers(each)))

  // Releasing the named locks is enough.
  rest = locks.filter(lock => not named.has(lock))
  after = override(leaves, rest, target, units)
  expect sum_at(after, target) == units
  expect rest.all(lock => sum_at(after, lock) == sum_at(leaves, lock))
}

test "an override is refused only if no numbers fit, and names only locks in the way" (
  rows: [[Small?; 3]; 2],
  locked: List<Pick>,
  aim: Pick?,
  units: Amount,
) {
  leaves = sparse_table_of(rows.map(row => row.map(each => each.map(n => Int(n)))))
  if leaves.is_empty() { return }
  cells = samples.cells_of(leaves)
  locks = Set.of(locked.map(pick => copy cells[pick % cells.size])).keys()
  expect_as_the_model(leaves, locks, cells[(aim else 0) % cells.size], units)
}

test "refusals are right for every set of locks on a small grid" {
  leaves = table_of([[1, 2], [1, 0]])
  cells = samples.cells_of(leaves)
  for chosen in 0..1 << cells.size {
    locks = cells.filter(cell => (chosen >> (cells.find(cell) else panic("it's listed"))) % 2 == 1)
    for units in 2..=5 { expect_as_the_model(leaves, locks, top, units) }
  }
}

// The model tries every way to share out a total, so this grid's is kept small. Each cell has its
// own chance of a lock, so that many of them cross.
test "refusals are right for a grid of four products" (seed: u64, units: Amount) {
  var rng = random.new(seed), leaves = table_of(List.filled(4, [0, 0, 0]))
  for _ in 0..rng.below(5) { _ = leaves.remove(rng.below(leaves.size)) }
  for _ in 0..3 + rng.below(4) { leaves[rng.below(leaves.size)].units += 1 }

  cells = samples.cells_of(leaves)
  var locks = List<Cell>()
  for cell in cells {
    if rng.below(if cell == top { 8 } else { 2 }) == 0 { locks.push(cell) }
  }

  for target in [top, cells[rng.below(cells.size)]] {
    expect_as_the_model(leaves, locks, target, units)
    expect_in_proportion(leaves, locks, target, units)
  }
}

// ## Undoing

test "an undo gives back the earlier numbers, and leaves the others" {
  earlier = Map<Cell, Units>.of_pairs([(leaf(0, 0), 7), (leaf(1, 1), 0)])
  expect numbers_of(undo(table_of([[10, 30], [20, 40]]), [], earlier)) == [7, 30, 20, 0]
}

test "an undo names just the locks that it would move, and may shift units beneath the others" {
  leaves = table_of([[10, 30], [20, 40]])
  earlier = Map<Cell, Units>.of_pairs([(leaf(0, 0), 15), (leaf(0, 1), 25)])
  unmoved = [top, product(0), product(1), leaf(1, 0)]
  expect numbers_of(undo(leaves, unmoved, earlier)) == [15, 25, 20, 40]
  expect undo(leaves, samples.cells_of(leaves), earlier) fails Refusal.locks_in_the_way([
    store(0),
    leaf(0, 0),
    store(1),
    leaf(0, 1),
  ])
}

test "an undo may bring the total to the largest number, but not past it" {
  leaves = table_of([[0, max_units - 5]])
  expect numbers_of(undo(leaves, [], Map.of_pairs([(leaf(0, 0), 5)]))) == [5, max_units - 5]
  expect undo(leaves, [], Map.of_pairs([(leaf(0, 0), 6)])) fails :too_large
}
