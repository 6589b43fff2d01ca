import ./samples { numbers_of, sum_at, table_of }

fn product(p: Int) -> Cell { Cell { product: "p{p}" } }
fn store(s: Int) -> Cell { Cell { store: "s{s}" } }
fn leaf(p: Int, s: Int) -> Cell { Cell { product: "p{p}", store: "s{s}" } }

// Overrides a cell of this grid:
//
//          s0  s1
//     p0   10  30
//     p1   20  40
fn overridden(locks: [Cell], target: Cell, units: Units) -> List<Int> {
  numbers_of(override(table_of([[10, 30], [20, 40]]), locks, target, units))
}

// The locks that stop an override, which are none if it fits.
fn in_the_way(leaves: [Leaf], locks: [Cell], target: Cell, units: Units) -> List<Cell> {
  _ = override(leaves, locks, target, units) catch :locks_in_the_way(named) { return named }
  []
}

fn stopped_by(locks: [Cell], target: Cell, units: Units) -> List<Cell> {
  in_the_way(table_of([[10, 30], [20, 40]]), locks, target, units)
}

test "an override at any level rescales just the leaves beneath it" {
  expect overridden([], top, 200) == [20, 60, 40, 80]
  expect overridden([], product(0), 20) == [5, 15, 20, 40]
  expect overridden([], store(0), 33) == [11, 30, 22, 40]
  expect overridden([], leaf(1, 1), 7) == [10, 30, 20, 7]
}

test "leaves under a lock stay, and the others take the whole change" {
  expect overridden([leaf(1, 1)], top, 160) == [20, 60, 40, 40]
  expect overridden([product(0)], top, 70) == [10, 30, 10, 20]
  expect overridden([store(1)], product(0), 31) == [1, 30, 20, 40]
  expect overridden([product(0), store(0)], top, 60) == [10, 30, 20, 0]
}

test "where locks cross, units shift beneath them if nothing else makes room" {
  expect overridden([product(0), store(0)], top, 55) == [15, 25, 15, 0]
  expect overridden([product(0), store(0), leaf(1, 1)], top, 104) == [6, 34, 24, 40]
  expect stopped_by([product(0), store(0)], top, 39) == [product(0)]
}

test "a refusal names the locks in the way, and no others" {
  expect stopped_by([leaf(0, 1), leaf(1, 1)], top, 69) == [leaf(0, 1), leaf(1, 1)]
  expect stopped_by([store(0), store(1), product(1)], product(0), 41) == [store(0), store(1)]
  expect stopped_by([top, product(0), store(1), leaf(0, 0)], leaf(0, 0), 9)
    == [top, product(0), leaf(0, 0)]
  expect stopped_by([product(0), store(0), leaf(0, 0)], product(0), 39) == [product(0)]
  expect in_the_way(table_of([[0, 5, 5]]), [leaf(0, 0), leaf(0, 1)], top, 4) == [leaf(0, 1)]
}

test "an override that moves nothing gets past any lock" {
  expect overridden([top, product(0)], product(0), 40) == [10, 30, 20, 40]
  expect overridden([top], top, 100) == [10, 30, 20, 40]
}

test "no total may pass the largest number" {
  expect overridden([], leaf(0, 0), max_units - 90)[0] == max_units - 90
  expect overridden([], leaf(0, 0), max_units - 89) fails :too_large
}

// ## Proportion around locks

// What NOTES.md says that each leaf's share goes by, as its `units`.
fn weighed(free: [Leaf]) -> List<Leaf> {
  if free.any(each => each.units > 0) { return copy free }
  has_originals = free.any(each => each.original > 0)
  free.map(each => Leaf { ..copy each, units: if has_originals { each.original } else { 1 } })
}

fn is_free(each: Leaf, locks: [Cell], target: Cell) -> Bool {
  above = samples.cells_above(each)
  above.has(target) and not above.any(cell => locks.has(cell))
}

fn expect_in_proportion(leaves: [Leaf], locks: [Cell], target: Cell, units: Units) {
  free = leaves.filter(each => is_free(each, locks, target))
  held = leaves.filter(each => not is_free(each, locks, target))
  left = units - sum_at(held, target)
  if left < 0 or (left > 0 and free.is_empty()) {
    // Only a shift beneath locked totals can make room, once the free leaves have nothing to give.
    after = override(leaves, locks, target, units) catch :locks_in_the_way(_) { return }
    expect after.all(each => each.units == 0 or not is_free(each, locks, target))
    return
  }

  after = override(leaves, locks, target, units)
  expect after.filter(each => not is_free(each, locks, target)) == held
  samples.expect_shares(weighed(free), after.filter(each => is_free(each, locks, target)), left)
}

type Digit = Int where 0 <= it <= 9

// A drawn grid seldom has many zeros together, or a large number, so each is also tried with those.
table Shape | originals: Int | units: Int {
  as_drawn  | 1              | 1
  large     | 1              | 1_000_000_007
  zeroed    | 1              | 0
  all_zero  | 0              | 0
}

type FewPicks = List<u8> where it.size <= 5

test "the free leaves take the whole change in proportion, and the others stay" (
  rows: [[(Digit, Digit)?; 4]; 4],
  locked: FewPicks,
  aim: u8,
  amount: u8,
) {
  for shape in Shape.all {
    var leaves = List<Leaf>()
    for p, row in rows {
      for s, drawn in row {
        (original, units) = drawn else continue
        leaves.push(Leaf {
          product: "p{p}",
          store: "s{s}",
          original: original * shape.originals,
          units: units * shape.units,
        })
      }
    }

    if leaves.is_empty() { return }
    cells = samples.cells_of(leaves)
    locks = Set.of(locked.map(pick => copy cells[pick % cells.size])).keys()
    for target in [top, cells[aim % cells.size]] {
      now = sum_at(leaves, target)
      for units in [Int(amount), now + amount, now * 2 / 3] {
        expect_in_proportion(leaves, locks, target, units)
      }
    }
  }
}

test "so they do beneath every total of a grid, around every pair of locks" {
  leaves = table_of([[7, 1, 12], [3, 0, 5], [9, 4, 2]])
  cells = samples.cells_of(leaves)
  for i, first in cells {
    for second in cells[..i] {
      for target in cells.filter(cell => cell.product is none or cell.store is none) {
        now = sum_at(leaves, target)
        for units in [now / 2, now + 10] {
          expect_in_proportion(leaves, [first, second], target, units)
        }
      }
    }
  }
}

// ## A slow model

// Whether any numbers at all, for the leaves from `from` on, give the target `units` and keep the
// locks.
fn can_fit(
  before: [Leaf],
  edit trial: List<Leaf>,
  from: Int,
  locks: [Cell],
  target: Cell,
  units: Int,
) -> Bool {
  if from == before.size {
    return sum_at(trial, target) == units
      and locks.all(lock => sum_at(trial, lock) == sum_at(before, lock))
  }

  if not samples.cells_above(before[from]).has(target) {
    return can_fit(before, edit trial, from + 1, locks, target, units)
  }

  for number in 0..=units - sum_at(trial[..from], target) {
    trial[from].units = number
    if can_fit(before, edit trial, from + 1, locks, target, units) { return true }
  }

  false
}

fn fits(leaves: [Leaf], locks: [Cell], target: Cell, units: Int) -> Bool {
  var trial = copy leaves
  can_fit(leaves, edit trial, 0, locks, target, units)
}

type Small = Int where 0 <= it <= 2
type Amount = Int where 0 <= it <= 7
type Pick = Int where 0 <= it < 12

fn expect_as_the_model(leaves: [Leaf], locks: [Cell], target: Cell, units: Units) {
  named = in_the_way(leaves, locks, target, units)
  expect named.is_empty() == fits(leaves, locks, target, units)
  expect named.all(lock => locks.has(lock))
  expect named.all(lock => leaves.any(each => lock.covers(each) and target.covers(each)))

  // Releasing the named locks is enough.
  rest = locks.filter(lock => not named.has(lock))
  after = override(leaves, rest, target, units)
  expect sum_at(after, target) == units
  expect rest.all(lock => sum_at(after, lock) == sum_at(leaves, lock))
}

test "an override is refused only if no numbers fit" (
  rows: [[Small?; 3]; 2],
  locked: List<Pick>,
  aim: Pick?,
  units: Amount,
) {
  leaves = samples.sparse_table_of(rows.map(row => row.map(each => each.map(n => Int(n)))))
  if leaves.is_empty() { return }
  cells = samples.cells_of(leaves)
  locks = Set.of(locked.map(pick => copy cells[pick % cells.size])).keys()
  expect_as_the_model(leaves, locks, cells[(aim else 0) % cells.size], units)
}

test "that holds for every set of locks on a small grid" {
  leaves = table_of([[1, 2], [1, 0]])
  cells = samples.cells_of(leaves)
  for chosen in 0..1 << cells.size {
    locks = cells.filter(cell => (chosen >> (cells.find(cell) else panic("it's listed"))) % 2 == 1)
    for units in 2..=5 { expect_as_the_model(leaves, locks, top, units) }
  }
}
