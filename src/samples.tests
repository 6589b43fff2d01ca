// Small grids for tests, and slow ways to read them. Products are p0, p1 and so on, and stores are
// s0, s1 and so on.
import ./grid { Cell, Leaf, Units }

pub fn table_of(rows: [List<Units>]) -> List<Leaf> {
  sparse_table_of(rows.map(row => row.map(units => some(Int(units)))))
}

// A none is a product that the store doesn't sell.
pub fn sparse_table_of(rows: [List<Int?>]) -> List<Leaf> {
  var leaves = List<Leaf>()
  for p, row in rows {
    for s, each in row {
      units = each else continue
      leaves.push(Leaf { product: "p{p}", store: "s{s}", original: units, units })
    }
  }

  leaves
}

pub fn numbers_of(leaves: [Leaf]) -> List<Int> { leaves.map(leaf => Int(leaf.units)) }

pub fn cells_above(leaf: Leaf) -> List<Cell> {
  [
    Cell {},
    Cell { product: leaf.product },
    Cell { store: leaf.store },
    Cell { product: leaf.product, store: leaf.store },
  ]
}

pub fn cells_of(leaves: [Leaf]) -> List<Cell> { Set.of(leaves.flat_map(cells_above)).keys() }

pub fn sum_at(leaves: [Leaf], cell: Cell) -> Int {
  leaves.filter(leaf => cells_above(leaf).has(cell)).sum(leaf => leaf.units)
}

// Every cell of `after`, at any level, is less than one unit from its exact share of `total`.
pub fn expect_shares(weights: [Leaf], after: [Leaf], total: Int) {
  whole = i128(sum_at(weights, Cell {}))
  for cell in cells_of(weights) {
    error = i128(sum_at(after, cell)) * whole - i128(sum_at(weights, cell)) * i128(total)
    expect -whole < error < whole
  }
}
