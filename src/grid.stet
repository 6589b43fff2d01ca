// A grid is one family's forecast for one region and period: a table with a row for each product
// and a column for each store. Only its leaves, the cells of one product in one store, have numbers
// of their own. Every other cell is the sum of the leaves beneath it, so totals can't disagree.
import sql

// A request works on a whole grid at once, in memory.
pub const max_leaves = 100_000

// No cell may have more, whether it's a leaf or a total. Any JSON reader can hold this exactly.
pub const max_units = 1_000_000_000_000

pub type Units = Int where 0 <= it <= max_units

// `original` is what was forecast before any override.
pub data Leaf is sql.Row { product: Text, store: Text, original: Units, units: Units }

// With no product it's the whole family's cell, and with no store it's the whole region's.
pub data Cell is sql.Row { product: Text? = none, store: Text? = none }

// The family's cell for the region, which is above all the others.
pub const top = Cell {}

pub fn Leaf.cell(self) -> Cell { Cell { product: @product, store: @store } }

pub fn Cell.is_leaf(self) -> Bool { @product is not none and @store is not none }

// Whether the leaf is this cell, or is beneath it.
pub fn Cell.covers(self, leaf: Leaf) -> Bool {
  claim result == is_beneath(leaf, self)

  if @product is some(product) and product != leaf.product { return false }
  if @store is some(store) and store != leaf.store { return false }
  true
}

pub fn Cell.is_above(self, other: Cell) -> Bool {
  self != other
    and (@product is none or @product == other.product)
    and (@store is none or @store == other.store)
}

pub spec fn is_beneath(leaf: Leaf, cell: Cell) -> Bool {
  (cell.product is none or cell.product == leaf.product)
    and (cell.store is none or cell.store == leaf.store)
}

spec fn share(leaf: Leaf, cell: Cell) -> Int {
  if is_beneath(leaf, cell) { leaf.units } else { 0 }
}

// What a cell's number means.
pub spec fn units_at(leaves: [Leaf], cell: Cell) -> Int { leaves.sum(leaf => share(leaf, cell)) }

pub spec fn original_at(leaves: [Leaf], cell: Cell) -> Int {
  leaves.sum(leaf => if is_beneath(leaf, cell) { leaf.original } else { 0 })
}

// One cell's number. To read many, use `Totals`.
pub fn number_at(leaves: [Leaf], cell: Cell) -> Int {
  claim result == units_at(leaves, cell)

  leaves.sum(leaf => if cell.covers(leaf) { Int(leaf.units) } else { 0 })
}

pub data Total { original: Int = 0, units: Int = 0 }

// The numbers of every cell that has a leaf beneath it.
pub type Totals { pub readonly by_cell: Map<Cell, Total> = Map() }

pub fn Totals.of(leaves: [Leaf]) -> Totals {
  claim every cell: Cell { result.at(cell).units == units_at(leaves, cell) }
  claim every cell: Cell { result.at(cell).original == original_at(leaves, cell) }

  var totals = Totals {}
  for done, leaf in leaves {
    invariant every cell: Cell { totals.at(cell).units == units_at(leaves[..done], cell) }

    totals.add(top, leaf)
    totals.add(Cell { product: leaf.product }, leaf)
    totals.add(Cell { store: leaf.store }, leaf)
    totals.add(leaf.cell(), leaf)
  }

  totals
}

// A cell with no leaves beneath it is the sum of nothing.
pub fn Totals.at(self, cell: Cell) -> Total { @by_cell.get(cell) else Total {} }

fn Totals.add(edit self, cell: Cell, leaf: Leaf) {
  claim @at(cell).units == (old self).at(cell).units + leaf.units
  claim @at(cell).original == (old self).at(cell).original + leaf.original
  claim every other: Cell { other == cell or @at(other) == (old self).at(other) }

  edit total = @by_cell.get_or_insert(cell, Total {})
  total.original += leaf.original
  total.units += leaf.units
}

// In any place, a family's number is the sum of its products'.
pub proof fn products_add_up(leaves: [Leaf], products: [Text], store: Text?) {
  require every leaf in leaves { products.count(product => product == leaf.product) == 1 }
  claim products.sum(product => units_at(leaves, Cell { product, store }))
    == units_at(leaves, Cell { store })

  parts_add_up(leaves, products.map(product => Cell { product, store }), Cell { store })
}

// For any item, a region's number is the sum of its stores'.
pub proof fn stores_add_up(leaves: [Leaf], product: Text?, stores: [Text]) {
  require every leaf in leaves { stores.count(store => store == leaf.store) == 1 }
  claim stores.sum(store => units_at(leaves, Cell { product, store }))
    == units_at(leaves, Cell { product })

  parts_add_up(leaves, stores.map(store => Cell { product, store }), Cell { product })
}

// If some cells share out another's leaves between them, they add up to it.
proof fn parts_add_up(leaves: [Leaf], parts: [Cell], whole: Cell) {
  require every leaf in leaves {
    parts.count(part => is_beneath(leaf, part)) == if is_beneath(leaf, whole) { 1 } else { 0 }
  }

  claim parts.sum(part => units_at(leaves, part)) == units_at(leaves, whole)

  prove every leaf in leaves { parts.sum(part => share(leaf, part)) == share(leaf, whole) }

  sum_by_rows_or_columns(
    leaves,
    parts,
    (leaf, part) => share(leaf, part),
    leaf => share(leaf, whole),
    part => units_at(leaves, part),
  )
}
