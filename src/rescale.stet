// Spreads a total over leaves in proportion, in whole units.
import decimal
import ./balance { Slot }
import ./grid { Cell, Leaf, Totals, Units, top }

// Returns each leaf's new number. Every leaf gets its exact share of `total`, rounded up or down,
// and so does every product and every store. Rounding the leaves alone wouldn't do that: where many
// are alike, one store could get all the spare units.
pub fn rescale(leaves: [Leaf], total: Units) -> List<Leaf> {
  require not leaves.is_empty()

  weights = weights_of(leaves)
  shares = decimal.split_by_weights(total, weights) else panic("some weight is positive")
  weighed = Totals.of(with_units(leaves, weights))
  rounded = Totals.of(with_units(leaves, shares))
  whole = weighed.at(top).units

  var slots = Map<Cell, Slot>()
  for cell, weight in weighed.by_cell {
    least = total.mul_div(weight.units, whole, :floor) else panic("a share is at most the total")
    most = total.mul_div(weight.units, whole, :ceiling) else panic("a share is at most the total")
    slots[cell] = Slot.nearest(rounded.at(cell).units, least, most)
  }

  // The exact shares add up within these limits, and a flow that fits in fractions fits in whole
  // numbers too.
  if not balance.balance(edit slots).is_empty() { panic("a grid can always be rounded") }
  with_units(leaves, leaves.map(leaf => slots[leaf.cell()].units))
}

// Leaves that are all zero take the shape of their original forecast again, or else share evenly.
fn weights_of(leaves: [Leaf]) -> List<Int> {
  if leaves.any(leaf => leaf.units > 0) { return leaves.map(leaf => Int(leaf.units)) }
  if leaves.any(leaf => leaf.original > 0) { return leaves.map(leaf => Int(leaf.original)) }
  List.filled(leaves.size, 1)
}

fn with_units(leaves: [Leaf], numbers: [Int]) -> List<Leaf> {
  List.filled_by(leaves.size, i => Leaf { ..copy leaves[i], units: numbers[i] })
}
