// Spreads a total over leaves in proportion, in whole units.
import decimal
import ./balance { Slot }
import ./grid { Cell, Leaf, Totals, Units, top, units_at }

// Returns each leaf's new number. Every leaf gets its exact share of `total`, rounded up or down,
// and so does every product and every store. Rounding the leaves alone wouldn't do that: where many
// are alike, one store could get all the spare units.
pub fn rescale(leaves: [Leaf], total: Units) -> List<Leaf> {
  require not leaves.is_empty()
  claim result.size == leaves.size
  spec before = units_at(leaves, top)
  claim if before > 0 {
    every i, leaf in leaves {
      share_down(total, units_at(leaves, leaf.cell()), before) <= result[i].units
        and result[i].units <= share_up(total, units_at(leaves, leaf.cell()), before)
    }
  }

  weights = weights_of(leaves)
  shares = decimal.split_by_weights(total, weights) else panic("some weight is positive")
  prove if before > 0 {
    any leaf in leaves { leaf.units > 0 }
  }

  weighted = with_units(leaves, weights)
  prove if before > 0 { weighted == leaves }
  weighed = Totals.of(weighted)
  rounded = Totals.of(with_units(leaves, shares))
  whole = weighed.at(top).units

  var slots = Map<Cell, Slot>()
  for cell, weight in weighed.by_cell {
    invariant every done, slot in slots {
      if whole > 0 {
        slot.least == share_down(total, weighed.at(done).units, whole)
          and slot.most == share_up(total, weighed.at(done).units, whole)
      }
    }

    least = total.mul_div(weight.units, whole, :floor) else panic("a share is at most the total")
    most = total.mul_div(weight.units, whole, :ceiling) else panic("a share is at most the total")
    slots[cell] = Slot.nearest(rounded.at(cell).units, least, most)
  }

  // The exact shares add up within these limits, and a flow that fits in fractions fits in whole
  // numbers too.
  if not balance.balance(edit slots).is_empty() { panic("a grid can always be rounded") }
  prove every cell, slot in slots {
    if before > 0 {
      share_down(total, units_at(leaves, cell), before) <= slot.units
        and slot.units <= share_up(total, units_at(leaves, cell), before)
    }
  }

  numbers = leaves.map(leaf => slots[leaf.cell()].units)
  prove every i, leaf in leaves {
    slots.get(leaf.cell()) is some(slot) and numbers[i] == slot.units
  }

  with_units(leaves, numbers)
}

// The same, for leaves that are all of one product or all in one store. Every total above them is
// then a single leaf's or the whole line's, so rounding the leaves is enough.
pub fn rescale_line(leaves: [Leaf], total: Units) -> List<Leaf> {
  require not leaves.is_empty()
  claim result.size == leaves.size
  spec before = units_at(leaves, top)
  claim if before > 0 {
    every i, leaf in leaves {
      share_down(total, leaf.units, before) <= result[i].units
        and result[i].units <= share_up(total, leaf.units, before)
    }
  }

  weights = weights_of(leaves)
  shares = decimal.split_by_weights(total, weights) else panic("some weight is positive")

  prove if before > 0 { weights.sum() == before }
  prove every i, weight in weights {
    if before > 0 {
      share_down(total, weight, before) <= shares[i]
        and shares[i] <= share_up(total, weight, before)
    }
  }

  with_units(leaves, shares)
}

spec fn share_down(total: Int, part: Int, whole: Int) -> Int { (total * part).floor_div(whole) }
spec fn share_up(total: Int, part: Int, whole: Int) -> Int { (total * part).ceil_div(whole) }

// Leaves that are all zero take the shape of their original forecast again, or else share evenly.
fn weights_of(leaves: [Leaf]) -> List<Int> {
  if leaves.any(leaf => leaf.units > 0) { return leaves.map(leaf => Int(leaf.units)) }
  if leaves.any(leaf => leaf.original > 0) { return leaves.map(leaf => Int(leaf.original)) }
  List.filled(leaves.size, 1)
}

fn with_units(leaves: [Leaf], numbers: [Int]) -> List<Leaf> {
  List.filled_by(leaves.size, i => Leaf { ..copy leaves[i], units: numbers[i] })
}
