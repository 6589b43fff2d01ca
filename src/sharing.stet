// Shares a shortfall among the locked products and stores.
//
// A crossing is a locked product's unlocked leaf in a locked store. A unit that it gains counts
// toward both locks, so the product and the store can each give one up elsewhere, and the grid ends
// a unit lower. The shortfall is how much has to be cut that way. For a rise it's negative, and so
// are the parts and the gains.
import decimal
import ./balance { Slot }
import ./grid { Cell, Leaf, Totals, max_units, top }

// Returns what the crossings beneath each cell gain. For a product or a store that's its part,
// which its other unlocked leaves have to give up, and `held_by` says what they have now. It's
// empty if there's nothing to share, or no numbers allow the shares.
pub fn gains(crossings: [Leaf], shortfall: Int, held_by: fn(Cell) -> Int) -> Map<Cell, Int> {
  if shortfall == 0 { return Map() }
  before = Totals.of(crossings)
  var slots = settle_parts(before, shortfall, held_by) else return Map()
  spread(crossings, before, edit slots)
  Map.of_pairs(slots.map((cell, slot) => (copy cell, slot.units - before.at(cell).units)))
}

// Returns slots for a grid of the crossings alone, in which every total is fixed at its new number.
// Gaps may allow only some ways to round the parts, so it's left to balancing to find one.
fn settle_parts(before: Totals, shortfall: Int, held_by: fn(Cell) -> Int) -> Map<Cell, Slot>? {
  var slots = Map<Cell, Slot>(), products = List<Cell>(), stores = List<Cell>()
  for cell, total in before.by_cell {
    match (cell.product, cell.store) {
      (none, none) => slots[cell] = Slot.fixed(total.units + shortfall)
      (some(_), none) => products.push(cell)
      (none, some(_)) => stores.push(cell)
      (some(_), some(_)) => slots[cell] = Slot { least: 0, units: total.units, most: max_units }
    }
  }

  for givers in [products, stores] {
    weights = givers.map(cell => held_by(cell))
    parts = try decimal.split_by_weights(shortfall, weights)
    whole = weights.sum()
    for i, cell in givers {
      now = before.at(cell).units
      limits = try slot_for(now, shortfall, weights[i], whole)
      slots[cell] = Slot.nearest(now + parts[i], limits.least, limits.most)
    }
  }

  if not balance.balance(edit slots).is_empty() { return none }
  for cell in products + stores { slots[cell] = Slot.fixed(slots[cell].units) }
  slots
}

// A slot for `now + amount * weight / whole`, rounded either way, or none if both are below zero.
fn slot_for(now: Int, amount: Int, weight: Int, whole: Int) -> Slot? {
  down = amount.mul_div(weight, whole, :floor) else panic("a share is at most the amount")
  up = amount.mul_div(weight, whole, :ceiling) else panic("a share is at most the amount")
  if now + up < 0 { return none }
  Slot.nearest(now, max(now + down, 0), now + up)
}

// Chooses the crossings' numbers, beneath totals that are fixed and that some numbers add up to.
// Each gains its product's part, times its store's, over the shortfall. If gaps or zeros don't
// allow that, it's where they're rescaled from.
fn spread(crossings: [Leaf], before: Totals, edit slots: Map<Cell, Slot>) {
  shortfall = slots[top].units - before.at(top).units
  products = Side.of(crossings.map(leaf => Cell { product: leaf.product }), before, slots)
  stores = Side.of(crossings.map(leaf => Cell { store: leaf.store }), before, slots)

  var numbers = List<F64>(), goes_below_zero = false
  for i, leaf in crossings {
    (across, down) = (products.part_over(i), stores.part_over(i))
    numbers.push(max(F64(leaf.units) + F64(across) * F64(down) / F64(shortfall), 0.0))
    match slot_for(leaf.units, across, down, shortfall) {
      some(slot) => slots[leaf.cell()] = slot
      none => goes_below_zero = true
    }
  }

  if not goes_below_zero and balance.balance(edit slots).is_empty() { return }

  // Proportion can't raise a zero, and is slow to raise a small number, so the rest goes evenly.
  fit_in_turn(edit numbers, products, stores, number => number)
  fit_in_turn(edit numbers, products, stores, _ => 1.0)
  for i, leaf in crossings {
    slots[leaf.cell()] = Slot {
      least: to_units(numbers[i].floor()),
      units: to_units(numbers[i].round()),
      most: to_units(numbers[i].ceil()),
    }
  }

  balance.stretch(edit slots)
}

fn to_units(number: F64) -> Int { number.to_int() else panic("a crossing's number is finite") }

// A locked product or store. `sum` is what its crossings have to add up to.
type Giver { part: Int, sum: Int }

// The products, or the stores. `over` has the position in `givers` of each crossing's own.
type Side { givers: List<Giver>, over: List<Size> }

fn Side.of(cells: [Cell], before: Totals, slots: Map<Cell, Slot>) -> Side {
  var positions = Map<Cell, Size>(), over = List<Size>()
  for cell in cells { over.push(positions.get_or_insert(cell, positions.size)) }
  givers = positions.map((cell, _) => {
    Giver { part: slots[cell].units - before.at(cell).units, sum: slots[cell].units }
  })

  Side { givers, over }
}

fn Side.part_over(self, crossing: Size) -> Int { @givers[@over[crossing]].part }

// Most grids take a few rounds, but one whose crossings are barely connected could take millions.
// Stopping early only leaves more for `balance.stretch` to place.
const max_rounds = 200
const close_enough = 0.01

fn fit_in_turn(edit numbers: List<F64>, products: Side, stores: Side, weight_of: fn(F64) -> F64) {
  for _ in 0..max_rounds {
    misfit = products.fit(edit numbers, weight_of) + stores.fit(edit numbers, weight_of)
    if misfit < close_enough { return }
  }
}

// Spreads what each giver's crossings are short or over among them, by weight, taking none below
// zero. Returns the most that any giver's were out by.
fn Side.fit(self, edit numbers: List<F64>, weight_of: fn(F64) -> F64) -> F64 {
  var short = @givers.map(giver => F64(giver.sum)), weights = List.filled(@givers.size, 0.0)
  for i, giver in @over {
    short[giver] -= numbers[i]
    weights[giver] += weight_of(numbers[i])
  }

  for i, giver in @over {
    if weights[giver] == 0.0 { continue }
    numbers[i] = max(numbers[i] + short[giver] * weight_of(numbers[i]) / weights[giver], 0.0)
  }

  short.map(amount => amount.abs()).max() else panic("a shortfall has a giver")
}
