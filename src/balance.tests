import ./grid { top }

fn slot(least: Int, units: Int, most: Int) -> Slot { Slot { least, units, most } }

const cola = Cell { product: "cola" }
const york = Cell { store: "york" }
const cola_in_york = Cell { product: "cola", store: "york" }

test "a change at the top flows through every cell beneath it" {
  var slots = Map.of([cola, york, cola_in_york], cell => (cell, slot(0, 3, 9)))
  slots[top] = slot(5, 5, 5)
  expect balance(edit slots).is_empty()
  expect slots.all((_, each) => each.units == 5)
}

test "limits that clash are named, whether the total is too high or too low" {
  var slots = Map.of([cola, york], cell => (cell, slot(0, 3, 9)))
  slots[cola_in_york] = slot(2, 3, 4)
  total = each(5, 1)
  slots[top] = slot(total, total, total)
  expect balance(edit slots) == [cola_in_york, top]
}

type Small = Int where 0 <= it <= 2

// The nine cells of a grid with these four leaves.
fn cells_of(a1: Int, a2: Int, b1: Int, b2: Int) -> List<(Cell, Int)> {
  [
    (Cell { product: "a", store: "1" }, a1),
    (Cell { product: "a", store: "2" }, a2),
    (Cell { product: "b", store: "1" }, b1),
    (Cell { product: "b", store: "2" }, b2),
    (Cell { product: "a" }, a1 + a2),
    (Cell { product: "b" }, b1 + b2),
    (Cell { store: "1" }, a1 + b1),
    (Cell { store: "2" }, a2 + b2),
    (top, a1 + a2 + b1 + b2),
  ]
}

test "a grid balances whenever some numbers within the limits add up" (
  leaves: [Small; 4],
  limits: [(Small, Small, Bool); 9],
) {
  var slots = Map<Cell, Slot>()
  for index, (cell, units) in cells_of(leaves[0], leaves[1], leaves[2], leaves[3]) {
    (below, above, starts_low) = limits[index]
    (least, most) = (units - below, units + above)
    slots[cell] = slot(least, if starts_low { least } else { most }, most)
  }

  before = slots
  expect balance(edit slots).is_empty()
  found = slots.map((cell, each) => (cell, each.units))
  expect found == cells_of(found[0].1, found[1].1, found[2].1, found[3].1)
  expect before.all((cell, each) => each.least <= slots[cell].units <= each.most)
}

test "stretching spreads what the leaves' limits can't hold over all of them" {
  var slots = Map.of(cells_of(50, 50, 50, 50), ((cell, units)) => {
    (copy cell, Slot.fixed(if cell.is_leaf() { 10 } else { units }))
  })

  stretch(edit slots)
  expect slots.map((cell, each) => (cell, each.units)) == cells_of(50, 50, 50, 50)
}

test "stretching reaches any totals that some leaves add up to, and takes none below zero" (
  wanted: [u32; 4],
  starts: [u32; 4],
) {
  cells = cells_of(wanted[0], wanted[1], wanted[2], wanted[3])
  var slots = Map<Cell, Slot>()
  for i, (cell, units) in cells {
    slots[cell] = Slot.fixed(if i < 4 { starts[i] } else { units })
  }

  stretch(edit slots)
  found = slots.map((cell, each) => (cell, each.units))
  expect found == cells_of(found[0].1, found[1].1, found[2].1, found[3].1)
  expect found[4..] == cells[4..] and slots.all((_, each) => each.units >= 0)
}
