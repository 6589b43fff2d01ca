import ./access { Person }
import ./grid { Cell, top }
import ./samples { table_of }

test "a carry may reach every limit, but not pass one" {
  var left = Allowance.start()
  for measure in Measure.all { left.spend(measure, measure.most) }
  expect left.spend(each(Measure.all), 1) fails error.Error { status: 409, .. }
}

test "a step's effort is its grid's cells, or five times that if it's on the total" {
  leaves = table_of([[1, 2, 3], [4, 5, 6]])
  cells = [Cell { product: "p9" }, Cell { product: "p0", store: "s0" }, Cell { product: "p0" }, top]
  author = Person { id: 3, name: "ann" }
  steps = cells.map(cell => Step { id: 1, cell, author, action: :override(1, 2, "") })
  expect steps.map(step => effort_of(leaves, step)) == [6, 6, 6, 30]
}
