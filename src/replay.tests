import random { Rng }
import ./grid { max_units, top }
import ./model
import ./records { Record }
import ./samples { numbers_of, sparse_table_of, table_of }

const corner = Cell { product: "p0", store: "s0" }
const first_product = Cell { product: "p0" }

// Ann takes the steps, whose ids are their positions.
fn replayed(leaves: [Leaf], keep: Keep, steps: [(Cell, Action)]) -> Replay {
  var replay = Replay.new(copy leaves, List.filled_by(steps.size, id => {
    Step { id, cell: steps[id].0, author: Person { id: 3, name: "ann" }, action: steps[id].1 }
  }))

  while replay.next_step() is some(step) { replay.make(step, keep) }
  replay
}

fn Replay.records(self) -> List<Record> { @made.map(made => copy made.record) }

fn Replay.skips(self) -> List<(Int, Obstacle)> {
  @skipped.map(skip => (skip.step.id, skip.obstacle))
}

test "an override asks for its number again, or adds what it added" {
  steps: List<(Cell, Action)> = [(corner, :override(5, 8, "Heat")), (top, :override(20, 16, ""))]
  leaves = table_of([[10, 30]])
  expect replayed(leaves, :number, steps).records()
    == [:override(10, 8, 0, "Heat"), :override(38, 16, -2, "")]
  expect replayed(leaves, :change, steps).records()
    == [:override(10, 13, 0, "Heat"), :override(43, 39, 3, "")]
}

test "a lock is only overridden if it stands and its cell has another number" {
  (leaves, keep) = (table_of([[10, 30]]), each(Keep.all))
  expect replayed(leaves, keep, [(corner, :lock(10, true))]).records() == [:lock(10)]
  expect replayed(leaves, keep, [(corner, :lock(0, true))]).records()
    == [:override(10, 0, 0, ""), :lock(0)]

  again = replayed(leaves, keep, [
    (corner, :lock(7, false)),
    (corner, :release),
    (corner, :lock(8, true)),
  ])
  expect again.records() == [:lock(10), :release, :override(10, 8, 0, ""), :lock(8)]
}

test "a lock that was released is in the way until then, at the number that it holds now" {
  replay = replayed(table_of([[10, 30]]), :number, [
    (corner, :lock(1, false)),
    (top, :override(9, 5, "")),
    (corner, :release),
    (top, :override(5, 4, "")),
  ])

  expect replay.skips() == [(1, :locks_in_the_way)]
  expect replay.skipped[0].locks == [Lock { cell: corner, units: 10, locked_by: "ann" }]
  expect numbers_of(replay.leaves) == [1, 3] and replay.locks.is_empty()
}

test "a skipped lock's release is left out" {
  replay = replayed(sparse_table_of([[none, 30]]), each(Keep.all), [
    (corner, :lock(1, false)),
    (first_product, :lock(30, true)),
    (corner, :release),
  ])

  expect replay.skips() == [(0, :no_such_cell)] and replay.records() == [:lock(30)]
}

test "a change may reach zero or the largest number, but not pass either" {
  leaves = table_of([[10, 30]])
  refused: List<(Action, Obstacle)> = [
    (:override(11, 0, ""), :below_zero),
    (:override(0, max_units, ""), :too_large),       // The cell would be too large.
    (:override(0, max_units - 39, ""), :too_large),  // Only the total would be.
    (:lock(max_units, true), :too_large),
  ]
  for (action, obstacle) in refused {
    replay = replayed(leaves, :change, [(corner, copy action)])
    expect replay.skips() == [(0, obstacle)] and replay.leaves == leaves and replay.locks.is_empty()
  }

  replay = replayed(leaves, :change, [
    (corner, :override(10, 0, "")),
    (corner, :override(0, max_units - 30, "")),
  ])

  expect replay.skips() == [] and numbers_of(replay.leaves) == [max_units - 30, 30]
}

test "a skipped change goes past an undone override and other cells', and not with `number`" {
  steps: List<(Cell, Action)> = [
    (corner, :override(20, 5, "")),
    (corner, :undone_override),
    (first_product, :override(35, 39, "")),
    (corner, :override(5, 22, "")),
  ]
  leaves = table_of([[10, 30]])
  expect replayed(leaves, :change, steps).records()
    == [:override(40, 44, 0, ""), :override(11, 13, 4, "")]
  expect replayed(leaves, :number, steps).records()[2] == :override(6, 22, -1, "")
}

test "an undone override is skipped as that, even if its cell is missing or locked" {
  replay = replayed(sparse_table_of([[none, 30]]), each(Keep.all), [
    (corner, :undone_override),
    (top, :lock(30, true)),
    (top, :undone_override),
  ])

  expect replay.skips() == [(0, :undone), (2, :undone)] and replay.records() == [:lock(30)]
}

test "locks that are put off keep their order, and are only put off once" {
  second = Cell { product: "p0", store: "s1" }
  steps: List<(Cell, Action)> = [
    (top, :lock(0, false)),
    (first_product, :lock(0, false)),
    (second, :lock(1, true)),
    (corner, :lock(2, true)),
    (first_product, :release),
    (Cell { store: "s0" }, :lock(0, false)),
    (top, :release),
    (Cell { store: "s0" }, :release),
  ]

  replay = replayed(table_of([[10, 30]]), each(Keep.all), steps)
  expect replay.records()[3..] == [:lock(10), :release, :override(30, 1, 0, ""), :lock(1), :release]
  expect replay.skips() == [(3, :locks_in_the_way)]
  expect replay.skipped[0].locks
    == [Lock { cell: Cell { store: "s0" }, units: 10, locked_by: "ann" }]
}

// ## Drawn steps

// Some products are missing from some stores.
fn drawn_grid(edit rng: Rng) -> List<Leaf> {
  sparse_table_of(List.filled_by(2, _ => List.filled_by(2, _ => {
    if rng.below(8) == 0 { none } else { some(rng.below(10)) }
  })))
}

fn drawn_units(edit rng: Rng) -> Units {
  if rng.below(12) == 0 { max_units - rng.below(20) } else { rng.below(20) }
}

// An override's reason is its position, so that its record can be found.
fn drawn_steps(edit rng: Rng) -> List<(Cell, Action)> {
  var cells = samples.cells_of(table_of([[0, 0], [0, 0]]))
  rng.shuffle(edit cells)
  var steps = List<(Cell, Action)>(), locked_at = Map<Cell, Size>()
  for at in 0..rng.below(20) {
    cell = cells[rng.below(5)]
    kind = rng.below(8)
    if kind == 0 {
      steps.push((copy cell, :undone_override))
    } else if kind < 4 {
      steps.push((copy cell, :override(drawn_units(edit rng), drawn_units(edit rng), "{at}")))
    } else if locked_at.swap_remove(cell) is some(lock) {
      steps[lock].1 = :lock(0, false)
      steps.push((copy cell, :release))
    } else {
      locked_at[cell] = at
      steps.push((copy cell, :lock(drawn_units(edit rng), true)))
    }
  }

  steps
}

test "a cell's carried changes always add up to its old ones, as far as they go" (seed: u64) {
  var rng = random.new(seed)
  for _ in 0..50 {
    steps = drawn_steps(edit rng)
    var carried = Map<Cell, Int>()
    for made in replayed(drawn_grid(edit rng), :change, steps).made {
      :override(before, after, _, reason) = made.record else continue
      at = reason.to_int() else continue  // This one brought a cell to its locked number.
      carried.get_or_insert(made.cell, 0) += after - before
      expect carried[made.cell] == steps[..at + 1].sum(((cell, action)) => {
        if cell == made.cell and action is :override(from, to, _) { to - from } else { 0 }
      })
    }
  }
}

test "a standing lock always has its number, if the locks before it are all released" (seed: u64) {
  var rng = random.new(seed)
  for _ in 0..50 {
    var steps = drawn_steps(edit rng), releases = List<(Cell, Action)>()
    for edit step in steps {
      if step.1 is not :lock(_, true) { continue }
      step.1 = :lock(0, false)
      releases.push((step.0, :release))
    }

    leaves = drawn_grid(edit rng)
    free = samples.cells_of(leaves).filter(cell => not releases.any(release => release.0 == cell))
    (cell, units) = (copy (rng.choice(free) else continue), rng.below(20))
    rng.shuffle(edit releases)
    steps.push((cell, :lock(units, true)))
    replay = replayed(leaves, Keep.all[rng.below(2)], steps + releases)
    expect replay.locks == [Lock { cell, units, locked_by: "ann" }]
      or replay.skips().last() == (steps.size - 1, :too_large)
  }
}

// The model reads an override's numbers from the grid that it was made on.
fn model_of(steps: [(Cell, Action)]) -> model.Grid {
  var source = model.Grid { key: model.Key { version: 1, family: "", region: "", period: "" } }
  for (cell, action) in steps {
    leaf = Leaf { product: cell.product else "", store: cell.store else "", original: 0, units: 0 }
    var made = model.Override { planner: "ann", cell, revision: 0, before: [leaf], after: [leaf] }
    match action {
      :override(before, after, _) => {
        made.before[0].units = before
        made.after[0].units = after
      }
      :undone_override => made.undone_by = "ann"
      :lock(units, _) => {
        source.steps.push(:lock(source.locks.size))
        source.locks.push(model.Lock { cell, units, locked_by: "ann" })
        continue
      }
      :release => {
        at = source.locks.find_last_where(lock => lock.cell == cell) else panic("it's locked")
        source.steps.push(:release(at))
        source.locks[at].released_by = "ann"
        continue
      }
    }

    source.steps.push(:override(source.overrides.size))
    source.overrides.push(made)
  }

  source
}

test "the numbers, the records' order and the skips are the model's" (seed: u64) {
  var rng = random.new(seed)
  for _ in 0..50 {
    (leaves, steps, keep) = (drawn_grid(edit rng), drawn_steps(edit rng), Keep.all[rng.below(2)])
    source = model_of(steps)
    var expected = model.Grid { key: source.key, leaves }
    skips = expected.carry(source, keep.name, model.Carrier { name: "cy", from: 1 })

    replay = replayed(leaves, keep, steps)
    expect replay.leaves == expected.leaves
    expect replay.made.map(made => copy made.cell) == expected.steps.map(step => match step {
      :override(at) => copy expected.overrides[at].cell
      :lock(at) | :release(at) => copy expected.locks[at].cell
    })

    expect replay.skipped.map(skip => {
      (source.steps[skip.step.id], "{skip.obstacle}", skip.locks.map(lock => copy lock.cell))
    }) == skips.map(skip => (skip.step, copy skip.code, skip.locks.map(lock => copy lock.cell)))
  }
}
