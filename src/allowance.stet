// Keeps one carry to what a request has the time and the memory for. README.md gives these limits.
import error
import server/db { Tx }
import ./grid { Leaf, top }
import ./replay { Step }

pub table Measure | most: Int  | noun: Literal {
  grids           | 2_000      | "grids"
  cells           | 200_000    | "cells"
  steps           | 10_000     | "steps"
  effort          | 35_000_000 | "units of effort"
  named_locks     | 100_000    | "locks in the way"
}

// A step goes through the whole grid, and does far more if it's on the total.
pub fn effort_of(leaves: [Leaf], step: Step) -> Int {
  // An undone override costs nothing, since it's skipped before any cell is looked at. Every other
  // step costs something.
  claim (result == 0) == (step.action is :undone_override or leaves.is_empty())

  if step.action is :undone_override { return 0 }
  if step.cell == top { 5 * leaves.size } else { leaves.size }
}

// Only a slow or a busy server needs this long for a carry that's within the other limits.
const time_to_plan = 1m

const time_between_pauses = 100ms

pub type Allowance {
  spent: Map<Measure, Int> = Map(),
  started: MonotonicTime,
  paused: MonotonicTime,
}

pub fn Allowance.start() -> Allowance {
  now = Clock.monotonic()
  Allowance { started: now, paused: now }
}

pub fn Allowance.spend(edit self, measure: Measure, amount: Int) {
  edit spent = @spent.get_or_insert(measure, 0)
  spent += amount
  if spent > measure.most { fail too_much("has more than {measure.most} {measure.noun}") }
}

// Call this between steps. A statement now and then lets other requests use the core, and keeps the
// database from ending the transaction as idle.
pub fn Allowance.keep_going(edit self, edit tx: Tx) {
  now = Clock.monotonic()
  if now - @started > time_to_plan { fail too_much("takes more than {time_to_plan} to work out") }
  if now - @paused < time_between_pauses { return }

  _ = tx.one<Int>("select 1")
  @paused = Clock.monotonic()
}

fn too_much(why: error.Sentence) -> error.Error {
  error.conflict("That carry {why}. Cover fewer grids, by family or period.", "too_much_to_carry")
}
