import random { Rng }
import ./access { Person }
import ./grid { Cell }
import ./replay { Action }

// What was done to a grid, and the records that it left.
type Past {
  steps: List<Step> = [],
  overrides: List<Event> = [],
  locks: List<LockEvents> = [],
  revision: Int = 1,
}

// From `dated_from` on, locks and releases record their revisions, and overrides can be undone.
// `time_of` gives each revision's time in seconds.
fn draw_past(edit rng: Rng, has_loads: Bool, dated_from: Int, time_of: fn(Int) -> Int) -> Past {
  var past = Past {}
  for _ in 0..rng.below(20) {
    past.revision += 1
    if has_loads and rng.below(4) == 0 { continue }
    if rng.below(3) == 0 and past.undo_latest(dated_from) { continue }

    cell = Cell { product: "p{rng.below(3)}" }
    held = past.locks.find_where(each => each.lock.step.cell == cell and each.release is none)
    action: Action = if rng.below(3) == 0 {
      :override(0, 0, "")
    } else if held is none {
      :lock(0, false)
    } else {
      :release
    }

    step = Step { id: past.revision, cell, author: Person { id: 3, name: "ann" }, action }
    is_dated = action is :override(..) or past.revision >= dated_from
    event = Event {
      step,
      revision: if is_dated { past.revision } else { none },
      at: Moment.from_seconds(time_of(past.revision)),
    }

    past.steps.push(step)
    match (action, held) {
      (:override(..), _) => past.overrides.push(event)
      (_, none) => past.locks.push(LockEvents { lock: event, release: none })
      (_, some(at)) => past.locks[at].release = event
    }
  }

  past
}

fn Past.undo_latest(edit self, dated_from: Int) -> Bool {
  at = @steps.find_last_where(is_override) else return false
  if @steps[at].action is :undone_override or @steps[at].id < dated_from { return false }
  @steps[at].action = :undone_override
  @overrides[@overrides.size - 1].step.action = :undone_override
  true
}

fn is_override(step: Step) -> Bool { step.action is :override(..) | :undone_override }

fn Past.recovered(self) -> List<Step> { in_order(@overrides, @locks, @revision) }

test "revisions give the order, whatever the times" (seed: u64, times: [u8; 22]) {
  var rng = random.new(seed)
  past = draw_past(edit rng, true, 0, revision => times[revision] % 4)
  expect past.recovered() == past.steps
}

test "times give the order of what has no revision" (seed: u64, dated_from: u8) {
  var rng = random.new(seed)
  past = draw_past(edit rng, true, dated_from % 24, revision => revision)
  expect past.recovered() == past.steps
}

test "with one load, the overrides have their places whatever the times" (
  seed: u64,
  times: [u8; 22],
) {
  var rng = random.new(seed)
  past = draw_past(edit rng, false, 99, revision => times[revision] % 4)
  steps = past.recovered()
  for i, step in past.steps { expect step.action is not :override(..) or steps[i] == step }
}

test "with one load, the overrides keep their places when later ones are undone" (
  seed: u64,
  times: [u8; 22],
  dated_from: u8,
) {
  var rng = random.new(seed)
  past = draw_past(edit rng, false, dated_from % 24, revision => {
    if revision < dated_from % 24 { times[revision] % 4 } else { 4 + revision }
  })

  steps = past.recovered()
  for i, step in past.steps { expect not is_override(step) or steps[i] == step }
}

test "no times lose a step, or reorder the overrides or a cell's locks and releases" (
  seed: u64,
  times: [u8; 22],
  dated_from: u8,
) {
  var rng = random.new(seed)
  past = draw_past(edit rng, true, dated_from % 24, revision => times[revision] % 4)
  expect strands(past.recovered()) == strands(past.steps)
}

fn strands(steps: [Step]) -> Map<Cell?, List<Step>> {
  steps.group_by(step => if is_override(step) { none } else { some(copy step.cell) })
}
