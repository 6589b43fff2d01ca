// Makes an old grid's steps again on a new one, in memory.
import json { Json }
import ./access { Person }
import ./grid { Cell, Leaf, Units, number_at, units_at }
import ./reconcile
import ./records { Made }

// What an override asks for: the same number as before, or the same change.
pub type Keep = number | change
pub Keep is Json

// Something that a planner did to the old grid. `id` is its record's, and a release has its lock's.
pub data Step {
  id: Int,
  cell: Cell,
  author: Person,
  action: Action,
  is_put_off: Bool = false,  // It's a standing lock that has had its first try.
}

pub type Action =
  | override(before: Units, after: Units, reason: Text)
  | undone_override
  | lock(units: Units, stands: Bool)
  | release

pub type Obstacle = no_such_cell | below_zero | too_large | locks_in_the_way | undone
pub Obstacle is Json

pub data Lock { cell: Cell, units: Int, locked_by: Text }

// A step that couldn't be made, and the locks that were in its way.
pub data Skip { step: Step, obstacle: Obstacle, locks: List<Lock> }

type Blocked { obstacle: Obstacle, locks: List<Lock> = [] }

// The new grid, after the steps so far.
pub type Replay {
  to_do: List<Step>,
  pub readonly leaves: List<Leaf>,
  pub readonly locks: List<Lock> = [],
  pub readonly made: List<Made> = [],
  pub readonly skipped: List<Skip> = [],
  handed_on: Map<Cell, Int> = Map(),  // the skipped changes that a cell's next override includes
}
  claim every lock in @locks { units_at(@leaves, lock.cell) == lock.units }

// The grid has never had an override or a lock.
pub fn Replay.new(take leaves: List<Leaf>, take steps: List<Step>) -> Replay {
  Replay { to_do: steps, leaves }
}

// Pass each of these to `make`, until there are no more.
pub fn Replay.next_step(edit self) -> Step? {
  claim match result {
    some(step) => old @to_do == [step] + @to_do
    none => (old @to_do).is_empty()
  }

  if @to_do.is_empty() { none } else { @to_do.remove(0) }
}

fn Replay.handed_to(self, cell: Cell) -> Int { @handed_on.get(cell) else 0 }

pub fn Replay.make(edit self, step: Step, keep: Keep) {
  // An override or a lock is either recorded, or listed as skipped and changes nothing. But at its
  // first try, a standing lock may be put off instead. No step that's still to do is dropped.
  claim if step.action is not :release {
    is_skipped(step, old self, self)
      or is_made(step, keep, old self, self)
      or is_put_off(step, old self, self)
  }

  claim @to_do == old @to_do or is_put_off(step, old self, self)

  // At that try, it's only skipped for its locks if it names one that's never released.
  claim if step.action is :lock(_, true)
      and not step.is_put_off
      and @skipped.get((old @skipped).size) is some(skip)
      and skip.obstacle == :locks_in_the_way {
    any lock in skip.locks { is_never_released(lock.cell, @to_do) }
  }

  // An undone override is never made again, and that's given as the reason.
  claim if step.action is :undone_override {
    is_skipped(step, old self, self) and @skipped[(old @skipped).size].obstacle == :undone
  }

  // A skipped override hands on its change, and the one that's made uses it up. No other step does
  // either.
  claim every cell: Cell {
    had = (old self).handed_to(cell)
    if keep is :change and cell == step.cell and step.action is :override(from, to, _) {
      match @skipped.get((old @skipped).size)?.obstacle {
        none => @handed_to(cell) == 0
        some(:no_such_cell) => @handed_to(cell) == had
        else => @handed_to(cell) == had + to - from
      }
    } else {
      @handed_to(cell) == had
    }
  }

  // A lock only ends by its own release, which moves no number.
  claim every lock in old @locks {
    @locks.has(lock) or (step.action is :release and step.cell == lock.cell)
  }

  claim if step.action is :release { @leaves == old @leaves and @skipped == old @skipped }

  match step.action {
    :override(before, after, reason) => match keep {
      :number => @override_to(step, after, reason)
      :change => @override_by(step, after - before, reason)
    }
    :undone_override => @skip(step, Blocked { obstacle: :undone })
    :lock(units, stands) => if stands { @lock_at(step, units) } else { @lock_as_it_is(step) }
    :release => @release(step)
  }
}

// ## Each kind of step

fn Replay.override_to(edit self, step: Step, units: Units, reason: Str) {
  if @try_override(step, units, reason) is some(blocked) { @skip(step, blocked) }
}

// This includes what the cell's skipped overrides have handed on, and hands on the sum if it's
// skipped too. A cell that isn't there has no next override to take it.
fn Replay.override_by(edit self, step: Step, own_change: Int, reason: Str) {
  change = @handed_to(step.cell) + own_change
  match @try_override(step, number_at(@leaves, step.cell) + change, reason) {
    none => { _ = @handed_on.swap_remove(step.cell) }
    some(blocked) => {
      if blocked.obstacle != :no_such_cell { @handed_on[step.cell] = change }
      @skip(step, blocked)
    }
  }
}

// A standing lock keeps its number, by an override if need be.
fn Replay.lock_at(edit self, step: Step, units: Units) {
  if number_at(@leaves, step.cell) != units and @try_override(step, units, "") is some(blocked) {
    return @put_off_or_skip(step, blocked)
  }

  @lock_as_it_is(step)
}

fn Replay.lock_as_it_is(edit self, step: Step) {
  if not @has(step.cell) { return @skip(step, Blocked { obstacle: :no_such_cell }) }
  units = number_at(@leaves, step.cell)
  @locks.push(Lock { cell: step.cell, units, locked_by: step.author.name })
  @made.push(Made { cell: step.cell, author: step.author, record: :lock(units) })
}

// A cell has one lock at a time, so if it has none now, that lock was skipped.
fn Replay.release(edit self, step: Step) {
  if not @locks.any(lock => lock.cell == step.cell) { return }
  @locks.retain(lock => lock.cell != step.cell)
  @made.push(Made { cell: step.cell, author: step.author, record: :release })
}

// Gives the step's cell the number that's wanted, or else changes nothing and returns why not.
fn Replay.try_override(edit self, step: Step, wanted: Int, reason: Str) -> Blocked? {
  if not @has(step.cell) { return Blocked { obstacle: :no_such_cell } }
  if wanted < 0 { return Blocked { obstacle: :below_zero } }
  units = Units.of(wanted) else return Blocked { obstacle: :too_large }
  locked = @locks.map(lock => copy lock.cell)
  after = reconcile.override(@leaves, locked, step.cell, units) catch refusal {
    return blocked_by(refusal, @locks)
  }

  record = records.of_override(@leaves, step.cell, units, reason)
  @made.push(Made { cell: step.cell, author: step.author, record })
  @leaves = after
  none
}

fn Replay.has(self, cell: Cell) -> Bool { @leaves.any(leaf => cell.covers(leaf)) }

// ## Steps that can't be made

fn blocked_by(refusal: reconcile.Refusal, locks: [Lock]) -> Blocked {
  match refusal {
    :locks_in_the_way(cells) => {
      named = Set.of(cells)
      Blocked { obstacle: :locks_in_the_way, locks: locks.filter(lock => named.has(lock.cell)) }
    }
    :too_large => Blocked { obstacle: :too_large }
    :too_many_leaves | :originals_are_final => panic("only a load is refused that way")
  }
}

fn Replay.skip(edit self, step: Step, blocked: Blocked) {
  @skipped.push(Skip { step, obstacle: blocked.obstacle, locks: blocked.locks })
}

// A standing lock gets a second try if all the locks in its way are going to be released.
fn Replay.put_off_or_skip(edit self, step: Step, blocked: Blocked) {
  if not step.is_put_off
      and blocked.obstacle == :locks_in_the_way
      and place_after_releases(blocked.locks, @to_do) is some(at) {
    @to_do.insert(at, Step { ..step, is_put_off: true })
  } else {
    @skip(step, blocked)
  }
}

// Straight after the last of these locks' releases, but behind any that were put off until then
// already. It's none if one of them is never released.
fn place_after_releases(locks: [Lock], to_do: [Step]) -> Size? {
  claim (result is none) == any lock in locks { is_never_released(lock.cell, to_do) }
  claim if result is some(at) { at <= to_do.size }

  var held = Set.of(locks.map(lock => copy lock.cell))
  for at, step in to_do {
    invariant every cell: Cell {
      held.has(cell)
        == (locks.any(lock => lock.cell == cell) and is_never_released(cell, to_do[..at]))
    }

    if held.is_empty() and not step.is_put_off { return at }
    if step.action is :release { _ = held.swap_remove(step.cell) }
  }

  if held.is_empty() { to_do.size } else { none }
}

// ## The terms of the claims

spec fn is_never_released(cell: Cell, steps: [Step]) -> Bool {
  every step in steps { step.cell != cell or step.action is not :release }
}

spec fn is_put_off(step: Step, before: Replay, after: Replay) -> Bool {
  step.action is :lock(_, true)
    and not step.is_put_off
    and identical(after, Replay { ..before, to_do: after.to_do })
    and any at in 0..=before.to_do.size {
      after.to_do == before.to_do[..at] + [Step { ..step, is_put_off: true }] + before.to_do[at..]
    }
}

spec fn is_skipped(step: Step, before: Replay, after: Replay) -> Bool {
  after.skipped.size == before.skipped.size + 1
    and after.skipped[before.skipped.size].step == step
    and after.leaves == before.leaves
    and after.locks == before.locks
    and after.made == before.made
}

spec fn is_made(step: Step, keep: Keep, before: Replay, after: Replay) -> Bool {
  had = units_at(before.leaves, step.cell)
  has = units_at(after.leaves, step.cell)
  after.skipped == before.skipped
    and after.made.size > before.made.size
    and after.made[after.made.size - 1].cell == step.cell
    and after.made[after.made.size - 1].author == step.author
    and match step.action {
      :override(from, to, _) => match keep {
        :number => has == to
        :change => has - had == to - from + before.handed_to(step.cell)
      }
      :lock(units, stands) => has == (if stands { Int(units) } else { had })
        and any lock in after.locks { lock.cell == step.cell }
      :undone_override | :release => false
    }
}
