// Puts a grid's overrides, locks and releases back in the order that they were made.
//
// Each took one revision, but older locks and releases didn't record theirs. They have only the
// time when their transaction began, and an edit can begin before the one that it follows. So a
// time only decides what the other records leave open.
import ./replay { Step }

// An override always has a `revision`.
pub data Event { step: Step, revision: Int?, at: Moment }

pub data LockEvents { lock: Event, release: Event? }

// Both lists are in the order that they were made, and the grid is at `last_revision`.
pub fn in_order(overrides: [Event], locks: [LockEvents], last_revision: Int) -> List<Step> {
  waiting = with_releases(locks)
  var steps = List<Step>(), next = 0
  var taken = 1  // No revision up to this is free. The first is a load.
  var reserved = overrides.sum(override => override.revisions_used())  // by those still to come
  for override in overrides {
    revision = override.revision else panic("an override has a revision")
    free_later = last_revision - revision - (reserved - 1)
    while waiting.get(next) is some(event) and taken + 1 < revision {
      if not event.is_before(override) and waiting.size - next <= free_later { break }
      steps.push(event.step)
      taken = event.revision else (taken + 1)
      next += 1
    }

    steps.push(override.step)
    taken = revision
    reserved -= override.revisions_used()
  }

  steps + waiting[next..].map(event => copy event.step)
}

// An undo isn't a step, but it takes a revision, between its override's and the next one's.
fn Event.revisions_used(self) -> Int {
  if @step.action is :undone_override { 2 } else { 1 }
}

fn Event.is_before(self, other: Event) -> Bool {
  if @revision is some(mine) and other.revision is some(theirs) { return mine < theirs }
  @at < other.at
}

// Whatever the times say, a release comes after its lock, and before its cell is locked again.
fn with_releases(locks: [LockEvents]) -> List<Event> {
  var events = List<Event>(), due = List<Event>()  // `due` is in order.
  for each in locks {
    last = due.find_last_where(release => {
      release.is_before(each.lock) or release.step.cell == each.lock.step.cell
    })

    if last is some(at) {
      events.extend(due[..at + 1])
      due.remove_range(0, at + 1)
    }

    events.push(each.lock)
    if each.release is some(release) {
      due.insert(due.find_where(other => release.is_before(other)) else due.size, release)
    }
  }

  events + due
}
