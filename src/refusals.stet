// Tells a caller why a grid can't be changed as they asked.
import error
import json { Json }
import server/http
import ./cells { CellName }
import ./grid { Cell, max_leaves, max_units }
import ./reconcile { Refusal }
import ./stored { Grid, Key }

pub fn error_for(refusal: Refusal, current: Grid) -> error.Error {
  match refusal {
    :locks_in_the_way(locked) => naming_locks(locked, current)
    :too_large => error.conflict("That would take a total past {max_units} units.", "too_large")
    :originals_are_final => error.conflict(
      "Planners have overridden these forecasts, so their originals can't be corrected.",
      "originals_are_final",
    )
    :too_many_leaves => error.conflict(
      "A family can have at most {max_leaves} forecasts in one region and period.",
      "too_many_cells",
    )
  }
}

pub data NamedLock is Json { item: Text, place: Text, units: Int, locked_by: Text }

pub fn NamedLock.of(key: Key, cell: Cell, units: Int, locked_by: Str) -> NamedLock {
  CellName { item, place } = cells.name_of(key, cell)
  NamedLock { item, place, units, locked_by }
}

data LockRefusal is Json { error: Text, code: Text, locks: List<NamedLock> }

// The kind of attachment that holds an error's whole reply.
const whole_reply: Str = "reply"

fn naming_locks(locked: [Cell], current: Grid) -> error.Error {
  locks = locked.map(cell => {
    NamedLock.of(current.key, cell, current.locks[cell].units, current.locks[cell].locked_by)
  })

  refused = error.conflict("That can't fit around the locks.", "locks_in_the_way")
  reply = LockRefusal { error: refused.public_message(), code: refused.code, locks }
  error.with_attachment(refused, whole_reply, json.encode(reply).into_bytes())
}

// Makes the response for any failure.
pub fn respond(request: http.Request, failure: error.Error) -> http.Response {
  for (kind, reply) in failure.attachments() {
    if kind == whole_reply { return http.json(failure.status, reply.utf8_lossy()) }
  }

  http.json_errors(request, failure)
}
