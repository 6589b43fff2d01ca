// The ways in which a change to a grid begins. Each keeps the version a draft until the commit, and
// takes its turn with any carry, before it locks the grid and checks the revision.
import server/db { Tx }
import ./access { Editor, Manager, Planner }
import ./cells
import ./grid { Cell }
import ./stored { Edit, GridFilter, Key }
import ./versions
import ./waiting/retries { Delay }
import ./waiting/spans

// For a planner's edit of one cell, which they decided on from the revision `seen`. It's left to
// the caller to check that the cell has a forecast, since a release only needs it to have a lock.
pub fn begin_at_cell(
  edit tx: Tx,
  planner: Planner,
  version: Int,
  item: Str,
  place: Str,
  period: Str,
  seen: Int,
) -> (Edit, Cell) {
  (key, cell) = cells.locate(edit tx, version, item, place, period)
  editor = planner.editing(edit tx, key.region)
  (begin(edit tx, editor, key, seen), cell)
}

// For a manager's load, which adds the grid if it isn't there.
pub fn begin_load(edit tx: Tx, manager: Manager, key: Key, seen: Int) -> Edit {
  claim if succeeds { result.grid.revision == seen }
  claim stored.read never called

  editor = manager.loading(key.region)
  versions.insist_exists(edit tx, key.version_id)
  is_new = stored.create(edit tx, editor, key)
  if not is_new { return begin(edit tx, editor, key, seen) }

  // No carry has a new grid, so this waits for none. It takes its turn if it can, so that one which
  // comes now waits for it.
  versions.hold_draft(edit tx, editor, key.version_id)
  _ = spans.share(edit tx, key)
  stored.begin_edit(edit tx, editor, key, seen)
}

fn begin(edit tx: Tx, take editor: Editor, key: Key, seen: Int) -> Edit {
  claim if succeeds { result.grid.revision == seen }

  // That would read the cells without checking the revision first.
  claim stored.read never called

  versions.hold_draft(edit tx, editor, key.version_id)
  if not spans.share(edit tx, key) {
    stored.insist_exists(edit tx, key)  // Waiting wouldn't help an edit of a grid that isn't there.
    fail Delay.carry.failure()
  }

  stored.begin_edit(edit tx, editor, key, seen)
}

// A carry's hold on its grids, and on the draft that it's into.
pub check Held {}

pub fn hold_grids(edit tx: Tx, editor: Editor, filter: GridFilter, from: Int, into: Int) -> Held {
  versions.hold_draft(edit tx, editor, into)
  spans.take_alone(edit tx, editor, filter, from, into)
  Held {}
}

// For one of the grids that are held.
pub fn Held.begin_edit(self, edit tx: Tx, take editor: Editor, key: Key, seen: Int) -> Edit {
  claim if succeeds { result.grid.revision == seen }

  stored.begin_edit(edit tx, editor, key, seen)
}
