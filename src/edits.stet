// The ways in which a change to a grid begins.
import server/db { Tx }
import ./access { Planner }
import ./cells
import ./grid { Cell }
import ./stored { Edit }

// For a planner's edit of one cell, which they decided on from the revision `seen`. It's left to
// the caller to check that the cell has a forecast, since a release only needs it to have a lock.
pub fn begin_at_cell(
  edit tx: Tx,
  planner: Planner,
  version: Int,
  item: Str,
  place: Str,
  period: Str,
  seen: Int,
) -> (Edit, Cell) {
  (key, cell) = cells.locate(edit tx, version, item, place, period)
  editor = planner.editing(edit tx, key.region)
  (stored.begin_edit(edit tx, editor, key, seen), cell)
}
