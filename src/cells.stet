// Finds a cell by its item, place and period, and shows it with all that's beneath it.
import json { Json }
import server/db { Tx }
import server/http
import server/verbs { Verbs }
import ./access { Bearer, Reader }
import ./grid { Cell, Total, Totals }
import ./hierarchy
import ./inputs { Code }
import ./stored { Grid, Key }

pub fn add_routes(edit router: http.Router<Bearer>) {
  router.query("GET /versions/:version/cells/:item/:place/:period", show_cell)
}

// Returns the grid that a cell is in, and which of its cells it is.
pub fn locate(edit tx: Tx, version: Int, item: Str, place: Str, period: Str) -> (Key, Cell) {
  row = hierarchy.find_item(edit tx, item) else fail stored.no_such_cell()
  column = hierarchy.find_place(edit tx, place) else fail stored.no_such_cell()
  (
    Key { version_id: version, family: row.group_code, region: column.group_code, period },
    Cell { product: row.member, store: column.member },
  )
}

// A cell only exists once a forecast has been loaded at it or beneath it.
pub fn insist_exists(shown: Grid, cell: Cell) {
  if not shown.leaves.any(leaf => cell.covers(leaf)) { fail stored.no_such_cell() }
}

// A cell as callers name it.
pub data CellName is Json { item: Text, place: Text }

pub fn name_of(key: Key, cell: Cell) -> CellName {
  CellName { item: cell.product else key.family, place: cell.store else key.region }
}

data CellView is Json { item: Text, place: Text, original: Int, units: Int, locked: Bool }

fn view_of(shown: Grid, cell: Cell, total: Total) -> CellView {
  CellName { item, place } = name_of(shown.key, cell)
  CellView {
    item,
    place,
    original: total.original,
    units: total.units,
    locked: shown.locks.has(cell),
  }
}

data CellReply is Json { revision: Int, cell: CellView, beneath: List<CellView> }

fn show_cell(
  _: Reader,
  edit tx: Tx,
  version: Int,
  item: Code,
  place: Code,
  period: Code,
) -> CellReply {
  (key, cell) = locate(edit tx, version, item, place, period)
  shown = stored.read(edit tx, key)
  insist_exists(shown, cell)
  totals = Totals.of(shown.leaves)
  CellReply {
    revision: shown.revision,
    cell: view_of(shown, cell, totals.at(cell)),
    beneath: totals.by_cell.filter_map((other, total) => {
      if cell.is_above(other) { view_of(shown, other, total) } else { none }
    }),
  }
}
