// Managers load the original forecasts, one grid at a time, and anyone can list the grids.
import error
import json { Json }
import sql { Row }
import server/db { Page, Tx }
import server/http
import server/verbs { Verbs }
import ./access { Bearer, Manager, Reader }
import ./edits
import ./grid { Leaf, Units }
import ./hierarchy
import ./inputs { Code, Paging }
import ./reconcile
import ./refusals
import ./routes
import ./stored { GridFilter, Saved }
import ./versions

pub fn add_routes(edit router: http.Router<Bearer>) {
  router.with(http.Options { max_body: 20_000_000 }, group => {
    routes.change(edit group, "POST /versions/:version/forecasts", load_forecasts)
  })

  router.query("GET /versions/:version/forecasts", list_grids)
}

data NewLeaf is Json { product: Code, store: Code, units: Units }
type NewLeaves = List<NewLeaf> where not it.is_empty(), "can't be empty"
data Load is Json { family: Code, region: Code, period: Code, revision: Int = 0, cells: NewLeaves }

fn load_forecasts(manager: Manager, edit tx: Tx, version: Int, load: Load) -> Saved {
  loaded = load.cells.map(new => {
    Leaf { product: new.product, store: new.store, original: new.units, units: new.units }
  })

  key = stored.Key {
    version_id: version,
    family: load.family,
    region: load.region,
    period: load.period,
  }

  check_leaves(edit tx, key, loaded)
  change = edits.begin_load(edit tx, manager, key, load.revision)
  is_overridden = tx.one<Int>(
    "select id from {access.overrides()} where grid_id = {change.grid.id} limit 1"
  ) is not none
  after = reconcile.load(
    change.grid.leaves,
    change.grid.locks.keys(),
    loaded,
    is_overridden,
  ) catch refusal {
    fail refusals.error_for(refusal, change.grid)
  }

  Saved { revision: change.save(edit tx, after) }
}

// A family or a region that doesn't exist has no members, so it's refused here too.
fn check_leaves(edit tx: Tx, key: stored.Key, leaves: [Leaf]) {
  products = hierarchy.products_of(edit tx, key.family)
  stores = hierarchy.stores_of(edit tx, key.region)
  var seen = Set<grid.Cell>()
  for i, leaf in leaves {
    error.check(
      products.has(leaf.product),
      "cells[{i}]: that product isn't in the family.",
      "unknown_product",
    )
    error.check(
      stores.has(leaf.store),
      "cells[{i}]: that store isn't in the region.",
      "unknown_store",
    )
    error.check(
      not seen.has(leaf.cell()),
      "cells[{i}]: that cell is listed twice.",
      "repeated_cell",
    )
    seen.add(leaf.cell())
  }
}

data ListedGrid is Json, Row {
  family: Text,
  region: Text,
  period: Text,
  revision: Int,
  original: Int,
  units: Int,
}

fn list_grids(
  _: Reader,
  edit tx: Tx,
  version: Int,
  filter: GridFilter,
  paging: Paging,
) -> Page<ListedGrid> {
  versions.insist_exists(edit tx, version)
  tx.page<ListedGrid>(filter.grids_of(version), "region, family, period", paging.page())
}
