// Tells a manager whose overrides moved each family furthest from its original forecast in a
// region.
import error
import json { Json }
import sql { Row, Rows }
import server/db { Page, Tx }
import server/http
import server/verbs { Verbs }
import ./access { Bearer, Grids, Manager }
import ./hierarchy
import ./inputs { Code, Paging }
import ./stored { GridFilter }
import ./versions

pub fn add_routes(edit router: http.Router<Bearer>) {
  router.query("GET /versions/:version/regions/:region/movers", list_movers)
}

// `net` is what a planner's overrides added to the family's total. `away` is how much further from
// its original they left it, period by period, so a rise in one doesn't hide a cut in another.
data Mover is Json, Row { planner: Text, overrides: Int, net: Int, away: Int }

data FamilyTotal is Row { family: Text, original: Int, units: Int }

data FamilyReport is Json {
  family: Text,
  original: Int,
  units: Int,
  furthest: List<Text>,
  planners: List<Mover>,
}

data PeriodFilter is http.Query { period: Code? = none }

fn list_movers(
  _: Manager,
  edit tx: Tx,
  version: Int,
  region: Code,
  filter: PeriodFilter,
  paging: Paging,
) -> Page<FamilyReport> {
  versions.insist_exists(edit tx, version)
  if not hierarchy.is_region(edit tx, region) { fail error.not_found("There's no such region.") }

  grids = GridFilter { region, period: filter.period }.grids_of(version)
  totals: Rows<FamilyTotal> = """
    select family, sum(original)::bigint as original, sum(units)::bigint as units
    from {grids} group by family
    """
  page = tx.page<FamilyTotal>(totals, "family", paging.page())
  movers = movers_in(edit tx, grids, page.items.map(total => copy total.family))
  items = page.items.map(total => {
    planners = movers.filter(each => each.family == total.family).map(each => copy each.mover)
    FamilyReport {
      family: total.family,
      original: total.original,
      units: total.units,
      furthest: furthest(planners),
      planners,
    }
  })

  Page { items, next: page.next }
}

data FamilyMover is Row { family: Text, mover: Mover }

// Only leaves beneath an override move, so it changes the family's total by just what it changes
// its own cell. An undo takes back just that much, so the two are left out together.
fn movers_in(edit tx: Tx, grids: Rows<Grids>, families: [Text]) -> List<FamilyMover> {
  tx.all<FamilyMover>("""
    select family, person.name as planner, count(*) as overrides, sum(after - before)::bigint as net,
      sum(abs(drift_before + after - before) - abs(drift_before))::bigint as away
    from {access.overrides()}
    join {grids} on grid.id = override.grid_id
    join {access.people()} person on person.id = override.planner_id
    where family = any({families})
      and not exists (select 1 from {access.undos()} where override_id = override.id)
    group by family, person.name order by away desc, planner
    """)
}

// Everyone who ties for first. That's nobody if no one moved the family away at all.
fn furthest(movers: [Mover]) -> List<Text> {
  most = movers.map(mover => mover.away).max() else return []
  movers.filter(mover => mover.away == most and most > 0).map(mover => copy mover.planner)
}
