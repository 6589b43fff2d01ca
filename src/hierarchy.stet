// The two hierarchies: products in families, and stores in regions. An "item" is a product or a
// family, and a "place" is a store or a region. Nothing here is ever moved or deleted, so a total
// always stands for the same cells.
import error
import json { Json }
import sql { Row }
import server/db { Page, Tx }
import server/http { Created }
import server/row_ids { Searchable }
import server/verbs { Verbs }
import ./access { Bearer, Manager, Reader }
import ./inputs { Code, Name, Paging }
import ./routes

pub fn add_routes(edit router: http.Router<Bearer>) {
  routes.change(edit router, "POST /families", add_family)
  routes.change(edit router, "POST /products", add_product)
  routes.change(edit router, "POST /regions", add_region)
  routes.change(edit router, "POST /stores", add_store)
  router.read("GET /families", list_families)
  router.read("GET /products", list_products)
  router.read("GET /regions", list_regions)
  router.read("GET /stores", list_stores)
}

// A family or a region.
data Group is Json, Row { code: Code, name: Name }
data Product is Json, Row { code: Code, name: Name, family: Code }
data Store is Json, Row { code: Code, name: Name, region: Code }

Group is Searchable {
  skip code
  skip name
}

Product is Searchable {
  skip code
  skip name
  skip family
}

Store is Searchable {
  skip code
  skip name
  skip region
}

// Where a code stands in its hierarchy. `member` is the product or the store, and is none if the
// code names the whole group.
pub data Position is Row { group_code: Text, member: Text? }

pub fn find_item(edit tx: Tx, code: Str) -> Position? {
  tx.one<Position>("""
    select code as group_code, null as member from {access.families()} where code = {code}
    union all select family, code from {access.products()} where code = {code}
    """)
}

pub fn find_place(edit tx: Tx, code: Str) -> Position? {
  tx.one<Position>("""
    select code as group_code, null as member from {access.regions()} where code = {code}
    union all select region, code from {access.stores()} where code = {code}
    """)
}

pub fn is_family(edit tx: Tx, code: Str) -> Bool {
  find_item(edit tx, code) is some(found) and found.member is none
}

pub fn is_region(edit tx: Tx, code: Str) -> Bool {
  find_place(edit tx, code) is some(found) and found.member is none
}

pub fn products_of(edit tx: Tx, family: Str) -> Set<Text> {
  Set.of(tx.all<Text>("select code from {access.products()} where family = {family}"))
}

pub fn stores_of(edit tx: Tx, region: Str) -> Set<Text> {
  Set.of(tx.all<Text>("select code from {access.stores()} where region = {region}"))
}

// A cell is named by codes alone, so a product can't share one with a family, nor a store with a
// region.
fn insist_unused(found: Position?) {
  if found is not none { fail error.conflict("That code is in use.", "code_taken") }
}

fn add_family(manager: Manager, edit tx: Tx, new: Group) -> Created<Group> {
  insist_unused(find_item(edit tx, new.code))
  tx.insert(access.families_for(manager), new)
  Created(new)
}

fn add_product(manager: Manager, edit tx: Tx, new: Product) -> Created<Product> {
  error.check(is_family(edit tx, new.family), "There's no such family.", "unknown_family")
  insist_unused(find_item(edit tx, new.code))
  tx.insert(access.products_for(manager), new)
  Created(new)
}

fn add_region(manager: Manager, edit tx: Tx, new: Group) -> Created<Group> {
  insist_unused(find_place(edit tx, new.code))
  tx.insert(access.regions_for(manager), new)
  Created(new)
}

fn add_store(manager: Manager, edit tx: Tx, new: Store) -> Created<Store> {
  error.check(is_region(edit tx, new.region), "There's no such region.", "unknown_region")
  insist_unused(find_place(edit tx, new.code))
  tx.insert(access.stores_for(manager), new)
  Created(new)
}

fn list_families(_: Reader, paging: Paging) -> Page<Group> {
  db.page<Group>(access.families(), "code", paging.page())
}

data ProductFilter is http.Query { family: Code? = none }

fn list_products(_: Reader, filter: ProductFilter, paging: Paging) -> Page<Product> {
  var rows = access.products()
  if filter.family is some(family) { rows = rows.where("family = {family}") }
  db.page<Product>(rows, "code", paging.page())
}

fn list_regions(_: Reader, paging: Paging) -> Page<Group> {
  db.page<Group>(access.regions(), "code", paging.page())
}

data StoreFilter is http.Query { region: Code? = none }

fn list_stores(_: Reader, filter: StoreFilter, paging: Paging) -> Page<Store> {
  var rows = access.stores()
  if filter.region is some(region) { rows = rows.where("region = {region}") }
  db.page<Store>(rows, "code", paging.page())
}
