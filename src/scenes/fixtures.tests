// Sets up the people, the hierarchies and the grids that tests begin from.
import server/scenarios { Reply, TestClient }
import ./requests {
  Carry, add_version, admin, entry, entry_in, listed, load, lock, new_account, override_at, path_to,
  preview_carry, send_carry, with_token,
}

pub fn add_account(name: Str, role: Str) -> TestClient {
  with_token(name, admin().post("/accounts", new_account(name, role)).text_at("token"))
}

pub fn add_planner(name: Str, region: Str = "north") -> TestClient {
  added = admin().post("/accounts", new_account(name, "planner"))
  expect admin().put("/accounts/{added.int_at("id")}/regions/{region}", "").status() == 204
  with_token(name, added.text_at("token"))
}

// Returns the manager who added them.
pub fn add_hierarchies() -> TestClient {
  meg = add_account("meg", "manager")
  for (family, products) in [("drinks", "cola tea"), ("snacks", "nuts")] {
    expect meg.post("/families", entry(family)).status() == 201
    for product in products.words() {
      expect meg.post("/products", entry_in(product, "family", family)).status() == 201
    }
  }

  for (region, stores) in [("north", "leeds york"), ("south", "bath")] {
    expect meg.post("/regions", entry(region)).status() == 201
    for store in stores.words() {
      expect meg.post("/stores", entry_in(store, "region", region)).status() == 201
    }
  }

  meg
}

// Starts version 1, with drinks in the north in January at revision 1. Returns its manager.
//
//             leeds  york
//     cola       10    30
//     tea        20    40
pub fn add_draft() -> TestClient {
  meg = add_hierarchies()
  expect add_version(meg, "Spring").status() == 201
  cells = "cola leeds 10, cola york 30, tea leeds 20, tea york 40"
  expect load(meg, cells).int_at("revision") == 1
  meg
}

// ## Several versions

// Cy carries from version 1 into version 2, unless a test says otherwise.
pub data Team { meg: TestClient, ann: TestClient, bob: TestClient, cy: TestClient }

// `rows` has cola's numbers and then tea's, in leeds and then york. A dash has no forecast.
pub fn load_rows(meg: TestClient, version: Int, rows: Str, period: Str = "jan", revision: Int = 0) {
  numbers = rows.replace(",", "").words().list()
  var cells = List<Text>()
  for i, cell in ["cola leeds", "cola york", "tea leeds", "tea york"] {
    if numbers[i] != "-" { cells.push("{cell} {numbers[i]}") }
  }

  expect load(meg, cells.join(", "), revision, "drinks/north/{period}", version).status() == 200
}

pub const old_rows: Str = "100 100, 300 300"

pub fn add_team() -> Team {
  meg = add_hierarchies()
  for name in ["Spring", "Summer", "Autumn"] { expect add_version(meg, name).status() == 201 }

  Team { meg, ann: add_planner("ann"), bob: add_planner("bob"), cy: add_planner("cy") }
}

pub fn add_cycles(new_rows: Str) -> Team {
  team = add_team()
  load_rows(team.meg, 1, old_rows)
  load_rows(team.meg, 2, new_rows)
  team
}

// In version 1, Ann raises cola from 200 to 300, and then Bob the total from 900 to 1,050. That
// leaves revision 3.
pub fn Team.override_totals(self, period: Str = "jan") {
  expect override_at(@ann, "cola/north", 300, 1, period, reason: "Heat").status() == 201
  expect override_at(@bob, "drinks/north", 1050, 2, period).status() == 201
}

// In version 1, Ann locks cola in leeds at 100, and then Bob raises the total from 800 to 940. That
// leaves revision 3.
pub fn add_locked_cycles() -> Team {
  team = add_cycles("130 100, 200 200")
  expect lock(team.ann, "cola/leeds", 1).status() == 200
  expect override_at(team.bob, "drinks/north", 940, 2).status() == 201
  team
}

// The revision that a carry would have to name now.
pub fn Team.previewed(self, asked: Carry = Carry {}) -> Int {
  preview_carry(@cy, asked).int_at("revision")
}

// Previews a carry and then makes it, which has to do what the preview said.
pub fn Team.carry(self, keep: Str, from: Int = 1, into: Int = 2) -> Reply {
  source = @cy.get("/versions/{from}").body
  asked = Carry { keep, from, into }
  preview = preview_carry(@cy, asked)
  reply = send_carry(@cy, preview.int_at("revision"), asked)
  expect reply.status() == 200 and reply.json_at("grids") == preview.json_at("grids")
  expect @cy.get("/versions/{from}").body == source
  reply
}

// ## What a team sees

// A grid's numbers, as `load_rows` takes them.
pub fn Team.rows(self, version: Int = 2, period: Str = "jan") -> Text {
  ["cola", "tea"]
    .map(
      product => ["leeds", "york"]
        .map(store => {
          reply = @cy.get(path_to("{product}/{store}", period, version))
          if reply.status() == 404 { "-" } else { reply.json_at("cell.units") }
        })
        .join(" ")
    )
    .join(", ")
}

pub fn Team.overrides(self, version: Int = 2) -> Text {
  listed(@cy.get("/versions/{version}/overrides"), "items", ["before", "after", "planner"])
}

pub fn Team.locks(self, version: Int = 2) -> Text {
  listed(@cy.get("/versions/{version}/locks"), "items", ["units", "locked_by"])
}

pub fn Team.undoers(self) -> Text {
  listed(@cy.get("/versions/1/overrides"), "items", ["before", "after", "planner", "undone_by"])
}
