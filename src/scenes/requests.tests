// Sends each kind of request to the server, and reads its reply. Unless a test says otherwise, a
// request is about version 1 and January.
import json
import server/scenarios { Reply, TestClient, as_user }
import /src/main { admin_token }

// ## Replies

// The status of a refusal, and the code that tells a client why.
pub fn refusal(reply: Reply) -> Text { "{reply.status()} {reply.text_at("code")}" }

// A list of cells, as in "cola/north 40, cola/leeds 10", with the fields that are asked for.
pub fn listed(reply: Reply, list: Str, fields: [Str]) -> Text {
  List
    .filled_by(reply.int_at("{list}.size"), i => {
      (item, place) = (reply.text_at("{list}.{i}.item"), reply.text_at("{list}.{i}.place"))
      values = fields.map(field => " " + reply.json_at("{list}.{i}.{field}")).join("")
      "{item}/{place}{values}"
    })
    .join(", ")
}

// The grids that a carry lists.
pub fn statuses(reply: Reply) -> Text {
  List
    .filled_by(reply.int_at("grids.size"), i => {
      ["family", "period", "status"].map(field => reply.text_at("grids.{i}.{field}")).join(" ")
    })
    .join(", ")
}

// The first grid's skipped steps.
pub fn skips(reply: Reply) -> Text { listed(reply, "grids.0.skipped", ["id", "code"]) }

// The first grid's total, before and after a carry.
pub fn totals(reply: Reply) -> (Int, Int) {
  (reply.int_at("grids.0.before"), reply.int_at("grids.0.after"))
}

// ## Accounts

pub fn with_token(name: Str, token: Str) -> TestClient {
  as_user(name).with_header("authorization", "Bearer {token}")
}

pub fn admin() -> TestClient { with_token("admin", admin_token) }

pub fn new_account(name: Str, role: Str) -> Text {
  json.object().put("name", name).put("role", role).finish()
}

// ## Hierarchies and versions

pub fn entry(code: Str) -> Text {
  json.object().put("code", code).put("name", "The {code}").finish()
}

pub fn entry_in(code: Str, level: Str, group: Str) -> Text {
  json.object().put("code", code).put("name", "The {code}").put(level, group).finish()
}

pub fn add_version(client: TestClient, name: Str) -> Reply {
  client.post("/versions", json.object().put("name", name).finish())
}

pub fn decide(client: TestClient, action: Str, revision: Int, version: Int = 1) -> Reply {
  body = json.object().put("action", action).put("revision", revision).finish()
  client.post("/versions/{version}/approvals", body)
}

pub const north_movers: Str = "/versions/1/regions/north/movers"

// ## Forecasts

data TestLeaf is json.Json { product: Text, store: Text, units: Int }

// `cells` is like "cola leeds 10, tea york 40".
pub fn load_of(cells: Str, revision: Int = 0, grid: Str = "drinks/north/jan") -> Text {
  [family, region, period] = grid.split('/').list() else panic("a grid has three names")
  leaves = cells.split(',').map(cell => {
    [product, store, units] = cell.words().list() else panic("a cell has three words")
    TestLeaf { product, store, units: units.to_int() else panic("units are a number") }
  })

  json.object()
    .put("family", family)
    .put("region", region)
    .put("period", period)
    .put("revision", revision)
    .put("cells", leaves)
    .finish()
}

pub const spring_forecasts: Str = "/versions/1/forecasts"

pub fn load(
  client: TestClient,
  cells: Str,
  revision: Int = 0,
  grid: Str = "drinks/north/jan",
  version: Int = 1,
) -> Reply {
  client.post("/versions/{version}/forecasts", load_of(cells, revision, grid))
}

// ## Cells

// `cell` is like "cola/north".
pub fn path_to(cell: Str, period: Str = "jan", version: Int = 1) -> Text {
  "/versions/{version}/cells/{cell}/{period}"
}

pub fn units_of(client: TestClient, cell: Str, period: Str = "jan", version: Int = 1) -> Int {
  client.get(path_to(cell, period, version)).int_at("cell.units")
}

pub fn preview_at(
  client: TestClient,
  cell: Str,
  units: Int,
  period: Str = "jan",
  version: Int = 1,
) -> Reply {
  client.get("{path_to(cell, period, version)}/preview?units={units}")
}

pub fn override_at(
  client: TestClient,
  cell: Str,
  units: Int,
  revision: Int,
  period: Str = "jan",
  version: Int = 1,
  reason: Str? = none,
) -> Reply {
  var body = json.object().put("units", units).put("revision", revision)
  if reason is some(text) { body = body.put("reason", text) }
  client.post("{path_to(cell, period, version)}/overrides", body.finish())
}

fn naming(revision: Int) -> Text { json.object().put("revision", revision).finish() }

pub fn lock(
  client: TestClient,
  cell: Str,
  revision: Int,
  period: Str = "jan",
  version: Int = 1,
) -> Reply {
  client.put("{path_to(cell, period, version)}/lock", naming(revision))
}

pub fn release(
  client: TestClient,
  cell: Str,
  revision: Int,
  period: Str = "jan",
  version: Int = 1,
) -> Reply {
  client.delete("{path_to(cell, period, version)}/lock?revision={revision}")
}

pub fn undo(
  client: TestClient,
  cell: Str,
  revision: Int,
  period: Str = "jan",
  version: Int = 1,
) -> Reply {
  client.post("{path_to(cell, period, version)}/undo", naming(revision))
}

// ## Carries

// What a carry or its preview asks for.
pub data Carry {
  keep: Text = "number",
  from: Int = 1,
  into: Int = 2,
  region: Text = "north",
  family: Text? = none,
  period: Text? = none,
}

pub fn Carry.path(self) -> Text { "/versions/{@into}/regions/{@region}/carry" }

pub fn preview_carry(client: TestClient, asked: Carry = Carry {}) -> Reply {
  var path = "{asked.path()}?from={asked.from}&keep={asked.keep}"
  if asked.family is some(code) { path.add("&family={code}") }
  if asked.period is some(code) { path.add("&period={code}") }
  client.get(path)
}

pub fn send_carry(client: TestClient, revision: Int, asked: Carry = Carry {}) -> Reply {
  var body = json.object().put("from", asked.from).put("keep", asked.keep).put("revision", revision)
  if asked.family is some(code) { body = body.put("family", code) }
  if asked.period is some(code) { body = body.put("period", code) }
  client.post(asked.path(), body.finish())
}
