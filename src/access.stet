// Who is calling, and which rows they may reach. A statement takes each table from one of these
// functions. Anyone who's signed in may read the forecasts, so a function for reading takes no
// caller, and one for writing takes the proof that its caller may.
import error
import json { Json }
import keys
import sql { Everyone, Row, Rows, Writable }
import server/auth
import server/db { Tx }
import server/http { SignedIn }
import server/tables
import server/verbs { NoDatabase }
import ./waiting/turns

// ## Callers

// The library knows a role by its position here. They aren't ranks: a manager can't do a planner's
// work, and the admin only looks after accounts.
pub type Role = viewer | planner | manager | admin
pub Role is Json
pub Role is Row

// The first migration adds this account.
const admin_id = 1

// Whoever sent a request, and the token that they sent. The admin's isn't stored, so has no hash.
pub type Bearer { id: Int, token_hash: [u8; 32]? }

fn Bearer.account(self) -> Text { "{@id}" }

data TokenOwner is Row { id: Int, role: Role }

// The admin's token is a setting. Every other is stored, as its hash.
pub fn sign_in(request: http.SignInRequest, admin_token: keys.Key) -> auth.SignIn<Bearer> {
  proof = auth.verify_key("ADMIN_TOKEN", request.bearer(), admin_token) catch e {
    return auth.key_unavailable(e)
  }

  if proof is not none {
    admin = Bearer { id: admin_id, token_hash: none }
    return auth.by_proof_lookup_with_id(proof, _ => :found(admin, Int(Role.admin)), Bearer.account)
  }

  auth.by_hash_with_id(request.bearer(), find_bearer, Bearer.account)
}

fn find_bearer(take hash: [u8; 32]) -> auth.LookupResult<Bearer> {
  owner = Accounts.whole().find_by_token<TokenOwner>("token_hash", hash) else return :unknown
  :found(Bearer { id: owner.id, token_hash: hash }, Int(owner.role))
}

// `sign_in` may have run a while ago, before the request's body arrived.
fn Bearer.insist_token_stands(self, edit tx: Tx) {
  hash = @token_hash else return
  _ = tx.one<Int>("select id from {Accounts.rows()} where id = {@id} and token_hash = {hash}")
    else fail error.new(401, "That token has been revoked or replaced.", code: "token_revoked")
}

// An account's role never changes, so the one that `sign_in` read is still right.
fn insist_on(role: Role, caller: SignedIn<Bearer>) {
  if caller.role != Int(role) {
    fail error.forbidden("That needs the {role} role.", "wrong_role")
  }
}

// Returns the caller's account. A write then keeps its token and regions until the commit.
fn admit_as(role: Role, caller: SignedIn<Bearer>, edit tx: Tx) -> Int {
  insist_on(role, caller)
  bearer = caller.id
  turns.share(edit tx, :account(bearer.id))
  bearer.insist_token_stands(edit tx)
  bearer.id
}

// Anyone who's signed in.
pub check Reader {}

pub Reader is verbs.Caller<Bearer> {
  checks = ["token"]
  may_write = false
  fn admit(take by: SignedIn<Bearer>, _given: (), edit tx: Tx) -> Reader {
    by.id.insist_token_stands(edit tx)
    Reader {}
  }
}

pub check Admin {}

pub Admin is verbs.Caller<Bearer> {
  checks = ["admin"]
  fn admit(take by: SignedIn<Bearer>, _given: (), edit _tx: NoDatabase) -> Admin {
    insist_on(:admin, by)
    Admin {}
  }
}

pub check Manager { pub readonly id: Int }

pub Manager is verbs.Caller<Bearer> {
  checks = ["token", "manager"]
  fn admit(take by: SignedIn<Bearer>, _given: (), edit tx: Tx) -> Manager {
    Manager { id: admit_as(:manager, by, edit tx) }
  }
}

pub check Planner { pub readonly id: Int }

pub Planner is verbs.Caller<Bearer> {
  checks = ["token", "planner"]
  fn admit(take by: SignedIn<Bearer>, _given: (), edit tx: Tx) -> Planner {
    Planner { id: admit_as(:planner, by, edit tx) }
  }
}

// Someone who may change one region's grids.
pub check Editor { pub readonly id: Int, pub readonly region: Text }

// A manager loads the original forecasts for any region.
pub fn Manager.loading(self, region: Str) -> Editor { Editor { id: @id, region } }

// A planner works only in the regions that they have now. They keep this one until the commit, so
// that no edit lands after its withdrawal has been answered.
pub fn Planner.editing(self, edit tx: Tx, region: Str) -> Editor {
  granted = tx.one<Text>("select region from {@grant_of(region)} for share")
  Editor { id: @id, region: granted else fail not_your_region() }
}

// This is for a preview, whose transaction can't take a lock.
pub fn Planner.insist_has_region(self, edit tx: Tx, region: Str) {
  _ = tx.one<Text>("select region from {@grant_of(region)}") else fail not_your_region()
}

fn Planner.grant_of(self, region: Str) -> Writable<PlannerRegions, Everyone> {
  PlannerRegions.rows().where("planner_id = {@id} and region = {region}")
}

fn not_your_region() -> error.Error {
  error.forbidden("That isn't one of your regions.", "not_your_region")
}

// ## Tables

pub type Accounts {}

Accounts is tables.Shared {
  name = "account"
  fixed = ["name", "role"]
}

// What the records show of an account.
pub data Person is Row { id: Int, name: Text }

pub fn people() -> Rows<Person> { "select id, name from {Accounts.rows()}" }

// This leaves out the admin's own account, whose only token is the setting.
pub fn accounts_for(_: Admin) -> Writable<Accounts, Everyone> {
  Accounts.rows().restrict_to("role <> 'admin'")
}

pub type Families {}

Families is tables.Shared {
  name = "family"
  fixed = ["code"]
}

pub fn families() -> Rows<Families> { Families.rows().read_only() }
pub fn families_for(_: Manager) -> Writable<Families, Everyone> { Families.rows() }

pub type Products {}

Products is tables.Shared {
  name = "product"
  fixed = ["code", "family"]
}

pub fn products() -> Rows<Products> { Products.rows().read_only() }
pub fn products_for(_: Manager) -> Writable<Products, Everyone> { Products.rows() }

pub type Regions {}

Regions is tables.Shared {
  name = "region"
  fixed = ["code"]
}

pub fn regions() -> Rows<Regions> { Regions.rows().read_only() }
pub fn regions_for(_: Manager) -> Writable<Regions, Everyone> { Regions.rows() }

pub type Stores {}

Stores is tables.Shared {
  name = "store"
  fixed = ["code", "region"]
}

pub fn stores() -> Rows<Stores> { Stores.rows().read_only() }
pub fn stores_for(_: Manager) -> Writable<Stores, Everyone> { Stores.rows() }

pub type PlannerRegions {}
PlannerRegions is tables.Shared { name = "planner_region" }

pub fn planner_regions_for(_: Admin) -> Writable<PlannerRegions, Everyone> { PlannerRegions.rows() }

pub type Versions {}
Versions is tables.Shared { name = "version" }

pub fn versions() -> Rows<Versions> { Versions.rows().read_only() }

// Taking a lock needs writable rows. This is for nothing else.
pub fn versions_to_hold(_: Editor) -> Writable<Versions, Everyone> { Versions.rows() }

pub fn versions_for(_: Manager) -> Writable<Versions, Everyone> { Versions.rows() }

pub type Grids {}

Grids is tables.Shared {
  name = "grid"
  fixed = ["version_id", "family", "region", "period"]
}

pub fn grids() -> Rows<Grids> { Grids.rows().read_only() }

pub fn grids_for(editor: Editor) -> Writable<Grids, Everyone> {
  Grids.rows().restrict_to("region = {editor.region}")
}

pub type Forecasts {}

Forecasts is tables.Shared {
  name = "forecast"
  fixed = ["grid_id", "product", "store"]
}

pub fn forecasts() -> Rows<Forecasts> { Forecasts.rows().read_only() }
pub fn forecasts_for(_: Editor) -> Writable<Forecasts, Everyone> { Forecasts.rows() }

pub type Overrides {}
Overrides is tables.Shared { name = "override" }

pub fn overrides() -> Rows<Overrides> { Overrides.rows().read_only() }
pub fn overrides_for(_: Planner) -> Writable<Overrides, Everyone> { Overrides.rows() }

pub type Undos {}
Undos is tables.Shared { name = "undo" }

pub fn undos() -> Rows<Undos> { Undos.rows().read_only() }
pub fn undos_for(_: Planner) -> Writable<Undos, Everyone> { Undos.rows() }

pub type Locks {}

Locks is tables.Shared {
  name = "cell_lock"
  fixed = ["grid_id", "product", "store", "units"]
}

pub fn locks() -> Rows<Locks> { Locks.rows().read_only() }
pub fn locks_for(_: Planner) -> Writable<Locks, Everyone> { Locks.rows() }

pub type Approvals {}
Approvals is tables.Shared { name = "approval" }

pub fn approvals() -> Rows<Approvals> { Approvals.rows().read_only() }
pub fn approvals_for(_: Manager) -> Writable<Approvals, Everyone> { Approvals.rows() }
