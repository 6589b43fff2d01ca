// The admin adds accounts, hands out their tokens, and gives planners their regions.
import error
import json { Json }
import sql { Row }
import server/auth
import server/db { Page, Tx }
import server/http
import server/verbs { Verbs }
import ./access { Admin, Bearer, Role }
import ./hierarchy
import ./inputs { Code, Name, Paging }
import ./routes
import ./waiting/turns

pub fn add_routes(edit router: http.Router<Bearer>) {
  routes.change(edit router, "POST /accounts", add_account)
  router.read("GET /accounts", list_accounts)

  // A token is never stored, so a retry can't be sent the same one. It gets a new one.
  routes.change(
    edit router,
    "POST /accounts/:id/token",
    replace_token,
    :account_stop,
    key: :ignored,
  )
  routes.change(edit router, "DELETE /accounts/:id/token", revoke_token, :account_stop)
  routes.change(edit router, "PUT /accounts/:id/regions/:region", grant_region)
  routes.change(edit router, "DELETE /accounts/:id/regions/:region", withdraw_region, :account_stop)
}

data NewAccount is Json { name: Name, role: Role }
data Account is Json, Row { id: Int, name: Text, role: Role }

fn add_account(admin: Admin, edit tx: Tx, new: NewAccount) -> http.Response {
  error.check(new.role != :admin, "There's only one admin.")
  token = auth.new_token()
  account = tx.execute_one<Account>("""
    insert into {access.accounts_for(admin)} (name, role, token_hash)
    values ({new.name}, {new.role}, {token.hash})
    on conflict (name) do nothing returning id, name, role
    """)
    else fail error.conflict("An account has that name.", "name_taken")

  http.json(201, json.encode(account)).with_token("token", token)
}

data ListedAccount is Json, Row { id: Int, name: Text, role: Role, regions: List<Text> }

fn list_accounts(admin: Admin, paging: Paging) -> Page<ListedAccount> {
  rows: sql.Rows<ListedAccount> = """
    select id, name, role, array(
      select planner_region.region from {access.planner_regions_for(admin)}
      where planner_region.planner_id = account.id order by 1) as regions
    from {access.accounts_for(admin)}
    """
  db.page<ListedAccount>(rows, "id", paging.page())
}

// The account's last token stops working.
fn replace_token(admin: Admin, edit tx: Tx, id: Int) -> http.Response {
  turns.take_alone(edit tx, :account(id))
  token = auth.new_token()
  tx.must_change(
    "update {access.accounts_for(admin)} set token_hash = {token.hash} where id = {id}"
  )
  http.json_with_token(201, "token", token)
}

// The account itself stays, since the records name it.
fn revoke_token(admin: Admin, edit tx: Tx, id: Int) {
  turns.take_alone(edit tx, :account(id))
  tx.must_change("update {access.accounts_for(admin)} set token_hash = null where id = {id}")
}

fn grant_region(admin: Admin, edit tx: Tx, id: Int, region: Code) {
  account = error.found(tx.find<Account>(access.accounts_for(admin), id))
  if not hierarchy.is_region(edit tx, region) { fail error.not_found("There's no such region.") }
  if account.role != :planner {
    fail error.conflict("Only planners have regions.", "not_a_planner")
  }

  tx.execute("""
    insert into {access.planner_regions_for(admin)} (planner_id, region) values ({id}, {region})
    on conflict do nothing
    """)
}

fn withdraw_region(admin: Admin, edit tx: Tx, id: Int, region: Code) {
  turns.take_alone(edit tx, :account(id))
  tx.must_change("""
    delete from {access.planner_regions_for(admin)} where planner_id = {id} and region = {region}
    """)
}
