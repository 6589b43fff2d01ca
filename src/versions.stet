// A version is one whole forecast, with its own numbers, locks and overrides.
import error
import json { Json }
import sql { Row }
import server/db { Page, Tx }
import server/http { Created }
import server/row_ids { Searchable }
import server/verbs { Verbs }
import ./access { Bearer, Editor, Manager, Reader }
import ./inputs { Name, Paging }
import ./routes
import ./waiting/turns

pub fn add_routes(edit router: http.Router<Bearer>) {
  routes.change(edit router, "POST /versions", add_version)
  router.read("GET /versions", list_versions)
  router.query("GET /versions/:version", show_version)
}

pub type State = draft | approved | published
pub State is Json
pub State is Row

// `revision` counts the edits to all of its grids. It's added up when it's read, so that edits to
// different grids share no row.
pub data Version is Json, Row { id: Int, name: Text, state: State, revision: Int }
pub Version is Searchable { skip name }

fn all_versions() -> sql.Rows<Version> {
  """
    select id, name, state, (
      select coalesce(sum(grid.revision), 0)::bigint from {access.grids()}
      where grid.version_id = version.id) as revision
    from {access.versions()}
    """
}

pub fn find(edit tx: Tx, id: Int) -> Version {
  tx.find<Version>(all_versions(), id) else fail no_such_version()
}

// Waits for the edits that are under way, and keeps others out until the commit.
pub fn find_to_decide(edit tx: Tx, manager: Manager, id: Int) -> Version {
  turns.take_alone(edit tx, :version(id))
  _ = tx.one<Int>("select id from {access.versions_for(manager)} where id = {id} for no key update")
    else fail no_such_version()
  find(edit tx, id)
}

// Fails unless the version is a draft, which it then stays until the commit.
pub fn hold_draft(edit tx: Tx, editor: Editor, id: Int) {
  turns.share(edit tx, :version(id))
  held =
    tx.one<State>("select state from {access.versions_to_hold(editor)} where id = {id} for share")
  (held else fail no_such_version()).insist_on_draft()
}

pub fn state_of(edit tx: Tx, id: Int) -> State {
  tx.one<State>("select state from {access.versions()} where id = {id}") else fail no_such_version()
}

pub fn insist_exists(edit tx: Tx, id: Int) { _ = state_of(edit tx, id) }

fn no_such_version() -> error.Error { error.not_found("There's no such version.") }

pub fn State.insist_on_draft(self) {
  claim succeeds == (self == :draft)

  if self != :draft {
    fail error.conflict("That version is {self}, so it can't change.", "not_a_draft")
  }
}

data NewVersion is Json { name: Name }

fn add_version(manager: Manager, edit tx: Tx, new: NewVersion) -> Created<Version> {
  id = tx.execute_one<Int>("""
    insert into {access.versions_for(manager)} (name) values ({new.name})
    on conflict (name) do nothing returning id
    """)
    else fail error.conflict("A version has that name.", "name_taken")

  Created(find(edit tx, id))
}

fn list_versions(_: Reader, paging: Paging) -> Page<Version> {
  db.page<Version>(all_versions(), "id", paging.page())
}

fn show_version(_: Reader, edit tx: Tx, version: Int) -> Version { find(edit tx, version) }
