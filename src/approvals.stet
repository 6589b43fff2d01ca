// Managers approve versions, send them back and publish them. Each decision is recorded.
import error
import json { Json }
import sql { Row }
import server/db { Page, Tx }
import server/http
import server/verbs { Verbs }
import ./access { Bearer, Manager, Reader }
import ./inputs { Paging }
import ./routes
import ./versions { State, Version }

pub fn add_routes(edit router: http.Router<Bearer>) {
  routes.change(edit router, "POST /versions/:version/approvals", decide, :version_stop)
  router.query("GET /versions/:version/approvals", list_decisions)
  router.query("GET /published", show_published)
}

type Action = approve | reopen | publish
Action is Json
Action is Row

table state_after(state: State, action: Action) -> State? {
  :draft    | :approve => :approved
  :approved | :reopen  => :draft
  :approved | :publish => :published
  _         | _        => none
}

// Nothing is published without being approved, and what's published stays so.
claim every state: State, action: Action {
  state == :approved or state_after(state, action) != :published
}

claim every action: Action { state_after(:published, action) is none }

// `revision` is the version's, as the manager saw it, so that they can't approve unseen edits.
data Decision is Json { action: Action, revision: Int }

fn decide(manager: Manager, edit tx: Tx, version: Int, decision: Decision) -> Version {
  current = versions.find_to_decide(edit tx, manager, version)
  state = state_after(current.state, decision.action) else fail error.conflict(
    "You can't {decision.action} a version in the state {current.state}.",
    "wrong_state",
  )

  if current.revision != decision.revision {
    fail error.conflict(
      "That version is at revision {current.revision}, and not {decision.revision}. Read it again.",
      "stale_revision",
    )
  }

  if current.revision == 0 {
    fail error.conflict("That version has no forecasts.", "empty_version")
  }

  tx.must_change("update {access.versions_for(manager)} set state = {state} where id = {version}")
  tx.execute("""
    insert into {access.approvals_for(manager)} (version_id, action, revision, manager_id)
    values ({version}, {decision.action}, {current.revision}, {manager.id})
    """)

  Version { ..current, state }
}

data ListedDecision is Json, Row {
  id: Int,
  action: Action,
  revision: Int,
  manager: Text,
  made_at: Moment,
}

fn list_decisions(_: Reader, edit tx: Tx, version: Int, paging: Paging) -> Page<ListedDecision> {
  versions.insist_exists(edit tx, version)
  rows: sql.Rows<ListedDecision> = """
    select approval.id, action, revision, person.name as manager, made_at
    from {access.approvals()} join {access.people()} person on person.id = approval.manager_id
    where version_id = {version}
    """
  tx.page<ListedDecision>(rows, "id", paging.page())
}

// The version that was published last.
fn show_published(_: Reader, edit tx: Tx) -> Version {
  id = tx.one<Int>(
    "select version_id from {access.approvals()} where action = 'publish' order by id desc limit 1"
  )

  versions.find(edit tx, id else fail error.not_found("No version has been published."))
}
