// What the database refuses, even from a route with a bug.
import sql
import /src/main { with_server }
import ./fixtures { add_cycles, add_draft, add_planner, add_team, old_rows }
import ./raw_sql { forced }
import ./requests { add_version, decide, entry_in, load, lock, override_at, release, units_of }

with main

// Edits the grid as a route does, but with no checks.
fn raw_edit(cola_in_york: Int, total: Int, revision: Int) -> List<Sql> {
  [
    "update grid set revision = {revision}, units = {total}",
    "update forecast set units = {cola_in_york} where product = 'cola' and store = 'york'",
  ]
}

test "the database refuses a wrong total, a lost update, a moved lock and a late edit" {
  with_server(() => {
    (meg, ann) = (add_draft(), add_planner("ann"))
    expect forced(raw_edit(31, 100, revision: 2)) == "totals_are_right"
    expect forced(raw_edit(31, 101, revision: 1)) == "edits_take_turns"
    expect forced(raw_edit(31, 101, revision: 2)) == "saved"

    var revision = 2
    for cell in ["cola/york", "cola/north", "drinks/york", "drinks/north"] {
      expect lock(ann, cell, revision).status() == 200
      expect forced(raw_edit(32, 102, revision + 2)) == "locked_numbers_stay"
      expect release(ann, cell, revision + 1).status() == 200
      revision += 2
    }

    expect decide(meg, "approve", revision).status() == 200
    expect forced(raw_edit(32, 102, revision + 1)) == "only_drafts_change"
  })
}

const next_revision: Sql = "update grid set revision = revision + 1"

test "the database refuses a write to a grid's rows that's no part of an edit" {
  with_server(() => {
    (meg, ann) = (add_draft(), add_planner("ann"))
    expect lock(ann, "tea/york", 1).status() == 200
    for action in ["approve", "publish"][..each(0..3)] {
      expect decide(meg, action, 2).status() == 200
    }

    strays: List<Sql> = [
      "update forecast set units = 31 where units = 30",
      "update forecast set units = 30 - units where store = 'leeds'",  // This keeps the total.
      "update forecast set original = 30 - original where store = 'leeds'",
      "insert into forecast values (1, 'nuts', 'york', 0, 0)",
      "delete from forecast where units = 10",
      "insert into cell_lock (grid_id, units, locker_id) values (1, 100, 3)",
      "update cell_lock set releaser_id = 3, released_at = now()",
      "insert into override values (1, 1, 2, 3, null, null, 100, 100, 0, '')",
    ]
    for statement in strays { expect forced([statement]) == "writes_are_edits" }
  })
}

test "the database refuses an edit that rewrites a lock or a record, or moves a grid" {
  with_server(() => {
    (meg, ann) = (add_draft(), add_planner("ann"))
    expect lock(ann, "cola/leeds", 1).status() == 200
    expect override_at(ann, "tea/york", 50, 2).status() == 201
    expect add_version(meg, "Summer").status() == 201
    cases: List<(Sql, Text)> = [
      ("update forecast set units = 30 - units where store = 'leeds'", "locked_numbers_stay"),
      ("update cell_lock set product = 'tea', units = 20", "lock_is_only_released"),
      ("update cell_lock set locked_revision = 9", "lock_keeps_its_place"),
      ("update cell_lock set released_revision = 9", "lock_keeps_its_place"),
      ("update cell_lock set carrier_id = 3, carried_from = 2", "lock_keeps_its_carrier"),
      ("delete from cell_lock", "lock_is_kept"),
      ("update override set planner_id = 2", "override_is_final"),
      ("delete from override", "override_is_kept"),
      ("update grid set revision = revision + 1, version_id = 2", "grid_stays_put"),
      ("update product set family = 'snacks'", "product_stays_put"),
      ("update store set region = 'south'", "store_stays_put"),
      ("update cell_lock set releaser_id = 3, released_at = now()", "saved"),
      ("update cell_lock set releaser_id = 2", "lock_is_only_released"),
    ]
    for (statement, expected) in cases { expect forced([next_revision, statement]) == expected }
  })
}

fn record_undo(override: Int, grid: Int = 1) -> Sql {
  "insert into undo values ({override}, {grid}, 9, 3)"
}

test "the database only records an undo of a grid's latest override by hand, and keeps it" {
  with_server(() => {
    team = add_cycles(old_rows)
    team.override_totals()
    _ = team.carry("number")
    expect forced([record_undo(2)]) == "writes_are_edits"
    cases: List<(Sql, Text)> = [
      (record_undo(1), "undo_goes_one_back"),
      (record_undo(2, grid: 2), "undo_goes_one_back"),
      (record_undo(4, grid: 2), "undo_goes_one_back"),
      (record_undo(2), "saved"),
      ("update undo set undoer_id = 4", "undo_is_final"),
      ("delete from undo", "undo_is_kept"),
    ]
    for (statement, expected) in cases { expect forced([next_revision, statement]) == expected }
    expect forced([next_revision, record_undo(2)]) != "saved"
  })
}

test "the database refuses to truncate the forecasts or the records" {
  with_server(() => {
    _ = add_draft()
    names: List<Sql> = ["forecast", "override", "undo", "cell_lock", "approval"]
    for name in names { expect forced(["truncate {name}"]) == "it failed" }
    expect forced(["truncate override cascade"]) == "it failed"
    expect forced(["truncate planner_region"]) == "saved"  // No rule is about this table.
  })
}

test "no two accounts have one token" {
  with_server(() => {
    _ = add_team()
    expect forced(["update account set token_hash = 'x' where id = 3"]) == "saved"
    expect forced(["update account set token_hash = 'x' where id = 4"]) != "saved"
  })
}

const check_now: Sql = "set constraints all immediate"

test "the database keeps a lock from a program that has its rules checked early" {
  with_server(() => {
    (_, ann) = (add_draft(), add_planner("ann"))
    expect lock(ann, "cola/leeds", 1).status() == 200
    exchange: Sql = "update forecast set units = 30 - units where store = 'leeds'"
    expect forced([check_now, next_revision, exchange]) != "saved"
    expect units_of(ann, "cola/leeds") == 10
  })
}

test "whenever the database checks its rules, an edit is only saved if its locks and totals hold" {
  with_server(() => {
    (meg, ann) = (add_draft(), add_planner("ann"))
    expect meg.post("/products", entry_in("milk", "family", "drinks")).status() == 201
    expect lock(ann, "cola/leeds", 1).status() == 200
    writes: List<(Sql, Bool)> = [
      ("update forecast set units = 30 - units where store = 'leeds'", false),
      ("update forecast set units = 31 where units = 30", false),
      ("update forecast set original = 31 where units = 30", false),
      ("insert into forecast values (1, 'milk', 'york', 1, 1)", false),
      ("delete from forecast where units = 40", false),
      ("insert into cell_lock (grid_id, units, locker_id) values (1, 99, 3)", false),
      ("update forecast set units = 70 - units where store = 'york'", true),
    ]
    for (write, is_sound) in writes {
      for at in 0..=2 {
        var statements: List<Sql> = [next_revision, write]
        statements.insert(at, check_now)
        expect (forced(statements) == "saved") == is_sound
      }
    }
  })
}

test "the database lets nothing into a published version, or out of it" {
  with_server(() => {
    meg = add_draft()
    for action in ["approve", "publish"] { expect decide(meg, action, 1).status() == 200 }
    expect add_version(meg, "Summer").status() == 201
    expect load(meg, "nuts york 0, nuts leeds 0", 0, "snacks/north/jan", version: 2).status() == 200
    edit_draft: Sql = "update grid set revision = revision + 1 where version_id = 2"
    cases: List<(Sql, Text)> = [
      ("insert into grid values (9, 1, 'drinks', 'north', 'feb', 0)", "grid_is_edited"),
      ("insert into grid values (9, 1, 'drinks', 'north', 'feb', 1)", "grid_starts_unedited"),
      (
        "update forecast set grid_id = 1 where product = 'nuts' and store = 'york'",
        "writes_are_edits",
      ),
      ("update grid set revision = revision + 1, version_id = 2 where id = 1", "grid_stays_put"),
    ]
    for (statement, expected) in cases { expect forced([edit_draft, statement]) == expected }
    exchange: Sql = "update forecast set units = 30 - units where grid_id = 1 and store = 'leeds'"
    expect forced([edit_draft, exchange]) == "writes_are_edits"
    expect forced([next_revision, exchange]) == "only_drafts_change"
  })
}

fn set_state(state: Str) -> Sql { "update version set state = {state}" }

fn record(action: Str, revision: Int, account: Int = 2) -> Sql {
  "insert into approval values (default, 1, {action}, {revision}, {account})"
}

test "the database only publishes what a manager approved, at that revision" {
  with_server(() => {
    (meg, ann) = (add_draft(), add_planner("ann"))
    (approve, publish) = (set_state("approved"), set_state("published"))
    expect forced(["insert into version values (9, 'Summer', 'published')"]) == "state_was_decided"
    expect forced([record("approve", 1), record("publish", 1), publish]) == "draft_is_not_published"
    expect forced([approve]) == "state_was_decided"
    expect forced([approve, record("approve", 0)]) == "decision_is_current"
    expect forced([approve, record("approve", 1, account: 3)]) == "managers_decide"
    expect forced([approve, record("approve", 1)]) == "saved"

    expect decide(meg, "reopen", 1).status() == 200
    expect forced([approve, publish, record("publish", 1)]) == "decision_follows_approval"
    expect override_at(ann, "cola/york", 50, 1).status() == 201
    expect decide(meg, "approve", 2).status() == 200

    expect forced([set_state("draft")]) == "state_was_decided"
    expect forced([set_state("draft"), next_revision, approve]) == "only_drafts_change"
    expect forced([publish]) == "state_was_decided"
    expect forced([record("publish", 2)]) == "state_was_decided"
    expect forced([publish, record("publish", 1)]) == "decision_follows_approval"
    expect forced(["update approval set revision = 1"]) == "decision_is_final"
    expect forced(["delete from approval where action = 'reopen'"]) == "decision_is_kept"
    expect forced([publish, record("publish", 2)]) == "saved"
    expect forced([approve, record("approve", 2)]) == "published_is_final"
  })
}
