// Locking and releasing cells.
import server/test_db
import /src/main { with_server }
import ./fixtures { add_draft, add_planner, add_team, load_rows }
import ./requests {
  entry_in, listed, load, lock, override_at, path_to, preview_at, refusal, release, units_of,
}

with main

test "an override goes around the locks, or is refused and names those in the way" {
  with_server(() => {
    (_, ann, bo) = (add_draft(), add_planner("ann"), add_planner("bo"))
    expect lock(ann, "cola/north", 1).int_at("revision") == 2
    expect lock(bo, "tea/york", 2).int_at("revision") == 3
    expect override_at(ann, "drinks/north", 130, 3).status() == 201
    expect listed(ann.get(path_to("tea/north")), "beneath", ["units", "locked"])
      == "tea/leeds 50 false, tea/york 40 true"

    refused = override_at(ann, "drinks/north", 79, 4)
    expect refusal(refused) == "409 locks_in_the_way"
    expect listed(refused, "locks", ["units", "locked_by"])
      == `cola/north 40 "ann", tea/york 40 "bo"`
    expect preview_at(ann, "drinks/north", 79).body == refused.body
    expect listed(override_at(ann, "cola/york", 1, 4), "locks", []) == "cola/north"
    expect units_of(ann, "drinks/north") == 130

    expect release(ann, "tea/york", 4).int_at("revision") == 5
    expect override_at(ann, "drinks/north", 79, 5).status() == 201
    expect units_of(ann, "cola/north") == 40
    records = bo.get("/versions/1/locks")
    expect listed(records, "items", ["units", "locked_by"])
      == `cola/north 40 "ann", tea/york 40 "bo"`
    expect records.text_at("items.1.released_by") == "ann"
  })
}

test "a cut around crossing locks can give a store a product that was forecast at zero" {
  with_server(() => {
    team = add_team()
    load_rows(team.meg, 1, "0 100, 100 100")
    for i, cell in ["cola/north", "drinks/leeds"] {
      expect lock(team.ann, cell, i + 1).status() == 200
    }

    expect override_at(team.ann, "drinks/north", 120, 3).status() == 201
    expect team.rows(1) == "80 20, 20 0"
  })
}

test "a lock is only set or released by a region's planner who has seen the latest numbers" {
  with_server(() => {
    (meg, ann, sam) = (add_draft(), add_planner("ann"), add_planner("sam", "south"))
    expect lock(ann, "drinks/north", 1).status() == 200
    expect refusal(lock(ann, "drinks/north", 2)) == "409 already_locked"
    expect refusal(lock(ann, "cola/york", 1)) == "409 stale_revision"
    expect refusal(release(ann, "drinks/north", 1)) == "409 stale_revision"
    expect release(ann, "cola/york", 2).status() == 404
    for client in [meg, sam] {
      expect lock(client, "cola/york", 2).status() == 403
      expect release(client, "drinks/north", 2).status() == 403
    }

    expect release(ann, "drinks/north", 2).status() == 200
    expect lock(ann, "drinks/north", 3).status() == 200
  })
}

test "a lock and its release are recorded with their revisions" {
  with_server(() => {
    (_, ann) = (add_draft(), add_planner("ann"))
    expect lock(ann, "cola/york", 1).status() == 200
    expect override_at(ann, "tea/york", 50, 2).status() == 201
    expect release(ann, "cola/york", 3).status() == 200
    expect test_db.rows("select locked_revision, released_revision from cell_lock") == [["2", "4"]]
  })
}

test "a load can't move a locked number" {
  with_server(() => {
    (meg, ann) = (add_draft(), add_planner("ann"))
    expect meg.post("/products", entry_in("milk", "family", "drinks")).status() == 201
    expect lock(ann, "drinks/york", 1).status() == 200
    for change in ["cola york 31", "milk york 1"] {
      expect listed(load(meg, change, 2), "locks", []) == "drinks/york"
    }

    expect load(meg, "milk leeds 1", 2).status() == 200
  })
}
