// Previewing and making overrides.
import server/scenarios { Reply, TestClient }
import /src/main { with_server }
import ./fixtures { add_account, add_draft, add_planner, add_team, load_rows }
import ./requests {
  admin, decide, entry_in, listed, load, lock, override_at, path_to, preview_at, refusal, release,
  spring_forecasts, undo, units_of,
}

with main

test "an override does what its preview showed, and is recorded" {
  with_server(() => {
    (_, ann) = (add_draft(), add_planner("ann"))
    preview = preview_at(ann, "cola/north", 60)
    expect listed(preview, "changes", ["before", "after"])
      == "drinks/north 100 120, cola/north 40 60, "
        + "drinks/leeds 30 35, cola/leeds 10 15, drinks/york 70 85, cola/york 30 45"
    expect preview.int_at("revision") == 1 and units_of(ann, "cola/north") == 40

    made = override_at(ann, "cola/north", 60, 1, reason: "Heat")
    expect made.status() == 201 and made.int_at("revision") == 2
    expect made.json_at("changes") == preview.json_at("changes")
    expect listed(ann.get(path_to("drinks/york")), "beneath", ["original", "units"])
      == "cola/york 30 45, tea/york 40 40"
    expect ann.get(spring_forecasts).int_at("items.0.units") == 120

    records = ann.get("/versions/1/overrides?region=north")
    expect listed(records, "items", ["before", "after", "planner", "reason"])
      == `cola/north 40 60 "ann" "Heat"`
    expect ann.get("/versions/1/overrides?region=south").int_at("items.size") == 0
  })
}

test "only a region's planners preview or override its cells" {
  with_server(() => {
    (meg, ann, sam) = (add_draft(), add_planner("ann"), add_planner("sam", "south"))
    expect admin().delete("/accounts/3/regions/north").status() == 204
    for (client, expected) in [
      (ann, "403 not_your_region"),
      (sam, "403 not_your_region"),
      (meg, "403 wrong_role"),
      (admin(), "403 wrong_role"),
      (add_account("vic", "viewer"), "403 wrong_role"),
    ] {
      expect refusal(preview_at(client, "cola/york", 1)) == expected
      expect refusal(override_at(client, "drinks/north", 1, 1)) == expected
    }
  })
}

test "an override from an old revision, or of a bad number, changes nothing" {
  with_server(() => {
    (_, ann, bo) = (add_draft(), add_planner("ann"), add_planner("bo"))
    expect override_at(ann, "cola/york", 50, 1).status() == 201
    expect refusal(override_at(bo, "drinks/north", 10, 1)) == "409 stale_revision"
    expect refusal(override_at(bo, "tea/york", 1_000_000_000_000, 2)) == "409 too_large"
    for body in [`{"units":-1,"revision":2}`, `{"units":1.5,"revision":2}`, `{"units":1}`] {
      expect bo.post("{path_to("tea/york")}/overrides", body).status() == 400
    }

    expect override_at(bo, "nuts/york", 5, 2).status() == 404
    expect units_of(bo, "drinks/north") == 120
  })
}

// The replies to an override, an undo, a lock and a release.
fn each_edit(client: TestClient, cell: Str, revision: Int) -> List<Reply> {
  [
    override_at(client, cell, 1, revision),
    undo(client, cell, revision),
    lock(client, cell, revision),
    release(client, cell, revision),
  ]
}

test "every edit of a cell checks its codes, the region, the state, the revision and then the cell" {
  with_server(() => {
    (team, sam) = (add_team(), add_planner("sam", "south"))
    load_rows(team.meg, 1, "100 -, 300 300")
    expect decide(team.meg, "approve", 1).status() == 200
    for reply in each_edit(sam, "gum/york", 9) { expect reply.status() == 404 }
    for reply in each_edit(sam, "cola/york", 9) { expect refusal(reply) == "403 not_your_region" }
    for reply in each_edit(team.ann, "cola/york", 9) { expect refusal(reply) == "409 not_a_draft" }

    expect decide(team.meg, "reopen", 1).status() == 200
    for reply in each_edit(team.ann, "cola/york", 9) {
      expect refusal(reply) == "409 stale_revision"
    }

    replies = each_edit(team.ann, "cola/york", 1)
    for reply in replies { expect reply.status() == 404 }
    for reply in replies[..3] {
      expect reply.text_at("error") == "There's no forecast for that cell."
    }

    expect replies[3].text_at("error") == "That cell isn't locked."
  })
}

test "a load adds cells to an overridden grid, but can't undo the override" {
  with_server(() => {
    (meg, ann) = (add_draft(), add_planner("ann"))
    expect meg.post("/products", entry_in("milk", "family", "drinks")).status() == 201
    expect override_at(ann, "cola/york", 50, 1).status() == 201
    expect refusal(load(meg, "cola york 31", 2)) == "409 originals_are_final"
    expect load(meg, "cola york 30, milk york 5", 2).status() == 200
    expect listed(ann.get(path_to("drinks/york")), "beneath", ["original", "units"])
      == "cola/york 30 50, milk/york 5 5, tea/york 40 40"
  })
}
