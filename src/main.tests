// Tests of the whole server at once. Those of one subject are in scenes/.
import server/access_test { Customer }
import ./history
import ./scenes/fixtures { add_account, add_hierarchies, add_planner }
import ./scenes/requests {
  Carry, add_version, admin, decide, entry, entry_in, load, lock, override_at, path_to, preview_at,
  preview_carry, release, send_carry, undo,
}

with main

// ## Whole histories

fn play(seed: u64, steps: Int) -> Set<Text> {
  (meg, ann, bo) = (add_hierarchies(), add_planner("ann"), add_planner("bo"))
  expect admin().put("/accounts/3/regions/south", "").status() == 204
  planners = [
    history.Planner { name: "ann", client: ann, regions: ["north", "south"] },
    history.Planner { name: "bo", client: bo, regions: ["north"] },
  ]

  history.play(meg, planners, seed, steps)
}

test "after any history, the cells, the records and the report are the model's" (seed: u64) {
  set_time_limit(5m)
  with_server(() => { _ = play(seed, 65) })
}

test "a long history, whose steps end in every way that they can, matches the model" {
  set_time_limit(5m)
  with_server(() => {
    expect play(4, 520).keys().sorted().join(", ")
      == "404, already_edited, already_locked, approve, cannot_undo, carried, empty_version, load, "
        + "load met a lock, lock, not_a_draft, not_your_region, originals_are_final, override, "
        + "override met a lock, publish, release, reopen, skipped below_zero, "
        + "skipped locks_in_the_way, skipped no_such_cell, skipped undone, stale_revision, undo, "
        + "undo met a lock, wrong_state"
  })
}

// ## Roles, on every route

const carry_route: Str = "/versions/:version/regions/:region/carry"

// Sends each route a request that works, for the access test to copy.
fn set_up_team(name: Str) -> Customer {
  (meg, vic) = (add_account("{name} manager", "manager"), add_account("{name} viewer", "viewer"))
  _ = meg.post("/families", entry(name))
  _ = meg.post("/regions", entry(name))
  _ = meg.post("/products", entry_in("{name}-p", "family", name))
  _ = meg.post("/stores", entry_in("{name}-s", "region", name))
  ann = add_planner("{name} planner", name)
  version = add_version(meg, name).int_at("id")
  _ = load(meg, "{name}-p {name}-s 5", 0, "{name}/{name}/jan", version: version)

  cell = "{name}/{name}"
  _ = vic.get(path_to(cell, version: version))
  _ = preview_at(ann, cell, 6, version: version)
  _ = override_at(ann, cell, 6, 1, version: version)
  _ = lock(ann, cell, 2, version: version)
  _ = release(ann, cell, 3, version: version)
  _ = undo(ann, cell, 4, version: version)
  _ = override_at(ann, cell, 6, 5, version: version)
  _ = meg.get("/versions/{version}/regions/{name}/movers")
  expect decide(meg, "approve", 6, version).status() == 200
  expect decide(meg, "reopen", 6, version).status() == 200

  next = add_version(meg, "{name} next").int_at("id")
  _ = load(meg, "{name}-p {name}-s 7", 0, "{name}/{name}/jan", version: next)
  asked = Carry { from: version, into: next, region: name }
  expect send_carry(ann, preview_carry(ann, asked).int_at("revision"), asked).status() == 200

  Customer {
    people: [meg, ann, vic],
    staff: [admin()],
    staff_only: ["/accounts/*"],
    refused: [
      (vic, "POST PUT PATCH DELETE /*"),
      (ann, "POST PUT PATCH DELETE /* except /versions/:version/cells/* {carry_route}"),
      (meg, "POST PUT PATCH DELETE /versions/:version/cells/*"),
      (meg, "GET POST {carry_route}"),
      (vic, "GET {carry_route}"),
    ],
  }
}

// This finds the routes by itself, so it covers any that are added later.
test "no route lets a role do another's work" {
  set_time_limit(5m)
  access_test.run(with_server, set_up_team, [:shared("/*")])
}
