// Undoing an override.
import tasks
import server/scenarios
import /src/main { with_server }
import ./fixtures { Team, add_account, add_cycles, add_planner, add_team, load_rows, old_rows }
import ./requests {
  decide, entry_in, listed, load, lock, north_movers, override_at, path_to, refusal, release,
  send_carry, skips, statuses, totals, undo, units_of,
}

with main

// Ann types 5 for 500. Returns the grid's cells as they were loaded.
fn Team.mistype(self) -> Text {
  expect @meg.post("/products", entry_in("water", "family", "drinks")).status() == 201
  expect @meg.post("/stores", entry_in("yorkgate", "region", "north")).status() == 201
  cells = "cola leeds 5, cola york 20, cola yorkgate 300, tea leeds 11, tea york 7, "
    + "tea yorkgate 90, water leeds 40, water york 3, water yorkgate 24"
  expect load(@meg, cells).status() == 200
  loaded = @cy.get(path_to("drinks/north")).json_at("beneath")
  expect override_at(@ann, "drinks/north", 5, 1).status() == 201
  loaded
}

test "an undo brings back the mix that a mistyped override lost" {
  with_server(() => {
    team = add_team()
    loaded = team.mistype()
    expect ["cola", "tea", "water"].flat_map(product => {
      ["leeds", "york", "yorkgate"].map(store => units_of(team.cy, "{product}/{store}"))
    }) == [0, 0, 3, 0, 0, 1, 1, 0, 0]

    scenarios.wait(1h)
    reply = undo(team.ann, "drinks/north", 2)
    expect reply.status() == 200 and reply.int_at("revision") == 3
    expect reply.json_at("changes.0") == `{"item":"drinks","place":"north","before":5,"after":500}`
    expect team.cy.get(path_to("drinks/north")).json_at("beneath") == loaded
    expect team.undoers() == `drinks/north 500 5 "ann" "ann"`
    expect team.meg.get(north_movers).json_at("items")
      == `[{"family":"drinks","original":500,"units":500,"furthest":[],"planners":[]}]`

    records = team.cy.get("/versions/1/overrides")
    expect records.text_at("items.0.made_at").starts_with("2027-03-01T09:")
    expect records.text_at("items.0.undone_at").starts_with("2027-03-01T10:")
  })
}

// Cy undoes Bob's override, which followed Ann's. That leaves revision 4.
fn add_undone_cycles() -> Team {
  team = add_cycles("100 150, 150 250")
  expect override_at(team.ann, "cola/north", 300, 1).status() == 201
  expect override_at(team.bob, "drinks/north", 1800, 2).status() == 201
  expect refusal(undo(team.ann, "cola/north", 3)) == "409 cannot_undo"
  expect undo(team.cy, "drinks/north", 3).status() == 200
  team
}

test "any of the region's planners undoes the latest override, and no other" {
  with_server(() => {
    team = add_undone_cycles()
    expect team.rows(1) == "150 150, 300 300"
    expect team.undoers() == `cola/north 200 300 "ann" null, drinks/north 900 1800 "bob" "cy"`
    expect team.cy.get("/versions/1/overrides").json_at("items.0.undone_at") == "null"
  })
}

test "the report leaves out an undone override, and doesn't count the undo" {
  with_server(() => {
    expect add_undone_cycles().meg.get(north_movers).json_at("items")
      == `[{"family":"drinks","original":800,"units":900,"furthest":["ann"],"planners":[`
        + `{"planner":"ann","overrides":1,"net":100,"away":100}]}]`
  })
}

test "an undo only goes one override back, and a later override can be undone in its turn" {
  with_server(() => {
    team = add_undone_cycles()
    for cell in ["drinks/north", "cola/north"] {
      expect refusal(undo(team.cy, cell, 4)) == "409 cannot_undo"
    }

    expect override_at(team.bob, "tea/leeds", 0, 4).status() == 201
    expect listed(undo(team.bob, "tea/leeds", 5), "changes", ["before", "after"])
      == "drinks/north 600 900, drinks/leeds 150 450, tea/north 300 600, tea/leeds 0 300"
    expect team.rows(1) == "150 150, 300 300"

    // This one changes nothing, and so does its undo.
    expect override_at(team.bob, "drinks/north", 900, 6).status() == 201
    expect undo(team.bob, "drinks/north", 7).body == `{"revision":8,"changes":[]}`
  })
}

test "an undo leaves a cell that was loaded since, and the originals stay final" {
  with_server(() => {
    team = add_team()
    load_rows(team.meg, 1, "100 -, 300 300")
    expect refusal(undo(team.ann, "drinks/north", 1)) == "409 cannot_undo"
    expect override_at(team.ann, "drinks/north", 1400, 1).status() == 201
    expect undo(team.ann, "cola/york", 2).status() == 404

    load_rows(team.meg, 1, each("- 50, - -", "100 50, 300 300"), revision: 2)
    expect undo(team.ann, "drinks/north", 3).status() == 200
    expect team.rows(1) == "100 50, 300 300" and units_of(team.ann, "drinks/north") == 750
    expect refusal(load(team.meg, "cola leeds 101", 4)) == "409 originals_are_final"
  })
}

test "a carry skips an undone override, and what it makes can't be undone" {
  with_server(() => {
    team = add_undone_cycles()
    reply = team.carry("number")
    expect team.rows() == "120 180, 150 250"
    expect totals(reply) == (650, 700)
    expect listed(reply, "grids.0.skipped", ["kind", "id", "code", "locks"])
      == `drinks/north "override" 2 "undone" []`
    expect team.overrides() == `cola/north 250 300 "ann"`
    expect refusal(undo(team.ann, "cola/north", 2, version: 2)) == "409 cannot_undo"
  })
}

test "an undo doesn't reach a copy that was carried before it, which is carried on" {
  with_server(() => {
    team = add_cycles(old_rows)
    expect override_at(team.ann, "drinks/north", 400, 1).status() == 201
    _ = team.carry("number")
    expect undo(team.ann, "drinks/north", 2).status() == 200
    expect team.rows() == "50 50, 150 150"
    expect team.meg.get("/versions/2/regions/north/movers").json_at("items.0.planners")
      == `[{"planner":"ann","overrides":1,"net":-400,"away":400}]`

    load_rows(team.meg, 3, old_rows)
    reply = team.carry("number", from: 2, into: 3)
    expect totals(reply) == (800, 400) and skips(reply) == ""
  })
}

test "an undo makes a carry's preview stale, and its grid can't be carried into" {
  with_server(() => {
    team = add_cycles(old_rows)
    expect override_at(team.ann, "cola/north", 2, 1).status() == 201
    seen = team.previewed()
    expect undo(team.ann, "cola/north", 2).status() == 200
    expect refusal(send_carry(team.cy, seen)) == "409 stale_revision"

    expect lock(team.bob, "tea/york", 1, version: 2).status() == 200
    expect statuses(team.carry("number", from: 2, into: 1)) == "drinks jan already_edited"
  })
}

test "only a region's planners undo, in a draft, from its latest revision" {
  with_server(() => {
    team = add_team()
    _ = team.mistype()
    for cell in ["drinks/north", "cola/north"] {
      expect refusal(undo(team.ann, cell, 1)) == "409 stale_revision"
    }

    for client in [team.meg, add_account("vic", "viewer"), add_planner("sam", "south")] {
      expect undo(client, "drinks/north", 2).status() == 403
    }

    expect team.ann.post("{path_to("drinks/north")}/undo", `{}`).status() == 400
    expect decide(team.meg, "approve", 2).status() == 200
    expect refusal(undo(team.ann, "drinks/north", 2)) == "409 not_a_draft"
    expect decide(team.meg, "reopen", 2).status() == 200

    replies = simulate(only: [], () => tasks.map_index(2, i => {
      undo(if i == 0 { team.ann } else { team.bob }, "drinks/north", 2)
    }))

    winner = replies.find_where(reply => reply.status() == 200) else panic("one is saved")
    expect refusal(replies[1 - winner]) == "409 stale_revision"
    expect team.undoers() == "drinks/north 500 5 \"ann\" \"{["ann", "bob"][winner]}\""
  })
}

test "an undo can't move a number that's been locked since, until that's released" {
  with_server(() => {
    team = add_cycles(old_rows)
    expect override_at(team.ann, "cola/north", 2, 1).status() == 201
    for i, cell in ["drinks/york", "tea/north", "cola/leeds"] {
      expect lock(team.bob, cell, 2 + i).status() == 200
    }

    refused = undo(team.ann, "cola/north", 5)
    expect refusal(refused) == "409 locks_in_the_way"
    expect listed(refused, "locks", ["units", "locked_by"])
      == `drinks/york 301 "bob", cola/leeds 1 "bob"`

    for i, cell in ["drinks/york", "cola/leeds"] {
      expect release(team.ann, cell, 5 + i).status() == 200
    }

    expect undo(team.ann, "cola/north", 7).status() == 200 and team.rows(1) == old_rows
  })
}

test "an undo can't take a total past the largest number, after a load" {
  with_server(() => {
    team = add_team()
    load_rows(team.meg, 1, "1 -, - -")
    expect override_at(team.ann, "cola/leeds", 1_000_000_000_000, 1).status() == 201
    expect override_at(team.ann, "cola/leeds", 1, 2).status() == 201
    load_rows(team.meg, 1, "- 1, - -", revision: 3)
    expect refusal(undo(team.ann, "cola/leeds", 4)) == "409 too_large"
  })
}
