// What a carry makes of a grid's steps.
import /src/main { with_server }
import ./fixtures { Team, add_cycles, add_locked_cycles, load_rows, old_rows }
import ./requests {
  admin, decide, listed, lock, override_at, path_to, preview_at, release, skips, totals, undo,
  units_of,
}

with main

test "a carry asks for the same numbers, and the report has their authors" {
  with_server(() => {
    team = add_cycles("100 150, 150 250")
    team.override_totals()
    reply = team.carry("number")
    expect team.rows() == "180 270, 225 375"
    expect totals(reply) == (650, 1050)
    expect team.meg.get("/versions/2/regions/north/movers").json_at("items.0.planners")
      == `[{"planner":"bob","overrides":1,"net":350,"away":350},`
        + `{"planner":"ann","overrides":1,"net":50,"away":50}]`
    expect listed(team.cy.get("/versions/2/overrides"), "items", [
      "revision", "reason", "carried_by",
    ]) == `cola/north 2 "Heat" "cy", drinks/north 3 "" "cy"`
    expect team.cy.get("/versions/2").int_at("revision") == 3
  })
}

test "a carry makes the same changes, even from a published version and a planner who has left" {
  with_server(() => {
    team = add_cycles("100 150, 150 250")
    team.override_totals()
    if each(false, true) {
      expect admin().delete("/accounts/3/regions/north").status() == 204
      for action in ["approve", "publish"] { expect decide(team.meg, action, 3).status() == 200 }
    }

    _ = team.carry("change")
    expect team.rows() == "168 252, 180 300"
    expect team.overrides() == `cola/north 250 350 "ann", drinks/north 750 900 "bob"`
  })
}

test "a standing lock is carried with its number" {
  with_server(() => {
    team = add_locked_cycles()
    (keep, rows, total) =
      each(("change", "100 128, 256 256", 740), ("number", "100 168, 336 336", 940))
    _ = team.carry(keep)
    expect team.rows() == rows and team.locks() == `cola/leeds 100 "ann"`
    expect team.overrides() == "cola/leeds 130 100 \"ann\", drinks/north 600 {total} \"bob\""

    refused = preview_at(team.cy, "cola/leeds", 1, version: 2)
    expect listed(refused, "locks", ["units", "locked_by"]) == `cola/leeds 100 "ann"`
  })
}

test "a released lock is carried with what the cell has, and can be carried on" {
  with_server(() => {
    team = add_locked_cycles()
    (releaser, name) = each((team.ann, "ann"), (team.bob, "bob"))
    expect release(releaser, "cola/leeds", 3).status() == 200
    load_rows(team.meg, 3, "130 100, 200 200")
    for into in [2, 3] {
      _ = team.carry("change", into - 1, into)
      expect team.rows(into) == "130 128, 256 256"
      expect team.overrides(into) == `drinks/north 630 770 "bob"`
      expect team.locks(into) == `cola/leeds 130 "ann"`
      expect team.cy.get("/versions/{into}/locks").text_at("items.0.released_by") == name
    }
  })
}

test "the lists say who carried a record, and from which version" {
  with_server(() => {
    team = add_locked_cycles()
    load_rows(team.meg, 3, old_rows)
    for into in [2, 3] { _ = team.carry("number", into - 1, into) }
    for (version, carrier, from) in [(1, "null", "null"), (2, `"cy"`, "1"), (3, `"cy"`, "2")] {
      for list in ["overrides", "locks"] {
        reply = team.meg.get("/versions/{version}/{list}")
        expect reply.json_at("items.0.carried_by") == carrier
        expect reply.json_at("items.0.carried_from") == from
        expect not reply.contains("released_by")
      }
    }
  })
}

test "a carry skips an override that can't be made, and goes on" {
  with_server(() => {
    team = add_cycles("100 -, 200 200")
    for i, (cell, units) in [("cola/york", 150), ("tea/leeds", 50), ("tea/york", 330)] {
      expect override_at(team.ann, cell, units, i + 1).status() == 201
    }

    expect listed(team.carry("change"), "grids.0.skipped", ["kind", "id", "code", "locks"])
      == `cola/york "override" 1 "no_such_cell" [], tea/leeds "override" 2 "below_zero" []`
    expect team.rows() == "100 -, 200 230"
  })
}

test "a carry skips a lock whole if its override is refused" {
  with_server(() => {
    team = add_cycles("100 -, 300 300")
    expect lock(team.ann, "cola/leeds", 1).status() == 200
    expect lock(team.ann, "cola/north", 2).status() == 200
    expect team.carry(each("number", "change")).json_at("grids.0.skipped")
      == `[{"kind":"lock","id":2,"item":"cola","place":"north","code":"locks_in_the_way",`
        + `"locks":[{"item":"cola","place":"leeds","units":100,"locked_by":"ann"}]}]`
    expect team.rows() == "100 -, 300 300" and team.overrides() == ""
    expect team.locks() == `cola/leeds 100 "ann"`
  })
}

test "a skipped change is handed on, so a slip that was typed back changes nothing" {
  with_server(() => {
    team = add_cycles("90 90, 270 270")
    cases: List<(List<Int>, Int, Text, Text)> = [
      ([5, 800], 1, "90 90, 270 270", `drinks/north 720 720 "bob"`),
      ([5, 880], 1, "100 100, 300 300", `drinks/north 720 800 "bob"`),
      (
        [5, 10, 440, 520],
        2,
        "55 55, 165 165",
        `drinks/north 720 360 "ann", drinks/north 360 440 "bob"`,
      ),
    ]
    (totals, skipped, rows, records) = each(cases)
    for i, total in totals {
      planner = if i % 2 == 0 { team.ann } else { team.bob }
      expect override_at(planner, "drinks/north", total, i + 1).status() == 201
    }

    expect skips(team.carry("change"))
      == List.filled_by(skipped, i => "drinks/north {i + 1} \"below_zero\"").join(", ")
    expect team.rows() == rows and team.overrides() == records
  })
}

test "a change that a lock was in the way of is handed on" {
  with_server(() => {
    team = add_cycles("100 90, 270 270")
    expect lock(team.ann, "cola/leeds", 1).status() == 200
    for i, total in [150, 800] {
      expect override_at(team.ann, "drinks/north", total, i + 2).status() == 201
    }

    expect skips(team.carry("change")) == `drinks/north 1 "locks_in_the_way"`
    expect team.rows() == "100 90, 270 270" and team.locks() == `cola/leeds 100 "ann"`
  })
}

test "an undone override's change isn't handed on" {
  with_server(() => {
    team = add_cycles("90 90, 270 270")
    expect override_at(team.ann, "drinks/north", 5, 1).status() == 201
    expect undo(team.ann, "drinks/north", 2).status() == 200
    expect override_at(team.ann, "drinks/north", 880, 3).status() == 201
    expect skips(team.carry("change")) == `drinks/north 1 "undone"`
    expect team.rows() == "100 100, 300 300"
  })
}

// Ann locks the total, and then a cell beneath it. That leaves revision 3.
fn add_nested_locks() -> Team {
  team = add_cycles("130 100, 300 300")
  for i, cell in ["drinks/north", "cola/leeds"] {
    expect lock(team.ann, cell, i + 1).status() == 200
  }

  team
}

test "a standing lock is put off until the lock in its way has been released" {
  with_server(() => {
    team = add_nested_locks()
    expect release(team.ann, "drinks/north", 3).status() == 200
    is_overridden = each(false, true)
    if is_overridden {
      expect override_at(team.bob, "drinks/north", 940, 4).status() == 201
    }

    expect skips(team.carry(each("number", "change"))) == ""
    expect team.rows() == if is_overridden { "100 120, 360 360" } else { "100 100, 300 300" }
    expect team.locks() == `drinks/north 830 "ann", cola/leeds 100 "ann"`
    expect team.cy.get(path_to("cola/leeds", version: 2)).json_at("cell.locked") == "true"
  })
}

test "a standing lock is skipped if the lock in its way stands too" {
  with_server(() => {
    team = add_nested_locks()
    expect skips(team.carry(each("number", "change"))) == `cola/leeds 2 "locks_in_the_way"`
    expect team.rows() == "125 97, 289 289"
  })
}

test "a carry onto a half-loaded grid puts a total's whole number on that half" {
  with_server(() => {
    team = add_cycles("100 -, 300 -")
    expect override_at(team.ann, "drinks/north", 1000, 1).status() == 201
    expect skips(team.carry("number")) == "" and team.rows() == "250 -, 750 -"

    load_rows(team.meg, 2, "- 100, - 300", revision: 2)
    expect units_of(team.cy, "drinks/north", version: 2) == 1400
  })
}

test "the override that brings a cell to its locked number takes no skipped change" {
  with_server(() => {
    team = add_cycles("90 100, 300 300")
    expect override_at(team.ann, "cola/leeds", 5, 1).status() == 201
    expect lock(team.ann, "cola/leeds", 2).status() == 200
    expect override_at(team.ann, "cola/leeds", 5, 3).status() == 201

    reply = team.carry("change")
    expect skips(reply) == `cola/leeds 1 "below_zero", cola/leeds 2 "below_zero"`
    expect team.overrides() == `cola/leeds 90 5 "ann"` and totals(reply) == (790, 705)
  })
}
