// Which grids a carry covers, who may make one, and when it's refused whole.
import sql
import server/test_db
import /src/main { with_server }
import ./fixtures { Team, add_cycles, add_planner, add_team, load_rows, old_rows }
import ./raw_sql { forced }
import ./requests {
  Carry, decide, load, lock, override_at, preview_carry, refusal, release, send_carry, skips,
  statuses, totals,
}

with main

test "a carry's preview gives each grid's totals, and saves nothing" {
  with_server(() => {
    team = add_cycles("100 150, 150 250")
    team.override_totals()
    for (keep, after) in [("number", 1050), ("change", 900)] {
      expect preview_carry(team.cy, Carry { keep }).json_at("grids")
        == `[{"family":"drinks","period":"jan","status":"carried","before":650,"after":`
          + "{after},\"skipped\":[]\}]"
    }

    expect team.cy.get("/versions/2").int_at("revision") == 1
    expect team.cy.get("/versions/2/overrides").int_at("items.size") == 0
  })
}

test "a carry's preview lists the covered grids that have steps, by family and then period" {
  with_server(() => {
    Team { meg, ann, cy, .. } = add_cycles(old_rows)
    for (cells, grid) in [
      ("nuts york 1", "snacks/north/feb"),
      ("cola york 1", "drinks/north/feb"),
      ("cola york 1", "drinks/north/mar"),
      ("cola bath 1", "drinks/south/jan"),
    ] {
      expect load(meg, cells, 0, grid).status() == 200
    }

    expect lock(ann, "cola/york", 1).status() == 200
    expect override_at(add_planner("sam", "south"), "cola/bath", 2, 1).status() == 201
    for cell in ["nuts/york", "cola/york"] {
      expect override_at(ann, cell, 2, 1, "feb").status() == 201
    }

    for (asked, expected) in [
      (Carry {}, "drinks feb no_forecast, drinks jan carried, snacks feb no_forecast"),
      (Carry { family: "drinks" }, "drinks feb no_forecast, drinks jan carried"),
      (Carry { period: "feb" }, "drinks feb no_forecast, snacks feb no_forecast"),
      (Carry { family: "snacks", period: "jan" }, ""),
    ] {
      expect statuses(preview_carry(cy, asked)) == expected
    }
  })
}

test "a carry leaves alone a grid that's missing or edited, so nothing is carried twice" {
  with_server(() => {
    team = add_team()
    for period in ["2027-03", "2027-04", "2027-05"] {
      load_rows(team.meg, 1, old_rows, period)
      team.override_totals(period)
    }

    for period in ["2027-04", "2027-05", "2027-06"] {
      load_rows(team.meg, 2, "100 150, 150 250", period)
    }

    expect lock(team.bob, "tea/york", 1, "2027-05", version: 2).status() == 200
    if each(false, true) {
      expect release(team.bob, "tea/york", 2, "2027-05", version: 2).status() == 200
    }

    expect statuses(team.carry("number"))
      == "drinks 2027-03 no_forecast, drinks 2027-04 carried, drinks 2027-05 already_edited"
    expect team.rows(2, "2027-04") == "180 270, 225 375"
    expect team.rows(2, "2027-05") == "100 150, 150 250"

    before = team.cy.get("/versions/2/forecasts").body
    expect team.carry("number").json_at("grids")
      == `[{"family":"drinks","period":"2027-03","status":"no_forecast"},`
        + `{"family":"drinks","period":"2027-04","status":"already_edited"},`
        + `{"family":"drinks","period":"2027-05","status":"already_edited"}]`
    expect team.cy.get("/versions/2/forecasts").body == before
  })
}

test "a grid whose steps were all skipped isn't edited, so it can be carried into again" {
  with_server(() => {
    team = add_cycles("100 -, 300 300")
    expect override_at(team.ann, "cola/york", 150, 1).status() == 201
    first = team.carry("number")
    expect statuses(first) == "drinks jan carried" and totals(first) == (700, 700)
    expect skips(first) == `cola/york 1 "no_such_cell"`
    expect team.cy.get("/versions/2").int_at("revision") == 1

    load_rows(team.meg, 2, "- 90, - -", revision: 1)
    second = team.carry("number")
    expect totals(second) == (790, 850) and skips(second) == ""
    expect team.rows() == "100 150, 300 300"
  })
}

test "a carry is refused if a covered grid has been added or edited since its preview" {
  with_server(() => {
    team = add_cycles("100 150, 150 250")
    team.override_totals()
    for change in 0..5 {
      seen = team.previewed()
      match change {
        0 => load_rows(team.meg, 2, "101 -, - -", revision: 1)
        1 => expect override_at(team.ann, "cola/york", 1, 3).status() == 201
        2 => expect lock(team.ann, "cola/york", 4).status() == 200
        else => load_rows(team.meg, change - 2, old_rows, "feb")
      }

      before = team.cy.get("/versions/2/forecasts").body
      expect refusal(send_carry(team.cy, seen)) == "409 stale_revision"
      expect team.cy.get("/versions/2/forecasts").body == before
    }
  })
}

test "grids that a carry doesn't cover don't stop it, and aren't carried" {
  with_server(() => {
    team = add_cycles("100 150, 150 250")
    team.override_totals()
    asked = Carry { family: "drinks", period: "jan" }
    seen = team.previewed(asked)
    for version in 1..=3 {
      for (cells, grid) in [
        ("cola bath 1", "drinks/south/jan"),
        ("nuts york 1", "snacks/north/jan"),
        ("cola york 1", "drinks/north/feb"),
      ] {
        expect load(team.meg, cells, 0, grid, version: version).status() == 200
      }
    }

    load_rows(team.meg, 3, old_rows)
    expect override_at(add_planner("sam", "south"), "cola/bath", 2, 1).status() == 201
    expect override_at(team.ann, "nuts/york", 2, 1).status() == 201
    expect override_at(team.ann, "cola/york", 2, 1, "feb").status() == 201
    reply = send_carry(team.cy, seen, asked)
    expect statuses(reply) == "drinks jan carried"
    expect team.overrides() == `cola/north 250 300 "ann", drinks/north 700 1050 "bob"`
    expect reply.int_at("revision") == team.previewed(asked)
  })
}

test "only a region's planners carry, into a draft, from another version that exists" {
  with_server(() => {
    team = add_cycles("100 150, 150 250")
    team.override_totals()
    load_rows(team.meg, 3, old_rows)
    expect decide(team.meg, "approve", 1, version: 3).status() == 200
    seen = team.previewed()
    for (client, asked, status) in [
      (team.meg, Carry {}, 403),
      (add_planner("sam", "south"), Carry {}, 403),
      (team.cy, Carry { from: 2 }, 400),
      (team.cy, Carry { keep: "both" }, 400),
      (team.cy, Carry { from: 9 }, 404),
      (team.cy, Carry { into: 9 }, 404),
      (team.cy, Carry { region: "york" }, 404),
    ] {
      expect preview_carry(client, asked).status() == status
      expect send_carry(client, seen, asked).status() == status
    }

    expect refusal(preview_carry(team.cy, Carry { into: 3 })) == "409 not_a_draft"
    expect refusal(send_carry(team.cy, seen, Carry { into: 3 })) == "409 not_a_draft"
    expect team.cy.post(Carry {}.path(), `{"from":1,"keep":"number"}`).status() == 400
    expect team.overrides(2) == "" and team.overrides(3) == ""
  })
}

const more_steps: Sql = """
  do $$ begin
    for i in 1..137 loop
      update grid set revision = revision + 1 where id = 1;
      insert into override (grid_id, revision, planner_id, before, after, drift_before, reason)
      select id, revision, 3, 800, 800, 0, '' from grid where id = 1;
    end loop;
  end $$
  """

const too_many_grids: Sql = """
  do $$ begin
    insert into grid (version_id, family, region, period)
    select 1, 'drinks', 'north', 'w' || n from generate_series(1, 2001) n;
    update grid set revision = 1 where id > 4;
    update grid set revision = 2 where id > 4;
    insert into forecast select id, 'cola', 'york', 0, 0 from grid where id > 4;
    insert into cell_lock (grid_id, units, locker_id) select id, 0, 3 from grid where id > 4;
  end $$
  """

type TooMany = steps | grids

// Gives version 1 more than a carry may have. The steps are saved in batches, since a row gets
// slower with each update in one transaction, and the test database cancels a call after 20 real
// seconds.
fn add_too_many(measure: TooMany) {
  match measure {
    :grids => { expect forced([too_many_grids]) == "saved" }
    :steps => {
      for _ in 0..73 { expect forced([more_steps]) == "saved" }
      expect test_db.rows("select count(*) from override where grid_id = 1") == [[some("10001")]]
    }
  }
}

test "a carry that's too large changes nothing, and a part of it can still be carried" {
  set_time_limit(5m)
  with_server(() => {
    team = add_cycles(old_rows)
    for version in [1, 2] { load_rows(team.meg, version, old_rows, "feb") }
    team.override_totals("feb")
    add_too_many(each(TooMany.all))

    seen = [1, 2].sum(version => team.cy.get("/versions/{version}").int_at("revision"))
    expect refusal(preview_carry(team.cy)) == "409 too_much_to_carry"
    expect refusal(send_carry(team.cy, seen)) == "409 too_much_to_carry"
    expect team.overrides() == ""

    february = Carry { period: "feb" }
    reply = send_carry(team.cy, team.previewed(february), february)
    expect statuses(reply) == "drinks feb carried"
  })
}
