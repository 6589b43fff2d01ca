// Writes that are cut short by a crash or a lost reply, and sent again.
import /src/main { with_server }
import ./fixtures { add_draft, add_locked_cycles, add_planner, load_rows, old_rows }
import ./requests { Carry, listed, override_at, path_to, send_carry, statuses, undo }

with main

test "whatever fails, an override that's retried is made once, and whole" {
  set_time_limit(5m)
  with_server(() => {
    (_, ann) = (add_draft(), add_planner("ann"))
    retrying = ann.with_header("idempotency-key", "k")
    _ = simulate(() => override_at(retrying, "drinks/north", 200, 1))
    expect override_at(retrying, "drinks/north", 200, 1).status() == 201
    expect ann.get("/versions/1/overrides").int_at("items.size") == 1
    expect listed(ann.get(path_to("cola/north")), "beneath", ["units"])
      == "cola/leeds 20, cola/york 60"
  })
}

test "whatever fails, an undo that's retried is made once, and whole" {
  set_time_limit(5m)
  with_server(() => {
    (_, ann) = (add_draft(), add_planner("ann"))
    expect override_at(ann, "drinks/north", 1, 1).status() == 201
    retrying = ann.with_header("idempotency-key", "k")
    _ = simulate(() => undo(retrying, "drinks/north", 2))
    expect undo(retrying, "drinks/north", 2).int_at("revision") == 3
    expect ann.get("/versions/1/overrides").text_at("items.0.undone_by") == "ann"
    expect listed(ann.get(path_to("cola/north")), "beneath", ["units"])
      == "cola/leeds 10, cola/york 30"
  })
}

test "whatever fails, a carry is saved whole or not at all, and once if it's retried" {
  set_time_limit(5m)
  with_server(() => {
    team = add_locked_cycles()
    for version in [1, 2] { load_rows(team.meg, version, old_rows, "feb") }
    team.override_totals("feb")
    (seen, asked) = (team.previewed(), Carry { keep: "change" })
    retrying = team.cy.with_header("idempotency-key", "k")
    _ = simulate(() => send_carry(retrying, seen, asked))
    expect team.cy.get("/versions/2").int_at("revision") is 2 | 7
    expect statuses(send_carry(retrying, seen, asked)) == "drinks feb carried, drinks jan carried"
    expect team.cy.get("/versions/2").int_at("revision") == 7
    expect team.rows() == "100 128, 256 256"
  })
}
