// Requests that reach one grid at the same time.
import sql
import tasks
import /src/main { with_server }
import ./fixtures { add_cycles, add_draft, add_planner, load_rows, old_rows }
import ./raw_sql { while_holding }
import ./requests {
  Carry, load, lock, north_movers, override_at, path_to, refusal, send_carry, undo, units_of,
}
import ./writes { Write }

with main

test "of edits made at once from one revision, one is saved and the others are told" {
  with_server(() => {
    (_, ann, bo) = (add_draft(), add_planner("ann"), add_planner("bo"))
    replies = simulate(only: [], () => tasks.map_index(3, i => match i {
      0 => override_at(ann, "cola/york", 31, 1)
      1 => override_at(bo, "drinks/north", 200, 1)
      else => lock(bo, "drinks/north", 1)
    }))

    winner = replies.find_where(reply => reply.status() < 300) else panic("one is saved")
    for i, reply in replies { expect i == winner or refusal(reply) == "409 stale_revision" }
    expect units_of(ann, "drinks/north") == [101, 200, 100][winner]
    expect ann.get("/versions/1").int_at("revision") == 2
  })
}

test "of two first loads at once, one is saved and the other is told" {
  with_server(() => {
    meg = add_draft()
    replies = simulate(only: [], () => tasks.map_index(2, i => {
      load(meg, "cola york {i}", 0, "drinks/north/feb")
    }))

    winner = replies.find_where(reply => reply.status() == 200) else panic("one is saved")
    expect refusal(replies[1 - winner]) == "409 stale_revision"
    expect units_of(meg, "cola/york", "feb") == winner
  })
}

test "a read that an edit overtakes shows the grid as it was, with its old revision" {
  with_server(() => {
    (meg, ann) = (add_draft(), add_planner("ann"))
    (client, path) = each(
      (ann, path_to("drinks/north")),
      (ann, "{path_to("drinks/north")}/preview?units=50"),
      (meg, copy north_movers),
    )
    before = client.get(path).body
    started = Clock.now()
    replies = while_holding(
      [
        "lock table forecast, override",
        "update grid set revision = 2, units = 200",
        "update forecast set units = units * 2",
        "insert into cell_lock (grid_id, units, locker_id) values (1, 200, 3)",
        "insert into override values (1, 1, 2, 3, null, null, 100, 200, 0, '')",
      ],
      1,
      _ => client.get(path),
    )

    (reply, answered) = replies[0]
    expect answered - started >= 1s and reply.body == before
    expect client.get(path).body != before
  })
}

// Other edits to a grid wait while one reads it, which is slow for a large one. Here it can't be
// read for a second.
test "an edit from an old revision is refused without reading the grid's cells" {
  with_server(() => {
    (_, ann) = (add_draft(), add_planner("ann"))
    started = Clock.now()
    replies = while_holding(["lock table forecast"], 1, _ => lock(ann, "cola/york", 0))
    (reply, answered) = replies[0]
    expect refusal(reply) == "409 stale_revision"
    expect answered - started < 1s
  })
}

test "of two carries at once from one preview, one is saved and the other is told" {
  with_server(() => {
    team = add_cycles("100 150, 150 250")
    team.override_totals()
    (seen, asked) = (team.previewed(), Carry { keep: "change" })
    replies = simulate(only: [], () => tasks.map_index(2, i => {
      send_carry(if i == 0 { team.cy } else { team.bob }, seen, asked)
    }))

    winner = replies.find_where(reply => reply.status() == 200) else panic("one is saved")
    expect refusal(replies[1 - winner]) == "409 stale_revision"
    expect team.rows() == "168 252, 180 300"
  })
}

test "of two carries at once in opposite directions, one is saved and the other is told" {
  with_server(() => {
    team = add_cycles(old_rows)
    team.override_totals()
    for version in [1, 2] { load_rows(team.meg, version, old_rows, "feb") }
    expect lock(team.bob, "tea/york", 1, "feb", version: 2).status() == 200
    seen = team.previewed()
    replies = while_holding(["lock table forecast"], 2, i => {
      send_carry(team.cy, seen, Carry { from: 1 + i, into: 2 - i })
    })

    expect replies[0].0.status() == 200 and refusal(replies[1].0) == "409 stale_revision"
  })
}

test "a carry sees an edit or a new grid that's saved after it has begun" {
  with_server(() => {
    team = add_cycles(old_rows)
    load_rows(team.meg, 1, old_rows, "feb")
    for period in ["jan", "feb"] { team.override_totals(period) }
    seen = team.previewed()
    statements: List<Sql> = match each("old", "new", "added") {
      "old" => ["update grid set revision = revision + 1 where id = 1"]
      "new" => ["update grid set revision = revision + 1 where id = 2"]
      else => [
        "lock table override",
        "insert into grid values (9, 2, 'drinks', 'north', 'feb')",
        "update grid set revision = 1 where id = 9",
        "insert into forecast values (9, 'cola', 'york', 0, 0)",
      ]
    }

    replies = while_holding(statements, 1, _ => send_carry(team.cy, seen))
    expect refusal(replies[0].0) == "409 stale_revision" and team.overrides() == ""
  })
}

test "an undo that races a lock or an override is either seen by it or refused" {
  with_server(() => {
    (_, ann, bo) = (add_draft(), add_planner("ann"), add_planner("bo"))
    expect override_at(ann, "drinks/north", 1, 1).status() == 201
    (write, total) = each((Write.lock, 1), (Write.override, 32))
    replies = simulate(only: [], () => tasks.map_index(2, i => {
      if i == 0 { undo(ann, "drinks/north", 2) } else { write.send(bo, 2) }
    }))

    winner = replies.find_where(reply => reply.status() < 300) else panic("one is saved")
    expect refusal(replies[1 - winner]) == "409 stale_revision"
    expect units_of(ann, "drinks/north") == [100, total][winner]
  })
}
