// A stop is a revocation, a new token, a withdrawal or a decision. It waits for the writes that are
// under way, and none that it rules out is saved after it.
import sim
import tasks
import server/scenarios { Reply, TestClient }
import /src/main { with_server }
import ./fixtures { add_account, add_cycles, add_draft, add_planner, old_rows }
import ./raw_sql { stall_carries, while_holding }
import ./requests {
  admin, decide, entry, load, load_of, lock, north_movers, override_at, path_to, refusal,
  send_carry, spring_forecasts, undo,
}
import ./writes { Stop, cell_edits }

with main

test "an edit that races an approval is either seen by it or refused" {
  with_server(() => {
    (meg, ann) = (add_draft(), add_planner("ann"))
    is_load = each(false, true)
    replies = simulate(only: [], () => tasks.map_index(2, i => {
      if i == 0 { return decide(meg, "approve", 1) }
      if is_load { return load(meg, "cola york 1", 0, "drinks/north/feb") }

      override_at(ann, "cola/york", 31, 1)
    }))

    after = meg.get("/versions/1")
    if replies[0].status() == 200 {
      expect refusal(replies[1]) == "409 not_a_draft" and after.int_at("revision") == 1
    } else {
      expect refusal(replies[0]) == "409 stale_revision" and after.text_at("state") == "draft"
    }
  })
}

test "an edit that's under way is saved before its region is withdrawn, and none after" {
  with_server(() => {
    (_, ann) = (add_draft(), add_planner("ann"))
    expect lock(ann, "tea/york", 1).status() == 200
    write = each(cell_edits)
    replies = while_holding(["select from grid for update"], 2, i => {
      if i == 0 { return write.send(ann, 2) }
      expect admin().delete("/accounts/3/regions/north").status() == 204
      admin().get("/versions/1")
    })

    // Nothing of hers lands once the admin has been told that she's out.
    expect replies[1].0.body == admin().get("/versions/1").body
    expect replies[0].0.int_at("revision") == 3
    expect refusal(write.send(ann, 3)) == "403 not_your_region"
  })
}

test "an edit that comes while its region is being withdrawn is refused" {
  with_server(() => {
    (_, ann) = (add_draft(), add_planner("ann"))
    expect lock(ann, "tea/york", 1).status() == 200
    write = each(cell_edits)
    replies = while_holding(["delete from planner_region"], 1, _ => write.send(ann, 2))
    expect refusal(replies[0].0) == "403 not_your_region"
    expect ann.get("/versions/1").int_at("revision") == 2
  })
}

test "an edit that's under way is saved before its token ends, and not after" {
  with_server(() => {
    (meg, ann) = (add_draft(), add_planner("ann"))
    (is_load, ending) = (each(false, true), each("DELETE", "POST"))
    replies = while_holding(["select from grid for update"], 2, i => {
      if i == 0 and is_load { return load(meg, "cola york 31", 1) }

      if i == 0 { return override_at(ann, "cola/york", 31, 1) }
      expect admin().call(ending, "/accounts/{if is_load { 2 } else { 3 }}/token", "").status()
        < 300
      admin().get("/versions/1")
    })

    expect replies[0].0.int_at("revision") == 2 and replies[1].0.int_at("revision") == 2
  })
}

test "an undo that's under way is saved before its planner is stopped, or its version approved" {
  with_server(() => {
    (meg, ann) = (add_draft(), add_planner("ann"))
    expect override_at(ann, "drinks/north", 1, 1).status() == 201
    stop = each(Stop.all)
    replies = while_holding(["select from grid for update"], 2, i => {
      if i == 0 { return undo(ann, "drinks/north", 2) }
      expect stop.send(meg, 3).status() < 300
      admin().get("/versions/1")
    })

    expect replies[0].0.status() == 200 and replies[1].0.int_at("revision") == 3
  })
}

test "a carry that's under way is saved before its planner is stopped, or its version approved" {
  with_server(() => {
    team = add_cycles(old_rows)
    team.override_totals()
    (stop, seen) = (each(Stop.all), team.previewed())
    replies = while_holding([stall_carries], 2, i => {
      if i == 0 { return send_carry(team.ann, seen) }
      expect stop.send(team.meg, 3, version: 2).status() < 300
      admin().get("/versions/2")
    })

    expect replies[0].0.status() == 200 and replies[1].0.int_at("revision") == 3
  })
}

// Otherwise a stream of edits could keep it waiting for ever.
test "no edit overtakes a stop that's waiting to rule it out" {
  with_server(() => {
    (meg, ann) = (add_draft(), add_planner("ann"))
    expect lock(ann, "tea/york", 1).status() == 200
    expect load(meg, "cola york 5", 0, "drinks/north/feb").status() == 200
    (stop, write) = (each(Stop.all), each(cell_edits))
    replies = while_holding(["select from grid where period = 'feb' for update"], 3, i => match i {
      0 => override_at(ann, "cola/york", 6, 0, "feb")
      1 => stop.send(meg, 3)
      else => write.send(ann, 2)
    })

    expect refusal(replies[2].0) == stop.refusal
    expect replies[1].0.status() < 300 and refusal(replies[0].0) == "409 stale_revision"
    expect meg.get("/versions/1").int_at("revision") == 3
  })
}

test "no load overtakes an approval that's waiting" {
  with_server(() => {
    meg = add_draft()
    replies = while_holding(["select from grid for update"], 3, i => match i {
      0 => load(meg, "cola york 5")
      1 => decide(meg, "approve", 1)
      else => load(meg, "cola york 5", 0, "drinks/north/feb")
    })

    expect replies.map(each => each.0.status()) == [409, 200, 409]
    expect refusal(replies[2].0) == "409 not_a_draft"
  })
}

// Sends a request whose body takes two seconds to arrive, and meanwhile does something else.
fn slowly(
  client: TestClient,
  send: concurrent fn(TestClient) -> Reply,
  meanwhile: concurrent fn(),
) -> Reply {
  (reply, _) = tasks.all(
    () => send(client.with_slow_body(2s)),
    () => {
      sim.sleep(500ms)
      meanwhile()
    },
  )

  reply
}

test "a manager can't publish once their token is revoked, even if they'd begun to ask" {
  with_server(() => {
    meg = add_draft()
    expect decide(meg, "approve", 1).status() == 200
    reply = slowly(
      meg,
      slow => decide(slow, "publish", 1),
      () => { expect admin().delete("/accounts/2/token").status() == 204 },
    )

    expect reply.status() == 401 and admin().get("/published").status() == 404
  })
}

test "no role reads or writes anything with a token that ended while they were asking" {
  with_server(() => {
    (meg, ann, vic) = (add_draft(), add_planner("ann"), add_account("vic", "viewer"))
    (client, id, method, path, body) = each(
      (meg, 2, "POST", "/families", entry("toys")),
      (meg, 2, "POST", copy spring_forecasts, load_of("cola york 1", 1)),
      (meg, 2, "GET", copy north_movers, "\{\}"),
      (ann, 3, "POST", "{path_to("cola/york")}/overrides", `{"units":1,"revision":1}`),
      (vic, 4, "GET", path_to("drinks/north"), "\{\}"),
      (vic, 4, "GET", "/families", "\{\}"),
    )
    ending = each("DELETE", "POST")
    reply = slowly(
      client,
      slow => slow.call(method, path, body),
      () => {
        expect admin().call(ending, "/accounts/{id}/token", "").status() < 300
      },
    )

    expect refusal(reply) == "401 token_revoked"
    expect admin().get("/versions/1").int_at("revision") == 1
    expect admin().get("/families").int_at("items.size") == 2
  })
}

test "a stop checks its caller's role before the id in its path" {
  with_server(() => {
    (meg, ann) = (add_draft(), add_planner("ann"))
    body = `{"action":"approve","revision":1}`
    expect refusal(ann.post("/versions/x/approvals", body)) == "403 wrong_role"
    expect meg.post("/versions/x/approvals", body).status() == 404
    for path in ["/accounts/x/token", "/accounts/x/regions/north"] {
      expect refusal(ann.delete(path)) == "403 wrong_role" and admin().delete(path).status() == 404
    }
  })
}
