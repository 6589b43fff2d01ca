// These tests run the real server beside an empty database, on a simulated network and clock.
import sim
import sql
import tasks
import server/access_test { Customer }
import server/scenarios { Reply, TestClient }
import ./history
import ./scenes/fixtures {
  Team, add_account, add_cycles, add_draft, add_hierarchies, add_locked_cycles, add_planner,
  add_team, load_rows, old_rows,
}
import ./scenes/raw_sql { forced, stall_carries, stall_saving, while_holding }
import ./scenes/requests {
  Carry, add_version, admin, decide, entry, entry_in, listed, load, load_of, lock, north_movers,
  override_at, path_to, preview_at, preview_carry, refusal, release, send_carry, spring_forecasts,
  statuses, undo, units_of,
}

with main

// ## Whole histories

fn play(seed: u64, steps: Int) -> Set<Text> {
  (meg, ann, bo) = (add_hierarchies(), add_planner("ann"), add_planner("bo"))
  expect admin().put("/accounts/3/regions/south", "").status() == 204
  planners = [
    history.Planner { name: "ann", client: ann, regions: ["north", "south"] },
    history.Planner { name: "bo", client: bo, regions: ["north"] },
  ]

  history.play(meg, planners, seed, steps)
}

test "after any history, the cells, the records and the report are the model's" (seed: u64) {
  set_time_limit(5m)
  with_server(() => { _ = play(seed, 65) })
}

test "a long history, whose steps end in every way that they can, matches the model" {
  set_time_limit(5m)
  with_server(() => {
    expect play(4, 520).keys().sorted().join(", ")
      == "404, already_edited, already_locked, approve, cannot_undo, carried, empty_version, load, "
        + "load met a lock, lock, not_a_draft, not_your_region, originals_are_final, override, "
        + "override met a lock, publish, release, reopen, skipped below_zero, "
        + "skipped locks_in_the_way, skipped no_such_cell, skipped undone, stale_revision, undo, "
        + "undo met a lock, wrong_state"
  })
}

// ## Races and failures

test "of edits made at once from one revision, one is saved and the others are told" {
  with_server(() => {
    (_, ann, bo) = (add_draft(), add_planner("ann"), add_planner("bo"))
    replies = simulate(only: [], () => tasks.map_index(3, i => match i {
      0 => override_at(ann, "cola/york", 31, 1)
      1 => override_at(bo, "drinks/north", 200, 1)
      else => lock(bo, "drinks/north", 1)
    }))

    winner = replies.find_where(reply => reply.status() < 300) else panic("one is saved")
    for i, reply in replies { expect i == winner or refusal(reply) == "409 stale_revision" }
    expect units_of(ann, "drinks/north") == [101, 200, 100][winner]
    expect ann.get("/versions/1").int_at("revision") == 2
  })
}

test "of two first loads at once, one is saved and the other is told" {
  with_server(() => {
    meg = add_draft()
    replies = simulate(only: [], () => tasks.map_index(2, i => {
      load(meg, "cola york {i}", 0, "drinks/north/feb")
    }))

    winner = replies.find_where(reply => reply.status() == 200) else panic("one is saved")
    expect refusal(replies[1 - winner]) == "409 stale_revision"
    expect units_of(meg, "cola/york", "feb") == winner
  })
}

test "an edit that races an approval is either seen by it or refused" {
  with_server(() => {
    (meg, ann) = (add_draft(), add_planner("ann"))
    is_load = each(false, true)
    replies = simulate(only: [], () => tasks.map_index(2, i => {
      if i == 0 { return decide(meg, "approve", 1) }
      if is_load { return load(meg, "cola york 1", 0, "drinks/north/feb") }

      override_at(ann, "cola/york", 31, 1)
    }))

    after = meg.get("/versions/1")
    if replies[0].status() == 200 {
      expect refusal(replies[1]) == "409 not_a_draft" and after.int_at("revision") == 1
    } else {
      expect refusal(replies[0]) == "409 stale_revision" and after.text_at("state") == "draft"
    }
  })
}

test "a read that an edit overtakes shows the grid as it was, with its old revision" {
  with_server(() => {
    (meg, ann) = (add_draft(), add_planner("ann"))
    (client, path) = each(
      (ann, path_to("drinks/north")),
      (ann, "{path_to("drinks/north")}/preview?units=50"),
      (meg, copy north_movers),
    )
    before = client.get(path).body
    started = Clock.now()
    replies = while_holding(
      [
        "lock table forecast, override",
        "update grid set revision = 2, units = 200",
        "update forecast set units = units * 2",
        "insert into cell_lock (grid_id, units, locker_id) values (1, 200, 3)",
        "insert into override values (1, 1, 2, 3, null, null, 100, 200, 0, '')",
      ],
      1,
      _ => client.get(path),
    )

    (reply, answered) = replies[0]
    expect answered - started >= 1s and reply.body == before
    expect client.get(path).body != before
  })
}

// Each kind of write to January's drinks in the north.
type Write = override | lock | release | undo | load | carry_from | carry_into | carry_of_family

// These all succeed on a grid whose only edit was to lock tea in york.
const cell_edits: List<Write> = [:override, :lock, :release]

// Version 3 is the carries' other end.
fn Write.send(self, client: TestClient, revision: Int, version: Int = 1) -> Reply {
  inward = Carry { from: 3, into: version }
  match self {
    :override => override_at(client, "cola/york", 31, revision, version: version)
    :lock => lock(client, "cola/york", revision, version: version)
    :release => release(client, "tea/york", revision, version: version)
    :undo => undo(client, "cola/york", revision, version: version)
    :load => load(client, "cola york 1", revision, version: version)
    :carry_from => send_carry(client, revision, Carry { from: version, into: 3 })
    :carry_into => send_carry(client, revision, inward)
    :carry_of_family => send_carry(client, revision, Carry { ..inward, family: "drinks" })
  }
}

// Someone whose role allows that write.
fn Team.sender_of(self, write: Write) -> TestClient {
  copy (if write is :load { @meg } else { @ann })
}

// Other edits to a grid wait while one reads it, which is slow for a large one. Here it can't be
// read for a second.
test "an edit from an old revision is refused without reading the grid's cells" {
  with_server(() => {
    (_, ann) = (add_draft(), add_planner("ann"))
    started = Clock.now()
    replies = while_holding(["lock table forecast"], 1, _ => lock(ann, "cola/york", 0))
    (reply, answered) = replies[0]
    expect refusal(reply) == "409 stale_revision"
    expect answered - started < 1s
  })
}

test "an edit that's under way is saved before its region is withdrawn, and none after" {
  with_server(() => {
    (_, ann) = (add_draft(), add_planner("ann"))
    expect lock(ann, "tea/york", 1).status() == 200
    write = each(cell_edits)
    replies = while_holding(["select from grid for update"], 2, i => {
      if i == 0 { return write.send(ann, 2) }
      expect admin().delete("/accounts/3/regions/north").status() == 204
      admin().get("/versions/1")
    })

    // Nothing of hers lands once the admin has been told that she's out.
    expect replies[1].0.body == admin().get("/versions/1").body
    expect replies[0].0.int_at("revision") == 3
    expect refusal(write.send(ann, 3)) == "403 not_your_region"
  })
}

test "an edit that comes while its region is being withdrawn is refused" {
  with_server(() => {
    (_, ann) = (add_draft(), add_planner("ann"))
    expect lock(ann, "tea/york", 1).status() == 200
    write = each(cell_edits)
    replies = while_holding(["delete from planner_region"], 1, _ => write.send(ann, 2))
    expect refusal(replies[0].0) == "403 not_your_region"
    expect ann.get("/versions/1").int_at("revision") == 2
  })
}

// What puts an end to a planner's edits, and how they're refused afterwards.
table Stop   | refusal: Str {
  withdrawal | "403 not_your_region"
  approval   | "409 not_a_draft"
  revocation | "401 token_revoked"
  new_token  | "401 token_revoked"
}

// The planner is Ann, whose account is the third. Only an approval uses the parameters.
fn Stop.send(self, manager: TestClient, revision: Int, version: Int = 1) -> Reply {
  match self {
    :withdrawal => admin().delete("/accounts/3/regions/north")
    :approval => decide(manager, "approve", revision, version)
    :revocation => admin().delete("/accounts/3/token")
    :new_token => admin().post("/accounts/3/token", "")
  }
}

// Otherwise a stream of edits could keep it waiting for ever.
test "no edit overtakes a stop that's waiting to rule it out" {
  with_server(() => {
    (meg, ann) = (add_draft(), add_planner("ann"))
    expect lock(ann, "tea/york", 1).status() == 200
    expect load(meg, "cola york 5", 0, "drinks/north/feb").status() == 200
    (stop, write) = (each(Stop.all), each(cell_edits))
    replies = while_holding(["select from grid where period = 'feb' for update"], 3, i => match i {
      0 => override_at(ann, "cola/york", 6, 0, "feb")
      1 => stop.send(meg, 3)
      else => write.send(ann, 2)
    })

    expect refusal(replies[2].0) == stop.refusal
    expect replies[1].0.status() < 300 and refusal(replies[0].0) == "409 stale_revision"
    expect meg.get("/versions/1").int_at("revision") == 3
  })
}

test "no load overtakes an approval that's waiting" {
  with_server(() => {
    meg = add_draft()
    replies = while_holding(["select from grid for update"], 3, i => match i {
      0 => load(meg, "cola york 5")
      1 => decide(meg, "approve", 1)
      else => load(meg, "cola york 5", 0, "drinks/north/feb")
    })

    expect replies.map(each => each.0.status()) == [409, 200, 409]
    expect refusal(replies[2].0) == "409 not_a_draft"
  })
}

// Sends a request whose body takes two seconds to arrive, and meanwhile does something else.
fn slowly(
  client: TestClient,
  send: concurrent fn(TestClient) -> Reply,
  meanwhile: concurrent fn(),
) -> Reply {
  (reply, _) = tasks.all(
    () => send(client.with_slow_body(2s)),
    () => {
      sim.sleep(500ms)
      meanwhile()
    },
  )

  reply
}

test "a manager can't publish once their token is revoked, even if they'd begun to ask" {
  with_server(() => {
    meg = add_draft()
    expect decide(meg, "approve", 1).status() == 200
    reply = slowly(
      meg,
      slow => decide(slow, "publish", 1),
      () => { expect admin().delete("/accounts/2/token").status() == 204 },
    )

    expect reply.status() == 401 and admin().get("/published").status() == 404
  })
}

test "no role reads or writes anything with a token that ended while they were asking" {
  with_server(() => {
    (meg, ann, vic) = (add_draft(), add_planner("ann"), add_account("vic", "viewer"))
    (client, id, method, path, body) = each(
      (meg, 2, "POST", "/families", entry("toys")),
      (meg, 2, "POST", copy spring_forecasts, load_of("cola york 1", 1)),
      (meg, 2, "GET", copy north_movers, "\{\}"),
      (ann, 3, "POST", "{path_to("cola/york")}/overrides", `{"units":1,"revision":1}`),
      (vic, 4, "GET", path_to("drinks/north"), "\{\}"),
      (vic, 4, "GET", "/families", "\{\}"),
    )
    ending = each("DELETE", "POST")
    reply = slowly(
      client,
      slow => slow.call(method, path, body),
      () => {
        expect admin().call(ending, "/accounts/{id}/token", "").status() < 300
      },
    )

    expect refusal(reply) == "401 token_revoked"
    expect admin().get("/versions/1").int_at("revision") == 1
    expect admin().get("/families").int_at("items.size") == 2
  })
}

test "an edit that's under way is saved before its token ends, and not after" {
  with_server(() => {
    (meg, ann) = (add_draft(), add_planner("ann"))
    (is_load, ending) = (each(false, true), each("DELETE", "POST"))
    replies = while_holding(["select from grid for update"], 2, i => {
      if i == 0 and is_load { return load(meg, "cola york 31", 1) }

      if i == 0 { return override_at(ann, "cola/york", 31, 1) }
      expect admin().call(ending, "/accounts/{if is_load { 2 } else { 3 }}/token", "").status()
        < 300
      admin().get("/versions/1")
    })

    expect replies[0].0.int_at("revision") == 2 and replies[1].0.int_at("revision") == 2
  })
}

test "whatever fails, an override that's retried is made once, and whole" {
  set_time_limit(5m)
  with_server(() => {
    (_, ann) = (add_draft(), add_planner("ann"))
    retrying = ann.with_header("idempotency-key", "k")
    _ = simulate(() => override_at(retrying, "drinks/north", 200, 1))
    expect override_at(retrying, "drinks/north", 200, 1).status() == 201
    expect ann.get("/versions/1/overrides").int_at("items.size") == 1
    expect listed(ann.get(path_to("cola/north")), "beneath", ["units"])
      == "cola/leeds 20, cola/york 60"
  })
}

test "of two carries at once from one preview, one is saved and the other is told" {
  with_server(() => {
    team = add_cycles("100 150, 150 250")
    team.override_totals()
    (seen, asked) = (team.previewed(), Carry { keep: "change" })
    replies = simulate(only: [], () => tasks.map_index(2, i => {
      send_carry(if i == 0 { team.cy } else { team.bob }, seen, asked)
    }))

    winner = replies.find_where(reply => reply.status() == 200) else panic("one is saved")
    expect refusal(replies[1 - winner]) == "409 stale_revision"
    expect team.rows() == "168 252, 180 300"
  })
}

test "of two carries at once in opposite directions, one is saved and the other is told" {
  with_server(() => {
    team = add_cycles(old_rows)
    team.override_totals()
    for version in [1, 2] { load_rows(team.meg, version, old_rows, "feb") }
    expect lock(team.bob, "tea/york", 1, "feb", version: 2).status() == 200
    seen = team.previewed()
    replies = while_holding(["lock table forecast"], 2, i => {
      send_carry(team.cy, seen, Carry { from: 1 + i, into: 2 - i })
    })

    expect replies[0].0.status() == 200 and refusal(replies[1].0) == "409 stale_revision"
  })
}

test "a carry sees an edit or a new grid that's saved after it has begun" {
  with_server(() => {
    team = add_cycles(old_rows)
    load_rows(team.meg, 1, old_rows, "feb")
    for period in ["jan", "feb"] { team.override_totals(period) }
    seen = team.previewed()
    statements: List<Sql> = match each("old", "new", "added") {
      "old" => ["update grid set revision = revision + 1 where id = 1"]
      "new" => ["update grid set revision = revision + 1 where id = 2"]
      else => [
        "lock table override",
        "insert into grid values (9, 2, 'drinks', 'north', 'feb')",
        "update grid set revision = 1 where id = 9",
        "insert into forecast values (9, 'cola', 'york', 0, 0)",
      ]
    }

    replies = while_holding(statements, 1, _ => send_carry(team.cy, seen))
    expect refusal(replies[0].0) == "409 stale_revision" and team.overrides() == ""
  })
}

test "a carry that's under way is saved before its planner is stopped, or its version approved" {
  with_server(() => {
    team = add_cycles(old_rows)
    team.override_totals()
    (stop, seen) = (each(Stop.all), team.previewed())
    replies = while_holding([stall_carries], 2, i => {
      if i == 0 { return send_carry(team.ann, seen) }
      expect stop.send(team.meg, 3, version: 2).status() < 300
      admin().get("/versions/2")
    })

    expect replies[0].0.status() == 200 and replies[1].0.int_at("revision") == 3
  })
}

test "whatever fails, a carry is saved whole or not at all, and once if it's retried" {
  set_time_limit(5m)
  with_server(() => {
    team = add_locked_cycles()
    for version in [1, 2] { load_rows(team.meg, version, old_rows, "feb") }
    team.override_totals("feb")
    (seen, asked) = (team.previewed(), Carry { keep: "change" })
    retrying = team.cy.with_header("idempotency-key", "k")
    _ = simulate(() => send_carry(retrying, seen, asked))
    expect team.cy.get("/versions/2").int_at("revision") is 2 | 7
    expect statuses(send_carry(retrying, seen, asked)) == "drinks feb carried, drinks jan carried"
    expect team.cy.get("/versions/2").int_at("revision") == 7
    expect team.rows() == "100 128, 256 256"
  })
}

test "an undo that races a lock or an override is either seen by it or refused" {
  with_server(() => {
    (_, ann, bo) = (add_draft(), add_planner("ann"), add_planner("bo"))
    expect override_at(ann, "drinks/north", 1, 1).status() == 201
    (write, total) = each((Write.lock, 1), (Write.override, 32))
    replies = simulate(only: [], () => tasks.map_index(2, i => {
      if i == 0 { undo(ann, "drinks/north", 2) } else { write.send(bo, 2) }
    }))

    winner = replies.find_where(reply => reply.status() < 300) else panic("one is saved")
    expect refusal(replies[1 - winner]) == "409 stale_revision"
    expect units_of(ann, "drinks/north") == [100, total][winner]
  })
}

test "an undo that's under way is saved before its planner is stopped, or its version approved" {
  with_server(() => {
    (meg, ann) = (add_draft(), add_planner("ann"))
    expect override_at(ann, "drinks/north", 1, 1).status() == 201
    stop = each(Stop.all)
    replies = while_holding(["select from grid for update"], 2, i => {
      if i == 0 { return undo(ann, "drinks/north", 2) }
      expect stop.send(meg, 3).status() < 300
      admin().get("/versions/1")
    })

    expect replies[0].0.status() == 200 and replies[1].0.int_at("revision") == 3
  })
}

test "whatever fails, an undo that's retried is made once, and whole" {
  set_time_limit(5m)
  with_server(() => {
    (_, ann) = (add_draft(), add_planner("ann"))
    expect override_at(ann, "drinks/north", 1, 1).status() == 201
    retrying = ann.with_header("idempotency-key", "k")
    _ = simulate(() => undo(retrying, "drinks/north", 2))
    expect undo(retrying, "drinks/north", 2).int_at("revision") == 3
    expect ann.get("/versions/1/overrides").text_at("items.0.undone_by") == "ann"
    expect listed(ann.get(path_to("cola/north")), "beneath", ["units"])
      == "cola/leeds 10, cola/york 30"
  })
}

// ## Around a long carry

// That's longer than an ordinary request may take.
const long_carry = 45s

// Ann is about to carry January from version 1 into version 2. Version 3 has it too. Also returns
// the revision that her carry has to name.
fn add_long_carry() -> (Team, Int) {
  team = add_cycles(old_rows)
  load_rows(team.meg, 3, old_rows)
  team.override_totals()
  (team, team.previewed())
}

test "a long carry is saved, and then its planner is stopped or its version approved" {
  with_server(() => {
    (team, seen) = add_long_carry()
    stop = each(Stop.all)
    replies = while_holding([stall_carries], 2, lasts: long_carry, i => {
      if i == 0 { send_carry(team.ann, seen) } else { stop.send(team.meg, 3, version: 2) }
    })

    expect replies[0].0.status() == 200 and replies[1].0.status() < 300
  })
}

// Long work that may be under way, and whether it's a write that stopping Ann has to wait for.
table Busy      | is_waited_for: Bool {
  her_carry     | true
  her_preview   | false
  other_carry   | false
  other_preview | false
  other_saving  | false
}

fn Busy.stall(self) -> Sql {
  if self is :other_saving { stall_saving } else { stall_carries }
}

fn Busy.send(self, team: Team, seen: Int) -> Reply {
  match self {
    :her_carry => send_carry(team.ann, seen)
    :her_preview => preview_carry(team.ann)
    :other_carry | :other_saving => send_carry(team.cy, seen, Carry { into: 3 })
    :other_preview => preview_carry(team.cy)
  }
}

// The server has 16 connections.
const crowd = 20

test "whatever carries are under way, a stop waits only for its own writes, and isn't overtaken" {
  set_time_limit(5m)
  with_server(() => {
    (team, _) = add_long_carry()
    load_rows(team.meg, 2, old_rows, "feb")
    (stop, busy, count) = (each(Stop.all), each(Busy.all), each(1, crowd))
    seen = if busy is :her_carry { 5 } else { 4 }
    started = Clock.now()
    replies = while_holding([busy.stall()], count + 2, lasts: long_carry, i => {
      if i < count { return busy.send(team, seen) }
      if i == count {
        return stop.send(team.meg, if busy.is_waited_for { 4 } else { 2 }, version: 2)
      }

      lock(team.ann, "tea/york", 1, "feb", version: 2)
    })

    (stopped, answered) = replies[count]
    due = if busy.is_waited_for { long_carry } else { 500ms * (count + 1) }
    expect stopped.status() < 300 and answered - started < due + 1s
    expect replies[0].0.status() == 200 or busy is :her_preview
    expect replies[count + 1].0.status() is 401 | 403 | 409
    expect team.meg.get("/versions/2/locks").int_at("items.size") == 0
  })
}

test "overrides that wait for a carry don't stall a viewer" {
  with_server(() => {
    (team, seen) = add_long_carry()
    vic = add_account("vic", "viewer")
    started = Clock.now()
    replies = while_holding([stall_carries], 16, lasts: long_carry, i => match i {
      0 => send_carry(team.cy, seen)
      15 => vic.get("/versions")
      else => override_at(team.ann, "cola/york", 1, 3)
    })

    expect replies[15].0.status() == 200 and replies[15].1 - started < 9s
    for (reply, _) in replies[1..15] { expect refusal(reply) == "409 carry_under_way" }
    expect replies[0].0.status() == 200
  })
}

test "twenty stops that wait for a carry stall nobody, and each gets its usual answer" {
  set_time_limit(5m)
  with_server(() => {
    (team, seen) = add_long_carry()
    stop = each(Stop.all)
    replies = while_holding([stall_carries], 5, lasts: long_carry, i => match i {
      0 => send_carry(team.ann, seen)
      1 => {
        statuses = tasks.map_index(crowd, _ => stop.send(team.meg, 3, version: 2).status())
        expect statuses.count(status => status < 300)
          == if stop is :revocation | :new_token { crowd } else { 1 }
        expect statuses.all(status => status < 500)
        admin().get("/versions")
      }
      2 => promptly(() => team.bob.get("/versions"))
      3 => promptly(() => admin().delete("/accounts/4/token"))
      else => lock(team.ann, "tea/york", 3, version: 2)
    })

    expect [0, 2, 3].map(i => replies[i].0.status()) == [200, 200, 204]
    expect team.locks() == ""
  })
}

test "a stop's repeat waits for the first, however long that waits for a carry" {
  with_server(() => {
    (team, seen) = add_long_carry()
    retrying = admin().with_header("idempotency-key", "k")
    replies = while_holding([stall_carries], 3, lasts: long_carry, i => {
      if i == 0 { send_carry(team.ann, seen) } else { retrying.delete("/accounts/3/regions/north") }
    })

    expect replies.map(each => each.0.status()) == [200, 204, 204]
  })
}

// Sends each kind of write five times, all at once. None may be answered within a second.
fn expect_crowd_refused(team: Team, version: Int, expected: Str) -> Reply {
  replies = tasks.map_index(5 * Write.all.size, i => {
    (write, sent) = (Write.all[i % Write.all.size], Clock.now())
    reply = write.send(team.sender_of(write), 1, version)
    expect Clock.now() - sent >= 1s
    expect refusal(reply) == if write is :carry_from { "409 carry_under_way" } else { expected }
    reply
  })

  copy replies[0]
}

fn promptly(call: fn() -> Reply) -> Reply {
  sent = Clock.now()
  reply = call()
  expect Clock.now() - sent < 500ms
  reply
}

test "whatever waits for a carry, directly or behind an approval, is answered and stalls nobody" {
  set_time_limit(5m)
  with_server(() => {
    (team, seen) = add_long_carry()
    (vic, sam) = (add_account("vic", "viewer"), add_planner("sam", "south"))
    expect load(team.meg, "cola bath 5", 0, "drinks/south/jan").status() == 200
    stall = each(stall_carries, stall_saving)
    (version, is_approving) = each((1, false), (2, false), (2, true))
    expected = if is_approving { "409 not_a_draft" } else { "409 carry_under_way" }
    replies = while_holding([stall], 5, lasts: long_carry, i => match i {
      0 => send_carry(team.cy, seen)
      1 => if is_approving {
        decide(team.meg, "approve", 3, version: 2)
      } else {
        vic.get("/versions")
      }
      2 => expect_crowd_refused(team, version, expected)
      3 => promptly(() => vic.get("/versions"))
      else => promptly(() => lock(sam, "cola/bath", 1))
    })

    expect [0, 1, 3, 4].map(i => replies[i].0.status()) == [200, 200, 200, 200]
    expect [1, 2, 3].map(id => vic.get("/versions/{id}").int_at("revision")) == [5, 3, 1]
  })
}

test "a write that a carry holds up for less than a second gets its usual answer" {
  with_server(() => {
    (team, seen) = add_long_carry()
    write = each(Write.all)
    replies = while_holding([stall_carries], 2, lasts: 1.8s, i => {
      if i == 0 {
        send_carry(team.cy, seen)
      } else {
        write.send(team.sender_of(write), 1, version: 2)
      }
    })

    expect replies[0].0.status() == 200 and refusal(replies[1].0) == "409 stale_revision"
  })
}

test "a carry holds up just the grids that it covers, and a new one can still be loaded" {
  set_time_limit(5m)
  with_server(() => {
    (team, _) = add_long_carry()
    load_rows(team.meg, 2, old_rows, "feb")
    expect load(team.meg, "nuts york 1", 0, "snacks/north/jan", version: 2).status() == 200
    (has_snacks, has_february) = (each(false, true), each(false, true))
    asked = Carry {
      family: if has_snacks { none } else { "drinks" },
      period: if has_february { none } else { "jan" },
    }

    seen = 4 + [has_snacks, has_february].count(is_covered => is_covered)
    onward = Carry { from: 2, into: 3 }
    replies = while_holding([stall_carries], 10, lasts: 10s, i => match i {
      0 => send_carry(team.cy, seen, asked)
      1 => load(team.meg, "cola york 1", 0, "drinks/north/mar", version: 2)
      2 => lock(team.ann, "drinks/north", 9, version: 2)
      3 => lock(team.ann, "snacks/north", 9, version: 2)
      4 => lock(team.ann, "drinks/north", 9, "feb", version: 2)
      5 => lock(team.ann, "drinks/north", 9, version: 3)
      6 => send_carry(team.ann, 9, Carry { ..onward, family: "snacks" })
      7 => send_carry(team.ann, 9, Carry { ..onward, period: "feb" })
      8 => send_carry(team.ann, 9, Carry { ..onward, family: "drinks" })
      else => send_carry(team.ann, 9, Carry { ..onward, period: "jan" })
    })

    expect replies[0].0.status() == 200 and replies[1].0.status() == 200
    held = [true, has_snacks, has_february, false, has_snacks, has_february, true, true]
    for i, is_held in held {
      expect refusal(replies[2 + i].0)
        == if is_held { "409 carry_under_way" } else { "409 stale_revision" }
    }
  })
}

test "a carry's repeat that can't wait for the first is told so, and later gets its reply" {
  with_server(() => {
    (team, seen) = add_long_carry()
    retrying = team.cy.with_header("idempotency-key", "k")
    replies = while_holding([stall_carries], 2, lasts: long_carry, _ => send_carry(retrying, seen))
    expect refusal(replies[1].0) == "409 carry_under_way"
    expect send_carry(retrying, seen).body == replies[0].0.body
  })
}

// ## What the database refuses, even from a route with a bug

// Edits the grid as a route does, but with no checks.
fn raw_edit(cola_in_york: Int, total: Int, revision: Int) -> List<Sql> {
  [
    "update grid set revision = {revision}, units = {total}",
    "update forecast set units = {cola_in_york} where product = 'cola' and store = 'york'",
  ]
}

test "the database refuses a wrong total, a lost update, a moved lock and a late edit" {
  with_server(() => {
    (meg, ann) = (add_draft(), add_planner("ann"))
    expect forced(raw_edit(31, 100, revision: 2)) == "totals_are_right"
    expect forced(raw_edit(31, 101, revision: 1)) == "edits_take_turns"
    expect forced(raw_edit(31, 101, revision: 2)) == "saved"

    var revision = 2
    for cell in ["cola/york", "cola/north", "drinks/york", "drinks/north"] {
      expect lock(ann, cell, revision).status() == 200
      expect forced(raw_edit(32, 102, revision + 2)) == "locked_numbers_stay"
      expect release(ann, cell, revision + 1).status() == 200
      revision += 2
    }

    expect decide(meg, "approve", revision).status() == 200
    expect forced(raw_edit(32, 102, revision + 1)) == "only_drafts_change"
  })
}

const next_revision: Sql = "update grid set revision = revision + 1"

test "the database refuses a write to a grid's rows that's no part of an edit" {
  with_server(() => {
    (meg, ann) = (add_draft(), add_planner("ann"))
    expect lock(ann, "tea/york", 1).status() == 200
    for action in ["approve", "publish"][..each(0..3)] {
      expect decide(meg, action, 2).status() == 200
    }

    strays: List<Sql> = [
      "update forecast set units = 31 where units = 30",
      "update forecast set units = 30 - units where store = 'leeds'",  // This keeps the total.
      "update forecast set original = 30 - original where store = 'leeds'",
      "insert into forecast values (1, 'nuts', 'york', 0, 0)",
      "delete from forecast where units = 10",
      "insert into cell_lock (grid_id, units, locker_id) values (1, 100, 3)",
      "update cell_lock set releaser_id = 3, released_at = now()",
      "insert into override values (1, 1, 2, 3, null, null, 100, 100, 0, '')",
    ]
    for statement in strays { expect forced([statement]) == "writes_are_edits" }
  })
}

test "the database refuses an edit that rewrites a lock or a record, or moves a grid" {
  with_server(() => {
    (meg, ann) = (add_draft(), add_planner("ann"))
    expect lock(ann, "cola/leeds", 1).status() == 200
    expect override_at(ann, "tea/york", 50, 2).status() == 201
    expect add_version(meg, "Summer").status() == 201
    cases: List<(Sql, Text)> = [
      ("update forecast set units = 30 - units where store = 'leeds'", "locked_numbers_stay"),
      ("update cell_lock set product = 'tea', units = 20", "lock_is_only_released"),
      ("update cell_lock set locked_revision = 9", "lock_keeps_its_place"),
      ("update cell_lock set released_revision = 9", "lock_keeps_its_place"),
      ("update cell_lock set carrier_id = 3, carried_from = 2", "lock_keeps_its_carrier"),
      ("delete from cell_lock", "lock_is_kept"),
      ("update override set planner_id = 2", "override_is_final"),
      ("delete from override", "override_is_kept"),
      ("update grid set revision = revision + 1, version_id = 2", "grid_stays_put"),
      ("update product set family = 'snacks'", "product_stays_put"),
      ("update store set region = 'south'", "store_stays_put"),
      ("update cell_lock set releaser_id = 3, released_at = now()", "saved"),
      ("update cell_lock set releaser_id = 2", "lock_is_only_released"),
    ]
    for (statement, expected) in cases { expect forced([next_revision, statement]) == expected }
  })
}

fn record_undo(override: Int, grid: Int = 1) -> Sql {
  "insert into undo values ({override}, {grid}, 9, 3)"
}

test "the database only records an undo of a grid's latest override by hand, and keeps it" {
  with_server(() => {
    team = add_cycles(old_rows)
    team.override_totals()
    _ = team.carry("number")
    expect forced([record_undo(2)]) == "writes_are_edits"
    cases: List<(Sql, Text)> = [
      (record_undo(1), "undo_goes_one_back"),
      (record_undo(2, grid: 2), "undo_goes_one_back"),
      (record_undo(4, grid: 2), "undo_goes_one_back"),
      (record_undo(2), "saved"),
      ("update undo set undoer_id = 4", "undo_is_final"),
      ("delete from undo", "undo_is_kept"),
    ]
    for (statement, expected) in cases { expect forced([next_revision, statement]) == expected }
    expect forced([next_revision, record_undo(2)]) != "saved"
  })
}

test "the database refuses to truncate the forecasts or the records" {
  with_server(() => {
    _ = add_draft()
    names: List<Sql> = ["forecast", "override", "undo", "cell_lock", "approval"]
    for name in names { expect forced(["truncate {name}"]) == "it failed" }
    expect forced(["truncate override cascade"]) == "it failed"
    expect forced(["truncate planner_region"]) == "saved"  // No rule is about this table.
  })
}

test "no two accounts have one token" {
  with_server(() => {
    _ = add_team()
    expect forced(["update account set token_hash = 'x' where id = 3"]) == "saved"
    expect forced(["update account set token_hash = 'x' where id = 4"]) != "saved"
  })
}

const check_now: Sql = "set constraints all immediate"

test "the database keeps a lock from a program that has its rules checked early" {
  with_server(() => {
    (_, ann) = (add_draft(), add_planner("ann"))
    expect lock(ann, "cola/leeds", 1).status() == 200
    exchange: Sql = "update forecast set units = 30 - units where store = 'leeds'"
    expect forced([check_now, next_revision, exchange]) != "saved"
    expect units_of(ann, "cola/leeds") == 10
  })
}

test "whenever the database checks its rules, an edit is only saved if its locks and totals hold" {
  with_server(() => {
    (meg, ann) = (add_draft(), add_planner("ann"))
    expect meg.post("/products", entry_in("milk", "family", "drinks")).status() == 201
    expect lock(ann, "cola/leeds", 1).status() == 200
    writes: List<(Sql, Bool)> = [
      ("update forecast set units = 30 - units where store = 'leeds'", false),
      ("update forecast set units = 31 where units = 30", false),
      ("update forecast set original = 31 where units = 30", false),
      ("insert into forecast values (1, 'milk', 'york', 1, 1)", false),
      ("delete from forecast where units = 40", false),
      ("insert into cell_lock (grid_id, units, locker_id) values (1, 99, 3)", false),
      ("update forecast set units = 70 - units where store = 'york'", true),
    ]
    for (write, is_sound) in writes {
      for at in 0..=2 {
        var statements: List<Sql> = [next_revision, write]
        statements.insert(at, check_now)
        expect (forced(statements) == "saved") == is_sound
      }
    }
  })
}

test "the database lets nothing into a published version, or out of it" {
  with_server(() => {
    meg = add_draft()
    for action in ["approve", "publish"] { expect decide(meg, action, 1).status() == 200 }
    expect add_version(meg, "Summer").status() == 201
    expect load(meg, "nuts york 0, nuts leeds 0", 0, "snacks/north/jan", version: 2).status() == 200
    edit_draft: Sql = "update grid set revision = revision + 1 where version_id = 2"
    cases: List<(Sql, Text)> = [
      ("insert into grid values (9, 1, 'drinks', 'north', 'feb', 0)", "grid_is_edited"),
      ("insert into grid values (9, 1, 'drinks', 'north', 'feb', 1)", "grid_starts_unedited"),
      (
        "update forecast set grid_id = 1 where product = 'nuts' and store = 'york'",
        "writes_are_edits",
      ),
      ("update grid set revision = revision + 1, version_id = 2 where id = 1", "grid_stays_put"),
    ]
    for (statement, expected) in cases { expect forced([edit_draft, statement]) == expected }
    exchange: Sql = "update forecast set units = 30 - units where grid_id = 1 and store = 'leeds'"
    expect forced([edit_draft, exchange]) == "writes_are_edits"
    expect forced([next_revision, exchange]) == "only_drafts_change"
  })
}

fn set_state(state: Str) -> Sql { "update version set state = {state}" }

fn record(action: Str, revision: Int, account: Int = 2) -> Sql {
  "insert into approval values (default, 1, {action}, {revision}, {account})"
}

test "the database only publishes what a manager approved, at that revision" {
  with_server(() => {
    (meg, ann) = (add_draft(), add_planner("ann"))
    (approve, publish) = (set_state("approved"), set_state("published"))
    expect forced(["insert into version values (9, 'Summer', 'published')"]) == "state_was_decided"
    expect forced([record("approve", 1), record("publish", 1), publish]) == "draft_is_not_published"
    expect forced([approve]) == "state_was_decided"
    expect forced([approve, record("approve", 0)]) == "decision_is_current"
    expect forced([approve, record("approve", 1, account: 3)]) == "managers_decide"
    expect forced([approve, record("approve", 1)]) == "saved"

    expect decide(meg, "reopen", 1).status() == 200
    expect forced([approve, publish, record("publish", 1)]) == "decision_follows_approval"
    expect override_at(ann, "cola/york", 50, 1).status() == 201
    expect decide(meg, "approve", 2).status() == 200

    expect forced([set_state("draft")]) == "state_was_decided"
    expect forced([set_state("draft"), next_revision, approve]) == "only_drafts_change"
    expect forced([publish]) == "state_was_decided"
    expect forced([record("publish", 2)]) == "state_was_decided"
    expect forced([publish, record("publish", 1)]) == "decision_follows_approval"
    expect forced(["update approval set revision = 1"]) == "decision_is_final"
    expect forced(["delete from approval where action = 'reopen'"]) == "decision_is_kept"
    expect forced([publish, record("publish", 2)]) == "saved"
    expect forced([approve, record("approve", 2)]) == "published_is_final"
  })
}

// ## Roles, on every route

const carry_route: Str = "/versions/:version/regions/:region/carry"

// Sends each route a request that works, for the access test to copy.
fn set_up_team(name: Str) -> Customer {
  (meg, vic) = (add_account("{name} manager", "manager"), add_account("{name} viewer", "viewer"))
  _ = meg.post("/families", entry(name))
  _ = meg.post("/regions", entry(name))
  _ = meg.post("/products", entry_in("{name}-p", "family", name))
  _ = meg.post("/stores", entry_in("{name}-s", "region", name))
  ann = add_planner("{name} planner", name)
  version = add_version(meg, name).int_at("id")
  _ = load(meg, "{name}-p {name}-s 5", 0, "{name}/{name}/jan", version: version)

  cell = "{name}/{name}"
  _ = vic.get(path_to(cell, version: version))
  _ = preview_at(ann, cell, 6, version: version)
  _ = override_at(ann, cell, 6, 1, version: version)
  _ = lock(ann, cell, 2, version: version)
  _ = release(ann, cell, 3, version: version)
  _ = undo(ann, cell, 4, version: version)
  _ = override_at(ann, cell, 6, 5, version: version)
  _ = meg.get("/versions/{version}/regions/{name}/movers")
  expect decide(meg, "approve", 6, version).status() == 200
  expect decide(meg, "reopen", 6, version).status() == 200

  next = add_version(meg, "{name} next").int_at("id")
  _ = load(meg, "{name}-p {name}-s 7", 0, "{name}/{name}/jan", version: next)
  asked = Carry { from: version, into: next, region: name }
  expect send_carry(ann, preview_carry(ann, asked).int_at("revision"), asked).status() == 200

  Customer {
    people: [meg, ann, vic],
    staff: [admin()],
    staff_only: ["/accounts/*"],
    refused: [
      (vic, "POST PUT PATCH DELETE /*"),
      (ann, "POST PUT PATCH DELETE /* except /versions/:version/cells/* {carry_route}"),
      (meg, "POST PUT PATCH DELETE /versions/:version/cells/*"),
      (meg, "GET POST {carry_route}"),
      (vic, "GET {carry_route}"),
    ],
  }
}

// This finds the routes by itself, so it covers any that are added later.
test "no route lets a role do another's work" {
  set_time_limit(5m)
  access_test.run(with_server, set_up_team, [:shared("/*")])
}
