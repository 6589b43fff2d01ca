// Who waits for a carry that takes a long time, and who doesn't.
import sql
import tasks
import server/scenarios { Reply }
import /src/main { with_server }
import ./fixtures { Team, add_account, add_cycles, add_planner, load_rows, old_rows }
import ./raw_sql { stall_carries, stall_saving, while_holding }
import ./requests {
  Carry, admin, decide, load, lock, override_at, path_to, preview_carry, refusal, send_carry,
}
import ./writes { Stop, Write }

with main

// That's longer than an ordinary request may take.
const long_carry = 45s

// Ann is about to carry January from version 1 into version 2. Version 3 has it too. Also returns
// the revision that her carry has to name.
fn add_long_carry() -> (Team, Int) {
  team = add_cycles(old_rows)
  load_rows(team.meg, 3, old_rows)
  team.override_totals()
  (team, team.previewed())
}

test "a long carry is saved, and then its planner is stopped or its version approved" {
  with_server(() => {
    (team, seen) = add_long_carry()
    stop = each(Stop.all)
    replies = while_holding([stall_carries], 2, lasts: long_carry, i => {
      if i == 0 { send_carry(team.ann, seen) } else { stop.send(team.meg, 3, version: 2) }
    })

    expect replies[0].0.status() == 200 and replies[1].0.status() < 300
  })
}

// Long work that may be under way, and whether it's a write that stopping Ann has to wait for.
table Busy      | is_waited_for: Bool {
  her_carry     | true
  her_preview   | false
  other_carry   | false
  other_preview | false
  other_saving  | false
}

fn Busy.stall(self) -> Sql {
  if self is :other_saving { stall_saving } else { stall_carries }
}

fn Busy.send(self, team: Team, seen: Int) -> Reply {
  match self {
    :her_carry => send_carry(team.ann, seen)
    :her_preview => preview_carry(team.ann)
    :other_carry | :other_saving => send_carry(team.cy, seen, Carry { into: 3 })
    :other_preview => preview_carry(team.cy)
  }
}

// The server has 16 connections.
const crowd = 20

test "whatever carries are under way, a stop waits only for its own writes, and isn't overtaken" {
  set_time_limit(5m)
  with_server(() => {
    (team, _) = add_long_carry()
    load_rows(team.meg, 2, old_rows, "feb")
    (stop, busy, count) = (each(Stop.all), each(Busy.all), each(1, crowd))
    seen = if busy is :her_carry { 5 } else { 4 }
    started = Clock.now()
    replies = while_holding([busy.stall()], count + 2, lasts: long_carry, i => {
      if i < count { return busy.send(team, seen) }
      if i == count {
        return stop.send(team.meg, if busy.is_waited_for { 4 } else { 2 }, version: 2)
      }

      lock(team.ann, "tea/york", 1, "feb", version: 2)
    })

    (stopped, answered) = replies[count]
    due = if busy.is_waited_for { long_carry } else { 500ms * (count + 1) }
    expect stopped.status() < 300 and answered - started < due + 1s
    expect replies[0].0.status() == 200 or busy is :her_preview
    expect replies[count + 1].0.status() is 401 | 403 | 409
    expect team.meg.get("/versions/2/locks").int_at("items.size") == 0
  })
}

test "overrides that wait for a carry don't stall a viewer" {
  with_server(() => {
    (team, seen) = add_long_carry()
    vic = add_account("vic", "viewer")
    started = Clock.now()
    replies = while_holding([stall_carries], 16, lasts: long_carry, i => match i {
      0 => send_carry(team.cy, seen)
      15 => vic.get("/versions")
      else => override_at(team.ann, "cola/york", 1, 3)
    })

    expect replies[15].0.status() == 200 and replies[15].1 - started < 9s
    for (reply, _) in replies[1..15] { expect refusal(reply) == "409 carry_under_way" }
    expect replies[0].0.status() == 200
  })
}

test "twenty stops that wait for a carry stall nobody, and each gets its usual answer" {
  set_time_limit(5m)
  with_server(() => {
    (team, seen) = add_long_carry()
    stop = each(Stop.all)
    replies = while_holding([stall_carries], 6, lasts: long_carry, i => match i {
      0 => send_carry(team.ann, seen)
      1 => {
        statuses = tasks.map_index(crowd, _ => stop.send(team.meg, 3, version: 2).status())
        expect statuses.count(status => status < 300)
          == if stop is :revocation | :new_token { crowd } else { 1 }
        expect statuses.all(status => status < 500)
        admin().get("/versions")
      }
      2 => promptly(() => team.bob.get("/versions"))
      3 => promptly(() => admin().delete("/accounts/4/token"))
      4 => promptly(() => decide(team.meg, "approve", 1, version: 3))
      else => lock(team.ann, "tea/york", 3, version: 2)
    })

    expect [0, 2, 3, 4].map(i => replies[i].0.status()) == [200, 200, 204, 200]
    expect team.locks() == ""
  })
}

test "a stop's repeat waits for the first, however long that waits for a carry" {
  with_server(() => {
    (team, seen) = add_long_carry()
    retrying = admin().with_header("idempotency-key", "k")
    replies = while_holding([stall_carries], 3, lasts: long_carry, i => {
      if i == 0 { send_carry(team.ann, seen) } else { retrying.delete("/accounts/3/regions/north") }
    })

    expect replies.map(each => each.0.status()) == [200, 204, 204]
  })
}

// Sends each kind of write five times, all at once. None may be answered within a second.
fn expect_crowd_refused(team: Team, version: Int, expected: Str) -> Reply {
  replies = tasks.map_index(5 * Write.all.size, i => {
    (write, sent) = (Write.all[i % Write.all.size], Clock.now())
    reply = write.send(write.sender(team), 1, version)
    expect Clock.now() - sent >= 1s
    expect refusal(reply) == if write is :carry_from { "409 carry_under_way" } else { expected }
    reply
  })

  copy replies[0]
}

fn promptly(call: fn() -> Reply) -> Reply {
  sent = Clock.now()
  reply = call()
  expect Clock.now() - sent < 500ms
  reply
}

test "whatever waits for a carry, directly or behind an approval, is answered and stalls nobody" {
  set_time_limit(5m)
  with_server(() => {
    (team, seen) = add_long_carry()
    (vic, sam) = (add_account("vic", "viewer"), add_planner("sam", "south"))
    expect load(team.meg, "cola bath 5", 0, "drinks/south/jan").status() == 200
    stall = each(stall_carries, stall_saving)
    (version, is_approving) = each((1, false), (2, false), (2, true))
    expected = if is_approving { "409 not_a_draft" } else { "409 carry_under_way" }
    replies = while_holding([stall], 5, lasts: long_carry, i => match i {
      0 => send_carry(team.cy, seen)
      1 => if is_approving {
        decide(team.meg, "approve", 3, version: 2)
      } else {
        vic.get("/versions")
      }
      2 => expect_crowd_refused(team, version, expected)
      3 => promptly(() => vic.get("/versions"))
      else => promptly(() => lock(sam, "cola/bath", 1))
    })

    expect [0, 1, 3, 4].map(i => replies[i].0.status()) == [200, 200, 200, 200]
    expect [1, 2, 3].map(id => vic.get("/versions/{id}").int_at("revision")) == [5, 3, 1]
  })
}

test "a write that a carry holds up for less than a second gets its usual answer" {
  with_server(() => {
    (team, seen) = add_long_carry()
    write = each(Write.all)
    replies = while_holding([stall_carries], 2, lasts: 1.8s, i => {
      if i == 0 { send_carry(team.cy, seen) } else { write.send(write.sender(team), 1, version: 2) }
    })

    expect replies[0].0.status() == 200 and refusal(replies[1].0) == "409 stale_revision"
  })
}

test "a carry holds up just the grids that it covers, and a new one can still be loaded" {
  set_time_limit(5m)
  with_server(() => {
    (team, _) = add_long_carry()
    load_rows(team.meg, 2, old_rows, "feb")
    expect load(team.meg, "nuts york 1", 0, "snacks/north/jan", version: 2).status() == 200
    (has_snacks, has_february) = (each(false, true), each(false, true))
    asked = Carry {
      family: if has_snacks { none } else { "drinks" },
      period: if has_february { none } else { "jan" },
    }

    seen = 4 + [has_snacks, has_february].count(is_covered => is_covered)
    onward = Carry { from: 2, into: 3 }
    replies = while_holding([stall_carries], 10, lasts: 10s, i => match i {
      0 => send_carry(team.cy, seen, asked)
      1 => load(team.meg, "cola york 1", 0, "drinks/north/mar", version: 2)
      2 => lock(team.ann, "drinks/north", 9, version: 2)
      3 => lock(team.ann, "snacks/north", 9, version: 2)
      4 => lock(team.ann, "drinks/north", 9, "feb", version: 2)
      5 => lock(team.ann, "drinks/north", 9, version: 3)
      6 => send_carry(team.ann, 9, Carry { ..onward, family: "snacks" })
      7 => send_carry(team.ann, 9, Carry { ..onward, period: "feb" })
      8 => send_carry(team.ann, 9, Carry { ..onward, family: "drinks" })
      else => send_carry(team.ann, 9, Carry { ..onward, period: "jan" })
    })

    expect replies[0].0.status() == 200 and replies[1].0.status() == 200
    held = [true, has_snacks, has_february, false, has_snacks, has_february, true, true]
    for i, is_held in held {
      expect refusal(replies[2 + i].0)
        == if is_held { "409 carry_under_way" } else { "409 stale_revision" }
    }
  })
}

test "a carry's repeat that can't wait for the first is told so, and later gets its reply" {
  with_server(() => {
    (team, seen) = add_long_carry()
    retrying = team.cy.with_header("idempotency-key", "k")
    replies = while_holding([stall_carries], 2, lasts: long_carry, _ => send_carry(retrying, seen))
    expect refusal(replies[1].0) == "409 carry_under_way"
    expect send_carry(retrying, seen).body == replies[0].0.body
  })
}

test "an override that a carry held up can be sent again under its key, and is made once" {
  with_server(() => {
    (team, seen) = add_long_carry()
    retrying = team.ann.with_header("idempotency-key", "k")
    replies = while_holding([stall_carries], 2, lasts: long_carry, i => {
      if i == 0 { send_carry(team.cy, seen) } else { override_at(retrying, "cola/york", 1, 3) }
    })

    expect replies[0].0.status() == 200 and refusal(replies[1].0) == "409 carry_under_way"
    for _ in 0..2 {
      expect override_at(retrying, "cola/york", 1, 3).status() == 201
    }

    expect team.ann.get(path_to("drinks/north")).int_at("revision") == 4
  })
}

test "an edit of a grid that isn't there doesn't wait for a carry that would cover it" {
  with_server(() => {
    (team, seen) = add_long_carry()
    replies = while_holding([stall_carries], 3, i => match i {
      0 => send_carry(team.cy, seen)
      1 => promptly(() => lock(team.ann, "cola/york", 1, "mar"))
      else => promptly(() => load(team.meg, "cola york 1", 9, "drinks/north/mar"))
    })

    expect replies.map(each => each.0.status()) == [200, 404, 409]
    expect refusal(replies[2].0) == "409 stale_revision"
  })
}
