// The kinds of write and of stop, for tests that try each in turn.
import server/scenarios { Reply, TestClient }
import ./fixtures { Team }
import ./requests { Carry, admin, decide, load, lock, override_at, release, send_carry, undo }

// Each kind of write to January's drinks in the north.
pub type Write = override | lock | release | undo | load | carry_from | carry_into | carry_of_family

// These all succeed on a grid whose only edit was to lock tea in york.
pub const cell_edits: List<Write> = [:override, :lock, :release]

// Version 3 is the carries' other end.
pub fn Write.send(self, client: TestClient, revision: Int, version: Int = 1) -> Reply {
  inward = Carry { from: 3, into: version }
  match self {
    :override => override_at(client, "cola/york", 31, revision, version: version)
    :lock => lock(client, "cola/york", revision, version: version)
    :release => release(client, "tea/york", revision, version: version)
    :undo => undo(client, "cola/york", revision, version: version)
    :load => load(client, "cola york 1", revision, version: version)
    :carry_from => send_carry(client, revision, Carry { from: version, into: 3 })
    :carry_into => send_carry(client, revision, inward)
    :carry_of_family => send_carry(client, revision, Carry { ..inward, family: "drinks" })
  }
}

// Someone whose role allows it.
pub fn Write.sender(self, team: Team) -> TestClient {
  copy (if self is :load { team.meg } else { team.ann })
}

// What puts an end to a planner's edits, and how they're refused afterwards.
pub table Stop | refusal: Str {
  withdrawal   | "403 not_your_region"
  approval     | "409 not_a_draft"
  revocation   | "401 token_revoked"
  new_token    | "401 token_revoked"
}

// The planner is Ann, whose account is the third. Only an approval uses the parameters.
pub fn Stop.send(self, manager: TestClient, revision: Int, version: Int = 1) -> Reply {
  match self {
    :withdrawal => admin().delete("/accounts/3/regions/north")
    :approval => decide(manager, "approve", revision, version)
    :revocation => admin().delete("/accounts/3/token")
    :new_token => admin().post("/accounts/3/token", "")
  }
}
