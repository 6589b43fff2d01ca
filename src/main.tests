// These tests run the real server beside an empty database, on a simulated network and clock.
import json
import keys { FakeKeys }
import server/db { Schema }
import server/scenarios { Reply, TestClient, anonymous, as_user }
import server/test_db

with scenarios

const admin_token: Str = "the admin's token for tests"

// The test database accepts any client, so its password is empty.
with Keys, KeyChecks =
  FakeKeys.with_keys([("DATABASE_URL", "".bytes), ("ADMIN_TOKEN", admin_token.bytes)])

fn with_server(scene: fn()) { test_db.run(main, database.Migrations.steps, scene) }

// The status of a refusal, and the code that tells a client why.
fn refusal(reply: Reply) -> Text { "{reply.status()} {reply.text_at("code")}" }

// ## Accounts

fn with_token(name: Str, token: Str) -> TestClient {
  as_user(name).with_header("authorization", "Bearer {token}")
}

fn admin() -> TestClient { with_token("admin", admin_token) }

fn new_account(name: Str, role: Str) -> Text {
  json.object().put("name", name).put("role", role).finish()
}

fn add_account(name: Str, role: Str) -> TestClient {
  with_token(name, admin().post("/accounts", new_account(name, role)).text_at("token"))
}

test "only the admin adds accounts" {
  with_server(() => {
    body = new_account("bo", "planner")
    expect anonymous().post("/accounts", body).status() == 401
    expect with_token("guess", "a token that nobody was given").post("/accounts", body).status()
      == 401
    expect refusal(add_account("meg", "manager").post("/accounts", body)) == "403 wrong_role"
    expect admin().post("/accounts", body).status() == 201
    expect refusal(admin().post("/accounts", body)) == "409 name_taken"
    expect admin().post("/accounts", new_account("root", "admin")).status() == 400
  })
}
