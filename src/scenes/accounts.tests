// Accounts, their tokens and their regions.
import server/scenarios { anonymous }
import /src/main { with_server }
import ./fixtures { add_account, add_hierarchies }
import ./requests { admin, new_account, refusal, with_token }

with main

test "only the admin adds accounts" {
  with_server(() => {
    body = new_account("bo", "planner")
    expect anonymous().post("/accounts", body).status() == 401
    expect with_token("guess", "a token that nobody was given").post("/accounts", body).status()
      == 401
    expect refusal(add_account("meg", "manager").post("/accounts", body)) == "403 wrong_role"
    expect admin().post("/accounts", body).status() == 201
    expect refusal(admin().post("/accounts", body)) == "409 name_taken"
    expect admin().post("/accounts", new_account("root", "admin")).status() == 400
  })
}

test "a token stops working once it's replaced or revoked" {
  with_server(() => {
    first = add_account("vic", "viewer")
    expect first.post("/accounts/2/token", "").status() == 403
    second = with_token("vic", admin().post("/accounts/2/token", "").text_at("token"))
    expect first.get("/regions").status() == 401 and second.get("/regions").status() == 200
    expect admin().delete("/accounts/2/token").status() == 204
    expect second.get("/regions").status() == 401
    expect admin().post("/accounts/1/token", "").status() == 404
  })
}

test "a repeat isn't shown a new account's token, but a repeated replacement gets another" {
  with_server(() => {
    (adding, body) = (admin().with_header("idempotency-key", "a"), new_account("vic", "viewer"))
    added = adding.post("/accounts", body)
    repeat = adding.post("/accounts", body)
    expect added.status() == 201 and refusal(repeat) == "409 already_done"
    expect not repeat.contains(added.text_at("token"))

    replacing = admin().with_header("idempotency-key", "b")
    replies = List.filled_by(2, _ => replacing.post("/accounts/2/token", ""))
    expect replies.map(reply => reply.status()) == [201, 201]
    expect replies.map(reply => with_token("vic", reply.text_at("token")).get("/regions").status())
      == [401, 200]
  })
}

test "the admin gives regions to planners, and to nobody else" {
  with_server(() => {
    (meg, ann) = (add_hierarchies(), add_account("ann", "planner"))
    for region in ["south", "north", "north"] {
      expect admin().put("/accounts/3/regions/{region}", "").status() == 204
    }

    expect admin().get("/accounts").json_at("items.1.regions") == `["north","south"]`
    expect admin().delete("/accounts/3/regions/south").status() == 204
    expect admin().get("/accounts").json_at("items.1.regions") == `["north"]`

    expect refusal(admin().put("/accounts/2/regions/north", "")) == "409 not_a_planner"
    expect admin().put("/accounts/3/regions/york", "").status() == 404
    expect ann.put("/accounts/3/regions/south", "").status() == 403
    expect meg.put("/accounts/3/regions/south", "").status() == 403
  })
}
