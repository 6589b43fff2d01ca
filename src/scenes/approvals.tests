// A manager's decisions about a version.
import /src/main { with_server }
import ./fixtures { add_draft, add_planner }
import ./requests { add_version, decide, load, lock, override_at, refusal, release, units_of }

with main

test "a manager approves what they've seen, and then publishes it" {
  with_server(() => {
    (meg, ann) = (add_draft(), add_planner("ann"))
    seen = meg.get("/versions/1").int_at("revision")
    expect override_at(ann, "cola/york", 50, 1).status() == 201
    expect refusal(decide(meg, "approve", seen)) == "409 stale_revision"
    expect refusal(decide(meg, "publish", 2)) == "409 wrong_state"
    expect refusal(decide(ann, "approve", 2)) == "403 wrong_role"
    expect decide(meg, "approve", 2).text_at("state") == "approved"
    expect ann.get("/published").status() == 404

    expect decide(meg, "reopen", 2).text_at("state") == "draft"
    expect override_at(ann, "cola/york", 60, 2).status() == 201
    expect decide(meg, "approve", 3).status() == 200
    expect refusal(decide(meg, "publish", 2)) == "409 stale_revision"
    expect decide(meg, "publish", 3).status() == 200
    expect ann.get("/published").body == `{"id":1,"name":"Spring","state":"published","revision":3}`
    expect refusal(decide(meg, "reopen", 3)) == "409 wrong_state"

    records = ann.get("/versions/1/approvals")
    actions = List.filled_by(records.int_at("items.size"), i => records.text_at("items.{i}.action"))
    expect actions.join(" ") == "approve reopen approve publish"
    expect records.text_at("items.3.manager") == "meg" and records.int_at("items.3.revision") == 3
  })
}

test "nothing in an approved or published version changes" {
  with_server(() => {
    (meg, ann) = (add_draft(), add_planner("ann"))
    expect lock(ann, "tea/york", 1).status() == 200
    for action in ["approve", "publish"] {
      expect decide(meg, action, 2).status() == 200
      for reply in [
        override_at(ann, "cola/york", 50, 2),
        lock(ann, "cola/york", 2),
        release(ann, "tea/york", 2),
        load(meg, "cola york 1", 2),
        load(meg, "cola york 1", 0, "drinks/north/feb"),
      ] {
        expect refusal(reply) == "409 not_a_draft"
      }
    }

    expect ann.get("/versions/1").int_at("revision") == 2
  })
}

test "a new version has numbers of its own, and takes over once it's published" {
  with_server(() => {
    meg = add_draft()
    expect add_version(meg, "Summer").status() == 201
    expect refusal(decide(meg, "approve", 0, version: 2)) == "409 empty_version"
    expect load(meg, "cola york 7", version: 2).status() == 200
    for version in [2, 1] {
      for action in ["approve", "publish"] {
        expect decide(meg, action, 1, version).status() == 200
      }

      expect meg.get("/published").int_at("id") == version
    }

    expect units_of(meg, "drinks/north", version: 2) == 7
    expect units_of(meg, "drinks/north") == 100
  })
}
