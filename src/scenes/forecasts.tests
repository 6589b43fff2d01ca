// Starting a version, loading its forecasts and reading its cells.
import server/scenarios { anonymous }
import /src/main { with_server }
import ./fixtures { add_account, add_draft }
import ./requests { add_version, listed, load, load_of, path_to, refusal, spring_forecasts }

with main

test "a manager starts a version, as a draft" {
  with_server(() => {
    (meg, ann) = (add_account("meg", "manager"), add_account("ann", "planner"))
    expect add_version(meg, "Spring").int_at("id") == 1
    expect refusal(add_version(meg, "Spring")) == "409 name_taken"
    expect refusal(add_version(ann, "Summer")) == "403 wrong_role"
    expect ann.get("/versions/1").text_at("state") == "draft"
    expect ann.get("/versions").int_at("items.size") == 1
    expect ann.get("/versions/2").status() == 404
  })
}

test "a manager loads forecasts, and adds to them or corrects them" {
  with_server(() => {
    meg = add_draft()
    expect load(meg, "cola bath 5", 0, "drinks/south/jan").status() == 200
    expect load(meg, "cola bath 7, tea bath 1", 1, "drinks/south/jan").status() == 200
    expect meg.get(spring_forecasts).int_at("items.0.units") == 100
    expect meg.get("{spring_forecasts}?region=south&family=drinks&period=jan").json_at("items")
      == `[{"family":"drinks","region":"south","period":"jan","revision":2,"original":8,"units":8}]`
  })
}

test "a load that's wrong or out of date saves nothing" {
  with_server(() => {
    meg = add_draft()
    before = meg.get(spring_forecasts).body
    for (body, expected) in [
      (load_of("cola leeds 1"), "409 stale_revision"),
      (load_of("cola leeds 1", 1, "drinks/north/feb"), "409 stale_revision"),
      (load_of("nuts leeds 1", 1), "400 unknown_product"),
      (load_of("cola bath 1", 1), "400 unknown_store"),
      (load_of("cola leeds 1", 0, "toys/north/jan"), "400 unknown_product"),
      (load_of("cola leeds 1, cola leeds 2", 1), "400 repeated_cell"),
      (load_of("cola leeds 1000000000000", 1), "409 too_large"),
    ] {
      expect refusal(meg.post(spring_forecasts, body)) == expected
    }

    expect load(meg, "cola leeds -1", 1).status() == 400
    expect load(meg, "cola leeds 1", version: 2).status() == 404
    expect load(add_account("ann", "planner"), "cola leeds 1", 1).status() == 403
    expect meg.get(spring_forecasts).body == before
  })
}

test "a cell at any level is shown with the cells beneath it" {
  with_server(() => {
    (_, vic) = (add_draft(), add_account("vic", "viewer"))
    whole = vic.get(path_to("drinks/north"))
    expect whole.int_at("cell.units") == 100 and whole.int_at("revision") == 1
    expect listed(whole, "beneath", ["units"])
      == "cola/north 40, drinks/leeds 30, cola/leeds 10, drinks/york 70, cola/york 30, "
        + "tea/north 60, tea/leeds 20, tea/york 40"

    expect listed(vic.get(path_to("tea/north")), "beneath", ["units"])
      == "tea/leeds 20, tea/york 40"
    expect listed(vic.get(path_to("drinks/york")), "beneath", ["units"])
      == "cola/york 30, tea/york 40"
    expect vic.get(path_to("tea/york")).json_at("beneath") == "[]"
    expect anonymous().get(path_to("tea/york")).status() == 401
  })
}

test "a cell with no forecast isn't found" {
  with_server(() => {
    meg = add_draft()
    expect load(meg, "cola york 5", 0, "drinks/north/feb").status() == 200
    expect meg.get(path_to("cola/north", "feb")).status() == 200
    for cell in ["tea/north", "drinks/leeds", "nuts/york", "cola/south", "gum/york", "cola/hull"] {
      expect meg.get(path_to(cell, "feb")).status() == 404
    }

    expect meg.get(path_to("cola/york", version: 2)).status() == 404
  })
}
