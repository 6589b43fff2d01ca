// The manager's report of who moved each family furthest.
import /src/main { with_server }
import ./fixtures { add_draft, add_planner }
import ./requests { load, north_movers, override_at, refusal }

with main

test "the report puts whoever took a family away from its original before whoever brought it back" {
  with_server(() => {
    (meg, ann, bo) = (add_draft(), add_planner("ann"), add_planner("bo"))
    expect load(meg, "nuts york 9", 0, "snacks/north/jan").status() == 200
    expect override_at(ann, "cola/york", 70, 1).status() == 201
    expect override_at(bo, "drinks/north", 90, 2).status() == 201
    expect meg.get(north_movers).json_at("items")
      == `[{"family":"drinks","original":100,"units":90,"furthest":["ann"],"planners":[`
        + `{"planner":"ann","overrides":1,"net":40,"away":40},`
        + `{"planner":"bo","overrides":1,"net":-50,"away":-30}]},`
        + `{"family":"snacks","original":9,"units":9,"furthest":[],"planners":[]}]`

    next = meg.get("{north_movers}?limit=1").text_at("next")
    expect meg.get("{north_movers}?after={next}").text_at("items.0.family") == "snacks"
    expect refusal(ann.get(north_movers)) == "403 wrong_role"
    expect meg.get("/versions/1/regions/york/movers").status() == 404
  })
}

test "in the report, periods don't cancel out, other regions don't count, and a tie names both" {
  with_server(() => {
    (meg, ann, bo) = (add_draft(), add_planner("ann"), add_planner("bo"))
    expect load(meg, "cola york 50", 0, "drinks/north/feb").status() == 200
    expect load(meg, "cola bath 5", 0, "drinks/south/jan").status() == 200
    expect override_at(add_planner("sam", "south"), "cola/bath", 900, 1).status() == 201
    expect override_at(ann, "drinks/north", 110, 1).status() == 201
    expect override_at(ann, "drinks/north", 40, 1, "feb").status() == 201
    expect override_at(bo, "drinks/north", 130, 2).status() == 201

    all_periods = meg.get(north_movers)
    expect all_periods.json_at("items.0.furthest") == `["ann","bo"]`
    expect all_periods.json_at("items.0.planners.0")
      == `{"planner":"ann","overrides":2,"net":0,"away":20}`
    expect meg.get("{north_movers}?period=jan").json_at("items.0.furthest") == `["bo"]`
    expect meg.get("{north_movers}?period=feb").json_at("items.0.furthest") == `["ann"]`
  })
}
