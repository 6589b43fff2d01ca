// Products in families, and stores in regions.
import tasks
import /src/main { with_server }
import ./fixtures { add_account, add_hierarchies }
import ./requests { entry, entry_in, refusal }

with main

test "managers build the hierarchies, and viewers read them" {
  with_server(() => {
    (_, vic) = (add_hierarchies(), add_account("vic", "viewer"))
    expect vic.get("/families").int_at("items.size") == 2
    expect vic.get("/regions").text_at("items.1.name") == "The south"
    expect vic.get("/products").int_at("items.size") == 3
    expect vic.get("/products?family=snacks").json_at("items")
      == `[{"code":"nuts","name":"The nuts","family":"snacks"}]`
    expect vic.get("/stores?region=north").text_at("items.1.code") == "york"
    expect refusal(vic.post("/families", entry("toys"))) == "403 wrong_role"
  })
}

test "a hierarchy has two levels, and a code names one thing in it" {
  with_server(() => {
    meg = add_hierarchies()
    expect refusal(meg.post("/products", entry_in("diet", "family", "cola")))
      == "400 unknown_family"
    expect refusal(meg.post("/stores", entry_in("hull", "region", "east"))) == "400 unknown_region"
    expect refusal(meg.post("/families", entry("cola"))) == "409 code_taken"
    expect refusal(meg.post("/products", entry_in("snacks", "family", "drinks")))
      == "409 code_taken"
    expect refusal(meg.post("/regions", entry("york"))) == "409 code_taken"
    expect refusal(meg.post("/stores", entry_in("south", "region", "north"))) == "409 code_taken"
    expect meg.post("/stores", entry_in("cola", "region", "north")).status() == 201

    statuses = simulate(only: [], () => tasks.map_index(2, i => {
      if i == 0 { return meg.post("/families", entry("gum")).status() }
      meg.post("/products", entry_in("gum", "family", "snacks")).status()
    }))

    expect statuses.sorted() == [201, 409]
  })
}
