// Data that older builds saved.
import sql
import /src/main { with_upgraded_server }
import ./fixtures { Team, add_account, add_planner, load_rows }
import ./requests { override_at, refusal, release, undo }

with main

// A grid as it was saved before locks had revisions. Cola in leeds was locked, the total was raised
// from 800 to 940, and that lock was released. Then tea in york was locked, though its time is out
// of order.
const undated_records: List<Sql> = [
  "insert into account (name, role) values ('old', 'planner')",
  "insert into family values ('drinks', 'Drinks')",
  "insert into product values ('cola', 'Cola', 'drinks'), ('tea', 'Tea', 'drinks')",
  "insert into region values ('north', 'North')",
  "insert into store values ('leeds', 'Leeds', 'north'), ('york', 'York', 'north')",
  "insert into version (name) values ('Spring'), ('Summer')",
  """
    do $$ begin
      insert into grid (version_id, family, region, period) values (1, 'drinks', 'north', 'jan');
      for i in 1..5 loop update grid set revision = i, original = 800, units = 940; end loop;
      insert into forecast values (1, 'cola', 'leeds', 100, 100), (1, 'cola', 'york', 100, 120),
        (1, 'tea', 'leeds', 300, 360), (1, 'tea', 'york', 300, 360);
      insert into cell_lock values
        (default, 1, 'cola', 'leeds', 100, 2, '2026-12-01', 2, '2026-12-03'),
        (default, 1, 'tea', 'york', 360, 2, '2026-11-30', null, null);
      insert into override values (default, 1, 3, 2, null, null, 800, 940, 0, '', '2026-12-02');
    end $$
    """,
]

test "a version that was saved before locks had revisions can be carried from" {
  with_upgraded_server("locked_revision", undated_records, () => {
    (meg, cy) = (add_account("meg", "manager"), add_planner("cy"))
    team = Team { meg, ann: cy, bob: cy, cy }
    load_rows(meg, 2, "130 100, 200 200")
    expect release(cy, "tea/york", 5).status() == 200
    _ = team.carry("change")
    expect team.rows() == "130 128, 256 256"
    expect team.locks() == `cola/leeds 130 "old", tea/york 256 "old"`
  })
}

test "an override that was saved before undoing was added can't be undone, but the next can" {
  with_upgraded_server("changed_revision", undated_records, () => {
    cy = add_planner("cy")
    team = Team { meg: cy, ann: cy, bob: cy, cy }
    expect refusal(undo(cy, "drinks/north", 5)) == "409 cannot_undo"
    expect override_at(cy, "drinks/north", 363, 5).status() == 201
    expect undo(cy, "drinks/north", 6).status() == 200 and team.rows(1) == "100 120, 360 360"
    expect team.undoers() == `drinks/north 800 940 "old" null, drinks/north 940 363 "cy" "cy"`
  })
}
