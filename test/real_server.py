#!/usr/bin/env python3
"""Runs the built server on a real database: planners racing, the largest grid, and a busy planner."""
import random
import sys
from collections import Counter
from concurrent.futures import ThreadPoolExecutor

sys.dont_write_bytecode = True
from harness import ADMIN, PRODUCTS, STORES, add_planner, add_version, call, load, repeating, send
from harness import with_server


def read_grid(token, period):
    """Returns every cell's number, having checked that they add up along both hierarchies."""
    reply = call(token, "GET", f"/versions/1/cells/drinks/north/{period}")
    numbers = {(c["item"], c["place"]): c["units"] for c in [reply["cell"], *reply["beneath"]]}
    by_product, by_store = Counter(), Counter()
    for (item, place), units in numbers.items():
        if item != "drinks":
            by_product["drinks", place] += units
        if place != "north":
            by_store[item, "north"] += units
    for sums in by_product, by_store:
        assert all(numbers[parent] == units for parent, units in sums.items())
    return numbers


def race(manager, planners):
    """Each planner adds one unit at a time, reading again when they're told to. None may be lost."""
    for period in "a", "b":
        load(manager, 1, period, [(PRODUCTS[0], store, 0) for store in STORES[:3]])

    def add_ten(index):
        path = f"/versions/1/cells/drinks/north/{'ab'[index % 2]}"
        added = 0
        while added < 10:
            seen = call(planners[index], "GET", path)
            body = {"units": seen["cell"]["units"] + 1, "revision": seen["revision"]}
            status, reply = send(planners[index], "POST", f"{path}/overrides", body)
            assert status == 201 or reply.get("code") == "stale_revision", (status, reply)
            added += status == 201

    def watch(period, editors):
        """Each edit adds one unit, so a reply's revision says what its total has to be."""
        path = f"/versions/1/cells/drinks/north/{period}"
        while not all(editor.done() for editor in editors):
            seen = call(manager, "GET", path)
            assert seen["cell"]["units"] == seen["revision"] - 1, seen
            preview = call(planners[0], "GET", f"{path}/preview?units=1000")
            assert preview["changes"][0]["before"] == preview["revision"] - 1, preview

    with ThreadPoolExecutor(len(planners) + 2) as pool:
        editors = [pool.submit(add_ten, index) for index in range(len(planners))]
        watchers = [pool.submit(watch, period, editors) for period in "ab"]
        for task in editors + watchers:
            task.result()
    for period in "a", "b":
        assert read_grid(manager, period)["drinks", "north"] == 10 * len(planners) // 2


def largest_grid(manager, planner):
    generator = random.Random(1)
    cells = [(p, s, generator.randrange(4)) for p in PRODUCTS for s in STORES]
    load(manager, 1, "big", cells)
    call(manager, "POST", "/products", {"code": "extra", "name": "Extra", "family": "drinks"})
    refused = load(manager, 1, "big", [("extra", STORES[0], 1)], revision=1, expected=[409])
    assert refused["code"] == "too_many_cells"

    # Every cell ends within one unit of its exact share.
    top = "/versions/1/cells/drinks/north/big"
    before = read_grid(planner, "big")
    whole, total = before["drinks", "north"], 987_654_321_987
    preview = call(planner, "GET", f"{top}/preview?units={total}")
    made = call(planner, "POST", f"{top}/overrides", {"units": total, "revision": 1})
    assert made["changes"] == preview["changes"]
    scaled = read_grid(planner, "big")
    assert all(abs(scaled[cell] * whole - before[cell] * total) < whole for cell in before)

    # A slip loses the whole mix, and its undo brings every cell back.
    slip = call(planner, "POST", f"{top}/overrides", {"units": 5, "revision": 2})
    undone = call(planner, "POST", f"{top}/undo", {"revision": 3})
    assert undone["changes"] == [
        {**change, "before": change["after"], "after": change["before"]} for change in slip["changes"]
    ]
    assert read_grid(planner, "big") == scaled

    # With crossing locks, the total can fall to the larger side's sum, and no further.
    rows = [(product, "north") for product in PRODUCTS[:2]]
    columns = [("drinks", store) for store in STORES[:2]]
    revision = 4
    for item, place in rows + columns:
        path = f"/versions/1/cells/{item}/{place}/big/lock"
        revision = call(planner, "PUT", path, {"revision": revision})["revision"]
    least = sum(scaled[cell] for cell in rows)
    assert least > sum(scaled[cell] for cell in columns)
    body = {"units": least - 1, "revision": revision}
    refused = call(planner, "POST", f"{top}/overrides", body, expected=[409])
    assert [(lock["item"], lock["place"]) for lock in refused["locks"]] == rows
    preview = call(planner, "GET", f"{top}/preview?units={least}")
    made = call(planner, "POST", f"{top}/overrides", {"units": least, "revision": revision})
    assert made["changes"] == preview["changes"]
    squeezed = read_grid(planner, "big")
    assert squeezed["drinks", "north"] == least
    assert all(squeezed[cell] == scaled[cell] for cell in rows + columns)

    # The locked products share that cut, by what they had outside the locked stores.
    had = {p: sum(scaled[p, s] for s in STORES[2:]) for p in PRODUCTS[:2]}
    gave = {p: had[p] - sum(squeezed[p, s] for s in STORES[2:]) for p in had}
    held, shortfall = sum(had.values()), sum(gave.values())
    assert shortfall > 0 and all(abs(gave[p] * held - had[p] * shortfall) < held for p in had)

    report = call(manager, "GET", "/versions/1/regions/north/movers?period=big")
    assert report["items"][0]["planners"][0]["away"] == least - whole


def busy_planner(manager, planner):
    """A planner who never stops editing can't hold off an approval, or the loss of their region."""
    path = f"/versions/1/cells/{PRODUCTS[0]}/north/big"
    grid_revision = call(planner, "GET", path)["revision"]
    revision = call(manager, "GET", "/versions/1")["revision"]

    def slow_edit():
        """This cell is locked already, which an edit only learns by reading the whole grid."""
        call(planner, "PUT", f"{path}/lock", {"revision": grid_revision}, expected=[403, 409])

    def decide(action):
        call(manager, "POST", "/versions/1/approvals", {"action": action, "revision": revision})

    with repeating(slow_edit, connections=4, head_start=1):
        decide("approve")
    decide("reopen")
    with repeating(slow_edit, connections=4, head_start=1):
        call(ADMIN, "DELETE", "/accounts/3/regions/north")


def real_server(manager):
    assert add_version(manager, "Spring") == 1
    planners = [add_planner(f"planner {n}") for n in range(8)]
    race(manager, planners)
    largest_grid(manager, planners[0])
    busy_planner(manager, planners[0])


with_server(real_server)
