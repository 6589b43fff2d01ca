"""What the scripts that time a large carry share."""
import random
from concurrent.futures import ThreadPoolExecutor

from harness import PRODUCTS, STORES, call, call_within, load

generator = random.Random(1)


def drawn_cells(products, stores):
    return [(p, s, generator.randrange(500, 1000)) for p in products for s in stores]


def take_steps(planner, version, period, steps):
    """A step with no units is a lock."""
    for revision, (item, place, units) in enumerate(steps, 1):
        path = f"/versions/{version}/cells/{item}/{place}/{period}"
        if units is None:
            call(planner, "PUT", f"{path}/lock", {"revision": revision})
        else:
            call(planner, "POST", f"{path}/overrides", {"units": units, "revision": revision})


def add_many_grids(manager, planner, old, new, steps):
    """Adds the periods w0 to w199. Each has these steps in `old`, and 600 cells in `new`."""

    def add(period):
        load(manager, old, period, drawn_cells(PRODUCTS[:2], STORES[:3]))
        take_steps(planner, old, period, steps)
        load(manager, new, period, drawn_cells(PRODUCTS[:20], STORES[:30]))

    with ThreadPoolExecutor(4) as pool:
        list(pool.map(add, [f"w{n}" for n in range(200)]))


def preview_request(old, new, keep="number"):
    return "GET", f"/versions/{new}/regions/north/carry?from={old}&keep={keep}"


def carry_request(old, new, revision, keep="number"):
    body = {"from": old, "keep": keep, "revision": revision}
    return "POST", f"/versions/{new}/regions/north/carry", body


def carry(planner, old, new, keep):
    """Previews a carry and makes it, each within a minute. No step may be skipped."""
    preview = call_within(60, planner, *preview_request(old, new, keep))
    grids = call_within(60, planner, *carry_request(old, new, preview["revision"], keep))["grids"]
    assert grids == preview["grids"]
    assert all(grid["status"] == "carried" and not grid["skipped"] for grid in grids)
    saved = call(planner, "GET", f"/versions/{new}/forecasts?limit=200")["items"]
    assert {g["period"]: g["units"] for g in saved} == {g["period"]: g["after"] for g in grids}
    return grids
