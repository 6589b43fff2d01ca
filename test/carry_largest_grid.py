#!/usr/bin/env python3
"""Carries 100 steps onto the largest grid. The old grids needn't be large."""
import sys

sys.dont_write_bytecode = True
from carrying import PRODUCTS, STORES, add_version, carry, load, take_steps, with_server
from real_server import call, send


def largest_grid(manager, planner):
    heavy, old, new = (add_version(manager, name) for name in ["Winter", "Spring", "Summer"])
    load(manager, new, "big", PRODUCTS, STORES)

    # With every step on its total, it's too much.
    load(manager, heavy, "big", PRODUCTS[:1], STORES[:1])
    take_steps(planner, heavy, "big", [("drinks", "north", n) for n in range(100)])
    path = f"/versions/{new}/regions/north/carry"
    for status, reply in [
        send(planner, "GET", f"{path}?from={heavy}&keep=number"),
        send(planner, "POST", path, {"from": heavy, "keep": "number", "revision": 102}),
    ]:
        assert (status, reply["code"]) == (409, "too_much_to_carry")

    # With five on its total, it's carried. Each of the ten locks needs an override too.
    load(manager, old, "big", PRODUCTS[:20], STORES[:20])
    steps = []
    for n in range(5):
        steps += [(PRODUCTS[n], "north", None), ("drinks", STORES[n], None)]
        steps += [(product, "north", 16_000 + n) for product in PRODUCTS[10:19]]
        steps += [("drinks", store, 16_000 + n) for store in STORES[10:18]]
        steps += [("drinks", "north", 310_000 + 10_000 * n)]
    take_steps(planner, old, "big", steps)
    assert len(steps) == 100 and len(carry(planner, old, new, "change")) == 1
    assert call(planner, "GET", f"/versions/{new}")["revision"] == 1 + 100 + 10


with_server(largest_grid)
