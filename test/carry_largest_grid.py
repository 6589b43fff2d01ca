#!/usr/bin/env python3
"""Carries 100 steps onto the largest grid. The old grids needn't be large."""
import sys

sys.dont_write_bytecode = True
from carrying import carry, carry_request, drawn_cells, preview_request, take_steps
from harness import PRODUCTS, STORES, add_planner, add_version, call, load, with_server


def largest_grid(manager):
    planner = add_planner("cy")
    heavy, old, new = (add_version(manager, name) for name in ["Winter", "Spring", "Summer"])
    load(manager, new, "big", drawn_cells(PRODUCTS, STORES))

    # With every step on its total, it's too much.
    load(manager, heavy, "big", drawn_cells(PRODUCTS[:1], STORES[:1]))
    take_steps(planner, heavy, "big", [("drinks", "north", n) for n in range(100)])
    for request in preview_request(heavy, new), carry_request(heavy, new, 102):
        assert call(planner, *request, expected=[409])["code"] == "too_much_to_carry"

    # With five on its total, it's carried. Each of the ten locks needs an override too.
    load(manager, old, "big", drawn_cells(PRODUCTS[:20], STORES[:20]))
    steps = []
    for n in range(5):
        steps += [(PRODUCTS[n], "north", None), ("drinks", STORES[n], None)]
        steps += [(product, "north", 16_000 + n) for product in PRODUCTS[10:19]]
        steps += [("drinks", store, 16_000 + n) for store in STORES[10:18]]
        steps += [("drinks", "north", 310_000 + 10_000 * n)]
    take_steps(planner, old, "big", steps)
    assert len(steps) == 100 and len(carry(planner, old, new, "change")) == 1
    assert call(planner, "GET", f"/versions/{new}")["revision"] == 1 + 100 + 10


with_server(largest_grid)
