#!/usr/bin/env python3
"""Carries 200 grids of 600 cells with 20 steps each, most of them on the total."""
import sys
from concurrent.futures import ThreadPoolExecutor

sys.dont_write_bytecode = True
from carrying import PRODUCTS, STORES, add_version, carry, load, take_steps, with_server


def many_grids(manager, planner):
    old, new = add_version(manager, "Spring"), add_version(manager, "Summer")
    steps = [(PRODUCTS[n], STORES[n], None) for n in range(2)]
    steps += [("drinks", "north", 400_000 + 1001 * n) for n in range(18)]

    def prepare(period):
        load(manager, old, period, PRODUCTS[:2], STORES[:3])
        take_steps(planner, old, period, steps)
        load(manager, new, period, PRODUCTS[:20], STORES[:30])

    with ThreadPoolExecutor(4) as pool:
        list(pool.map(prepare, [f"w{n}" for n in range(200)]))
    assert [grid["after"] for grid in carry(planner, old, new, "number")] == [steps[-1][2]] * 200


with_server(many_grids)
