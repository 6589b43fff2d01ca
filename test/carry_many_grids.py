#!/usr/bin/env python3
"""Carries 200 grids of 600 cells with 20 steps each, most of them on the total."""
import sys

sys.dont_write_bytecode = True
from carrying import add_many_grids, carry
from harness import PRODUCTS, STORES, add_planner, add_version, with_server


def many_grids(manager):
    planner = add_planner("cy")
    old, new = add_version(manager, "Spring"), add_version(manager, "Summer")
    steps = [(PRODUCTS[n], STORES[n], None) for n in range(2)]
    steps += [("drinks", "north", 400_000 + 1001 * n) for n in range(18)]
    add_many_grids(manager, planner, old, new, steps)
    assert [grid["after"] for grid in carry(planner, old, new, "number")] == [steps[-1][2]] * 200


with_server(many_grids)
