#!/usr/bin/env python3
"""Carries 100 steps onto the largest grid when it has just two products, so each covers half of it."""
import os
import subprocess

from carrying import carry, drawn_cells, take_steps
from harness import PRODUCTS, STORES, add_planner, add_version, code, load, with_server


def thin_grid(manager):
    planner = add_planner("cy")

    # It would take minutes to add this many by the route.
    stores = [code("t", n) for n in range(50_000)]
    rows = "".join(f"{store}\tA shop\tnorth\n" for store in stores)
    copy = ["psql", "-Xq", "-c", "copy store from stdin", os.environ["DATABASE_URL"]]
    subprocess.run(copy, input=rows.encode(), check=True)

    old, new = add_version(manager, "Spring"), add_version(manager, "Summer")
    load(manager, old, "thin", drawn_cells(PRODUCTS[:2], STORES[:1]))
    load(manager, new, "thin", drawn_cells(PRODUCTS[:2], stores))
    steps = [(PRODUCTS[n % 2], "north", 30_000_000 + 100_003 * n) for n in range(95)]
    steps += [("drinks", "north", 70_000_000 + 100_003 * n) for n in range(5)]
    take_steps(planner, old, "thin", steps)
    assert [grid["after"] for grid in carry(planner, old, new, "number")] == [steps[-1][2]]


with_server(thin_grid)
