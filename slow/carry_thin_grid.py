#!/usr/bin/env python3
"""Carries 100 steps onto the largest grid when it has just two products, so each covers half of it.

This can take over a minute, so the gate doesn't run it. After `stet build`, from the project's top:

    export PROGRAM=tmp/main PORT=8123 URL=http://127.0.0.1:8123
    DATA=$(mktemp -d) kit/bin/with-database slow/carry_thin_grid.py
"""
import os
import subprocess
import sys

sys.dont_write_bytecode = True
sys.path.insert(0, os.path.join(os.path.dirname(__file__), "..", "test"))
from carrying import PRODUCTS, STORES, add_version, carry, load, take_steps, with_server
from real_server import code


def thin_grid(manager, planner):
    # It would take minutes to add this many by the route.
    stores = [code("t", n) for n in range(50_000)]
    rows = "".join(f"{store}\tA shop\tnorth\n" for store in stores)
    copy = ["psql", "-Xq", "-c", "copy store from stdin", os.environ["DATABASE_URL"]]
    subprocess.run(copy, input=rows.encode(), check=True)

    old, new = add_version(manager, "Spring"), add_version(manager, "Summer")
    load(manager, old, "thin", PRODUCTS[:2], STORES[:1])
    load(manager, new, "thin", PRODUCTS[:2], stores)
    steps = [(PRODUCTS[n % 2], "north", 30_000_000 + 100_003 * n) for n in range(95)]
    steps += [("drinks", "north", 70_000_000 + 100_003 * n) for n in range(5)]
    take_steps(planner, old, "thin", steps)
    assert [grid["after"] for grid in carry(planner, old, new, "number")] == [steps[-1][2]]


with_server(thin_grid)
