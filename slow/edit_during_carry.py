#!/usr/bin/env python3
"""Sends crowds of overrides to a large carry's old grids, and times everyone else meanwhile."""
import time
from concurrent.futures import ThreadPoolExecutor

from carrying import add_many_grids, carry_request
from harness import PRODUCTS, add_account, add_planner, add_region, add_version, call
from harness import call_within, load, send, with_server


def edit_during_carry(manager):
    planner = add_planner("cy")
    old, new = add_version(manager, "Spring"), add_version(manager, "Summer")
    viewer = add_account("vic", "viewer")["token"]
    add_region(manager, "south", ["bath"])
    load(manager, old, "w0", [(PRODUCTS[0], "bath", 1)], region="south")
    sam = add_planner("sam", "south")
    steps = [("drinks", "north", 400_000 + 1001 * n) for n in range(20)]
    add_many_grids(manager, planner, old, new, steps)

    def override(n):
        path = f"/versions/{old}/cells/drinks/north/w{n}/overrides"
        return send(planner, "POST", path, {"units": 7, "revision": 21})

    with ThreadPoolExecutor(200) as pool:
        carried = pool.submit(call, planner, *carry_request(old, new, 200 * 22))
        time.sleep(1)
        overrides = []
        for revision, crowd in enumerate([14, 40, 140], 1):
            overrides += [pool.submit(override, len(overrides) + n) for n in range(crowd)]
            time.sleep(1)
            assert not carried.done()
            call_within(5, viewer, "GET", "/versions")
            path = f"/versions/{old}/cells/drinks/south/w0/overrides"
            call_within(5, sam, "POST", path, {"units": crowd, "revision": revision})

    assert [grid["after"] for grid in carried.result()["grids"]] == [steps[-1][2]] * 200
    replies = [override.result() for override in overrides]
    assert all(status == 201 or reply["code"] == "carry_under_way" for status, reply in replies)
    saved = sum(status == 201 for status, _ in replies)
    assert call(viewer, "GET", f"/versions/{old}")["revision"] == 200 * 21 + 4 + saved


with_server(edit_during_carry)
