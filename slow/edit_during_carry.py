#!/usr/bin/env python3
"""Sends crowds of overrides to a large carry's old grids, and times everyone else meanwhile.

This can take over a minute, so the gate doesn't run it. Run it as carry_thin_grid.py says.
"""
import os
import sys
import time
from concurrent.futures import ThreadPoolExecutor

sys.dont_write_bytecode = True
sys.path.insert(0, os.path.join(os.path.dirname(__file__), "..", "test"))
from carrying import PRODUCTS, STORES, add_version, load, take_steps, with_server
from real_server import ADMIN, call, send


def add_southerner(manager, version):
    call(manager, "POST", "/regions", {"code": "south", "name": "South"})
    call(manager, "POST", "/stores", {"code": "bath", "name": "Bath", "region": "south"})
    cells = [{"product": PRODUCTS[0], "store": "bath", "units": 1}]
    body = {"family": "drinks", "region": "south", "period": "w0", "cells": cells}
    call(manager, "POST", f"/versions/{version}/forecasts", body)
    account = call(ADMIN, "POST", "/accounts", {"name": "sam", "role": "planner"})
    call(ADMIN, "PUT", f"/accounts/{account['id']}/regions/south")
    return account["token"]


def promptly(*request):
    started = time.monotonic()
    reply = call(*request)
    assert time.monotonic() - started < 5
    return reply


def edit_during_carry(manager, planner):
    old, new = add_version(manager, "Spring"), add_version(manager, "Summer")
    viewer = call(ADMIN, "POST", "/accounts", {"name": "vic", "role": "viewer"})["token"]
    sam = add_southerner(manager, old)
    steps = [("drinks", "north", 400_000 + 1001 * n) for n in range(20)]

    def prepare(period):
        load(manager, old, period, PRODUCTS[:2], STORES[:3])
        take_steps(planner, old, period, steps)
        load(manager, new, period, PRODUCTS[:20], STORES[:30])

    with ThreadPoolExecutor(4) as pool:
        list(pool.map(prepare, [f"w{n}" for n in range(200)]))

    def override(n):
        path = f"/versions/{old}/cells/drinks/north/w{n}/overrides"
        return send(planner, "POST", path, {"units": 7, "revision": 21})

    with ThreadPoolExecutor(200) as pool:
        body = {"from": old, "keep": "number", "revision": 200 * 22}
        carried = pool.submit(call, planner, "POST", f"/versions/{new}/regions/north/carry", body)
        time.sleep(1)
        overrides = []
        for revision, crowd in enumerate([14, 40, 140], 1):
            overrides += [pool.submit(override, len(overrides) + n) for n in range(crowd)]
            time.sleep(1)
            assert not carried.done()
            promptly(viewer, "GET", "/versions")
            path = f"/versions/{old}/cells/drinks/south/w0/overrides"
            promptly(sam, "POST", path, {"units": crowd, "revision": revision})

    assert [grid["after"] for grid in carried.result()["grids"]] == [steps[-1][2]] * 200
    replies = [override.result() for override in overrides]
    assert all(status == 201 or reply["code"] == "carry_under_way" for status, reply in replies)
    saved = sum(status == 201 for status, _ in replies)
    assert call(viewer, "GET", f"/versions/{old}")["revision"] == 200 * 21 + 4 + saved


with_server(edit_during_carry)
