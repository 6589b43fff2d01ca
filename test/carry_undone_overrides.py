#!/usr/bin/env python3
"""Carries one override onto the largest grid, after 70 of its total that were undone."""
import sys

sys.dont_write_bytecode = True
from carrying import PRODUCTS, STORES, add_version, in_a_minute, load, with_server
from real_server import call


def undone_overrides(manager, planner):
    old, new = add_version(manager, "Spring"), add_version(manager, "Summer")
    load(manager, old, "big", PRODUCTS[:2], STORES[:2])
    cells = [{"product": p, "store": s, "units": 100} for p in PRODUCTS for s in STORES]
    body = {"family": "drinks", "region": "north", "period": "big", "cells": cells}
    call(manager, "POST", f"/versions/{new}/forecasts", body)

    total = f"/versions/{old}/cells/drinks/north/big"
    for revision in range(1, 141, 2):
        call(planner, "POST", f"{total}/overrides", {"units": 5, "revision": revision})
        call(planner, "POST", f"{total}/undo", {"revision": revision + 1})
    corner = f"/versions/{old}/cells/{PRODUCTS[0]}/{STORES[0]}/big"
    call(planner, "POST", f"{corner}/overrides", {"units": 7, "revision": 141})

    body = {"from": old, "keep": "number", "revision": 143}
    [grid] = in_a_minute(planner, "POST", f"/versions/{new}/regions/north/carry", body)["grids"]
    assert (grid["before"], grid["after"]) == (10_000_000, 9_999_907)
    assert [skip["code"] for skip in grid["skipped"]] == ["undone"] * 70


with_server(undone_overrides)
