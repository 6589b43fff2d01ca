#!/usr/bin/env python3
"""Carries one override onto the largest grid, after 70 of its total that were undone."""
import sys

sys.dont_write_bytecode = True
from carrying import carry_request, drawn_cells
from harness import PRODUCTS, STORES, add_planner, add_version, call, call_within, load, with_server


def undone_overrides(manager):
    planner = add_planner("cy")
    old, new = add_version(manager, "Spring"), add_version(manager, "Summer")
    load(manager, old, "big", drawn_cells(PRODUCTS[:2], STORES[:2]))
    load(manager, new, "big", [(p, s, 100) for p in PRODUCTS for s in STORES])

    total = f"/versions/{old}/cells/drinks/north/big"
    for revision in range(1, 141, 2):
        call(planner, "POST", f"{total}/overrides", {"units": 5, "revision": revision})
        call(planner, "POST", f"{total}/undo", {"revision": revision + 1})
    corner = f"/versions/{old}/cells/{PRODUCTS[0]}/{STORES[0]}/big"
    call(planner, "POST", f"{corner}/overrides", {"units": 7, "revision": 141})

    [grid] = call_within(60, planner, *carry_request(old, new, 143))["grids"]
    assert (grid["before"], grid["after"]) == (10_000_000, 9_999_907)
    assert [skip["code"] for skip in grid["skipped"]] == ["undone"] * 70


with_server(undone_overrides)
