"""What the scripts that time a large carry share."""
import os
import random
import subprocess
import time

from real_server import ADMIN, add_planner, call, code

PRODUCTS, STORES = [code("p", n) for n in range(250)], [code("s", n) for n in range(400)]
generator = random.Random(1)


def load(manager, version, period, products, stores):
    cells = [
        {"product": p, "store": s, "units": generator.randrange(500, 1000)}
        for p in products
        for s in stores
    ]
    body = {"family": "drinks", "region": "north", "period": period, "cells": cells}
    call(manager, "POST", f"/versions/{version}/forecasts", body)
    return sum(cell["units"] for cell in cells)


def add_version(manager, name):
    return call(manager, "POST", "/versions", {"name": name})["id"]


def take_steps(planner, version, period, steps):
    """A step with no units is a lock."""
    for revision, (item, place, units) in enumerate(steps, 1):
        path = f"/versions/{version}/cells/{item}/{place}/{period}"
        if units is None:
            call(planner, "PUT", f"{path}/lock", {"revision": revision})
        else:
            call(planner, "POST", f"{path}/overrides", {"units": units, "revision": revision})


def in_a_minute(*request):
    started = time.monotonic()
    reply = call(*request)
    assert time.monotonic() - started < 60
    return reply


def carry(planner, old, new, keep):
    path = f"/versions/{new}/regions/north/carry"
    preview = in_a_minute(planner, "GET", f"{path}?from={old}&keep={keep}")
    body = {"from": old, "keep": keep, "revision": preview["revision"]}
    grids = in_a_minute(planner, "POST", path, body)["grids"]
    assert grids == preview["grids"]
    assert all(grid["status"] == "carried" and not grid["skipped"] for grid in grids)
    saved = call(planner, "GET", f"/versions/{new}/forecasts?limit=200")["items"]
    assert {g["period"]: g["units"] for g in saved} == {g["period"]: g["after"] for g in grids}
    return grids


def add_hierarchies():
    manager = call(ADMIN, "POST", "/accounts", {"name": "meg", "role": "manager"})["token"]
    call(manager, "POST", "/families", {"code": "drinks", "name": "Drinks"})
    call(manager, "POST", "/regions", {"code": "north", "name": "North"})
    for product in PRODUCTS:
        call(manager, "POST", "/products", {"code": product, "name": "A drink", "family": "drinks"})
    for store in STORES:
        call(manager, "POST", "/stores", {"code": store, "name": "A shop", "region": "north"})
    return manager


def with_server(scene):
    environment = {**os.environ, "ADMIN_TOKEN": ADMIN}
    server = subprocess.Popen([os.environ["PROGRAM"]], env=environment, stdout=subprocess.PIPE)
    try:
        assert server.stdout.readline().startswith(b"ready")
        scene(add_hierarchies(), add_planner("cy"))
    finally:
        server.terminate()
        server.wait()
