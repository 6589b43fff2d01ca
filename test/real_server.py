#!/usr/bin/env python3
"""Runs the built server on a real database: planners racing, the largest grid, and a busy planner."""
import json
import os
import random
import subprocess
import threading
import time
import urllib.error
import urllib.request
from collections import Counter
from concurrent.futures import ThreadPoolExecutor

ADMIN = "an-admin-token-for-this-script"
opener = urllib.request.build_opener(urllib.request.ProxyHandler({}))


def send(token, method, path, body=None):
    headers = {"authorization": f"Bearer {token}", "content-type": "application/json"}
    data = None if body is None else json.dumps(body).encode()
    request = urllib.request.Request(os.environ["URL"] + path, data, headers, method=method)
    started = time.monotonic()
    try:
        reply = opener.open(request, timeout=120)
    except urllib.error.HTTPError as refusal:
        reply = refusal
    text = reply.read()
    if (seconds := time.monotonic() - started) > 0.2:
        print(f"{seconds:5.1f} s  {method} {path}", flush=True)
    return reply.status, json.loads(text or "null")


def call(token, method, path, body=None, expected=(200, 201, 204)):
    status, reply = send(token, method, path, body)
    assert status in expected, (method, path, status, reply)
    return reply


def code(prefix, number):
    """Codes are as long as they may be, to make the largest requests and replies."""
    return f"{prefix}{number:039}"


def add_planner(name):
    account = call(ADMIN, "POST", "/accounts", {"name": name, "role": "planner"})
    call(ADMIN, "PUT", f"/accounts/{account['id']}/regions/north")
    return account["token"]


def load(manager, period, cells, revision=0):
    body = {"family": "drinks", "region": "north", "period": period, "revision": revision}
    body["cells"] = [{"product": p, "store": s, "units": units} for p, s, units in cells]
    return send(manager, "POST", "/versions/1/forecasts", body)


def read_grid(token, period):
    """Returns every cell's number, having checked that they add up along both hierarchies."""
    reply = call(token, "GET", f"/versions/1/cells/drinks/north/{period}")
    numbers = {(c["item"], c["place"]): c["units"] for c in [reply["cell"], *reply["beneath"]]}
    by_product, by_store = Counter(), Counter()
    for (item, place), units in numbers.items():
        if item != "drinks":
            by_product["drinks", place] += units
        if place != "north":
            by_store[item, "north"] += units
    for sums in by_product, by_store:
        assert all(numbers[parent] == units for parent, units in sums.items())
    return numbers


def race(manager, planners):
    """Each planner adds one unit at a time, reading again when they're told to. None may be lost."""
    for period in "a", "b":
        assert load(manager, period, [(code("p", 0), code("s", s), 0) for s in range(3)])[0] == 200

    def add_ten(index):
        path = f"/versions/1/cells/drinks/north/{'ab'[index % 2]}"
        added = 0
        while added < 10:
            seen = call(planners[index], "GET", path)
            body = {"units": seen["cell"]["units"] + 1, "revision": seen["revision"]}
            status, reply = send(planners[index], "POST", f"{path}/overrides", body)
            assert status == 201 or reply.get("code") == "stale_revision", (status, reply)
            added += status == 201

    def watch(period, editors):
        """Each edit adds one unit, so a reply's revision says what its total has to be."""
        path = f"/versions/1/cells/drinks/north/{period}"
        while not all(editor.done() for editor in editors):
            seen = call(manager, "GET", path)
            assert seen["cell"]["units"] == seen["revision"] - 1, seen
            preview = call(planners[0], "GET", f"{path}/preview?units=1000")
            assert preview["changes"][0]["before"] == preview["revision"] - 1, preview

    with ThreadPoolExecutor(len(planners) + 2) as pool:
        editors = [pool.submit(add_ten, index) for index in range(len(planners))]
        watchers = [pool.submit(watch, period, editors) for period in "ab"]
        for task in editors + watchers:
            task.result()
    for period in "a", "b":
        assert read_grid(manager, period)["drinks", "north"] == 10 * len(planners) // 2


def largest_grid(manager, planner, products, stores):
    generator = random.Random(1)
    cells = [(p, s, generator.randrange(4)) for p in products for s in stores]
    assert load(manager, "big", cells)[0] == 200
    call(manager, "POST", "/products", {"code": "extra", "name": "Extra", "family": "drinks"})
    assert load(manager, "big", [("extra", stores[0], 1)], 1)[1]["code"] == "too_many_cells"

    # Every cell ends within one unit of its exact share.
    top = "/versions/1/cells/drinks/north/big"
    before = read_grid(planner, "big")
    whole, total = before["drinks", "north"], 987_654_321_987
    preview = call(planner, "GET", f"{top}/preview?units={total}")
    made = call(planner, "POST", f"{top}/overrides", {"units": total, "revision": 1})
    assert made["changes"] == preview["changes"]
    scaled = read_grid(planner, "big")
    assert all(abs(scaled[cell] * whole - before[cell] * total) < whole for cell in before)

    # A slip loses the whole mix, and its undo brings every cell back.
    slip = call(planner, "POST", f"{top}/overrides", {"units": 5, "revision": 2})
    undone = call(planner, "POST", f"{top}/undo", {"revision": 3})
    assert undone["changes"] == [
        {**change, "before": change["after"], "after": change["before"]} for change in slip["changes"]
    ]
    assert read_grid(planner, "big") == scaled

    # With crossing locks, the total can fall to the larger side's sum, and no further.
    rows = [(product, "north") for product in products[:2]]
    columns = [("drinks", store) for store in stores[:2]]
    revision = 4
    for item, place in rows + columns:
        path = f"/versions/1/cells/{item}/{place}/big/lock"
        revision = call(planner, "PUT", path, {"revision": revision})["revision"]
    least = sum(scaled[cell] for cell in rows)
    assert least > sum(scaled[cell] for cell in columns)
    body = {"units": least - 1, "revision": revision}
    refused = call(planner, "POST", f"{top}/overrides", body, expected=[409])
    assert [(lock["item"], lock["place"]) for lock in refused["locks"]] == rows
    preview = call(planner, "GET", f"{top}/preview?units={least}")
    made = call(planner, "POST", f"{top}/overrides", {"units": least, "revision": revision})
    assert made["changes"] == preview["changes"]
    squeezed = read_grid(planner, "big")
    assert squeezed["drinks", "north"] == least
    assert all(squeezed[cell] == scaled[cell] for cell in rows + columns)

    # The locked products share that cut, by what they had outside the locked stores.
    had = {p: sum(scaled[p, s] for s in stores[2:]) for p in products[:2]}
    gave = {p: had[p] - sum(squeezed[p, s] for s in stores[2:]) for p in had}
    held, shortfall = sum(had.values()), sum(gave.values())
    assert shortfall > 0 and all(abs(gave[p] * held - had[p] * shortfall) < held for p in had)

    report = call(manager, "GET", "/versions/1/regions/north/movers?period=big")
    assert report["items"][0]["planners"][0]["away"] == least - whole


def while_busy(planner, action):
    """Acts while a planner keeps several slow edits to the largest grid under way, all refused."""
    done = threading.Event()

    # This cell is locked already, which an edit only learns by reading the whole grid.
    path = f"/versions/1/cells/{code('p', 0)}/north/big"
    revision = call(planner, "GET", path)["revision"]

    def keep_trying():
        while not done.is_set():
            call(planner, "PUT", f"{path}/lock", {"revision": revision}, expected=[403, 409])

    with ThreadPoolExecutor(4) as pool:
        tries = [pool.submit(keep_trying) for _ in range(4)]
        try:
            time.sleep(1)
            action()
        finally:
            done.set()
        for task in tries:
            task.result()


def busy_planner(manager, planner):
    """A planner who never stops editing can't hold off an approval, or the loss of their region."""
    revision = call(manager, "GET", "/versions/1")["revision"]

    def decide(action):
        call(manager, "POST", "/versions/1/approvals", {"action": action, "revision": revision})

    while_busy(planner, lambda: decide("approve"))
    decide("reopen")
    while_busy(planner, lambda: call(ADMIN, "DELETE", "/accounts/3/regions/north"))


def main():
    manager = call(ADMIN, "POST", "/accounts", {"name": "meg", "role": "manager"})["token"]
    call(manager, "POST", "/families", {"code": "drinks", "name": "Drinks"})
    call(manager, "POST", "/regions", {"code": "north", "name": "North"})
    call(manager, "POST", "/versions", {"name": "Spring"})
    products, stores = [code("p", n) for n in range(250)], [code("s", n) for n in range(400)]
    for product in products:
        call(manager, "POST", "/products", {"code": product, "name": "A drink", "family": "drinks"})
    for store in stores:
        call(manager, "POST", "/stores", {"code": store, "name": "A shop", "region": "north"})

    planners = [add_planner(f"planner {n}") for n in range(8)]
    race(manager, planners)
    largest_grid(manager, planners[0], products, stores)
    busy_planner(manager, planners[0])


if __name__ == "__main__":
    environment = {**os.environ, "ADMIN_TOKEN": ADMIN}
    server = subprocess.Popen([os.environ["PROGRAM"]], env=environment, stdout=subprocess.PIPE)
    try:
        assert server.stdout.readline().startswith(b"ready")
        main()
    finally:
        server.terminate()
        server.wait()
