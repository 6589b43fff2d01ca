"""Starts the built server and calls it, for the scripts here and in slow/."""
import json
import os
import subprocess
import threading
import time
import urllib.error
import urllib.request
from concurrent.futures import ThreadPoolExecutor
from contextlib import contextmanager

ADMIN = "an-admin-token-for-this-script"
opener = urllib.request.build_opener(urllib.request.ProxyHandler({}))


def send(token, method, path, body=None):
    headers = {"authorization": f"Bearer {token}", "content-type": "application/json"}
    data = None if body is None else json.dumps(body).encode()
    request = urllib.request.Request(os.environ["URL"] + path, data, headers, method=method)
    started = time.monotonic()
    try:
        reply = opener.open(request, timeout=120)
    except urllib.error.HTTPError as refusal:
        reply = refusal
    text = reply.read()
    if (seconds := time.monotonic() - started) > 0.2:
        print(f"{seconds:5.1f} s  {method} {path}", flush=True)
    return reply.status, json.loads(text or "null")


def call(token, method, path, body=None, expected=(200, 201, 204)):
    status, reply = send(token, method, path, body)
    assert status in expected, (method, path, status, reply)
    return reply


def call_within(seconds, *request):
    started = time.monotonic()
    reply = call(*request)
    assert time.monotonic() - started < seconds
    return reply


@contextmanager
def repeating(request, connections, head_start):
    """Until the block ends, each connection makes the request again as soon as it's answered."""
    done = threading.Event()

    def repeat():
        while not done.is_set():
            request()

    with ThreadPoolExecutor(connections) as pool:
        streams = [pool.submit(repeat) for _ in range(connections)]
        try:
            time.sleep(head_start)
            yield
        finally:
            done.set()
        for stream in streams:
            stream.result()


def code(prefix, number):
    """Codes are as long as they may be, to make the largest requests and replies."""
    return f"{prefix}{number:039}"


# Together these make the largest grid.
PRODUCTS, STORES = [code("p", n) for n in range(250)], [code("s", n) for n in range(400)]


def add_account(name, role):
    return call(ADMIN, "POST", "/accounts", {"name": name, "role": role})


def add_planner(name, region="north"):
    account = add_account(name, "planner")
    call(ADMIN, "PUT", f"/accounts/{account['id']}/regions/{region}")
    return account["token"]


def add_region(manager, region, stores):
    call(manager, "POST", "/regions", {"code": region, "name": region.title()})
    for store in stores:
        call(manager, "POST", "/stores", {"code": store, "name": "A shop", "region": region})


def add_version(manager, name):
    return call(manager, "POST", "/versions", {"name": name})["id"]


def load(manager, version, period, cells, revision=0, region="north", expected=(200,)):
    """Each cell is a product, a store and its units."""
    body = {"family": "drinks", "region": region, "period": period, "revision": revision}
    body["cells"] = [{"product": p, "store": s, "units": units} for p, s, units in cells]
    return call(manager, "POST", f"/versions/{version}/forecasts", body, expected)


@contextmanager
def running_server():
    environment = {**os.environ, "ADMIN_TOKEN": ADMIN}
    server = subprocess.Popen([os.environ["PROGRAM"]], env=environment, stdout=subprocess.PIPE)
    try:
        assert server.stdout.readline().startswith(b"ready")
        yield
    finally:
        server.terminate()
        server.wait()


def with_server(scene):
    """Gives the scene a manager's token, once PRODUCTS are in drinks and STORES in the north."""
    with running_server():
        manager = add_account("meg", "manager")["token"]
        call(manager, "POST", "/families", {"code": "drinks", "name": "Drinks"})
        for product in PRODUCTS:
            body = {"code": product, "name": "A drink", "family": "drinks"}
            call(manager, "POST", "/products", body)
        add_region(manager, "north", STORES)
        scene(manager)
