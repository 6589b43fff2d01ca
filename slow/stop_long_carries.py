#!/usr/bin/env python3
"""Revokes a token, withdraws a region and approves a version during carries of half a minute each.

This takes a few minutes, so the gate doesn't run it. Run it as carry_thin_grid.py says.
"""
import os
import sys
import threading
import time
from concurrent.futures import ThreadPoolExecutor

sys.dont_write_bytecode = True
sys.path.insert(0, os.path.join(os.path.dirname(__file__), "..", "test"))
from carrying import PRODUCTS, STORES, add_version, load, take_steps, with_server
from real_server import ADMIN, add_planner, call, send


def outcome(sent):
    status, reply = sent
    return reply.get("code", status) if status >= 400 else status


def account_path(name):
    accounts = call(ADMIN, "GET", "/accounts")["items"]
    return next(f"/accounts/{account['id']}" for account in accounts if account["name"] == name)


def revision_of(token, version):
    return call(token, "GET", f"/versions/{version}")["revision"]


def send_carry(planner, old, new, revision):
    body = {"from": old, "keep": "number", "revision": revision}
    return outcome(send(planner, "POST", f"/versions/{new}/regions/north/carry", body))


def send_override(planner, version, revision):
    path = f"/versions/{version}/cells/drinks/north/a/overrides"
    return outcome(send(planner, "POST", path, {"units": 7, "revision": revision}))


def send_approval(manager, version, revision):
    body = {"action": "approve", "revision": revision}
    return outcome(send(manager, "POST", f"/versions/{version}/approvals", body))


def while_carrying(planner, old, new, connections, action):
    """Acts while a planner sends a carry again whenever it's answered. Each is too much, in the end."""
    done = threading.Event()
    revision = revision_of(planner, old) + revision_of(planner, new)

    def keep_carrying():
        while not done.is_set():
            assert send_carry(planner, old, new, revision) not in (200, 500, 503)

    with ThreadPoolExecutor(connections + 1) as pool:
        streams = [pool.submit(keep_carrying) for _ in range(connections)]
        try:
            time.sleep(2)
            action(pool)
        finally:
            done.set()
        for stream in streams:
            stream.result()


def stream_of_carries(manager, ann, old):
    new, third = add_version(manager, "Summer"), add_version(manager, "Autumn")
    load(manager, new, "a", PRODUCTS, STORES)
    load(manager, new, "b", PRODUCTS[:1], STORES[:1])
    load(manager, third, "a", PRODUCTS[:1], STORES[:1])
    bob, dee = add_planner("bob"), add_planner("dee")

    def revoke(pool):
        revoked = pool.submit(send, ADMIN, "DELETE", f"{account_path('bob')}/token")
        time.sleep(5)
        assert send_override(bob, third, 1) == "token_revoked"
        assert outcome(revoked.result()) == 204 and revision_of(ann, third) == 1

    def withdraw(_):
        call(ADMIN, "DELETE", f"{account_path('dee')}/regions/north")

    def approve(_):
        assert send_approval(manager, new, 2) == 200

    while_carrying(bob, old, new, 3, revoke)
    while_carrying(dee, old, new, 5, withdraw)
    while_carrying(ann, old, new, 5, approve)


def two_honest_carries(manager, ann, old):
    first, second = add_version(manager, "Winter"), add_version(manager, "Next spring")
    for version in first, second:
        load(manager, version, "a", PRODUCTS, STORES)
    eve, seen = add_planner("eve"), revision_of(ann, old) + 1

    with ThreadPoolExecutor(5) as pool:
        anns = pool.submit(send_carry, ann, old, first, seen)
        time.sleep(1)
        eves = pool.submit(send_carry, eve, old, second, seen)
        time.sleep(1)
        revoked = pool.submit(send, ADMIN, "DELETE", f"{account_path('eve')}/token")
        approved = pool.submit(send_approval, manager, second, 1)
        overridden = pool.submit(send_override, ann, old, 71)

    assert (anns.result(), outcome(revoked.result())) == (200, 204)
    assert eves.result() in ("carry_under_way", "token_revoked", "not_a_draft")
    assert (approved.result(), revision_of(ann, second)) == (200, 1)
    assert overridden.result() == "carry_under_way"


def long_carries(manager, ann):
    old = add_version(manager, "Spring")
    for period, overrides in ("a", 70), ("b", 1):
        load(manager, old, period, PRODUCTS[:1], STORES[:1])
        steps = [("drinks", "north", 50_000_000 + 1001 * n) for n in range(overrides)]
        take_steps(ann, old, period, steps)

    stream_of_carries(manager, ann, old)
    two_honest_carries(manager, ann, old)


with_server(long_carries)
