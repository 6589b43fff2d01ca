#!/usr/bin/env python3
"""Revokes a token, withdraws a region and approves a version during carries of half a minute each."""
import time
from concurrent.futures import ThreadPoolExecutor

from carrying import carry_request, drawn_cells, take_steps
from harness import ADMIN, PRODUCTS, STORES, add_planner, add_version, call, load, repeating, send
from harness import with_server


def outcome(sent):
    status, reply = sent
    return reply.get("code", status) if status >= 400 else status


def account_path(name):
    accounts = call(ADMIN, "GET", "/accounts")["items"]
    return next(f"/accounts/{account['id']}" for account in accounts if account["name"] == name)


def revision_of(token, version):
    return call(token, "GET", f"/versions/{version}")["revision"]


def send_carry(planner, old, new, revision):
    return outcome(send(planner, *carry_request(old, new, revision)))


def send_override(planner, version, revision):
    path = f"/versions/{version}/cells/drinks/north/a/overrides"
    return outcome(send(planner, "POST", path, {"units": 7, "revision": revision}))


def send_approval(manager, version, revision):
    body = {"action": "approve", "revision": revision}
    return outcome(send(manager, "POST", f"/versions/{version}/approvals", body))


def stream_of_carries(manager, ann, old):
    new, third = add_version(manager, "Summer"), add_version(manager, "Autumn")
    load(manager, new, "a", drawn_cells(PRODUCTS, STORES))
    load(manager, new, "b", drawn_cells(PRODUCTS[:1], STORES[:1]))
    load(manager, third, "a", drawn_cells(PRODUCTS[:1], STORES[:1]))
    bob, dee = add_planner("bob"), add_planner("dee")
    revision = revision_of(ann, old) + revision_of(ann, new)

    def stream_from(planner, connections):
        """Each of these carries works for a long time, and then turns out to be too much."""

        def long_carry():
            assert send_carry(planner, old, new, revision) not in (200, 500, 503)

        return repeating(long_carry, connections, head_start=2)

    with stream_from(bob, 3), ThreadPoolExecutor(1) as pool:
        revoked = pool.submit(send, ADMIN, "DELETE", f"{account_path('bob')}/token")
        time.sleep(5)
        assert send_override(bob, third, 1) == "token_revoked"
        assert outcome(revoked.result()) == 204 and revision_of(ann, third) == 1

    with stream_from(dee, 5):
        call(ADMIN, "DELETE", f"{account_path('dee')}/regions/north")

    with stream_from(ann, 5):
        assert send_approval(manager, new, 2) == 200


def two_honest_carries(manager, ann, old):
    first, second = add_version(manager, "Winter"), add_version(manager, "Next spring")
    for version in first, second:
        load(manager, version, "a", drawn_cells(PRODUCTS, STORES))
    eve, seen = add_planner("eve"), revision_of(ann, old) + 1

    with ThreadPoolExecutor(5) as pool:
        anns = pool.submit(send_carry, ann, old, first, seen)
        time.sleep(1)
        eves = pool.submit(send_carry, eve, old, second, seen)
        time.sleep(1)
        revoked = pool.submit(send, ADMIN, "DELETE", f"{account_path('eve')}/token")
        approved = pool.submit(send_approval, manager, second, 1)
        overridden = pool.submit(send_override, ann, old, 71)

    assert (anns.result(), outcome(revoked.result())) == (200, 204)
    assert eves.result() in ("carry_under_way", "token_revoked", "not_a_draft")
    assert (approved.result(), revision_of(ann, second)) == (200, 1)
    assert overridden.result() == "carry_under_way"


def long_carries(manager):
    ann, old = add_planner("ann"), add_version(manager, "Spring")
    for period, overrides in ("a", 70), ("b", 1):
        load(manager, old, period, drawn_cells(PRODUCTS[:1], STORES[:1]))
        steps = [("drinks", "north", 50_000_000 + 1001 * n) for n in range(overrides)]
        take_steps(ann, old, period, steps)

    stream_of_carries(manager, ann, old)
    two_honest_carries(manager, ann, old)


with_server(long_carries)
