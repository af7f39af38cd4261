#!/usr/bin/env python3
"""Fills a built server with designs or orders, and checks that compacting and slips still fit."""
from helpers.clients import Loom, Office
from helpers.designs import random_rows
from helpers.server import LOOMS, fresh_server, running_server
from helpers.filling import fill_with_designs, fill_with_orders, fill_with_woven_orders
from helpers.filling import reject_a_thousand, store_if_room, weave_until_compacted
from helpers.work import LONG_ORDER, begin_spa, weave

LARGE, SMALL = random_rows(4096, 2048), random_rows(4096, 16)


def check_designs(designs, beside_a_large_one):
    with fresh_server(64):
        begin_spa()
        assert not beside_a_large_one or store_if_room(Office(), LARGE)
        fill_with_designs(Office(), designs)
        weave_until_compacted(LOOMS[:32], times=2)
    with running_server(64):
        weave_until_compacted(LOOMS[:32], times=2)


def check_orders():
    with fresh_server(64):
        begin_spa()
        assert store_if_room(Office(), LARGE)
        first, office = fill_with_orders()[0], Office()
        for request in [f"ORDER {first} bath 1000", "AMEND spa 900000", f"CLOSE {first}"]:
            office.ok(request)
        weave_until_compacted(LOOMS[:32], times=2)


def check_room_for_slips(fill):
    with fresh_server(64):
        begin_spa()
        Office().ok(f"ORDER {LONG_ORDER} bath 1000000")
        assert store_if_room(Office(), LARGE)
        fill()
        reject_a_thousand(LONG_ORDER)
        weave_until_compacted(LOOMS[:40])


def check_slips_after_restart():
    """The store has grown since its last order, so it no longer looks as if it has room."""
    with fresh_server(64):
        begin_spa()
        Office().ok(f"ORDER {LONG_ORDER} bath 1000000")
        assert store_if_room(Office(), LARGE)
        fill_with_woven_orders()
    with running_server(64):
        reject_a_thousand(LONG_ORDER)
        weave_until_compacted(LOOMS)


def check_too_full(designs):
    """No request can overfill a store, so this one is filled on more memory."""
    with fresh_server(80):
        begin_spa()
        Office().ok("REJECT spa s1 a 1 1")
        names = [store_if_room(Office(), design) for design in designs]
        names += fill_with_designs(Office(), [SMALL])
        reject_a_thousand("spa")
    with running_server(64):
        office = Office()
        weave(Loom("a", "spa"), range(3, 100))
        assert not store_if_room(office, random_rows(1, 10))
        for request in ["ORDER inn bath 1", "REJECT spa s2 a 1 2"]:
            assert office.ask(request) == "ERR full"
        for request in ["ORDER spa bath 1000000", "REJECT spa s1 a 1 1", "PASS spa s1"]:
            office.ok(request)
        office.ok("AMEND spa 900000")
        for name in names[:200]:
            office.ok(f"DISCARD {name}")
        weave_until_compacted(LOOMS[:32])


check_designs([SMALL], beside_a_large_one=True)
check_designs([random_rows(336, rows) for rows in [3600, 600, 60]], beside_a_large_one=False)
check_orders()
check_room_for_slips(lambda: fill_with_designs(Office(), [SMALL]))
check_room_for_slips(fill_with_orders)
check_slips_after_restart()
check_too_full([LARGE])
check_too_full([])
