#!/usr/bin/env python3
"""Fills a built server that has little memory with slips, and checks what it can still do."""
import random
from concurrent.futures import ThreadPoolExecutor

from helpers.clients import Office
from helpers.designs import Design, random_rows
from helpers.filling import fill_one_cloth_with_slips, fill_with_designs, fill_with_orders
from helpers.filling import reject_until_full, weave_until_compacted
from helpers.server import LOOMS, fresh_server
from helpers.slip_checks import check_undoing_on_full_store
from helpers.work import LONG_ORDER, at_once, longest_slip, place_order

MILL = LOOMS[:16]  # Each of these looms has an order of its own name.


def check_log_is_compacted():
    place_order("spa", 1_000_000)
    rng, office = random.Random(1), Office()
    pairs = [[rng.randbytes(4096)] * 2 for _ in range(1024)]  # The repeats are saved too.
    assert office.upload("beach", Design.of_rows([row for pair in pairs for row in pair])) == "OK"
    for name in MILL:
        office.ok(f"ORDER {name} bath 1000000")

    # What compacting takes depends on how full the memory is, so it's tried on the way too.
    for first in range(0, 20_000, 60):
        ends = at_once(lambda name: reject_until_full(name, name, range(first, first + 60)), MILL)
        if min(ends) < first + 60:
            break
        weave_until_compacted(MILL)
    print(f"ERR full comes after {sum(ends)} slips")
    assert sum(ends) > 2000  # There's room for 3,000 to 6,000, by what else is in memory.

    office, name = Office(), MILL[0]
    assert Office().ok(f"SECONDS {name}") == [str(ends[0])]
    office.ok(f"REJECT {name} {longest_slip(name, 0)}")
    office.ok(f"PASS {name} {longest_slip(name, 0).split()[0]}")
    office.ok("AMEND spa 900000")
    weave_until_compacted(MILL)

    # The room is still enough once most of the server's 256 connections are taken.
    idle = [Office() for _ in range(200)]
    weave_until_compacted(MILL)
    idle[0].ok("DESIGN beach")


def check_slips_beside_uploads():
    """There's room for all of these slips, though not for what a save takes while it lasts."""
    place_order("spa", 1_000_000)
    name = MILL[0]
    Office().ok(f"ORDER {name} bath 1000000")
    largest = random_rows(4096, 8192)
    assert Office().upload("first", largest) == "OK"
    stalled = Office()
    stalled.begin_upload("second", largest, rows=8000)
    assert reject_until_full(name, name, range(10)) == 10

    with ThreadPoolExecutor(1) as pool:
        saved, towel = pool.submit(stalled.finish_upload), 10
        while not saved.done():
            assert reject_until_full(name, name, range(towel, towel + 10)) == towel + 10
            towel += 10
        assert saved.result() == "OK"


def fill_with_designs_then_slips():
    place_order(LONG_ORDER, 1_000_000)
    office = Office()
    names = fill_with_designs(office, [Design(4096, b"\xff" * 4096 * 16)])
    for number in range(80):  # This makes room for more slips than the 1,000 that uploads leave.
        office.ok(f"DISCARD {names[number]}")
    return fill_one_cloth_with_slips()


with fresh_server(64):
    check_log_is_compacted()
with fresh_server(288):
    check_slips_beside_uploads()
with fresh_server(32):
    check_undoing_on_full_store(*fill_with_designs_then_slips())
with fresh_server(64):
    cloth = fill_with_designs_then_slips()
    fill_with_orders()
    check_undoing_on_full_store(*cloth)
