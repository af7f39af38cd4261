#!/usr/bin/env python3
"""Enters slips on a built server that has a large design and little memory, and watches its log."""
import random
from concurrent.futures import ThreadPoolExecutor

from helpers.clients import Loom, Office
from helpers.designs import Design, random_rows
from helpers.server import LOOMS, fresh_server
from helpers.small import weave_until_compacted
from helpers.work import at_once, place_order, weave
from seconds import check_full_store

MILL = LOOMS[:16]  # Each of these looms has an order of its own name.


def reject_towels(name, towels):
    """Weaves and rejects these towels on one cloth. Returns how far it got before ERR full."""
    loom, clerk = Loom(name, name), Office()
    for towel in towels:
        weave(loom, [towel])
        reply = clerk.ask(f"REJECT {name} {towel:064} {name} 1 {towel}")
        if reply != "OK":
            assert reply == "ERR full", reply
            return towel
    return towels.stop


def check_filling_with_slips():
    place_order("spa", 1_000_000)
    rng, office = random.Random(1), Office()
    pairs = [[rng.randbytes(4096)] * 2 for _ in range(1024)]  # The repeats are saved too.
    assert office.upload("beach", Design.of_rows([row for pair in pairs for row in pair])) == "OK"
    for name in MILL:
        office.ok(f"ORDER {name} bath 1000000")

    # What compacting takes depends on how full the memory is, so it's tried on the way too.
    for first in range(0, 20_000, 60):
        ends = at_once(lambda name: reject_towels(name, range(first, first + 60)), MILL)
        if min(ends) < first + 60:
            break
        weave_until_compacted(MILL)
    print(f"ERR full comes after {sum(ends)} slips")
    assert sum(ends) > 2000  # There's room for 3,000 to 6,000, by what else is in memory.

    office, name = Office(), MILL[0]
    assert Office().ok(f"SECONDS {name}") == [str(ends[0])]
    office.ok(f"REJECT {name} {0:064} {name} 1 0")
    office.ok(f"PASS {name} {0:064}")
    office.ok("AMEND spa 900000")
    weave_until_compacted(MILL)

    # The room is still enough once most of the server's 256 connections are taken.
    idle = [Office() for _ in range(200)]
    weave_until_compacted(MILL)
    idle[0].ok("DESIGN beach")


def check_slips_beside_uploads():
    """There's room for all of these slips, though not for what a save takes while it lasts."""
    place_order("spa", 1_000_000)
    name = MILL[0]
    Office().ok(f"ORDER {name} bath 1000000")
    largest = random_rows(4096, 8192)
    assert Office().upload("first", largest) == "OK"
    stalled = Office()
    stalled.begin_upload("second", largest, rows=8000)
    assert reject_towels(name, range(10)) == 10

    with ThreadPoolExecutor(1) as pool:
        saved, towel = pool.submit(stalled.finish_upload), 10
        while not saved.done():
            assert reject_towels(name, range(towel, towel + 10)) == towel + 10
            towel += 10
        assert saved.result() == "OK"


with fresh_server(64):
    check_filling_with_slips()
with fresh_server(288):
    check_slips_beside_uploads()
with fresh_server(64):
    check_full_store(after_designs=True, finish_with_orders=True)
