#!/usr/bin/env python3
"""Sends a built server one upload at a time, of about the largest size that it has room for."""
import random
import time

from helpers.clients import Loom, Office
from helpers.designs import nested_rows, random_rows
from helpers.server import LOOMS, MIB, fresh_server
from helpers.filling import store_if_room
from helpers.work import begin_spa


def check_size(size):
    office = Office()
    is_stored = store_if_room(office, random_rows(4096, size // 4096)) is not None
    assert is_stored or store_if_room(office, random_rows(1, 10))
    office.ok("REJECT spa s1 a 1 1")
    return is_stored


def check_many_repeats():
    office, small, nested = Office(), random_rows(4096, 16), nested_rows(48, 65_535)
    while all(store_if_room(office, small) for _ in range(10)):
        if name := store_if_room(office, nested):
            office.ok(f"DISCARD {name}")


def check_drawn_designs(rng, megabytes):
    """Closes in on the size that's just too large, for any shape, as the store fills up."""
    office, filler = Office(), random_rows(4096, megabytes)
    for _ in range(6):
        rows_of, rows = rng.choice([random_rows, nested_rows]), rng.choice([4096, 20_000, 65_535])
        fits, too_wide = 0, megabytes * MIB // 4 // rows
        while too_wide - fits > max(1, too_wide // 50):
            width = (fits + too_wide) // 2
            if name := store_if_room(office, rows_of(min(width, 4096), rows)):
                office.ok(f"DISCARD {name}")
                fits = width
            else:
                too_wide = width
        for _ in range(20):
            store_if_room(office, filler)


def check_beside_stalled_looms(count):
    """Each of these looms holds memory for a block that it never reads."""
    office = Office()
    office.ok(f"ORDER inn {store_if_room(office, random_rows(4096, 256))} 1000")
    looms = [Loom(name, "inn") for name in LOOMS[:count]]
    for loom in looms:
        loom.socket.sendall(b"FEED 0 1048576\n" * 20)
    time.sleep(1)
    for design in [random_rows(4096, 1792), nested_rows(1, 65_535)]:
        store_if_room(office, design)
    assert store_if_room(office, random_rows(1, 10))


for megabytes in [64, 128]:
    for steps in range(17):
        with fresh_server(megabytes):
            begin_spa()
            assert check_size(megabytes * MIB * (32 + steps) // 256) or steps > 0
with fresh_server(64):
    begin_spa()
    check_many_repeats()
for megabytes in [64, 80]:
    with fresh_server(megabytes):
        begin_spa()
        check_drawn_designs(random.Random(megabytes), megabytes)
for count in [16, 32, 48]:
    with fresh_server(64):
        begin_spa()
        check_beside_stalled_looms(count)
