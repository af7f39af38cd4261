#!/usr/bin/env python3
"""Gives a built server all that it will take of a drawn mix, and then as many looms as it will.

The log has to be compacted, and 1,000 slips have to fit, unless it was slips that filled it.
The seeds may be given as arguments, to try more than the gate does.
"""
import random
import sys
from contextlib import ExitStack

from helpers.clients import Office
from helpers.designs import nested_rows, random_rows
from helpers.server import LOOMS, MIB, fresh_server, running_server
from helpers.filling import fill_with_designs, fill_with_woven_orders, reject_a_thousand
from helpers.filling import reject_until_full, store_if_room, weave_until_compacted
from helpers.work import LONG_ORDER, at_once, begin_spa


def draw_design(rng, largest):
    size = largest >> rng.choice([0, 0, 1, 3, 6])
    rows = max(rng.choice([100, 3600, 65_535]), size // 4096)
    return rng.choice([random_rows, nested_rows])(max(1, size // rows), rows)


def add_designs(rng, megabytes):
    """Some are discarded again, which leaves gaps in the memory."""
    office, design = Office(), draw_design(rng, megabytes * MIB // 8)
    for name in [store_if_room(office, design) for _ in range(rng.choice([1, 2, 10]))][1:]:
        if name and rng.random() < 0.5:
            office.ok(f"DISCARD {name}")


def fill_with_slips():
    at_once(lambda name: reject_until_full("spa", name, range(1_000_000)), LOOMS[:8])


def fill_with_small_designs():
    fill_with_designs(Office(), [random_rows(4096, rows) for rows in [64, 4]])


def check_mix(seed):
    rng = random.Random(seed)
    fill = [fill_with_small_designs, fill_with_woven_orders, fill_with_slips][seed % 3]
    megabytes = [64, 96][seed // 3 % 2]
    print(f"seed {seed}: {fill.__name__} on {megabytes} MB", flush=True)
    with ExitStack() as servers:
        servers.enter_context(fresh_server(megabytes))
        begin_spa()
        Office().ok(f"ORDER {LONG_ORDER} bath 1000000")
        for _ in range(3):
            add_designs(rng, megabytes)

        # Orders and slips are slow to fill the memory, so they get just the last 4 MiB or so.
        for name in fill_with_designs(Office(), [random_rows(4096, 256)])[:4]:
            Office().ok(f"DISCARD {name}")
        fill()
        weave_until_compacted(LOOMS, megabytes=megabytes)
        if rng.random() < 0.5:
            servers.close()
            servers.enter_context(running_server(megabytes))
        if fill is not fill_with_slips:
            reject_a_thousand(LONG_ORDER)
        weave_until_compacted(LOOMS, megabytes=megabytes)


for seed in sys.argv[1:] or range(4):
    check_mix(int(seed))
