#!/usr/bin/env python3
"""Gives a built server all that it will take of a drawn mix, and then as many looms as it will.

The seeds may be given as arguments, to try more than the gate does.
"""
import random
import sys

from clients import Office
from small import LOOMS, MIB, fill_with_designs, fresh_mill, nested_rows, random_rows, try_upload
from small import weave_until_compacted


def draw_design(rng, largest):
    size = largest >> rng.choice([0, 0, 1, 3, 6])
    rows = max(rng.choice([100, 3600, 65_535]), size // 4096)
    return rng.choice([random_rows, nested_rows])(max(1, size // rows), rows)


def add_designs(rng, megabytes):
    """Some are discarded again, which leaves gaps in the memory."""
    office, design = Office(), draw_design(rng, megabytes * MIB // 8)
    for name in [try_upload(office, design) for _ in range(rng.choice([1, 2, 10]))][1:]:
        if name and rng.random() < 0.5:
            office.ok(f"DISCARD {name}")


def check_mix(seed):
    rng = random.Random(seed)
    megabytes = [64, 64, 96][seed % 3]
    print(f"seed {seed}, on {megabytes} MB", flush=True)
    with fresh_mill(megabytes):
        for _ in range(3):
            add_designs(rng, megabytes)
        fill_with_designs([random_rows(4096, rows) for rows in [64, 4]])
        weave_until_compacted(LOOMS, times=2, megabytes=megabytes)


for seed in sys.argv[1:] or range(3):
    check_mix(int(seed))
