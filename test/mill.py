#!/usr/bin/env python3
"""Runs the built server over real sockets, with the largest designs and a shed full of looms."""
import random
import time
from concurrent.futures import ThreadPoolExecutor

from helpers.clients import Loom, Office
from helpers.server import LOOMS, data_size, fresh_server, running_server


def towel(rng, width, terry_repeats):
    hem, terry, border, name = ([rng.randbytes(width) for _ in range(n)] for n in (2, 3, 24, 60))
    end = hem * 40 + terry * 50 + border * 6
    return end + name + terry * terry_repeats + end[::-1]


def check_largest_designs(rng):
    a, b = rng.randbytes(512), rng.randbytes(512)
    shorter, nested = [a], [a, b]
    while len(nested) < 65_535:  # A Fibonacci word, which has repeats at every scale.
        shorter, nested = nested, nested + shorter
    office = Office()
    for name, rows, free_memory in [
        ("plain", [a] * 65_535, 18 + 512),
        ("nested", nested[:65_535], 1 << 16),
        ("widest", [rng.randbytes(4096) for _ in range(8192)], 1 << 40),
        ("narrow", [rng.randbytes(1) for _ in range(65_535)], 1 << 20),
        ("bath", towel(rng, 336, 1000), 16 << 10),
    ]:
        began = time.monotonic()
        office.upload(name, 1, rows)
        uploaded = time.monotonic()
        office.ok(f"ORDER {name} {name} 1")
        loom = Loom("a", name)
        assert loom.weave(free_memory) == rows, name
        assert office.ok(f"STATUS {name}")[0] == "1" and office.input.readline()
        print(
            f"{name}: {len(rows) * len(rows[0])} bytes uploaded in {uploaded - began:.2f} s,",
            f"and fed as {loom.bytes_received} in {time.monotonic() - uploaded:.2f} s",
        )


def check_shared_order(rng):
    revisions = [towel(rng, 48, terry_repeats) for terry_repeats in (100, 150, 80)]
    office = Office()
    office.upload("hand", 1, revisions[0])
    office.ok("ORDER hotel hand 400")

    def run_loom(name):
        return Loom(name, "hotel").weave(2048, faults=random.Random(name))

    with ThreadPoolExecutor(40) as pool:
        cloths = pool.map(run_loom, LOOMS[:40])
        for revision, rows in enumerate(revisions[1:], start=2):
            time.sleep(0.1)
            office.upload("hand", revision, rows)

    towels = 0
    for cloth in cloths:
        while cloth:
            matches = [rows for rows in revisions if cloth[: len(rows)] == rows]
            assert matches, "a towel matches no revision"
            del cloth[: len(matches[0])]
            towels += 1
    assert towels == 400


def use_and_discard(name, rows):
    """Makes each request that adds no design or order, for the one towel that's ordered as `name`.

    Returns the longest that each kind took, in seconds.
    """
    office, loom = Office(), Loom("a", name)
    office.ok(f"DESIGN {name}")
    assert loom.weave(256 << 10) == rows
    assert loom.ok("BACK 0") == ["0", "1"]
    office.ok(f"CUT {name} a 1")
    for request in ["STATUS", "CLOSE", "DISCARD"]:
        office.ok(f"{request} {name}")
    assert office.ask(f"DESIGN {name}") == ["ERR", "missing"]
    return {**office.slowest, **loom.slowest}


def check_crowded_mill():
    """Changes take turns, so every loom waits for as long as a slow one runs."""
    office = Office()
    for revision in range(1, 10_001):
        office.upload("worn", revision, [b"a"])
    office.upload("stock", 1, [b"b"])
    office.ok("ORDER worn worn 1")

    def place_orders(desk):
        clerk = Office()
        for number in range(250):
            clerk.ok(f"ORDER desk-{desk}-{number} stock 5")

    with ThreadPoolExecutor(40) as pool:
        list(pool.map(place_orders, range(40)))

    for request, seconds in use_and_discard("worn", [b"a"]).items():
        assert seconds < 2, (request, seconds)


def churn_until_compacted(office, rows):
    """Uploads and discards a design until the store has replaced its log with a shorter one."""
    longest = 0
    for _ in range(2000):
        office.upload("sample", 1, rows)
        office.ok("DISCARD sample")
        size = data_size()
        if size < longest / 2:
            return
        longest = max(longest, size)
    raise AssertionError(f"the log has grown to {longest} bytes")


def check_full_store(rng, largest_rows):
    """However large the designs that fill it, nobody is disconnected and the log is compacted."""
    office, rows = Office(), towel(rng, 48, 100)
    office.upload("face", 1, rows)
    office.ok("ORDER spa face 20")
    largest = [rng.randbytes(4096) for _ in range(largest_rows)]
    office.upload("beach", 1, largest)
    filler = "\n".join([rng.randbytes(4096).hex()] * 64)
    replies = (office.ask(f"UPLOAD filler-{number} 1 4096 64\n{filler}") for number in range(1000))
    assert next(reply for reply in replies if reply != ["OK"]) == ["ERR", "full"]
    assert Loom("a", "spa").weave(2048) == rows * 20

    for number in range(8):
        office.ok(f"DISCARD filler-{number}")
    churn_until_compacted(office, largest[:64])

    # An upload that doesn't fit is refused, but one that's already stored is still safe to repeat.
    assert office.ask("\n".join(["UPLOAD sheet 1 4096 8192"] + [filler] * 128)) == ["ERR", "full"]
    office.upload("beach", 1, largest)


def stock_up(rng):
    """Stores a design of 16 MiB, and just enough others to fill a server that has 128 MiB."""
    office, rows = Office(), [rng.randbytes(4096) for _ in range(4096)]
    office.upload("beach", 1, rows)
    office.ok("ORDER beach beach 1")
    for number in range(320):
        office.upload(f"filler-{number}", 1, rows[:64])
    churn_until_compacted(office, rows[:64])  # so that a compaction isn't due after the restart
    return rows


def check_making_room(rows):
    """There's no memory left for a copy of the design, so any request that made one would fail."""
    assert Office().ask("UPLOAD new 1 1 1\nff") == ["ERR", "full"]
    use_and_discard("beach", rows)
    office = Office()
    for number in range(1, 33):  # An order has to leave room for 512 looms as well.
        office.ok(f"DISCARD filler-{number}")
    office.ok("ORDER new filler-0 1")


with fresh_server():
    check_largest_designs(random.Random(1))
    check_shared_order(random.Random(2))
    check_crowded_mill()
with running_server() as restarted:
    assert Office().ok("STATUS hotel")[:3] == ["400", "400", "0"]
    restarted.terminate()
    assert restarted.wait(30) == 0

for megabytes, largest_rows in [(256, 8192), (128, 2048), (128, 320), (128, 64)]:
    with fresh_server(megabytes):
        check_full_store(random.Random(3), largest_rows)

with fresh_server():
    beach = stock_up(random.Random(4))
with running_server(128):
    check_making_room(beach)
