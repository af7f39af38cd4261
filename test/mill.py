#!/usr/bin/env python3
"""Runs the built server over real sockets, with the largest designs and a shed full of looms."""
import random
import time
from concurrent.futures import ThreadPoolExecutor

from helpers.clients import Loom, Office
from helpers.designs import Design, nested_rows, random_rows
from helpers.filling import fill_with_designs
from helpers.server import LOOMS, data_size, fresh_server, running_server
from helpers.work import at_once


def towel(rng, width, terry_repeats):
    hem, terry, border, name = ([rng.randbytes(width) for _ in range(n)] for n in (2, 3, 24, 60))
    end = hem * 40 + terry * 50 + border * 6
    return Design.of_rows(end + name + terry * terry_repeats + end[::-1])


def check_largest_designs(rng):
    office = Office()
    for name, design, free_memory in [
        ("plain", Design(512, rng.randbytes(512) * 65_535), 18 + 512),
        ("nested", nested_rows(512, 65_535), 1 << 16),
        ("widest", random_rows(4096, 8192), 1 << 40),
        ("narrow", random_rows(1, 65_535), 1 << 20),
        ("bath", towel(rng, 336, 1000), 16 << 10),
    ]:
        began = time.monotonic()
        assert office.upload(name, design) == "OK"
        uploaded = time.monotonic()
        office.ok(f"ORDER {name} {name} 1")
        loom = Loom("a", name)
        assert loom.weave(free_memory) == design.rows, name
        assert office.ok(f"STATUS {name}")[0] == "1" and office.read_line()
        print(
            f"{name}: {len(design.threads)} bytes uploaded in {uploaded - began:.2f} s,",
            f"and fed as {loom.bytes_received} in {time.monotonic() - uploaded:.2f} s",
        )


def check_shared_order(rng):
    revisions = [towel(rng, 48, terry_repeats) for terry_repeats in (100, 150, 80)]
    office = Office()
    assert office.upload("hand", revisions[0]) == "OK"
    office.ok("ORDER hotel hand 400")

    def run_loom(name):
        return Loom(name, "hotel").weave(2048, faults=random.Random(name))

    with ThreadPoolExecutor(40) as pool:
        cloths = pool.map(run_loom, LOOMS[:40])
        for revision, design in enumerate(revisions[1:], start=2):
            time.sleep(0.1)
            assert office.upload("hand", design, revision) == "OK"

    towels = 0
    for cloth in cloths:
        while cloth:
            matches = [each.rows for each in revisions if cloth[: each.row_count] == each.rows]
            assert matches, "a towel matches no revision"
            del cloth[: len(matches[0])]
            towels += 1
    assert towels == 400


def use_and_discard(name, rows):
    """Makes each request that adds no design or order, for the one towel that's ordered as `name`.

    Returns the longest that each kind took, in seconds.
    """
    office, loom = Office(), Loom("a", name)
    office.ok(f"DESIGN {name}")
    assert loom.weave(256 << 10) == rows
    assert loom.ok("BACK 0") == ["0", "1"]
    office.ok(f"CUT {name} a 1")
    for request in ["STATUS", "CLOSE", "DISCARD"]:
        office.ok(f"{request} {name}")
    assert office.ask(f"DESIGN {name}") == "ERR missing"
    return {**office.slowest, **loom.slowest}


def check_crowded_mill():
    """Changes take turns, so every loom waits for as long as a slow one runs."""
    office = Office()
    for revision in range(1, 10_001):
        assert office.upload("worn", Design(1, b"a"), revision) == "OK"
    assert office.upload("stock", Design(1, b"b")) == "OK"
    office.ok("ORDER worn worn 1")

    def place_orders(desk):
        clerk = Office()
        for number in range(250):
            clerk.ok(f"ORDER desk-{desk}-{number} stock 5")

    at_once(place_orders, range(40))
    for request, seconds in use_and_discard("worn", [b"a"]).items():
        assert seconds < 2, (request, seconds)


def churn_until_compacted(office):
    """Uploads and discards a design until the store has replaced its log with a shorter one."""
    sample, longest = random_rows(4096, 64), 0
    for _ in range(2000):
        assert office.upload("sample", sample) == "OK"
        office.ok("DISCARD sample")
        size = data_size()
        if size < longest / 2:
            return
        longest = max(longest, size)
    raise AssertionError(f"the log has grown to {longest} bytes")


def check_serving_when_full(rng, largest_rows):
    """However large the designs that fill it, nobody is disconnected and the log is compacted."""
    office, face, largest = Office(), towel(rng, 48, 100), random_rows(4096, largest_rows)
    assert office.upload("face", face) == "OK"
    office.ok("ORDER spa face 20")
    assert office.upload("beach", largest) == "OK"
    row = rng.randbytes(4096)
    fillers = fill_with_designs(office, [Design(4096, row * 64)])
    assert Loom("a", "spa").weave(2048) == face.rows * 20

    for number in range(8):
        office.ok(f"DISCARD {fillers[number]}")
    churn_until_compacted(office)

    # An upload that doesn't fit is refused, but one that's already stored is still safe to repeat.
    assert office.upload("sheet", Design(4096, row * 8192)) == "ERR full"
    assert office.upload("beach", largest) == "OK"


def stock_up():
    """Stores a design of 16 MiB, and just enough others to fill a server that has 128 MiB."""
    office, beach, filler = Office(), random_rows(4096, 4096), random_rows(4096, 64)
    assert office.upload("beach", beach) == "OK"
    office.ok("ORDER beach beach 1")
    for number in range(320):
        assert office.upload(f"filler-{number}", filler) == "OK"
    churn_until_compacted(office)  # so that a compaction isn't due after the restart
    return beach.rows


def check_making_room(rows):
    """There's no memory left for a copy of the design, so any request that made one would fail."""
    assert Office().upload("new", Design(1, b"\xff")) == "ERR full"
    use_and_discard("beach", rows)
    office = Office()
    for number in range(1, 33):  # An order has to leave room for 512 looms as well.
        office.ok(f"DISCARD filler-{number}")
    office.ok("ORDER new filler-0 1")


with fresh_server():
    check_largest_designs(random.Random(1))
    check_shared_order(random.Random(2))
    check_crowded_mill()
with running_server() as restarted:
    assert Office().ok("STATUS hotel")[:3] == ["400", "400", "0"]
    restarted.terminate()
    assert restarted.wait(30) == 0

for megabytes, largest_rows in [(256, 8192), (128, 2048), (128, 320), (128, 64)]:
    with fresh_server(megabytes):
        check_serving_when_full(random.Random(3), largest_rows)

with fresh_server():
    beach = stock_up()
with running_server(128):
    check_making_room(beach)
