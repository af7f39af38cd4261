#!/usr/bin/env python3
"""Sends crowds of uploads to a built server that's short of memory, while a loom weaves."""
import random
import threading
import time
from concurrent.futures import ThreadPoolExecutor
from contextlib import contextmanager

from helpers.clients import Loom, Office
from helpers.designs import BATH, random_rows
from helpers.server import fresh_server, running_server
from helpers.filling import check_stored, fill_with_designs
from helpers.work import at_once, place_order, weave

LARGEST, FILLER = random_rows(4096, 8192), random_rows(4096, 64)
DESIGNS = [LARGEST, random_rows(512, 65_535), random_rows(4096, 4200), random_rows(4096, 1000)]
DESIGNS += [FILLER, random_rows(1, 65_535), random_rows(1, 10)]
VERDICTS = {"OK", "ERR full", "ERR busy"}


@contextmanager
def loom_weaving():
    """Has a loom weave meanwhile, on one connection. Each of its requests has to get OK."""
    place_order("hotel", 1_000_000)
    loom, is_over = Loom("a", "hotel"), threading.Event()

    def run_loom():
        towel = 0
        while not is_over.wait(0.002):
            weave(loom, [towel])
            towel += 1

    with ThreadPoolExecutor(1) as pool:
        weaving = pool.submit(run_loom)
        try:
            yield
        finally:
            is_over.set()
            weaving.result()


def check_at_once(count, design):
    crowd = {f"crowd-{number}": Office() for number in range(count)}
    replies = at_once(lambda name: crowd[name].upload(name, design), crowd)
    assert set(replies) <= VERDICTS, set(replies)
    for (name, office), reply in zip(crowd.items(), replies):
        check_stored(office, name, design, reply)
        if reply != "OK":
            alone = office.upload(name, design)
            assert alone in (["OK", "ERR full"] if reply == "ERR busy" else ["ERR full"])
    return replies


def check_repeats_at_once():
    """A repeat adds nothing, so it's never refused for want of room."""
    assert Office().upload("big", LARGEST) == "OK"
    crowd = [Office() for _ in range(8)]
    assert at_once(lambda office: office.upload("big", LARGEST), crowd) == ["OK"] * 8


def check_room_comes_back():
    """The server may take a moment to see that the others have gone."""
    office, deadline = Office(), time.monotonic() + 20
    while (reply := office.upload("big", LARGEST)) == "ERR busy":
        assert time.monotonic() < deadline
    assert reply == "OK"


def check_stalled_uploads():
    """An upload that has sent little holds little, and one that's dropped holds nothing."""
    stalled = [Office() for _ in range(31)]
    for office in stalled:
        office.begin_upload("big", LARGEST, rows=1)
    assert Office().upload("bath", BATH, revision=2) == "OK"
    assert Office().upload("other", LARGEST) == "OK"
    for office in stalled:
        office.hang_up()

    for rows in [1] * 30 + [8000] * 12:
        office = Office()
        office.begin_upload("big", LARGEST, rows=rows)
        office.hang_up()
    check_room_comes_back()


def check_busy():
    """There's room for either of these, but not for both."""
    slow, second = Office(), Office()
    slow.begin_upload("slow", LARGEST, rows=8000)
    assert second.upload("big", LARGEST) == "ERR busy"
    assert second.ask("DESIGN big") == "ERR missing"
    assert second.upload("bath", BATH, revision=2) == "OK"
    assert slow.finish_upload() == "OK"
    assert second.upload("big", LARGEST) == "OK"


def check_drawn_crowd(seed, clerks, turns):
    """Clerks upload, repeat, stall, hang up and discard as they please, with any size of design."""

    def run_clerk(number):
        rng, stored = random.Random(f"{seed}-{number}"), {}
        for _ in range(turns):
            office, name = Office(), f"clerk-{number}-{rng.randrange(2)}"
            design = stored.get(name) or rng.choice(DESIGNS)
            if name in stored and rng.random() < 0.7:
                office.ok(f"DISCARD {name}")
                del stored[name]
            office.begin_upload(name, design, rows=rng.randrange(design.row_count))
            time.sleep(rng.choice([0, 0, 0.3]))
            if rng.random() < 0.8:
                reply = office.finish_upload()
                assert reply in (["OK"] if name in stored else VERDICTS), reply
                if reply == "OK":
                    stored[name] = design
                check_stored(office, name, design, reply)
            office.hang_up()
        return stored

    for name in [name for stored in at_once(run_clerk, range(clerks)) for name in stored]:
        Office().ok(f"DISCARD {name}")
    check_room_comes_back()


def check_flooded_full_store():
    office = Office()
    fill_with_designs(office, [FILLER])
    assert set(check_at_once(500, FILLER)) == {"ERR full"}


def check_waiting_out_a_shortage():
    """A loom whose block there's no memory for keeps its connection, and is fed when there is."""
    beach = random_rows(4096, 250)
    with fresh_server():
        office = Office()
        assert office.upload("beach", beach) == "OK"
        office.ok("ORDER spa beach 1")
        for number in range(84):
            assert Office().upload(f"filler-{number}", FILLER) == "OK"

    with running_server(32), ThreadPoolExecutor(1) as pool:
        block = pool.submit(Loom("a", "spa").feed, 0, 1 << 20)
        time.sleep(0.5)
        office = Office()
        for number in range(84):
            office.ok(f"DISCARD filler-{number}")
        assert block.result() == beach.rows


for megabytes, count in [(256, 8), (512, 8), (1024, 32)]:
    with fresh_server(megabytes), loom_weaving():
        assert "OK" in check_at_once(count, LARGEST)
with fresh_server(256), loom_weaving():
    check_repeats_at_once()
with fresh_server(288), loom_weaving():
    check_busy()
with fresh_server(512), loom_weaving():
    check_stalled_uploads()
for megabytes in [256, 512]:
    with fresh_server(megabytes), loom_weaving():
        check_drawn_crowd(f"{megabytes}M", clerks=8, turns=8)
with fresh_server(128), loom_weaving():
    assert "OK" in check_at_once(400, random_rows(4096, 128))
with fresh_server(128), loom_weaving():
    check_flooded_full_store()
check_waiting_out_a_shortage()
