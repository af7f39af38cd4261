#!/usr/bin/env python3
"""Sends crowds of uploads to a built server that's short of memory, while a loom weaves."""
import random
import threading
import time
from concurrent.futures import ThreadPoolExecutor
from contextlib import contextmanager
from functools import cache

from helpers.clients import Loom, Office
from helpers.server import fresh_server, running_server
from seconds import BATH, place_order, weave

LARGEST = (4096, 8192)  # A shape is a width and a number of rows.
SHAPES = [LARGEST, (512, 65_535), (4096, 4200), (4096, 1000), (4096, 64), (1, 65_535), (1, 10)]
VERDICTS = {"OK", "ERR full", "ERR busy"}


@cache
def rows_of(width, rows):
    """The lines that follow UPLOAD, for a design with few repeats."""
    return random.Random(0).randbytes(width * rows).hex("\n", width).encode() + b"\n"


class Uploader(Office):
    def __init__(self, design, shape):
        super().__init__()
        self.design, self.shape, self.lines = design, shape, memoryview(rows_of(*shape))

    def begin(self, rows):
        width, all_rows = self.shape
        self.sent = rows * (2 * width + 1)
        self.socket.sendall(f"UPLOAD {self.design} 1 {width} {all_rows}\n".encode())
        self.socket.sendall(self.lines[: self.sent])

    def finish(self):
        self.socket.sendall(self.lines[self.sent :])
        return self.input.readline().decode().strip()

    def send(self):
        self.begin(0)
        return self.finish()

    def hang_up(self):
        self.input.close()
        self.socket.close()


def at_once(work, items):
    with ThreadPoolExecutor(len(items)) as pool:
        return list(pool.map(work, items))


@contextmanager
def loom_weaving():
    """Has a loom weave meanwhile, on one connection. Each of its requests has to get OK."""
    place_order("hotel", 1_000_000)
    loom, is_over = Loom("a", "hotel"), threading.Event()

    def run_loom():
        towel = 0
        while not is_over.wait(0.002):
            weave(loom, [towel])
            towel += 1

    with ThreadPoolExecutor(1) as pool:
        weaving = pool.submit(run_loom)
        try:
            yield
        finally:
            is_over.set()
            weaving.result()


def check_at_once(count, shape):
    crowd = [Uploader(f"crowd-{number}", shape) for number in range(count)]
    replies = at_once(Uploader.send, crowd)
    assert set(replies) <= VERDICTS, set(replies)
    for uploader, reply in zip(crowd, replies):
        stored = ["OK", "1", *map(str, shape)] if reply == "OK" else ["ERR", "missing"]
        assert uploader.ask(f"DESIGN {uploader.design}") == stored
        if reply != "OK":
            assert uploader.send() in (["OK", "ERR full"] if reply == "ERR busy" else ["ERR full"])
    return replies


def check_repeats_at_once():
    """A repeat adds nothing, so it's never refused for want of room."""
    assert Uploader("big", LARGEST).send() == "OK"
    assert at_once(Uploader.send, [Uploader("big", LARGEST) for _ in range(8)]) == ["OK"] * 8


def check_room_comes_back():
    """The server may take a moment to see that the others have gone."""
    uploader, deadline = Uploader("big", LARGEST), time.monotonic() + 20
    while (reply := uploader.send()) == "ERR busy":
        assert time.monotonic() < deadline
    assert reply == "OK"


def check_stalled_uploads():
    """An upload that has sent little holds little, and one that's dropped holds nothing."""
    stalled = [Uploader("big", LARGEST) for _ in range(31)]
    for uploader in stalled:
        uploader.begin(1)
    Office().upload("bath", 2, BATH)
    assert Uploader("other", LARGEST).send() == "OK"
    for uploader in stalled:
        uploader.hang_up()

    for rows in [1] * 30 + [8000] * 12:
        uploader = Uploader("big", LARGEST)
        uploader.begin(rows)
        uploader.hang_up()
    check_room_comes_back()


def check_busy():
    """There's room for either of these, but not for both."""
    slow, second = Uploader("slow", LARGEST), Uploader("big", LARGEST)
    slow.begin(8000)
    assert second.send() == "ERR busy"
    assert second.ask("DESIGN big") == ["ERR", "missing"]
    second.upload("bath", 2, BATH)
    assert slow.finish() == "OK"
    assert second.send() == "OK"


def check_drawn_crowd(seed, clerks, turns):
    """Clerks upload, repeat, stall, hang up and discard as they please, with any size of design."""

    def run_clerk(number):
        rng, stored = random.Random(f"{seed}-{number}"), {}
        for _ in range(turns):
            design = f"clerk-{number}-{rng.randrange(2)}"
            uploader = Uploader(design, stored.get(design) or rng.choice(SHAPES))
            if design in stored and rng.random() < 0.7:
                uploader.ok(f"DISCARD {design}")
                del stored[design]
            uploader.begin(rng.randrange(uploader.shape[1]))
            time.sleep(rng.choice([0, 0, 0.3]))
            if rng.random() < 0.8:
                reply = uploader.finish()
                assert reply in (["OK"] if design in stored else VERDICTS), reply
                if reply == "OK":
                    stored[design] = uploader.shape
                assert (uploader.ask(f"DESIGN {design}")[0] == "OK") == (reply == "OK")
            uploader.hang_up()
        return stored

    designs = [design for stored in at_once(run_clerk, range(clerks)) for design in stored]
    for design in designs:
        Office().ok(f"DISCARD {design}")
    check_room_comes_back()


def check_flooded_full_store():
    filler, number = Uploader("filler", (4096, 64)), 0
    while (reply := filler.send()) == "OK":
        number += 1
        filler.design = f"filler-{number}"
    assert reply == "ERR full"
    assert set(check_at_once(500, (4096, 64))) == {"ERR full"}


def check_waiting_out_a_shortage():
    """A loom whose block there's no memory for keeps its connection, and is fed when there is."""
    rng = random.Random(1)
    rows = [rng.randbytes(4096) for _ in range(250)]
    with fresh_server():
        office = Office()
        office.upload("beach", 1, rows)
        office.ok("ORDER spa beach 1")
        for number in range(84):
            assert Uploader(f"filler-{number}", (4096, 64)).send() == "OK"

    with running_server(32), ThreadPoolExecutor(1) as pool:
        block = pool.submit(Loom("a", "spa").feed, 0, 1 << 20)
        time.sleep(0.5)
        office = Office()
        for number in range(84):
            office.ok(f"DISCARD filler-{number}")
        assert block.result() == rows


if __name__ == "__main__":
    for megabytes, count in [(256, 8), (512, 8), (1024, 32)]:
        with fresh_server(megabytes), loom_weaving():
            assert "OK" in check_at_once(count, LARGEST)
    with fresh_server(256), loom_weaving():
        check_repeats_at_once()
    with fresh_server(288), loom_weaving():
        check_busy()
    with fresh_server(512), loom_weaving():
        check_stalled_uploads()
    for megabytes in [256, 512]:
        with fresh_server(megabytes), loom_weaving():
            check_drawn_crowd(f"{megabytes}M", clerks=8, turns=8)
    with fresh_server(128), loom_weaving():
        assert "OK" in check_at_once(400, (4096, 128))
    with fresh_server(128), loom_weaving():
        check_flooded_full_store()
    check_waiting_out_a_shortage()
