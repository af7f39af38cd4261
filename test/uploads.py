#!/usr/bin/env python3
"""Sends crowds of uploads to a built server that's short of memory, while a loom weaves."""
import random
import shutil
import threading
from concurrent.futures import ThreadPoolExecutor
from contextlib import contextmanager
from functools import cache

from clients import LOOMS, Loom, Office, running_server

BATH = [bytes([row]) for row in range(10)]
LARGEST = (4096, 8192)


@cache
def rows_of(width, rows):
    """The lines that follow UPLOAD, for a design with few repeats."""
    return random.Random(0).randbytes(width * rows).hex("\n", width).encode() + b"\n"


class Uploader(Office):
    def __init__(self, design, shape):
        super().__init__()
        self.design, self.shape, self.lines = design, shape, memoryview(rows_of(*shape))

    def begin(self, rows):
        width, all_rows = self.shape
        self.sent = rows * (2 * width + 1)
        self.socket.sendall(f"UPLOAD {self.design} 1 {width} {all_rows}\n".encode())
        self.socket.sendall(self.lines[: self.sent])

    def finish(self):
        self.socket.sendall(self.lines[self.sent :])
        return self.input.readline().decode().strip()

    def send(self):
        self.begin(0)
        return self.finish()


def at_once(work, items):
    with ThreadPoolExecutor(len(items)) as pool:
        return list(pool.map(work, items))


@contextmanager
def weaving_mill(memory):
    """Runs a fresh server, on whose one loom's one connection every request has to get OK."""
    shutil.rmtree("data", ignore_errors=True)
    with running_server(STET_MEMORY=memory), ThreadPoolExecutor(1) as pool:
        office, is_over = Office(), threading.Event()
        office.upload("bath", 1, BATH)
        office.ok("ORDER hotel bath 1000000")
        loom = Loom(LOOMS[0], "hotel")

        def weave():
            picks = 0
            while not is_over.wait(0.002):
                assert loom.feed(picks, 100) == BATH
                picks += len(BATH)
                loom.ok(f"WOVEN {picks}")

        weaving = pool.submit(weave)
        try:
            yield
        finally:
            is_over.set()
            weaving.result()


def check_largest_at_once(count):
    crowd = [Uploader(f"big-{number}", LARGEST) for number in range(count)]
    replies = at_once(Uploader.send, crowd)
    assert "OK" in replies and set(replies) <= {"OK", "ERR full", "ERR busy"}, replies
    for uploader, reply in zip(crowd, replies):
        stored = ["OK", "1", "4096", "8192"] if reply == "OK" else ["ERR", "missing"]
        assert uploader.ask(f"DESIGN {uploader.design}") == stored
        if reply == "ERR busy":
            assert uploader.send() in ["OK", "ERR full"]


for memory, count in [("256M", 8), ("512M", 8), ("1G", 32)]:
    with weaving_mill(memory):
        check_largest_at_once(count)
