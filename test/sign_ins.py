#!/usr/bin/env python3
"""Has looms sign in to a built server again and again, and leave their old connections open."""
import random
import time
from contextlib import suppress

from helpers.clients import Loom, Office
from helpers.designs import random_rows
from helpers.server import fresh_server
from helpers.work import ask_for_list, begin_spa

# What a loom may have sent last. It reads no replies, so the large blocks stall the server's write.
LAST_WORDS = [b"", b"WOV", b"WOVEN 0\n", b"WOVEN 0\n" * 1000, b"FEED 0 1048576\n" * 20]


def check_reconnecting():
    """The server has 256 places."""
    other, connections = Loom("b", "spa"), []
    for _ in range(1000):
        connections.append(Loom("a", "spa"))
        assert connections[-1].welcome == ["30", "30", "1"]

    newest = connections.pop()
    Office()
    for older in connections:
        assert older.input.read() == b"ERR replaced\n"
    assert newest.ok("FEED 30 100") == "28 10 3 0 1".split()
    assert other.ok("FEED 0 100") == "28 10 0 0 1".split()
    assert ask_for_list("STATUS spa") == ("3 1000000 999995 bath 2", ["a 3 30 40 1", "b 0 0 10 1"])


def is_closed(loom):
    """Finds out without reading, which would let a stalled write go on."""
    deadline = time.monotonic() + 5
    with suppress(ConnectionError):
        while time.monotonic() < deadline:
            loom.socket.send(b" ")
            time.sleep(0.05)
        return False
    return True


def check_whatever_was_left(rng):
    assert Office().upload("beach", random_rows(4096, 256)) == "OK"
    Office().ok("ORDER inn beach 1")
    older = Loom("a", "inn")
    for last_words in rng.sample(LAST_WORDS * 8, 8 * len(LAST_WORDS)):
        older.socket.sendall(last_words)
        time.sleep(rng.choice([0, 0.003, 0.2]))
        newer = Loom("a", "inn")
        assert is_closed(older), last_words[:20]
        newer.ok("WOVEN 0")
        older = newer


with fresh_server(64):
    begin_spa()
    check_reconnecting()
with fresh_server(64):
    begin_spa()
    check_whatever_was_left(random.Random(1))
