#!/usr/bin/env python3
"""Has looms sign in to a built server again and again, and leave their old connections open."""
from clients import Loom, Office
from seconds import ask_for_list
from small import fresh_mill


def check_reconnecting():
    """The server has 256 places."""
    other, connections = Loom("b", "spa"), []
    for _ in range(1000):
        connections.append(Loom("a", "spa"))
        assert connections[-1].welcome == ["30", "30", "1"]

    newest = connections.pop()
    Office()
    for older in connections:
        assert older.input.read() == b"ERR replaced\n"
    assert newest.ok("FEED 30 100") == "28 10 3 0 1".split()
    assert other.ok("FEED 0 100") == "28 10 0 0 1".split()
    assert ask_for_list("STATUS spa") == ("3 1000000 999995 bath 2", ["a 3 30 40 1", "b 0 0 10 1"])


with fresh_mill():
    check_reconnecting()
