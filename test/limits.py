#!/usr/bin/env python3
"""Takes a built server to its limits: one process on a folder, 256 connections, a 1 MiB block."""
import time

from helpers.clients import Loom, Office, connect
from helpers.designs import BATH, random_rows
from helpers.server import PORT, command, failed_start, fresh_server
from helpers.work import place_order


def check_second_server(_office, loom):
    assert failed_start(command(PORT + 1) + ["--data", "data"]).returncode == 3
    assert loom.ask("WOVEN 20") == "OK 2 5"


def check_most_connections(_office, loom):
    others = [Office() for _ in range(254)]
    assert connect().makefile("rb").read() == b"ERR busy\n"
    assert loom.ask("WOVEN 20") == "OK 2 5"
    others[0].hang_up()
    time.sleep(1)
    assert Loom("b", "spa").welcome == ["0", "0", "1"]


def check_largest_block(office, _loom):
    big = random_rows(4096, 300)
    assert office.upload("big", big) == "OK"
    office.ok("ORDER inn big 1")
    loom = Loom("b", "inn")
    assert loom.feed(0, 2_000_000) == big.rows[:255]
    assert loom.last_feed == "OK 1044498 255 0 0 1"
    assert loom.feed(255, 2_000_000) == big.rows[255:]
    assert loom.last_feed == "OK 184338 45 0 255 1"


def weave_into_second_towel():
    """Returns the office and the loom, which are the only two connections."""
    office, loom = place_order("spa", 5), Loom("a", "spa")
    assert loom.feed(0, 100) == loom.feed(10, 100) == BATH.rows
    loom.ok("WOVEN 14")
    return office, loom


for check in [check_second_server, check_most_connections, check_largest_block]:
    with fresh_server(64):
        check(*weave_into_second_towel())
