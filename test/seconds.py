#!/usr/bin/env python3
"""Runs the built server with as many slips as it takes, and on data from before there were any."""
import os
import tarfile

from helpers.clients import Loom, Office
from helpers.designs import BATH
from helpers.server import LOOMS, fresh_server, running_server
from helpers.slip_checks import check_most_slips, check_speed
from helpers.work import ask_for_list, place_order, reject_all, weave


def check_old_data():
    """The last version without slips saved this, for an order of five.

    Loom a wove one towel, had its cloth cut, and wove one on its next. The order inn was closed.
    """
    with tarfile.open(os.path.join(os.path.dirname(__file__), "before-slips.tar.gz")) as saved:
        saved.extractall()
    with running_server():
        office = Office()
        assert ask_for_list("SECONDS spa") == ask_for_list("SECONDS inn") == ("0", [])
        assert ask_for_list("STATUS inn") == ("0 2 2 bath 0 closed", [])
        assert office.ask("AMEND inn 5") == "ERR missing"
        assert office.ask("AMEND spa 1") == "ERR done"
        for quantity in [2, 1_000_000, 5]:
            office.ok(f"AMEND spa {quantity}")
            counts = f"2 {quantity} {quantity - 2} bath 1"
            assert ask_for_list("STATUS spa") == (counts, ["a 1 10 10 2"])
        assert office.ask("REJECT spa s1 a 1 0") == "ERR missing"
        office.ok("REJECT spa s1 a 2 0")
        assert ask_for_list("STATUS spa") == ("1 5 4 bath 1", ["a 0 10 10 2"])
        for request in ["CUT spa a 1", "CUT spa a 2", "PASS spa s1", "REJECT spa s2 a 2 0"]:
            office.ok(request)
        assert office.ask("REJECT spa s3 a 1 0") == "ERR missing"
        assert Loom("b", "spa").feed(0, 100) == BATH.rows
    with running_server():
        assert Office().upload("bath", BATH) == "OK"
        assert Loom("a", "spa").feed(0, 100) == BATH.rows


def check_cut_cloths():
    place_order("hotel", 200_000)
    for cloth in range(1, 101):
        weave(Loom("a", "hotel"), range(100))
        Office().ok(f"CUT hotel a {cloth}")
    slips = [f"s{n} a {n // 100 + 1} {n % 100}" for n in range(10_000)]
    assert set(reject_all("hotel", slips)) == {"OK"}
    assert ask_for_list("STATUS hotel") == ("0 200000 200000 bath 0", [])
    assert ask_for_list("SECONDS hotel") == ("10000", sorted(f"{slip} second" for slip in slips))
    check_speed(Loom("a", "hotel"), 0)


check_old_data()
with fresh_server():
    check_cut_cloths()
with fresh_server():
    check_most_slips(LOOMS[:20])
