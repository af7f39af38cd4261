#!/usr/bin/env python3
"""Runs the built server with as many slips as it takes, and on data from before there were any."""
import os
import statistics
import tarfile
from concurrent.futures import ThreadPoolExecutor

from helpers.clients import Loom, Office
from helpers.designs import BATH, Design
from helpers.server import LOOMS, fresh_server, running_server
from helpers.small import fill_with_designs
from helpers.work import ask_for_list, place_order, weave

ORDER = "x" * 64
CLERKS = 32


def ask_all(requests):
    """Shares the requests among clerks, so that they share the waits for the disk."""

    def ask_share(first):
        clerk = Office()
        return [clerk.ask(request) for request in requests[first::CLERKS]]

    with ThreadPoolExecutor(CLERKS) as pool:
        shares = list(pool.map(ask_share, range(CLERKS)))
    return [shares[at % CLERKS][at // CLERKS] for at in range(len(requests))]


def check_speed(loom, first_towel):
    """Compares a loom with one on an order that has no slips.

    They take turns, since the machine's speed changes as the other scripts come and go.
    """
    Office().ok("ORDER plain bath 1000")
    plain, with_slips, without = Loom("b", "plain"), [], []
    for towel in range(1000):
        with_slips += weave(loom, [first_towel + towel])
        without += weave(plain, [towel])
    slow, usual = statistics.median(with_slips), statistics.median(without)
    print(f"a towel takes {slow * 1e6:.0f} us with slips, and {usual * 1e6:.0f} us without")
    assert slow < 2 * usual


def check_old_data():
    """The last version without slips saved this, for an order of five.

    Loom a wove one towel, had its cloth cut, and wove one on its next. The order inn was closed.
    """
    with tarfile.open(os.path.join(os.path.dirname(__file__), "before-slips.tar.gz")) as saved:
        saved.extractall()
    with running_server():
        office = Office()
        assert ask_for_list("SECONDS spa") == ask_for_list("SECONDS inn") == ("0", [])
        assert office.ask("AMEND inn 5") == "ERR missing"
        assert office.ask("AMEND spa 1") == "ERR done"
        for quantity in [2, 1_000_000, 5]:
            office.ok(f"AMEND spa {quantity}")
            counts = f"2 {quantity} {quantity - 2} bath 1"
            assert ask_for_list("STATUS spa") == (counts, ["a 1 10 10 2"])
        assert office.ask("REJECT spa s1 a 1 0") == "ERR missing"
        office.ok("REJECT spa s1 a 2 0")
        assert ask_for_list("STATUS spa") == ("1 5 4 bath 1", ["a 0 10 10 2"])
        for request in ["CUT spa a 1", "CUT spa a 2", "PASS spa s1", "REJECT spa s2 a 2 0"]:
            office.ok(request)
        assert office.ask("REJECT spa s3 a 1 0") == "ERR missing"
        assert Loom("b", "spa").feed(0, 100) == BATH.rows
    with running_server():
        assert Office().upload("bath", BATH) == "OK"
        assert Loom("a", "spa").feed(0, 100) == BATH.rows


def check_cut_cloths():
    place_order("hotel", 200_000)
    for cloth in range(1, 101):
        weave(Loom("a", "hotel"), range(100))
        Office().ok(f"CUT hotel a {cloth}")
    slips = [f"s{n} a {n // 100 + 1} {n % 100}" for n in range(10_000)]
    assert set(ask_all([f"REJECT hotel {slip}" for slip in slips])) == {"OK"}
    assert ask_for_list("STATUS hotel") == ("0 200000 200000 bath 0", [])
    assert ask_for_list("SECONDS hotel") == ("10000", sorted(f"{slip} second" for slip in slips))
    check_speed(Loom("a", "hotel"), 0)


def longest_slips(loom, towels):
    return [f"{loom[-2:]}{towel:062} {loom} 1 {towel}" for towel in towels]


def reject_all(slips):
    return ask_all([f"REJECT {ORDER} {slip}" for slip in slips])


def check_most_slips(looms):
    """Every name is as long as it can be, and the looms share the 100,000 seconds."""
    place_order(ORDER, 1_000_000)
    share = 100_000 // len(looms)
    with ThreadPoolExecutor(len(looms)) as pool:
        list(pool.map(lambda name: weave(Loom(name, ORDER), range(share)), looms))
    slips = [slip for name in looms for slip in longest_slips(name, range(share))]
    assert set(reject_all(slips)) == {"OK"}
    assert ask_for_list(f"STATUS {ORDER}")[0] == f"0 1000000 1000000 bath {len(looms)}"

    loom = Loom(looms[0], ORDER)
    check_speed(loom, share)
    office = Office()
    assert office.ask(f"AMEND {ORDER} 999") == "ERR done"
    for quantity in [1000, 1_000_000]:
        office.ok(f"AMEND {ORDER} {quantity}")
    print(f"amending the order takes {office.slowest['AMEND'] * 1e3:.0f} ms")
    office.ok(f"REJECT {ORDER} {slips[0]}")
    office.ok(f"PASS {ORDER} {slips[0].split()[0]}")
    for towel, word in [(0, "full"), (1, "conflict"), (share, "full"), (share + 1000, "missing")]:
        assert office.ask(f"REJECT {ORDER} new {looms[0]} 1 {towel}") == f"ERR {word}"

    assert loom.ok("BACK 0") == ["0", "1000000"]
    print(f"undoing {share} seconds takes {loom.slowest['BACK'] * 1e3:.0f} ms")
    assert office.ask(f"REJECT {ORDER} new {looms[0]} 1 1") == "ERR missing"
    states = ["passed"] + ["gone"] * (share - 1) + ["second"] * (100_000 - share)
    lines = [f"{slip} {state}" for slip, state in zip(slips, states)]
    assert ask_for_list(f"SECONDS {ORDER}") == ("100000", lines)
    assert ask_for_list(f"STATUS {ORDER}")[0] == f"0 1000000 1000000 bath {len(looms)}"


def check_full_store(after_designs, finish_with_orders=False):
    """Slips take all the room that they may, and then the loom undoes all of their towels."""
    place_order(ORDER, 1_000_000)
    if after_designs:
        office = Office()
        names = fill_with_designs(office, [Design(4096, b"\xff" * 4096 * 16)])
        for number in range(80):  # This makes room for more than the 1,000 slips.
            office.ok(f"DISCARD {names[number]}")

    loom, slips, replies, woven = Loom(LOOMS[0], ORDER), [], [], 0
    while "ERR full" not in replies:
        towels, woven = range(woven, woven + 1000), woven + 1000
        weave(loom, towels)
        batch = longest_slips(LOOMS[0], towels)
        replies = reject_all(batch)
        assert set(replies) <= {"OK", "ERR full"}, set(replies)
        slips += [slip for slip, reply in zip(batch, replies) if reply == "OK"]
    print(f"the store is full after {len(slips)} slips")
    assert len(slips) < 100_000

    office = Office()
    if finish_with_orders:
        replies = (office.ask(f"ORDER {n:064} bath 1") for n in range(100_000))
        assert next(reply for reply in replies if reply != "OK") == "ERR full"
    for quantity in [900_000, 1_000_000]:
        office.ok(f"AMEND {ORDER} {quantity}")
    office.ok(f"REJECT {ORDER} {slips[0]}")
    office.ok(f"PASS {ORDER} {slips[0].split()[0]}")
    weave(loom, range(woven, woven + 100))
    assert ask_for_list(f"SECONDS {ORDER}")[1][1:] == [f"{slip} second" for slip in slips[1:]]
    assert loom.ok("BACK 0") == ["0", "1000000"]
    weave(loom, range(100))
    assert Office().ok(f"CLOSE {ORDER}")[:3] == ["100", "1000000", "999900"]
    assert ask_for_list(f"SECONDS {ORDER}")[1][1:] == [f"{slip} gone" for slip in slips[1:]]


if __name__ == "__main__":
    check_old_data()
    with fresh_server():
        check_cut_cloths()
    with fresh_server():
        check_most_slips(LOOMS[:20])
    with fresh_server(32):
        check_full_store(after_designs=True)
