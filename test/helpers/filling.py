"""Fills a server that has little memory, and tries what it should still have room for."""
import itertools
import random
import threading
import time
from concurrent.futures import ThreadPoolExecutor

from helpers.clients import Loom, Office
from helpers.server import LOOMS, MIB, data_size
from helpers.work import LONG_ORDER, at_once, longest_slip, reject_all, weave

design_numbers = itertools.count()


def store_if_room(office, design):
    """Returns the name that it's stored as, or None after ERR full. Either has to come promptly."""
    name = f"design-{next(design_numbers)}"
    reply = office.upload(name, design)
    assert reply in ["OK", "ERR full"] and office.slowest["UPLOAD"] < 10, (name, reply)
    check_stored(office, name, design, reply)
    return name if reply == "OK" else None


def check_stored(office, name, design, reply):
    """A new design is stored exactly if its upload got OK."""
    stored = f"OK 1 {design.width} {design.row_count}" if reply == "OK" else "ERR missing"
    assert office.ask(f"DESIGN {name}") == stored


def fill_with_designs(office, designs):
    """Uploads each of these again and again, until it gets ERR full. Returns those accepted."""
    names = []
    for design in designs:
        while name := store_if_room(office, design):
            names.append(name)
            assert len(names) < 1000, "the store should have been full by now"
    return names


def fill_with_orders():
    """Places orders with the longest names until one gets ERR full. Returns those accepted."""

    def run_clerk(number):
        clerk, names = Office(), []
        for name in (f"{number:02}{count:062}" for count in itertools.count()):
            if (reply := clerk.ask(f"ORDER {name} bath 1000")) != "OK":
                assert reply == "ERR full", reply
                return names
            names.append(name)

    return [name for names in at_once(run_clerk, range(8)) for name in names]


def fill_with_woven_orders():
    """Each takes more room as its loom signs in and its cloth is cut, which can't be refused."""
    orders = fill_with_orders()

    def run_loom(number):
        name, clerk = LOOMS[number], Office()
        for order in orders[number::16]:
            weave(Loom(name, order), [0])
            clerk.ok(f"CUT {order} {name} 1")

    at_once(run_loom, range(16))


def reject_until_full(order, name, towels):
    """Weaves and rejects these towels on one cloth. Returns how far it got before ERR full."""
    loom, clerk = Loom(name, order), Office()
    for towel in towels:
        weave(loom, [towel])
        if (reply := clerk.ask(f"REJECT {order} {longest_slip(name, towel)}")) != "OK":
            assert reply == "ERR full", reply
            return towel
    return towels.stop


def fill_one_cloth_with_slips():
    """Has a loom weave LONG_ORDER, and rejects its towels 1,000 at a time until one gets ERR full.

    Returns the loom, the number of towels that it has woven, and the slips that were accepted.
    """
    loom, slips, replies, woven = Loom(LOOMS[0], LONG_ORDER), [], [], 0
    while "ERR full" not in replies:
        towels, woven = range(woven, woven + 1000), woven + 1000
        weave(loom, towels)
        batch = [longest_slip(LOOMS[0], towel) for towel in towels]
        replies = reject_all(LONG_ORDER, batch)
        assert set(replies) <= {"OK", "ERR full"}, set(replies)
        slips += [slip for slip, reply in zip(batch, replies) if reply == "OK"]
    print(f"the store is full after {len(slips)} slips")
    assert len(slips) < 100_000
    return loom, woven, slips


def reject_a_thousand(order):
    """Has 40 looms weave 25 towels each, and rejects them all, with the longest names."""

    def run_loom(name):
        loom = Loom(name, order)
        weave(loom, range(25))
        return loom

    looms, office = at_once(run_loom, LOOMS[:40]), Office()
    for name in LOOMS[: len(looms)]:
        for towel in range(25):
            office.ok(f"REJECT {order} {random.randbytes(32).hex()} {name} 1 {towel}")


def weave_until_compacted(names, times=1, megabytes=64):
    """The looms share the order spa, whose long row makes the log grow quickly."""
    longest_log = 250 * MIB * megabytes // 64  # Two logs are kept during a compaction.
    is_over, all_here = threading.Event(), threading.Barrier(len(names) + 1, timeout=60)

    def run_loom(name):
        loom, towel = Loom(name, "spa"), 0
        loom.ok("BACK 0")
        all_here.wait()
        while not is_over.is_set():
            weave(loom, [towel])
            towel += 1

    with ThreadPoolExecutor(len(names)) as pool:
        looms = [pool.submit(run_loom, name) for name in names]
        try:
            all_here.wait()
            for _ in range(times):
                longest = 0
                while (size := data_size()) > longest / 2 and not any(l.done() for l in looms):
                    longest = max(longest, size)
                    assert longest < longest_log, "the log isn't being compacted"
                    time.sleep(0.01)
        finally:
            is_over.set()
        for loom in looms:
            loom.result()
