"""Sets up a built server that has little memory, for the scripts that crowd or fill one."""
import itertools
import random
import threading
import time
from concurrent.futures import ThreadPoolExecutor

from helpers.clients import Loom, Office
from helpers.server import LOOMS, MIB, data_size
from seconds import place_order, weave
from uploads import at_once

design_numbers = itertools.count()


def begin_spa():
    """Places the order spa, and has loom a weave three of its towels."""
    place_order("spa", 1_000_000)
    weave(Loom("a", "spa"), range(3))


def random_rows(width, rows):
    return width, random.Random(0).randbytes(width * rows)


def nested_rows(width, rows):
    """A Fibonacci word, which has about as many repeats as rows."""
    shorter, longer = b"a" * width, b"a" * width + b"b" * width
    while len(longer) < width * rows:
        shorter, longer = longer, longer + shorter
    return width, longer[: width * rows]


def try_upload(office, design):
    """Returns the name that it's stored as, or None after ERR full. Either has to come promptly."""
    (width, threads), name = design, f"design-{next(design_numbers)}"
    header = f"UPLOAD {name} 1 {width} {len(threads) // width}\n"
    office.socket.sendall((header + threads.hex("\n", width) + "\n").encode())
    sent = time.monotonic()
    reply = office.input.readline()
    assert reply in [b"OK\n", b"ERR full\n"] and time.monotonic() - sent < 10, (header, reply)
    stored = ["OK", *header.split()[2:]] if reply == b"OK\n" else ["ERR", "missing"]
    assert office.ask(f"DESIGN {name}") == stored
    return name if reply == b"OK\n" else None


def fill_with_designs(designs):
    """Uploads each of these again and again, until it gets ERR full. Returns those accepted."""
    office, names = Office(), []
    for design in designs:
        while name := try_upload(office, design):
            names.append(name)
    return names


def fill_with_orders():
    """Places orders with the longest names until one gets ERR full. Returns those accepted."""

    def run_clerk(number):
        clerk, names = Office(), []
        for name in (f"{number:02}{count:062}" for count in itertools.count()):
            if (reply := clerk.ask(f"ORDER {name} bath 1000")) != ["OK"]:
                assert reply == ["ERR", "full"], reply
                return names
            names.append(name)

    return [name for names in at_once(run_clerk, range(8)) for name in names]


def fill_with_woven_orders():
    """Each takes more room as its loom signs in and its cloth is cut, which can't be refused."""
    orders = fill_with_orders()

    def run_loom(number):
        name, clerk = LOOMS[number], Office()
        for order in orders[number::16]:
            weave(Loom(name, order), [0])
            clerk.ok(f"CUT {order} {name} 1")

    at_once(run_loom, range(16))


def reject_a_thousand(order):
    """Has 40 looms weave 25 towels each, and rejects them all, with the longest names."""

    def run_loom(name):
        loom = Loom(name, order)
        weave(loom, range(25))
        return loom

    looms, office = at_once(run_loom, LOOMS[:40]), Office()
    for name in LOOMS[: len(looms)]:
        for towel in range(25):
            office.ok(f"REJECT {order} {random.randbytes(32).hex()} {name} 1 {towel}")


def weave_until_compacted(names, times=1, megabytes=64):
    """The looms share the order spa, whose long row makes the log grow quickly."""
    longest_log = 250 * MIB * megabytes // 64  # Two logs are kept during a compaction.
    is_over, all_here = threading.Event(), threading.Barrier(len(names) + 1, timeout=60)

    def run_loom(name):
        loom, towel = Loom(name, "spa"), 0
        loom.ok("BACK 0")
        all_here.wait()
        while not is_over.is_set():
            weave(loom, [towel])
            towel += 1

    with ThreadPoolExecutor(len(names)) as pool:
        looms = [pool.submit(run_loom, name) for name in names]
        try:
            all_here.wait()
            for _ in range(times):
                longest = 0
                while (size := data_size()) > longest / 2 and not any(l.done() for l in looms):
                    longest = max(longest, size)
                    assert longest < longest_log, "the log isn't being compacted"
                    time.sleep(0.01)
        finally:
            is_over.set()
        for loom in looms:
            loom.result()
