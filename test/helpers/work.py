"""Does the mill's everyday work, with towels of the design BATH."""
import time
from concurrent.futures import ThreadPoolExecutor

from helpers.clients import Loom, Office
from helpers.designs import BATH

LONG_ORDER = "x" * 64


def at_once(work, items):
    with ThreadPoolExecutor(len(items)) as pool:
        return list(pool.map(work, items))


def place_order(order, quantity):
    """Returns the office, whose connection closes unless the caller keeps it."""
    office = Office()
    assert office.upload("bath", BATH) == "OK"
    office.ok(f"ORDER {order} bath {quantity}")
    return office


def weave(loom, towels):
    """Weaves this range of a cloth's towels, and returns the time that each took."""
    times = []
    for towel in towels:
        began = time.monotonic()
        assert loom.feed(10 * towel, 100) == BATH.rows
        loom.ok(f"WOVEN {10 * towel + 10}")
        times.append(time.monotonic() - began)
    return times


def begin_spa():
    """Places the order spa, and has loom a weave three of its towels."""
    place_order("spa", 1_000_000)
    weave(Loom("a", "spa"), range(3))


def ask_for_list(request):
    """Returns the reply to STATUS or SECONDS, as its first line and the lines after it."""
    office = Office()
    words = office.ok(request)
    count = int(words[4 if request.startswith("STATUS") else 0])
    return " ".join(words), [office.read_line() for _ in range(count)]


def longest_slip(loom, towel):
    """The words that follow the order in a REJECT, for a towel on the loom's first cloth."""
    return f"{loom[-2:]}{towel:062} {loom} 1 {towel}"


def reject_all(order, slips, clerks=32):
    """Returns the replies. Several clerks send the slips, so they share the waits for the disk."""

    def run_clerk(first):
        clerk = Office()
        return [clerk.ask(f"REJECT {order} {slip}") for slip in slips[first::clerks]]

    shares = at_once(run_clerk, range(clerks))
    return [shares[at % clerks][at // clerks] for at in range(len(slips))]
