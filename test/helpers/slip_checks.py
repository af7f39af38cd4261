"""Checks with very many slips, which the gate runs at one size and slow/one_cloth.py at another."""
import statistics

from helpers.clients import Loom, Office
from helpers.work import LONG_ORDER, ask_for_list, at_once, longest_slip, place_order
from helpers.work import reject_all, weave


def check_speed(loom, first_towel):
    """Compares a loom with one on an order that has no slips.

    They take turns, since the machine's speed changes as the other scripts come and go.
    """
    Office().ok("ORDER plain bath 1000")
    plain, with_slips, without = Loom("b", "plain"), [], []
    for towel in range(1000):
        with_slips += weave(loom, [first_towel + towel])
        without += weave(plain, [towel])
    slow, usual = statistics.median(with_slips), statistics.median(without)
    print(f"a towel takes {slow * 1e6:.0f} us with slips, and {usual * 1e6:.0f} us without")
    assert slow < 2 * usual


def check_most_slips(looms):
    """Every name is as long as it can be, and the looms share the 100,000 seconds."""
    place_order(LONG_ORDER, 1_000_000)
    share = 100_000 // len(looms)
    at_once(lambda name: weave(Loom(name, LONG_ORDER), range(share)), looms)
    slips = [longest_slip(name, towel) for name in looms for towel in range(share)]
    assert set(reject_all(LONG_ORDER, slips)) == {"OK"}
    assert ask_for_list(f"STATUS {LONG_ORDER}")[0] == f"0 1000000 1000000 bath {len(looms)}"

    loom = Loom(looms[0], LONG_ORDER)
    check_speed(loom, share)
    office = Office()
    assert office.ask(f"AMEND {LONG_ORDER} 999") == "ERR done"
    for quantity in [1000, 1_000_000]:
        office.ok(f"AMEND {LONG_ORDER} {quantity}")
    print(f"amending the order takes {office.slowest['AMEND'] * 1e3:.0f} ms")
    office.ok(f"REJECT {LONG_ORDER} {slips[0]}")
    office.ok(f"PASS {LONG_ORDER} {slips[0].split()[0]}")
    for towel, word in [(0, "full"), (1, "conflict"), (share, "full"), (share + 1000, "missing")]:
        assert office.ask(f"REJECT {LONG_ORDER} new {looms[0]} 1 {towel}") == f"ERR {word}"

    assert loom.ok("BACK 0") == ["0", "1000000"]
    print(f"undoing {share} seconds takes {loom.slowest['BACK'] * 1e3:.0f} ms")
    assert office.ask(f"REJECT {LONG_ORDER} new {looms[0]} 1 1") == "ERR missing"
    states = ["passed"] + ["gone"] * (share - 1) + ["second"] * (100_000 - share)
    lines = [f"{slip} {state}" for slip, state in zip(slips, states)]
    assert ask_for_list(f"SECONDS {LONG_ORDER}") == ("100000", lines)
    assert ask_for_list(f"STATUS {LONG_ORDER}")[0] == f"0 1000000 1000000 bath {len(looms)}"


def check_undoing_on_full_store(loom, woven, slips):
    """The requests that need no room work, and the loom can undo the towels of all these slips."""
    office = Office()
    for quantity in [900_000, 1_000_000]:
        office.ok(f"AMEND {LONG_ORDER} {quantity}")
    office.ok(f"REJECT {LONG_ORDER} {slips[0]}")
    office.ok(f"PASS {LONG_ORDER} {slips[0].split()[0]}")
    weave(loom, range(woven, woven + 100))
    assert ask_for_list(f"SECONDS {LONG_ORDER}")[1][1:] == [f"{slip} second" for slip in slips[1:]]
    assert loom.ok("BACK 0") == ["0", "1000000"]
    weave(loom, range(100))
    assert Office().ok(f"CLOSE {LONG_ORDER}")[:3] == ["100", "1000000", "999900"]
    assert ask_for_list(f"SECONDS {LONG_ORDER}")[1][1:] == [f"{slip} gone" for slip in slips[1:]]
