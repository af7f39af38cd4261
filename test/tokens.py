#!/usr/bin/env python3
"""Either a token can sign in, or the built server won't start with it, and says whose it is."""
import itertools
import json
import string

from helpers.clients import Client
from helpers.server import command, failed_start, running_server, token
from helpers.work import LONG_ORDER

WHITE_SPACE = string.whitespace + "\x85\xa0\u1680\u2000\u200a\u2028\u2029\u202f\u205f\u3000"
PUNCTUATION = string.punctuation.replace(",", "").replace('"', "")  # Only JSON could hold those.


def as_pairs(tokens):
    return ",".join(f"{name}:{secret}" for name, secret in tokens)


def as_json(tokens):
    fields = json.dumps({secret: name for name, secret in tokens})[1:-1]
    return "{" + fields.replace("}", r"\u007d") + "}"


def check_refused(owner, bad_token, **settings):
    run = failed_start(command(), **settings)
    assert run.returncode == 2 and f"the token of {owner} " in run.stderr, run
    assert not any(word in run.stdout + run.stderr for word in bad_token.split() if len(word) > 8)


def check_signs_in(form, good_token):
    office, loom = "o" + good_token[1:], "l" + good_token[1:]
    with running_server(OFFICE_TOKENS=form([("ann", office)]), LOOM_TOKENS=form([("a", loom)])):
        clerk = Client(f"OFFICE {office}")
        clerk.ok("UPLOAD bath 1 1 1\nff")
        clerk.ok(f"ORDER {LONG_ORDER} bath 1")
        Client(f"LOOM {loom} {LONG_ORDER}")


def check_bad_looms():
    """A loom that had the office's token could change the designs and the orders."""
    for looms in [f"loom-0:{token('ann')}", f"Loom_0:{token('loom-0')}"]:
        run = failed_start(command(), LOOM_TOKENS=looms)
        assert run.returncode == 2 and "a loom" in run.stderr, run
        assert token("") not in run.stdout + run.stderr


check_bad_looms()

spaced, long = "has a space 0123456789abcdef", "x" * 400
check_refused("a", spaced, LOOM_TOKENS=f"a:{spaced}")
check_refused("ann", long, OFFICE_TOKENS=f"ann:{long}")

word = token("secret")
bad_tokens = [long, "x" * 600, "x" * 20_000, "é" * 200, f"x:{long}"[:400]]
for space in WHITE_SPACE:
    bad_tokens += [space + word, word + space + word, word + space]

for form in [as_pairs, as_json]:
    for setting, bad in itertools.product(["OFFICE_TOKENS", "LOOM_TOKENS"], bad_tokens):
        tokens = [("first", token("first")), ("second", bad), ("third", token("third"))]
        check_refused("second", bad, **{setting: form(tokens)})
    for good in ["x" * 399, "x" + "é" * 199, word + PUNCTUATION]:
        check_signs_in(form, good)
