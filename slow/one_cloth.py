#!/usr/bin/env python3
"""Runs the largest checks of slips with every second on one cloth. It takes a few minutes.

After `stet build`, run it from the project's top: PROGRAM=tmp/main PORT=7400 slow/one_cloth.py
"""
import os
import sys
import tempfile

sys.path.insert(0, os.path.abspath("test"))
os.environ["PROGRAM"] = os.path.abspath(os.environ["PROGRAM"])

from helpers.filling import fill_one_cloth_with_slips
from helpers.server import LOOMS, fresh_server
from helpers.slip_checks import check_most_slips, check_undoing_on_full_store
from helpers.work import LONG_ORDER, place_order

with tempfile.TemporaryDirectory() as folder:
    os.chdir(folder)
    with fresh_server(64):
        check_most_slips(LOOMS[:1])
    with fresh_server(32):
        place_order(LONG_ORDER, 1_000_000)
        check_undoing_on_full_store(*fill_one_cloth_with_slips())
