#!/usr/bin/env python3
"""Runs test/seconds.py's largest checks with every second on one cloth. It takes a few minutes.

After `stet build`, run it from the project's top: PROGRAM=tmp/main PORT=7400 slow/one_cloth.py
"""
import os
import sys
import tempfile

sys.path.insert(0, os.path.abspath("test"))
os.environ["PROGRAM"] = os.path.abspath(os.environ["PROGRAM"])

from helpers.server import LOOMS, fresh_server
from seconds import check_full_store, check_most_slips

with tempfile.TemporaryDirectory() as folder:
    os.chdir(folder)
    with fresh_server(64):
        check_most_slips(LOOMS[:1])
    with fresh_server(32):
        check_full_store(after_designs=False)
