#!/usr/bin/env python3
"""Starts the built server with tokens that it has to refuse."""
import os
import subprocess

from clients import PORT, token


def check_refused(owner, bad_token, **settings):
    env = dict(os.environ, OFFICE_TOKENS=f"ann:{token('ann')}", LOOM_TOKENS=f"a:{token('a')}")
    command = [os.environ["PROGRAM"], "--listen", f"127.0.0.1:{PORT}"]
    run = subprocess.run(command, env=env | settings, capture_output=True, text=True, timeout=10)
    assert run.returncode == 2 and f'"{owner}"' in run.stderr, run
    assert not any(word in run.stdout + run.stderr for word in bad_token.split() if len(word) > 8)


spaced, long = "has a space 0123456789abcdef", "x" * 400
check_refused("a", spaced, LOOM_TOKENS=f"a:{spaced}")
check_refused("ann", long, OFFICE_TOKENS=f"ann:{long}")
