#!/usr/bin/env python3
"""Sends a built server one upload at a time, of about the largest size that it has room for."""
from clients import Office
from small import MIB, fresh_mill, nested_rows, random_rows, try_upload


def check_size(size):
    office = Office()
    is_stored = try_upload(office, random_rows(4096, size // 4096)) is not None
    assert is_stored or try_upload(office, random_rows(1, 10))
    return is_stored


def check_many_repeats():
    office, small, nested = Office(), random_rows(4096, 16), nested_rows(48, 65_535)
    while all(try_upload(office, small) for _ in range(10)):
        if name := try_upload(office, nested):
            office.ok(f"DISCARD {name}")


for megabytes in [64, 128]:
    for steps in range(17):
        with fresh_mill(megabytes):
            assert check_size(megabytes * MIB * (32 + steps) // 256) or steps > 0
with fresh_mill():
    check_many_repeats()
