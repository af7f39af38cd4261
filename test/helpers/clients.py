"""Plays the office and the looms, over real sockets.

The loom here is written from README.md, and shares no code with the server.
"""
import socket
import struct
import time
import zlib

from helpers.server import PORT, token


class Client:
    def __init__(self, greeting):
        self.socket = socket.create_connection(("127.0.0.1", PORT), timeout=60)
        self.input = self.socket.makefile("rb")
        self.slowest = {}
        self.welcome = self.ok(greeting)

    def ask(self, request):
        kind, began = request.partition(" ")[0], time.monotonic()
        self.socket.sendall(request.encode() + b"\n")
        reply = self.input.readline().decode().split()
        self.slowest[kind] = max(self.slowest.get(kind, 0), time.monotonic() - began)
        return reply

    def ok(self, request):
        reply = self.ask(request)
        assert reply[:1] == ["OK"], (request[:80], reply)
        return reply[1:]


class Office(Client):
    def __init__(self):
        super().__init__(f"OFFICE {token('ann')}")

    def upload(self, design, revision, rows):
        header = f"UPLOAD {design} {revision} {len(rows[0])} {len(rows)}"
        self.ok("\n".join([header] + [row.hex() for row in rows]))


class Loom(Client):
    def __init__(self, name, order):
        super().__init__(f"LOOM {token(name)} {order}")
        self.bytes_received = 0

    def feed(self, pick, free_memory):
        """Returns a block's rows, or none once the order has no more."""
        reply = self.ask(f"FEED {pick} {free_memory}")
        if reply == ["ERR", "done"]:
            return None
        assert reply[0] == "OK", reply
        block = self.input.read(int(reply[1]))
        self.bytes_received += len(block)
        assert len(block) <= free_memory
        assert block[-4:] == struct.pack(">I", zlib.crc32(block[:-4]))
        first_pick, width = struct.unpack_from(">QH", block)
        at, rows = 10, []
        while at < len(block) - 4:
            repeats, count = struct.unpack_from(">HH", block, at)
            end = at + 4 + count * width
            rows += [block[start : start + width] for start in range(at + 4, end, width)] * repeats
            at = end
        assert (at, first_pick, len(rows)) == (len(block) - 4, pick, int(reply[2]))
        return rows

    def weave(self, free_memory, faults=None):
        """Weaves until the order is used up, and returns the cloth."""
        cloth = []
        while (rows := self.feed(len(cloth), free_memory)) is not None:
            cloth += rows
            if faults and faults.random() < 0.2:
                del cloth[max(0, len(cloth) - faults.randrange(1, 200)) :]
                self.ok(f"BACK {len(cloth)}")
            else:
                self.ok(f"WOVEN {len(cloth)}")
        return cloth
