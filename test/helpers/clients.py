"""Plays the office and the looms, over real sockets.

The loom here is written from README.md, and shares no code with the server.
"""
import socket
import struct
import time
import zlib

from helpers.server import PORT, token


def connect():
    return socket.create_connection(("127.0.0.1", PORT), timeout=60)


class Client:
    def __init__(self, greeting):
        self.socket = connect()
        self.socket.setsockopt(socket.IPPROTO_TCP, socket.TCP_NODELAY, 1)
        self.input = self.socket.makefile("rb")
        self.slowest = {}  # By kind of request, the longest wait for a reply, in seconds.
        self.welcome = self.ok(greeting)

    def read_line(self):
        return self.input.readline().decode().strip()

    def read_reply(self, kind):
        began, reply = time.monotonic(), self.read_line()
        self.slowest[kind] = max(self.slowest.get(kind, 0), time.monotonic() - began)
        return reply

    def ask(self, request):
        """Returns the reply's first line."""
        self.socket.sendall(request.encode() + b"\n")
        return self.read_reply(request.partition(" ")[0])

    def ok(self, request):
        """Returns the words that follow OK."""
        reply = self.ask(request).split()
        assert reply[:1] == ["OK"], (request[:80], reply)
        return reply[1:]

    def hang_up(self):
        self.input.close()
        self.socket.close()


class Office(Client):
    def __init__(self):
        super().__init__(f"OFFICE {token('ann')}")

    def begin_upload(self, name, design, revision=1, rows=0):
        """Sends an upload's first line, and this many of its rows."""
        header = f"UPLOAD {name} {revision} {design.width} {design.row_count}\n"
        lines, sent = memoryview(design.lines), rows * (2 * design.width + 1)
        self.socket.sendall(header.encode())
        self.socket.sendall(lines[:sent])
        self.unsent = lines[sent:]

    def finish_upload(self):
        """Sends the other rows, and returns the reply."""
        self.socket.sendall(self.unsent)
        return self.read_reply("UPLOAD")

    def upload(self, name, design, revision=1):
        self.begin_upload(name, design, revision)
        return self.finish_upload()


class Loom(Client):
    def __init__(self, name, order):
        super().__init__(f"LOOM {token(name)} {order}")
        self.bytes_received = 0
        self.last_feed = None  # The line that began the reply to its last FEED.

    def feed(self, pick, free_memory):
        """Returns a block's rows, or none once the order has no more."""
        reply = self.last_feed = self.ask(f"FEED {pick} {free_memory}")
        if reply == "ERR done":
            return None
        assert reply.startswith("OK "), reply
        size, row_count = map(int, reply.split()[1:3])
        block = self.input.read(size)
        self.bytes_received += len(block)
        assert len(block) <= free_memory
        assert block[-4:] == struct.pack(">I", zlib.crc32(block[:-4]))
        first_pick, width = struct.unpack_from(">QH", block)
        at, rows = 10, []
        while at < len(block) - 4:
            repeats, count = struct.unpack_from(">HH", block, at)
            end = at + 4 + count * width
            rows += [block[start : start + width] for start in range(at + 4, end, width)] * repeats
            at = end
        assert (at, first_pick, len(rows)) == (len(block) - 4, pick, row_count)
        return rows

    def weave(self, free_memory, faults=None):
        """Weaves until the order is used up, and returns the cloth."""
        cloth = []
        while (rows := self.feed(len(cloth), free_memory)) is not None:
            cloth += rows
            if faults and faults.random() < 0.2:
                del cloth[max(0, len(cloth) - faults.randrange(1, 200)) :]
                self.ok(f"BACK {len(cloth)}")
            else:
                self.ok(f"WOVEN {len(cloth)}")
        return cloth
