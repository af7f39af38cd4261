"""Makes up designs."""
import random
from functools import cached_property


class Design:
    """One revision's rows, each `width` bytes long, end to end."""

    def __init__(self, width, threads):
        self.width, self.threads, self.row_count = width, threads, len(threads) // width

    @classmethod
    def of_rows(cls, rows):
        return cls(len(rows[0]), b"".join(rows))

    @cached_property
    def rows(self):
        starts = range(0, len(self.threads), self.width)
        return [self.threads[start : start + self.width] for start in starts]

    @cached_property
    def lines(self):
        """What follows UPLOAD."""
        return self.threads.hex("\n", self.width).encode() + b"\n"


BATH = Design(1, bytes(range(10)))


def random_rows(width, rows):
    """This has few repeats, if any."""
    return Design(width, random.Random(0).randbytes(width * rows))


def nested_rows(width, rows):
    """Two rows in the order of the Fibonacci word, which has about as many repeats as rows."""
    first = random.Random(0).randbytes(width)
    shorter, longer = first, first + bytes(255 - threads for threads in first)
    while len(longer) < width * rows:
        shorter, longer = longer, longer + shorter
    return Design(width, longer[: width * rows])
