"""Sets up a built server that has little memory, for the scripts that crowd or fill one."""
import resource
import shutil
from contextlib import contextmanager

from clients import Loom, running_server, token
from seconds import place_order, weave

LOOMS = [f"{number:064}" for number in range(250)]
LOOM_TOKENS = ",".join(f"{loom}:{token(loom)}" for loom in ["a", "b", *LOOMS])

_, most_files = resource.getrlimit(resource.RLIMIT_NOFILE)
resource.setrlimit(resource.RLIMIT_NOFILE, (most_files, most_files))


def small_server(megabytes=64):
    return running_server(STET_MEMORY=f"{megabytes}M", LOOM_TOKENS=LOOM_TOKENS)


@contextmanager
def fresh_mill(megabytes=64):
    """Runs a fresh server, on which loom a has woven three towels of the order spa."""
    shutil.rmtree("data", ignore_errors=True)
    with small_server(megabytes) as server:
        place_order("spa", 1_000_000)
        weave(Loom("a", "spa"), range(3))
        yield server
