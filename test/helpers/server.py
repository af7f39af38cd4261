"""Starts and stops the built server. It keeps its data in the folder data."""
import os
import resource
import shutil
import subprocess
from contextlib import contextmanager, suppress

PORT = int(os.environ["PORT"])
MIB = 1 << 20

# These names are as long as they can be. The looms a and b can sign in too.
LOOMS = [f"{number:064}" for number in range(250)]

# Some scripts open over a thousand connections.
_, most_files = resource.getrlimit(resource.RLIMIT_NOFILE)
resource.setrlimit(resource.RLIMIT_NOFILE, (most_files, most_files))


def token(name):
    return f"{name}-0123456789abcdef"


def command(port=PORT):
    return [os.environ["PROGRAM"], "--listen", f"127.0.0.1:{port}"]


def environment(settings):
    looms = ",".join(f"{loom}:{token(loom)}" for loom in ["a", "b", *LOOMS])
    return dict(os.environ, OFFICE_TOKENS=f"ann:{token('ann')}", LOOM_TOKENS=looms) | settings


@contextmanager
def running_server(megabytes=None, **settings):
    """Starts a server on whatever data there is, and kills it at the end."""
    if megabytes:
        settings["STET_MEMORY"] = f"{megabytes}M"
    with subprocess.Popen(command(), env=environment(settings), stdout=subprocess.PIPE) as server:
        try:
            assert server.stdout.readline().startswith(b"listening"), "the server didn't start"
            yield server
        finally:
            server.kill()


def fresh_server(megabytes=None):
    shutil.rmtree("data", ignore_errors=True)
    return running_server(megabytes)


def failed_start(arguments, **settings):
    """Runs a server that should refuse to start, and returns its exit code and output."""
    env = environment(settings)
    return subprocess.run(arguments, env=env, capture_output=True, text=True, timeout=10)


def data_size():
    size = 0
    for file in os.scandir("data"):
        with suppress(FileNotFoundError):  # The store may have just removed it.
            size += file.stat().st_size
    return size
