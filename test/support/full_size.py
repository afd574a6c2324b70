"""What the scripts in slow/ share, for an audit with as many batches as the limits allow."""
import time
from contextlib import contextmanager

BATCHES, CLERKS = 100_000, 8


def batch_id(i):
    return f"{i:064}"


@contextmanager
def timed(what):
    start = time.monotonic()
    yield
    print(f"{what}: {time.monotonic() - start:.2f} s", flush=True)
