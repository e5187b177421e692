"""Looks for a secret in another process's memory."""

import os
import sys


def skip_without_proc():
    if not os.path.exists("/proc/self/pagemap"):
        with open(os.environ["SKIP_FILE"], "w") as reason:
            reason.write("it reads a process's memory through Linux's /proc")
        sys.exit()


def memory_of(pid):
    """Returns the writable pages that the process has touched. It reserves far more than that."""
    pages, size = [], os.sysconf("SC_PAGE_SIZE")
    with (
        open(f"/proc/{pid}/maps") as maps,
        open(f"/proc/{pid}/pagemap", "rb", 0) as pagemap,
        open(f"/proc/{pid}/mem", "rb", 0) as memory,
    ):
        for addresses, rights, *_ in map(str.split, maps):
            if not rights.startswith("rw"):
                continue
            first, end = (int(address, 16) // size for address in addresses.split("-"))
            entries = os.pread(pagemap.fileno(), 8 * (end - first), 8 * first)
            for page, entry in enumerate(memoryview(entries).cast("Q"), first):
                if entry >> 62:  # It's in memory or in swap.
                    pages.append(os.pread(memory.fileno(), size, page * size))
    return b"".join(pages)


def traces_of(key):
    """Returns each half of a key, as it is and as SipHash's first state holds it."""
    halves = [key[:8], key[8:]]
    starts = [b"somepseu", b"dorandom", b"lygenera", b"tedbytes"]
    mixed = [zip(half, reversed(start)) for half, start in zip(halves * 2, starts)]
    return halves + [bytes(a ^ b for a, b in pairs) for pairs in mixed]


def is_in(memory, key):
    return any(trace in memory for trace in traces_of(key))
