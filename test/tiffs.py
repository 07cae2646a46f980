#!/usr/bin/env python3
"""Runs the built program on large TIFFs, some of which are made to keep a reader busy."""
import struct
from pathlib import Path

from scene import check_job, run_once

PAGES = 1_000_000
PAGE_SIZE = 30
HEADER = b"II*\0" + struct.pack("<I", 8)


def pages(count, strips, offsets, lengths, last_leads_to=0):
    """Returns directories to follow the header, each with the same strips."""
    fields = struct.pack("<HHHIIHHII", 2, 273, 4, strips, offsets, 279, 4, strips, lengths)
    nexts = [8 + PAGE_SIZE * page for page in range(1, count)] + [last_leads_to]
    return b"".join(fields + struct.pack("<I", offset) for offset in nexts)


def sharing_strips(count):
    """Returns a file whose pages all have one list of a million strips."""
    table = 8 + PAGE_SIZE * count
    return HEADER + pages(count, 1_000_000, table, table) + struct.pack("<I", 1) * 1_000_000


GARBLED = "can't be made out"
CASES = {
    "long": (HEADER + pages(PAGES, 1, 1, 1), None),
    "cut": ((HEADER + pages(PAGES, 1, 1, 1))[:-1], "stops before the end"),
    "loop": (HEADER + pages(PAGES, 1, 1, 1, last_leads_to=8), GARBLED),
    "striped": (sharing_strips(1), None),
    "shared": (sharing_strips(100_000), GARBLED),
}

Path("drop/acme").mkdir(parents=True)
for name, (picture, _) in CASES.items():
    Path(f"drop/acme/{name}.tif").write_bytes(picture)
    Path(f"drop/acme/{name}.job").write_text(f"artwork {name}.tif\nend\n")

run_once()
for name, (_, doubt) in CASES.items():
    check_job(name, doubt)
