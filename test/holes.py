#!/usr/bin/env python3
"""Runs the built program on files with a block that was never written, which a fake disk can't have."""
import itertools
from pathlib import Path

from scene import check_job, run_once

BLOCK = 4096
SIZES = [256 * BLOCK + spill for spill in [0, 1, 300, 511, 512, 513, 4095]]
CASES = {
    f"{size}x{block}x{int(is_written)}": (size, block, is_written)
    for size, block, is_written in itertools.product(SIZES, [0, 2, 254], [False, True])
}

Path("drop/acme").mkdir(parents=True)
for name, (size, block, is_written) in CASES.items():
    Path(f"drop/acme/{name}.job").write_text(f"artwork {name}.psd size={size}\nend\n")
    with open(f"drop/acme/{name}.psd", "wb") as file:
        file.truncate(size)
        file.write(b"x" * (BLOCK * block))
        if is_written:
            file.write(bytes(BLOCK))
        file.seek(BLOCK * (block + 1))
        file.write(b"x" * (size - file.tell()))

run_once()
for name, (_, _, is_written) in CASES.items():
    check_job(name, None if is_written else "never written")
