#!/usr/bin/env python3
"""Finds a repeat among 10,000 jobs that the build before closing released, and reads their records only once."""
import hashlib
import json
import os
from pathlib import Path

from scene import run_once

MANIFEST = "artwork art.tif\nend\n"


def checksum(text):
    return hashlib.sha256(text.encode()).hexdigest()


def name(folder):
    return f"acme_{folder}_f-{checksum(f'acme/{folder}/f.job')[:12]}"


def send(folder, art):
    Path("drop/acme", folder).mkdir(parents=True)
    Path("drop/acme", folder, "f.job").write_text(MANIFEST)
    Path("drop/acme", folder, "art.tif").write_text(art)


def check_repeat_of(job):
    send(f"moved{job}", f"art {job}")
    send(f"new{job}", f"new art {job}")
    run_once()
    assert f"{name(job)}-r1" in Path(f"shop/waiting/{name(f'moved{job}')}.note.txt").read_text()
    assert Path(f"shop/ready/{name(f'new{job}')}-r1").exists()


records = Path("shop/private/released")
records.mkdir(parents=True)
for job in range(10_000):
    files = {f"{job}/f.job": checksum(MANIFEST), f"{job}/art.tif": checksum(f"art {job}")}
    (records / f"{name(job)}.json").write_text(json.dumps({"number": 1, "files": files}))

check_repeat_of(1234)

# If any of these were read again, the new job would be held.
for job in range(10_000):
    (records / f"{name(job)}.json").write_text("damaged")

check_repeat_of(9999)
assert len(os.listdir("shop/ready")) == 2
