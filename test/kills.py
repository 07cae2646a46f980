#!/usr/bin/env python3
"""Kills the built program at random moments, while an operator keeps emptying the ready folder."""
import os
import random
import subprocess
import time
from pathlib import Path

from scene import watch

JOBS = 60

for job in range(JOBS):
    folder = Path(f"drop/customer{job % 3}/job{job}")
    folder.mkdir(parents=True)
    (folder / "art.tif").write_bytes(random.randbytes(300_000))
    (folder / "a.job").write_text("artwork art.tif\nend\n")

Path("taken").mkdir()


def take_releases():
    for release in Path("shop/ready").glob("*"):
        assert release.name.endswith("-r1"), f"{release.name} isn't a first revision"
        assert not Path("taken", release.name).exists(), f"{release.name} was released twice"
        [job] = (release / "files").iterdir()
        [original] = Path("drop").glob(f"*/{job.name}")
        subprocess.run(["diff", "-r", original, job], check=True)
        release.rename(Path("taken", release.name))


for _ in range(40):
    process = subprocess.Popen(watch(), stderr=subprocess.DEVNULL)
    time.sleep(random.uniform(0.01, 0.06))
    process.kill()
    process.wait()
    take_releases()

subprocess.run(watch("--once"), check=True, stderr=subprocess.DEVNULL)
take_releases()
assert len(os.listdir("taken")) == JOBS
assert not os.listdir("shop/private/staging") and not os.listdir("shop/waiting")
