#!/usr/bin/env python3
"""Closes a job while the built program is copying it, and then kills and restarts that program."""
import os
import subprocess
import time
from pathlib import Path

from scene import S_JOB, put, run, stopped_while_copying, wait_for, watch

WATCH = watch("--poll", "1h", quiet="50ms")

Path("drop/acme/house").mkdir(parents=True)
put("s/f.job", b"font ../house/Brand.otf\nartwork art.tif\nend\n")
put("s/art.tif", b"art" * 100_000_000)
note = Path(f"shop/waiting/{S_JOB}.note.txt")

watcher = subprocess.Popen(WATCH)
try:
    wait_for(lambda: note.exists() and "hasn't arrived" in note.read_text())
    put("house/Brand.otf", b"brand")
    with stopped_while_copying(watcher, "s/art.tif"):
        run("close", S_JOB)
    wait_for(lambda: not os.listdir("shop/private/staging"))
    watcher.kill()
    watcher.wait()

    subprocess.run(WATCH + ["--once"], check=True)
    assert not os.listdir("shop/ready") and not note.exists()
    assert run("jobs") == f"{S_JOB} closed 0\n"

    watcher = subprocess.Popen(WATCH)
    time.sleep(2)
    assert not os.listdir("shop/ready")
    run("reopen", S_JOB)
    wait_for(lambda: run("jobs") == f"{S_JOB} released 1\n")
    assert os.listdir("shop/ready") == [f"{S_JOB}-r1"]
finally:
    watcher.kill()
    watcher.wait()
