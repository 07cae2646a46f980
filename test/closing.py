#!/usr/bin/env python3
"""Closes a job while the built program is copying it, and then kills and restarts that program."""
import os
import signal
import subprocess
import time
from pathlib import Path

PROGRAM = os.environ["PROGRAM"]
JOB = "acme_s_f-b9ace3882a8b"
WATCH = [PROGRAM, "watch", "--drop", "drop", "--shop", "shop", "--quiet", "50ms", "--poll", "1h"]


def wait_for(is_true):
    deadline = time.monotonic() + 60
    while not is_true():
        assert time.monotonic() < deadline, "it still isn't true"
        time.sleep(0.001)


def run(command, *names):
    return subprocess.check_output([PROGRAM, command, "--shop", "shop", *names], text=True, timeout=60)


for folder in ["s", "house"]:
    Path("drop/acme", folder).mkdir(parents=True)
Path("drop/acme/s/f.job").write_text("font ../house/Brand.otf\nartwork art.tif\nend\n")
Path("drop/acme/s/art.tif").write_bytes(b"art" * 100_000_000)
note = Path(f"shop/waiting/{JOB}.note.txt")

watcher = subprocess.Popen(WATCH)
try:
    wait_for(lambda: note.exists() and "hasn't arrived" in note.read_text())
    Path("drop/acme/house/Brand.otf").write_text("brand")
    wait_for(Path(f"shop/private/staging/{JOB}.1/files/s/art.tif").exists)

    # The watcher is stopped in the middle of its copy, so `close` can't be waiting for that to end.
    watcher.send_signal(signal.SIGSTOP)
    run("close", JOB)
    watcher.send_signal(signal.SIGCONT)
    wait_for(lambda: not os.listdir("shop/private/staging"))
    watcher.kill()
    watcher.wait()

    subprocess.run(WATCH + ["--once"], check=True)
    assert not os.listdir("shop/ready") and not note.exists()
    assert run("jobs") == f"{JOB} closed 0\n"

    watcher = subprocess.Popen(WATCH)
    time.sleep(2)
    assert not os.listdir("shop/ready")
    run("reopen", JOB)
    wait_for(lambda: run("jobs") == f"{JOB} released 1\n")
    assert os.listdir("shop/ready") == [f"{JOB}-r1"]
finally:
    watcher.kill()
    watcher.wait()
