"""Helpers for the scripts that run the built program. Each of those starts in an empty folder."""
import contextlib
import os
import signal
import subprocess
import time
from pathlib import Path

PROGRAM = os.environ["PROGRAM"]

# The name in the shop of acme's s/f.job.
S_JOB = "acme_s_f-b9ace3882a8b"


def watch(*options, quiet="10ms"):
    """Returns the command line for a watcher."""
    return [PROGRAM, "watch", "--drop", "drop", "--shop", "shop", "--quiet", quiet, *options]


def run_once():
    subprocess.run(watch("--once"), check=True, timeout=60)


def run(command, *operands):
    """Runs one of the operator's commands, and returns what it printed."""
    return subprocess.check_output([PROGRAM, command, "--shop", "shop", *operands], text=True, timeout=20)


def put(path, contents):
    file = Path("drop/acme", path)
    file.parent.mkdir(parents=True, exist_ok=True)
    file.write_bytes(contents)


def wait_for(is_true):
    deadline = time.monotonic() + 60
    while not is_true():
        assert time.monotonic() < deadline, "it still isn't true"
        time.sleep(0.001)


@contextlib.contextmanager
def stopped_while_copying(watcher, path):
    """The watcher can't go on until the block has ended, so nothing in that can be waiting for the copy."""

    def is_in_staging():
        assert watcher.poll() is None, "it was never seen in staging"
        return any(Path("shop/private/staging").glob(f"*/files/{path}"))

    wait_for(is_in_staging)
    watcher.send_signal(signal.SIGSTOP)
    assert not os.listdir("shop/ready")
    yield
    watcher.send_signal(signal.SIGCONT)


def check_job(name, doubt):
    """Checks that acme's NAME.job was released if `doubt` is None, and otherwise that its note says that."""
    notes = [note.read_text() for note in Path("shop/waiting").glob(f"acme_{name}-*")]
    releases = list(Path("shop/ready").glob(f"acme_{name}-*"))
    if doubt is None:
        assert len(releases) == 1 and not notes, (name, notes)
    else:
        assert not releases and len(notes) == 1 and doubt in notes[0], (name, notes)
