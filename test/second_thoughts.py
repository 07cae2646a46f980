#!/usr/bin/env python3
"""Has the operator step in while the built program is copying a job."""
import contextlib
import os
import subprocess
import tempfile
from pathlib import Path

from scene import S_JOB, put, run, run_once, stopped_while_copying, watch

LARGE = b"art" * 30_000_000


def note():
    return Path(f"shop/waiting/{S_JOB}.note.txt").read_text()


def code_for(path):
    return next(line.split()[0] for line in note().splitlines() if line.endswith(f"  {path}"))


@contextlib.contextmanager
def empty_shop():
    start = os.getcwd()
    with tempfile.TemporaryDirectory(dir=start) as folder:
        os.chdir(folder)
        yield
        os.chdir(start)


@contextlib.contextmanager
def run_stopped_while_copying(path):
    process = subprocess.Popen(watch("--once", quiet="20ms"))
    try:
        with stopped_while_copying(process, path):
            yield
        assert process.wait(60) == 0 and not os.listdir("shop/private/staging")
    finally:
        process.kill()
        process.wait()


# An answer is changed while its own job is being copied, or one that's ahead of it.
for copied in ["s/big.psd", "a/big.psd"]:
    with empty_shop():
        put("s/f.job", b"font B.otf\nartwork big.psd\nend\n")
        put("s/big.psd", LARGE)
        put("s/old/B.otf", b"older")
        put("s/new/B.otf", b"brand")
        run_once()
        run("answer", code_for("s/old/B.otf"))
        new_code = code_for("s/new/B.otf")
        if copied == "a/big.psd":
            put("a/a.job", b"artwork big.psd\nend\n")
            put(copied, LARGE)

        with run_stopped_while_copying(copied):
            run("answer", new_code)
        run_once()
        fonts = [str(font) for font in Path("shop/ready").glob(f"{S_JOB}-*/files/s/*/B.otf")]
        assert fonts == [f"shop/ready/{S_JOB}-r1/files/s/new/B.otf"], fonts

# A customer's folder is moved out while its first job is being copied.
for is_replaced in [False, True]:
    with empty_shop():
        put("s/f.job", b"font B.otf\nartwork big.psd\nend\n")
        put("s/big.psd", LARGE)
        put("s/B.otf", b"brand")
        put("t/f.job", b"font C.otf\nend\n")
        put("t/C.otf", b"other")
        with run_stopped_while_copying("s/big.psd"):
            os.rename("drop/acme", "withdrawn")
            if is_replaced:
                put("s/f.job", b"artwork other.psd\nend\n")
        why = "another has taken its place" if is_replaced else "no such file or folder"
        assert [note.read_text() for note in Path("shop/waiting").iterdir()] == [
            f"WAITING: acme\n\n- This folder went during a look ({why}), so none of its remaining jobs was released.\n"
        ]
        assert run("jobs") == ""
        run_once()
        assert not os.listdir("shop/ready"), os.listdir("shop/ready")

        if is_replaced:
            assert '"other.psd", listed in s/f.job, hasn\'t arrived' in note(), note()
        else:
            assert not os.listdir("shop/waiting")
            os.rename("withdrawn", "drop/acme")
            run_once()
            assert [name[-3:] for name in os.listdir("shop/ready")] == ["-r1", "-r1"]
