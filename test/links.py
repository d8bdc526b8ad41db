#!/usr/bin/env python3
"""Finishes a run whose duplicates were merged by hard links, and snapshots of it, all at once."""
import fcntl
import json
import os
import signal
import subprocess
from pathlib import Path

PROGRAM = os.environ["PROGRAM"]
CAPSULES = [Path(f"v{version}.cap") for version in (1, 2, 3)]


def start(folder, log):
    return subprocess.Popen([PROGRAM, "run", "plan.json", folder], stderr=log)


def files_in(folder):
    return sorted(path for path in Path(folder).rglob("*") if path.is_file())


def interrupt():
    with start("out", subprocess.PIPE) as runner:
        next(line for line in runner.stderr if b'"msg":"result"' in line)
        runner.send_signal(signal.SIGINT)
    for flash in Path("out/flash").iterdir():  # A simulator holds this lock until it's dead.
        folder = os.open(flash, os.O_RDONLY)
        fcntl.flock(folder, fcntl.LOCK_EX)
        os.close(folder)


def merge_duplicates():
    originals = {}
    for path in CAPSULES + files_in("out"):
        original = originals.setdefault(path.read_bytes(), path)
        if original != path:
            path.unlink()
            os.link(original, path)


for version, path in enumerate(CAPSULES, 1):
    Path("fw.bin").write_bytes(os.urandom(2_000_000))
    subprocess.run([PROGRAM, "pack", "fw.bin", path, "--version", str(version)], check=True)
capsules = [{"file": str(path)} for path in CAPSULES]
devices = [{"name": f"d{n}", "capsules": capsules} for n in range(8)]
Path("plan.json").write_text(json.dumps({"devices": devices}))

interrupt()
subprocess.run(["cp", "-a", "out", "plain"], check=True)
merge_duplicates()
for snapshot in ("linked", "kept"):
    subprocess.run(["cp", "-al", "out", snapshot], check=True)
before = {path: path.read_bytes() for path in CAPSULES + files_in("kept")}

folders = ["plain", "out", "linked"]
assert [runner.wait() for runner in [start(f, subprocess.DEVNULL) for f in folders]] == [0, 0, 0]
assert len({Path(folder, "results.txt").read_text() for folder in folders}) == 1
assert all(path.read_bytes() == held for path, held in before.items())
