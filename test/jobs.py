#!/usr/bin/env python3
"""Checks that under any limit on open files, a plan that finishes with -j 1 does with any --jobs."""
import json
import os
import resource
import shutil
import subprocess
from pathlib import Path

PROGRAM = os.environ["PROGRAM"]
DEVICES = [f"d{n}" for n in range(8)]
CAPSULES = [{"file": "fw.cap", "cuts": ["after_erase"]}, {"file": "fw.cap"}]
EXPECTED = "".join(
    f"{name} 1 fw.cap rolled-back active=0\n{name} 2 fw.cap applied active=1\n" for name in DEVICES
)


def rehearse(jobs, limit, inherited):
    shutil.rmtree("out", ignore_errors=True)
    return subprocess.run(
        [PROGRAM, "run", "plan.json", "out", "--jobs", str(jobs)],
        preexec_fn=lambda: resource.setrlimit(resource.RLIMIT_NOFILE, (limit, limit)),
        pass_fds=inherited,
        stderr=subprocess.PIPE,
        text=True,
    )


def most_at_once(run):
    running, most = set(), 0
    for record in map(json.loads, run.stderr.splitlines()):
        if record["msg"] == "launch":
            running.add(record["device"])
        elif record["msg"] == "result" and record["capsule"] == len(CAPSULES):
            running.remove(record["device"])
        most = max(most, len(running))
    return most


def check(limits, inherited):
    """The limits go from no room for one device to room for all of them."""
    has_room = False
    for limit in limits:
        has_room = has_room or rehearse(1, limit, inherited).returncode == 0
        for jobs in [3, 1000]:
            run = rehearse(jobs, limit, inherited)
            context = (limit, jobs, len(inherited), run.stderr[-300:])
            if has_room:
                assert run.returncode == 0, context
                assert Path("out/results.txt").read_text() == EXPECTED, context
                assert limit != limits[0] and most_at_once(run) <= jobs, context
            else:
                assert run.returncode in (1, 2), context
                assert "too many files are open" in run.stderr, context
    assert most_at_once(run) == len(DEVICES)


Path("fw.bin").write_text("firmware")
subprocess.run([PROGRAM, "pack", "fw.bin", "fw.cap", "--version", "1"], check=True)
devices = [{"name": name, "capsules": CAPSULES} for name in DEVICES]
Path("plan.json").write_text(json.dumps({"devices": devices}))

check(range(12, 60), inherited=[])

# Files that the runner's caller left open take up room too.
check(range(52, 100, 3), inherited=[os.open(os.devnull, os.O_RDONLY) for _ in range(40)])
