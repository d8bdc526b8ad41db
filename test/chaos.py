#!/usr/bin/env python3
"""Rehearses 60 devices with the built program, while killing its simulators and the runner itself."""
import json
import os
import random
import signal
import subprocess
import time
from pathlib import Path

PROGRAM = os.environ["PROGRAM"]
DEVICES = [f"d{n}" for n in range(60)]
MAY_DOWNGRADE = DEVICES[::2]
VERSIONS = [2, 3, 4, 5, 6, 7, 8, 1]
INTERRUPTED = {
    3: ["after_erase", "mid_rollback"],
    5: ["mid_stage", {"mid_write": 99}],
    8: ["before_apply", "before_commit"],
}
CUTS = {**INTERRUPTED, 6: ["before_apply", "after_commit"]}
RUNNER_KILLS = 8
SIMULATOR_KILLS_PER_RUN = 90  # A run gives up on a capsule after 100.


def write_inputs():
    for version in VERSIONS:
        Path("fw.bin").write_bytes(os.urandom(600_000))
        pack = [PROGRAM, "pack", "fw.bin", f"v{version}.cap", "--version", str(version)]
        subprocess.run(pack, check=True)
    capsules = [{"file": f"v{v}.cap", "cuts": CUTS.get(v, [])} for v in VERSIONS]
    devices = [
        {"name": name, "allow_downgrade": name in MAY_DOWNGRADE, "capsules": capsules}
        for name in DEVICES
    ]
    Path("plan.json").write_text(json.dumps({"devices": devices}))


def kill_a_simulator(runner):
    try:
        children = Path(f"/proc/{runner.pid}/task/{runner.pid}/children").read_text().split()
        if children:
            os.kill(int(random.choice(children)), signal.SIGKILL)
    except (FileNotFoundError, ProcessLookupError):
        pass  # It has just ended by itself.


def rehearse(log):
    """Kills each of the first runs once it has logged a little more, and lets the last finish.

    Returns where the last run's log begins.
    """
    for run in range(RUNNER_KILLS + 1):
        start = Path("log").stat().st_size
        runner = subprocess.Popen([PROGRAM, "run", "plan.json", "out"], stderr=log)
        kill_at = start + random.randrange(5_000, 30_000)
        kills = 0
        while runner.poll() is None:
            time.sleep(0.02)
            if run < RUNNER_KILLS and Path("log").stat().st_size > kill_at:
                runner.kill()
                runner.wait()
            elif kills < SIMULATOR_KILLS_PER_RUN:
                kills += 1
                kill_a_simulator(runner)
        assert runner.returncode in (0, -signal.SIGKILL), Path("log").read_text()[-2000:]
    assert runner.returncode == 0
    return start


def check(last_run_start):
    lines = iter(Path("out/results.txt").read_text().splitlines())
    unplanned = []
    for name in DEVICES:
        active = 0
        for number, version in enumerate(VERSIONS, 1):
            line = next(lines)
            if version < active and name not in MAY_DOWNGRADE:
                outcome = "rejected:downgrade"
            elif " applied " in line and version not in INTERRUPTED:
                outcome, active = "applied", version
            else:
                outcome = "rolled-back"
            expected = f"{name} {number} v{version}.cap {outcome} active={active}"
            if outcome == "rolled-back" and version not in INTERRUPTED:
                expected += " unplanned"
                unplanned.append((name, number))
            assert line == expected, line

        flash = Path("out/flash") / name
        bank = json.loads((flash / "status.json").read_text())["active_bank"]
        image = (flash / f"bank-{bank}").read_bytes()
        assert int.from_bytes(image[4:8], "little") == active
        assert active == 0 or image == Path(f"v{active}.cap").read_bytes()
    assert next(lines, None) is None

    records = [json.loads(line) for line in Path("log").read_text().splitlines()]
    logged = [(r["device"], r["capsule"]) for r in records if r["msg"] == "result"]
    assert len(logged) == len(set(logged))
    assert any(r["msg"] == "unplanned crash" for r in records)

    last_run = [json.loads(line) for line in Path("log").read_bytes()[last_run_start:].splitlines()]
    warned = [(r["device"], r["capsule"]) for r in last_run if r["msg"] == "unplanned rollback"]
    assert warned == unplanned


write_inputs()
with open("log", "ab") as log_file:
    last_start = rehearse(log_file)
check(last_start)
