#!/usr/bin/env python3
"""Rehearses 80 devices with the built program, while killing its simulators and the runner itself."""
import json
import os
import random
import signal
import subprocess
import time
from pathlib import Path

PROGRAM = os.environ["PROGRAM"]
DEVICES = [f"d{n}" for n in range(80)]
MAY_DOWNGRADE = DEVICES[::2]
WITH_TRIALS = DEVICES[::8] + DEVICES[1::8]
SKIPPING = DEVICES[::3]
VERSIONS = [2, 3, 4, 5, 6, 7, 8, 1]
RETRIED = [2, 6]  # A device that skips what's installed gets these twice.
INTERRUPTED = {
    3: ["after_erase", "mid_rollback"],
    5: ["mid_stage", {"mid_write": 99}],
    8: ["before_apply", "before_commit"],
}
CUTS = {**INTERRUPTED, 6: ["before_apply", "after_commit"]}
TRIAL_BOOTS = 3
# For each version that isn't interrupted: its boots, its cuts in those, and how it's meant to end.
TRIALS = {
    2: (["crash", "healthy"], [], "applied", 2),
    4: (["unhealthy"], ["mid_revert"], "reverted:unhealthy", 1),
    6: (["healthy"], ["before_confirm", "after_confirm"], "applied", 2),
    7: (["crash"], ["mid_revert"], "reverted:unconfirmed", 3),
    1: (["healthy"], [], "applied", 1),
}
RUNNER_KILLS = 8
SIMULATOR_KILLS_PER_RUN = 90  # A run gives up on a capsule after 100.


def versions_for(name):
    return [v for v in VERSIONS for _ in range(2 if name in SKIPPING and v in RETRIED else 1)]


def plan_device(name):
    versions = versions_for(name)
    capsules = [{"file": f"v{v}.cap", "cuts": CUTS.get(v, [])} for v in versions]
    device = {"name": name, "allow_downgrade": name in MAY_DOWNGRADE, "capsules": capsules}
    if name in SKIPPING:
        device["skip_installed"] = True
    if name in WITH_TRIALS:
        device["trial_boots"] = TRIAL_BOOTS
        for version, capsule in zip(versions, capsules):
            if version in TRIALS:
                boots, cuts, _, _ = TRIALS[version]
                capsule.update(boots=boots, cuts=capsule["cuts"] + cuts)
    return device


def write_inputs():
    for version in VERSIONS:
        Path("fw.bin").write_bytes(os.urandom(600_000))
        pack = [PROGRAM, "pack", "fw.bin", f"v{version}.cap", "--version", str(version)]
        subprocess.run(pack, check=True)
    devices = [plan_device(name) for name in DEVICES]
    Path("plan.json").write_text(json.dumps({"devices": devices}))


def kill_a_simulator(runner):
    try:
        children = Path(f"/proc/{runner.pid}/task/{runner.pid}/children").read_text().split()
        if children:
            os.kill(int(random.choice(children)), signal.SIGKILL)
    except (FileNotFoundError, ProcessLookupError):
        pass  # It has just ended by itself.


def rehearse(log):
    """Kills each of the first runs once it has logged a little more, and lets the last finish.

    Returns where the last run's log begins.
    """
    for run in range(RUNNER_KILLS + 1):
        start = Path("log").stat().st_size
        runner = subprocess.Popen([PROGRAM, "run", "plan.json", "out"], stderr=log)
        kill_at = start + random.randrange(5_000, 30_000)
        kills = 0
        while runner.poll() is None:
            time.sleep(0.02)
            if run < RUNNER_KILLS and Path("log").stat().st_size > kill_at:
                runner.kill()
                runner.wait()
            elif kills < SIMULATOR_KILLS_PER_RUN:
                kills += 1
                kill_a_simulator(runner)
        assert runner.returncode in (0, -signal.SIGKILL), Path("log").read_text()[-2000:]
    assert runner.returncode == 0
    return start


def check_trial(version, line):
    """Returns the line's outcome and boots, and whether those are the planned ones."""
    _, _, planned, planned_boots = TRIALS[version]
    outcome, _, count = line.split()[3:6]
    boots = int(count.removeprefix("boots="))

    # A kill can only spend more boots.
    assert (outcome == planned and planned_boots <= boots <= TRIAL_BOOTS) or (
        (outcome, boots) == ("reverted:unconfirmed", TRIAL_BOOTS)
    ), line
    return outcome, boots, (outcome, boots) == (planned, planned_boots)


def check(last_run_start):
    lines = iter(Path("out/results.txt").read_text().splitlines())
    unplanned = []
    spent = {}
    for name in DEVICES:
        active = 0
        for number, version in enumerate(versions_for(name), 1):
            line = next(lines)
            if name in SKIPPING and version == active:
                assert line == f"{name} {number} v{version}.cap applied active={active} already", line
                continue
            boots, is_as_planned = 0, True
            if version < active and name not in MAY_DOWNGRADE:
                outcome = "rejected:downgrade"
            elif name in WITH_TRIALS and version in TRIALS and " rolled-back " not in line:
                outcome, boots, is_as_planned = check_trial(version, line)
                active = version if outcome == "applied" else active
            elif " applied " in line and version not in INTERRUPTED:
                outcome, active = "applied", version
            else:
                outcome = "rolled-back"
            expected = f"{name} {number} v{version}.cap {outcome} active={active}"
            if outcome == "rolled-back" and version not in INTERRUPTED:
                expected += " unplanned"
                unplanned.append(("unplanned rollback", name, number))
            if boots:
                expected += f" boots={boots}"
                spent[name, number] = boots
            if not is_as_planned:
                expected += " unplanned"
                unplanned.append(("unplanned trial", name, number))
            assert line == expected, line

        flash = Path("out/flash") / name
        bank = json.loads((flash / "status.json").read_text())["active_bank"]
        image = (flash / f"bank-{bank}").read_bytes()
        assert int.from_bytes(image[4:8], "little") == active
        assert active == 0 or image == Path(f"v{active}.cap").read_bytes()
    assert next(lines, None) is None

    records = [json.loads(line) for line in Path("log").read_text().splitlines()]
    logged = [(r["device"], r["capsule"]) for r in records if r["msg"] == "result"]
    assert len(logged) == len(set(logged))
    assert any(r["msg"] == "unplanned crash" for r in records)
    assert any(r["msg"] == "already installed" for r in records)
    booted = [(r["device"], r["capsule"], r["boot"]) for r in records if r["msg"] == "trial boot"]
    assert booted and len(booted) == len(set(booted))
    assert all(1 <= boot <= spent[name, number] for name, number, boot in booted)

    last_run = [json.loads(line) for line in Path("log").read_bytes()[last_run_start:].splitlines()]
    marks = ("unplanned rollback", "unplanned trial")
    warned = [(r["msg"], r["device"], r["capsule"]) for r in last_run if r["msg"] in marks]
    assert warned == unplanned


write_inputs()
with open("log", "ab") as log_file:
    last_start = rehearse(log_file)
check(last_start)
