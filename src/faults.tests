// Whole rehearsals, and what keeps them safe from failures that the plan didn't ask for.
import capsule
import exec
import json
import protocol/status { Status }
import server/scenarios {
  Checkpoint, check_concurrent, checkpoint, power_loss, read_file, read_file_bytes,
}
import ./lab {
  active_image, device, firmware, rehearse, results, send, skipping_device, story, trial_device,
  try_out, warnings, with_plan,
}

with scenarios

// The record that a reset acts on: either "apply this capsule" or "boot the new bank".
fn is_apply_record(bytes: [u8]) -> Bool {
  status = json.decode<Status>(bytes) catch _ { return false }
  status.phase is :staged(_) | :finished(:applied)
}

test "each apply record is written and durable before its reset is triggered" {
  // The plan has no cuts, so every signal is a reset.
  capsules = [send("v2.cap"), send("v1.cap"), send("v3.cap")]
  with_plan([device("a", 1, capsules)], () => {
    run = rehearse()
    expect run.exit_code == 0 and story(run.stderr, "a").count("reset") == 4
    expect Exec.signal.calls.size >= 4
    expect before Exec.signal {
      (last Disk.write_at(_, _, record) returned :done and is_apply_record(record))
        and after Disk.write_at returned _ { Disk.publish returned :done }
        and after Disk.publish returned _ { Disk.sync_yielding returned :done }
    }
  })
}

test "cuts or no cuts, a reset follows a durable apply record" {
  (cuts, resets) = each(
    (`"mid_stage"`, 4),
    (`"mid_stage", "mid_stage", "before_apply"`, 4),
    (`"after_erase", "mid_rollback"`, 3),
    (`{"mid_write": 50}`, 3),
    (`"before_apply", "before_commit"`, 3),
    (`"after_commit"`, 3),
  )

  capsules = [send("v1.cap", cuts), send("v3.cap")]
  with_plan([device("a", 2, capsules, allow_downgrade: true)], () => {
    run = rehearse()
    expect run.exit_code == 0 and story(run.stderr, "a").count("reset") == resets

    // A signal that follows `halted` is a power cut, and any other is a reset.
    expect before Exec.signal {
      (last Stdout.write_unbuffered(reply, _) returned _ and reply.contains("halted"))
        or ((last Disk.write_at(_, _, record) returned :done and is_apply_record(record))
          and after Disk.write_at returned _ { Disk.publish returned :done }
          and after Disk.publish returned _ { Disk.sync_yielding returned :done })
    }
  })
}

fn times_logged(log: [Text], name: Str, number: Int) -> Int {
  log.count(line => {
    line.contains(`"msg":"result"`)
      and line.contains("\"device\":\"{name}\"")
      and line.contains("\"capsule\":{number},")
  })
}

test "whatever is killed or fails, each capsule has one result, and it's true of the flash" {
  set_time_limit(300s)
  devices = [
    device("a", 1, [send("v2.cap"), send("v3.cap", `{"mid_write": 50}`)]),
    device("b", 2, [send("v1.cap")]),
  ]

  with_plan(devices, () => {
    since = checkpoint()
    first = simulate(() => rehearse())
    early_results = read_file("out/results.txt") else ""
    second = rehearse()
    expect second.exit_code == 0
    power_loss()

    // A fault may interrupt the first apply. Nothing else can change.
    (outcome, active, mark): (Str, u32, Str) = if active_image("a") == firmware(2) {
      ("applied", 2, "")
    } else {
      ("rolled-back", 1, " unplanned")
    }

    expect results() == """
      a 1 v2.cap {outcome} active={active}{mark}
      a 2 v3.cap rolled-back active={active}
      b 1 v1.cap rejected:downgrade active=2

      """
    expect active == 2 or active_image("a") == capsule.pack(1, [])
    expect active_image("b") == capsule.pack(2, [])

    // Each run warns of the marked lines that it writes.
    marked: List<Text> = if active == 1 { ["a 1"] } else { [] }
    expect warnings(second.stderr, "unplanned rollback") == marked
    if early_results.contains("unplanned") {
      expect warnings(first.stderr, "unplanned rollback") == marked
    }

    // Nothing that was reported is taken back or said again. A runner that fails between saving a
    // result and logging it leaves that line out of the log.
    expect early_results.lines().all(line => results().contains(line))
    if first.exit_code == 0 { expect early_results == results() }
    for (name, number) in [("a", 1), ("a", 2), ("b", 1)] {
      times = times_logged(since.log_lines(), name, number)
      expect times == 1 or (times == 0 and first.exit_code != 0)
    }
  })
}

// Sends version 1 to a device at version 2 that allows it, with faults, and then finishes the run.
// Returns whether the runner found an apply unfinished.
fn downgrade_with_faults(since: Checkpoint) -> Bool {
  first = simulate(() => rehearse())
  early_results = read_file("out/results.txt") else ""
  expect rehearse().exit_code == 0
  power_loss()

  expect early_results == results() or (early_results == "" and first.exit_code != 0)
  times = times_logged(since.log_lines(), "a", 1)
  expect times == 1 or (times == 0 and first.exit_code != 0)
  since.was_logged("has to roll back")
}

test "whatever is killed or fails, a cut inside the apply has it rolled back" {
  set_time_limit(300s)
  cuts = each(`"before_apply", "before_commit"`, `"mid_stage", "after_erase", "mid_rollback"`)
  with_plan([device("a", 2, [send("v1.cap", cuts)], allow_downgrade: true)], () => {
    expect downgrade_with_faults(checkpoint())
    expect results() == "a 1 v1.cap rolled-back active=2\n"
    expect active_image("a") == capsule.pack(2, [])
  })
}

test "whatever is killed or fails, a cut outside the apply has nothing rolled back by itself" {
  set_time_limit(300s)
  cuts = each(`"before_apply"`, `"after_commit"`)
  with_plan([device("a", 2, [send("v1.cap", cuts)], allow_downgrade: true)], () => {
    if downgrade_with_faults(checkpoint()) {
      expect results() == "a 1 v1.cap rolled-back active=2 unplanned\n"
      expect active_image("a") == capsule.pack(2, [])
    } else {
      expect results() == "a 1 v1.cap applied active=1\n" and active_image("a") == firmware(1)
    }
  })
}

test "a run gets over the death of a simulator at any moment, by itself" {
  set_time_limit(300s)
  with_plan([device("a", 1, [send("v2.cap")])], () => {
    since = checkpoint()
    var run = simulate(only: [:process_crash], () => rehearse())
    if run.exit_code == 137 { run = rehearse() }  // It was the runner that was killed.
    expect run.exit_code == 0
    if since.was_logged("has to roll back") {
      expect results() == "a 1 v2.cap rolled-back active=1 unplanned\n"
      expect active_image("a") == capsule.pack(1, [])
    } else {
      expect results() == "a 1 v2.cap applied active=2\n" and active_image("a") == firmware(2)
    }
  })
}

test "whatever is killed, the log calls an apply completed exactly when it was" {
  set_time_limit(300s)
  capsule = each(send("v3.cap"), send("v3.cap", `"after_erase"`), send("v1.cap"), send("short.cap"))
  with_plan([device("a", 2, [capsule])], () => {
    since = checkpoint()
    _ = simulate(only: [:process_crash], () => rehearse())
    expect rehearse().exit_code == 0
    expect since.was_logged(`"apply":"completed"`) == results().contains(" applied ")
  })
}

test "whatever is killed or fails, a retry is skipped exactly when the first try worked" {
  set_time_limit(300s)
  with_plan([skipping_device("a", [send("v3.cap"), send("v3.cap", `"mid_stage"`)])], () => {
    since = checkpoint()
    first = simulate(() => rehearse())
    expect rehearse().exit_code == 0
    power_loss()

    // A fault may interrupt either apply.
    lost = "rolled-back active=2 unplanned"
    is_running = active_image("a") == firmware(3)
    (one, two) = if not since.was_logged("has to roll back") {
      ("applied active=3", "applied active=3 already")
    } else {
      (lost, if is_running { "applied active=3" } else { lost })
    }

    expect results() == "a 1 v3.cap {one}\na 2 v3.cap {two}\n"
    expect is_running == (two != lost)

    times = times_logged(since.log_lines(), "a", 2)
    expect times == 1 or (times == 0 and first.exit_code != 0)
    if two.ends_with("already") {
      expect read_file_bytes("out/flash/a/bank-a") == capsule.pack(2, [])
      expect not since.was_logged(`"msg":"power cut"`)
    }
  })
}

const applied_late = "applied active=3 boots=2"
const unconfirmed = "reverted:unconfirmed active=2 boots=2"

// Gives v3.cap two boots, with faults, and then finishes the run. Its line has to be `planned`, or
// else be marked, and be a rollback or one of those that a lost boot leads to.
fn check_trial(update: Text, planned: Str, after_lost_boots: [Str]) {
  with_plan([trial_device("a", 2, [update])], () => {
    since = checkpoint()
    first = simulate(() => rehearse())
    early_results = read_file("out/results.txt") else ""
    second = rehearse()
    expect second.exit_code == 0
    power_loss()

    line = results()
    is_marked_trial = after_lost_boots.any(ending => line == "a 1 v3.cap {ending} unplanned\n")
    if since.was_logged("has to roll back") {
      expect line == "a 1 v3.cap rolled-back active=2 unplanned\n"
    } else {
      expect line == "a 1 v3.cap {planned}\n" or is_marked_trial
    }

    expect warnings(second.stderr, "unplanned trial").size == if is_marked_trial { 1 } else { 0 }
    is_applied = line.contains(" applied ")
    expect active_image("a") == if is_applied { firmware(3) } else { capsule.pack(2, []) }
    expect since.was_logged(`"msg":"confirm"`) == is_applied

    // It's reported once, and not before it's over.
    log = since.log_lines()
    times = log.count(record => record.contains(`"msg":"result"`))
    expect times == 1 or (times == 0 and first.exit_code != 0)
    expect early_results == line or (early_results == "" and first.exit_code != 0)

    // The runner logs a boot before it runs the image, so these are all the runs there were.
    boots = log.filter(record => record.contains(`"msg":"trial boot"`))
    for boot in 1..=2 {
      expect boots.count(record => record.contains("\"boot\":{boot}")) <= 1
    }

    expect boots.size
      <= if line.contains("boots=2") { 2 } else if line.contains("boots=1") { 1 } else { 0 }
  })
}

test "whatever is killed or fails, an image is applied only by a healthy boot within its limit" {
  set_time_limit(300s)
  update = each(
    try_out("v3.cap", `"crash", "healthy"`),
    try_out("v3.cap", `"healthy"`, `"before_confirm", "after_confirm"`),
  )

  check_trial(update, applied_late, [unconfirmed])
}

test "whatever is killed or fails, an unhealthy image gives way to the previous one" {
  set_time_limit(300s)
  check_trial(
    try_out("v3.cap", `"unhealthy"`, `"mid_revert"`),
    "reverted:unhealthy active=2 boots=1",
    ["reverted:unhealthy active=2 boots=2", unconfirmed],
  )
}

test "two runs at once in one folder act as if one ran after the other" {
  set_time_limit(300s)
  with_plan([device("a", 1, [send("v2.cap")])], () => {
    command = "run lab/plan.json out"
    check_concurrent(command, command, busy: ["in use by another run"])
  })
}
