// Whole rehearsals on a simulated machine, where nothing fails but what the plan asks for.
import unix { Process }
import server/scenarios { CommandResult, read_file_bytes, remove_file, write_file }
import ./lab { device, firmware, packed, rehearse, results, send, story, warnings, with_plan }

with scenarios

test "each capsule gets one line, in the plan's order" {
  devices = [
    device("zeta", 2, [
      send("v3.cap", `{"mid_write": 50}`),
      send("v3.cap"),
      send("v1.cap"),
      send("short.cap"),
      send("flipped.cap"),
    ]),
    device("idle", 1, []),
    device("alpha", 2, [send("v1.cap", `"after_commit"`)], allow_downgrade: true),
  ]

  with_plan(devices, () => {
    expect rehearse(each("", "--jobs 1", "--jobs 2")).exit_code == 0
    expect results() == """
      zeta 1 v3.cap rolled-back active=2
      zeta 2 v3.cap applied active=3
      zeta 3 v1.cap rejected:downgrade active=3
      zeta 4 short.cap rejected:bad-length active=3
      zeta 5 flipped.cap rejected:bad-checksum active=3
      alpha 1 v1.cap applied active=1

      """
    expect read_file_bytes("out/flash/zeta/bank-b") == firmware(3)
  })
}

test "as many devices start at once as --jobs and the limit on open files both allow" {
  (jobs, limit, at_once) = each((64, 1024, 3), (2, 1024, 2), (64, 21, 3), (64, 20, 2), (64, 12, 1))
  names = ["a", "b", "c"]
  with_plan(names.map(name => device(name, 1, [send("v2.cap")])), () => {
    Process.resource_limit.answer_next(:ok(limit, limit))
    run = rehearse("--jobs {jobs}")
    expect run.stderr.lines().find_where(line => not line.contains(`"msg":"launch"`)) == at_once
    expect run.exit_code == 0
    expect results() == names.map(name => "{name} 1 v2.cap applied active=2\n").join("")
  })
}

test "the log has each stage, reset, cut, relaunch, verdict and result" {
  cuts = `"mid_stage", "before_apply", "before_commit", "mid_rollback"`
  with_plan([device("a", 1, [send("v2.cap", cuts), send("v2.cap")])], () => {
    expect story(rehearse().stderr, "a")
      == [
        "launch, stage, power cut (mid_stage), relaunch, verdict (never began)",
        "stage, reset, relaunch, verdict (never began)",
        "apply, power cut (before_apply), relaunch, verdict (never began)",
        "apply, power cut (before_commit), relaunch, verdict (has to roll back)",
        "roll back, power cut (mid_rollback), relaunch, verdict (has to roll back)",
        "roll back, result",
        "stage, reset, relaunch, verdict (never began)",
        "apply, reset, relaunch, verdict (completed), result",
      ].join(", ")
  })
}

test "a rejected capsule's cuts get a warning along with its result" {
  (capsule, line) = each(
    (send("v4.cap", `"after_erase", "mid_rollback"`), "a 1 v4.cap rejected:downgrade active=5\n"),
    (send("short.cap", `"mid_stage"`), "a 1 short.cap rejected:bad-length active=5\n"),
  )

  with_plan([device("a", 5, [capsule])], () => {
    run = rehearse()
    expect run.exit_code == 0 and results() == line
    expect story(run.stderr, "a") == "launch, stage, result, cuts skipped"
    expect warnings(run.stderr, "cuts skipped") == ["a 1"]
    expect story(rehearse().stderr, "a") == "launch"
  })
}

test "an outcome that's first heard of at a launch gets its own verdict" {
  (capsule, verdict) = each(
    (send("v2.cap"), "completed"),
    (send("v2.cap", `"after_erase"`), "rolled back"),
    (send("short.cap"), "never began"),
  )

  with_plan([device("a", 1, [capsule])], () => {
    expect rehearse().exit_code == 0
    remove_file("out/reported/a/1.json")  // as if the runner had been killed before it saved that
    expect story(rehearse().stderr, "a") == "launch, verdict ({verdict}), result"
  })
}

test "a second run reports nothing again" {
  with_plan([device("a", 1, [send("v2.cap")])], () => {
    expect rehearse().exit_code == 0
    remove_file("out/results.txt")
    again = rehearse()
    expect again.exit_code == 0 and story(again.stderr, "a") == "launch"
    expect results() == "a 1 v2.cap applied active=2\n"
  })
}

test "a plan with no devices has no results" {
  with_plan([], () => { expect rehearse() == CommandResult {} and results() == "" })
}

test "a run that timed out is finished by the next, with capsules from outside the plan's folder" {
  capsules = [
    send("../v3.cap", `"mid_stage", "before_apply", {"mid_write": 100}, "mid_rollback"`),
    send("../v3.cap", `"before_apply", "after_commit"`),
  ]

  with_plan([device("a", 2, capsules)], () => {
    write_file("v3.cap", packed(3, "hello"))
    late = rehearse("--timeout 0s")
    expect late.exit_code == 1 and late.stderr.contains("didn't answer in time") and results() == ""

    run = rehearse("-j 1")
    expect run.exit_code == 0 and run.stdout == "" and run.stderr.contains("mid_write(100)")
    expect results() == "a 1 ../v3.cap rolled-back active=2\na 2 ../v3.cap applied active=3\n"
  })
}

test "each rejected capsule's line has its reason" {
  files = ["stub.cap", "magic.cap", "flipped.cap", "v70.cap"]
  with_plan([device("b", 80, files.map(file => send(file)))], () => {
    sound = packed(70, "firmware 11")
    write_file("lab/stub.cap", sound[..15])
    write_file("lab/magic.cap", sound.replace("FWCP", "GWCP"))
    write_file("lab/flipped.cap", sound.replace("firmware", "Firmware"))
    write_file("lab/v70.cap", sound)

    expect rehearse().exit_code == 0
    expect results() == """
      b 1 stub.cap rejected:short-header active=80
      b 2 magic.cap rejected:bad-magic active=80
      b 3 flipped.cap rejected:bad-checksum active=80
      b 4 v70.cap rejected:downgrade active=80

      """
  })
}
