// Runs that are stopped with Ctrl-C, and then finished.
import server/scenarios
import ./lab {
  device, interrupt_at, interrupt_when, rehearse, results, send, skipping_device, story,
  trial_device, try_out, warnings, with_plan,
}

with scenarios

test "a rollback that Ctrl-C caused is marked, and each run that writes its line warns of it" {
  with_plan([device("d5", 0, [send("v1.cap"), send("v3.cap"), send("v2.cap")])], () => {
    interrupt_at("d5", [`"number":2,`, "applying"])
    for _ in 0..2 {
      run = rehearse()
      expect run.exit_code == 0
      expect results() == """
        d5 1 v1.cap applied active=1
        d5 2 v3.cap rolled-back active=1 unplanned
        d5 3 v2.cap applied active=2

        """
      expect warnings(run.stderr, "unplanned rollback") == ["d5 2"]
    }
  })
}

test "Ctrl-C spends the boot that it interrupts, and the line is marked if that changes it" {
  (trial_boots, boots, line) = each(
    (2, `"healthy"`, "applied active=3 boots=2 unplanned"),
    (1, `"healthy"`, "reverted:unconfirmed active=2 boots=1 unplanned"),
    (2, `"unhealthy"`, "reverted:unhealthy active=2 boots=2 unplanned"),
    (1, `"unhealthy"`, "reverted:unconfirmed active=2 boots=1 unplanned"),
    (2, `"crash", "healthy"`, "applied active=3 boots=2"),
    (2, `"crash"`, "reverted:unconfirmed active=2 boots=2"),
  )

  with_plan([trial_device("a", trial_boots, [send("v1.cap"), try_out("v3.cap", boots)])], () => {
    interrupt_at("a", ["on_trial", `"boots":1`])
    marked: List<Text> = if line.ends_with("unplanned") { ["a 2"] } else { [] }
    for _ in 0..2 {
      run = rehearse()
      expect run.exit_code == 0 and not story(run.stderr, "a").contains("trial boot 1")
      expect results() == "a 1 v1.cap rejected:downgrade active=2\na 2 v3.cap {line}\n"
      expect warnings(run.stderr, "unplanned trial") == marked
      expect warnings(run.stderr, "unplanned rollback").is_empty()
    }
  })
}

test "Ctrl-C just after a before_confirm cut doesn't fail a good image" {
  cuts_made = each(1, 2)
  with_plan([trial_device("a", 3, [send("v3.cap", `"before_confirm", "before_confirm"`)])], () => {
    _ = interrupt_when(log => log.count("power cut") == cuts_made)
    run = rehearse()
    expect run.exit_code == 0 and results() == "a 1 v3.cap applied active=3 boots=3\n"
    expect run.stderr.count("power cut") == 2 - cuts_made
  })
}

test "Ctrl-C after a confirmation has that logged again, but not its boot or its result" {
  with_plan([trial_device("a", 1, [send("v3.cap")])], () => {
    first = interrupt_when(log => log.contains(`"msg":"confirm"`))
    steps = story(first + rehearse().stderr, "a")
    expect results() == "a 1 v3.cap applied active=3 boots=1\n"
    expect ["trial boot", "confirm", "result"].map(step => steps.count(step)) == [1, 2, 1]
  })
}

test "Ctrl-C before a trial's first boot, or during its revert, changes nothing" {
  with_plan([trial_device("a", 2, [try_out("v3.cap", `"unhealthy"`)])], () => {
    interrupt_at("a", [each("on_trial", "reverting")])
    expect rehearse().exit_code == 0
    expect results() == "a 1 v3.cap reverted:unhealthy active=2 boots=1\n"
  })
}

test "a trial is judged by its own boots, even if its capsule was meant to be rejected" {
  with_plan([trial_device("a", 1, [send("v4.cap"), send("v3.cap")])], () => {
    interrupt_at("a", ["on_trial", `"boots":1`])
    expect rehearse().exit_code == 0
    expect results() == """
      a 1 v4.cap reverted:unconfirmed active=2 boots=1 unplanned
      a 2 v3.cap applied active=3 boots=1

      """
  })
}

test "a trial is judged by its own boots, even if its capsule was meant to be skipped" {
  with_plan([skipping_device("a", [send("v3.cap"), send("v3.cap")], trial_boots: 1)], () => {
    interrupt_at("a", ["on_trial", `"boots":1`])
    expect rehearse().exit_code == 0
    expect results() == """
      a 1 v3.cap reverted:unconfirmed active=2 boots=1 unplanned
      a 2 v3.cap applied active=3 boots=1

      """
  })
}

test "Ctrl-C between a skip and its result changes nothing" {
  capsules = [send("v3.cap"), try_out("v3.cap", `"crash"`)]
  with_plan([skipping_device("a", capsules, trial_boots: 1)], () => {
    interrupt_at("a", ["skipped"])
    run = rehearse()
    expect run.exit_code == 0
    expect results() == "a 1 v3.cap applied active=3 boots=1\na 2 v3.cap applied active=3 already\n"
    expect story(run.stderr, "a")
      == "launch, verdict (never began), result, already installed, cuts skipped"
  })
}
