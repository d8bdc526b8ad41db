// Whole rehearsals of devices that have trials.
import capsule
import server/scenarios
import ./lab {
  active_image, firmware, rehearse, results, send, story, trial_device, try_out, warnings,
  with_plan,
}

with scenarios

test "a healthy image is confirmed in its first boot, and only a trial's line has a count" {
  capsules = [send("v3.cap", `"after_commit"`), send("v4.cap", `"after_erase"`), send("v1.cap")]
  with_plan(
    [trial_device("a", each(1, 255), capsules), trial_device("b", 0, [send("v3.cap")])],
    () => {
      run = rehearse()
      expect run.exit_code == 0
      expect results() == """
        a 1 v3.cap applied active=3 boots=1
        a 2 v4.cap rolled-back active=3
        a 3 v1.cap rejected:downgrade active=3
        b 1 v3.cap applied active=3

        """
      expect active_image("a") == firmware(3)
      expect story(run.stderr, "a").contains(
        "power cut (after_commit), relaunch, trial boot 1, confirm, reset, relaunch, verdict (completed), result, stage"
      )
      expect story(rehearse().stderr, "a") == "launch"
    },
  )
}

test "a crash spends a boot, and isn't unplanned" {
  with_plan([trial_device("a", 3, [try_out("v3.cap", `"crash", "healthy"`)])], () => {
    run = rehearse()
    expect run.exit_code == 0 and results() == "a 1 v3.cap applied active=3 boots=2\n"
    expect story(run.stderr, "a")
      == [
        "launch, stage, reset, relaunch, verdict (never began), apply, reset",
        "relaunch, trial boot 1",
        "relaunch, trial boot 2, confirm, reset",
        "relaunch, verdict (completed), result",
      ].join(", ")
  })
}

test "a revert restores the image that the next capsule is judged against" {
  capsules = [
    try_out("v4.cap", `"unhealthy"`, `"mid_revert", "mid_revert"`),
    send("v3.cap", `{"mid_write": 50}`),
    send("v3.cap", `"after_commit", "before_confirm", "before_confirm", "after_confirm"`),
    try_out("v1.cap", `"crash"`),
  ]

  with_plan([trial_device("b", 3, capsules)], () => {
    run = rehearse()
    expect run.exit_code == 0
    expect results() == """
      b 1 v4.cap reverted:unhealthy active=2 boots=1
      b 2 v3.cap rolled-back active=2
      b 3 v3.cap applied active=3 boots=3
      b 4 v1.cap rejected:downgrade active=3

      """
    expect warnings(run.stderr, "cuts skipped") == ["b 4"]

    steps = story(run.stderr, "b")
    expect steps.contains(
      "trial boot 1, " + "revert, power cut (mid_revert), relaunch, ".repeat(2) + "revert, result"
    )
    expect steps.contains(
      "trial boot 3, power cut (after_confirm), relaunch, verdict (completed), confirm, result"
    )
    expect steps.count(", confirm") == 1
  })
}

test "an image whose last boot is cut before it confirms is reverted" {
  update = try_out("v3.cap", `"crash", "healthy"`, `"before_confirm", "mid_revert"`)
  with_plan([trial_device("c", 2, [update])], () => {
    run = rehearse()
    expect run.exit_code == 0 and results() == "c 1 v3.cap reverted:unconfirmed active=2 boots=2\n"
    expect active_image("c") == capsule.pack(2, [])
    expect story(run.stderr, "c").ends_with(
      [
        "trial boot 2, power cut (before_confirm)",
        "relaunch, revert, power cut (mid_revert)",
        "relaunch, revert, result",
      ].join(", ")
    )
  })
}

test "an image may crash more often than a simulator may be killed" {
  with_plan([trial_device("d", 255, [try_out("v3.cap", `"crash"`)])], () => {
    run = rehearse()
    expect run.exit_code == 0
      and results() == "d 1 v3.cap reverted:unconfirmed active=2 boots=255\n"
    expect story(run.stderr, "d").count("trial boot") == 255
    expect warnings(run.stderr, "unplanned crash").is_empty()
  })
}
