// Whole rehearsals of devices that have trials.
import capsule
import server/scenarios { write_file }
import ./lab {
  active_image, firmware, rehearse, results, send, story, trial_device, warnings, with_plan,
}

with scenarios

test "a healthy image is confirmed in its first boot, and only a trial's line has a count" {
  capsules = [send("v3.cap", `"after_commit"`), send("v4.cap", `"after_erase"`), send("v1.cap")]
  with_plan(
    [trial_device("a", each(1, 255), capsules), trial_device("b", 0, [send("v3.cap")])],
    () => {
      run = rehearse()
      expect run.exit_code == 0
      expect results() == """
        a 1 v3.cap applied active=3 boots=1
        a 2 v4.cap rolled-back active=3
        a 3 v1.cap rejected:downgrade active=3
        b 1 v3.cap applied active=3

        """
      expect active_image("a") == firmware(3)
      expect story(run.stderr, "a").contains(
        "power cut (after_commit), relaunch, trial boot 1, confirm, reset, relaunch, verdict (completed), result, stage"
      )
      expect story(rehearse().stderr, "a") == "launch"
    },
  )
}

test "a folder from before there were trials can be finished" {
  with_plan([], () => {
    update = capsule.pack(70, "image 70 2") else panic("it's small")
    write_file("lab/v70.cap", update)
    write_file("lab/plan.json", concat([
      `{"devices": [{"name": "e", "version": 68, "capsules": [{"file": "v70.cap"}]}]}`,
      "\n",
    ]))

    fingerprint = "3a567eeebb2b8cc18c36728be976a7eeff0861af31f136f7242c97544558e202"
    owner = `"owner":{"inputs":"` + fingerprint + `","device":"e"}`
    write_file("out/inputs.sha256", "{fingerprint}\n")
    write_file("out/flash/e/bank-a", capsule.pack(68, []) else panic("it's small"))
    write_file("out/flash/e/bank-b", update[..13])
    write_file("out/flash/e/staging", update)

    has_result = each(false, true)
    if has_result {
      write_file("out/reported/e/1.json", `{"outcome":"rolled_back","version":68,` + owner + "}")
    }

    write_file("out/flash/e/status.json", concat([
      `{"allows_downgrade":false,"active":{"version":68,"length":0,"checksum":1594240282},`,
      `"active_bank":"a","number":1,"phase":`,
      if has_result {
        `{"finished":"rolled_back"}`
      } else {
        `{"applying":{"version":70,"length":10,"checksum":991643426}}`
      },
      ",{owner}}\n",
    ]))

    run = rehearse()
    expect run.exit_code == 0 and results() == "e 1 v70.cap rolled-back active=68 unplanned\n"
    expect warnings(run.stderr, "unplanned rollback") == ["e 1"]
  })
}
