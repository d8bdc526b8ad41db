// Runs that find, in their folder, a device's files from a rehearsal of some other plan, which have
// been edited to say that they're this one's.
import server/scenarios { read_file, read_file_bytes, remove_file, write_file }
import ./lab {
  device, flash_files, rehearse, rehearse_other, results, send, skipping_device, story,
  trial_device, try_out, with_plan,
}

with scenarios

fn flash_paths() -> List<Text> { flash_files.map(name => "flash/a/{name}") }

// Leaves the folder "out" as a run does that's killed before its first result.
fn start_run() {
  expect rehearse().exit_code == 0
  for file in flash_paths() + ["reported/a/1.json", "results.txt"] {
    if read_file_bytes("out/{file}") is not none { remove_file("out/{file}") }
  }
}

fn fingerprint(folder: Str) -> Text {
  copy (read_file("{folder}/inputs.sha256") else panic("a run has started there")).trim()
}

fn forged(file: Str) -> List<u8>? {
  (try read_file_bytes("other/{file}")).replace(fingerprint("other"), fingerprint("out"))
}

fn copy_from_other(files: [Text]) {
  for file in files {
    if forged(file) is some(bytes) { write_file("out/{file}", bytes) }
  }
}

test "a flash that this plan couldn't have left gives no result, and isn't touched" {
  (planned, other) = each(
    // It applied another capsule.
    (device("a", 1, [send("v3.cap")]), device("a", 1, [send("v2.cap")])),
    // It allows downgrades, and has yet to make one or has made it.
    (device("a", 3, [send("v1.cap")]), device("a", 3, [], allow_downgrade: true)),
    (device("a", 3, [send("v1.cap")]), device("a", 3, [send("v1.cap")], allow_downgrade: true)),
    // It doesn't allow them, and the plan does.
    (device("a", 3, [send("v1.cap")], allow_downgrade: true), device("a", 3, [])),
    // It started at a lower version, so the plan's downgrade is none to it.
    (device("a", 3, [send("v2.cap")]), device("a", 1, [])),
    (device("a", 3, [send("v2.cap")]), device("a", 1, [send("v2.cap")])),
    // It applied the capsule that this plan interrupts.
    (device("a", 1, [send("v2.cap", `"after_erase"`)]), device("a", 1, [send("v2.cap")])),
    // It applied or rolled back a capsule, where this plan's is damaged.
    (device("a", 1, [send("flipped.cap")]), device("a", 1, [send("v2.cap")])),
    (device("a", 1, [send("short.cap")]), device("a", 1, [send("v2.cap", `"after_erase"`)])),
    // It rejected a capsule, where this plan's is sound or has another defect.
    (device("a", 2, [send("v3.cap")]), device("a", 2, [send("v1.cap")])),
    (device("a", 1, [send("flipped.cap")]), device("a", 1, [send("short.cap")])),
    // It skips what's installed and the plan doesn't, or the reverse.
    (device("a", 2, [send("v3.cap")]), skipping_device("a", [])),
    (skipping_device("a", [send("v3.cap")]), device("a", 2, [])),
    // It gives an image more boots than the plan does.
    (trial_device("a", 1, [send("v3.cap")]), trial_device("a", 2, [])),
    // It confirmed an image that this plan crashes, or in a boot that this plan cuts.
    (trial_device("a", 2, [try_out("v3.cap", `"crash"`)]), trial_device("a", 2, [send("v3.cap")])),
    (
      trial_device("a", 2, [send("v3.cap", `"before_confirm"`)]),
      trial_device("a", 2, [send("v3.cap")]),
    ),
  )

  with_plan([planned, device("b", 1, [send("v2.cap")])], () => {
    rehearse_other(other, "other")
    start_run()
    copy_from_other(flash_paths())

    run = rehearse()
    expect run.exit_code == 1 and run.stderr.contains("its flash doesn't agree with the plan")
    expect story(run.stderr, "a") == "launch, gave up"
    expect results() == "b 1 v2.cap applied active=2\n"
    expect flash_paths().all(file => read_file_bytes("out/{file}") == forged(file))
  })
}

test "a result that this plan couldn't have had stops the run before it starts" {
  (planned, other) = each(
    (device("a", 1, [send("v3.cap")]), device("a", 1, [send("v2.cap")])),
    (device("a", 3, [send("v1.cap")]), device("a", 3, [send("v1.cap")], allow_downgrade: true)),
    (device("a", 1, [send("v2.cap", `"after_erase"`)]), device("a", 1, [send("v2.cap")])),
    (device("a", 1, [send("flipped.cap")]), device("a", 1, [send("v2.cap")])),
    (device("a", 1, []), device("a", 1, [send("v2.cap")])),
    // It had a trial and this plan has none, or the reverse.
    (device("a", 2, [send("v3.cap")]), trial_device("a", 1, [send("v3.cap")])),
    (trial_device("a", 1, [send("v3.cap")]), device("a", 2, [send("v3.cap")])),
    // It was unhealthy, or was given up with a boot left, or had a boot too many.
    (
      trial_device("a", 1, [send("v3.cap")]),
      trial_device("a", 1, [try_out("v3.cap", `"unhealthy"`)]),
    ),
    (trial_device("a", 2, [send("v3.cap")]), trial_device("a", 1, [try_out("v3.cap", `"crash"`)])),
    (
      trial_device("a", 1, [send("v3.cap")]),
      trial_device("a", 2, [send("v3.cap", `"before_confirm"`)]),
    ),
  )

  with_plan([planned], () => {
    rehearse_other(other, "other")
    start_run()
    copy_from_other(flash_paths() + ["reported/a/1.json"])

    run = rehearse()
    expect run.exit_code == 2 and run.stderr.contains(`1.json" doesn't agree with the plan`)
    expect results() == "no results file"
  })
}

test "a result that the device's record contradicts isn't accepted, even if the image is the same" {
  with_plan([device("a", 1, [send("v2.cap"), send("v2.cap")])], () => {
    rehearse_other(device("a", 1, [send("v2.cap"), send("v2.cap", `"after_erase"`)]), "other")
    expect rehearse().exit_code == 0
    copy_from_other(["reported/a/2.json"])

    run = rehearse()
    expect run.exit_code == 1 and run.stderr.contains("its flash doesn't agree with the plan")
  })
}
