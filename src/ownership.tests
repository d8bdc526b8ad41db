// A flash or a saved result counts only for the plan, capsules and device that it was made for.
import server/scenarios { CommandResult, read_file, read_file_bytes, run_command, write_file }
import ./lab {
  device, firmware, flash_files, foreign_refusal, packed, rehearse, rehearse_other, results, send,
  story, with_plan,
}

with scenarios

const result_files: [Str] = ["1.json", "2.json"]

fn copy_files(names: [Str], from: Str, to: Str) {
  for name in names {
    if read_file_bytes("{from}/{name}") is some(bytes) { write_file("{to}/{name}", bytes) }
  }
}

fn old_device() -> Text { device("a", 0, [send("old.cap"), send("v4.cap")]) }

// The plan sends new.cap and v4.cap. Another, which sends old.cap in its place, has been finished
// in the folder `other_folder`.
fn with_two_plans(other_folder: Str, scene: fn()) {
  with_plan([device("a", 0, [send("new.cap"), send("v4.cap")])], () => {
    write_file("lab/old.cap", packed(3, "old 85"))
    write_file("lab/new.cap", packed(3, "new 10"))
    rehearse_other(old_device(), other_folder)
    scene()
  })
}

test "another plan's flash and results don't pass for a capsule of the same version" {
  with_two_plans("other", () => {
    expect rehearse("--timeout 0s").exit_code == 1
    copy_files(flash_files, "other/flash/a", "out/flash/a")
    copy_files(result_files, "other/reported/a", "out/reported/a")

    run = rehearse()
    expect results() == ""
    expect run.exit_code == 2 and run.stderr == "capsim: {foreign_refusal}\n"
  })
}

test "this plan's inputs.sha256 doesn't make another plan's folder its own" {
  with_two_plans("out", () => {
    rehearse_other(old_device(), "out", "-j 400")
    before = results()
    expect run_command("run lab/plan.json spare").exit_code == 0
    copy_files(["inputs.sha256"], "spare", "out")

    run = rehearse()
    expect run.exit_code == 2 and run.stderr == "capsim: {foreign_refusal}\n"
    expect results() == before
  })
}

// What sets some files apart from the ones that device a would have saved itself.
type Difference = plan | capsule | other_devices_capsule | device

// Devices a and b are sent the same two capsules, and `first` may have any kind of outcome.
fn with_twins(scene: fn()) {
  first = each(send("v3.cap"), send("v3.cap", `"after_erase"`), send("v1.cap"))
  twins = ["a", "b"].map(name => device(name, 2, [first, send("v4.cap")]))
  with_plan(twins + [device("c", 1, [send("v2.cap")])], scene)
}

// Finishes a rehearsal in the folder "other", with just this difference, and starts one in "out".
// Returns the device whose files are to be copied.
fn rehearse_with(difference: Difference) -> Str {
  plan = read_file_bytes("lab/plan.json") else panic("it's the lab's")
  match difference {
    :plan => write_file("lab/plan.json", concat([plan, "\n"]))
    :capsule => write_file("lab/v4.cap", packed(4, "rebuilt"))
    :other_devices_capsule => write_file("lab/v2.cap", packed(2, "rebuilt"))
    :device => {}
  }

  expect run_command("run lab/plan.json other").exit_code == 0
  write_file("lab/plan.json", plan)
  for version in [u32(2), 4] { write_file("lab/v{version}.cap", firmware(version)) }
  expect rehearse("--timeout 0s").exit_code == 1 and results() == ""
  if difference is :device { "b" } else { "a" }
}

test "any flash that was made for something else is left alone, and the others finish" {
  with_twins(() => {
    source = rehearse_with(each(Difference.all))
    copy_files(each(flash_files, flash_files[..1]), "other/flash/{source}", "out/flash/a")
    before = flash_files.map(name => read_file_bytes("out/flash/a/{name}"))

    run = rehearse()
    expect run.exit_code == 1 and run.stderr.contains(foreign_refusal)
    expect story(run.stderr, "a") == "launch, gave up"
    expect flash_files.map(name => read_file_bytes("out/flash/a/{name}")) == before
    expect results().lines().map(line => copy line[..3]) == ["b 1", "b 2", "c 1"]
  })
}

test "any result that was made for something else stops the run before it starts" {
  with_twins(() => {
    source = rehearse_with(each(Difference.all))
    results_copied = each(result_files, result_files[..1], result_files[1..])
    copy_files(results_copied, "other/reported/{source}", "out/reported/a")
    if each(false, true) {
      copy_files(flash_files, "other/flash/{source}", "out/flash/a")
    }

    expect rehearse() == CommandResult { exit_code: 2, stderr: "capsim: {foreign_refusal}\n" }
    expect results() == ""
  })
}

test "another rehearsal's result stops the run even if the plan has no place for it" {
  with_plan([each(device("a", 1, []), device("b", 1, []))], () => {
    rehearse_other(device("a", 1, [send("v2.cap")]), "other")
    expect rehearse().exit_code == 0
    copy_files(result_files, "other/reported/a", "out/reported/a")

    expect rehearse() == CommandResult { exit_code: 2, stderr: "capsim: {foreign_refusal}\n" }
  })
}

test "a copy of a whole folder can be finished" {
  with_twins(() => {
    expect rehearse().exit_code == 0

    // The copy is as if the runner had been killed before it saved the last results.
    copy_files(["inputs.sha256"], "out", "copy")
    for name in ["a", "b"] {
      copy_files(flash_files, "out/flash/{name}", "copy/flash/{name}")
      copy_files(result_files[..1], "out/reported/{name}", "copy/reported/{name}")
    }

    run = run_command("run lab/plan.json copy")
    expect run.exit_code == 0 and story(run.stderr, "a") == "launch, verdict (completed), result"
    expect read_file("copy/results.txt") == results()
  })
}
