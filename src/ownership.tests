// A flash or a saved result counts only for the plan, capsules and device that it was made for.
import capsule
import server/scenarios { read_file_bytes, run_command, write_file }
import ./lab { device, rehearse, results, send, story, with_plan }

with scenarios

const flash_files: [Str] = ["status.json", "bank-a", "bank-b", "staging"]
const result_files: [Str] = ["1.json", "2.json"]
const refusal = "the files of device a are from another rehearsal, so use a new folder"

fn packed(version: u32, payload: Str) -> List<u8> {
  capsule.pack(version, payload) else panic("it's small")
}

fn copy_files(names: [Str], from: Str, to: Str) {
  for name in names {
    if read_file_bytes("{from}/{name}") is some(bytes) { write_file("{to}/{name}", bytes) }
  }
}

// The plan sends new.cap and v4.cap. Another, which sends old.cap in its place, has been finished
// in the folder `other_folder`.
fn with_two_plans(other_folder: Str, scene: fn()) {
  with_plan([device("a", 0, [send("new.cap"), send("v4.cap")])], () => {
    write_file("lab/old.cap", packed(3, "old 85"))
    write_file("lab/new.cap", packed(3, "new 10"))
    other = device("a", 0, [send("old.cap"), send("v4.cap")])
    write_file("lab/other.json", `{"devices": [` + other + "]}")
    expect run_command("run lab/other.json {other_folder}").exit_code == 0
    scene()
  })
}

test "another plan's flash and results don't pass for a capsule of the same version" {
  with_two_plans("other", () => {
    expect rehearse("--timeout 0s").exit_code == 1
    copy_files(flash_files, "other/flash/a", "out/flash/a")
    copy_files(result_files, "other/reported/a", "out/reported/a")

    run = rehearse()
    expect results() == ""
    expect run.exit_code == 2 and run.stderr == "capsim: {refusal}\n"
  })
}

test "this plan's inputs.sha256 doesn't make another plan's folder its own" {
  with_two_plans("out", () => {
    expect run_command("run lab/other.json out -j 400").exit_code == 0
    before = results()
    expect run_command("run lab/plan.json spare").exit_code == 0
    copy_files(["inputs.sha256"], "spare", "out")

    run = rehearse()
    expect run.exit_code == 2 and run.stderr == "capsim: {refusal}\n"
    expect results() == before
  })
}

// A folder as it was saved before a flash or a result said whose it was.
fn with_old_folder(scene: fn()) {
  with_plan([], () => {
    write_file("lab/second.cap", packed(70, "second 14"))
    write_file("lab/plan.json", concat([
      `{"devices": [{"name": "a", "version": 68, "capsules": [{"file": "second.cap"}]}]}`,
      "\n",
    ]))

    fingerprint = "49918df8e47611303cee1f74653b6380e7aa8f5f5a05e7100052b7fa925a50a4"
    write_file("out/inputs.sha256", "{fingerprint}\n")
    write_file("out/flash/a/bank-a", packed(68, ""))
    write_file("out/flash/a/bank-b", "")
    write_file("out/flash/a/staging", packed(69, "first 48"))
    write_file("out/flash/a/status.json", concat([
      `{"allows_downgrade":false,"active":{"version":68,"length":0,"checksum":1594240282},`,
      `"active_bank":"a","number":1,"phase":{"finished":"rolled_back"}}`,
    ]))

    scene()
  })
}

test "a flash that doesn't say whose it is can't pass off a rollback" {
  with_old_folder(() => {
    run = rehearse()
    expect results() == ""
    expect run.exit_code == 1 and run.stderr.contains(refusal)
    expect story(run.stderr, "a") == "launch, gave up"
  })
}

test "a result that doesn't say whose it is stops the run" {
  with_old_folder(() => {
    write_file("out/reported/a/1.json", `{"outcome":"rolled_back","version":68}`)
    run = rehearse()
    expect results() == "no results file"
    expect run.exit_code == 2 and run.stderr == "capsim: {refusal}\n"
  })
}
