// Helpers for the tests that run whole rehearsals, with the real main as runner and as simulator.
import capsule
import crc
import io
import json
import sim
import protocol/status { Status }
import server/scenarios {
  CommandResult, main_host, read_file, read_file_bytes, run_command, set_disk_fault, start_command,
  wait_for, write_file,
}
import ./main

// The files of one device's flash.
pub const flash_files: [Str] = ["status.json", "bank-a", "bank-b", "staging"]

// What a run says if device a has files that were made for something else.
pub const foreign_refusal = "the files of device a are from another rehearsal, so use a new folder"

pub fn packed(version: u32, payload: [u8]) -> List<u8> {
  capsule.pack(version, payload) else panic("it's small")
}

pub fn firmware(version: u32) -> List<u8> { packed(version, "firmware {version}") }

// Firmware often ends in its own CRC-32, which gives all builds of one size and version the same
// header.
pub fn self_checked(version: u32, build: Str) -> List<u8> {
  packed(version, concat([build, crc.crc32(0, build).le_bytes()]))
}

fn plan_text(devices: [Text]) -> Text { `{"devices": [` + devices.join(",") + "]}" }

// Runs a scene on a machine that has this plan, v1.cap to v4.cap, and two capsules that are
// damaged.
pub fn with_plan(devices: [Text], scene: fn()) {
  scenarios.run(main.main, autostart: false, other_programs: _ => main.main(), () => {
    write_file("lab/plan.json", plan_text(devices))
    write_file("/proc/self/fd/0", "")  // Without this folder, devices would run one at a time.
    for version in u32(1)..=4 { write_file("lab/v{version}.cap", firmware(version)) }

    var damaged = firmware(9)
    write_file("lab/short.cap", damaged[..20])
    damaged[20] ^= 1
    write_file("lab/flipped.cap", damaged)
    scene()
  })
}

pub fn device(
  name: Str,
  version: Int,
  capsules: [Text],
  allow_downgrade: Bool = false,
  trial_boots: Int = 0,
  skip_installed: Bool = false,
) -> Text {
  "\{\"name\": \"{name}\", \"version\": {version}, \"allow_downgrade\": {allow_downgrade}, "
    + "\"trial_boots\": {trial_boots}, \"skip_installed\": {skip_installed}, "
    + "\"capsules\": [{capsules.join(",")}]}"
}

// A device at version 2 that has trials.
pub fn trial_device(name: Str, trial_boots: Int, capsules: [Text]) -> Text {
  device(name, 2, capsules, trial_boots: trial_boots)
}

// A device at version 2 that skips what's installed.
pub fn skipping_device(name: Str, capsules: [Text], trial_boots: Int = 0) -> Text {
  device(name, 2, capsules, trial_boots: trial_boots, skip_installed: true)
}

pub fn send(file: Str, cuts: Str = "") -> Text { "\{\"file\": \"{file}\", \"cuts\": [{cuts}]}" }

pub fn try_out(file: Str, boots: Str, cuts: Str = "") -> Text {
  "\{\"file\": \"{file}\", \"boots\": [{boots}], \"cuts\": [{cuts}]}"
}

pub fn rehearse(options: Str = "") -> CommandResult {
  run_command("run lab/plan.json out {options}")
}

// Finishes a rehearsal of another plan, which has just this device, in that folder.
pub fn rehearse_other(other: Text, folder: Str, options: Str = "") {
  write_file("lab/other.json", plan_text([other]))
  expect run_command("run lab/other.json {folder} {options}").exit_code == 0
}

// Starts a run, and stops it with Ctrl-C as soon as it's time, given its log. Returns that log.
pub fn interrupt_when(is_time: fn(Str) -> Bool) -> Text {
  set_disk_fault(:slow(1s))
  first = start_command("run lab/plan.json out")
  wait_for(10m, () => is_time(first.stderr()))
  first.signal(:int)
  expect first.wait_for_exit(1m) == 130
  set_disk_fault(:ok)
  first.stderr()
}

// The same, as soon as the device's status record has all of these parts.
pub fn interrupt_at(name: Str, parts: [Str]) {
  _ = interrupt_when(_ => {
    read_file("out/flash/{name}/status.json") is some(record)
      and parts.all(part => record.contains(part))
  })
}

// The moment just before one of a run's file operations. A run has to make fewer than `limit`.
pub type Pause { operation: Int, limit: Int }

// Has the test run once for each such moment.
pub fn each_pause(limit: Int) -> Pause { Pause { operation: each(1..=limit), limit } }

// Rehearses, and calls `meddle` while the run is paused. Returns none if the run ended too soon.
pub fn Pause.rehearse<T>(self, meddle: concurrent fn() -> T) -> (CommandResult, T)? {
  (run, found) = sim.pause_at_file_operation(@operation, 1m, () => rehearse(), _ => meddle())
  meddled = try take found
  expect @operation < @limit  // So no operation was left out.
  (run, meddled)
}

pub fn results() -> Text { read_file("out/results.txt") else "no results file" }

// Each file below the folder with its bytes, and each folder.
pub fn contents(folder: Path) -> List<(Text, List<u8>?)> {
  main_host().run_function(() => {
    io.walk(folder, _ => true).map(entry => {
      bytes = if entry.stat.kind is :file {
        io.read(folder.inside(entry.name) else panic("it's listed"))
      } else {
        none
      }

      (entry.name, bytes)
    })
  })
}

// The bytes of the bank that the device's status record calls active.
pub fn active_image(name: Str) -> List<u8>? {
  status = json.decode<Status>(try read_file("out/flash/{name}/status.json"))
  read_file_bytes("out/flash/{name}/bank-{status.active_bank.name}")
}

// The messages that a run logged about one device, each with its verdict, its cut or its boot.
pub fn story(log: Str, name: Str) -> Text {
  log.lines()
    .filter_map(line => {
      record = json.parse(line)
      if record.at("device").opt_text() != name { return none }
      message = record.at("msg").text()
      if record.at("boot").opt_int() is some(boot) { return "{message} {boot}" }
      detail = record.at("apply").opt_text() else record.at("at").opt_text()
      if detail is some(text) { "{message} ({text})" } else { copy message }
    })
    .join(", ")
}

// The device and the capsule's number of each warning with this message, as in "a 2".
pub fn warnings(log: Str, message: Str) -> List<Text> {
  log.lines().filter_map(line => {
    record = json.parse(line)
    if record.at("level").text() != "warn" or record.at("msg").text() != message { return none }
    (name, number) = (record.at("device").text(), record.at("capsule").int())
    "{name} {number}"
  })
}
