// Runs whose flash is given another build, which has the same header as the one that it replaces.
import capsule
import crc
import server/scenarios { write_file }
import ./lab {
  active_image, interrupt_at, rehearse, results, send, story, trial_device, try_out, with_plan,
}

with scenarios

// Firmware often ends in its own CRC-32, which gives all builds of one size the same checksum.
fn self_checked(version: u32, build: Str) -> List<u8> {
  capsule.pack(version, concat([build, crc.crc32(0, build).le_bytes()])) else panic("it's small")
}

// The device applies v3.cap, and then reverts to it from v4.cap.
fn with_revert(scene: fn()) {
  with_plan([trial_device("a", 1, [send("v3.cap"), try_out("v4.cap", `"unhealthy"`)])], () => {
    for version in u32(3)..=4 {
      write_file("lab/v{version}.cap", self_checked(version, "ours"))
    }

    scene()
  })
}

test "a revert doesn't go back to another build" {
  expect capsule.parse(self_checked(3, "ours")) == capsule.parse(self_checked(3, "twin"))

  with_revert(() => {
    interrupt_at("a", [`"number":2,`, each("on_trial", "reverting")])
    write_file("out/flash/a/bank-b", self_checked(3, "twin"))
    run = rehearse()
    expect results() == "a 1 v3.cap applied active=3 boots=1\n"
    expect run.exit_code == 1 and story(run.stderr, "a").ends_with("revert, gave up")
    expect active_image("a") == self_checked(4, "ours")
  })
}
