// Whole rehearsals of devices that skip what's installed.
import capsule
import server/scenarios { read_file_bytes, write_file }
import ./lab {
  active_image, device, firmware, packed, rehearse, results, self_checked, send, skipping_device,
  story, try_out, warnings, with_plan,
}

with scenarios

test "a capsule that's sent twice is installed once" {
  with_plan([skipping_device("a", [send("v3.cap"), send("v3.cap")])], () => {
    run = rehearse()
    expect run.exit_code == 0 and run.stdout == ""
    expect results() == "a 1 v3.cap applied active=3\na 2 v3.cap applied active=3 already\n"
    expect story(run.stderr, "a").ends_with("(completed), result, result, already installed")
    expect run.stderr.contains(`"msg":"already installed","device":"a","capsule":2}`)
    expect read_file_bytes("out/flash/a/bank-a") == capsule.pack(2, [])
    expect active_image("a") == firmware(3)
  })
}

test "a retry is installed only if the first try failed, and a skipped capsule gets no cut" {
  capsules = [send("v3.cap", `{"mid_write": 50}`), send("v3.cap"), send("v3.cap", `"after_erase"`)]
  with_plan([skipping_device("b", capsules)], () => {
    run = rehearse()
    expect run.exit_code == 0
    expect results() == """
      b 1 v3.cap rolled-back active=2
      b 2 v3.cap applied active=3
      b 3 v3.cap applied active=3 already

      """
    expect warnings(run.stderr, "cuts skipped") == ["b 3"]
    expect story(run.stderr, "b").count("power cut") == 1
  })
}

test "the image that a revert restores is skipped with no trial, and a rerun only says so again" {
  capsules = [
    send("v3.cap"),
    try_out("v4.cap", `"unhealthy"`),
    try_out("v3.cap", `"crash"`),
    try_out("v4.cap", `"crash", "healthy"`),
  ]

  lines = """
    c 1 v3.cap applied active=3 boots=1
    c 2 v4.cap reverted:unhealthy active=3 boots=1
    c 3 v3.cap applied active=3 already
    c 4 v4.cap applied active=4 boots=2

    """
  with_plan([skipping_device("c", capsules, trial_boots: 2)], () => {
    run = rehearse()
    expect run.exit_code == 0 and results() == lines
    expect warnings(run.stderr, "cuts skipped") == ["c 3"]
    expect story(run.stderr, "c").count("trial boot") == 4

    rerun = rehearse()
    expect rerun.exit_code == 0 and results() == lines and story(rerun.stderr, "c") == "launch"
  })
}

test "an image in the spare bank isn't skipped, and nor is any without skip_installed" {
  there_and_back = [send("v4.cap"), send("v3.cap"), send("v4.cap")]
  devices = [
    device("d", 2, there_and_back, allow_downgrade: true, skip_installed: true),
    device("e", 2, [send("v3.cap"), send("v3.cap", `"before_commit"`)]),
  ]

  with_plan(devices, () => {
    run = rehearse()
    expect run.exit_code == 0 and not run.stderr.contains("already installed")
    expect results() == """
      d 1 v4.cap applied active=4
      d 2 v3.cap applied active=3
      d 3 v4.cap applied active=4
      e 1 v3.cap applied active=3
      e 2 v3.cap rolled-back active=3

      """
  })
}

test "only the running image is skipped, and not every capsule with its version" {
  files = ["empty", "v2", "build1", "build2", "copy", "torn"]
  with_plan([skipping_device("g", files.map(name => send("{name}.cap")))], () => {
    write_file("lab/empty.cap", packed(2, ""))
    write_file("lab/build1.cap", self_checked(2, "build 1"))
    write_file("lab/build2.cap", self_checked(2, "build 2"))
    write_file("lab/copy.cap", self_checked(2, "build 2"))
    write_file("lab/torn.cap", self_checked(2, "build 2")[..20])

    expect rehearse().exit_code == 0
    expect results() == """
      g 1 empty.cap applied active=2 already
      g 2 v2.cap applied active=2
      g 3 build1.cap applied active=2
      g 4 build2.cap applied active=2
      g 5 copy.cap applied active=2 already
      g 6 torn.cap rejected:bad-length active=2

      """
    expect active_image("g") == self_checked(2, "build 2")
  })
}
