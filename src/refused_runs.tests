// Runs that exit with 2 before any device starts. Those that are refused for another rehearsal's
// files are in ownership.tests and forged_files.tests.
import io
import system { Stat }
import server/scenarios { CommandResult, main_host, read_file, read_file_bytes, write_file }
import ./lab {
  contents, device, firmware, rehearse, send, skipping_device, trial_device, try_out, with_plan,
}

with scenarios

test "a cut that lacks its value, or has one too many, is refused in plain words" {
  (cut, message) = each(
    (`"mid_write"`, `cuts[0]": needs a percentage, as in {"mid_write": 50}`),
    (
      `{"after_erase": 5}`,
      `cuts[0].after_erase": takes no value, so write just its name in quotes`,
    ),
  )

  with_plan([device("e", 1, [send("v2.cap", cut)])], () => {
    stderr = "capsim: the plan is invalid: \"devices[0].capsules[0].{message}\n"
    expect rehearse() == CommandResult { exit_code: 2, stderr }
  })
}

test "bad input exits with 2 before any device starts" {
  with_plan([device("a", 1, [send("v2.cap"), send("v5.cap")])], () => {
    expect rehearse()
      == CommandResult { exit_code: 2, stderr: "capsim: \"lab/v5.cap\": no such file or folder\n" }
    expect read_file_bytes("out/inputs.sha256") is none

    write_file("lab/v5.cap", firmware(5))
    expect rehearse("--jobs 0").exit_code == 2
    expect rehearse().exit_code == 0

    write_file("lab/v5.cap", firmware(6))
    rebuilt = rehearse()
    expect rebuilt.exit_code == 2 and rebuilt.stderr.contains("use a new folder")
  })
}

test "a trial that can't happen as it's written stops the run before it starts" {
  (trial_boots, update, field) = each(
    (2, try_out("v3.cap", `"crash", "crash", "healthy"`), "boots"),
    (3, try_out("v3.cap", `"unhealthy"`, `"after_confirm"`), "cuts"),
    (0, try_out("v3.cap", `"healthy"`), "boots"),
  )

  with_plan(
    [
      trial_device("a", 1, []),
      trial_device("f", trial_boots, [send("v3.cap"), send("v3.cap"), update]),
    ],
    () => {
      run = rehearse()
      expect run.exit_code == 2 and read_file("out/inputs.sha256") is none
      expect run.stderr.starts_with(
        "capsim: the plan is invalid: \"devices[1].capsules[2].{field}\": "
      )
    },
  )
}

test "a plan is checked as though no capsule were skipped" {
  (update, field) =
    each((send("v3.cap", `"mid_rollback"`), "cuts"), (try_out("v3.cap", `"crash"`), "boots"))

  with_plan([skipping_device("f", [send("v3.cap"), update])], () => {
    run = rehearse()
    expect run.exit_code == 2 and run.stderr.contains("devices[0].capsules[1].{field}")
    expect read_file("out/inputs.sha256") is none
  })
}

// Each file and folder in "out", with its identity and the time of its last change.
fn stats() -> List<Stat> {
  main_host().run_function(() => io.walk("out", _ => true).map(entry => entry.stat))
}

test "a refused run leaves its folder as it was, with its old results" {
  with_plan(["a", "b"].map(name => device(name, 1, [send("v2.cap")])), () => {
    expect rehearse().exit_code == 0
    main_host().run_function(() => io.remove_tree("out/reported/a"))
    saved = read_file("out/reported/b/1.json") else panic("it's finished")
    (file, text) = each(
      ("lab/plan.json", "not a plan"),
      ("lab/v2.cap", "torn"),
      ("out/reported/b/1.json", "damaged"),
      ("out/reported/b/1.json", saved.replace(`"b"`, `"c"`)),
      ("out/reported/b/1.json", saved.replace(`"version":2`, `"version":3`)),
    )

    write_file(file, text)
    (contents_before, stats_before) = (contents("out"), stats())
    expect rehearse().exit_code == 2
    expect contents("out") == contents_before and stats() == stats_before
  })
}

test "a first run that's refused leaves the user's own results.txt alone" {
  (devices, reason) = each((1, "already has its own results.txt"), (2, "two devices named c"))
  with_plan(List.filled(devices, device("c", 0, [send("v2.cap")])), () => {
    write_file("out/results.txt", "my own notes\n")
    before = contents("out")
    run = rehearse()
    expect run.exit_code == 2 and run.stderr.contains(reason) and contents("out") == before
  })
}
