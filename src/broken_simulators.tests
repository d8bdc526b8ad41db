// Runs whose simulators don't keep to the protocol, or can't be run at all.
import exec { Script }
import server/scenarios
import ./lab { device, rehearse, results, send, story, with_plan }
import ./main

with scenarios

test "a simulator that misbehaves is given up on, and its capsule has no result" {
  (script, reason) = each(
    (Script { steps: [:sleep(1h)] }, "didn't answer in time"),
    (Script { steps: [:stdout("noise\n"), :sleep(1h)] }, "reply can't be read"),
    (Script { steps: [:stdout("\"halted\"\n"), :sleep(1h)] }, "halted unasked"),
    (Script { steps: [:stderr("oops")], code: 101 }, "exited with 101: oops"),
    (Script { runnable: false }, "can't be run"),
  )

  with_plan([device("a", 1, [send("v2.cap")]), device("b", 1, [send("v2.cap")])], () => {
    Exec.register_once("/proc/self/exe", script)
    run = rehearse("--jobs 1 --timeout 10s")
    expect run.exit_code == 1 and run.stderr.contains(reason)
    expect results() == "b 1 v2.cap applied active=2\n"

    expect rehearse().exit_code == 0
    expect results() == "a 1 v2.cap applied active=2\nb 1 v2.cap applied active=2\n"
  })
}

fn die_by_signal() -> u8 {
  Signals.exit_with_signal(:term)
  1
}

test "a simulator that dies at every launch doesn't keep a run going forever" {
  plan = `{"devices": [{"name": "a", "capsules": []}]}`
  files: [(Str, [u8])] = [("lab/plan.json", plan)]
  scenarios.run(
    main.main,
    autostart: false,
    files: files,
    other_programs: _ => die_by_signal(),
    () => {
      run = rehearse()
      expect run.exit_code == 1 and run.stderr.contains("its simulator keeps crashing")
      expect story(run.stderr, "a").count("relaunch") == 100
    },
  )
}
