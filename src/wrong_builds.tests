// Runs whose flash is given another build, which has the same header as the one that it replaces.
import capsule
import io
import sim
import server/scenarios { main_host, read_file_bytes, write_file }
import ./lab {
  Pause, active_image, each_pause, interrupt_at, rehearse, results, self_checked, send, story,
  trial_device, try_out, with_plan,
}

with scenarios

// The device applies v3.cap, and then reverts to it from v4.cap.
fn with_revert(scene: fn()) {
  with_plan([trial_device("a", 1, [send("v3.cap"), try_out("v4.cap", `"unhealthy"`)])], () => {
    for version in u32(3)..=4 {
      write_file("lab/v{version}.cap", self_checked(version, "ours"))
    }

    scene()
  })
}

test "a revert doesn't go back to another build" {
  expect capsule.parse(self_checked(3, "ours")) == capsule.parse(self_checked(3, "twin"))

  with_revert(() => {
    interrupt_at("a", [`"number":2,`, each("on_trial", "reverting")])
    write_file("out/flash/a/bank-b", self_checked(3, "twin"))
    run = rehearse()
    expect results() == "a 1 v3.cap applied active=3 boots=1\n"
    expect run.exit_code == 1 and story(run.stderr, "a").ends_with("revert, gave up")
    expect active_image("a") == self_checked(4, "ours")
  })
}

// What a user can see of a run, but for the reason that it gives up.
data Seen { exit_code: Int, lines: Text, steps: Text }

// Starts over, and puts this build in the area during the pause. Returns none if the run is over by
// then, or the area doesn't hold one of the plan's capsules.
fn swap_in(build: Str, area: Str, pause: Pause) -> Seen? {
  main_host().run_function(() => io.remove_tree("out"))
  (run, is_swapped) = try pause.rehearse(() => {
    held = read_file_bytes("out/flash/a/{area}")
    for version in u32(3)..=4 {
      if held == self_checked(version, "ours") {
        write_file("out/flash/a/{area}", self_checked(version, build))
        return true
      }
    }

    false
  })

  if not is_swapped { return none }
  Seen { exit_code: run.exit_code, lines: results(), steps: story(run.stderr, "a") }
}

test "wherever and whenever it's put, such a build counts as any other wrong image does" {
  set_time_limit(300s)
  (area, pause) = (each("staging", "bank-a", "bank-b"), each_pause(limit: 600))
  with_revert(() => {
    expected = swap_in("one with another header", area, pause) else return
    expect swap_in("twin", area, pause) == expected
  })
}
