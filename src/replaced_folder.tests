// Runs whose folder is moved or deleted under them, and replaced by another rehearsal's.
import file_details
import io
import sim
import server/scenarios { main_host, read_file, run_command, start_command, wait_for }
import ./lab { contents, device, each_pause, rehearse, rehearse_other, results, send, with_plan }

with scenarios

test "a run that's woken after the user has started over leaves the new results alone" {
  with_plan([device("a", 1, List.filled(20, send("v2.cap")))], () => {
    first = start_command("run lab/plan.json out")
    wait_for(1m, () => read_file("out/reported/a/1.json") is not none)
    first.signal(:stop)
    expect first.wait_for_exit(1s) is none

    main_host().run_function(() => io.remove_tree("out") catch e { panic("{e}") })
    rehearse_other(device("b", 1, [send("v4.cap")]), "out")

    first.signal(:cont)
    expect first.wait_for_exit(1m) == 1
    expect results() == "b 1 v4.cap applied active=4\n"
  })
}

fn replace_out(is_kept: Bool) {
  main_host().run_function(() => {
    if is_kept { io.rename("out", "moved") } else { io.remove_tree("out") }
    io.rename("other", "out")
  })
}

fn point_out_at(folder: Path) {
  main_host().run_function(() => {
    io.make_folders(folder)
    io.remove("out")
    file_details.make_symlink(folder, "out")
  })
}

test "pointing a run's link at another folder counts as moving its folder" {
  with_plan([device("a", 1, List.filled(20, send("v2.cap")))], () => {
    point_out_at("first")
    run = start_command("run lab/plan.json out")
    wait_for(1m, () => read_file("first/reported/a/1.json") is not none)
    run.signal(:stop)
    expect run.wait_for_exit(1s) is none

    point_out_at("second")
    run.signal(:cont)
    expect run.wait_for_exit(1m) == 1 and run.stderr().contains("gave up")
    expect contents("second").is_empty()
    expect run_command("run lab/plan.json first").exit_code == 0
    expect read_file("first/results.txt")?.count("\n") == 20
  })
}

test "whenever its folder is replaced, a run changes nothing in the new one" {
  set_time_limit(300s)
  pause = each_pause(limit: 300)

  // The other rehearsal has a flash that this plan would accept, or none of that name.
  (is_kept, name) = each((true, "a"), (false, "b"))
  with_plan([device("a", 1, [send("v2.cap")])], () => {
    rehearse_other(device(name, 1, []), "other")
    before = contents("other")

    main_host().run_function(() => io.make_folders("out"))
    (run, _) = pause.rehearse(() => replace_out(is_kept)) else return
    expect contents("out") == before

    // A rehearsal that was moved can be finished where it is.
    if is_kept {
      if run.exit_code != 0 { expect run_command("run lab/plan.json moved").exit_code == 0 }
      expect read_file("moved/results.txt") == "a 1 v2.cap applied active=2\n"
    }
  })
}
