// Runs whose folder is moved or deleted under them, and replaced by another rehearsal's.
import io
import server/scenarios { main_host, read_file, run_command, start_command, wait_for, write_file }
import ./lab { device, results, send, with_plan }

with scenarios

test "a run that's woken after the user has started over leaves the new results alone" {
  with_plan([device("a", 1, List.filled(20, send("v2.cap")))], () => {
    first = start_command("run lab/plan.json out")
    wait_for(1m, () => read_file("out/reported/a/1.json") is not none)
    first.signal(:stop)
    expect first.wait_for_exit(1s) is none

    main_host().run_function(() => io.remove_tree("out") catch e { panic("{e}") })
    write_file("lab/other.json", `{"devices": [` + device("b", 1, [send("v4.cap")]) + "]}")
    expect run_command("run lab/other.json out").exit_code == 0

    first.signal(:cont)
    expect first.wait_for_exit(1m) == 1
    expect results() == "b 1 v4.cap applied active=4\n"
  })
}
