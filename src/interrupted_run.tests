// Runs that are stopped with Ctrl-C, and then finished.
import server/scenarios { read_file, set_disk_fault, start_command, wait_for }
import ./lab { device, rehearse, results, send, warnings, with_plan }

with scenarios

fn is_applying(name: Str, number: Int) -> Bool {
  record = read_file("out/flash/{name}/status.json") else return false
  record.contains("\"number\":{number},") and record.contains("applying")
}

test "a rollback that Ctrl-C caused is marked, and each run that writes its line warns of it" {
  with_plan([device("d5", 0, [send("v1.cap"), send("v3.cap"), send("v2.cap")])], () => {
    set_disk_fault(:slow(1s))
    first = start_command("run lab/plan.json out")
    wait_for(10m, () => is_applying("d5", 2))
    first.signal(:int)
    expect first.wait_for_exit(1m) == 130
    set_disk_fault(:ok)

    for _ in 0..2 {
      run = rehearse()
      expect run.exit_code == 0
      expect results() == """
        d5 1 v1.cap applied active=1
        d5 2 v3.cap rolled-back active=1 unplanned
        d5 3 v2.cap applied active=2

        """
      expect warnings(run.stderr, "unplanned rollback") == ["d5 2"]
    }
  })
}
