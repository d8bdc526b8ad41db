// Whole rehearsals, and what keeps them safe from failures that the plan didn't ask for.
import json
import protocol/status { Status }
import server/scenarios
import ./lab { device, rehearse, results, send, story, with_plan }

with scenarios

// The record that a reset acts on: either "apply this capsule" or "boot the new bank".
fn is_apply_record(bytes: [u8]) -> Bool {
  status = json.decode<Status>(bytes) catch _ { return false }
  status.phase is :staged(_) | :finished(:applied)
}

test "each apply record is written and durable before its reset is triggered" {
  capsules = [send("v2.cap", `"mid_stage"`), send("v3.cap", `"after_erase"`), send("v4.cap")]
  with_plan([device("a", 1, capsules)], () => {
    expect rehearse().exit_code == 0
    expect Exec.signal.calls.count(call => call.args.kind == :usr1) == 5
    expect before Exec.signal(_, kind, _) {
      if kind == :usr1 {
        (last Disk.write_at(_, _, record) returned :done and is_apply_record(record))
          and after Disk.write_at returned _ { Disk.publish returned :done }
          and after Disk.publish returned _ { Disk.sync_yielding returned :done }
      }
    }
  })
}
