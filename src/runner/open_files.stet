// How many devices can run at once under the limit on open files.
//
// This is worked out beforehand. Waiting for a launch to fail would be too late, since by then
// there may be no room to save a result either.
import io
import unix { Process }

// Its three pipes, and one to wait on.
const files_per_simulator = 4

// A launch or a save needs up to three more for a moment. The rest is a margin for the runtime.
const spare_files = 8

// Call this once the run has opened all that it keeps open.
internal fn room_for_devices() -> Int {
  claim result >= 1

  // If the room can't be measured, as when there's none left to do it in, one at a time is safe.
  :ok(limit, _) = Process.resource_limit(:files) else return 1
  in_use = io.list_names("/proc/self/fd") catch _ { return 1 }

  // One device is tried even if it doesn't seem to fit, just as it is with `--jobs 1`.
  max((limit - in_use.size - spare_files) / files_per_simulator, 1)
}
