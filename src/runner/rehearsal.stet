// Runs a plan: many devices at once, from one loop that hears from all of their simulators.
pub module

import error
import ./bench { Bench }
import ./history { History }
import ./inputs { Inputs }
import ./ledger { Ledger }
import ./session { Session }
import ./workspace { Workspace }

// So the claims on `advance` cover every result.
claim never uses Ledger.add except [Session.advance]

pub type Jobs = Int where it >= 1

pub type Rehearsal { workspace: Workspace, sessions: List<Session> }

// Reads the plan, its capsules, and whatever an earlier run left in `folder`. No device starts yet.
pub fn Rehearsal.open(plan: Path, plan_folder: Path, folder: Path) -> Rehearsal {
  given = Inputs.load(plan, plan_folder)
  place = Workspace.open(folder, given.fingerprint)
  var sessions = List<Session>()
  for key, device in given.plan.devices {
    planned = History.new(device, device.capsules.map(update => given.capsule(update)))
    results = Ledger.open(place.ledger_path(device.name), planned)
    sessions.push(Session.new(key, place.flash_path(device.name), results))
  }

  Rehearsal { workspace: place, sessions }
}

// Runs at most `jobs` devices at a time, and writes the results file. A device that fails doesn't
// stop the others, but this then fails once their results are written.
pub fn Rehearsal.run(edit self, jobs: Jobs, timeout: Duration) {
  var simulators = Bench.new(timeout), started = min(jobs, @sessions.size)
  for key in 0..started { @sessions[key].start(edit simulators) }
  while simulators.next() is some((key, event)) {
    is_done = @sessions[key].handle(event, edit simulators)
    if is_done and started < @sessions.size {
      @sessions[started].start(edit simulators)
      started += 1
    }
  }

  // The file is made afresh from the ledgers, so no run can repeat a line that another wrote.
  @workspace.save_results(@sessions.map(each => each.result_lines()).join(""))
  failures = @sessions.count(each => each.has_failed)
  if failures > 0 {
    fail error.other("{failures} of {@sessions.size} devices didn't finish")
  }
}
