// Runs a plan: many devices at once, from one loop that hears from all of their simulators.
pub module

import error
import exec
import io
import protocol/owner { Owner }
import ./bench { Bench }
import ./history { History }
import ./inputs { Inputs }
import ./ledger { Ledger }
import ./open_files
import ./plan { Device }
import ./results_file { file_for }
import ./session { Session }
import ./workspace { Workspace }

// So the claims on `settle` cover every result.
claim never uses Ledger.add except [Session.settle]

// So do the claims on `handle`, which knows what the device booted from.
claim never uses Session.settle except [Session.handle]

// So the claims on `request` cover every request.
claim never uses Bench.send except [Session.request]

pub type Jobs = Int where it >= 1

pub type Rehearsal {
  workspace: Workspace,
  sessions: List<Session>,
  room: Jobs,  // how many devices the limit on open files lets it run at once
}

// Reads the plan, its capsules, and whatever an earlier run left in `folder`. No device starts yet.
pub fn Rehearsal.open(plan_path: Path, plan_folder: Path, folder: Path) -> Rehearsal {
  // There's a session for each of the plan's devices, in its order.
  claim if succeeds {
    any plan.parse(_) returned parsed { result.devices() == parsed.devices }
  }

  // Each takes only what was made for the plan and capsules that were just read.
  claim if succeeds {
    any Inputs.load(_, _) returned loaded {
      every each in result.sessions { each.history().owner.fingerprint == loaded.fingerprint }
    }
  }

  // A run that's refused has put nothing in the folder. Only a file error can stop it after that.
  claim if fails and not (fails io.Error(_)) {
    io.Folder.save never called and io.Folder.make_folders never called
  }

  given = Inputs.load(plan_path, plan_folder)
  place = Workspace.open(folder, given.fingerprint)
  ledger.check_owners(place.folder, workspace.ledger_folder, given.fingerprint)
  var sessions = List<Session>()
  for key, device in given.plan.devices {
    invariant sessions.map(each => each.history().device) == given.plan.devices[..key]
    invariant every each in sessions { each.history().owner.fingerprint == given.fingerprint }

    capsules = device.capsules.map(update => given.capsule(update))
    planned = History.new(given.fingerprint, device, capsules)
    saved = Ledger.open(place.folder, workspace.ledger_path(device.name), planned)
    sessions.push(Session.new(key, workspace.flash_path(device.name), saved))
  }

  place.save_fingerprint(given.fingerprint)
  for device in given.plan.devices {
    ledger.prepare(place.folder, workspace.ledger_path(device.name))
  }

  Rehearsal { workspace: place, sessions, room: open_files.room_for_devices() }
}

// Runs at most `jobs` devices at a time, and writes the results file. A device that fails doesn't
// stop the others, but this then fails once their results are written. It writes nothing if that
// would take a capsule's line from the file.
pub fn Rehearsal.run(edit self, jobs: Jobs, timeout: Duration) {
  claim @devices() == (old self).devices() and @owners() == (old self).owners()

  // It saves only into a folder that it has open, since a path may have come to name another run's.
  claim never uses files except [io.Folder.read, io.Folder.save, io.Folder.save_new, exec.start]

  // Whatever failed, the file has each device's lines in the plan's order, and nothing else.
  claim every Workspace.save_results(_, text) returned _ { text.bytes == file_for(@sessions) }

  // A run succeeds only if it has saved a line for each capsule of the plan.
  claim if succeeds {
    any Workspace.save_results(_, text) returned _ {
      text.bytes.count_of('\n') == @devices().sum(device => device.capsules.size)
    }
  }

  claim if succeeds {
    every each in @sessions {
      each.history().reports.size == each.history().device.capsules.size
    }
  }

  @run_devices(jobs, timeout)

  // These come first, so that a run that's killed leaves no marked line without its warning.
  for each in @sessions { each.warn_of_marked_lines() }
  results_file.settle(@workspace, @sessions)

  failures = @sessions.count(each => not each.has_finished())
  if failures > 0 {
    fail error.other("{failures} of {@sessions.size} devices didn't finish")
  }

  prove every each in @sessions {
    each.history().reports.size == each.history().device.capsules.size
  }
}

// Starts the devices in the plan's order as there's room, and returns when all are done with.
fn Rehearsal.run_devices(edit self, jobs: Jobs, timeout: Duration) {
  claim @devices() == (old self).devices() and @owners() == (old self).owners()

  at_once = min(jobs, @room)
  var simulators = Bench.new(@workspace.address, timeout)
  var started = min(at_once, @sessions.size)
  for key in 0..started { @sessions[key].start(edit simulators) }
  while simulators.next() is some((key, event)) {
    is_done = @sessions[key].handle(event, @workspace.folder, edit simulators)
    if is_done and started < @sessions.size {
      @sessions[started].start(edit simulators)
      started += 1
    }
  }
}

spec fn Rehearsal.devices(self) -> [Device] { @sessions.map(each => each.history().device) }

spec fn Rehearsal.owners(self) -> [Owner] { @sessions.map(each => each.history().owner) }
