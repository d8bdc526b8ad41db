// The command line of capsim, the firmware capsule reset simulator.
import capsule
import cli
import error
import exec
import io
import logging
import device/simulator
import protocol/messages { Factory }
import protocol/owner { Owner }
import protocol/settings { Settings }
import runner/rehearsal { Jobs, Rehearsal }

// Any file may have other names, by hard links. So none is written in place: a save makes a new
// file and gives it the name.
claim never uses files except [
  files.read,
  io.save,
  io.Folder.save,
  io.Folder.save_new,
  io.Folder.remove,
  io.Folder.make_folders,
  io.Folder.open_or_create,
  io.Folder.open_to_edit,
  io.Folder.subfolder,
  io.Folder.lock,
  io.Folder.sync,
  exec.start,
]

// Rehearses firmware updates, and power failures during them, on simulated devices.
type Command =
  | run(plan: cli.File, folder: cli.File, RunOptions)  // run a plan, or finish an interrupted run
  | pack(payload: cli.File, capsule: cli.File, PackOptions)  // wrap a payload in a capsule
  | device(folder: cli.File, flash: Text, DeviceOptions)  // be one simulator, as `run` asks

data RunOptions {
  jobs: Jobs = 64,         // the most devices to run at once
  timeout: Duration = 5m,  // how long a simulator may take to answer
}

data PackOptions {
  version: u32,  // the firmware's version
}

data DeviceOptions {
  version: u32 = 0,  // the version that a new device starts with
  allow_downgrade: Bool,  // let a new device take lower versions
  trial_boots: u8 = 0,  // how many boots a new device gives each image to be confirmed in
  if_installed: IfInstalled = :reinstall,  // what a new device does with a capsule that it runs
  folder_id: Text?,  // stop unless FOLDER is still the one that `run` has open
  fingerprint: Text?,  // stop unless the flash was made for the plan and capsules with this hash
  name: Text?,  // and for the device with this name
} where (fingerprint is none) == (name is none), "--inputs and --name go together"

// This is `skip_installed` as a word. The runner can fill in an option's value, but each flag would
// double the commands that `simulator_command` in runner/bench.stet has to write out.
type IfInstalled = reinstall | skip

Command is cli.Cli
RunOptions is cli.Cli { jobs as "-j --jobs N" }
PackOptions is cli.Cli { version as "--version N" }

DeviceOptions is cli.Cli {
  version as "--version N",
  trial_boots as "--trial-boots N",
  if_installed as "--if-installed",
  folder_id as "--folder-id ID",
  fingerprint as "--inputs HASH"
}

fn DeviceOptions.factory(self) -> Factory {
  settings = Settings {
    allow_downgrade: @allow_downgrade,
    trial_boots: @trial_boots,
    skip_installed: @if_installed is :skip,
  }

  Factory { version: @version, settings, owner: @owner() }
}

fn DeviceOptions.owner(self) -> Owner? {
  Owner { fingerprint: try @fingerprint, device: try @name }
}

fn run(plan: cli.File, folder: Path, options: RunOptions) -> u8 {
  // So exit code 0 means that each capsule has its line in the results file.
  claim (result == 0) == (Rehearsal.run returned _)

  plan_folder: Path = "{plan.setting().parent_folder()}"
  var opened = Rehearsal.open(plan.path(), plan_folder, folder) catch e {
    return io.report(2, "capsim: {e}")
  }

  with Log = logging.JsonLogger.new() {
    opened.run(options.jobs, options.timeout) catch e {
      logging.error("the run is incomplete", [("reason", "{e}")])
      return 1
    }
  }

  0
}

fn pack(payload_path: Path, capsule_path: Path, version: u32) {
  payload = io.read(payload_path)
  if io.is_same_file(payload_path, capsule_path) {
    fail error.other("the capsule would overwrite its payload")
  }

  bytes = capsule.pack(version, payload) else fail error.other("a payload has to be under 4 GiB")
  io.save(capsule_path, bytes)
}

fn main() -> u8 {
  claim every run(_, _, _) returned code { result == code }

  command = cli.read<Command>("capsim") catch e { return cli.report(e) }
  match command {
    :run(plan, folder, options) => return run(plan, folder.path(), options)
    :pack(payload, out, options) => pack(payload.path(), out.path(), options.version) catch e {
      return io.report(2, "capsim: {e}")
    }
    :device(folder, flash, options) => {
      return simulator.run(folder.path(), options.folder_id, flash, options.factory()) catch e {
        return io.report(1, "{e}")
      }
    }
  }

  0
}
