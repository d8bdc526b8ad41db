// The folder that holds one rehearsal, so that a run that was interrupted can be finished.
//
// A run keeps the folder open, and writes only through that. The user may delete or move it to
// start over, and its path then names another run's.
import error
import io
import protocol/messages

const fingerprint_file = "inputs.sha256"
const results_file = "results.txt"
const flash_folder = "flash"
internal const ledger_folder = "reported"

// A run that was killed as it launched a simulator may hold its lock for a moment longer.
const lock_wait = 1s

// How a simulator finds the folder, and knows that it's still the run's.
internal data Address { path: Path, id: Text }

internal type Workspace {
  internal readonly folder: io.Folder,
  internal readonly address: Address,
  lock: io.Lock,
}

// Makes the folder, or checks that it holds a rehearsal of the same plan and capsules.
internal fn Workspace.open(path: Path, fingerprint: Str) -> Workspace {
  folder = io.Folder.open_or_create(path)
  lock = folder.lock(lock_wait) catch io.Error { reason: :busy, .. } {
    fail error.other("{path} is in use by another run")
  }

  if not folder.exists(fingerprint_file) {
    for name in [results_file, flash_folder, ledger_folder] {
      if folder.exists(name) { fail error.other("{path} already has its own {name}") }
    }
  } else if folder.read_text(fingerprint_file).trim() != fingerprint {
    fail error.other(
      "{path} holds a rehearsal of another plan or other capsules, so use a new folder"
    )
  }

  id = messages.folder_id(folder.stat() else panic("the folder is open"))
  Workspace { folder, address: Address { path, id }, lock }
}

// Every run does this, since one that was killed may have left the file before it was durable.
internal fn Workspace.save_fingerprint(self, fingerprint: Str) {
  @folder.save(fingerprint_file, "{fingerprint}\n")
}

// Where a device's files are, inside the folder.
internal fn flash_path(device: Str) -> Text { "{flash_folder}/{device}" }

internal fn ledger_path(device: Str) -> Text { "{ledger_folder}/{device}" }

// What the results file holds now, which is nothing if it's missing.
internal fn Workspace.load_results(self) -> List<u8> {
  @folder.read(results_file) catch io.Error { reason: :missing, .. } { [] }
}

internal fn Workspace.save_results(self, lines: Str) {
  claim if succeeds {
    any io.Folder.save(_, name, saved, _, durable) returned _ {
      name == results_file and saved == lines.bytes and durable
    }
  }

  @folder.save(results_file, lines)
}
