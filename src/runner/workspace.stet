// The folder that holds one rehearsal, so that a run that was interrupted can be finished.
import error
import io

const fingerprint_file = "inputs.sha256"
const results_file = "results.txt"
const flash_folder = "flash"
const ledger_folder = "reported"

// A run that was killed as it launched a simulator may hold its lock for a moment longer.
const lock_wait = 1s

internal type Workspace { folder: Path, lock: io.Lock }

// Makes the folder, or checks that it holds a rehearsal of the same plan and capsules.
internal fn Workspace.open(folder: Path, fingerprint: Str) -> Workspace {
  io.make_folders(folder)
  lock = io.lock("{folder}/", lock_wait) catch io.Error { reason: :busy, .. } {
    fail error.other("{folder} is in use by another run")
  }

  marker: Path = "{folder}/{fingerprint_file}"
  if not io.exists(marker) {
    for name in [results_file, flash_folder, ledger_folder] {
      if io.exists("{folder}/{name}") { fail error.other("{folder} already has its own {name}") }
    }
  } else if io.read_text(marker).trim() != fingerprint {
    fail error.other(
      "{folder} holds a rehearsal of another plan or other capsules, so use a new folder"
    )
  }

  // It's saved each time, since a run that was killed may have left it before it was durable.
  io.save(marker, "{fingerprint}\n")
  Workspace { folder, lock }
}

internal fn Workspace.flash_path(self, device: Str) -> Path { "{@folder}/{flash_folder}/{device}" }

internal fn Workspace.ledger_path(self, device: Str) -> Path {
  "{@folder}/{ledger_folder}/{device}"
}

internal fn Workspace.save_results(self, lines: Str) {
  claim if succeeds {
    any io.save(_, saved, durable) returned _ { saved == lines.bytes and durable }
  }

  io.save("{@folder}/{results_file}", lines)
}
