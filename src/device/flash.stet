// The flash image on disk: a folder with a file for each area, and one for the status record.
// Each change is durable when it returns. It replaces its file, which may have other names too.
import error
import io
import json
import protocol/messages
import protocol/status { Bank, Status }

const status_file = "status.json"

// A simulator that was just killed may hold its lock for a moment longer.
const lock_wait = 10s

// A bank holds a whole capsule, header and all, so that it can be verified at any time.
internal type Area = bank(Bank) | staging

internal fn Area.file_name(self) -> Str {
  match self {
    :bank(:a) => "bank-a"
    :bank(:b) => "bank-b"
    :staging => "staging"
  }
}

// So a write to one area can't harm another, or the status record.
claim every one: Area, other: Area {
  one.file_name() != status_file and (one == other or one.file_name() != other.file_name())
}

internal type Flash { folder: io.Folder, lock: io.Lock }

// Opens or makes the flash at `path` inside a run's folder. Given a `folder_id`, it touches no
// other folder than that one.
internal fn Flash.open(run_path: Path, folder_id: Text?, path: Str) -> Flash {
  root = io.Folder.open_to_edit(run_path)
  if folder_id is some(id) and root.stat().map(found => messages.folder_id(found)) != id {
    fail error.other("the run's folder has been replaced")
  }

  root.make_folders(path)
  folder = root.subfolder(path)
  lock = folder.lock(lock_wait)

  // A simulator that was killed during a save may have left a record that isn't durable yet.
  folder.sync()
  Flash { folder, lock }
}

// Returns none if the flash is blank.
internal fn Flash.load_status(self) -> Status? {
  saved = @folder.read(status_file) catch io.Error { reason: :missing, .. } { return none }
  json.decode_saved<Status>(saved) catch e { fail error.other("the status record is damaged: {e}") }
}

internal fn Flash.save_status(self, status: Status) {
  claim if succeeds {
    any io.Folder.save(_, name, saved, _, durable) returned _ {
      name == status_file and json.means_as_saved(saved, status) and durable
    }
  }

  @folder.save(status_file, json.encode(status) + "\n")
}

internal fn Flash.read(self, area: Area) -> List<u8> {
  claim if succeeds {
    any io.Folder.read(_, name, _) returned bytes { name == area.file_name() and bytes == result }
  }

  @folder.read(area.file_name())
}

internal fn Flash.erase(self, area: Area) {
  claim before io.Folder.remove(_, name, _) { name == area.file_name() }
  claim before io.Folder.save(_, name, _, _, _) { name == area.file_name() }

  // A save would refuse a file that's read-only, as one that's linked to a capsule may be.
  name = area.file_name()
  if @folder.stat(name)?.kind == :file { @folder.remove(name, durable: false) }

  // An empty file has nothing to sync but its name.
  @folder.save(name, [], durable: false)
  @folder.sync()
}

// The area has to be erased first.
internal fn Flash.write(self, area: Area, bytes: [u8]) {
  claim before io.Folder.save(_, name, saved, _, durable) {
    name == area.file_name() and saved == bytes and durable
  }

  claim if succeeds { io.Folder.save returned _ }

  @folder.save(area.file_name(), bytes)
}
