// One device's results. A result counts as reported once its file is here, as 1.json, 2.json and so
// on. Such a file appears whole or not at all, and is never replaced.
import error
import io
import json
import protocol/owner { ForeignFiles, Owner }
import ./history { History }
import ./steps { Report }

// `folder` is a path inside the run's folder, which is passed to each call as `root`.
internal type Ledger { folder: Text, internal readonly history: History }
  claim every method { @history.reports.starts_with(old @history.reports) }

// Fails if a result has another fingerprint, or isn't in its own device's folder. `ledgers` has
// those folders. This reads every result, even one that's past a gap or whose device isn't planned.
internal fn check_owners(root: io.Folder, ledgers: Str, fingerprint: Str) {
  if not root.exists(ledgers) { return }
  for entry in root.walk(ledgers, _ => true) {
    (device, some(file)) = entry.name.cut('/') else continue
    if file.strip_suffix(".json")?.to_u64() is none { continue }
    report = load(root, "{ledgers}/{entry.name}") else continue
    if report.owner != Owner { fingerprint, device } { fail ForeignFiles { device } }
  }
}

// Adds the results that are in the folder to a history that has none.
internal fn Ledger.open(root: io.Folder, folder: Str, take so_far: History) -> Ledger {
  claim if succeeds {
    result.history.device == old so_far.device and result.history.owner == old so_far.owner
  }

  // Each result is read from its own capsule's file, and the list ends only at a missing one.
  claim if succeeds {
    every index in old so_far.reports.size..result.history.reports.size {
      was_loaded(root, folder, index + 1, result.history.reports[index])
    }
  }

  claim if succeeds {
    result.folder == folder
      and last load(inside, path) returned none
      and inside == root
      and path == path_of(folder, result.history.reports.size + 1)
  }

  loop {
    path = path_of(folder, so_far.reports.size + 1)
    report = load(root, path) else return Ledger { folder, history: so_far }
    if not so_far.allows(report) {
      fail error.other("{root.name_of(path)} doesn't agree with the plan")
    }

    so_far.add(report)
  }
}

// Readies a ledger's folder, once it's known that the run will start.
internal fn prepare(root: io.Folder, folder: Str) {
  root.make_folders(folder)

  // A run that was killed during a save may have left a result that isn't durable yet.
  root.sync(folder)
}

// Reports the result of the next capsule.
internal fn Ledger.add(edit self, root: io.Folder, report: Report) {
  proved require @history.allows(report)
  claim if succeeds { @history.reports == old @history.reports + [report] }

  // It counts only once it's in its own capsule's file, in a form that reads back the same.
  claim if succeeds {
    any io.Folder.save_new(into, path, saved, _, durable) returned _ {
      into == root
        and path == path_of(@folder, @history.reports.size)
        and json.means_as_saved(saved, report)
        and durable
    }
  }

  claim if fails { @history == old @history }

  root.save_new(path_of(@folder, @history.reports.size + 1), encoded(report))
  @history.add(report)
}

fn path_of(folder: Str, number: Int) -> Text { "{folder}/{number}.json" }

fn encoded(report: Report) -> Text {
  claim json.means_as_saved(result, report)

  json.encode(report) + "\n"
}

fn load(root: io.Folder, path: Str) -> Report? {
  claim if succeeds {
    match result {
      some(report) => any io.Folder.read(inside, from, _) returned saved {
        inside == root and from == path and json.means_as_saved(json.unmarked(saved), report)
      }
      none => any io.Folder.read(inside, from, _) failed e {
        inside == root and from == path and e.reason == :missing
      }
    }
  }

  saved = root.read(path) catch io.Error { reason: :missing, .. } { return none }
  json.decode_saved<Report>(saved) catch e {
    fail error.other("{root.name_of(path)} is damaged: {e}")
  }
}

spec fn was_loaded(root: io.Folder, folder: Str, number: Int, report: Report) -> Bool {
  any load(inside, path) returned found {
    inside == root and path == path_of(folder, number) and found == report
  }
}
