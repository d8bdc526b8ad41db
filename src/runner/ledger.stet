// One device's results. A result counts as reported once its file is here, as 1.json, 2.json and so
// on. Such a file appears whole or not at all, and is never replaced.
import error
import io
import json
import ./history { History }
import ./steps { Report }

internal type Ledger { folder: Path, internal readonly history: History }
  claim every method { @history.reports.starts_with(old @history.reports) }

// Adds the results that are in the folder to a history that has none.
internal fn Ledger.open(folder: Path, take so_far: History) -> Ledger {
  claim if succeeds { result.history.device == old so_far.device }

  io.make_folders(folder)

  // A run that was killed during a save may have left a result that isn't durable yet.
  io.sync(folder)

  loop {
    invariant so_far.device == old so_far.device

    path = path_of(folder, so_far.reports.size + 1)
    report = load(path) else return Ledger { folder, history: so_far }
    if not so_far.allows(report) { fail error.other("{path} doesn't agree with the plan") }
    so_far.add(report)
  }
}

// Reports the result of the next capsule.
internal fn Ledger.add(edit self, report: Report) {
  proved require @history.allows(report)
  claim if succeeds {
    @history.reports == old @history.reports + [report] and io.save_new returned _
  }

  claim if fails { @history == old @history }

  io.save_new(path_of(@folder, @history.reports.size + 1), json.encode(report) + "\n")
  @history.add(report)
}

fn path_of(folder: Path, number: Int) -> Path { "{folder}/{number}.json" }

fn load(path: Path) -> Report? {
  saved = io.read(path) catch io.Error { reason: :missing, .. } { return none }
  json.decode_saved<Report>(saved) catch e { fail error.other("{path} is damaged: {e}") }
}
