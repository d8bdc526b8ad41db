// One device's results. A result counts as reported once its file is here, as 1.json, 2.json and so
// on. Such a file appears whole or not at all, and is never replaced.
import error
import io
import json
import protocol/status { Outcome }
import ./plan { Device }
import ./steps { Report }

internal type Ledger { folder: Path, internal readonly reports: List<Report> }
  claim every method { @reports.starts_with(old @reports) }

internal fn Ledger.open(folder: Path) -> Ledger {
  io.make_folders(folder)

  // A run that was killed during a save may have left a result that isn't durable yet.
  io.sync(folder)

  var reports = List<Report>()
  while load(path_of(folder, reports.size + 1)) is some(report) { reports.push(report) }
  Ledger { folder, reports }
}

// Reports the result of the next capsule.
internal fn Ledger.add(edit self, report: Report) {
  claim if succeeds {
    @reports == old @reports + [report] and io.save_new returned _
  }

  claim if fails { @reports == old @reports }

  io.save_new(path_of(@folder, @reports.size + 1), json.encode(report) + "\n")
  @reports.push(report)
}

// The device's lines of the results file.
internal fn Ledger.lines(self, device: Device) -> Text {
  var lines = ""
  for index, update in device.capsules {
    report = @reports.get(index) else break
    outcome = outcome_text(report.outcome)
    lines.add("{device.name} {index + 1} {update.file} {outcome} active={report.version}\n")
  }

  lines
}

internal table outcome_text(outcome: Outcome) -> Str {
  :applied                             => "applied"
  :rolled_back                         => "rolled-back"
  :rejected(:downgrade)                => "rejected:downgrade"
  :rejected(:malformed(:short_header)) => "rejected:short-header"
  :rejected(:malformed(:bad_magic))    => "rejected:bad-magic"
  :rejected(:malformed(:bad_length))   => "rejected:bad-length"
  :rejected(:malformed(:bad_checksum)) => "rejected:bad-checksum"
}

fn path_of(folder: Path, number: Int) -> Path { "{folder}/{number}.json" }

fn load(path: Path) -> Report? {
  saved = io.read(path) catch io.Error { reason: :missing, .. } { return none }
  json.decode_saved<Report>(saved) catch e { fail error.other("{path} is damaged: {e}") }
}
