// Settles the results file at the end of a run.
import logging
import ./results
import ./session { Session }
import ./workspace { Workspace }

// Writes the file, unless that would take a capsule's line from it.
internal fn settle(place: Workspace, sessions: [Session]) {
  if would_lose_a_line(place, sessions) {
    logging.warn("results kept")
  } else {
    // The file is made afresh from the ledgers, so no run can repeat a line that another wrote.
    place.save_results(results_text(sessions))
  }
}

// Whether the file has a line for one of the plan's capsules that has no result now.
fn would_lose_a_line(place: Workspace, sessions: [Session]) -> Bool {
  // Then the old file doesn't matter, and needn't be readable.
  if sessions.all(each => each.history().is_complete()) { return false }

  text = place.load_results()
  lines = text.split('\n').list().sorted()
  for each in sessions {
    so_far = each.history()
    for index in so_far.reports.size..so_far.capsules.size {
      if has_line_starting(lines, results.line_start(so_far.device, index)) { return true }
    }
  }

  false
}

fn has_line_starting(sorted_lines: [[u8]], start: [u8]) -> Bool {
  nearest = sorted_lines.get(sorted_lines.partition_point(line => line < start))
  nearest is some(line) and line.starts_with(start)
}

fn results_text(sessions: [Session]) -> Text {
  claim result.bytes == file_for(sessions)
  claim result.bytes.count_of('\n') == sessions.sum(each => each.history().reports.size)

  var text = ""
  for each in sessions { text.add(results.lines(each.history())) }

  text
}

internal spec fn file_for(sessions: [Session]) -> [u8] {
  sessions.flat_map(each => results.lines_for(each.history().device, each.history().reports))
}
