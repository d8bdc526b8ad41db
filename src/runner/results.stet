// The text of the results file.
import protocol/status { Outcome }
import ./history { History }
import ./plan { Device }
import ./steps { Report }
import ./updates { Update }

// A device's lines again, for the claims: one for each result, in order, and nothing else.
internal spec fn lines_for(device: Device, reports: [Report]) -> [u8] {
  report = reports.last() else return []
  if reports.size > device.capsules.size { return [] }
  lines_for(device, reports[..reports.size - 1])
    + line_for(device, reports.size, device.capsules[reports.size - 1], report)
}

spec fn line_for(device: Device, number: Int, update: Update, report: Report) -> [u8] {
  word = match report.outcome {
    :applied | :skipped => "applied"
    :rolled_back => "rolled-back"
    :reverted(:unhealthy) => "reverted:unhealthy"
    :reverted(:unconfirmed) => "reverted:unconfirmed"
    :rejected(:downgrade) => "rejected:downgrade"
    :rejected(:malformed(:short_header)) => "rejected:short-header"
    :rejected(:malformed(:bad_magic)) => "rejected:bad-magic"
    :rejected(:malformed(:bad_length)) => "rejected:bad-length"
    :rejected(:malformed(:bad_checksum)) => "rejected:bad-checksum"
  }

  // A rollback is marked unless the plan cuts that apply, a trial unless it took the plan's course,
  // and no other line is.
  is_asked_for = any cut in update.cuts { cut is :after_erase | :mid_write(_) | :before_commit }
  planned = update.course(device.trial_boots)
  is_marked = (report.outcome == :rolled_back and not is_asked_for)
    or (report.boots > 0 and (report.outcome != planned.outcome or report.boots != planned.boots))
  mark = if is_marked { " unplanned" } else { "" }
  boots = if report.boots > 0 { " boots={report.boots}" } else { "" }
  ending = if report.outcome == :skipped { " already" } else { "{boots}{mark}" }
  "{device.name} {number} {update.file} {word} active={report.version}{ending}\n".bytes
}

internal fn lines(so_far: History) -> Text {
  claim result.bytes == lines_for(so_far.device, so_far.reports)

  // No name in a plan can split a line, or forge another.
  claim result.bytes.count_of('\n') == so_far.reports.size

  var text = ""
  for index in 0..so_far.reports.size { text.add(line(so_far, index)) }

  text
}

fn line(so_far: History, index: Size) -> Text {
  require index < so_far.reports.size
  claim result.bytes
    == line_for(so_far.device, index + 1, so_far.device.capsules[index], so_far.reports[index])
  claim result.bytes.count_of('\n') == 1

  report = so_far.reports[index]
  outcome = outcome_text(report.outcome)
  boots = if report.boots > 0 { " boots={report.boots}" } else { "" }
  is_unplanned = so_far.is_unplanned_rollback(index) or so_far.is_unplanned_trial(index)
  mark = if is_unplanned { " unplanned" } else { "" }
  ending = if report.outcome == :skipped { " already" } else { "{boots}{mark}" }
  prove not ending.bytes.has('\n') and not outcome.bytes.has('\n')
  "{line_start(so_far.device, index)}{outcome} active={report.version}{ending}\n"
}

// The part of a line that says which of the plan's capsules it's for.
internal fn line_start(device: Device, index: Size) -> Text {
  require index < device.capsules.size

  "{device.name} {index + 1} {device.capsules[index].file} "
}

internal table outcome_text(outcome: Outcome) -> Str {
  :applied                             => "applied"
  :skipped                             => "applied"
  :rolled_back                         => "rolled-back"
  :reverted(:unhealthy)                => "reverted:unhealthy"
  :reverted(:unconfirmed)              => "reverted:unconfirmed"
  :rejected(:downgrade)                => "rejected:downgrade"
  :rejected(:malformed(:short_header)) => "rejected:short-header"
  :rejected(:malformed(:bad_magic))    => "rejected:bad-magic"
  :rejected(:malformed(:bad_length))   => "rejected:bad-length"
  :rejected(:malformed(:bad_checksum)) => "rejected:bad-checksum"
}
