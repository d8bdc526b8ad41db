// Decides what to do next with a device.
//
// It goes by the device's status record and the number of results that have been reported. Both are
// on disk, so the answer is the same after a crash of the simulator, of the runner, or of both.
import json { Json }
import protocol/cuts { Cut, first_due }
import protocol/messages { Action }
import protocol/owner { Owner }
import protocol/status { Outcome, Status }

// A capsule's result, with the version that the device was running afterward. One that was saved
// before results had owners has none. `boots` is what its trial spent, or 0 if it had no trial.
internal data Report { outcome: Outcome, version: u32, owner: Owner? = none, boots: u8 = 0 }
Report is Json { is_saved = true }

// What a status record says about the first capsule that has no result yet.
internal type Verdict =
  | not_staged
  | never_began
  | must_roll_back
  | on_trial
  | must_revert
  | completed(Outcome)

internal type Step =
  | stage
  | reset
  | apply
  | roll_back
  | count_boot
  | run_image
  | revert
  | report(Report)
  | finish

// Returns none if the record is about some other capsule, which no crash can cause.
internal fn verdict(status: Status, reported: Size) -> Verdict? {
  if status.number == reported and status.is_idle() { return :not_staged }
  if status.number - 1 != reported { return none }
  match status.phase {
    :factory => none
    :staged(_) => :never_began
    :applying(_) => :must_roll_back
    :on_trial(_) => :on_trial
    :reverting(_, _) => :must_revert
    :finished(outcome) => :completed(outcome)
  }
}

// Whether the record is of one of the plan's capsules, and is neither ahead of the results nor
// behind them.
internal fn is_in_step(status: Status, reported: Size, planned: Size) -> Bool {
  status.number <= planned and verdict(status, reported) is not none
}

// `has_just_booted` is true if the device has done nothing since its launch. Returns none if the
// device is out of step with the results or the plan.
internal fn next_step(
  status: Status,
  reported: Size,
  planned: Size,
  has_just_booted: Bool,
) -> Step? {
  // A result is reported only for the capsule that's next, and as the device recorded it.
  claim if result is some(:report(report)) {
    status.number == reported + 1
      and status.number <= planned
      and status.phase == :finished(report.outcome)
      and report.version == status.active.version
      and report.owner == status.owner
      and report.boots == status.boots
  }

  // No result is lost. Staging overwrites the last outcome, so that has to be reported first.
  claim (result == :stage) == (status.is_idle() and status.number == reported < planned)
  claim (result == :finish) == (status.is_idle() and status.number == reported == planned)
  claim if status.number == reported + 1 <= planned and status.phase is :finished(_) {
    result is some(:report(_)) or (result == :reset and not has_just_booted)
  }

  // An interrupted apply is rolled back, and never resumed.
  claim if status.number == reported + 1 <= planned and status.phase is :applying(_) {
    result == :roll_back
  }

  // An image that has failed is reverted, and gets no further boot.
  claim if status.number == reported + 1 <= planned and status.phase is :reverting(_, _) {
    result == :revert
  }

  // Each launch of an image that's on trial begins with a count.
  claim if status.number == reported + 1 <= planned and status.phase is :on_trial(_) {
    (result == :count_boot) == has_just_booted
  }

  // There's no reset without an apply record, and no apply or `applied` without a reset.
  claim if result == :reset {
    status.phase is :staged(_) | :finished(:applied)
      or (status.phase is :on_trial(_) and status.boots == 0)
  }

  claim if result == :apply { has_just_booted and status.phase is :staged(_) }
  claim if result is some(:report(report)) and report.outcome == :applied { has_just_booted }

  if not is_in_step(status, reported, planned) { return none }
  match try verdict(status, reported) {
    :not_staged => if reported == planned { :finish } else { :stage }
    :never_began => if has_just_booted { :apply } else { :reset }
    :must_roll_back => :roll_back
    :on_trial if has_just_booted => :count_boot

    // It has just completed its apply, or else counted a boot.
    :on_trial => if status.boots == 0 { :reset } else { :run_image }
    :must_revert => :revert
    :completed(:applied) if not has_just_booted => :reset
    :completed(outcome) => :report(Report {
      outcome,
      version: status.active.version,
      owner: status.owner,
      boots: status.boots,
    })
  }
}

// Finds the position of the first of these cuts that comes during this action. A trial boot has
// none here, since its cut goes by its number.
internal fn find_cut(action: Action, cuts: [Cut]) -> Size? {
  claim result
    == if action.starts_from() is :on_trial { none } else { first_due(cuts, action.starts_from()) }

  cuts.find_where(cut => match cut {
    :mid_stage => action is :stage(_, _)
    :before_apply | :after_erase | :mid_write(_) | :before_commit | :after_commit =>
      action is :apply(_)
    :mid_rollback => action is :roll_back
    :before_confirm | :after_confirm => false
    :mid_revert => action is :revert(_)
  })
}
