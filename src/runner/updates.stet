// One capsule of a plan, and the checks that all of its cuts and boots can happen. One that can't
// be reached would make a rehearsal look harsher than it was.
//
// Its list of cuts has two parts, and each has one check. `can_all_happen` checks the install's
// part, which goes the same way on any device, as the list is read. `trial_mistake` checks the
// trial's, which has to wait until the device's `trial_boots` has been read too.
import json { Json }
import protocol/cuts { Cut }
import protocol/messages { Boot }
import ./cut_model { after_cut, can_reach, chains_happen, cuts_made, is_chain }
import ./trial { Trial }

// One capsule to send. Its `file` is relative to the plan's folder.
internal data Update { file: FileName, cuts: Cuts = [], boots: Boots? = none }
Update is Json { null_is_none = false }

type FileName = Text
  where not it.is_empty() and it.bytes.all(byte => byte >= ' '), "must be a file name, on one line"

type Cuts = List<Cut>
  where can_all_happen(parts_of(it).install), "can't all happen, in this order, to one capsule"

type Boots = List<Boot> where not it.is_empty(), "can't be empty"

const always_healthy: [Boot] = [:healthy]

// The install is a capsule's staging, apply and rollback.
data Parts { install: [Cut], trial: [Cut] }

fn parts_of(cuts: [Cut]) -> Parts {
  claim result.install + result.trial == cuts
  claim every cut in result.install { not cut.is_in_trial() }
  claim if result.trial.first() is some(cut) { cut.is_in_trial() }

  start = cuts.find_where(cut => cut.is_in_trial()) else cuts.size
  Parts { install: cuts[..start], trial: cuts[start..] }
}

fn Update.parts(self) -> Parts { parts_of(@cuts) }

internal fn Update.interrupts_apply(self) -> Bool { @cuts.any(cut => cut.interrupts_apply()) }

// What each of its trial boots does. The last entry repeats.
internal fn Update.script(self) -> [Boot] {
  claim result == match @boots {
    some(boots) => boots[..]
    none => [:healthy]
  }

  if @boots is some(boots) { boots } else { always_healthy }
}

internal fn Update.planned_trial(self, trial_boots: u8) -> Trial {
  trial.undisturbed(trial_boots, @script(), @parts().trial)
}

// The position of the cut that this trial boot gets, if it's healthy.
internal fn Update.cut_of_boot(self, trial_boots: u8, boot: u8) -> Size? {
  parts = @parts()
  parts.install.size + try trial.cut_of_boot(trial_boots, @script(), parts.trial, boot)
}

fn can_all_happen(cuts: [Cut]) -> Bool {
  claim result == (cuts_made(:unstaged, cuts) == cuts)

  proof chains_happen(:unstaged, cuts)
  var previous: Cut = :mid_stage  // That cut leaves a capsule as it was at the start.
  for index, cut in cuts {
    invariant is_chain(:unstaged, cuts[..index])
    invariant previous == if index == 0 { :mid_stage } else { cuts[index - 1] }

    if not can_follow(previous, cut) { return false }
    previous = cut
  }

  true
}

fn can_follow(previous: Cut, next: Cut) -> Bool {
  claim result == can_reach(after_cut(previous), next)

  if next.is_in_trial() { return false }
  match previous {
    :mid_stage => next is not :mid_rollback
    :before_apply => next is not :mid_stage | :mid_rollback
    :after_erase | :mid_write(_) | :before_commit | :mid_rollback => next is :mid_rollback
    :after_commit | :before_confirm | :after_confirm | :mid_revert => false
  }
}

// What's wrong with a capsule that asks for more of a trial than it gets.
internal table TrialMistake | field: Str | reason: LogLine {
  boots_without_trial       | "boots"    | "need a device with trial_boots, and no cut inside the apply"
  cuts_without_trial        | "cuts"     | "can't all happen without trial_boots, or with a cut inside the apply"
  unreached_boots           | "boots"    | "can't all happen before the trial is over"
  unreached_cuts            | "cuts"     | "can't all happen, in this order, in this capsule's trial"
}

internal fn Update.trial_mistake(self, trial_boots: u8) -> TrialMistake? {
  claim (result is none) == @is_sound(trial_boots)

  if trial_boots == 0 or @interrupts_apply() {
    if @boots is not none { return :boots_without_trial }
    return if @parts().trial.is_empty() { none } else { :cuts_without_trial }
  }

  planned = @planned_trial(trial_boots)
  if not planned.makes_every_cut { return :unreached_cuts }
  if planned.boots < @script().size { :unreached_boots } else { none }
}

// The rest is for the claims.

// Whether its cuts and each entry of its boots all happen, in order, if it isn't rejected or
// skipped.
internal spec fn Update.is_sound(self, trial_boots: Int) -> Bool {
  parts = @parts()
  cuts_made(:unstaged, parts.install) == parts.install
    and if trial_boots > 0 and not @interrupts_apply() {
      @course(trial_boots).cuts == parts.trial and @course(trial_boots).boots >= @script().size
    } else {
      parts.trial.is_empty() and @boots is none
    }
}

internal spec fn Update.course(self, trial_boots: Int) -> trial.Course {
  trial.course(trial_boots, @script(), 0, @parts().trial)
}
