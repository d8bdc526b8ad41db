// The points at which a plan can cut a device's power.
pub module

import json { Json }
import ./status { Outcome, Status }

pub type Percent = Int where 0 <= it <= 100

// These are in the order that a device reaches them.
pub type Cut =
  | mid_stage           // half of the capsule is staged, and there's no apply record
  | before_apply        // the device has been reset, and the apply hasn't begun
  | after_erase         // the apply has begun, and the spare bank is blank
  | mid_write(Percent)  // that much of the capsule is in the spare bank
  | before_commit       // the spare bank is written and verified, and isn't active
  | after_commit        // the new bank is active, and nobody has been told
  | mid_rollback        // the spare bank is blank again, and the rollback isn't recorded
  | before_confirm      // a trial boot is healthy, and the confirmation isn't recorded
  | after_confirm       // the confirmation is recorded, and nobody has been told
  | mid_revert          // the previous image is verified, and isn't active again

pub Cut is Json

// Whether the cut comes once the apply has begun, and before it's complete.
pub fn Cut.interrupts_apply(self) -> Bool {
  claim every has_trials: Bool {
    result == (@is_due(:staged) and @leaves(has_trials) is :applying)
  }

  self is :after_erase | :mid_write(_) | :before_commit
}

pub fn Cut.is_in_trial(self) -> Bool {
  claim result == (@is_due(:on_trial) or @is_due(:reverting))

  self is :before_confirm | :after_confirm | :mid_revert
}

// How far a device has got with one capsule. The claims of both sides are written in these terms.
pub spec type Progress = unstaged | staged | applying | on_trial | reverting | finished(Outcome)

// What a status record shows of the capsule with this number.
pub spec fn progress_of(status: Status, number: Int) -> Progress {
  if status.number != number { return :unstaged }
  match status.phase {
    :factory => :unstaged
    :staged(_) => :staged
    :applying(_) => :applying
    :on_trial(_) => :on_trial
    :reverting(_, _) => :reverting
    :finished(outcome) => :finished(outcome)
  }
}

// Whether the cut comes during the step that a device takes from there.
pub spec fn Cut.is_due(self, progress: Progress) -> Bool {
  match self {
    :mid_stage => progress is :unstaged
    :before_apply | :after_erase | :mid_write(_) | :before_commit | :after_commit =>
      progress is :staged
    :mid_rollback => progress is :applying
    :before_confirm | :after_confirm => progress is :on_trial  // if that step is a healthy boot
    :mid_revert => progress is :reverting
  }
}

// What a device's record shows after the cut.
pub spec fn Cut.leaves(self, has_trials: Bool) -> Progress {
  match self {
    :mid_stage => :unstaged
    :before_apply => :staged
    :after_erase | :mid_write(_) | :before_commit | :mid_rollback => :applying
    :after_commit => if has_trials { :on_trial } else { :finished(:applied) }
    :before_confirm => :on_trial
    :after_confirm => :finished(:applied)
    :mid_revert => :reverting
  }
}

// Where the first of these cuts is that's due.
pub spec fn first_due(cuts: [Cut], progress: Progress) -> Int? {
  cuts.find_where(cut => cut.is_due(progress))
}
