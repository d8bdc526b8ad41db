// A device's status record, and every way in which it may change. Each capsule takes one path:
//
//     stage ──> staged ──> applying ──> finished(applied)
//                              └──────> finished(rolled_back)
//     reject ─────────────────────────> finished(rejected)
//
// A device that skips what's installed takes this one for a capsule that it's already running:
//
//     skip ───────────────────────────> finished(skipped)
//
// On a device with trials, an apply that completes goes on like this:
//
//     applying ──> on_trial ──────────────────> finished(applied)
//                     └──────> reverting ─────> finished(reverted)
//
// One record holds both the active bank and the outcome, so no power cut can part the two.
pub module

import capsule { Defect, Header }
import json { Json }
import ./owner { Owner }
import ./settings { Settings }

pub type Bank = a | b
pub type Rejection = malformed(Defect) | downgrade
pub type Failure = unhealthy | unconfirmed
pub type Outcome = applied | rolled_back | rejected(Rejection) | reverted(Failure) | skipped

// How far the latest capsule has got. `staged` is its apply record. During a trial, the new image
// is the active one, and `previous` is in the spare bank.
pub type Phase =
  | factory
  | staged(Header)
  | applying(Header)
  | on_trial(previous: Header)
  | reverting(previous: Header, failure: Failure)
  | finished(Outcome)

pub Outcome is Json

// A step that the record's phase or capsule number doesn't allow.
pub data OutOfOrder {}

OutOfOrder is Shown {
  fn text(self) -> LogLine { "the status record doesn't allow that step now" }
}

// The fields have the names and the order that they're saved with. Renaming one by `as` would
// change the message for a damaged record, so other modules get the plan's names from `settings`.
pub type Status {
  allows_downgrade: Bool,
  pub readonly active: Header,
  pub readonly active_bank: Bank,
  pub readonly number: Size,  // the latest capsule's position in the plan, counting from 1
  pub readonly phase: Phase,
  pub readonly owner: Owner? = none,  // none if no run made it, or one from before this was saved
  pub readonly trial_boots: u8 = 0,
  pub readonly boots: u8 = 0,  // how many of those the latest capsule has spent
  skips_installed: Bool = false,
}
  claim if @phase is :staged(image) | :applying(image) {
    @allows_downgrade or image.version >= @active.version
  }

  claim if @phase is :on_trial(previous) | :reverting(previous, _) {
    @allows_downgrade or @active.version >= previous.version
  }

  // The version never falls without leave, and nothing grants that after the factory. A revert
  // isn't a fall, since an image counts only once its trial is over.
  claim every method {
    @allows_downgrade or @kept_image().version >= (old self).kept_image().version
  }
  claim every method { @allows_downgrade == old @allows_downgrade }

  claim every method { @owner == old @owner }

  claim @skips_installed or @phase != :finished(:skipped)
  claim every method { @skips_installed == old @skips_installed }

  // The active image changes only in the steps that complete an apply or a revert.
  claim every method {
    (@active == old @active and @active_bank == old @active_bank)
      or (old @phase == :applying(@active)
        and @phase == if @trial_boots == 0 { :finished(:applied) } else { :on_trial(old @active) })
      or (@phase is :finished(:reverted(failure)) and old @phase == :reverting(@active, failure))
  }

  // The device lets go of its previous image only in the step that records `applied`.
  claim every method {
    (@kept_image() == (old self).kept_image() and @kept_bank() == (old self).kept_bank())
      or (old @phase is :applying(_) | :on_trial(_) and @phase == :finished(:applied))
  }

  // An image has only so many boots, and gets none back.
  claim @boots <= @trial_boots
  claim every method { @trial_boots == old @trial_boots }
  claim every method { @number != old @number or @boots >= old @boots }

  // Nothing saves an image that has failed.
  claim every method {
    if old @phase is :reverting(_, failure) {
      self == old self or @phase == :finished(:reverted(failure))
    }
  }

  // A capsule has one outcome: once that's recorded, it stands until the next capsule comes.
  claim every method {
    if old @is_idle() {
      self == old self or @number == old @number + 1
    } else {
      @number == old @number
    }
  }

pub Status is Json { is_saved = true }
pub Status is Equal

pub fn Status.from_factory(image: Header, settings: Settings, owner: Owner?) -> Status {
  claim result.settings() == settings

  Status {
    allows_downgrade: settings.allow_downgrade,
    active: image,
    active_bank: :a,
    number: 0,
    phase: :factory,
    owner,
    trial_boots: settings.trial_boots,
    skips_installed: settings.skip_installed,
  }
}

pub fn Status.settings(self) -> Settings {
  claim result.allow_downgrade == @allows_downgrade
    and result.trial_boots == @trial_boots
    and result.skip_installed == @skips_installed

  Settings {
    allow_downgrade: @allows_downgrade,
    trial_boots: @trial_boots,
    skip_installed: @skips_installed,
  }
}

// The image that the device is left with unless the latest capsule goes on to be applied.
pub spec fn Status.kept_image(self) -> Header {
  if @phase is :on_trial(previous) | :reverting(previous, _) { previous } else { @active }
}

pub spec fn Status.kept_bank(self) -> Bank {
  if @phase is :on_trial(_) | :reverting(_, _) { @spare_bank() } else { @active_bank }
}

pub fn Status.is_idle(self) -> Bool { @phase is :factory | :finished(_) }

pub fn Status.spare_bank(self) -> Bank {
  claim result != @active_bank

  if @active_bank is :a { :b } else { :a }
}

// Takes in the next capsule, which is then either staged or rejected.
pub fn Status.receive(edit self, number: Size, bytes: [u8]) fails OutOfOrder {
  claim succeeds == (old @is_idle() and number == old @number + 1)
  claim if succeeds {
    @number == number and @boots == 0 and match @phase {
      :staged(image) => capsule.is_intact(bytes) and capsule.has_header(bytes, image)
      :finished(:rejected(:malformed(_))) => not capsule.is_intact(bytes)
      :finished(:rejected(:downgrade)) => not @allows_downgrade
        and capsule.is_intact(bytes)
        and capsule.parse(bytes).version < @active.version
      else => false
    }
  }

  if not @is_idle() or number - 1 != @number { fail OutOfOrder {} }
  @phase = @first_phase(bytes)
  (@number, @boots) = (number, 0)
}

fn Status.first_phase(self, bytes: [u8]) -> Phase {
  image = capsule.parse(bytes) catch defect { return :finished(:rejected(:malformed(defect))) }
  if image.version < @active.version and not @allows_downgrade {
    return :finished(:rejected(:downgrade))
  }

  :staged(image)
}

// Whether the capsule that was just received has the active image's header, on a device that skips
// what's installed. Only their bytes can tell whether the two are the same.
pub fn Status.may_skip(self) -> Bool { @skips_installed and @phase == :staged(@active) }

pub fn Status.skip(edit self) fails OutOfOrder {
  claim succeeds == (old self).may_skip()
  claim if succeeds { @phase == :finished(:skipped) and @boots == old @boots }

  if not @may_skip() { fail OutOfOrder {} }
  @phase = :finished(:skipped)
}

// Returns the image that's to be written.
pub fn Status.begin_apply(edit self) -> Header fails OutOfOrder {
  claim succeeds == (old @phase is :staged(_))
  claim if succeeds {
    old @phase == :staged(result) and @phase == :applying(result)
  }

  :staged(image) = @phase else fail OutOfOrder {}
  @phase = :applying(image)
  image
}

pub fn Status.commit(edit self) fails OutOfOrder {
  claim succeeds == (old @phase is :applying(_))
  claim if succeeds {
    @phase == (if @trial_boots == 0 { :finished(:applied) } else { :on_trial(old @active) })
      and @active_bank != old @active_bank
      and @boots == old @boots
  }

  :applying(image) = @phase else fail OutOfOrder {}
  phase: Phase = if @trial_boots == 0 { :finished(:applied) } else { :on_trial(@active) }
  self = Status { ..self, active: image, active_bank: @spare_bank(), phase }
}

pub fn Status.roll_back(edit self) fails OutOfOrder {
  claim succeeds == (old @phase is :applying(_))
  claim if succeeds { @phase == :finished(:rolled_back) }

  if @phase is not :applying(_) { fail OutOfOrder {} }
  @phase = :finished(:rolled_back)
}

// Spends one of the trial's boots. If none is left, the image has failed.
pub fn Status.count_boot(edit self) fails OutOfOrder {
  claim succeeds == (old @phase is :on_trial(_))
  claim if succeeds {
    if old @boots < @trial_boots {
      @phase is :on_trial(_) and @boots == old @boots + 1
    } else {
      @phase is :reverting(_, :unconfirmed) and @boots == @trial_boots
    }
  }

  :on_trial(previous) = @phase else fail OutOfOrder {}
  if @boots < @trial_boots { @boots += 1 } else { @phase = :reverting(previous, :unconfirmed) }
}

pub fn Status.confirm(edit self) fails OutOfOrder {
  claim succeeds == (old @phase is :on_trial(_) and old @boots > 0)
  claim if succeeds { @phase == :finished(:applied) and @boots == old @boots }

  if @phase is not :on_trial(_) or @boots == 0 { fail OutOfOrder {} }
  @phase = :finished(:applied)
}

pub fn Status.mark_unhealthy(edit self) fails OutOfOrder {
  claim succeeds == (old @phase is :on_trial(_) and old @boots > 0)
  claim if succeeds { @phase is :reverting(_, :unhealthy) and @boots == old @boots }

  :on_trial(previous) = @phase else fail OutOfOrder {}
  if @boots == 0 { fail OutOfOrder {} }
  @phase = :reverting(previous, :unhealthy)
}

pub fn Status.revert(edit self) fails OutOfOrder {
  claim succeeds == (old @phase is :reverting(_, _))
  claim if succeeds { @phase is :finished(:reverted(_)) and @boots == old @boots }

  :reverting(previous, failure) = @phase else fail OutOfOrder {}
  phase = Phase.finished(:reverted(failure))
  self = Status { ..self, active: previous, active_bank: @spare_bank(), phase }
}
