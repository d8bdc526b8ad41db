// What the plan lets become of one capsule, when its turn comes.
import protocol/status { Outcome, Phase }
import ./inputs { Capsule, Image }
import ./plan { Device }
import ./updates { Update }

internal data Turn {
  device: read Device,
  running: read Image,  // what the device runs when the turn begins
  update: read Update,
  file: read Capsule,
}

// A skip counts as applied, so the same version isn't enough.
internal fn Turn.must_skip(self) -> Bool {
  @device.skip_installed and @file.bytes == @running.bytes
}

// The image that's active in this phase of the turn, after this many trial boots. Returns none if
// the turn can't have such a phase.
internal fn Turn.image_during(self, phase: Phase, boots: u8) -> Image? {
  match phase {
    :factory => none
    :staged(header) | :applying(header) => if @image_to_stage()?.header == header and boots == 0 {
      @running
    } else {
      none
    }
    :on_trial(previous) => if @running.header == previous { @image_to_try() } else { none }
    :reverting(previous, failure) => if @image_after(:reverted(failure), boots)?.header
        == previous {
      @image_to_try()
    } else {
      none
    }
    :finished(outcome) => @image_after(outcome, boots)
  }
}

// The image that's active if the capsule has this outcome, after this many trial boots. Returns
// none if it can't end so.
internal fn Turn.image_after(self, outcome: Outcome, boots: u8) -> Image? {
  is_possible = if @must_skip() {
    outcome == :skipped and boots == 0
  } else if boots > 0 {
    @can_end_trial(outcome, boots)
  } else {
    match outcome {
      :applied => @device.trial_boots == 0 and not @update.interrupts_apply()
      :rolled_back => @image_to_stage() is not none  // A kill from outside can interrupt any apply.
      :rejected(:downgrade) => @file.content is :intact(_) and @image_to_stage() is none
      :rejected(:malformed(defect)) => @file.content == :damaged(defect)
      :reverted(_) | :skipped => false
    }
  }

  if not is_possible { return none }
  if outcome == :applied { @image_to_stage() } else { @running }
}

// Returns none if the capsule has to be rejected or skipped.
fn Turn.image_to_stage(self) -> Image? {
  image = try @file.image()
  if image.header.version < @running.header.version and not @device.allow_downgrade { return none }
  if @must_skip() { none } else { image }
}

// Returns none unless the capsule gets as far as a trial.
fn Turn.image_to_try(self) -> Image? {
  if @device.trial_boots == 0 or @update.interrupts_apply() { none } else { @image_to_stage() }
}

fn Turn.can_end_trial(self, outcome: Outcome, boots: u8) -> Bool {
  limit = @device.trial_boots
  if @image_to_try() is none or boots > limit { return false }

  // Kills from outside can only spend more boots, and may spend them all.
  planned = @update.planned_trial(limit)
  (outcome == planned.outcome and boots >= planned.boots)
    or (outcome == :reverted(:unconfirmed) and boots == limit)
}
