// One device's part of the plan, and its results so far.
//
// A run believes what's in its folder only if it was made for this rehearsal and this device, and
// the plan could have left it there.
import capsule { Digest, Header }
import protocol/owner { Owner }
import protocol/status { Outcome, Phase, Status }
import ./inputs { Capsule }
import ./plan { Device }
import ./steps { Report }
import ./trial

internal type History {
  internal readonly device: Device,
  internal readonly owner: Owner,
  internal readonly capsules: List<Capsule>,  // the file of each of the device's updates
  internal readonly reports: List<Report>,
  internal readonly running: Header,           // the image that those results leave active
  internal readonly running_capsule: Capsule,  // and all of that image
}
  claim @reports.size <= @capsules.size == @device.capsules.size
  claim plan.has_sound_capsules(@device)
  claim @running.version == version_before(@device, @reports, @reports.size)
  claim capsule.is_intact(@running_capsule.bytes.value)
    and capsule.has_header(@running_capsule.bytes.value, @running)
  claim @running_capsule.bytes.value == bytes_after(@device, @capsules, @reports)
  claim every method { @reports.starts_with(old @reports) }
  claim every method { @device == old @device and @capsules == old @capsules }
  claim every method { @owner == old @owner }

  // No result is from another plan, other capsules or another device.
  claim @owner.device == @device.name
  claim every report in @reports { report.owner == @owner }

  // The version never falls unless the plan allows it.
  claim every index, report in @reports {
    @device.allow_downgrade or report.version >= version_before(@device, @reports, index)
  }

  // Only an intact capsule is applied, and none that the plan interrupts. Nothing else changes the
  // version.
  claim every index, report in @reports {
    if report.outcome == :applied {
      @capsules[index].content is :intact(image)
        and report.version == image.version
        and not @device.capsules[index].cuts.any(cut => cut.interrupts_apply())
    } else {
      report.version == version_before(@device, @reports, index)
    }
  }

  // A capsule is rejected exactly when it's damaged or a forbidden downgrade.
  claim every index, report in @reports {
    match @capsules[index].content {
      :damaged(defect) => report.outcome == :rejected(:malformed(defect))
      :intact(image) => if @device.allow_downgrade
          or image.version >= version_before(@device, @reports, index) {
        report.outcome is :applied | :rolled_back | :reverted(_) | :skipped
      } else {
        report.outcome == :rejected(:downgrade)
      }
    }
  }

  // A capsule is skipped exactly when the plan allows that and the device is running it, whole.
  claim every index, report in @reports {
    (report.outcome == :skipped)
      == (@device.skip_installed
        and @capsules[index].bytes.value == bytes_after(@device, @capsules, @reports[..index]))
  }

  // On a device with trials, each image that became active has had one, within its limit.
  claim every report in @reports {
    if @device.trial_boots > 0 and report.outcome is :applied | :reverted(_) {
      1 <= report.boots <= @device.trial_boots
    } else {
      report.boots == 0 and report.outcome is not :reverted(_)
    }
  }

  // A trial ends only as its last boot calls for, or with no boots left.
  claim every index, report in @reports {
    if report.boots > 0 {
      last = trial.scripted(@device.capsules[index].script(), report.boots)
      match report.outcome {
        :applied => last == :healthy
        :reverted(:unhealthy) => last == :unhealthy
        else => report.boots == @device.trial_boots
      }
    }
  }

// The version that a device runs when its capsule at `index` has its turn.
spec fn version_before(device: Device, reports: [Report], index: Int) -> Int {
  if 1 <= index <= reports.size { reports[index - 1].version } else { device.version }
}

// The image that a device runs after these results: the last to be applied, or else the factory's.
spec fn bytes_after(device: Device, capsules: [Capsule], reports: [Report]) -> [u8] {
  report = reports.last() else return capsule.pack(device.version, []) else []
  if report.outcome == :applied and capsules.get(reports.size - 1) is some(applied) {
    return applied.bytes.value
  }

  bytes_after(device, capsules, reports[..reports.size - 1])
}

internal fn History.new(fingerprint: Str, device: Device, take capsules: List<Capsule>) -> History {
  require capsules.size == device.capsules.size
  proved require plan.has_sound_capsules(device)

  owner = Owner { fingerprint, device: device.name }
  (running, bytes) = device.factory(owner).image()
  History { device, owner, capsules, reports: [], running, running_capsule: Capsule.new(bytes) }
}

internal fn History.is_complete(self) -> Bool { @reports.size == @capsules.size }

// Whether the plan could lead to this result for the next capsule.
internal fn History.allows(self, report: Report) -> Bool {
  report.owner == @owner
    and @image_after(report.outcome, report.boots) is some(image)
    and image.version == report.version
}

internal fn History.add(edit self, report: Report) {
  proved require @allows(report)
  claim @reports == old @reports + [report]

  @running = @image_after(report.outcome, report.boots) else panic("the result is allowed")
  if report.outcome == :applied { @running_capsule = @capsules[@reports.size] }
  @reports.push(report)
}

// Whether the result at `index` is a rollback that none of its capsule's cuts called for.
internal fn History.is_unplanned_rollback(self, index: Size) -> Bool {
  require index < @reports.size

  @reports[index].outcome == :rolled_back and not @device.capsules[index].interrupts_apply()
}

// Whether the result at `index` is a trial that didn't end as it would have if left undisturbed.
internal fn History.is_unplanned_trial(self, index: Size) -> Bool {
  require index < @reports.size

  report = @reports[index]
  if report.boots == 0 { return false }
  planned = @device.capsules[index].planned_trial(@device.trial_boots)
  report.outcome != planned.outcome or report.boots != planned.boots
}

// Whether the plan and these results could have left a device with this status record.
internal fn History.agrees_with(self, status: Status) -> Bool {
  claim if result {
    status.owner == @owner
      and status.allow_downgrade == @device.allow_downgrade
      and status.trial_boots == @device.trial_boots
      and status.skip_installed == @device.skip_installed
  }

  // If the record is of a capsule that has a result, the two say the same.
  claim if result and 1 <= status.number <= @reports.size {
    status.phase == :finished(@reports[status.number - 1].outcome)
      and status.active.version == @reports[status.number - 1].version
      and status.boots == @reports[status.number - 1].boots
  }

  // The device has taken on no image but the plan's.
  claim if result {
    if status.number > @reports.size and status.phase == :finished(:applied) {
      @is_next(status.active)
    } else {
      status.kept_image() == @running
    }
  }

  claim if result and status.phase is :staged(image) | :applying(image) { @is_next(image) }
  claim if result and status.phase is :on_trial(_) | :reverting(_, _) { @is_next(status.active) }

  if status.owner != @owner or status.settings() != @device.settings() { return false }
  if status.number == @reports.size {
    phase: Phase = if @reports.last() is some(last) { :finished(last.outcome) } else { :factory }
    boots = @reports.last()?.boots else 0
    return status.phase == phase and status.active == @running and status.boots == boots
  }

  if status.number - 1 != @reports.size { return false }
  match status.phase {
    :factory => false
    :staged(image) | :applying(image) =>
      status.active == @running and @image_to_stage() == image and status.boots == 0
    :on_trial(previous) => previous == @running and @image_to_try() == status.active
    :reverting(previous, failure) => @image_after(:reverted(failure), status.boots) == previous
      and @image_to_try() == status.active
    :finished(outcome) => @image_after(outcome, status.boots) == status.active
  }
}

// The digest of what should be in the active bank of a device with this record.
internal fn History.active_digest(self, status: Status) -> Digest {
  has_switched = status.number > @reports.size
    and status.phase is :on_trial(_) | :reverting(_, _) | :finished(:applied)
  if has_switched { @capsules[@reports.size].digest } else { @running_capsule.digest }
}

// Whether the next capsule's file is intact, and has this header.
internal spec fn History.is_next(self, image: Header) -> Bool {
  @capsules.get(@reports.size) is some(next)
    and capsule.is_intact(next.bytes.value)
    and capsule.has_header(next.bytes.value, image)
}

internal spec fn History.next_digest(self) -> Digest? {
  capsule.digest_of((try @capsules.get(@reports.size)).bytes.value)
}

// Whether the device is to skip the next capsule. That counts as applied, so the same version isn't
// enough.
internal fn History.must_skip(self) -> Bool {
  @device.skip_installed
    and @capsules.get(@reports.size) is some(next)
    and next.bytes == @running_capsule.bytes
}

// Returns none if there's no next capsule, or if it has to be rejected or skipped.
fn History.image_to_stage(self) -> Header? {
  :intact(image) = (try @capsules.get(@reports.size)).content else return none
  if image.version < @running.version and not @device.allow_downgrade { return none }
  if @must_skip() { none } else { image }
}

// Returns none unless the next capsule gets as far as a trial.
fn History.image_to_try(self) -> Header? {
  if @device.trial_boots == 0 or (try @device.capsules.get(@reports.size)).interrupts_apply() {
    return none
  }

  @image_to_stage()
}

// The image that's active if the next capsule has this outcome, after this many trial boots.
// Returns none if it can't end so.
fn History.image_after(self, outcome: Outcome, boots: u8) -> Header? {
  content = (try @capsules.get(@reports.size)).content
  is_possible = if @must_skip() {
    outcome == :skipped and boots == 0
  } else if boots > 0 {
    @can_end_trial(outcome, boots)
  } else {
    match outcome {
      :applied =>
        @device.trial_boots == 0 and not @device.capsules[@reports.size].interrupts_apply()
      :rolled_back => @image_to_stage() is not none  // A kill from outside can interrupt any apply.
      :rejected(:downgrade) => content is :intact(_) and @image_to_stage() is none
      :rejected(:malformed(defect)) => content == :damaged(defect)
      :reverted(_) | :skipped => false
    }
  }

  if not is_possible { return none }
  if outcome == :applied { @image_to_stage() } else { @running }
}

fn History.can_end_trial(self, outcome: Outcome, boots: u8) -> Bool {
  limit = @device.trial_boots
  if @image_to_try() is none or boots > limit { return false }

  // Kills from outside can only spend more boots, and may spend them all.
  planned = @device.capsules[@reports.size].planned_trial(limit)
  (outcome == planned.outcome and boots >= planned.boots)
    or (outcome == :reverted(:unconfirmed) and boots == limit)
}
