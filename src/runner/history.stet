// One device's part of the plan, and its results so far.
//
// A run believes what's in its folder only if it was made for this rehearsal and this device, and
// the plan could have left it there.
import capsule { Digest, Header }
import protocol/owner { Owner }
import protocol/status { Phase, Status }
import ./inputs { Capsule, Image }
import ./plan { Device }
import ./steps { Report }
import ./trial
import ./turn { Turn }

internal type History {
  internal readonly device: Device,
  internal readonly owner: Owner,
  internal readonly capsules: List<Capsule>,  // the file of each of the device's updates
  internal readonly reports: List<Report>,
  internal readonly running: Image,  // what those results leave active
}
  claim @reports.size <= @capsules.size == @device.capsules.size
  claim plan.has_sound_capsules(@device)
  claim @running.header.version == version_before(@device, @reports, @reports.size)
  claim @running.bytes.value == bytes_after(@device, @capsules, @reports)
  claim every method { @reports.starts_with(old @reports) }
  claim every method { @device == old @device and @capsules == old @capsules }
  claim every method { @owner == old @owner }

  // No result is from another plan, other capsules or another device.
  claim @owner.device == @device.name
  claim every report in @reports { report.owner == @owner }

  // The version never falls unless the plan allows it.
  claim every index, report in @reports {
    @device.allow_downgrade or report.version >= version_before(@device, @reports, index)
  }

  // Only an intact capsule is applied, and none that the plan interrupts. Nothing else changes the
  // version.
  claim every index, report in @reports {
    if report.outcome == :applied {
      @capsules[index].content is :intact(image)
        and report.version == image.version
        and not @device.capsules[index].cuts.any(cut => cut.interrupts_apply())
    } else {
      report.version == version_before(@device, @reports, index)
    }
  }

  // A capsule is rejected exactly when it's damaged or a forbidden downgrade.
  claim every index, report in @reports {
    match @capsules[index].content {
      :damaged(defect) => report.outcome == :rejected(:malformed(defect))
      :intact(image) => if @device.allow_downgrade
          or image.version >= version_before(@device, @reports, index) {
        report.outcome is :applied | :rolled_back | :reverted(_) | :skipped
      } else {
        report.outcome == :rejected(:downgrade)
      }
    }
  }

  // A capsule is skipped exactly when the plan allows that and the device is running it, whole.
  claim every index, report in @reports {
    (report.outcome == :skipped)
      == (@device.skip_installed
        and @capsules[index].bytes.value == bytes_after(@device, @capsules, @reports[..index]))
  }

  // On a device with trials, each image that became active has had one, within its limit.
  claim every report in @reports {
    if @device.trial_boots > 0 and report.outcome is :applied | :reverted(_) {
      1 <= report.boots <= @device.trial_boots
    } else {
      report.boots == 0 and report.outcome is not :reverted(_)
    }
  }

  // A trial ends only as its last boot calls for, or with no boots left.
  claim every index, report in @reports {
    if report.boots > 0 {
      last = trial.scripted(@device.capsules[index].script(), report.boots)
      match report.outcome {
        :applied => last == :healthy
        :reverted(:unhealthy) => last == :unhealthy
        else => report.boots == @device.trial_boots
      }
    }
  }

// The version that a device runs when its capsule at `index` has its turn.
spec fn version_before(device: Device, reports: [Report], index: Int) -> Int {
  if 1 <= index <= reports.size { reports[index - 1].version } else { device.version }
}

// The image that a device runs after these results: the last to be applied, or else the factory's.
spec fn bytes_after(device: Device, capsules: [Capsule], reports: [Report]) -> [u8] {
  report = reports.last() else return capsule.pack(device.version, []) else []
  if report.outcome == :applied and capsules.get(reports.size - 1) is some(applied) {
    return applied.bytes.value
  }

  bytes_after(device, capsules, reports[..reports.size - 1])
}

internal fn History.new(fingerprint: Str, device: Device, take capsules: List<Capsule>) -> History {
  require capsules.size == device.capsules.size
  proved require plan.has_sound_capsules(device)

  owner = Owner { fingerprint, device: device.name }
  (_, bytes) = device.factory(owner).image()
  running = Capsule.new(bytes).image() else panic("the factory's image is intact")
  History { device, owner, capsules, reports: [], running }
}

internal fn History.is_complete(self) -> Bool { @reports.size == @capsules.size }

// The turn of the first capsule that has no result, if there is one.
internal fn History.turn(self) -> Turn? {
  next = @reports.size
  if next == @capsules.size { return none }
  Turn { device: @device, running: @running, update: @device.capsules[next], file: @capsules[next] }
}

// Whether the plan could lead to this result for the next capsule.
internal fn History.allows(self, report: Report) -> Bool {
  report.owner == @owner
    and @image_after(report) is some(image)
    and image.header.version == report.version
}

internal fn History.add(edit self, report: Report) {
  proved require @allows(report)
  claim @reports == old @reports + [report]

  @running = @image_after(report) else panic("the result is allowed")
  @reports.push(report)
}

fn History.image_after(self, report: Report) -> Image? {
  (try @turn()).image_after(report.outcome, report.boots)
}

// Whether the result at `index` is a rollback that none of its capsule's cuts called for.
internal fn History.is_unplanned_rollback(self, index: Size) -> Bool {
  require index < @reports.size

  @reports[index].outcome == :rolled_back and not @device.capsules[index].interrupts_apply()
}

// Whether the result at `index` is a trial that didn't end as it would have if left undisturbed.
internal fn History.is_unplanned_trial(self, index: Size) -> Bool {
  require index < @reports.size

  report = @reports[index]
  if report.boots == 0 { return false }
  planned = @device.capsules[index].planned_trial(@device.trial_boots)
  report.outcome != planned.outcome or report.boots != planned.boots
}

// The image that has to be in the active bank of a device with this status record. Returns none if
// the plan and these results couldn't have left such a record.
internal fn History.active_image(self, status: Status) -> Image? {
  spec agrees = result is not none
  claim if agrees {
    status.owner == @owner
      and status.settings().allow_downgrade == @device.allow_downgrade
      and status.trial_boots == @device.trial_boots
      and status.settings().skip_installed == @device.skip_installed
  }

  // If the record is of a capsule that has a result, the two say the same.
  claim if agrees and 1 <= status.number <= @reports.size {
    status.phase == :finished(@reports[status.number - 1].outcome)
      and status.active.version == @reports[status.number - 1].version
      and status.boots == @reports[status.number - 1].boots
  }

  // The device has taken on no image but the plan's.
  claim if result is some(active) {
    if status.number > @reports.size and status.phase == :finished(:applied) {
      @is_next(status.active) and active.digest == @next_digest()
    } else {
      status.kept_image() == @running.header
    }
  }

  claim if agrees and status.phase is :staged(image) | :applying(image) { @is_next(image) }
  claim if agrees and status.phase is :on_trial(_) | :reverting(_, _) { @is_next(status.active) }

  if status.owner != @owner or status.settings() != @device.settings() { return none }
  active = if status.number - 1 == @reports.size {
    try (try @turn()).image_during(status.phase, status.boots)
  } else if @ends_with(status) {
    @running
  } else {
    return none
  }

  if active.header == status.active { active } else { none }
}

// Whether the record is of the latest result, or is the factory's if there's none.
fn History.ends_with(self, status: Status) -> Bool {
  phase: Phase = if @reports.last() is some(last) { :finished(last.outcome) } else { :factory }
  boots = @reports.last()?.boots else 0
  status.number == @reports.size and status.phase == phase and status.boots == boots
}

// Whether the next capsule's file is intact, and has this header.
internal spec fn History.is_next(self, image: Header) -> Bool {
  @capsules.get(@reports.size) is some(next)
    and capsule.is_intact(next.bytes.value)
    and capsule.has_header(next.bytes.value, image)
}

internal spec fn History.next_digest(self) -> Digest? {
  capsule.digest_of((try @capsules.get(@reports.size)).bytes.value)
}
