// What a device does to its flash. The order of the writes is what makes a power cut safe.
//
// Each step takes the status record that's on the flash, and returns the one that it leaves there.
// When it reaches `cut`, it fails with Halted and writes nothing more.
import capsule { Digest, Header }
import error
import protocol/cuts { Cut, Progress, progress_of }
import protocol/messages { Boot, Factory }
import protocol/owner { ForeignFiles }
import protocol/status { OutOfOrder, Status }
import ./flash { Area, Flash }

internal data Halted {}
internal data Crashed {}

// A status record, and the digest of the bank that it calls active.
internal data Booted { status: Status, digest: Digest }

// Reads the status record, and checks the image that it names. A blank flash gets a factory image.
// Given an owner, it boots from no flash that was made for another.
internal fn boot(flash: Flash, factory: Factory) -> Booted {
  claim if succeeds {
    was_read_back(:bank(result.status.active_bank), result.status.active, result.digest)
  }

  claim if succeeds and factory.owner is not none { result.status.owner == factory.owner }

  status = flash.load_status() else provision(flash, factory)
  if factory.owner is some(owner) and status.owner != owner {
    fail ForeignFiles { device: owner.device }
  }

  bytes = read_verified(flash, :bank(status.active_bank), status.active)
  Booted { status, digest: capsule.digest_of(bytes) }
}

fn provision(flash: Flash, factory: Factory) -> Status {
  (image, bytes) = factory.image()
  status = Status.from_factory(image, factory.settings, factory.owner)
  flash.erase(:bank(status.active_bank))
  flash.write(:bank(status.active_bank), bytes)
  flash.save_status(status)
  status
}

// Stores the capsule and then its apply record, or else records that it's rejected or skipped.
internal fn stage(flash: Flash, status: Status, number: Size, bytes: [u8], cut: Cut?) -> Status {
  claim before Flash.erase(_, area) { area == :staging }
  claim before Flash.write(_, area, _) { area == :staging }
  claim before Flash.save_status(_, saved) { keeps_image(status, saved) }

  // The apply record comes after the whole capsule.
  claim before Flash.save_status(_, saved) {
    if saved.phase is :staged(_) {
      last Flash.write(_, _, written) returned _ and written == bytes
    }
  }

  claim if succeeds { Flash.save_status(_, result) returned _ }
  claim if fails Halted(_) { has_halted_at(cut, status, number, :unstaged) }
  claim before Flash.save_status(_, saved) {
    saved.phase is :finished(:rejected(_) | :skipped)
      or (progress_of(saved, number) == :staged and not is_due(cut, :unstaged))
  }

  // A capsule is skipped only if the active bank holds it, whole. It isn't stored, and spends no
  // boot.
  claim before Flash.save_status(_, saved) {
    if saved.phase == :finished(:skipped) {
      status.settings().skip_installed
        and (last Flash.read(_, from) returned held
          and from == :bank(status.active_bank)
          and held == bytes)
        and Flash.erase never called
        and Flash.write never called
        and saved.boots == 0
    }
  }

  var next = status
  next.receive(number, bytes)
  if next.may_skip() and read_verified(flash, :bank(next.active_bank), next.active) == bytes {
    next.skip()
  }

  if next.phase is :staged(_) {
    flash.erase(:staging)
    if cut is some(:mid_stage) { halt_in_write(flash, :staging, bytes[..bytes.size / 2]) }
    flash.write(:staging, bytes)
  }

  flash.save_status(next)
  next
}

// Copies the staged capsule to the spare bank, and makes that bank the active one.
internal fn apply(flash: Flash, status: Status, digest: Digest, cut: Cut?) -> Status {
  // Wherever the power fails, the running image is whole and the record shows that an apply began.
  claim before Flash.erase(_, area) { area != :bank(status.active_bank) and has_recorded_start() }
  claim before Flash.write(_, area, _) {
    area != :bank(status.active_bank) and has_recorded_start()
  }

  // Only the staged image becomes active, and only once it has been read back from its bank.
  claim before Flash.save_status(_, saved) {
    (keeps_image(status, saved) and saved.phase is :applying(_))
      or (status.phase == :staged(saved.active)
        and was_read_back(:bank(saved.active_bank), saved.active, digest))
  }

  claim before Flash.save_status(_, saved) {
    if cut is some(point) and point.interrupts_apply() { saved.phase is :applying(_) }
  }

  claim if succeeds {
    result.phase
        == (if status.trial_boots == 0 { :finished(:applied) } else { :on_trial(status.active) })
      and Flash.save_status(_, result) returned _
  }

  // An apply spends no boot, even if it's cut.
  claim before Flash.save_status(_, saved) { saved.boots == status.boots }

  claim if fails Halted(_) { has_halted_at(cut, status, status.number, :staged) }
  claim if is_due(cut, :staged) { fails }
  claim if cut == :before_apply { Flash.save_status never called }

  // During a trial, the spare bank has the previous image.
  claim if status.kept_bank() != status.active_bank {
    Flash.erase never called and Flash.write never called
  }

  // An apply that was interrupted is never resumed.
  claim if status.phase is not :staged(_) { fails OutOfOrder(_) and Flash.save_status never called }

  var next = status
  image = next.begin_apply()
  bytes = read_build(flash, :staging, image, digest)
  if cut is some(:before_apply) { fail Halted {} }
  flash.save_status(next)

  spare = Area.bank(next.spare_bank())
  flash.erase(spare)
  if cut is some(:after_erase) { fail Halted {} }
  if cut is some(:mid_write(percent)) {
    halt_in_write(flash, spare, bytes[..bytes.size * percent / 100])
  }

  flash.write(spare, bytes)
  if read_verified(flash, spare, image) != bytes { fail wrong_image(spare) }
  if cut is some(:before_commit) { fail Halted {} }

  next.commit()
  flash.save_status(next)
  if cut is some(:after_commit) { fail Halted {} }
  next
}

// Discards an apply that was interrupted, even if all of its image was written.
internal fn roll_back(flash: Flash, status: Status, cut: Cut?) -> Status {
  claim before Flash.erase(_, area) {
    area != :bank(status.active_bank) and area != :bank(status.kept_bank())
  }

  claim Flash.write never called
  claim before Flash.save_status(_, saved) {
    keeps_image(status, saved) and saved.phase == :finished(:rolled_back)
  }

  claim if succeeds { Flash.save_status(_, result) returned _ }
  claim if fails Halted(_) { has_halted_at(cut, status, status.number, :applying) }
  claim if is_due(cut, :applying) { fails and Flash.save_status never called }

  var next = status
  next.roll_back()
  flash.erase(:bank(next.spare_bank()))
  if cut is some(:mid_rollback) { fail Halted {} }
  flash.save_status(next)
  next
}

// Records that a trial boot is spent, or else that there's none left.
internal fn count_boot(flash: Flash, status: Status) -> Status {
  claim Flash.erase never called and Flash.write never called
  claim before Flash.save_status(_, saved) {
    keeps_image(status, saved)
      and if status.boots < status.trial_boots {
        saved.phase is :on_trial(_) and saved.boots == status.boots + 1
      } else {
        saved.phase is :reverting(_, :unconfirmed)
      }
  }

  claim if succeeds { Flash.save_status(_, result) returned _ }
  claim if status.phase is not :on_trial(_) {
    fails OutOfOrder(_) and Flash.save_status never called
  }

  var next = status
  next.count_boot()
  flash.save_status(next)
  next
}

// Runs the image that's on trial, in a boot that has just been counted.
internal fn run_image(flash: Flash, status: Status, behavior: Boot, cut: Cut?) -> Status {
  claim Flash.erase never called and Flash.write never called

  // Only a healthy boot confirms an image.
  claim before Flash.save_status(_, saved) {
    keeps_image(status, saved) and saved.boots == status.boots and match behavior {
      :healthy => saved.phase == :finished(:applied) and cut != :before_confirm
      :unhealthy => saved.phase is :reverting(_, :unhealthy)
      :crash => false
    }
  }

  claim if succeeds { Flash.save_status(_, result) returned _ }
  claim if fails Halted(_) {
    behavior == :healthy and has_halted_at(cut, status, status.number, :on_trial)
  }

  claim if behavior == :healthy and is_due(cut, :on_trial) { fails }
  claim (fails Crashed(_)) == (behavior == :crash)

  var next = status
  match behavior {
    :crash => fail Crashed {}
    :unhealthy => {
      next.mark_unhealthy()
      flash.save_status(next)
    }
    :healthy => {
      next.confirm()
      if cut is some(:before_confirm) { fail Halted {} }
      flash.save_status(next)
      if cut is some(:after_confirm) { fail Halted {} }
    }
  }

  next
}

// Makes the previous image active again, in place of one that has failed its trial.
internal fn revert(flash: Flash, status: Status, digest: Digest, cut: Cut?) -> Status {
  claim Flash.erase never called and Flash.write never called

  // That image becomes active only once it has been read back from its bank.
  claim before Flash.save_status(_, saved) {
    saved.phase is :finished(:reverted(failure))
      and status.phase == :reverting(saved.active, failure)
      and saved.active_bank != status.active_bank
      and was_read_back(:bank(saved.active_bank), saved.active, digest)
  }

  claim if succeeds { Flash.save_status(_, result) returned _ }
  claim if fails Halted(_) { has_halted_at(cut, status, status.number, :reverting) }
  claim if is_due(cut, :reverting) { fails and Flash.save_status never called }

  var next = status
  next.revert()
  _ = read_build(flash, :bank(next.active_bank), next.active, digest)
  if cut is some(:mid_revert) { fail Halted {} }
  flash.save_status(next)
  next
}

fn halt_in_write(flash: Flash, area: Area, part: [u8]) -> never {
  flash.write(area, part)
  fail Halted {}
}

fn read_verified(flash: Flash, area: Area, image: Header) -> List<u8> {
  bytes = flash.read(area)
  found = capsule.parse(bytes) catch defect {
    fail error.other("{area.file_name()} is damaged: {defect}")
  }

  if found != image { fail wrong_image(area) }
  bytes
}

// The record has only an image's header, so the runner says which build it has to be.
fn read_build(flash: Flash, area: Area, image: Header, digest: Digest) -> List<u8> {
  bytes = read_verified(flash, area, image)
  if capsule.digest_of(bytes) != digest { fail wrong_image(area) }
  bytes
}

fn wrong_image(area: Area) -> error.Error {
  error.other("{area.file_name()} isn't the image that was recorded")
}

spec fn keeps_image(was: Status, now: Status) -> Bool {
  now.active == was.active and now.active_bank == was.active_bank
}

spec fn has_recorded_start() -> Bool {
  last Flash.save_status(_, saved) returned _ and saved.phase is :applying(_)
}

spec fn was_read_back(area: Area, image: Header, digest: Digest) -> Bool {
  last Flash.read(_, from) returned bytes
    and from == area
    and capsule.is_intact(bytes)
    and capsule.has_header(bytes, image)
    and capsule.digest_of(bytes) == digest
}

spec fn is_due(cut: Cut?, start: Progress) -> Bool { cut is some(point) and point.is_due(start) }

// The step that began at `start` was asked for this cut, and has left the record that it should.
spec fn has_halted_at(cut: Cut?, status: Status, number: Int, start: Progress) -> Bool {
  has_trials = status.trial_boots > 0
  cut is some(point)
    and point.is_due(start)
    and ((Flash.save_status never called and point.leaves(has_trials) == start)
      or (last Flash.save_status(_, saved) returned _
        and progress_of(saved, number) == point.leaves(has_trials)))
}
