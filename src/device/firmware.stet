// What a device does to its flash. The order of the writes is what makes a power cut safe.
//
// Each step takes the status record that's on the flash, and returns the one that it leaves there.
// When it reaches `cut`, it fails with Halted and writes nothing more.
pub module

import capsule { Header }
import error
import protocol/cuts { Cut }
import protocol/status { Bank, Status }

// A bank holds a whole capsule, header and all, so that it can be verified at any time.
pub type Area = bank(Bank) | staging

// Each change is durable when it returns. Only `save_status` is all or nothing.
pub port Flash {
  load_status() -> Status? fails error.Error
  save_status(status: Status) fails error.Error
  read(area: Area) -> List<u8> fails error.Error
  erase(area: Area) fails error.Error
  write(area: Area, bytes: [u8]) fails error.Error  // The area has to be erased first.
}

pub data Halted {}

// What a new device is made with.
pub data Factory { version: u32, allows_downgrade: Bool }

// Reads the status record, and checks the image that it names. A blank flash gets a factory image.
pub fn boot(factory: Factory) -> Status {
  claim if succeeds { was_read_back(:bank(result.active_bank), result.active) }

  status = Flash.load_status() else provision(factory)
  _ = read_verified(:bank(status.active_bank), status.active)
  status
}

fn provision(factory: Factory) -> Status {
  bytes = capsule.pack(factory.version, []) else panic("an empty payload fits")
  image = capsule.parse(bytes) catch _ { panic("what's packed parses") }
  status = Status.from_factory(image, factory.allows_downgrade)
  Flash.erase(:bank(status.active_bank))
  Flash.write(:bank(status.active_bank), bytes)
  Flash.save_status(status)
  status
}

// Stores the capsule and then its apply record, or else records why it's rejected.
pub fn stage(status: Status, number: Size, bytes: [u8], cut: Cut?) -> Status {
  claim before Flash.erase(area) { area == :staging }
  claim before Flash.write(area, _) { area == :staging }
  claim before Flash.save_status(saved) { keeps_image(status, saved) }
  claim if succeeds { Flash.save_status(result) returned _ }

  var next = status
  next.receive(number, bytes)
  if next.phase is :staged(_) {
    Flash.erase(:staging)
    if cut is some(:mid_stage) { halt_in_write(:staging, bytes[..bytes.size / 2]) }
    Flash.write(:staging, bytes)
  }

  Flash.save_status(next)
  next
}

// Copies the staged capsule to the spare bank, and makes that bank the active one.
pub fn apply(status: Status, cut: Cut?) -> Status {
  // Wherever the power fails, the running image is whole and the record shows that an apply began.
  claim before Flash.erase(area) { area != :bank(status.active_bank) and has_recorded_start() }
  claim before Flash.write(area, _) { area != :bank(status.active_bank) and has_recorded_start() }

  // Only the staged image becomes active, and only once it has been read back from its bank.
  claim before Flash.save_status(saved) {
    (keeps_image(status, saved) and saved.phase is :applying(_))
      or (status.phase == :staged(saved.active)
        and was_read_back(:bank(saved.active_bank), saved.active))
  }

  claim before Flash.save_status(saved) {
    if cut is some(point) and point.interrupts_apply() { saved.phase is :applying(_) }
  }

  claim if succeeds {
    result.phase == :finished(:applied) and Flash.save_status(result) returned _
  }

  var next = status
  image = next.begin_apply()
  bytes = read_verified(:staging, image)
  if cut is some(:before_apply) { fail Halted {} }
  Flash.save_status(next)

  spare = Area.bank(next.spare_bank())
  Flash.erase(spare)
  if cut is some(:after_erase) { fail Halted {} }
  if cut is some(:mid_write(percent)) { halt_in_write(spare, bytes[..bytes.size * percent / 100]) }
  Flash.write(spare, bytes)
  _ = read_verified(spare, image)
  if cut is some(:before_commit) { fail Halted {} }

  next.commit()
  Flash.save_status(next)
  if cut is some(:after_commit) { fail Halted {} }
  next
}

// Discards an apply that was interrupted, even if all of its image was written.
pub fn roll_back(status: Status, cut: Cut?) -> Status {
  claim before Flash.erase(area) { area != :bank(status.active_bank) }
  claim Flash.write never called
  claim before Flash.save_status(saved) {
    keeps_image(status, saved) and saved.phase == :finished(:rolled_back)
  }

  claim if succeeds { Flash.save_status(result) returned _ }

  var next = status
  next.roll_back()
  Flash.erase(:bank(next.spare_bank()))
  if cut is some(:mid_rollback) { fail Halted {} }
  Flash.save_status(next)
  next
}

fn halt_in_write(area: Area, part: [u8]) -> never {
  Flash.write(area, part)
  fail Halted {}
}

fn read_verified(area: Area, image: Header) -> List<u8> {
  bytes = Flash.read(area)
  found = capsule.parse(bytes) catch defect {
    fail error.other("{area.file_name()} is damaged: {defect}")
  }

  if found != image {
    fail error.other("{area.file_name()} isn't the image that was recorded")
  }

  bytes
}

pub fn Area.file_name(self) -> Str {
  match self {
    :bank(:a) => "bank-a"
    :bank(:b) => "bank-b"
    :staging => "staging"
  }
}

spec fn keeps_image(was: Status, now: Status) -> Bool {
  now.active == was.active and now.active_bank == was.active_bank
}

spec fn has_recorded_start() -> Bool {
  last Flash.save_status(saved) returned _ and saved.phase is :applying(_)
}

spec fn was_read_back(area: Area, image: Header) -> Bool {
  last Flash.read(from) returned bytes
    and from == area
    and capsule.is_intact(bytes)
    and capsule.has_header(bytes, image)
}
