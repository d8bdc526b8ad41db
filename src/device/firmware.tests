import crc
import io
import system { FakeDisk }
import protocol/settings { Settings }

with Fs, Disk, FileInfo, FileControl = FakeDisk.new()

const factory = Factory { version: 1 }

// A capsule of 100 bytes.
fn update() -> List<u8> { capsule.pack(2, "x".repeat(84)) else panic("it's small") }

fn update_digest() -> Digest { capsule.digest_of(update()) }

fn factory_digest() -> Digest { capsule.digest_of(factory.image().1) }

fn open_flash() -> Flash { Flash.open(".", none, "flash") }

fn staged(flash: Flash) -> Status { stage(flash, boot(flash, factory).status, 1, update(), none) }

test "an apply leaves the capsule in the other bank, and boots from it" {
  flash = open_flash()
  status = apply(flash, staged(flash), update_digest(), none)
  expect boot(flash, factory).status == status
  expect status.active.version == 2 and status.active_bank == :b
  expect flash.read(:bank(:b)) == update()
}

test "a cut in the middle of an apply leaves that much written, and the old image active" {
  (cut, written): (Cut, Int) = each(
    (:after_erase, 0),
    (:mid_write(0), 0),
    (:mid_write(37), 37),
    (:mid_write(100), 100),
    (:before_commit, 100),
  )

  flash = open_flash()
  expect apply(flash, staged(flash), update_digest(), cut) fails Halted {}
  expect flash.read(:bank(:b)) == update()[..written]
  expect roll_back(flash, boot(flash, factory).status, :mid_rollback) fails Halted {}
  expect boot(flash, factory).status.phase is :applying(_)

  status = roll_back(flash, boot(flash, factory).status, none)
  expect status.phase == :finished(:rolled_back) and status.active.version == 1
  expect boot(flash, factory).status == status and flash.read(:bank(:b)).is_empty()
}

test "a cut outside the apply leaves nothing to roll back" {
  flash = open_flash()
  expect stage(flash, boot(flash, factory).status, 1, update(), :mid_stage) fails Halted {}
  expect boot(flash, factory).status.phase == :factory and flash.read(:staging) == update()[..50]

  expect apply(flash, staged(flash), update_digest(), :before_apply) fails Halted {}
  expect boot(flash, factory).status.phase is :staged(_)

  expect apply(flash, boot(flash, factory).status, update_digest(), :after_commit) fails Halted {}
  status = boot(flash, factory).status
  expect status.phase == :finished(:applied) and status.active.version == 2
}

fn update_new_device() -> Bool {
  {
    flash = open_flash()
    _ = apply(flash, staged(flash), update_digest(), none)
    true
  } catch _ {
    false
  }
}

test "a device boots after a power failure at any change, on the image that its record calls for" {
  changes = each(0..=60)
  Disk.power_loss_after = changes
  has_finished = update_new_device()
  if changes == 60 { expect has_finished }  // So no change was left out.
  Disk.restart(each(0..4))

  status = boot(open_flash(), factory).status
  is_applied = status.phase == :finished(:applied)
  expect status.active.version == if is_applied { 2 } else { 1 }
  expect is_applied or not has_finished
}

test "a rejected capsule isn't stored" {
  flash = open_flash()
  status = stage(flash, boot(flash, factory).status, 1, update()[..99], :mid_stage)
  expect status.phase == :finished(:rejected(:malformed(:bad_length)))
  expect boot(flash, factory).status == status and not io.exists("flash/staging")
}

test "an image that doesn't read back is never made active" {
  flash = open_flash()
  status = staged(flash)
  other = capsule.pack(0, "older") else panic("it's small")
  wrong = each(other, copy update()[..99])
  if each(true, false) {
    io.save("flash/staging", wrong)
  } else {
    // The staging area is right, and the bank isn't.
    Fs.read.answer_next(:ok(update()))
    Fs.read.answer_next(:ok(wrong))
  }

  expect apply(flash, status, update_digest(), none) fails error.Error { .. }
  expect boot(flash, factory).status.active.version == 1
}

test "a device whose active bank is damaged doesn't boot" {
  flash = open_flash()
  _ = boot(flash, factory)
  io.save("flash/bank-a", update())
  expect boot(flash, factory) fails e and "{e}" == `"bank-a" isn't the image that was recorded`
}

fn on_trial(flash: Flash, trial_boots: u8) -> Status {
  new_device = boot(flash, Factory { ..factory, settings: Settings { trial_boots } }).status
  status = stage(flash, new_device, 1, update(), none)
  apply(flash, status, update_digest(), none)
}

test "a boot is spent whether it crashes or is cut, and a confirmation outlasts a cut" {
  flash = open_flash()
  expect run_image(flash, count_boot(flash, on_trial(flash, 3)), :crash, none) fails Crashed {}
  expect boot(flash, factory).status.boots == 1

  second = count_boot(flash, boot(flash, factory).status)
  expect run_image(flash, second, :healthy, :before_confirm) fails Halted {}
  expect boot(flash, factory).status == second and second.boots == 2

  third = count_boot(flash, boot(flash, factory).status)
  expect run_image(flash, third, :healthy, :after_confirm) fails Halted {}
  status = boot(flash, factory).status
  expect status.phase == :finished(:applied) and status.boots == 3 and status.active.version == 2
}

test "a revert that's cut is done again, and the failed image gets no further boot" {
  flash = open_flash()
  failed = run_image(flash, count_boot(flash, on_trial(flash, 3)), :unhealthy, none)
  expect revert(flash, failed, factory_digest(), :mid_revert) fails Halted {}
  expect count_boot(flash, boot(flash, factory).status) fails OutOfOrder {}

  status = revert(flash, boot(flash, factory).status, factory_digest(), none)
  expect status.phase == :finished(:reverted(:unhealthy)) and boot(flash, factory).status == status
  expect flash.read(:bank(status.active_bank)) == factory.image().1
}

test "a previous image that doesn't read back isn't made active again" {
  flash = open_flash()
  failed = run_image(flash, count_boot(flash, on_trial(flash, 1)), :unhealthy, none)
  io.save("flash/bank-a", update())
  expect revert(flash, failed, factory_digest(), none) fails error.Error { .. }
  expect boot(flash, factory).status == failed
}

// Gives a device that skips what's installed its first capsule.
fn install(flash: Flash, bytes: [u8]) -> Status {
  settings = Settings { skip_installed: true }
  new_device = boot(flash, Factory { ..factory, settings }).status
  apply(flash, stage(flash, new_device, 1, bytes, none), capsule.digest_of(bytes), none)
}

test "a capsule that's skipped isn't stored, and changes neither bank" {
  flash = open_flash()
  installed = install(flash, update())
  flash.erase(:staging)

  status = stage(flash, installed, 2, update(), :mid_stage)
  expect status.phase == :finished(:skipped) and boot(flash, factory).status == status
  expect status.active_bank == :b and flash.read(:staging).is_empty()
  expect flash.read(:bank(:a)) == factory.image().1 and flash.read(:bank(:b)) == update()
}

// Firmware often ends in its own CRC-32, which gives all builds of one size the same checksum.
fn self_checked(build: Str) -> List<u8> {
  capsule.pack(2, concat([build, crc.crc32(0, build).le_bytes()])) else panic("it's small")
}

test "another image isn't skipped, even if it has the active one's header" {
  (first, second) = (self_checked("build 1"), self_checked("build 2"))
  expect capsule.parse(first) == capsule.parse(second)

  flash = open_flash()
  status = stage(flash, install(flash, first), 2, second, none)
  expect status.phase is :staged(_) and flash.read(:staging) == second
}

test "a capsule isn't skipped if the active bank no longer holds it" {
  flash = open_flash()
  installed = install(flash, update())
  io.save("flash/bank-b", update()[..99])
  expect stage(flash, installed, 2, update(), none) fails error.Error { .. }
  expect flash.load_status() == installed
}
