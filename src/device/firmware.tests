import protocol/status { Phase }
import ./fake_flash { FakeFlash }

with Flash = FakeFlash {}

const factory = Factory { version: 1, allows_downgrade: false }

// A capsule of 100 bytes.
fn update() -> List<u8> { capsule.pack(2, "x".repeat(84)) else panic("it's small") }

fn staged() -> Status { stage(boot(factory), 1, update(), none) }

fn update_new_device() -> Status { apply(staged(), none) }

test "an apply leaves the capsule in the other bank, and boots from it" {
  status = apply(staged(), none)
  expect boot(factory) == status
  expect status.active.version == 2 and status.active_bank == :b
  expect Flash.areas.get(:bank(:b)) == update()
}

test "a cut in the middle of an apply leaves that much written, and the old image active" {
  (cut, written): (Cut, Int) = each(
    (:after_erase, 0),
    (:mid_write(0), 0),
    (:mid_write(37), 37),
    (:mid_write(100), 100),
    (:before_commit, 100),
  )

  expect apply(staged(), cut) fails Halted {}
  expect Flash.areas.get(:bank(:b)) == update()[..written]
  expect roll_back(boot(factory), :mid_rollback) fails Halted {}
  expect boot(factory).phase is :applying(_)

  status = roll_back(boot(factory), none)
  expect status.phase == :finished(:rolled_back) and status.active.version == 1
  expect boot(factory) == status and Flash.areas.get(:bank(:b)) is some([])
}

test "a cut outside the apply leaves nothing to roll back" {
  expect stage(boot(factory), 1, update(), :mid_stage) fails Halted {}
  expect boot(factory).phase == :factory and Flash.areas.get(:staging) == update()[..50]

  expect apply(staged(), :before_apply) fails Halted {}
  expect boot(factory).phase is :staged(_)

  expect apply(boot(factory), :after_commit) fails Halted {}
  expect boot(factory).phase == :finished(:applied) and boot(factory).active.version == 2
}

test "the old image boots after a power failure at any change" {
  changes = each(0..10)  // An update makes ten, counting the factory's three.
  Flash.changes_until_failure = changes
  expect update_new_device() fails error.Error { .. }
  expect boot(factory).active.version == 1
}

test "a rejected capsule isn't stored" {
  status = stage(boot(factory), 1, update()[..99], :mid_stage)
  expect status.phase == :finished(:rejected(:malformed(:bad_length)))
  expect boot(factory) == status and not Flash.areas.has(:staging)
}

test "an image that doesn't read back is never made active" {
  status = staged()
  other = capsule.pack(0, "older") else panic("it's small")
  if each(true, false) { Flash.read.answer_next(update()) }  // So it's the bank that's wrong.
  Flash.read.answer_next(each(other, copy update()[..99]))
  expect apply(status, none) fails error.Error { .. }
  expect boot(factory).active.version == 1
}

test "a device whose active bank is damaged doesn't boot" {
  _ = boot(factory)
  Flash.areas[:bank(:a)] = update()
  expect boot(factory) fails e and "{e}" == `"bank-a" isn't the image that was recorded`
}
