fn firmware(version: u32) -> List<u8> { capsule.pack(version, "fw") else panic("it's small") }

fn running(version: u32, allow_downgrade: Bool = false) -> Status {
  Status.from_factory(capsule.parse(firmware(version)), Settings { allow_downgrade }, none)
}

test "a commit switches banks, and a rollback doesn't" {
  var status = running(1)
  status.receive(1, firmware(2))
  expect status.begin_apply().version == 2
  status.commit()
  expect status.active.version == 2 and status.active_bank == :b

  status.receive(2, firmware(3))
  _ = status.begin_apply()
  status.roll_back()
  expect status.active.version == 2 and status.active_bank == :b
  expect status.phase == :finished(:rolled_back)
}

test "only a lower version needs leave" {
  version: u32 = each(0, 4, 5, 6, 0xffff_ffff)
  allow_downgrade = each(false, true)
  var status = running(5, allow_downgrade)
  status.receive(1, firmware(version))
  if version < 5 and not allow_downgrade {
    expect status.phase == :finished(:rejected(:downgrade))
  } else {
    expect status.phase is :staged(image) and image.version == version
  }
}

test "a capsule can't be sent twice, early or over another" {
  var status = running(1)
  status.receive(1, "junk")
  expect status.phase == :finished(:rejected(:malformed(:short_header)))
  expect status.receive(each(0, 1, 3), firmware(2)) fails OutOfOrder {}

  status.receive(2, firmware(2))
  expect status.receive(3, firmware(3)) fails OutOfOrder {}
  expect status.commit() fails OutOfOrder {}
  expect status.roll_back() fails OutOfOrder {}
}

test "a record that was edited to stage a downgrade can't be read" {
  var status = running(5, allow_downgrade: true)
  status.receive(1, firmware(4))
  saved = json.encode(status)
  expect json.try_decode<Status>(saved) == status
  expect json.try_decode<Status>(saved.replace("true", "false")) is none
}

test "the settings are saved under the names, and in the places, that they've always had" {
  settings = Settings { allow_downgrade: true, trial_boots: 2, skip_installed: true }
  saved = json.encode(Status.from_factory(capsule.parse(firmware(1)), settings, none))
  expect saved.starts_with(`{"allows_downgrade":true,"active":`)
  expect saved.ends_with(`"trial_boots":2,"boots":0,"skips_installed":true}`)
  expect json.decode_saved<Status>(saved).settings() == settings
}

test "a record that breaks a rule about a setting is refused by that field's saved name" {
  settings = Settings { allow_downgrade: true, skip_installed: true }
  var status = Status.from_factory(capsule.parse(firmware(5)), settings, none)
  (field, version): (Str, u32) = each(("allows_downgrade", 4), ("skips_installed", 5))
  status.receive(1, firmware(version))
  if status.may_skip() { status.skip() }

  edited = json.encode(status).replace("\"{field}\":true", "\"{field}\":false")
  expect json.decode_saved<Status>(edited) fails e and "{e}".contains(field)
}

// A device at version 2 that has just applied version 4.
fn on_trial(trial_boots: u8) -> Status {
  var status = Status.from_factory(capsule.parse(firmware(2)), Settings { trial_boots }, none)
  status.receive(1, firmware(4))
  _ = status.begin_apply()
  status.commit()
  status
}

test "a new image is active during its trial, and can be confirmed in its last boot" {
  var status = on_trial(2)
  expect status.phase is :on_trial(_) and status.active.version == 4 and status.boots == 0
  expect status.confirm() fails OutOfOrder {}
  expect status.receive(2, firmware(5)) fails OutOfOrder {}

  for _ in 0..2 { status.count_boot() }
  status.confirm()
  expect status.phase == :finished(:applied) and status.active.version == 4 and status.boots == 2
}

test "an image that has spent its boots is reverted" {
  trial_boots: u8 = each(1, 2, 255)
  var status = on_trial(trial_boots)
  for _ in 0..=Int(trial_boots) { status.count_boot() }
  expect status.confirm() fails OutOfOrder {}

  status.revert()
  expect status.phase == :finished(:reverted(:unconfirmed)) and status.boots == trial_boots
  expect status.active.version == 2 and status.active_bank == :a
}

test "an unhealthy image gets no further boot, and the next is judged against the restored one" {
  var status = on_trial(3)
  status.count_boot()
  expect status.revert() fails OutOfOrder {}
  status.mark_unhealthy()
  expect status.count_boot() fails OutOfOrder {}
  status.revert()
  expect status.phase == :finished(:reverted(:unhealthy)) and status.boots == 1

  status.receive(2, firmware(3))
  expect status.phase is :staged(_) and status.boots == 0
}

test "only a device that skips what's installed can skip, and only its active image" {
  skip_installed = each(false, true)
  version: u32 = each(4, 5, 6)
  settings = Settings { allow_downgrade: true, skip_installed }
  var status = Status.from_factory(capsule.parse(firmware(5)), settings, none)
  expect status.skip() fails OutOfOrder {}

  status.receive(1, firmware(version))
  if skip_installed and version == 5 {
    status.skip()
    expect status.phase == :finished(:skipped) and status.active_bank == :a
    expect status.begin_apply() fails OutOfOrder {}
  } else {
    expect status.skip() fails OutOfOrder {}
  }
}
