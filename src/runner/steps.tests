import capsule
import protocol/settings { Settings }

fn firmware(version: u32) -> List<u8> { capsule.pack(version, "fw") else panic("it's small") }

fn new_device() -> Status {
  Status.from_factory(capsule.parse(firmware(1)), Settings {}, none)
}

test "a capsule is staged, applied after a reset, and reported after another" {
  var status = new_device()
  expect next_step(status, 0, 1, true) == :stage

  status.receive(1, firmware(2))
  expect next_step(status, 0, 1, false) == :reset
  expect next_step(status, 0, 1, true) == :apply

  _ = status.begin_apply()
  status.commit()
  expect next_step(status, 0, 1, false) == :reset
  expect next_step(status, 0, 1, true) == :report(Report { outcome: :applied, version: 2 })
  expect next_step(status, 1, 1, true) == :finish
  expect next_step(status, 1, 2, true) == :stage
}

test "an apply that's found half done is rolled back" {
  var status = new_device()
  status.receive(1, firmware(2))
  _ = status.begin_apply()
  expect next_step(status, 0, 1, true) == :roll_back

  status.roll_back()
  expect next_step(status, 0, 1, each(false, true))
    == :report(Report { outcome: :rolled_back, version: 1 })
}

test "a device that's behind or ahead of its results has no next step" {
  var status = new_device()
  expect next_step(status, 1, 5, true) is none

  status.receive(1, "junk")
  expect next_step(status, 0, 0, true) is none
  status.receive(2, firmware(2))
  expect next_step(status, each(0, 2, 3), 5, true) is none
}

test "each action gets its own first cut" {
  cuts: [Cut] = [:mid_stage, :before_apply, :mid_write(5), :mid_rollback]
  expect find_cut(:stage(1, 0), cuts) == 0
  expect find_cut(:apply([0; 32]), cuts) == 1
  expect find_cut(:apply([0; 32]), cuts[2..]) == 0
  expect find_cut(:roll_back, cuts) == 3
  expect find_cut(:roll_back, cuts[..3]) is none
}

test "a trial boot gets no cut by its place in the list" {
  cuts: [Cut] = [:before_confirm, :mid_revert]
  expect find_cut(each(:count_boot, :run_image(:healthy)), cuts) is none
  expect find_cut(:revert([0; 32]), cuts) == 1
}

test "a trial has no result until it's over" {
  var status = Status.from_factory(capsule.parse(firmware(1)), Settings { trial_boots: 1 }, none)
  status.receive(1, firmware(2))
  _ = status.begin_apply()
  status.commit()
  expect next_step(status, 0, 1, false) == :reset
  expect next_step(status, 0, 1, true) == :count_boot

  status.count_boot()
  expect next_step(status, 0, 1, false) == :run_image
  expect next_step(status, 0, 1, true) == :count_boot

  status.count_boot()
  expect next_step(status, 0, 1, each(false, true)) == :revert
  status.revert()
  expect next_step(status, 0, 1, false)
    == :report(Report { outcome: :reverted(:unconfirmed), version: 1, boots: 1 })
}
