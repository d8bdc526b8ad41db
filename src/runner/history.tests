import ./plan { Update }

fn firmware(version: u32, payload: Str = "fw") -> List<u8> {
  capsule.pack(version, payload) else panic("it's small")
}

const device = Device { name: "a", version: 1, capsules: [Update { file: "v2.cap" }] }

fn planned() -> History { History.new(device, [Capsule.new(firmware(2))]) }

fn new_record() -> Status { Status.from_factory(device.factory().image().0, false) }

test "a record agrees only if it holds the plan's own image, and not just its version" {
  payload = each("fw", "other")
  var history = planned(), status = new_record()
  expect history.agrees_with(status)

  status.receive(1, firmware(2, payload))
  expect history.agrees_with(status) == (payload == "fw")
  _ = status.begin_apply()
  expect history.agrees_with(status) == (payload == "fw")
  status.commit()
  expect history.agrees_with(status) == (payload == "fw")
  history.add(Report { outcome: :applied, version: 2 })
  expect history.agrees_with(status) == (payload == "fw")
}

test "a record that differs from the results doesn't agree" {
  var history = planned(), status = new_record()
  history.add(Report { outcome: :applied, version: 2 })
  expect not history.agrees_with(status)

  status.receive(1, firmware(2))
  _ = status.begin_apply()
  expect not history.agrees_with(status)
  status.roll_back()
  expect not history.agrees_with(status)
}
