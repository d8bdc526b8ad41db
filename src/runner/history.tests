import ./updates { Update }

fn firmware(version: u32, payload: Str = "fw") -> List<u8> {
  capsule.pack(version, payload) else panic("it's small")
}

const device = Device { name: "a", version: 1, capsules: [Update { file: "v2.cap" }] }
const own = Owner { fingerprint: "abc", device: "a" }

fn planned() -> History { History.new("abc", device, [Capsule.new(firmware(2))]) }

fn History.agrees_with(self, status: Status) -> Bool { @active_image(status) is not none }

fn new_record(made_for: Owner? = own) -> Status {
  Status.from_factory(device.factory(own).image().0, device.settings(), made_for)
}

test "a record agrees only if it holds the plan's own image, and not just its version" {
  payload = each("fw", "other")
  var history = planned(), status = new_record()
  expect history.agrees_with(status)

  status.receive(1, firmware(2, payload))
  expect history.agrees_with(status) == (payload == "fw")
  _ = status.begin_apply()
  expect history.agrees_with(status) == (payload == "fw")
  status.commit()
  expect history.agrees_with(status) == (payload == "fw")
  history.add(Report { outcome: :applied, version: 2, owner: own })
  expect history.agrees_with(status) == (payload == "fw")
}

test "a record that differs from the results doesn't agree" {
  var history = planned(), status = new_record()
  history.add(Report { outcome: :applied, version: 2, owner: own })
  expect not history.agrees_with(status)

  status.receive(1, firmware(2))
  _ = status.begin_apply()
  expect not history.agrees_with(status)
  status.roll_back()
  expect not history.agrees_with(status)
}

test "a record or a result counts only for its owner" {
  owner: Owner? = each(own, Owner { ..own, fingerprint: "abd" }, Owner { ..own, device: "b" }, none)
  expect planned().agrees_with(new_record(owner)) == (owner == own)
  expect planned().allows(Report { outcome: :applied, version: 2, owner }) == (owner == own)
}

test "a capsule has to be skipped if it's the running image and the plan says so, or else can't be" {
  (skip_installed, payload) = (each(false, true), each("fw", "other"))
  twice = Device { ..device, skip_installed, capsules: device.capsules + device.capsules }
  var history =
    History.new("abc", twice, [Capsule.new(firmware(2)), Capsule.new(firmware(2, payload))])
  report = Report { outcome: :applied, version: 2, owner: own }
  history.add(report)

  must_skip = skip_installed and payload == "fw"
  expect history.allows(Report { ..report, outcome: :skipped }) == must_skip
  expect history.allows(Report { ..report, outcome: each(:applied, :rolled_back) }) == not must_skip
  expect not history.allows(Report { ..report, outcome: :rejected(:downgrade) })
  expect not history.allows(Report { ..report, outcome: :skipped, boots: 1 })
}
