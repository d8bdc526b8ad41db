// The plan file: the devices, the capsules to send each one, and where the power fails.
import error
import json { Json }
import protocol/cuts { Cut }
import protocol/messages { Factory }

internal data Plan is Json { devices: List<Device> }

internal data Device is Json {
  name: DeviceName,
  version: u32 = 0,
  allow_downgrade: Bool = false,
  capsules: List<Update>,
}

// One capsule to send. Its `file` is relative to the plan's folder.
internal data Update is Json { file: FileName, cuts: Cuts = [] }

// A name is used for folders, and is one word of a result line.
internal type DeviceName = Text
  where is_device_name(it), "must be a letter or a digit, and then more of those or . _ -"

type FileName = Text
  where not it.is_empty() and it.bytes.all(byte => byte >= ' '), "must be a file name, on one line"

// A cut that can't be reached would make a rehearsal look harsher than it was.
type Cuts = List<Cut> where can_all_happen(it), "can't all happen, in this order, to one capsule"

internal fn parse(bytes: [u8]) -> Plan {
  plan = json.decode_strict<Plan>(bytes) catch e { fail error.other("the plan is invalid: {e}") }
  var names = Set<Text>()
  for device in plan.devices {
    if names.has(device.name) {
      fail error.other("the plan has two devices named {device.name}")
    }

    names.add(device.name)
  }

  plan
}

internal fn Device.factory(self) -> Factory {
  Factory { version: @version, allows_downgrade: @allow_downgrade }
}

fn is_device_name(name: Str) -> Bool {
  first = name.get(0) else return false
  (first.is_letter() or first.is_digit())
    and name.bytes.all(byte => byte.is_letter() or byte.is_digit() or byte is '.' | '_' | '-')
}

fn can_all_happen(cuts: [Cut]) -> Bool {
  var previous: Cut = :mid_stage  // That cut leaves a capsule as it was at the start.
  for cut in cuts {
    if not can_follow(previous, cut) { return false }
    previous = cut
  }

  true
}

fn can_follow(previous: Cut, next: Cut) -> Bool {
  match previous {
    :mid_stage => next is not :mid_rollback
    :before_apply => next is not :mid_stage | :mid_rollback
    :after_erase | :mid_write(_) | :before_commit | :mid_rollback => next is :mid_rollback
    :after_commit => false
  }
}
