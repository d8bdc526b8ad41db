// The plan file: the devices, the capsules to send each one, and where the power fails.
import error
import json { Json }
import protocol/messages { Factory }
import protocol/owner { Owner }
import protocol/settings { Settings }
import ./updates { Update }

internal data Plan is Json { devices: List<Device> }

internal data Device is Json {
  name: DeviceName,
  version: u32 = 0,
  allow_downgrade: Bool = false,
  trial_boots: u8 = 0,
  skip_installed: Bool = false,
  capsules: List<Update>,
}

// A name is used for folders, and is one word of a result line.
internal type DeviceName = Text
  where is_device_name(it), "must be a letter or a digit, and then more of those or . _ -"

internal fn parse(bytes: [u8]) -> Plan {
  claim if succeeds { is_sound(result) }

  // Nothing else is asked of a plan.
  claim every meant: Plan {
    if is_utf8(json.unmarked(bytes))
        and json.means_strictly(json.unmarked(bytes), meant)
        and is_sound(meant) {
      succeeds and result == meant
    }
  }

  plan = json.decode_strict<Plan>(bytes) catch e {
    fail error.other("the plan is invalid: {reworded(e)}")
  }

  var names = Set<Text>()
  for index, device in plan.devices {
    invariant every name: Text {
      names.has(name) == any i in 0..index { plan.devices[i].name == name }
    }

    invariant has_distinct_names(plan.devices[..index])
    invariant every i in 0..index { has_sound_capsules(plan.devices[i]) }

    if names.has(device.name) {
      fail error.other("the plan has two devices named {device.name}")
    }

    names.add(device.name)
    check_trials(index, device)
  }

  plan
}

// The JSON reader has the same words for a cut that lacks its value and for one that shouldn't have
// one. The path ends in the cut's position for the first, and in its name for the second.
fn reworded(mistake: json.Error) -> json.Error {
  if mistake.reason != "has the wrong number of items" { return mistake }
  reason: LogLine = if mistake.path.ends_with("]") {
    "needs a percentage, as in \{\"mid_write\": 50}"
  } else {
    "takes no value, so write just its name in quotes"
  }

  json.Error { ..mistake, reason }
}

fn check_trials(device_index: Int, device: Device) {
  claim succeeds == has_sound_capsules(device)

  for index, update in device.capsules {
    mistake = update.trial_mistake(device.trial_boots) else continue
    place = "devices[{device_index}].capsules[{index}].{mistake.field}"
    fail error.other("the plan is invalid: {place}: {mistake.reason}")
  }
}

internal spec fn is_sound(plan: Plan) -> Bool {
  has_distinct_names(plan.devices) and every device in plan.devices { has_sound_capsules(device) }
}

internal spec fn has_sound_capsules(device: Device) -> Bool {
  every update in device.capsules { update.is_sound(device.trial_boots) }
}

spec fn has_distinct_names(devices: [Device]) -> Bool {
  every j in 0..devices.size {
    every i in 0..j { devices[i].name != devices[j].name }
  }
}

internal fn Device.settings(self) -> Settings {
  Settings {
    allow_downgrade: @allow_downgrade,
    trial_boots: @trial_boots,
    skip_installed: @skip_installed,
  }
}

internal fn Device.factory(self, owner: Owner) -> Factory {
  Factory { version: @version, settings: @settings(), owner }
}

fn is_device_name(name: Str) -> Bool {
  first = name.get(0) else return false
  (first.is_letter() or first.is_digit())
    and name.bytes.all(byte => byte.is_letter() or byte.is_digit() or byte is '.' | '_' | '-')
}
