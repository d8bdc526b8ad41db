// The plan file: the devices, the capsules to send each one, and where the power fails.
import error
import json { Json }
import protocol/cuts { Cut }
import protocol/messages { Factory }
import protocol/owner { Owner }
import ./cut_model { can_reach, chains_happen, cuts_made, is_chain }

internal data Plan is Json { devices: List<Device> }

internal data Device is Json {
  name: DeviceName,
  version: u32 = 0,
  allow_downgrade: Bool = false,
  trial_boots: u8 = 0,
  capsules: List<Update>,
}

// One capsule to send. Its `file` is relative to the plan's folder.
internal data Update is Json { file: FileName, cuts: Cuts = [] }

// A name is used for folders, and is one word of a result line.
internal type DeviceName = Text
  where is_device_name(it), "must be a letter or a digit, and then more of those or . _ -"

type FileName = Text
  where not it.is_empty() and it.bytes.all(byte => byte >= ' '), "must be a file name, on one line"

// A cut that can't be reached would make a rehearsal look harsher than it was.
type Cuts = List<Cut> where can_all_happen(it), "can't all happen, in this order, to one capsule"

internal fn parse(bytes: [u8]) -> Plan {
  claim if succeeds { is_sound(result) }

  // Nothing else is asked of a plan.
  claim every meant: Plan {
    if is_utf8(json.unmarked(bytes))
        and json.means_strictly(json.unmarked(bytes), meant)
        and is_sound(meant) {
      succeeds and result == meant
    }
  }

  plan = json.decode_strict<Plan>(bytes) catch e { fail error.other("the plan is invalid: {e}") }
  var names = Set<Text>()
  for index, device in plan.devices {
    invariant every name: Text {
      names.has(name) == any i in 0..index { plan.devices[i].name == name }
    }

    invariant has_distinct_names(plan.devices[..index])

    if names.has(device.name) {
      fail error.other("the plan has two devices named {device.name}")
    }

    names.add(device.name)
  }

  plan
}

spec fn is_sound(plan: Plan) -> Bool {
  has_distinct_names(plan.devices) and every device in plan.devices {
    every update in device.capsules { cuts_made(:unstaged, update.cuts) == update.cuts }
  }
}

spec fn has_distinct_names(devices: [Device]) -> Bool {
  every j in 0..devices.size {
    every i in 0..j { devices[i].name != devices[j].name }
  }
}

internal fn Device.factory(self, owner: Owner) -> Factory {
  Factory {
    version: @version,
    allows_downgrade: @allow_downgrade,
    owner,
    trial_boots: @trial_boots,
  }
}

internal fn Update.interrupts_apply(self) -> Bool { @cuts.any(cut => cut.interrupts_apply()) }

fn is_device_name(name: Str) -> Bool {
  first = name.get(0) else return false
  (first.is_letter() or first.is_digit())
    and name.bytes.all(byte => byte.is_letter() or byte.is_digit() or byte is '.' | '_' | '-')
}

fn can_all_happen(cuts: [Cut]) -> Bool {
  claim result == (cuts_made(:unstaged, cuts) == cuts)

  proof chains_happen(:unstaged, cuts)
  var previous: Cut = :mid_stage  // That cut leaves a capsule as it was at the start.
  for index, cut in cuts {
    invariant is_chain(:unstaged, cuts[..index])
    invariant previous == if index == 0 { :mid_stage } else { cuts[index - 1] }

    if not can_follow(previous, cut) { return false }
    previous = cut
  }

  true
}

fn can_follow(previous: Cut, next: Cut) -> Bool {
  claim result == can_reach(previous.leaves(), next)

  if next.is_in_trial() { return false }
  match previous {
    :mid_stage => next is not :mid_rollback
    :before_apply => next is not :mid_stage | :mid_rollback
    :after_erase | :mid_write(_) | :before_commit | :mid_rollback => next is :mid_rollback
    :after_commit | :before_confirm | :after_confirm | :mid_revert => false
  }
}
