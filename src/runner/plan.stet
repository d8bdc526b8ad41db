// The plan file: the devices, the capsules to send each one, and where the power fails.
import error
import json { Json }
import protocol/cuts { Cut }
import protocol/messages { Boot, Factory }
import protocol/owner { Owner }
import protocol/settings { Settings }
import ./cut_model { after_cut, can_reach, chains_happen, cuts_made, is_chain }
import ./trial { Trial }

internal data Plan is Json { devices: List<Device> }

internal data Device is Json {
  name: DeviceName,
  version: u32 = 0,
  allow_downgrade: Bool = false,
  trial_boots: u8 = 0,
  skip_installed: Bool = false,
  capsules: List<Update>,
}

// One capsule to send. Its `file` is relative to the plan's folder.
internal data Update { file: FileName, cuts: Cuts = [], boots: Boots? = none }
Update is Json { null_is_none = false }

// A name is used for folders, and is one word of a result line.
internal type DeviceName = Text
  where is_device_name(it), "must be a letter or a digit, and then more of those or . _ -"

type FileName = Text
  where not it.is_empty() and it.bytes.all(byte => byte >= ' '), "must be a file name, on one line"

// A cut that can't be reached would make a rehearsal look harsher than it was. Those from the
// trial on depend on the device too, so `parse` checks them.
type Cuts = List<Cut>
  where can_all_happen(it[..trial_start(it)]), "can't all happen, in this order, to one capsule"

type Boots = List<Boot> where not it.is_empty(), "can't be empty"

const always_healthy: [Boot] = [:healthy]

// What's wrong with a capsule that asks for more of a trial than it gets.
table TrialMistake    | field: Str | reason: LogLine {
  boots_without_trial | "boots"    | "need a device with trial_boots, and no cut inside the apply"
  cuts_without_trial  | "cuts"     | "can't all happen without trial_boots, or with a cut inside the apply"
  unreached_boots     | "boots"    | "can't all happen before the trial is over"
  unreached_cuts      | "cuts"     | "can't all happen, in this order, in this capsule's trial"
}

internal fn parse(bytes: [u8]) -> Plan {
  claim if succeeds { is_sound(result) }

  // Nothing else is asked of a plan.
  claim every meant: Plan {
    if is_utf8(json.unmarked(bytes))
        and json.means_strictly(json.unmarked(bytes), meant)
        and is_sound(meant) {
      succeeds and result == meant
    }
  }

  plan = json.decode_strict<Plan>(bytes) catch e {
    fail error.other("the plan is invalid: {reworded(e)}")
  }

  var names = Set<Text>()
  for index, device in plan.devices {
    invariant every name: Text {
      names.has(name) == any i in 0..index { plan.devices[i].name == name }
    }

    invariant has_distinct_names(plan.devices[..index])
    invariant every i in 0..index { has_sound_capsules(plan.devices[i]) }

    if names.has(device.name) {
      fail error.other("the plan has two devices named {device.name}")
    }

    names.add(device.name)
    check_trials(index, device)
  }

  plan
}

// The JSON reader has the same words for a cut that lacks its value and for one that shouldn't have
// one. The path ends in the cut's position for the first, and in its name for the second.
fn reworded(mistake: json.Error) -> json.Error {
  if mistake.reason != "has the wrong number of items" { return mistake }
  reason: LogLine = if mistake.path.ends_with("]") {
    "needs a percentage, as in \{\"mid_write\": 50}"
  } else {
    "takes no value, so write just its name in quotes"
  }

  json.Error { ..mistake, reason }
}

fn check_trials(device_index: Int, device: Device) {
  claim succeeds == has_sound_capsules(device)

  for index, update in device.capsules {
    mistake = update.trial_mistake(device.trial_boots) else continue
    place = "devices[{device_index}].capsules[{index}].{mistake.field}"
    fail error.other("the plan is invalid: {place}: {mistake.reason}")
  }
}

fn Update.trial_mistake(self, trial_boots: u8) -> TrialMistake? {
  claim (result is none) == @is_sound(trial_boots)

  if trial_boots == 0 or @interrupts_apply() {
    if @boots is not none { return :boots_without_trial }
    return if @trial_cuts().is_empty() { none } else { :cuts_without_trial }
  }

  planned = @planned_trial(trial_boots)
  if not planned.makes_every_cut { return :unreached_cuts }
  if planned.boots < @script().size { :unreached_boots } else { none }
}

internal spec fn is_sound(plan: Plan) -> Bool {
  has_distinct_names(plan.devices) and every device in plan.devices { has_sound_capsules(device) }
}

internal spec fn has_sound_capsules(device: Device) -> Bool {
  every update in device.capsules { update.is_sound(device.trial_boots) }
}

// Whether its cuts and each entry of its boots all happen, in order, if it isn't rejected or
// skipped.
spec fn Update.is_sound(self, trial_boots: Int) -> Bool {
  start = trial_start(@cuts)
  cuts_made(:unstaged, @cuts[..start]) == @cuts[..start]
    and if trial_boots > 0 and not @interrupts_apply() {
      @course(trial_boots).cuts == @cuts[start..] and @course(trial_boots).boots >= @script().size
    } else {
      start == @cuts.size and @boots is none
    }
}

internal spec fn Update.course(self, trial_boots: Int) -> trial.Course {
  trial.course(trial_boots, @script(), 0, @cuts[trial_start(@cuts)..])
}

spec fn has_distinct_names(devices: [Device]) -> Bool {
  every j in 0..devices.size {
    every i in 0..j { devices[i].name != devices[j].name }
  }
}

internal fn Device.settings(self) -> Settings {
  Settings {
    allow_downgrade: @allow_downgrade,
    trial_boots: @trial_boots,
    skip_installed: @skip_installed,
  }
}

internal fn Device.factory(self, owner: Owner) -> Factory {
  Factory { version: @version, settings: @settings(), owner }
}

internal fn Update.interrupts_apply(self) -> Bool { @cuts.any(cut => cut.interrupts_apply()) }

// What each of its trial boots does. The last entry repeats.
internal fn Update.script(self) -> [Boot] {
  claim result == match @boots {
    some(boots) => boots[..]
    none => [:healthy]
  }

  if @boots is some(boots) { boots } else { always_healthy }
}

internal fn Update.planned_trial(self, trial_boots: u8) -> Trial {
  trial.undisturbed(trial_boots, @script(), @trial_cuts())
}

// How many of its cuts are past when the trial boot with this number begins.
internal fn Update.cuts_past(self, trial_boots: u8, boot: u8) -> Size {
  trial_start(@cuts) + trial.cuts_past(trial_boots, @script(), @trial_cuts(), boot)
}

fn Update.trial_cuts(self) -> [Cut] { @cuts[trial_start(@cuts)..] }

fn trial_start(cuts: [Cut]) -> Size { cuts.find_where(cut => cut.is_in_trial()) else cuts.size }

fn is_device_name(name: Str) -> Bool {
  first = name.get(0) else return false
  (first.is_letter() or first.is_digit())
    and name.bytes.all(byte => byte.is_letter() or byte.is_digit() or byte is '.' | '_' | '-')
}

fn can_all_happen(cuts: [Cut]) -> Bool {
  claim result == (cuts_made(:unstaged, cuts) == cuts)

  proof chains_happen(:unstaged, cuts)
  var previous: Cut = :mid_stage  // That cut leaves a capsule as it was at the start.
  for index, cut in cuts {
    invariant is_chain(:unstaged, cuts[..index])
    invariant previous == if index == 0 { :mid_stage } else { cuts[index - 1] }

    if not can_follow(previous, cut) { return false }
    previous = cut
  }

  true
}

fn can_follow(previous: Cut, next: Cut) -> Bool {
  claim result == can_reach(after_cut(previous), next)

  if next.is_in_trial() { return false }
  match previous {
    :mid_stage => next is not :mid_rollback
    :before_apply => next is not :mid_stage | :mid_rollback
    :after_erase | :mid_write(_) | :before_commit | :mid_rollback => next is :mid_rollback
    :after_commit | :before_confirm | :after_confirm | :mid_revert => false
  }
}
