// Takes one device through its capsules, by reacting to its simulator's events.
import capsule
import error
import exec
import io
import logging
import protocol/cuts { first_due, progress_of }
import protocol/messages { Action, Request }
import protocol/status { Status }
import ./bench { Bench, Event }
import ./history { History }
import ./inputs { Image }
import ./ledger { Ledger }
import ./plan { Device }
import ./results
import ./steps { Report, Step }
import ./trial
import ./turn { Turn }
import ./updates { Update }

// A simulator that dies at every launch mustn't keep a run going forever. The next run tries again.
const max_crashes_per_capsule = 100

// Why the simulator is expected to end, if it is.
type Ending = restarting | crashing | finished | given_up

internal type Session {
  key: Int,
  flash: Text,
  ledger: Ledger,
  ending: Ending? = none,
  armed_cut: Size? = none,  // the position of the cut that went with the latest request
  cuts_passed: Size = 0,  // the position after the last cut that this capsule was halted at
  crashes: Size = 0,  // the deaths that the plan didn't ask for, during the current capsule
  has_confirmed: Bool = false,  // whether the log has the current capsule's `confirm`
}
  claim if @ending == :finished {
    @ledger.history.reports.size == @ledger.history.capsules.size
  }
  claim every method { @ledger.history.device == old @ledger.history.device }
  claim every method { @ledger.history.owner == old @ledger.history.owner }

internal fn Session.new(key: Int, flash: Text, take saved: Ledger) -> Session {
  claim result.cuts_passed == 0 and result.armed_cut is none

  Session { key, flash, ledger: saved }
}

internal fn Session.history(self) -> read History { @ledger.history }

// Whether every capsule has its result, and the device agrees with them.
internal fn Session.has_finished(self) -> Bool { @ending == :finished }

internal fn Session.start(edit self, edit simulators: Bench) {
  @log(:info, "launch")
  simulators.launch(@key, @flash, @device().factory(@ledger.history.owner))
}

// Returns true when the device is done with, and has no process left. `root` is the run's folder.
internal fn Session.handle(
  edit self,
  event: Event,
  root: io.Folder,
  edit simulators: Bench,
) -> Bool {
  // The record that's acted on is the one that the simulator has just sent.
  claim before Session.advance(_, status, _, _, has_just_booted) {
    match event {
      :replied(:booted(told, _)) => status == told and has_just_booted
      :replied(:done(told)) => status == told and not has_just_booted
      else => false
    }
  }

  // A capsule is reported as applied only by a device that has just booted from its very bytes.
  claim before Ledger.add(saved, _, report) {
    if report.outcome == :applied {
      event is :replied(:booted(status, digest))
        and saved.history.is_next(status.active)
        and digest == saved.history.next_digest()
    }
  }

  // A cut is passed only when the device halts at it, and each capsule starts from its first.
  claim @cuts_passed
    == if @reported() != (old self).reported() {
      0
    } else if event is :replied(:halted) and old @is_active() and old @armed_cut is some(at) {
      at + 1
    } else {
      old @cuts_passed
    }

  if not @is_active() { return event is :ended(_, _) }
  {
    match event {
      :replied(:booted(status, digest)) => {
        active = @check_record(status)
        if digest != active.digest {
          fail error.other("its active bank isn't the image that was recorded")
        }

        @log_verdict(status)
        @advance(status, root, edit simulators, has_just_booted: true)
      }
      :replied(:done(status)) => {
        _ = @check_record(status)
        @advance(status, root, edit simulators, has_just_booted: false)
      }
      :replied(:halted) => @cut_power(edit simulators)
      :garbled => fail error.other("its simulator's reply can't be read")
      :ended(status, errors) => @relaunch(status, errors, edit simulators)
    }
  } catch e {
    @log(:error, "gave up", [("reason", "{e}")])
    @ending = :given_up
    if event is :ended(_, _) { return true }
    simulators.kill(@key)
  }

  false
}

internal fn Session.warn_of_marked_lines(self) {
  for index in 0..@reported() {
    if @history().is_unplanned_rollback(index) {
      @log_about(index + 1, :warn, "unplanned rollback")
    }

    if @history().is_unplanned_trial(index) { @log_about(index + 1, :warn, "unplanned trial") }
  }
}

// Fails unless the plan and its results could have left this record. Returns the image that the
// device's active bank then has to hold.
fn Session.check_record(self, status: Status) -> Image {
  if not steps.is_in_step(status, @reported(), @device().capsules.size) {
    fail error.other("its flash is at capsule {status.number}, but it has {@reported()} results")
  }

  @history().active_image(status)
    else fail error.other("its flash doesn't agree with the plan and its results")
}

// Acts on a record that has been checked. `has_just_booted` is true if the device has done nothing
// since its launch.
fn Session.advance(
  edit self,
  status: Status,
  root: io.Folder,
  edit simulators: Bench,
  has_just_booted: Bool,
) {
  proved require @history().active_image(status) is not none

  // A device gets no request unless its record has the plan's rule about downgrades.
  claim before Bench.send(_, _, _) {
    status.settings().allow_downgrade == old @ledger.history.device.allow_downgrade
  }

  // Nor does it get one unless its flash was made for it, with the plan's other settings.
  claim before Bench.send(_, _, _) { status.trial_boots == old @ledger.history.device.trial_boots }
  claim before Bench.send(_, _, _) { status.owner == old @ledger.history.owner }
  claim before Bench.send(_, _, _) {
    status.settings().skip_installed == old @ledger.history.device.skip_installed
  }

  claim @reported() >= (old self).reported()
  claim @cuts_passed == if @reported() == (old self).reported() { old @cuts_passed } else { 0 }

  @log_confirmation(status)
  @settle(status, has_just_booted, root)
  @take_step(status, has_just_booted, edit simulators)
}

// Reports the current capsule's result, if the record settles it.
fn Session.settle(edit self, status: Status, has_just_booted: Bool, root: io.Folder) {
  proved require @history().active_image(status) is not none

  // Each result goes in its own capsule's place in the ledger, just as the device recorded it.
  claim before Ledger.add(saved, _, report) {
    saved.history.reports.size + 1 == status.number
      and status.phase == :finished(report.outcome)
      and report.version == status.active.version
      and report.owner == status.owner
      and report.boots == status.boots
  }

  // A capsule is reported as skipped only by a device that's running it.
  claim before Ledger.add(saved, _, report) {
    if report.outcome == :skipped { saved.history.is_next(status.active) }
  }

  if @next_step(status, has_just_booted) is :report(report) { @report(root, report) }
}

// Sends the device its next request, or else resets it or powers it off.
fn Session.take_step(edit self, status: Status, has_just_booted: Bool, edit simulators: Bench) {
  proved require status.trial_boots == @device().trial_boots

  // A device is reset only once it has told of an apply record, or of an apply that's complete.
  claim before Bench.kill(_, _) {
    status.phase is :staged(_) | :finished(:applied)
      or (status.phase is :on_trial(_) and status.boots == 0)
  }

  // A device is asked for the step that comes next for its first capsule that has no result.
  claim before Session.request(session, action, _, _) {
    action.starts_from() == progress_of(status, session.reported() + 1)
  }

  // It's asked to apply only the plan's build, and to revert only to the one that it last applied.
  claim before Session.request(session, action, _, _) {
    if action is :apply(digest) { digest == session.history().next_digest() }
  }

  claim before Session.request(session, action, _, _) {
    if action is :revert(digest) {
      digest == capsule.digest_of(session.history().running.bytes.value)
    }
  }

  // An image does what the plan says for the boot that the device has just counted.
  claim before Session.request(session, action, _, _) {
    if action is :run_image(behavior) {
      not has_just_booted and behavior == trial.scripted(session.update().script(), status.boots)
    }
  }

  // Whatever was killed, a healthy boot is cut before it confirms exactly when an undisturbed trial
  // wouldn't have confirmed the image by then. Otherwise it gets any `after_confirm`.
  claim before Bench.send(_, _, sent) {
    if sent.action == :run_image(:healthy) {
      update = (old self).device().capsules[status.number - 1]
      confirms = update.course(status.trial_boots).confirms_by(status.boots)
      (sent.cut == :before_confirm) == not confirms
        and (sent.cut == :after_confirm) == (confirms and update.cuts.has(:after_confirm))
    }
  }

  action: Action = match @next_step(status, has_just_booted) {
    :stage => :stage(@reported() + 1, @turn().file.bytes.size)
    :apply => :apply(@turn().file.digest)
    :roll_back => :roll_back
    :count_boot => :count_boot
    :run_image => :run_image(trial.behavior_at(@update().script(), status.boots))
    :revert => :revert(@history().running.digest)
    :reset => return @reset(edit simulators)
    :finish => return @finish(edit simulators)
    :report(_) => panic("the record has been settled")
  }

  @log_request(action, status)
  @request(action, status, edit simulators)
  if action is :stage(_, _) { simulators.upload(@key, @turn().file.bytes) }
  if action is :run_image(:crash) { @ending = :crashing }
}

fn Session.next_step(self, status: Status, has_just_booted: Bool) -> Step {
  steps.next_step(status, @reported(), @device().capsules.size, has_just_booted)
    else panic("the record has been checked")
}

fn Session.is_active(self) -> Bool { @ending is none | some(:restarting | :crashing) }

fn Session.device(self) -> read Device { @ledger.history.device }

fn Session.reported(self) -> Size { @ledger.history.reports.size }

fn Session.turn(self) -> Turn { @history().turn() else panic("a capsule has no result yet") }

// The plan's first capsule that has no result.
fn Session.update(self) -> read Update {
  claim result == @ledger.history.device.capsules[@ledger.history.reports.size]

  @device().capsules[@reported()]
}

// `status` is the record that the action starts from.
fn Session.request(edit self, action: Action, status: Status, edit simulators: Bench) {
  // Outside a trial boot, a step gets the first of its cuts that the device hasn't halted at.
  claim if action.starts_from() != :on_trial {
    match first_due((old self).update().cuts[old @cuts_passed..], action.starts_from()) {
      some(at) => @armed_cut == old @cuts_passed + at
      none => @armed_cut is none
    }
  }

  // In a trial boot, only a healthy image can be cut, and only as it confirms.
  claim if action.starts_from() == :on_trial and @armed_cut is some(at) {
    action == :run_image(:healthy) and @update().cuts[at].is_due(:on_trial)
  }

  // The cut that's sent is the one that's armed.
  claim Bench.send.calls.size == 1
  claim every Bench.send(_, key, sent) returned _ {
    key == @key and sent.action == action and match @armed_cut {
      some(at) => sent.cut == @update().cuts[at]
      none => sent.cut is none
    }
  }

  @armed_cut = @cut_for(action, status)
  simulators.send(@key, Request { action, cut: @armed_cut.map(at => @update().cuts[at]) })
}

// The position of the cut that goes with a request.
fn Session.cut_for(self, action: Action, status: Status) -> Size? {
  // This goes by the count on the flash, since a boot may be spent before its cut comes.
  if action is :run_image(:healthy) {
    return @update().cut_of_boot(status.trial_boots, status.boots)
  }

  @cuts_passed + try steps.find_cut(action, @update().cuts[@cuts_passed..])
}

fn Session.report(edit self, root: io.Folder, report: Report) {
  proved require @ledger.history.allows(report)

  has_trouble = not @update().cuts.is_empty() or @update().boots is not none
  has_skipped_cuts = report.outcome is :rejected(_) | :skipped and has_trouble
  @ledger.add(root, report)
  (@cuts_passed, @crashes, @has_confirmed) = (0, 0, false)
  logging.log(
    :info,
    "result",
    [("device", "{@device().name}"), ("outcome", "{results.outcome_text(report.outcome)}")],
    [("capsule", @reported()), ("active", report.version)],
  )

  if report.outcome == :skipped { @log_about(@reported(), :info, "already installed") }
  if has_skipped_cuts { @log_about(@reported(), :warn, "cuts skipped") }
}

fn Session.cut_power(edit self, edit simulators: Bench) {
  claim if old @armed_cut is not none { Bench.kill(_, @key) called }

  at = @armed_cut.take() else fail error.other("its simulator halted unasked")
  @log(:info, "power cut", [("at", "{@update().cuts[at]}")])
  @cuts_passed = at + 1
  @restart(edit simulators)
}

fn Session.reset(edit self, edit simulators: Bench) {
  @log(:info, "reset")
  @restart(edit simulators)
}

fn Session.finish(edit self, edit simulators: Bench) {
  proved require @history().is_complete()

  simulators.power_off(@key)
  @ending = :finished
}

fn Session.restart(edit self, edit simulators: Bench) {
  @ending = :restarting
  simulators.kill(@key)
}

fn Session.relaunch(edit self, status: exec.ExitStatus, errors: Str, edit simulators: Bench) {
  match (@ending.take(), status) {
    (some(:restarting), :canceled) => {}
    (some(:crashing), :exited(code)) if code == messages.crash_exit_code => {}
    (_, :killed(signal)) => {
      @log(:warn, "unplanned crash", [("signal", "{signal}")])
      @crashes += 1
      if @crashes > max_crashes_per_capsule { fail error.other("its simulator keeps crashing") }
    }
    (_, :timed_out) => fail error.other("its simulator didn't answer in time")
    (_, :exited(code)) => fail error.other("its simulator exited with {code}: {errors}")
    else => fail error.other("its simulator can't be run: {status}")
  }

  @log(:info, "relaunch")
  simulators.launch(@key, @flash, @device().factory(@ledger.history.owner))
}

fn Session.log_request(self, action: Action, status: Status) {
  match action {
    :stage(_, _) => if not @turn().must_skip() { @log(:info, "stage") }
    :apply(_) => @log(:info, "apply")
    :roll_back => @log(:info, "roll back")
    :count_boot => {}
    :run_image(_) => @log(:info, "trial boot", counts: [("boot", status.boots)])
    :revert(_) => @log(:info, "revert")
  }
}

fn Session.log_verdict(self, status: Status) {
  is_under_way = status.number > @reported() or @cuts_passed > 0
  if not is_under_way { return }
  verdict: LogLine = match steps.verdict(status, @reported()) else return {
    :not_staged | :never_began | :completed(:rejected(_) | :skipped) => "never began"
    :must_roll_back => "has to roll back"
    :completed(:rolled_back) => "rolled back"
    :completed(:applied) => "completed"
    :on_trial | :must_revert | :completed(:reverted(_)) => return
  }

  @log(:info, "verdict", [("apply", verdict)])
}

// This goes by the record, since a healthy boot may be killed before or after it confirms.
fn Session.log_confirmation(edit self, status: Status) {
  is_confirmed = status.phase == :finished(:applied) and status.boots > 0
  if is_confirmed and status.number > @reported() and not @has_confirmed {
    @has_confirmed = true
    @log(:info, "confirm")
  }
}

fn Session.log(
  self,
  level: logging.Level,
  message: LogLine,
  fields: [(LogLine, LogLine)] = [],
  counts: [(LogLine, Int)] = [],
) {
  var numbers = List<(LogLine, Int)>()
  if @reported() < @device().capsules.size { numbers.push(("capsule", @reported() + 1)) }

  logging.log(level, message, [("device", "{@device().name}")] + fields, numbers + counts)
}

// Logs something about a capsule that has its result.
fn Session.log_about(self, number: Int, level: logging.Level, message: LogLine) {
  logging.log(level, message, [("device", "{@device().name}")], [("capsule", number)])
}
