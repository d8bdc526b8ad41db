// A device simulator's process, which lasts from one power-on to the next reset or power cut.
pub module

import error
import io
import json
import protocol/cuts { Cut, Progress }
import protocol/messages { Action, Factory, Reply, Request }
import protocol/status { Status }
import ./firmware { Crashed, Halted }
import ./flash { Flash }

// Boots from the flash image at `flash_path` in a run's folder, and serves the requests on standard
// input. Returns the process's exit code.
pub fn run(run_path: Path, folder_id: Text?, flash_path: Str, factory: Factory) -> u8 {
  var input = io.stdin()
  flash = Flash.open(run_path, folder_id, flash_path)
  {
    serve(flash, edit input, factory) catch Halted(_) { wait_to_be_killed(edit input) }
  } catch Crashed(_) {
    return messages.crash_exit_code
  }

  0
}

fn serve(flash: Flash, edit input: io.Reader, factory: Factory) {
  // The runner only hears of a record that's on the flash, so it can't reset a device too soon.
  claim before send(reply) {
    match reply {
      :booted(told, digest) =>
        last firmware.boot returned found and found.status == told and found.digest == digest
      :done(told) => last Flash.save_status(_, saved) returned _ and saved == told
      :halted => false
    }
  }

  // Each step gets the cut that came with its request.
  claim before firmware.stage(_, _, _, _, cut) { was_asked(:unstaged, cut) }
  claim before firmware.apply(_, _, _, cut) { was_asked(:staged, cut) }
  claim before firmware.roll_back(_, _, cut) { was_asked(:applying, cut) }
  claim before firmware.run_image(_, _, _, cut) { was_asked(:on_trial, cut) }
  claim before firmware.revert(_, _, _, cut) { was_asked(:reverting, cut) }

  // And an image does what its request says.
  claim before firmware.run_image(_, _, behavior, _) { was_asked_to(:run_image(behavior)) }

  // An apply or a revert is of the build that its request names.
  claim before firmware.apply(_, _, digest, _) { was_asked_to(:apply(digest)) }
  claim before firmware.revert(_, _, digest, _) { was_asked_to(:revert(digest)) }

  // Each step starts from the record that was sent last, so it knows which bank is active.
  claim before firmware.stage(_, from, _, _, _) { was_last_told(from) }
  claim before firmware.apply(_, from, _, _) { was_last_told(from) }
  claim before firmware.roll_back(_, from, _) { was_last_told(from) }
  claim before firmware.count_boot(_, from) { was_last_told(from) }
  claim before firmware.run_image(_, from, _, _) { was_last_told(from) }
  claim before firmware.revert(_, from, _, _) { was_last_told(from) }

  // An image that's on trial runs only in a boot that's counted on the flash, and once in each.
  claim before firmware.run_image(_, from, _, _) {
    last firmware.count_boot returned counted and counted == from and from.phase is :on_trial(_)
  }

  claim before firmware.run_image {
    firmware.run_image.calls.size < firmware.count_boot.calls.size
  }

  at_boot = firmware.boot(flash, factory)
  send(:booted(at_boot.status, at_boot.digest))

  var status = at_boot.status, may_run_image = false
  while input.read_line() is some(line) {
    invariant if may_run_image {
      last firmware.count_boot returned counted
        and counted == status
        and status.phase is :on_trial(_)
    }

    invariant firmware.run_image.calls.size + (if may_run_image { 1 } else { 0 })
      <= firmware.count_boot.calls.size

    request = json.decode_strict<Request>(line)
    match request.action {
      :stage(number, size) => {
        if input.fill(size) < size { fail error.other("the input ended inside a capsule") }
        status = firmware.stage(flash, status, number, input.buffered()[..size], request.cut)
        input.skip(size)
      }
      :apply(digest) => {
        if status != at_boot.status { fail error.other("an apply has to follow a reset") }
        status = firmware.apply(flash, status, digest, request.cut)
      }
      :roll_back => status = firmware.roll_back(flash, status, request.cut)
      :count_boot => {
        if status != at_boot.status { fail error.other("a trial boot has to follow a reset") }
        status = firmware.count_boot(flash, status)
      }
      :run_image(behavior) => {
        if not may_run_image { fail error.other("a trial boot has to be counted first") }
        status = firmware.run_image(flash, status, behavior, request.cut)
      }
      :revert(digest) => status = firmware.revert(flash, status, digest, request.cut)
    }

    may_run_image = request.action is :count_boot and status.phase is :on_trial(_)
    send(:done(status))
  }
}

fn wait_to_be_killed(edit input: io.Reader) {
  send(:halted)
  while input.next() is not none {}
}

fn send(reply: Reply) { io.write_stdout(reply.line()) }

spec fn was_last_told(status: Status) -> Bool {
  last send(reply) returned _ and reply is :booted(told, _) | :done(told) and told == status
}

spec fn was_asked_to(action: Action) -> Bool {
  last json.decode_strict<Request> returned request and request.action == action
}

spec fn was_asked(start: Progress, cut: Cut?) -> Bool {
  last json.decode_strict<Request> returned request
    and request.action.starts_from() == start
    and request.cut == cut
}
