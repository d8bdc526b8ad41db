// These tests talk to the real simulator, on a simulated machine.
import capsule
import json
import protocol/messages { Action, Factory, Reply, Request }
import protocol/status { Phase, Status }
import server/scenarios { CommandResult, read_file_bytes, run_command, start_command, write_file }
import ./lab { packed }
import ./main

with scenarios

fn with_machine(scene: fn()) { scenarios.run(main.main, autostart: false, scene) }

fn update() -> List<u8> { packed(2, "new\nfirmware") }

fn stage_request() -> List<u8> {
  concat([Request { action: :stage(1, update().size) }.line(), update()])
}

fn apply_update() -> Action { :apply(capsule.digest_of(update())) }

fn power_on(input: [u8]) -> CommandResult { run_command("device . flash --version 1", input) }

fn replies(result: CommandResult) -> List<Reply> {
  result.stdout.lines().map(line => json.decode<Reply>(line))
}

fn status_at_boot() -> Status {
  [:booted(status, _)] = replies(power_on("")) else panic("the device didn't boot")
  status
}

test "a capsule is staged in one process, and applied in the next" {
  with_machine(() => {
    expect replies(power_on(stage_request())) is [:booted(_, _), :done(staged)]
      and staged.phase is :staged(_)
    expect replies(power_on(requests([apply_update()]))) is [:booted(_, _), :done(applied)]
      and applied == status_at_boot()
      and applied.active.version == 2
    expect read_file_bytes("flash/bank-b") == update()
  })
}

test "a halted simulator does nothing more, and waits to be killed" {
  with_machine(() => {
    _ = power_on(stage_request())
    process = start_command("device . flash")
    process.type_text(Request { action: apply_update(), cut: :mid_write(50) }.line())
    process.type_text(Request { action: :roll_back }.line())
    expect process.wait_for_exit(1m) is none and process.stdout().ends_with("\"halted\"\n")

    process.signal(:kill)
    expect status_at_boot().phase is :applying(_)
    expect read_file_bytes("flash/bank-b") == update()[..14]
  })
}

test "a request that's out of turn or cut short is refused" {
  (input, message): (List<u8>, Str) = each(
    (concat([stage_request(), requests([apply_update()])]), "an apply has to follow a reset\n"),
    (concat([`{"action":"roll_back"}`]), "the status record doesn't allow that step now\n"),
    (copy stage_request()[..stage_request().size - 1], "the input ended inside a capsule\n"),
  )

  with_machine(() => {
    result = power_on(input)
    expect result.exit_code == 1 and result.stderr == message
    expect status_at_boot().active.version == 1
  })
}

test "a damaged status record isn't taken for a new device" {
  with_machine(() => {
    _ = status_at_boot()
    write_file("flash/status.json", "")
    result = power_on("")
    expect result.exit_code == 1 and result.stderr.starts_with("the status record is damaged")
  })
}

fn requests(actions: [Action]) -> Text { actions.map(action => Request { action }.line()).join("") }

fn with_trial(scene: fn()) {
  with_machine(() => {
    _ = run_command("device . flash --version 1 --trial-boots 2", stage_request())
    _ = power_on(requests([apply_update()]))
    scene()
  })
}

test "an image that crashes takes its simulator with it, until it has no boots left" {
  with_trial(() => {
    for boots in u8(1)..=2 {
      result = power_on(requests([:count_boot, :run_image(:crash), :run_image(:healthy)]))
      expect result.exit_code == 3 and result.stderr == "" and replies(result).size == 2
      expect status_at_boot().boots == boots
    }

    expect power_on(requests([:count_boot, :run_image(:healthy)])).exit_code == 1
    (_, previous) = Factory { version: 1 }.image()
    revert = requests([:revert(capsule.digest_of(previous))])
    expect replies(power_on(revert)) is [:booted(_, _), :done(reverted)]
      and reverted.phase == :finished(:reverted(:unconfirmed))
      and reverted.active.version == 1
  })
}

test "each trial boot needs its own reset and its own count" {
  with_trial(() => {
    expect power_on(requests([:count_boot, :count_boot])).stderr
      == "a trial boot has to follow a reset\n"
    expect power_on(requests([:run_image(:healthy)])).stderr
      == "a trial boot has to be counted first\n"
    expect status_at_boot().phase is :on_trial(_) and status_at_boot().boots == 1
  })
}

test "a device skips the capsule that it's running only if it was made to" {
  (option, phase): (Str, Phase) =
    each(("--if-installed skip", :finished(:skipped)), ("", :staged(capsule.parse(update()))))

  with_machine(() => {
    _ = run_command("device . flash {option}", stage_request())
    _ = power_on(requests([apply_update()]))
    again = concat([requests([:stage(2, update().size)]), update()])
    expect replies(power_on(again)) is [:booted(_, _), :done(status)] and status.phase == phase
  })
}
