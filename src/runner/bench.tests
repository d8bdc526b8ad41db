import exec { FakeExec, FakeStreams, Script, Scripts }
import tasks

with Exec, Scripts = FakeExec.new(), Net = FakeStreams.new()

fn bench_with(script: Script, allows_downgrade: Bool = false) -> Bench {
  Exec.register("/proc/self/exe", script)
  var bench = Bench.new(1m)
  bench.launch(7, "flash", Factory { version: 3, allows_downgrade })
  bench
}

test "replies come whole and in order, and half of one is dropped" {
  steps: List<exec.ScriptStep> = [
    :stdout(`"hal`),
    :sleep(1s),
    :stdout("ted\"\nnoise\n\"hal"),
    :stderr("no disk\n"),
  ]
  var bench = bench_with(Script { steps, code: 1 })
  expect bench.next() is some((7, :replied(:halted)))
  expect bench.next() is some((7, :garbled))
  expect bench.next() is some((7, :ended(:exited(1), "no disk")))
  expect bench.next() is none
}

test "a large capsule follows its request, whole" {
  var bench = bench_with(Script { steps: [:read_to_end] })
  capsule = "0123456".repeat(piece_size)
  request = Request { action: :stage(1, capsule.size) }
  bench.send(7, request)
  bench.upload(7, Frozen.of(copy capsule.bytes))
  expect bench.next() is some((7, :ended(:timed_out, _)))
  expect Exec.stdin_of(0) == request.line() + capsule
}

test "a simulator isn't late for a request that the runner was slow to deliver" {
  steps: List<exec.ScriptStep> = [:read_until("\n"), :sleep(1s), :stdout("\"halted\"\n")]
  var bench = bench_with(Script { steps })
  bench.send(7, Request { action: :apply })
  _ = tasks.sleep(1h)
  expect bench.next() is some((7, :replied(:halted)))
}

test "a simulator can't ignore a reset or a power cut" {
  var bench = bench_with(Script { steps: [:sleep(1h)], ignores_signals: true })
  bench.kill(7)
  expect bench.next() is some((7, :ended(:canceled, _)))
  expect not Exec.signals.is_empty() and Exec.signals.all(signal => signal == :kill)
}

test "only a device that may downgrade is told so" {
  allows_downgrade = each(false, true)
  _ = bench_with(Script {}, allows_downgrade)
  expect Exec.calls[0].has("--allow-downgrade") == allows_downgrade
}
