import exec { FakeExec, FakeStreams, Script, Scripts }
import tasks
import protocol/owner { Owner }
import protocol/settings { Settings }

with Exec, Scripts = FakeExec.new(), Net = FakeStreams.new()

fn bench_with(script: Script, allow_downgrade: Bool = false) -> Bench {
  Exec.register("/proc/self/exe", script)
  var bench = Bench.new(Address { path: "out", id: "1:2" }, 1m)
  bench.launch(7, "flash", Factory { version: 3, settings: Settings { allow_downgrade } })
  bench
}

test "replies come whole and in order, and half of one is dropped" {
  steps: List<exec.ScriptStep> = [
    :stdout(`"hal`),
    :sleep(1s),
    :stdout("ted\"\nnoise\n\"hal"),
    :stderr("no disk\n"),
  ]
  var bench = bench_with(Script { steps, code: 1 })
  expect bench.next() is some((7, :replied(:halted)))
  expect bench.next() is some((7, :garbled))
  expect bench.next() is some((7, :ended(:exited(1), "no disk")))
  expect bench.next() is none
}

test "a large capsule follows its request, whole" {
  var bench = bench_with(Script { steps: [:read_to_end] })
  capsule = "0123456".repeat(piece_size)
  request = Request { action: :stage(1, capsule.size) }
  bench.send(7, request)
  bench.upload(7, Frozen.of(copy capsule.bytes))
  expect bench.next() is some((7, :ended(:timed_out, _)))
  expect Exec.stdin_of(0) == request.line() + capsule
}

test "a simulator isn't late for a request that the runner was slow to deliver" {
  steps: List<exec.ScriptStep> = [:read_until("\n"), :sleep(1s), :stdout("\"halted\"\n")]
  var bench = bench_with(Script { steps })
  bench.send(7, Request { action: :roll_back })
  _ = tasks.sleep(1h)
  expect bench.next() is some((7, :replied(:halted)))
}

test "a simulator can't ignore a reset or a power cut" {
  var bench = bench_with(Script { steps: [:sleep(1h)], ignores_signals: true })
  bench.kill(7)
  expect bench.next() is some((7, :ended(:canceled, _)))
  expect not Exec.signals.is_empty() and Exec.signals.all(signal => signal == :kill)
}

test "only a device that may downgrade is told so" {
  allow_downgrade = each(false, true)
  _ = bench_with(Script {}, allow_downgrade)
  expect Exec.calls[0].has("--allow-downgrade") == allow_downgrade
}

test "both copies of the command pass on all that a device is made with" {
  (allow_downgrade, flag) = each((false, ""), (true, " --allow-downgrade"))
  (skip_installed, word) = each((false, "reinstall"), (true, "skip"))
  settings = Settings { allow_downgrade, trial_boots: 2, skip_installed }
  factory = Factory { version: 3, settings, owner: Owner { fingerprint: "abc", device: "a" } }
  expect simulator_command(Address { path: "out", id: "1:2" }, "flash", factory).words().join(" ")
    == "/proc/self/exe device --version 3 --trial-boots 2 --if-installed={word}{flag} "
      + "--inputs=abc --name=a --folder-id 1:2 -- out flash"
}

// A clock that skips ahead once, as it does for processes that are all frozen for a while.
type SkippingClock { at: MonotonicTime, by: Duration }

SkippingClock is Clock {
  forward now, monotonic_micros
  fn monotonic(self) -> MonotonicTime {
    time = Clock.monotonic()
    if time > @at { time + @by } else { time }
  }
}

type Seconds = Int where 0 <= it <= 120

// A simulator takes `work` to answer, or never does. The runner is `busy` just after it asks, and
// everything is `frozen` once it's waiting.
data Exchange { work: Seconds?, busy: Seconds, frozen: Seconds, has_upload: Bool }
type Exchanges = List<Exchange> where it.size <= 3

test "a simulator is late exactly when its own work takes too long" (exchanges: Exchanges) {
  var steps = List<exec.ScriptStep>()
  for exchange in exchanges {
    steps.push(:read_until("\n"))
    if exchange.has_upload { steps.push(:read_until("!")) }
    steps.push(:sleep(if exchange.work is some(work) { work * 1s + 500ms } else { 24h }))
    steps.push(:stdout("\"halted\"\n"))
  }

  var bench = bench_with(Script { steps })
  for exchange in exchanges {
    bench.send(7, Request { action: :roll_back })
    if exchange.has_upload {
      bench.upload(7, Frozen.of(concat([".".repeat(100_000), "!"])))
    }

    _ = tasks.sleep(exchange.busy * 1s)

    start = Clock.monotonic()
    event = with Clock = SkippingClock { at: start + 50ms, by: exchange.frozen * 1s } {
      bench.next()
    }

    if (exchange.work else 60) >= 60 {
      expect event is some((7, :ended(:timed_out, _)))
      expect 59.5s < Clock.monotonic() - start < 60.5s
      return
    }

    expect event is some((7, :replied(:halted)))
  }
}
