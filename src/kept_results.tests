// Reruns in a finished folder that has lost some of its files.
import server/scenarios { read_file_bytes, remove_file, write_file }
import ./lab { device, firmware, rehearse, results, send, story, with_plan }

with scenarios

test "a device whose files were tampered with is given up on, and keeps its results" {
  (file, reason) = each(
    ("out/flash/a/bank-b", "no such file"),
    ("out/flash/a/status.json", "its flash is at capsule 0, but it has 2 results"),
    ("out/reported/a/1.json", "its flash is at capsule 2, but it has 0 results"),
  )

  devices = [device("a", 1, [send("v2.cap"), send("v1.cap")]), device("b", 1, [send("v2.cap")])]
  with_plan(devices, () => {
    expect rehearse().exit_code == 0
    complete = results()
    remove_file(file)
    run = rehearse("--jobs 1")
    expect run.exit_code == 1 and run.stderr.contains(reason)
    expect story(run.stderr, "b") == "launch"
    expect results() == complete
    expect run.stderr.contains("results kept") == file.contains("reported")
  })
}

// One name begins the other, as the number 1 begins 10.
type Name = a | a1
type Number = Int where 1 <= it <= 10
type Loss = result(Name, Number) | record(Name) | bank(Name)
type Losses = List<Loss> where it.size <= 3

// A line of results.txt. Only `own` and `edited` are for a capsule of the plan.
type Line = own(Name, Number) | edited(Name, Number) | stray(Stray)
type Lines = List<Line> where it.size <= 6

table Stray    | text: Str {
  blank        | ""
  note         | "# a 1 my fw.cap applied active=1"
  other_device | "b 1 my fw.cap applied active=1"
  other_file   | "a 1 my fw.cap.old applied active=1"
  before_first | "a 0 my fw.cap applied active=1"
  past_last    | "a 11 my fw.cap applied active=1"
}

fn own_line(name: Name, number: Int) -> Text {
  "{name} {number} my fw.cap applied active=1" + if number > 1 { " already\n" } else { "\n" }
}

fn bytes_of(line: Line) -> List<u8> {
  match line {
    :own(name, number) => own_line(name, number).into_bytes()
    :edited(name, number) => concat(["{name} {number} my fw.cap rolled-back ", [u8(0xff)], "\r\n"])
    :stray(stray) => concat([stray.text, "\n"])
  }
}

fn path_of(loss: Loss) -> Text {
  match loss {
    :result(name, number) => "out/reported/{name}/{number}.json"
    :record(name) => "out/flash/{name}/status.json"
    :bank(name) => "out/flash/{name}/bank-b"
  }
}

data Rerun { exit_code: Int = 0, file: List<u8> = [], warnings: Int = 0 }

// `before` is what results.txt holds, or none if it has been moved away.
fn rerun(losses: [Loss], before: [u8]?) -> Rerun {
  var seen = Rerun {}
  capsules = List.filled(10, send("my fw.cap"))
  with_plan(Name.all.map(name => device(name.name, 0, capsules, skip_installed: true)), () => {
    write_file("lab/my fw.cap", firmware(1))
    expect rehearse().exit_code == 0
    for path in Set.of(losses.map(loss => path_of(loss))) { remove_file(path) }
    if before is some(bytes) {
      write_file("out/results.txt", bytes)
    } else {
      remove_file("out/results.txt")
    }

    run = rehearse()
    seen = Rerun {
      exit_code: run.exit_code,
      file: read_file_bytes("out/results.txt") else panic("a run leaves that file"),
      warnings: run.stderr.count(`"level":"warn","msg":"results kept"`),
    }
  })

  seen
}

fn check_rerun(losses: [Loss], lines: [Line]) {
  afresh = rerun(losses, none)
  expect afresh.warnings == 0
  would_lose = lines.any(line => {
    line is :own(name, number) | :edited(name, number)
      and not afresh.file.contains(own_line(name, number))
  })

  before = lines.flat_map(line => bytes_of(line))
  expect rerun(losses, before)
    == if would_lose { Rerun { exit_code: 1, file: before, warnings: 1 } } else { afresh }
}

test "results.txt is kept exactly when a rerun would take a capsule's line from it" (
  losses: Losses,
  lines: Lines,
) {
  set_time_limit(120s)
  check_rerun(losses, lines)
}

test "a line counts only for the capsule with its device, number and file" {
  line: Line = each(:own(each(Name.all), each(1, 2, 10)), :stray(each(Stray.all)))
  check_rerun([:result(each(Name.all), each(1, 9))], [line])
}
