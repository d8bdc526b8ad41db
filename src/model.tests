// Compares whole rehearsals of generated plans with a model that's written from SPEC.md.
import server/scenarios
import ./lab { device, rehearse, results, send, story, with_plan }

with scenarios

table File | file: Str     | version: Int | defect: Str? {
  v1       | "v1.cap"      | 1            | none
  v2       | "v2.cap"      | 2            | none
  v3       | "v3.cap"      | 3            | none
  short    | "short.cap"   | 9            | "bad-length"
  flipped  | "flipped.cap" | 9            | "bad-checksum"
}

table Trouble | cuts: Str                                  | count: Int | interrupts: Bool {
  calm        | ""                                         | 0          | false
  early       | `"mid_stage", "mid_stage", "before_apply"` | 3          | false
  late        | `"before_apply", "after_commit"`           | 2          | false
  erased      | `"after_erase"`                            | 1          | true
  torn        | `"mid_stage", {"mid_write": 70}`           | 2          | true
  relentless  | `"before_commit", "mid_rollback", "mid_rollback"` | 3   | true
}

type Sends = List<(File, Trouble)> where it.size <= 4
data Board { allow_downgrade: Bool, sends: Sends }
type Boards = List<Board> where it.size <= 3

// Returns a device's result lines, and the number of times that its power should be cut.
fn model(name: Str, board: Board) -> (Text, Int) {
  var lines = "", active = 2, cuts = 0
  for index, (file, trouble) in board.sends {
    outcome = if file.defect is some(defect) {
      "rejected:{defect}"
    } else if file.version < active and not board.allow_downgrade {
      "rejected:downgrade"
    } else {
      cuts += trouble.count
      if not trouble.interrupts { active = file.version }
      if trouble.interrupts { "rolled-back" } else { "applied" }
    }

    lines.add("{name} {index + 1} {file.file} {outcome} active={active}\n")
  }

  (lines, cuts)
}

test "a rehearsal matches the model" (boards: Boards) {
  set_time_limit(120s)
  var devices = List<Text>()
  for index, board in boards {
    capsules = board.sends.map(((file, trouble)) => send(file.file, trouble.cuts))
    devices.push(device("d{index}", 2, capsules, board.allow_downgrade))
  }

  with_plan(devices, () => {
    run = rehearse("--jobs 2")
    expect run.exit_code == 0

    var expected = ""
    for index, board in boards {
      (lines, cuts) = model("d{index}", board)
      expected.add(lines)
      expect story(run.stderr, "d{index}").count("power cut") == cuts
    }

    expect results() == expected
  })
}
