// Compares whole rehearsals of generated plans with a model that's written from SPEC.md, and for
// trials and skipped capsules from README.md.
import capsule
import server/scenarios { write_file }
import ./lab {
  active_image, device, interrupt_at, packed, rehearse, results, send, story, try_out, warnings,
  with_plan,
}

with scenarios

// A few versions, so that they often tie, from both ends of the range and either side of 2^31.
table Version | number: u32 {
  lowest      | 0
  one         | 1
  two         | 2
  middle      | 0x8000_0000
  highest     | 0xffff_ffff
}

table Damage | defect: Str {
  empty      | "short-header"
  stub       | "short-header"
  magic      | "bad-magic"
  torn       | "bad-length"
  padded     | "bad-length"
  version    | "bad-checksum"
  payload    | "bad-checksum"
}

type Times = Int where 0 <= it <= 2
type Percent = Int where 0 <= it <= 100
type Point = after_erase | mid_write(Percent) | before_commit
type Ending = calm | late | interrupted(Point, rollbacks: Times)

// Any list of cuts that can all happen, with each at most twice.
data Trouble { stagings: Times = 0, resets: Times = 0, ending: Ending = :calm }

// Any short trial that can happen: boots that are lost, and then one that settles it, as far as the
// device allows. `is_terse` leaves out of the plan whatever goes without saying.
type Loss = crash | cut
type Losses = List<Loss> where it.size <= 3
type LastBoot = healthy | cut_late | unhealthy

data Trial {
  losses: Losses = [],
  last: LastBoot = :healthy,
  reverts: Times = 0,
  is_terse: Bool = true,
}

type TrialBoots = Int where 0 <= it <= 3

data Send {
  version: Version,
  damage: Damage? = none,
  trouble: Trouble = Trouble {},
  trial: Trial = Trial {},
  is_rebuilt: Bool = true,
}

type Sends = List<Send> where it.size <= 4

data Board {
  version: Version,
  allow_downgrade: Bool,
  sends: Sends,
  trial_boots: TrialBoots = 0,
  skip_installed: Bool = false,
}

type Boards = List<Board> where it.size <= 3

// A capsule that's rebuilt has its own payload, so it can't pass for another of the same version.
fn capsule_bytes(file: Str, sent: Send) -> List<u8> {
  payload = if sent.is_rebuilt { "firmware in {file}" } else { "the usual firmware" }
  var bytes = packed(sent.version.number, payload)
  match sent.damage else return bytes {
    :empty => bytes.clear()
    :stub => bytes.truncate(15)
    :magic => bytes[0] ^= 1
    :torn => bytes.truncate(16)
    :padded => bytes.push(0)
    :version => bytes[4] ^= 1
    :payload => bytes[16] ^= 1
  }

  bytes
}

// Each cut as the plan has it, and as the log does.
fn cuts_of(trouble: Trouble) -> List<(Text, Text)> {
  var cuts = List.filled(trouble.stagings, plain_cut("mid_stage"))
  cuts.grow_by(trouble.resets, plain_cut("before_apply"))
  match trouble.ending {
    :calm => {}
    :late => cuts.push(plain_cut("after_commit"))
    :interrupted(point, rollbacks) => {
      cuts.push(match point {
        :after_erase => plain_cut("after_erase")
        :mid_write(percent) => ("\{\"mid_write\": {percent}}", "mid_write({percent})")
        :before_commit => plain_cut("before_commit")
      })

      cuts.grow_by(rollbacks, plain_cut("mid_rollback"))
    }
  }

  cuts
}

fn plain_cut(name: Str) -> (Text, Text) { ("\"{name}\"", name) }

// What each boot of a capsule does if it isn't rejected, its cuts in those, and how it ends.
data Course { boots: List<Text> = [], cuts: List<Text> = [], outcome: Text }

fn course_of(sent: Send, trial_boots: Int) -> Course {
  if sent.trouble.ending is :interrupted(_, _) { return Course { outcome: "rolled-back" } }
  var course = Course { outcome: "applied" }
  if trial_boots == 0 { return course }

  for loss in sent.trial.losses.first_items(trial_boots) {
    course.boots.push(if loss is :crash { "crash" } else { "healthy" })
    if loss is :cut { course.cuts.push("before_confirm") }
  }

  if course.boots.size == trial_boots {
    course.outcome = "reverted:unconfirmed"
  } else if sent.trial.last is :unhealthy {
    course.boots.push("unhealthy")
    course.outcome = "reverted:unhealthy"
  } else {
    course.boots.push("healthy")
    if sent.trial.last is :cut_late { course.cuts.push("after_confirm") }
  }

  if course.outcome != "applied" { course.cuts.grow_by(sent.trial.reverts, "mid_revert") }
  course
}

fn all_cuts(sent: Send, trial_boots: Int) -> List<(Text, Text)> {
  cuts_of(sent.trouble) + course_of(sent, trial_boots).cuts.map(name => plain_cut(name))
}

// The plan's `boots`, which is empty if there's none.
fn listed_boots(sent: Send, trial_boots: Int) -> List<Text> {
  var boots = course_of(sent, trial_boots).boots
  if not sent.trial.is_terse { return boots }
  while boots.size > 1 and boots.last() == boots[boots.size - 2] { _ = boots.pop() }
  if boots == ["healthy"] { [] } else { boots }
}

fn file_of(name: Str, index: Int) -> Text { "{name}-{index}.cap" }

// A device's result lines, the power cuts and trial boots in its log, the capsules whose cuts it
// says were skipped, and the image that it ends up running.
data Expected {
  lines: Text,
  cuts: List<Text>,
  boots: List<Text>,
  skipped: List<Text>,
  image: List<u8>?,
}

fn model(name: Str, board: Board) -> Expected {
  var active = board.version.number
  var expected = Expected {
    lines: "",
    cuts: [],
    boots: [],
    skipped: [],
    image: capsule.pack(active, []),
  }

  for index, sent in board.sends {
    file = file_of(name, index)
    course = course_of(sent, board.trial_boots)
    is_skipped = board.skip_installed and expected.image == capsule_bytes(file, sent)
    outcome = if is_skipped {
      "applied"
    } else if sent.damage is some(damage) {
      "rejected:{damage.defect}"
    } else if sent.version.number < active and not board.allow_downgrade {
      "rejected:downgrade"
    } else {
      course.outcome
    }

    if outcome == "applied" {
      (active, expected.image) = (sent.version.number, capsule_bytes(file, sent))
    }

    var ending = if is_skipped { " already" } else { "" }
    cuts = all_cuts(sent, board.trial_boots)
    if not outcome.starts_with("rejected") and not is_skipped {
      for (_, cut) in cuts { expected.cuts.push("power cut ({cut})") }
      for boot in 1..=course.boots.size { expected.boots.push("trial boot {boot}") }
      if not course.boots.is_empty() { ending = " boots={course.boots.size}" }
    } else if not cuts.is_empty() or not listed_boots(sent, board.trial_boots).is_empty() {
      expected.skipped.push("{name} {index + 1}")
    }

    expected.lines.add("{name} {index + 1} {file} {outcome} active={active}{ending}\n")
  }

  expected
}

fn plan_entry(name: Str, board: Board) -> Text {
  var capsules = List<Text>()
  for index, sent in board.sends {
    file = file_of(name, index)
    cuts = all_cuts(sent, board.trial_boots).map(cut => cut.0).join(",")
    boots = listed_boots(sent, board.trial_boots).map(boot => "\"{boot}\"").join(",")
    capsules.push(if boots.is_empty() { send(file, cuts) } else { try_out(file, boots, cuts) })
  }

  device(
    name, board.version.number, capsules, board.allow_downgrade, board.trial_boots,
    board.skip_installed,
  )
}

fn compare_with_model(boards: [Board]) {
  var named = List<(Text, Board)>()
  for index, board in boards { named.push(("d{index}", board)) }
  with_plan(named.map(((name, board)) => plan_entry(name, board)), () => {
    for (name, board) in named {
      for index, sent in board.sends {
        file = file_of(name, index)
        write_file("lab/{file}", capsule_bytes(file, sent))
      }
    }

    run = rehearse("--jobs 2")
    expect run.exit_code == 0

    var lines = ""
    for (name, board) in named {
      expected = model(name, board)
      lines.add(expected.lines)
      steps = story(run.stderr, name)
      expect steps.split_text(", ").filter(step => step.starts_with("power cut")).join(", ")
        == expected.cuts.join(", ")
      expect steps.split_text(", ").filter(step => step.starts_with("trial boot")).join(", ")
        == expected.boots.join(", ")
      expect not steps.contains("unplanned")
      expect steps.count("result, already installed") == expected.lines.count(" already\n")
      expect warnings(run.stderr, "cuts skipped").filter(about => about.starts_with("{name} "))
        == expected.skipped
      expect active_image(name) == expected.image
    }

    expect results() == lines
    expect warnings(run.stderr, "unplanned rollback").is_empty()
  })
}

test "a rehearsal matches the model" (boards: Boards) {
  set_time_limit(120s)
  compare_with_model(boards)
}

test "a trial matches the model" (trial: Trial, trouble: Trouble, trial_boots: TrialBoots) {
  set_time_limit(120s)
  sends = [Send { version: :middle, trouble, trial }, Send { version: :two, trial }]
  compare_with_model([Board { version: :one, allow_downgrade: false, sends, trial_boots }])
}

test "Ctrl-C in a boot that's lost anyway changes nothing after that boot" (
  trial: Trial,
  trial_boots: TrialBoots,
) {
  set_time_limit(120s)
  sent = Send { version: :two, trial }
  board = Board { version: :one, allow_downgrade: false, sends: [sent], trial_boots }
  course = course_of(sent, trial_boots)
  for interrupted in 1..=min(trial.losses.size, trial_boots) {
    var expected = List<Text>()
    for boot in interrupted + 1..=course.boots.size {
      expected.push("trial boot {boot}")
      if trial.losses.get(boot - 1) == :cut { expected.push("power cut (before_confirm)") }
    }

    for cut in course.cuts {
      if cut != "before_confirm" { expected.push("power cut ({cut})") }
    }

    with_plan([plan_entry("a", board)], () => {
      write_file("lab/a-0.cap", capsule_bytes("a-0.cap", sent))
      interrupt_at("a", ["\"boots\":{interrupted}"])
      run = rehearse()
      expect run.exit_code == 0 and results() == model("a", board).lines
      steps = story(run.stderr, "a")
      expect steps.split_text(", ")
          .filter(step => step.starts_with("trial boot") or step.starts_with("power cut"))
          .join(", ")
        == expected.join(", ")
    })
  }
}

test "a capsule that's sent again matches the model" (
  between: Send?,
  trouble: Trouble,
  trial: Trial,
  trial_boots: TrialBoots,
) {
  set_time_limit(120s)
  usual = Send { version: :two, is_rebuilt: false }
  troubled = Send { ..usual, trouble, trial }
  sends = [troubled, usual, between else usual, troubled]
  compare_with_model([
    Board { version: :one, allow_downgrade: true, sends, trial_boots, skip_installed: true },
  ])
}

test "each version is judged rightly by a device at each version" {
  sends = [Send { version: each(Version.all) }]
  version = each(Version.all)
  compare_with_model([false, true].map(allow_downgrade => Board {
    version,
    allow_downgrade,
    sends,
  }))
}

test "each kind of damage gets its reason, even in a downgrade, and none of its cuts" {
  trouble = Trouble { stagings: 1, ending: :interrupted(:after_erase, 1) }
  sends = [Send { version: :one, damage: each(Damage.all), trouble }, Send { version: :two }]
  compare_with_model([Board { version: each(Version.lowest, :two), allow_downgrade: false, sends }])
}
