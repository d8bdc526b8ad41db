// Runs that finish a folder from an earlier build, which is written out here as that build left it.
import server/scenarios { read_file, remove_file, write_file }
import ./lab {
  active_image, foreign_refusal, packed, rehearse, results, story, warnings, with_plan,
}

with scenarios

// What a build saved. Each added fields to the end of the status record and of a result.
type Era = before_owners | before_trials | current(trial_boots: Int, boots: Int)

// A folder with one device. `record` is its status record's fields from `active` to `phase`.
data Left { name: Str, plan: Text, fingerprint: Str, record: Text, era: Era = :current(0, 0) }

const factory_header = `{"version":68,"length":0,"checksum":1594240282}`

fn record_of(active: Str, bank: Str, number: Int, phase: Str) -> Text {
  `"active":` + "{active},\"active_bank\":\"{bank}\",\"number\":{number},\"phase\":{phase}"
}

fn Left.owner_field(self) -> Text {
  if @era is :before_owners { return "" }
  `,"owner":{"inputs":"` + @fingerprint + `","device":"` + @name + `"}`
}

fn Left.write_status(self) {
  settings = if @era is :current(trial_boots, boots) {
    ",\"trial_boots\":{trial_boots},\"boots\":{boots},\"skips_installed\":false"
  } else {
    ""
  }

  write_file(
    "out/flash/{@name}/status.json",
    `{"allows_downgrade":false,` + "{@record}{@owner_field()}{settings}}\n",
  )
}

fn Left.write_result(self, number: Int, outcome: Str, version: Int) {
  boots = if @era is :current(_, _) { `,"boots":0` } else { "" }
  write_file(
    "out/reported/{@name}/{number}.json",
    "\{\"outcome\":\"{outcome}\",\"version\":{version}{@owner_field()}{boots}}\n",
  )
}

// The device's bank-a has the factory's image. The scene may replace that, or either capsule.
fn with_folder(left: Left, scene: fn()) {
  with_plan([], () => {
    write_file("lab/plan.json", left.plan)
    write_file("lab/A.cap", build_a())
    write_file("lab/v70.cap", v70())
    write_file("out/inputs.sha256", "{left.fingerprint}\n")
    write_file("out/flash/{left.name}/bank-a", packed(68, ""))
    left.write_status()
    scene()
  })
}

fn with_ownerless_folder(scene: fn(Left)) {
  left = Left {
    name: "a",
    plan: `{"devices": [{"name": "a", "version": 68, "capsules": [{"file": "second.cap"}]}]}`
      + "\n",
    fingerprint: "49918df8e47611303cee1f74653b6380e7aa8f5f5a05e7100052b7fa925a50a4",
    record: record_of(factory_header, "a", 1, `{"finished":"rolled_back"}`),
    era: :before_owners,
  }

  with_folder(left, () => {
    write_file("lab/second.cap", packed(70, "second 14"))
    write_file("out/flash/a/bank-b", "")
    write_file("out/flash/a/staging", packed(69, "first 48"))
    scene(left)
  })
}

test "a flash that doesn't say whose it is can't pass off a rollback" {
  with_ownerless_folder(_ => {
    run = rehearse()
    expect results() == ""
    expect run.exit_code == 1 and run.stderr.contains(foreign_refusal)
    expect story(run.stderr, "a") == "launch, gave up"
  })
}

test "a result that doesn't say whose it is stops the run" {
  with_ownerless_folder(left => {
    left.write_result(1, "rolled_back", 68)
    run = rehearse()
    expect results() == "no results file"
    expect run.exit_code == 2 and run.stderr == "capsim: {foreign_refusal}\n"
  })
}

test "a folder from before there were trials can be finished" {
  has_result = each(false, true)
  phase = if has_result {
    `{"finished":"rolled_back"}`
  } else {
    `{"applying":{"version":70,"length":10,"checksum":991643426}}`
  }

  left = Left {
    name: "e",
    plan: `{"devices": [{"name": "e", "version": 68, "capsules": [{"file": "v70.cap"}]}]}` + "\n",
    fingerprint: "3a567eeebb2b8cc18c36728be976a7eeff0861af31f136f7242c97544558e202",
    record: record_of(factory_header, "a", 1, phase),
    era: :before_trials,
  }

  with_folder(left, () => {
    update = packed(70, "image 70 2")
    write_file("lab/v70.cap", update)
    write_file("out/flash/e/bank-b", update[..13])
    write_file("out/flash/e/staging", update)
    if has_result { left.write_result(1, "rolled_back", 68) }

    run = rehearse()
    expect run.exit_code == 0 and results() == "e 1 v70.cap rolled-back active=68 unplanned\n"
    expect warnings(run.stderr, "unplanned rollback") == ["e 1"]
  })
}

// These two have the same header.
fn build_a() -> List<u8> { packed(70, "build ce7439739d4b") }
fn build_b() -> List<u8> { packed(70, "build 84934d05bba8") }
const build_header = `{"version":70,"length":18,"checksum":1596395127}`

test "another build in the staging area isn't applied, and the right one then is" {
  left = Left {
    name: "a",
    plan: `{"devices": [{"name": "a", "version": 68, "capsules": [{"file": "A.cap"}]}]}`,
    fingerprint: "d25830a1575c9e8ee383256d68ec88d8159119388365449ff0097d8925c6ead8",
    record: record_of(factory_header, "a", 1, `{"staged":` + build_header + "}"),
  }

  with_folder(left, () => {
    write_file("out/flash/a/staging", build_b())
    before = read_file("out/flash/a/status.json")
    run = rehearse()
    expect results() == ""
    expect run.exit_code == 1 and story(run.stderr, "a").ends_with("gave up")
    expect read_file("out/flash/a/status.json") == before

    write_file("out/flash/a/staging", build_a())
    expect rehearse().exit_code == 0 and results() == "a 1 A.cap applied active=70\n"
    expect active_image("a") == build_a()
  })
}

test "another build in the new bank isn't reported as applied, and the right one then is" {
  left = Left {
    name: "a",
    plan: `{"devices": [{"name": "a", "version": 68, "capsules": [{"file": "A.cap", "cuts": ["after_commit"]}]}]}`,
    fingerprint: "c3e562e6eb6526b55e0e34bcc4608c668c0c376b0da71436166a2517f83f1d57",
    record: record_of(build_header, "b", 1, `{"finished":"applied"}`),
  }

  with_folder(left, () => {
    write_file("out/flash/a/staging", build_a())
    write_file("out/flash/a/bank-b", build_b())
    run = rehearse()
    expect results() == ""
    expect run.exit_code == 1 and story(run.stderr, "a") == "launch, gave up"

    write_file("out/flash/a/bank-b", build_a())
    expect rehearse().exit_code == 0 and results() == "a 1 A.cap applied active=70\n"
  })
}

fn v70() -> List<u8> { packed(70, "firmware 11") }
const v70_header = `{"version":70,"length":11,"checksum":38434680}`

test "the cuts of boots that are spent don't happen again" {
  record = record_of(v70_header, "b", 1, `{"on_trial":` + factory_header + "}")
  (left, line, cuts) = each(
    (
      Left {
        name: "b",
        plan: `{"devices": [{"name": "b", "version": 68, "trial_boots": 3, "capsules": [{"file": "v70.cap", "cuts": ["before_confirm", "before_confirm"]}]}]}`,
        fingerprint: "8e2e2926b908166c634d0fd508a7f282c171d4c46f6f91808c15c80e10d46f29",
        record,
        era: :current(trial_boots: 3, boots: 2),
      },
      "b 1 v70.cap applied active=70 boots=3\n",
      0,
    ),
    (
      Left {
        name: "c",
        plan: `{"devices": [{"name": "c", "version": 68, "trial_boots": 4, "capsules": [{"file": "v70.cap", "boots": ["crash", "healthy"], "cuts": ["before_confirm", "before_confirm"]}]}]}`,
        fingerprint: "ae6727d57751697d98a819f6b4eb3a9c5625b21568b79f5ed1d0685e0ff80fbc",
        record,
        era: :current(trial_boots: 4, boots: 2),
      },
      "c 1 v70.cap applied active=70 boots=4\n",
      1,
    ),
  )

  with_folder(left, () => {
    for area in ["staging", "bank-b"] { write_file("out/flash/{left.name}/{area}", v70()) }
    run = rehearse()
    expect run.exit_code == 0 and results() == line
    expect story(run.stderr, left.name).count("power cut") == cuts
  })
}

const v71_header = `{"version":71,"length":11,"checksum":74075241}`
const two_lines = "d 1 v70.cap applied active=70\nd 2 v71.cap applied active=71\n"

// A finished folder that has lost one of its two saved results, and still has this one.
fn with_one_result(number: Int, scene: fn()) {
  left = Left {
    name: "d",
    plan: `{"devices": [{"name": "d", "version": 68, "capsules": [{"file": "v70.cap"}, {"file": "v71.cap"}]}]}`,
    fingerprint: "273b052cc2605738d4dc9f363241bd1c3edea2bbc1531663f5f3aae36fdc4f69",
    record: record_of(v71_header, "a", 2, `{"finished":"applied"}`),
  }

  with_folder(left, () => {
    for file in ["lab/v71.cap", "out/flash/d/bank-a", "out/flash/d/staging"] {
      write_file(file, packed(71, "firmware 81"))
    }

    write_file("out/flash/d/bank-b", v70())
    write_file("out/results.txt", two_lines)
    left.write_result(number, "applied", 69 + number)
    scene()
  })
}

test "lines that a rerun can't make again are kept, until their file is moved away" {
  with_one_result(2, () => {
    run = rehearse()
    expect results() == two_lines
    expect run.exit_code == 1 and run.stderr.contains(`"level":"warn","msg":"results kept"`)

    remove_file("out/results.txt")
    again = rehearse()
    expect again.exit_code == 1 and not again.stderr.contains("results kept") and results() == ""
  })
}

test "a rerun that has every line again writes them" {
  with_one_result(1, () => {
    if each(false, true) { write_file("out/results.txt", two_lines + "a note\n") }
    run = rehearse()
    expect run.exit_code == 0 and not run.stderr.contains("results kept") and results() == two_lines
  })
}
