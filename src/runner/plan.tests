import protocol/cuts { Cut }

fn problem(text: Str) -> Text {
  _ = parse(text) catch e { return "{e}" }
  "none"
}

fn device_problem(fields: Str) -> Text { problem(`{"devices": [{` + fields + `}]}`) }

fn cuts_problem(cuts: Str) -> Text {
  device_problem(`"name": "a", "capsules": [{"file": "f", "cuts": [` + cuts + `]}]`)
}

test "a plan is read, and allows no downgrade unless it says so" {
  text = concat([
    `{"devices": [{"name": "a", "capsules": []},`,
    `{"name": "b-2", "version": 3, "allow_downgrade": true, "capsules": [{"file": "x.cap"},`,
    `{"file": "y.cap", "cuts": ["mid_stage", {"mid_write": 40}, "mid_rollback"]}]}]}`,
  ])

  expect parse(text).devices == [
    Device { name: "a", version: 0, allow_downgrade: false, capsules: [] },
    Device {
      name: "b-2",
      version: 3,
      allow_downgrade: true,
      capsules: [
        Update { file: "x.cap" },
        Update { file: "y.cap", cuts: [:mid_stage, :mid_write(40), :mid_rollback] },
      ],
    },
  ]
}

test "a mistake in a device is refused, and located" {
  (fields, place) = each(
    (`"name": "", "capsules": []`, "devices[0].name"),
    (`"name": "..", "capsules": []`, "devices[0].name"),
    (`"name": "a/b", "capsules": []`, "devices[0].name"),
    (`"name": "a b", "capsules": []`, "devices[0].name"),
    (`"name": "a", "version": -1, "capsules": []`, "devices[0].version"),
    (`"name": "a", "trial_boots": -1, "capsules": []`, "devices[0].trial_boots"),
    (`"name": "a", "trial_boots": 256, "capsules": []`, "devices[0].trial_boots"),
    (`"name": "a", "skip_installed": "yes", "capsules": []`, "devices[0].skip_installed"),
    (`"name": "a", "allow_downgrades": true, "capsules": []`, "allow_downgrades"),
    (
      `"name": "a", "allow_downgrade": false, "allow_downgrade": true, "capsules": []`,
      "allow_downgrade",
    ),
    (`"name": "a", "capsules": [{"file": "x\ny"}]`, "devices[0].capsules[0].file"),
    (`"name": "a", "capsules": [{"file": "x", "cuts": [{"mid_write": 101}]}]`, "cuts[0]"),
  )

  expect device_problem(fields).contains(place)
}

test "any cut that's written in the other form is told its own, at its place" (
  cut: Cut,
  value: json.Sample,
  earlier: u8,
) {
  written = json.encode(cut)
  (mistake, ending) = if json.parse(written).root().as_object() is some(members) {
    name = members.first()?.name else panic("it names the cut")
    ("\"{name}\"", "\": needs a percentage, as in \{\"{name}\": 50}")
  } else {
    (
      "\{{written}: {value.tree().json()}}",
      ".{cut}\": takes no value, so write just its name in quotes",
    )
  }

  expect cuts_problem(`"mid_stage", `.repeat(earlier) + mistake)
    == "the plan is invalid: \"devices[0].capsules[0].cuts[{earlier}]{ending}"
}

test "two devices can't share a name" {
  expect problem(`{"devices": [{"name": "a", "capsules": []}, {"name": "a", "capsules": []}]}`)
    == "the plan has two devices named a"
}

test "cuts may repeat wherever a device starts that step again" {
  cuts = each(
    `"mid_stage", "mid_stage", "before_apply", "before_apply", "after_commit"`,
    `"before_commit", "mid_rollback", "mid_rollback"`,
  )

  expect cuts_problem(cuts) == "none"
}

test "a cut that can't be reached is refused" {
  cuts = each(
    `"mid_rollback"`,
    `"before_apply", "mid_stage"`,
    `"before_apply", "mid_rollback"`,
    `"after_erase", "before_commit"`,
    `"after_erase", "after_commit"`,
    `"after_commit", "mid_rollback"`,
  )

  expect cuts_problem(cuts).contains("can't all happen")
}

fn trial_problem(trial_boots: Int, fields: Str) -> Text {
  device_problem(
    `"name": "a", "capsules": [{"file": "f", ` + fields + "}], \"trial_boots\": {trial_boots}"
  )
}

test "a trial may use every boot, and go on past a healthy one that's cut" {
  (trial_boots, fields) = each(
    (1, `"boots": ["healthy"], "cuts": ["mid_stage", "after_commit", "after_confirm"]`),
    (1, `"cuts": ["before_confirm", "mid_revert", "mid_revert"]`),
    (2, `"boots": ["healthy", "unhealthy"], "cuts": ["before_confirm", "mid_revert"]`),
    (3, `"boots": ["crash", "crash"]`),
    (3, `"cuts": ["after_erase", "mid_rollback"]`),
  )

  expect trial_problem(trial_boots, fields) == "none"
}

test "a boot or a cut that a trial can't reach is refused, and located" {
  (trial_boots, fields, field) = each(
    (3, `"boots": []`, "boots"),
    (3, `"boots": null`, "boots"),
    (3, `"boots": ["sick"]`, "boots"),
    (3, `"boots": ["healthy", "healthy"]`, "boots"),
    (3, `"boots": ["unhealthy", "crash"]`, "boots"),
    (1, `"boots": ["crash", "crash"]`, "boots"),
    (3, `"boots": ["healthy"], "cuts": ["before_commit"]`, "boots"),
    (3, `"cuts": ["after_erase", "mid_revert"]`, "cuts"),
    (0, `"cuts": ["after_confirm"]`, "cuts"),
    (3, `"cuts": ["mid_revert"]`, "cuts"),
    (3, `"cuts": ["before_confirm", "after_commit"]`, "cuts"),
    (3, `"cuts": ["after_confirm", "after_confirm"]`, "cuts"),
    (1, `"cuts": ["before_confirm", "before_confirm"]`, "cuts"),
    (1, `"cuts": ["before_confirm", "after_confirm"]`, "cuts"),
    (1, `"cuts": ["mid_revert", "before_confirm"]`, "cuts"),
    (3, `"boots": ["crash"], "cuts": ["before_confirm"]`, "cuts"),
  )

  expect trial_problem(trial_boots, fields).contains("devices[0].capsules[0].{field}")
}

test "of several mistakes, one in a trial is told only once the whole plan has been read" {
  (cuts, told) = each(
    (`"mid_rollback", "mid_revert"`, `capsules[0].cuts": can't all happen, in this order, to one`),
    (`"mid_revert"`, "devices[0].version"),
  )

  expect device_problem(
    `"name": "a", "capsules": [{"file": "f", "cuts": [` + cuts + `]}], "version": -1`
  ).contains(told)
}
