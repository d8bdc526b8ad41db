fn problem(text: Str) -> Text {
  _ = parse(text) catch e { return "{e}" }
  "none"
}

fn device_problem(fields: Str) -> Text { problem(`{"devices": [{` + fields + `}]}`) }

fn cuts_problem(cuts: Str) -> Text {
  device_problem(`"name": "a", "capsules": [{"file": "f", "cuts": [` + cuts + `]}]`)
}

test "a plan is read, and allows no downgrade unless it says so" {
  text = concat([
    `{"devices": [{"name": "a", "capsules": []},`,
    `{"name": "b-2", "version": 3, "allow_downgrade": true, "capsules": [{"file": "x.cap"},`,
    `{"file": "y.cap", "cuts": ["mid_stage", {"mid_write": 40}, "mid_rollback"]}]}]}`,
  ])

  expect parse(text).devices == [
    Device { name: "a", version: 0, allow_downgrade: false, capsules: [] },
    Device {
      name: "b-2",
      version: 3,
      allow_downgrade: true,
      capsules: [
        Update { file: "x.cap" },
        Update { file: "y.cap", cuts: [:mid_stage, :mid_write(40), :mid_rollback] },
      ],
    },
  ]
}

test "a mistake in a device is refused, and located" {
  (fields, place) = each(
    (`"name": "", "capsules": []`, "devices[0].name"),
    (`"name": "..", "capsules": []`, "devices[0].name"),
    (`"name": "a/b", "capsules": []`, "devices[0].name"),
    (`"name": "a b", "capsules": []`, "devices[0].name"),
    (`"name": "a", "version": -1, "capsules": []`, "devices[0].version"),
    (`"name": "a", "trial_boots": -1, "capsules": []`, "devices[0].trial_boots"),
    (`"name": "a", "trial_boots": 256, "capsules": []`, "devices[0].trial_boots"),
    (`"name": "a", "allow_downgrades": true, "capsules": []`, "allow_downgrades"),
    (
      `"name": "a", "allow_downgrade": false, "allow_downgrade": true, "capsules": []`,
      "allow_downgrade",
    ),
    (`"name": "a", "capsules": [{"file": "x\ny"}]`, "devices[0].capsules[0].file"),
    (`"name": "a", "capsules": [{"file": "x", "cuts": [{"mid_write": 101}]}]`, "cuts[0]"),
  )

  expect device_problem(fields).contains(place)
}

test "two devices can't share a name" {
  expect problem(`{"devices": [{"name": "a", "capsules": []}, {"name": "a", "capsules": []}]}`)
    == "the plan has two devices named a"
}

test "cuts may repeat wherever a device starts that step again" {
  cuts = each(
    `"mid_stage", "mid_stage", "before_apply", "before_apply", "after_commit"`,
    `"before_commit", "mid_rollback", "mid_rollback"`,
  )

  expect cuts_problem(cuts) == "none"
}

test "a cut that can't be reached is refused" {
  cuts = each(
    `"mid_rollback"`,
    `"before_apply", "mid_stage"`,
    `"before_apply", "mid_rollback"`,
    `"after_erase", "before_commit"`,
    `"after_erase", "after_commit"`,
    `"after_commit", "mid_rollback"`,
  )

  expect cuts_problem(cuts).contains("can't all happen")
}
