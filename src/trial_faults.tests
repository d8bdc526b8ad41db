// Trials, with failures that the plan didn't ask for.
import capsule
import server/scenarios { checkpoint, power_loss, read_file }
import ./lab {
  active_image, firmware, rehearse, results, trial_device, try_out, warnings, with_plan,
}

with scenarios

const applied_late = "applied active=3 boots=2"
const unconfirmed = "reverted:unconfirmed active=2 boots=2"

// Gives v3.cap two boots, with faults, and then finishes the run. Its line has to be `planned`, or
// else be marked, and be a rollback or one of those that a lost boot leads to.
fn check_trial(update: Text, planned: Str, after_lost_boots: [Str]) {
  with_plan([trial_device("a", 2, [update])], () => {
    since = checkpoint()
    first = simulate(() => rehearse())
    early_results = read_file("out/results.txt") else ""
    second = rehearse()
    expect second.exit_code == 0
    power_loss()

    line = results()
    is_marked_trial = after_lost_boots.any(ending => line == "a 1 v3.cap {ending} unplanned\n")
    if since.was_logged("has to roll back") {
      expect line == "a 1 v3.cap rolled-back active=2 unplanned\n"
    } else {
      expect line == "a 1 v3.cap {planned}\n" or is_marked_trial
    }

    expect warnings(second.stderr, "unplanned trial").size == if is_marked_trial { 1 } else { 0 }
    is_applied = line.contains(" applied ")
    expect active_image("a") == if is_applied { firmware(3) } else { capsule.pack(2, []) }
    expect since.was_logged(`"msg":"confirm"`) == is_applied

    // It's reported once, and not before it's over.
    log = since.log_lines()
    times = log.count(record => record.contains(`"msg":"result"`))
    expect times == 1 or (times == 0 and first.exit_code != 0)
    expect early_results == line or (early_results == "" and first.exit_code != 0)

    // The runner logs a boot before it runs the image, so these are all the runs there were.
    boots = log.filter(record => record.contains(`"msg":"trial boot"`))
    for boot in 1..=2 {
      expect boots.count(record => record.contains("\"boot\":{boot}")) <= 1
    }

    expect boots.size
      <= if line.contains("boots=2") { 2 } else if line.contains("boots=1") { 1 } else { 0 }
  })
}

test "whatever is killed or fails, an image is applied only by a healthy boot within its limit" {
  set_time_limit(300s)
  update = each(
    try_out("v3.cap", `"crash", "healthy"`),
    try_out("v3.cap", `"healthy"`, `"before_confirm", "after_confirm"`),
  )

  check_trial(update, applied_late, [unconfirmed])
}

test "whatever is killed or fails, an unhealthy image gives way to the previous one" {
  set_time_limit(300s)
  check_trial(
    try_out("v3.cap", `"unhealthy"`, `"mid_revert"`),
    "reverted:unhealthy active=2 boots=1",
    ["reverted:unhealthy active=2 boots=2", unconfirmed],
  )
}
