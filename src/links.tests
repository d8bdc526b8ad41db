// Runs in a folder that has hard or symbolic links in it.
import file_details
import io
import sim
import server/scenarios { main_host, read_file, read_file_bytes, run_command }
import ./lab {
  contents, device, each_pause, firmware, interrupt_at, rehearse, results, send, trial_device,
  try_out, with_plan,
}

with scenarios

const three_applied = """
  a 1 v1.cap applied active=1
  a 2 v2.cap applied active=2
  a 3 v3.cap applied active=3

  """

fn with_three_capsules(scene: fn()) {
  with_plan([device("a", 0, [send("v1.cap"), send("v2.cap"), send("v3.cap")])], scene)
}

// As `ln -f` does.
fn link(from: Path, at: Path) {
  main_host().run_function(() => {
    io.remove(at)
    file_details.make_hard_link(from, at)
  })
}

// As `cp -al out copy` does.
fn take_snapshot() {
  (out, snapshot): (Path, Path) = ("out", "copy")
  main_host().run_function(() => {
    io.make_folders(snapshot)
    for entry in io.walk(out, _ => true) {
      from = out.inside(entry.name) else panic("it's listed")
      at = snapshot.inside(entry.name) else panic("it's listed")
      if entry.stat.kind is :file {
        file_details.make_hard_link(from, at)
      } else {
        io.make_folders(at)
      }
    }
  })
}

test "a capsule that's linked to the staging area keeps its bytes, and may be read-only" {
  with_three_capsules(() => {
    interrupt_at("a", ["staged"])
    link("lab/v1.cap", "out/flash/a/staging")
    mode = each(0o644, 0o444)
    main_host().run_function(() => file_details.chmod("lab/v1.cap", mode))

    expect rehearse().exit_code == 0 and results() == three_applied
    expect read_file_bytes("lab/v1.cap") == firmware(1)
  })
}

test "a staging area that's linked to the active bank can be used again" {
  with_three_capsules(() => {
    interrupt_at("a", ["applied"])
    link("out/flash/a/bank-b", "out/flash/a/staging")
    expect rehearse().exit_code == 0 and results() == three_applied
  })
}

test "a snapshot that's made of links can be finished after its original" {
  with_three_capsules(() => {
    interrupt_at("a", ["applied"])
    take_snapshot()
    expect rehearse().exit_code == 0 and results() == three_applied
    expect run_command("run lab/plan.json copy").exit_code == 0
    expect read_file("copy/results.txt") == three_applied
  })
}

// A save fills a hidden file before it gives that its name.
fn named_files(folder: Path) -> List<(Text, List<u8>?)> {
  contents(folder).filter(((name, _)) => not name.starts_with(".") and not name.contains("/."))
}

test "whenever a run's files are linked to, the links keep their bytes and the lines are the same" {
  set_time_limit(300s)
  pause = each_pause(limit: 1000)
  capsules = [send("v3.cap", `"mid_stage", {"mid_write": 50}`), try_out("v4.cap", `"unhealthy"`)]

  with_plan([trial_device("a", 1, capsules)], () => {
    main_host().run_function(() => io.make_folders("out"))
    (run, before) = pause.rehearse(() => {
      take_snapshot()
      named_files("copy")
    }) else return

    expect named_files("copy") == before
    expect run.exit_code == 0

    // `read_file` finds a file by only one of its names.
    expect main_host().run_function(() => io.read_text("out/results.txt"))
      == "a 1 v3.cap rolled-back active=2\na 2 v4.cap reverted:unhealthy active=2 boots=1\n"
  })
}

test "a symbolic link on the flash is refused, and not followed" {
  with_three_capsules(() => {
    interrupt_at("a", ["staged"])
    main_host()
      .run_function(() => file_details.make_symlink("../../../lab/v4.cap", "out/flash/a/bank-b"))
    run = rehearse()
    expect run.exit_code == 1 and run.stderr.contains("link") and results() == ""
    expect read_file_bytes("lab/v4.cap") == firmware(4)
  })
}
