# Reviews

## 2027-01-07, of 59d2071

**One bug found.** It loses data, but only if something has made hard links in a run's folder.

### Bug: finishing a run overwrites any file that's hard-linked to its flash

A run's folder has copies of each capsule for every device, so a user who's short of disk may well
merge the duplicates before finishing a run. With this plan.json:

    {"devices": [{"name": "a", "capsules": [
      {"file": "v1.cap"}, {"file": "v2.cap"}, {"file": "v3.cap"}]}]}

run these:

    for v in 1 2 3; do
      head -c 20M /dev/urandom > fw.bin; capsim pack fw.bin v$v.cap --version $v
    done
    capsim run plan.json out    # Send it SIGINT as soon as it logs the first `reset`.
    hardlink -t .               # from util-linux; or ln -f v1.cap out/flash/a/staging
    capsim run plan.json out

**The right answer** is that v1.cap is unchanged, whether the run finishes or gives up on the
device. `run` should only read capsules, and NOTES.md says of a run's folder that "no link inside it
is followed". With a symbolic link in the same place, it does give up, and v1.cap is safe.

**What it did:** it wrote three `applied` lines and exited with 0, with no warning, and **v1.cap now
had v3.cap's bytes**. That's an intact capsule, so nothing would reject it later. The same command
then exits with 2, saying that the folder holds a rehearsal of other capsules.

Two other forms of it:

- Interrupt at the first `result` instead, so that `hardlink -t .` links the active bank too.
  Staging v2.cap then overwrites both v1.cap and the active image. The run exits with 1, saying that
  bank-b "isn't the image that was recorded".
- Interrupt at the first `result`, take a snapshot by `cp -al out copy`, and finish out. Finishing
  copy then fails with that same message, though README.md says that a whole folder that's copied
  can still be finished. A copy by `cp -a` can.

### What else was tried

All of this was on the built program, and found nothing:

- About 8,000 runs of a two-device plan with cuts, trials and a skip, each with one fault at a
  chosen system call, going through the calls that write or launch in turn. The fault was one of
  seven signals to the caller, SIGKILL or SIGINT to the runner, or EIO, ENOSPC, EAGAIN or ENOMEM,
  which went to opens and reads too. After one rerun at most, every line and active bank was one
  that a new model allows, no result or boot was logged twice, and no temporary file was left.
- Every list of up to three cuts, with `trial_boots` from 0 to 3, and each list that can happen with
  every `boots` of up to three entries. The 18,038 that the model rules out were refused. The other
  1,070 gave its lines, and logged just its cuts and boots.
- During a run: the program deleted and replaced, simulators stopped until they timed out, the
  terminal closed, the log on a full non-blocking pipe, the working folder moved or deleted, the
  run's folder copied and the copies finished, and other runs inside it. Eight runs started at once.
- Odd values of `--version`, `--timeout` and `--jobs`, and paths with `/./` before a link or `..`.
- slow/largest.sh (100 s), a damaged file of over 4 GiB, 9,001 cuts on one capsule (21 s), 20,000
  capsules that repeat one (32 s), and 10,000 capsule files (41 s). With 260 MiB capsules, a
  simulator kept to about twice that, as README.md says.

### For the owner to decide

The six points of the review below weren't tried again, and the code hasn't changed. One more:

- **Pointing a link elsewhere stops the run that was started through it.** Run into `latest`, a link
  to the folder A, and point it at B meanwhile, as a script that starts the next rehearsal might.
  The run gave up on all 40 of its devices and exited with 1, though A hadn't moved. It wrote
  nothing in B, and could be finished as A.

## 2027-01-07, of 7055651

**No bug found.** All of this was tried on the built program:

- Ten generated plans of 120 devices, against a model written for this review, with every kind of
  cut, trials, skips, damaged capsules, a capsule inside a capsule, and versions up to 2^32 - 1. Six
  were run while simulators and the runner were killed at random. Every line and active bank
  matched.
- Odd plans (repeated keys, nulls, numbers out of range), odd file, folder and device names, paths
  through links and `..`, and `pack` through pipes and onto its own payload.
- Each of a device's files in a finished folder, and the folder's own, cut short, emptied, deleted,
  or replaced by a link or a pipe.
- A second run at once, a folder that's moved or replaced during a run, a capsule that's rewritten
  during one, a limit on file size, closed or full standard error, and ignored or blocked signals.
- 8,000 devices (36 s), 8,000 capsules on one device (91 s), `--jobs 2000`, and trials of 255 boots.
  Time grew in proportion. The 4 GiB capsule of slow/largest.sh wasn't run again.

### For the owner to decide

Each of these was seen. They're documented or could be meant, but could hurt a user.

1. **`skip_installed` doesn't do what the ticket says at a device's starting version.** Give a
   device `"version": 3` and `"skip_installed": true`, and send it a version 3 capsule that has a
   payload and the cut `after_erase`. The ticket goes by the version, so its line is
   `a 1 v3.cap applied active=3 already`. The program writes `a 1 v3.cap rolled-back active=3`. So a
   plan can't start with a device that already runs a real capsule. This is NOTES.md's open
   question.
2. **After Ctrl-C, a line can differ from an undisturbed run's, or miss its cut, with no mark.** On
   a device at version 1, send versions 3 and then 2, interrupt the first apply, and run again. The
   first line is marked, but the second is a plain `applied active=2` in place of
   `rejected:downgrade`. If an interrupted capsule has a `before_commit` cut, its line is a plain
   `rolled-back`, though that cut never happened, and the log has no warning.
3. **A run that's refused leaves the old results.txt.** Finish README.md's example, replace v3.cap
   with a torn one, and run it again. It exits with 2 and says why in `log`, but the example's
   `diff` still passes. A script that ignores the exit code would pass a capsule that was never
   tried.
4. **A rerun can remove finished lines.** Delete reported/a/1.json from a finished folder, or all of
   reported/, and run again. It exits with 1, and rewrites results.txt without that device's lines.
   The flash has only the last result, so the rehearsal has to be done again.
5. **An image on the flash is known only by its header.** Two builds of one size and version that
   end in their own CRC-32 have the same header. Interrupt a run of A.cap at its first `reset`, copy
   the other build over flash/a/staging, and run again. It writes `a 1 A.cap applied active=3` and
   exits with 0, with the other build active, against rule 6. It took a change by hand to the run's
   folder.
6. **`confirm` can be logged twice for one trial.** With `"trial_boots": 1` and a 50 MB capsule,
   press Ctrl-C once `confirm` is logged, and run again. The second run logs it too. The result is
   right, and is logged once. NOTES.md's "none is logged twice" rules this out if it covers
   `confirm` as well as boots.
