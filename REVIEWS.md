# Reviews

## 2027-01-07, of 7055651

**No bug found.** All of this was tried on the built program:

- Ten generated plans of 120 devices, against a model written for this review, with every kind of
  cut, trials, skips, damaged capsules, a capsule inside a capsule, and versions up to 2^32 - 1. Six
  were run while simulators and the runner were killed at random. Every line and active bank
  matched.
- Odd plans (repeated keys, nulls, numbers out of range), odd file, folder and device names, paths
  through links and `..`, and `pack` through pipes and onto its own payload.
- Each of a device's files in a finished folder, and the folder's own, cut short, emptied, deleted,
  or replaced by a link or a pipe.
- A second run at once, a folder that's moved or replaced during a run, a capsule that's rewritten
  during one, a limit on file size, closed or full standard error, and ignored or blocked signals.
- 8,000 devices (36 s), 8,000 capsules on one device (91 s), `--jobs 2000`, and trials of 255 boots.
  Time grew in proportion. The 4 GiB capsule of slow/largest.sh wasn't run again.

### For the owner to decide

Each of these was seen. They're documented or could be meant, but could hurt a user.

1. **`skip_installed` doesn't do what the ticket says at a device's starting version.** Give a
   device `"version": 3` and `"skip_installed": true`, and send it a version 3 capsule that has a
   payload and the cut `after_erase`. The ticket goes by the version, so its line is
   `a 1 v3.cap applied active=3 already`. The program writes `a 1 v3.cap rolled-back active=3`. So a
   plan can't start with a device that already runs a real capsule. This is NOTES.md's open
   question.
2. **After Ctrl-C, a line can differ from an undisturbed run's, or miss its cut, with no mark.** On
   a device at version 1, send versions 3 and then 2, interrupt the first apply, and run again. The
   first line is marked, but the second is a plain `applied active=2` in place of
   `rejected:downgrade`. If an interrupted capsule has a `before_commit` cut, its line is a plain
   `rolled-back`, though that cut never happened, and the log has no warning.
3. **A run that's refused leaves the old results.txt.** Finish README.md's example, replace v3.cap
   with a torn one, and run it again. It exits with 2 and says why in `log`, but the example's
   `diff` still passes. A script that ignores the exit code would pass a capsule that was never
   tried.
4. **A rerun can remove finished lines.** Delete reported/a/1.json from a finished folder, or all of
   reported/, and run again. It exits with 1, and rewrites results.txt without that device's lines.
   The flash has only the last result, so the rehearsal has to be done again.
5. **An image on the flash is known only by its header.** Two builds of one size and version that
   end in their own CRC-32 have the same header. Interrupt a run of A.cap at its first `reset`, copy
   the other build over flash/a/staging, and run again. It writes `a 1 A.cap applied active=3` and
   exits with 0, with the other build active, against rule 6. It took a change by hand to the run's
   folder.
6. **`confirm` can be logged twice for one trial.** With `"trial_boots": 1` and a 50 MB capsule,
   press Ctrl-C once `confirm` is logged, and run again. The second run logs it too. The result is
   right, and is logged once. NOTES.md's "none is logged twice" rules this out if it covers
   `confirm` as well as boots.
