# Notes

## Rules that always hold
1. An interrupted apply leaves the previous image active, and its capsule is reported as rolled
   back.
2. Each capsule's result is reported exactly once, however many crashes and relaunches happen.
3. A capsule whose declared length or checksum disagrees with its bytes is rejected, and the parser
   never reads past its buffer.
4. A device never goes to a lower version unless the plan allows a downgrade for that device. A
   revert, which only restores the image from before a trial, isn't a downgrade.
5. A capsule's apply record is on the flash before the reset that's meant to apply it.
6. A capsule is reported as applied only if the device is running its very bytes.
7. A rollback that the plan didn't ask for is always marked. So is a trial whose outcome or count of
   boots differs from what its own `boots` and cuts give undisturbed, even if an undisturbed run
   would have rejected or skipped that capsule. No other line is.
8. No line comes from the files of another plan, other capsules or another device.
9. `--jobs` never changes the results, on a machine with enough processes, memory and time.
10. An unconfirmed image is never booted more than `trial_boots` times, whatever is killed.
11. A trial ends as `applied` only if a healthy boot confirmed it, and otherwise leaves the previous
    image active, byte for byte.
12. A trial is reported exactly once, when it's over.
13. A skipped capsule changes neither bank, and spends no boot.
14. Only a device with `skip_installed` skips a capsule, and only the active image, byte for byte.
15. A run changes the bytes of no file outside its own folder.
16. A refused run leaves its folder as it was, with any old results.
17. An undisturbed run of the same plan and capsules gives the same lines as in earlier builds.

## Other rules
- An apply that never began is tried again after the relaunch, and the result is that of the try
  that does begin. The verdict `never began` shows only in the log.
- An apply is complete once the status record names the new bank. A power cut after that and before
  the report gives `applied`, or on a device with trials, leaves the image on trial.
- A trial boot begins when the device counts it, which it does once the runner has checked its
  record. A kill before that spends nothing, and nor does launching a device that's given up on.
- `boots` goes by the count on the flash, so a boot that's killed uses up its entry.
- So do `before_confirm` cuts. Each belongs to the boot that it would have undisturbed, and is past
  once that boot is spent, by whatever kill. An `after_confirm` waits for the boot that confirms.
- An unhealthy boot that's killed before the device has recorded that is only a spent boot.
- A revert leaves the failed image in the spare bank. If the previous image doesn't read back
  intact, the run gives up on the device.
- Another build with the right header is a wrong image like any other. In the staging area, the
  active bank or the bank that a revert goes back to, it makes the run give up on the device, with
  no line for that capsule.
- A rolled-back capsule isn't retried. To rehearse a retry, list the capsule twice.
- A capsule with the same version as the active one is applied, unless it's skipped. "Lower" is
  judged against the image that's active when the capsule's turn comes.
- With `skip_installed`, a capsule is skipped if it's the active image when its turn comes, whatever
  its file is called. After a rollback or a revert, that's the previous image. The line says
  `applied` and ends in ` already`, with no `boots=` and no `unplanned`. The device isn't reset,
  and the log has no `stage` for it.
- A plan is checked as though no capsule were skipped.
- A rejected or skipped capsule is never staged, so none of its cuts or `boots` happen. Only the run
  that logs its result logs `cuts skipped` or `already installed`, and a rerun doesn't.
- A capsule that's damaged is rejected for that, even if it also looks like a downgrade, or has the
  active version on a device with `skip_installed`.
- A capsule file that can't be read is a mistake in the plan, and stops the run before it starts.
- A device's name is ASCII letters, digits, `.`, `_` and `-`, starts with a letter or a digit, and
  is unique in its plan. A plan with an unknown field is refused.
- A new device runs an empty payload at the plan's `version`.
- A simulator that's killed from outside, or dies with its runner, has had a power cut like any
  other. So an apply that the plan didn't cut can be rolled back, and a cut that was still to come
  may then not happen. After a restart of the runner, a cut that can repeat may happen again,
  unless it's a `before_confirm`.
- A run gives up on a device whose simulator fails, times out, or crashes more than 100 times
  unasked during one capsule. Its remaining capsules get no line until a later run finishes them.
- A run measures its room for open files once, at the start. It allows four for each device and
  keeps eight spare. If that leaves room for none, or it can't tell, it runs one device at a time.
- `--timeout` counts only the time that the runner spends waiting for its simulators. So a run can
  be suspended, or its log left unread, for any length of time.
- A run gives up on a device whose status record its plan and results couldn't have led to, and
  sends it nothing. A saved result that the plan couldn't have led to stops the run before it
  starts, with exit code 2.
- Another rehearsal's result stops the run wherever it is in reported/, even past a missing result
  or under a device that the plan doesn't have. The flash of such a device isn't looked at.
- A device that's given up on for its flash keeps the lines of its own saved results.
- results.txt is written whole, at the end of a run, from the files in reported/. The log has a
  result at most once: a runner that dies between saving one and logging it leaves it out.
- If a run ends with no line for one of the plan's capsules that results.txt has a line for, it
  leaves that file as it is, logs the warning `results kept`, and exits with 1. A line is for a
  capsule if it begins with that capsule's device, number and file. A run that lacks a line and
  can't read results.txt leaves it alone too.
- A verdict in the log is `completed`, `has to roll back` or `never began`, which a rejected or
  skipped capsule can get too. It's `rolled back` if a kill came between a rollback and its result.
  An image that's on trial or reverted gets no verdict, so `completed` still means `applied`.
- `trial boot` and `confirm` are logged once the runner hears that they're on the flash, so a kill
  can leave a boot out of the log. `confirm` may be logged again after a restart, but boots and
  results may not. `revert` is logged for each try.
- A second run in a folder that's in use is refused. So is a first run in a folder that already has
  a results.txt, flash or reported.
- A run whose folder is deleted or moved gives up on its devices, and writes nothing in a folder
  that takes its name. One that was moved can be finished where it is.
- A run's folder may be a symbolic link, but none inside it is followed. Pointing that link at
  another folder counts as moving the run's folder.
- Hard links in a run's folder make no difference. The run finishes with the same lines, and
  whatever is linked to its files keeps its bytes.
