# Notes

## Rules that always hold
1. An interrupted apply leaves the previous image active, and its capsule is reported as rolled
   back.
2. Each capsule's result is reported exactly once, and not before any trial is over, however many
   crashes and relaunches happen.
3. A capsule whose declared length or checksum disagrees with its bytes is rejected, and the parser
   never reads past its buffer.
4. A device never goes to a lower version unless the plan allows a downgrade for that device. A
   revert, which only restores the image from before a trial, isn't a downgrade.
5. A capsule's apply record is on the flash before the reset that's meant to apply it.
6. A capsule is reported as applied only if the device is running its very bytes.
7. A rollback that the plan didn't ask for is always marked. So is a trial whose outcome or count of
   boots differs from what its own `boots` and cuts give undisturbed, even if an undisturbed run
   would have rejected or skipped that capsule. No other line is.
8. No line comes from the files of another plan, other capsules or another device.
9. `--jobs` never changes the results, on a machine with enough processes, memory and time.
10. An unconfirmed image is never booted more than `trial_boots` times, whatever is killed.
11. A trial ends as `applied` only if a healthy boot confirmed it, and otherwise leaves the previous
    image active, byte for byte.
12. Only a device with `skip_installed` skips a capsule, and only its active image, byte for byte.
    A skip changes neither bank, and spends no boot.
13. A run changes the bytes of no file outside its own folder, even one that's hard-linked to a file
    inside it, and such links don't change its lines.
14. A refused run leaves its folder as it was, with any old results.

## Other rules

### Plans and capsules
- A device's name is ASCII letters, digits, `.`, `_` and `-`, starts with a letter or a digit, and
  is unique in its plan. A plan with an unknown field is refused.
- A capsule file that can't be read is a mistake in the plan, and stops the run before it starts.
- A capsule with the same version as the active one is applied, unless it's skipped. "Lower" is
  judged against the image that's active when the capsule's turn comes.
- A capsule that's damaged is rejected for that, even if it also looks like a downgrade, or has the
  active version on a device with `skip_installed`.
- A rejected capsule isn't staged. A skip doesn't depend on what the capsule's file is called, and
  doesn't reset the device.

### Applies and trials
- A simulator that's killed from outside has had a power cut like any other.
- An apply that never began is tried again after the relaunch, and the result is that of the try
  that does begin. It's complete once the status record names the new bank, and no later power cut
  rolls it back.
- A trial boot begins when the device counts it, which it does once the runner has checked its
  record. A kill before that spends nothing, and nor does launching a device that's given up on.
- A `before_confirm` belongs to the boot that it would have in an undisturbed trial, but an
  `after_confirm` waits for whichever boot confirms.
- An unhealthy boot that's killed before the device has recorded that is only a spent boot.
- A revert leaves the failed image in the spare bank.

### Giving up on a device
- A run gives up on a device whose simulator fails, or crashes more than 100 times unasked during
  one capsule, or whose previous image doesn't read back intact for a revert.
- It also gives up on one whose status record its plan and results couldn't have led to, and sends
  it nothing.
- A device that's given up on keeps the lines of its own saved results. Its other capsules get no
  line until a later run finishes them.
- `--timeout` counts only the time that the runner spends waiting for its simulators. So a run can
  be suspended, or its log left unread, for any length of time.

### The run's folder
- A second run in a folder that's in use is refused. So is a first run in a folder that already has
  a results.txt, flash or reported.
- A saved result that the plan couldn't have led to stops the run before it starts, with exit code
  2. Another rehearsal's result does so wherever it is in reported/, even past a missing result or
  under a device that the plan doesn't have. The flash of such a device isn't looked at.
- results.txt is written whole, at the end of a run, from the files in reported/.
- In deciding whether to keep results.txt, a line is for a capsule if it begins with that capsule's
  device, number and file. A run that lacks a line and can't read results.txt leaves it alone.
- A run whose folder is deleted or moved gives up on its devices, and writes nothing in a folder
  that takes its name.
- A run's folder may be a symbolic link, but none inside it is followed. Pointing that link at
  another folder counts as moving the run's folder.
- A run measures its room for open files once, at the start. It allows four for each device and
  keeps eight spare. If that leaves room for none, or it can't tell, it runs one device at a time.

### The log
- The log has a result at most once, since a runner that dies between saving one and logging it
  leaves it out. Only the run that logs a result logs its `cuts skipped` or `already installed`. A
  skipped capsule has no `stage`.
- A verdict is `completed`, `has to roll back` or `never began`, which a rejected or skipped capsule
  can get too, and which shows only in the log. It's `rolled back` if a kill came between a rollback
  and its result. An image that's on trial or reverted gets no verdict, so `completed` means
  `applied`.
- `trial boot` and `confirm` are logged once the runner hears that they're on the flash, so a kill
  can leave a boot out of the log. `confirm` may be logged again after a restart, but a boot may
  not. `revert` is logged for each try.
