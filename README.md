# capsim

Rehearses firmware updates, and power failures during them, on simulated devices. Each device is a
Linux process with a two-bank flash image on disk. capsim stages each capsule, resets the device,
kills it wherever the plan says, relaunches it, and writes one result line per capsule.

## Try it

`stet build` writes the program to tmp/main. Then, from this folder:

    capsim=$PWD/tmp/main
    cp -r example tmp/demo && cd tmp/demo
    head -c 100000 /dev/urandom > fw.bin
    $capsim pack fw.bin v1.cap --version 1
    $capsim pack fw.bin v3.cap --version 3
    head -c 5000 v3.cap > torn.cap

    $capsim run plan.json out 2> log
    diff expected.txt out/results.txt

out/results.txt is in the plan's order. A line has the device, the capsule's number and file, the
outcome, and the version that the device was running afterward:

    kiosk 1 v3.cap rolled-back active=2
    kiosk 2 v3.cap applied active=3
    kiosk 3 v1.cap rejected:downgrade active=3
    kiosk 4 torn.cap rejected:bad-length active=3
    devkit 1 v1.cap applied active=1

The other outcomes are `rejected:bad-checksum`, `rejected:bad-magic` and `rejected:short-header`,
and on a device with [trials](#trials), `reverted:unhealthy` and `reverted:unconfirmed`.
A capsule that's [skipped](#skipping-whats-installed) is `applied`, and its line ends in ` already`.

`run` logs each stage, reset, power cut, relaunch, verdict and result to standard error, as JSON. It
runs up to 64 devices at once (`--jobs`), or fewer if the limit on open files leaves no room for
that many, and waits 5 minutes for a simulator to answer (`--timeout`). It exits with 0 if every
capsule has a result, whatever that is, with 1 if some device couldn't finish, and with 2 if the run
couldn't start.

`--jobs` doesn't change the results, so long as the machine has enough processes, memory and time
for that many devices. It gives way only to the limit on open files. If the machine runs out of
processes, or simulators slow each other past `--timeout`, the run gives up on some devices and
exits with 1. A simulator that's killed for lack of memory has had a power cut, which can leave a
line that's marked `unplanned`.

**If a run is interrupted, run the same command again,** and it carries on. To start over, or after
changing the plan or a capsule, use a new folder or delete the old one.

The interruption is a power cut for every device that was running, so a capsule may be rolled back
though it has no `after_erase`, `mid_write` or `before_commit` cut. It isn't retried. Its line is
marked, and every run that writes that line logs the warning `unplanned rollback`:

    d5 2 v3.cap rolled-back active=1 unplanned

A [trial](#trials) that the interruption changed is marked too, and no other line is. The device's
later lines can differ from an undisturbed run's as well, since it kept its old image. And after an
interruption, a cut can still be missed, and one that isn't a `before_confirm` can be repeated.

If a rerun ends with no line for a capsule that results.txt has one for, as it may once a saved
result is deleted, it leaves that file as it is, logs the warning `results kept`, and exits with 1.
Move the file away to get just the lines that remain.

## The plan

    {"devices": [
      {"name": "kiosk", "version": 2, "allow_downgrade": false, "capsules": [
        {"file": "v3.cap", "cuts": [{"mid_write": 50}, "mid_rollback"]}
      ]}
    ]}

A new device runs an empty payload at its `version`, which is 0 by default. It takes a lower version
only if it has `allow_downgrade`, which is false by default. A `file` is relative to the plan's
folder. A capsule that's rolled back isn't retried, so to rehearse a retry, list it twice.

`cuts` lists where the power fails, in order, and each one happens once, if nothing else is killed.
A plan whose cuts can't all happen in that order is refused. A capsule that's rejected gets none of
its cuts, and if it has any, the log has the warning `cuts skipped` along with its result.

| Cut | The simulator is killed | Then |
|-|-|-|
| `"mid_stage"` | with half of the capsule staged | it's staged again |
| `"before_apply"` | after the reset, before the apply begins | the apply is tried again |
| `"after_erase"` | once the spare bank is erased | `rolled-back` |
| `{"mid_write": 50}` | with that percentage, 0 to 100, in the spare bank | `rolled-back` |
| `"before_commit"` | once the spare bank is written and verified | `rolled-back` |
| `"after_commit"` | once the new bank is active, before anyone is told | `applied`, or its trial |
| `"mid_rollback"` | during the rollback that follows an earlier cut | it's rolled back again |
| `"before_confirm"` | in the next healthy trial boot, before it confirms | that boot is spent |
| `"after_confirm"` | once the confirmation is recorded, before anyone is told | `applied` |
| `"mid_revert"` | during a revert | it's reverted again, with no further boot |

## Trials

    {"name": "kiosk", "version": 2, "trial_boots": 3, "capsules": [
      {"file": "v4.cap", "boots": ["unhealthy"], "cuts": ["mid_revert"]},
      {"file": "v3.cap", "boots": ["crash", "healthy"]}
    ]}

`trial_boots` is from 0 to 255. With 0, the default, there are no trials. Otherwise each new image
is on trial once its bank is active, and has that many boots in which to be confirmed. `boots` says
what the first does, the second, and so on. Its last entry repeats, and without it every boot is
healthy.

| Boot | What happens | Then |
|-|-|-|
| `"healthy"` | the device confirms the image | `applied` |
| `"crash"` | the simulator dies, and is relaunched | the next boot |
| `"unhealthy"` | the device reverts at once | `reverted:unhealthy` |

A boot is counted on the flash before the image runs, so any kill during it spends it, even Ctrl-C.
That uses up its entry of `boots`, and any `before_confirm` cut that it was to have. An
`after_commit` cut spends none. With no boots left, the device reverts, which gives
`reverted:unconfirmed`. A revert makes the previous image active again, and needs no
`allow_downgrade`. The capsule isn't retried, and the next is judged against the restored image.

A plan is refused unless every entry of `boots` can happen, as well as the cuts. So `boots` and the
last three cuts need a device with trials, and a capsule with no cut inside its apply. A rejected
capsule that has `boots` gets the warning `cuts skipped`.

A trial's line has the boots that it spent, and the log has each `trial boot`, `confirm` and
`revert`:

    kiosk 1 v4.cap reverted:unhealthy active=2 boots=1
    kiosk 2 v3.cap applied active=3 boots=2

The line ends in ` unplanned` if its outcome or count isn't what that capsule's `boots` and cuts
give when nothing else is killed. Every run that writes such a line logs the warning
`unplanned trial`.

## Skipping what's installed

    {"name": "kiosk", "version": 2, "skip_installed": true, "capsules": [
      {"file": "v3.cap"}, {"file": "v3.cap"}
    ]}

`skip_installed` is false by default. If it's true, the device skips a capsule that it's already
running when that capsule's turn comes, so a retry is installed only if the first try failed. After
a rollback or a revert, it's running the previous image.

    kiosk 1 v3.cap applied active=3
    kiosk 2 v3.cap applied active=3 already

A skipped capsule isn't staged, has no trial, and is never marked `unplanned`. The log has
`already installed` along with its result. It gets none of its cuts or `boots`, and if it has any,
the log has the warning `cuts skipped`. The plan is still checked as though nothing were skipped.

**The capsule has to be the active image, byte for byte,** since `applied` means that the device is
running it. Another build with the same version is installed as usual. So is a capsule at a new
device's own `version`, unless its payload is empty, as that device's is.

## Files

A capsule is `FWCP`, then its version, payload length and checksum as little-endian 32-bit numbers,
and then the payload. The checksum is the CRC-32 of the first 12 bytes followed by the payload.

In the run's folder, flash/DEVICE/ has the two banks, the staging area and the status record, and
reported/DEVICE/ has a file for each result. The runner keeps one copy of each capsule in memory,
and a simulator needs up to twice the size of its own.

A status record and a saved result each say which plan, capsules and device they were made for, and
count for no other. Any other result stops the run before it starts, with exit code 2. With any
other flash, the run sends that device nothing, finishes the others and exits with 1. Either way,
use a new folder. Files from a build that didn't save this count as another rehearsal's. A whole
folder that's moved or copied can still be finished.

A run replaces files and never writes one in place, so hard links make no difference to it. You can
merge its duplicates, or take a snapshot by `cp -al`.

Two builds can have the same header, so an image on the flash also has to have the SHA-256 hash of
the plan's capsule. If it doesn't, the run gives up on that device, with no line for that capsule.

In src/, capsule/ is the file format, protocol/ the status record and messages, device/ the
simulator, and runner/ the plan runner.

## What's proved

A device's *record* is its status record, which names the active bank and says how far the latest
capsule has got. A *step* is one thing that the runner has a device do, such as staging or applying.
All of these proofs have the same limits:

- Each is about one process, or a model. None covers the disk, or a kill in the middle of a write. A
  result or a record counts as saved once Stet's library says so.
- They cover a device's steps, but not its launch. That a relaunched device picks up the record that
  it last saved, and leaves its flash alone, is only tested.
- Except in a skip, an image counts as the right one if it's intact, and has the right header and
  hash. That the hash tells two builds apart is only tested.

Within those limits:

- **Capsules.** The parser accepts a capsule exactly when its magic, length and checksum agree with
  its bytes, gives the first of those that's wrong as its reason, and never reads past its buffer.
  What `pack` makes of a payload is such a capsule.
- **Downgrades.** No step lowers a device's version unless its record allows downgrades, and no step
  turns that on. A revert doesn't count, and goes back only to the image from before its trial.
- **The flash.** Staging, applying and rolling back never erase or write the active bank. An apply
  records that it has begun before it touches the spare bank, and is never resumed. It makes only
  the staged image active, and only after reading it back from its bank. The only other step that
  changes the active image is a revert. The runner gives an apply the hash of the plan's capsule,
  and a revert that of the last image to be applied, or else the factory's. Neither makes an image
  active that reads back with another hash.
- **Files.** The program changes a file only by saving a new one under its name, or by removing it.
  A run that doesn't start has saved no file and made no folder inside its own, unless it was a file
  error that stopped it.
- **Trials.** An image that's on trial runs only after its boot is counted on the flash, and once
  for each count. The count never passes `trial_boots`, and no step lowers it until the next
  capsule. Each boot does what the plan says, and only a healthy one confirms the image. An image
  that's recorded as unhealthy, or is launched with no boots left, can only be reverted. No step
  erases or writes a bank during a trial. A revert makes the previous image active, after reading it
  back.
- **Skips.** A device skips a capsule only if it has `skip_installed`, and has just read that
  capsule's very bytes from its active bank. It doesn't store the capsule, changes neither bank and
  spends no boot. The runner reports the skip next.
- **Resets.** A device records a capsule as staged only after storing all of it, and tells the
  runner only of a record that it has saved or booted from. The runner resets it only on hearing
  that a capsule is staged, applied, or waiting for its first trial boot.
- **Plans.** A well-formed plan is accepted exactly when its devices' names differ and, in the model
  below, each capsule's cuts and `boots` can all happen in order, if it isn't rejected or skipped.
- **Cuts.** Whatever was killed, a healthy trial boot gets a `before_confirm` exactly when an
  undisturbed trial wouldn't have confirmed the image by that boot, and otherwise gets any
  `after_confirm`. The runner asks for each other step with the plan's next cut for that step. A
  step that has a cut never completes, unless it rejects or skips the capsule, or the cut is waiting
  for a healthy boot. A device that stops at a cut leaves the record that
  [the table of cuts](#the-plan) calls for. A kill that the plan didn't ask for can still make a cut
  be missed, or one that isn't a `before_confirm` repeat.
- **Rollbacks.** If the record shows an unfinished apply, the runner asks for a rollback next, which
  records `rolled-back` and keeps the previous image.
- **Results.** A result counts only once it's saved in its own capsule's file, and is the outcome
  that the device recorded. The device's next capsule isn't staged until then. A later run reads
  each result back from its file.
- **The results file.** If a run writes it, it has one line for each result, worded as above and in
  the plan's order, and nothing else. A line is marked `unplanned` exactly when it's a rollback and
  its capsule has no cut inside the apply, or a trial whose outcome or count of boots differs from
  the model's. `run` exits with 0 only if it has saved a line for every capsule of the plan.

Two more rules are proved of a model of how the runner and a device take turns, which is in
src/runner/cut_model.stet and trial.stet. That the real processes follow it is only tested. For a
capsule that isn't rejected or skipped:

- If it has a cut inside its apply, it can end only as `rolled-back`, whatever else is killed.
- If nothing fails but the plan's cuts, it's rolled back if it has such a cut, and otherwise
  completes its apply.

## What's checked on every run

The runner checks each status record that it's told of, and each result that it reads back, against
the plan. It gives up on a device whose record fails, and doesn't start if a result does. It's
proved that whatever passes these checks keeps the rules below. In them, `applied` doesn't include a
skipped capsule.

- No result is taken from a record or a file that names another hash of the plan and capsules,
  another device, or none. A device with such a record gets no request.
- A device gets a request only if its record has the plan's `allow_downgrade`, `trial_boots` and
  `skip_installed`, and no result shows a fall in version that the plan doesn't allow.
- A new result is `applied` only if the device has just booted, and its active image has the
  header and hash of the plan's capsule. No result is `applied` if the plan cuts that apply, and no
  other outcome changes the version.
- A result has a count of boots, from 1 to `trial_boots`, exactly when it's applied or reverted on a
  device with trials. Such a result is `applied` only if the plan makes its last boot healthy,
  `reverted:unhealthy` only if it makes it unhealthy, and `reverted:unconfirmed` only with no boots
  left.
- A capsule is skipped exactly when its device has `skip_installed`, and it has the bytes of the
  last capsule that was applied there, or of the factory's image if none was. A new result says so
  only if the device's active image has that capsule's version, length and checksum.
- A capsule's result is a rejection exactly when it's damaged or a forbidden downgrade, and has the
  right reason.
- A device's record of a capsule that already has a result says the same as that result. That this
  is checked for a device that has no capsules left is only tested.

On every launch, a simulator also checks its active bank against its status record, and the runner
checks that bank's hash against the plan.

## What's only tested

- That the steps add up to exactly one true line per capsule across crashes, that each write is
  durable in time, that a run ends, and that the checks never refuse an honest device. Tests run the
  whole program on a simulated machine whose processes are killed, whose power fails and whose disk
  fails, and a script kills real simulators and runners at random. Generated plans are compared with
  a model.
- That a trial keeps to its limit across launches, and that a revert leaves the previous image byte
  for byte. The same tests cover those.
- That a planned crash isn't taken for an unplanned one, and that a folder from an earlier build can
  be finished.
- Finding each capsule's file and the run's own files, carrying messages between the processes, how
  much is on the flash at each cut, the timeout, and the log.
- That the hash covers the plan and every capsule, and the exit codes and messages for another
  rehearsal's files.
- That `--jobs` doesn't change the results, however low the limit on open files is.
- That a run writes nothing in a folder that has replaced its own.
- That whatever is hard-linked to a run's files keeps its bytes, and that the lines are the same.
- That another build with the right header is refused wherever any other wrong image is.
- When results.txt is kept, and the words in which a plan is refused.
