# capsim

capsim lets a firmware team rehearse updates, and power failures during them, without a bench full
of boards. You write a plan that lists some devices, the firmware capsules to send each one, and the
points at which the power should fail. capsim runs the plan and writes one line for each capsule,
which you can compare with the outcomes that you expect.

Each device is simulated by a Linux process, with a flash image on disk that has two banks. The
device runs the image in its active bank. To update it, capsim stages a capsule, resets the device,
and has it apply the capsule to its spare bank, which then becomes the active one. A power cut kills
the process, and capsim relaunches it.

## Try it

Run `stet build`, which writes the program to tmp/main, and then run these from this folder. They
make two capsules and a damaged one, rehearse [a plan](example/plan.json) in a fresh folder, and
compare the results with the expected ones if the run succeeded.

    rm -rf tmp/demo
    cp -r example tmp/demo
    head -c 100000 /dev/urandom > tmp/demo/fw.bin
    tmp/main pack tmp/demo/fw.bin tmp/demo/v1.cap --version 1
    tmp/main pack tmp/demo/fw.bin tmp/demo/v3.cap --version 3
    head -c 5000 tmp/demo/v3.cap > tmp/demo/torn.cap
    tmp/main run tmp/demo/plan.json tmp/demo/out 2> tmp/demo/log &&
      diff tmp/demo/expected.txt tmp/demo/out/results.txt && echo "as expected"

The last command prints `as expected`. If it prints nothing, the run failed, and tmp/demo/log says
why. Always check that a run succeeded before you compare, since one that's refused leaves any old
results in place.

## The results

A run writes results.txt in its folder, in the plan's order. A line has the device, the capsule's
number and file, the outcome, and the version that the device was running afterward:

    kiosk 1 v3.cap rolled-back active=2
    kiosk 2 v3.cap applied active=3
    kiosk 3 v1.cap rejected:downgrade active=3
    kiosk 4 torn.cap rejected:bad-length active=3
    devkit 1 v1.cap applied active=1

The other outcomes are `rejected:bad-checksum`, `rejected:bad-magic` and `rejected:short-header`,
and on a device with [trials](#trials), `reverted:unhealthy` and `reverted:unconfirmed`.
A capsule that's [skipped](#skipping-whats-installed) is `applied`, and its line ends in ` already`.

`run` exits with 0 if every capsule has a result, whatever that is, with 1 if some device couldn't
finish, and with 2 if the run couldn't start. It logs each stage, reset, power cut, relaunch,
verdict and result to standard error, as JSON.

## The plan

    {"devices": [
      {"name": "kiosk", "version": 2, "allow_downgrade": false, "capsules": [
        {"file": "v3.cap", "cuts": [{"mid_write": 50}, "mid_rollback"]}
      ]}
    ]}

A new device runs an empty payload at its `version`, which is 0 by default. It takes a lower version
only if it has `allow_downgrade`, which is false by default. A `file` is relative to the plan's
folder. A capsule that's rolled back isn't retried, so to rehearse a retry, list it twice.

`cuts` lists where the power fails, in order, and each one happens once, if nothing else is killed.
A plan whose cuts can't all happen in that order is refused. A capsule that's rejected gets none of
its cuts, and if it has any, the log has the warning `cuts skipped` along with its result.

| Cut | The simulator is killed | Then |
|-|-|-|
| `"mid_stage"` | with half of the capsule staged | it's staged again |
| `"before_apply"` | after the reset, before the apply begins | the apply is tried again |
| `"after_erase"` | once the spare bank is erased | `rolled-back` |
| `{"mid_write": 50}` | with that percentage, 0 to 100, in the spare bank | `rolled-back` |
| `"before_commit"` | once the spare bank is written and verified | `rolled-back` |
| `"after_commit"` | once the new bank is active, before anyone is told | `applied`, or its trial |
| `"mid_rollback"` | during the rollback that follows an earlier cut | it's rolled back again |
| `"before_confirm"` | in the next healthy trial boot, before it confirms | that boot is spent |
| `"after_confirm"` | once the confirmation is recorded, before anyone is told | `applied` |
| `"mid_revert"` | during a revert | it's reverted again, with no further boot |

## Trials

    {"name": "kiosk", "version": 2, "trial_boots": 3, "capsules": [
      {"file": "v4.cap", "boots": ["unhealthy"], "cuts": ["mid_revert"]},
      {"file": "v3.cap", "boots": ["crash", "healthy"]}
    ]}

`trial_boots` is from 0 to 255. With 0, the default, there are no trials. Otherwise each new image
is on trial once its bank is active, and has that many boots in which to be confirmed. `boots` says
what the first does, the second, and so on. Its last entry repeats, and without it every boot is
healthy.

| Boot | What happens | Then |
|-|-|-|
| `"healthy"` | the device confirms the image | `applied` |
| `"crash"` | the simulator dies, and is relaunched | the next boot |
| `"unhealthy"` | the device reverts at once | `reverted:unhealthy` |

A boot is counted on the flash before the image runs, so any kill during it spends it, even Ctrl-C.
That uses up its entry of `boots`, and any `before_confirm` cut that it was to have. An
`after_commit` cut spends none. With no boots left, the device reverts, which gives
`reverted:unconfirmed`. A revert makes the previous image active again, and needs no
`allow_downgrade`. The capsule isn't retried, and the next is judged against the restored image.

A plan is refused unless every entry of `boots` can happen, as well as the cuts. So `boots` and the
last three cuts need a device with trials, and a capsule with no cut inside its apply. A rejected
capsule that has `boots` gets the warning `cuts skipped`.

A trial's line has the boots that it spent, and the log has each `trial boot`, `confirm` and
`revert`:

    kiosk 1 v4.cap reverted:unhealthy active=2 boots=1
    kiosk 2 v3.cap applied active=3 boots=2

The line ends in ` unplanned` if its outcome or count isn't what that capsule's `boots` and cuts
give when nothing else is killed. Every run that writes such a line logs the warning
`unplanned trial`.

## Skipping what's installed

    {"name": "kiosk", "version": 2, "skip_installed": true, "capsules": [
      {"file": "v3.cap"}, {"file": "v3.cap"}
    ]}

`skip_installed` is false by default. If it's true, the device skips a capsule that it's already
running when that capsule's turn comes, so a retry is installed only if the first try failed. After
a rollback or a revert, it's running the previous image.

    kiosk 1 v3.cap applied active=3
    kiosk 2 v3.cap applied active=3 already

A skipped capsule isn't staged, has no trial, and is never marked `unplanned`. The log has
`already installed` along with its result. It gets none of its cuts or `boots`, and if it has any,
the log has the warning `cuts skipped`. The plan is still checked as though nothing were skipped.

**The capsule has to be the active image, byte for byte,** since `applied` means that the device is
running it. Another build with the same version is installed as usual. So is a capsule at a new
device's own `version`, unless its payload is empty, as that device's is.

## Running many devices

`run` has up to 64 devices going at once (`--jobs`), or fewer if the limit on open files leaves no
room for that many. It waits 5 minutes for a simulator to answer (`--timeout`). The runner keeps one
copy of each capsule in memory, and a simulator needs up to twice the size of its own.

`--jobs` doesn't change the results, so long as the machine has enough processes, memory and time
for that many devices. If the machine runs out of processes, or simulators slow each other past
`--timeout`, the run gives up on some devices and exits with 1. A simulator that's killed for lack
of memory has had a power cut, which can leave a line that's marked `unplanned`.

## If a run is interrupted

**Run the same command again,** and it carries on. To start over, or after changing the plan or a
capsule, use a new folder or delete the old one.

The interruption is a power cut for every device that was running, so a capsule may be rolled back
though it has no `after_erase`, `mid_write` or `before_commit` cut. It isn't retried. Its line is
marked, and every run that writes that line logs the warning `unplanned rollback`:

    d5 2 v3.cap rolled-back active=1 unplanned

A [trial](#trials) that the interruption changed is marked too, and no other line is. The device's
later lines can differ from an undisturbed run's as well, since it kept its old image. And after an
interruption, a cut can still be missed, and one that isn't a `before_confirm` can be repeated.

If a rerun ends with no line for a capsule that results.txt has one for, as it may once a saved
result is deleted, it leaves that file as it is, logs the warning `results kept`, and exits with 1.
Move the file away to get just the lines that remain.

## Files

A capsule is `FWCP`, then its version, payload length and checksum as little-endian 32-bit numbers,
and then the payload. The checksum is the CRC-32 of the first 12 bytes followed by the payload.

In the run's folder, flash/DEVICE/ has the two banks, the staging area and the status record, and
reported/DEVICE/ has a file for each result. The status record names the active bank, and says how
far the latest capsule has got.

A status record and a saved result each say which plan, capsules and device they were made for, and
count for no other. Any other result stops the run before it starts, with exit code 2. With any
other flash, the run sends that device nothing, finishes the others and exits with 1. Either way,
use a new folder. Files from a build that didn't save this count as another rehearsal's. A whole
folder that's moved or copied can still be finished.

A run replaces files and never writes one in place, so hard links make no difference to it. You can
merge its duplicates, or take a snapshot by `cp -al`.

Two builds can have the same header, so an image on the flash also has to have the SHA-256 hash of
the plan's capsule. If it doesn't, the run gives up on that device, with no line for that capsule.

## What's proved

The compiler proves these rules for every input. Each proof is about a model, or the code of one
process. It takes a file as saved once Stet's library says so.

- **Damaged capsules.** The parser accepts a capsule exactly when its magic, length and checksum
  agree with its bytes, gives the right reason otherwise, and never reads past its buffer.
- **Downgrades.** A device's version never falls unless it allows downgrades, or reverts to the
  image from before a trial.
- **Interrupted applies.** Staging, applying and rolling back never erase or write the active bank.
  An apply records that it has begun before it touches the spare bank, and makes the new image
  active only after reading it back. If the record shows an unfinished apply, the runner's next
  request is a rollback, which keeps the previous image.
- **Resets.** The runner resets a device only on hearing that a capsule is staged or its apply is
  complete, and a device says so only once that's saved.
- **Trials.** An image on trial runs only after its boot is counted on the flash, and the count
  never passes `trial_boots`. Only a healthy boot confirms it. A revert makes the previous image
  active, after reading it back.
- **Skips.** A device skips a capsule only if it has `skip_installed` and its active bank holds that
  capsule's very bytes. A skip changes neither bank, and spends no boot.
- **Cuts.** A device that stops at a cut leaves the record that [the table of cuts](#the-plan) calls
  for. In a model of how the runner and a device take turns, every cut and boot of an accepted plan
  happens if nothing else fails, and a cut inside an apply can end only in a rollback, whatever else
  is killed. The model leaves out capsules that are rejected or skipped.
- **Results.** A result counts only once it's saved, and is the outcome that the device recorded.
  The results.txt that a run writes has one line for each result, in the plan's order and marked as
  described above. `run` exits with 0 only if it has saved a line for every capsule.
- **Files.** No file is written in place. A run that's refused has saved nothing in its folder,
  unless it was a file error that stopped it.

The runner also checks every status record and saved result against the plan, on every run. It's
proved that one which passes names this plan, these capsules and this device, and shows no forbidden
downgrade. A new result is `applied` only if the device has just booted from an image with the hash
of the plan's capsule, or has skipped that capsule.

## What's only tested

The tests run the whole program on a simulated machine whose processes are killed and whose power
and disk fail. They also compare generated plans with a model, and kill real simulators and runners
at random. Nothing more than that shows:

- That the proved steps add up to exactly one true line for each capsule across crashes, and that
  the real processes take turns as the model does.
- That each write is durable in time, even if a kill comes in the middle of it, and that a
  relaunched device picks up the record that it last saved, and leaves its flash alone.
- That a trial keeps to its limit across launches, and that a revert leaves the previous image byte
  for byte.
- That a run ends, and that its checks never refuse an honest device.
- That the hashes cover the plan and every capsule, and tell two builds apart.
- That `--jobs` and hard links don't change the results, that a run writes nothing in a folder that
  has replaced its own, and that a folder from an earlier build can be finished.
- That files are found and messages are carried between the processes, and that the timeout, the
  log, the error messages and the choice to keep results.txt are as described.

## Working on it

In src/, capsule/ is the file format, protocol/ is the status record and the messages, device/ is
the simulator, and runner/ runs a plan. The .tests files at the top of src/ run the whole program,
and share the helpers in lab.tests. [NOTES.md](NOTES.md) has the rules that a change has to keep.

`stet prove --list-claims` lists exactly what's claimed. To check a change, run
`stet prove --thorough` and then `stet test --thorough --scripts`.
