# capsim

Rehearses firmware updates, and power failures during them, on simulated devices. Each device is a
Linux process with a two-bank flash image on disk. capsim stages each capsule, resets the device,
kills it wherever the plan says, relaunches it, and writes one result line per capsule.

## Try it

`stet build` writes the program to tmp/main. Then, from this folder:

    capsim=$PWD/tmp/main
    cp -r example tmp/demo && cd tmp/demo
    head -c 100000 /dev/urandom > fw.bin
    $capsim pack fw.bin v1.cap --version 1
    $capsim pack fw.bin v3.cap --version 3
    head -c 5000 v3.cap > torn.cap

    $capsim run plan.json out 2> log
    diff expected.txt out/results.txt

out/results.txt is in the plan's order. A line has the device, the capsule's number and file, the
outcome, and the version that the device was running afterward:

    kiosk 1 v3.cap rolled-back active=2
    kiosk 2 v3.cap applied active=3
    kiosk 3 v1.cap rejected:downgrade active=3
    kiosk 4 torn.cap rejected:bad-length active=3
    devkit 1 v1.cap applied active=1

The other outcomes are `rejected:bad-checksum`, `rejected:bad-magic` and `rejected:short-header`.

`run` logs each stage, reset, power cut, relaunch, verdict and result to standard error, as JSON. It
runs 64 devices at once (`--jobs`), and waits 5 minutes for a simulator to answer (`--timeout`). It
exits with 0 if every capsule has a result, whatever that is, with 1 if some device couldn't finish,
and with 2 if the run couldn't start.

**If a run is interrupted, run the same command again,** and it carries on. To start over, or after
changing the plan or a capsule, use a new folder or delete the old one.

## The plan

    {"devices": [
      {"name": "kiosk", "version": 2, "allow_downgrade": false, "capsules": [
        {"file": "v3.cap", "cuts": [{"mid_write": 50}, "mid_rollback"]}
      ]}
    ]}

`version` is what the device starts with, 0 by default. `allow_downgrade` is false by default. A
`file` is relative to the plan's folder. `cuts` lists where the power fails, in order, and each one
happens once. A plan whose cuts can't all happen in that order is refused.

| Cut | The simulator is killed | Then |
|-|-|-|
| `"mid_stage"` | with half of the capsule staged | it's staged again |
| `"before_apply"` | after the reset, before the apply begins | the apply is tried again |
| `"after_erase"` | once the spare bank is erased | `rolled-back` |
| `{"mid_write": 50}` | with that percentage, 0 to 100, in the spare bank | `rolled-back` |
| `"before_commit"` | once the spare bank is written and verified | `rolled-back` |
| `"after_commit"` | once the new bank is active, before anyone is told | `applied` |
| `"mid_rollback"` | during the rollback that follows an earlier cut | it's rolled back again |

## Files

A capsule is `FWCP`, then its version, payload length and checksum as little-endian 32-bit numbers,
and then the payload. The checksum is the CRC-32 of the first 12 bytes followed by the payload.

In the run's folder, flash/DEVICE/ has the two banks, the staging area and the status record, and
reported/DEVICE/ has a file for each result. The runner keeps one copy of each capsule in memory,
and a simulator needs up to twice the size of its own.

In src/, capsule/ is the file format, protocol/ the status record and messages, device/ the
simulator, and runner/ the plan runner.

## What's proved

- The parser accepts a capsule exactly when its magic, length and checksum agree with its bytes, and
  it never reads past its buffer. What `pack` makes of a payload is such a capsule.
- No step of a device's status record lowers its version unless the record allows downgrades, and
  none grants that. Getting the plan's setting into the record is only tested.
- Staging, applying and rolling back never erase or write the active bank. An apply records that it
  has begun before it touches the spare bank. Only the record that says `applied` changes the active
  image, and only to the staged capsule, once that has been read back intact from its bank.
- If the record shows that the current capsule's apply is unfinished, the runner's next step is a
  rollback, which records `rolled-back` and keeps the previous image. Its next step is a reset only
  if the record shows a staged or applied capsule.
- Each result joins its device's list in its own capsule's place, as the device recorded it, and the
  next step is to stage another capsule only once that's done. Saving that list and reading it back
  is only tested.

## What's only tested or checked

- That these steps add up to exactly one true line per capsule across crashes, and that each write
  is durable in time. Tests run the whole program on a simulated machine whose processes are killed,
  whose power fails and whose disk fails, and a script kills real simulators and runners at random.
- That an apply record is on disk before its reset, reading the plan, where each cut lands, which
  reason a damaged capsule gets, and the wording of the results file and the log.
- On every launch, a simulator checks its active bank against its status record, and the runner
  checks that record against the results so far. If either is wrong, the device is given up on.
