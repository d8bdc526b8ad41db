# Notes

## Open questions
- **What becomes of an apply that never began?** SPEC.md names that verdict, but no result for it.
  Here the capsule is still staged, so the apply is tried after the relaunch, and the result is that
  of the try that does begin. The verdict shows only in the log.
- **When is an apply no longer "interrupted"?** Here, once the status record names the new bank. A
  power cut after that write and before the report gives `applied`.
- **Is a rolled-back capsule tried again?** Not here. To rehearse a retry, list the capsule twice.

## Rules that always hold
1. An interrupted apply leaves the previous image active, and its capsule is reported as rolled
   back.
2. Each capsule's result is reported exactly once, however many crashes and relaunches happen.
3. A capsule whose declared length or checksum disagrees with its bytes is rejected, and the parser
   never reads past its buffer.
4. A device never goes to a lower version unless the plan allows a downgrade for that device.
5. A capsule's apply record is on the flash before the reset that's meant to apply it.
6. A capsule is reported as applied only if the device is running it, whole.
