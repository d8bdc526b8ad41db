#!/bin/sh
# Applies the largest capsule that the format allows. Run it in an empty folder, with the built
# program's path in PROGRAM. It needs 12 GiB of disk, and as much memory.
set -e

truncate -s 4G fw.bin
if "$PROGRAM" pack fw.bin fw.cap --version 1 2> log; then exit 1; fi
grep -q 'under 4 GiB' log

truncate -s -1 fw.bin
"$PROGRAM" pack fw.bin fw.cap --version 1
echo '{"devices": [{"name": "a", "capsules": [{"file": "fw.cap"}]}]}' > plan.json
"$PROGRAM" run plan.json out
test "$(cat out/results.txt)" = 'a 1 fw.cap applied active=1'
cmp fw.cap out/flash/a/bank-b
