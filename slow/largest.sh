#!/bin/sh
# Applies the largest capsule that the format allows, skips it, and reverts to it. Run it in an
# empty folder, with the built program's path in PROGRAM. It needs 16 GiB of disk, and 12 GiB of
# memory.
set -e

truncate -s 4G fw.bin
if "$PROGRAM" pack fw.bin fw.cap --version 1 2> log; then exit 1; fi
grep -q 'under 4 GiB' log

truncate -s -1 fw.bin
"$PROGRAM" pack fw.bin fw.cap --version 1
echo '{"devices": [{"name": "a", "capsules": [{"file": "fw.cap"}]}]}' > plan.json
"$PROGRAM" run plan.json out
test "$(cat out/results.txt)" = 'a 1 fw.cap applied active=1'
cmp fw.cap out/flash/a/bank-b
rm -r out

capsules='[{"file": "fw.cap"}, {"file": "fw.cap"}]'
echo "{\"devices\": [{\"name\": \"a\", \"skip_installed\": true, \"capsules\": $capsules}]}" > plan.json
"$PROGRAM" run plan.json out
printf 'a %s\n' '1 fw.cap applied active=1' '2 fw.cap applied active=1 already' |
  diff - out/results.txt
test "$(wc -c < out/flash/a/bank-a)" = 16
rm -r out

capsules='[{"file": "fw.cap"}, {"file": "fw.cap", "boots": ["crash", "unhealthy"]}]'
echo "{\"devices\": [{\"name\": \"a\", \"trial_boots\": 2, \"capsules\": $capsules}]}" > plan.json
"$PROGRAM" run plan.json out
printf 'a %s\n' '1 fw.cap applied active=1 boots=1' '2 fw.cap reverted:unhealthy active=1 boots=2' |
  diff - out/results.txt
grep -q '"active_bank":"b"' out/flash/a/status.json
cmp fw.cap out/flash/a/bank-b
