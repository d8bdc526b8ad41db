#!/bin/sh
# Runs README.md's example with the built program, $PROGRAM, in an empty folder.
set -e

cp "$(dirname "$0")/../example/plan.json" "$(dirname "$0")/../example/expected.txt" .
head -c 100000 /dev/urandom > fw.bin
"$PROGRAM" pack fw.bin v1.cap --version 1
"$PROGRAM" pack fw.bin v3.cap --version 3
head -c 5000 v3.cap > torn.cap

"$PROGRAM" run plan.json out 2> log
diff expected.txt out/results.txt
cmp v3.cap out/flash/kiosk/bank-b
test "$(grep -c '"msg":"power cut"' log)" = 4

# Resets still work if the runner's caller ignores signals.
(trap '' USR1 TERM HUP INT; "$PROGRAM" run plan.json ignoring --timeout 20s 2> log)
diff expected.txt ignoring/results.txt
