#!/bin/sh
# Runs README.md's example with the built program, $PROGRAM, in an empty folder.
set -e

project=$(dirname "$0")/..
cp -r "$project/example" .
mkdir tmp
ln -s "$PROGRAM" tmp/main

# It has to work as it's shown there, a second time too.
sed -n '/^## Try it/,/^## The results/s/^    //p' "$project/README.md" > example.sh
for _ in 1 2; do
  test "$(sh -e example.sh)" = 'as expected'
done

cd tmp/demo
diff expected.txt out/results.txt
cmp v3.cap out/flash/kiosk/bank-b
test "$(grep -c '"msg":"power cut"' log)" = 4

# Resets still work if the runner's caller ignores signals.
(trap '' USR1 TERM HUP INT; "$PROGRAM" run plan.json ignoring --timeout 20s 2> log)
diff expected.txt ignoring/results.txt
