#!/bin/sh
# Holds the built runner up for longer than its --timeout, which is no fault of its simulators.
set -e

head -c 300000 /dev/urandom > fw.bin
"$PROGRAM" pack fw.bin fw.cap --version 1
capsules=$(yes '{"file": "fw.cap"}' | head -n 20 | paste -s -d ,)
devices=$(seq -s , -f "{\"name\": \"d%g\", \"capsules\": [$capsules]}" 16)
echo "{\"devices\": [$devices]}" > plan.json
for n in $(seq 16); do seq -f "d$n %g fw.cap applied active=1" 20; done > expected.txt

# Nobody reads the log for a while, as with `| less`.
"$PROGRAM" run plan.json unread --timeout 5s 2>&1 | { sleep 8; cat > log; }
if grep '"level":"error"' log; then exit 1; fi
diff expected.txt unread/results.txt

# The runner is suspended, as with Ctrl-Z.
"$PROGRAM" run plan.json suspended --timeout 5s 2> log &
while [ ! -e suspended/reported/d1/1.json ] && kill -0 $!; do sleep 0.01; done
kill -STOP $!
sleep 6
kill -CONT $!
wait $! || { grep '"level":"error"' log; exit 1; }
diff expected.txt suspended/results.txt
