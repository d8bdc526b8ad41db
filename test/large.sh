#!/bin/sh
# Runs 500 devices, and then two dozen that take a 16 MB capsule at once, and then the longest
# trials, and then many capsules that are skipped.
set -e

# rehearse FOLDER DEVICES PAYLOAD_SIZE
rehearse() {
  head -c "$3" /dev/urandom > fw.bin
  "$PROGRAM" pack fw.bin fw.cap --version 1
  capsules='[{"file": "fw.cap", "cuts": [{"mid_write": 50}]}, {"file": "fw.cap"}]'
  devices=$(seq -s , -f "{\"name\": \"d%g\", \"capsules\": $capsules}" "$2")
  echo "{\"devices\": [$devices]}" > plan.json

  "$PROGRAM" run plan.json "$1" 2> log || { tail log; exit 1; }
  for n in $(seq "$2"); do
    echo "d$n 1 fw.cap rolled-back active=0"
    echo "d$n 2 fw.cap applied active=1"
  done | diff - "$1/results.txt"
  cmp fw.cap "$1/flash/d$2/bank-b"
  rm -r "$1"
}

rehearse many 500 1000
rehearse big 24 16M

# Each device reverts a 16 MB image, and then loses 254 boots of a small one before it confirms it.
head -c 1000 /dev/urandom > small.bin
"$PROGRAM" pack small.bin small.cap --version 2
cuts=$(yes '"before_confirm"' | head -n 254 | paste -s -d ,)
capsules="[{\"file\": \"fw.cap\", \"boots\": [\"crash\", \"unhealthy\"]},
  {\"file\": \"small.cap\", \"cuts\": [$cuts]}, {\"file\": \"small.cap\", \"boots\": [\"crash\"]}]"
devices=$(seq -s , -f "{\"name\": \"d%g\", \"trial_boots\": 255, \"capsules\": $capsules}" 8)
echo "{\"devices\": [$devices]}" > plan.json

"$PROGRAM" run plan.json trials 2> log || { tail log; exit 1; }
for n in $(seq 8); do
  echo "d$n 1 fw.cap reverted:unhealthy active=0 boots=2"
  echo "d$n 2 small.cap applied active=2 boots=255"
  echo "d$n 3 small.cap reverted:unconfirmed active=2 boots=255"
done | diff - trials/results.txt
rm -r trials

# Each device installs a 16 MB image, and then skips it twenty times.
capsules=$(yes '{"file": "fw.cap"}' | head -n 21 | paste -s -d ,)
devices=$(seq -s , -f "{\"name\": \"d%g\", \"skip_installed\": true, \"capsules\": [$capsules]}" 8)
echo "{\"devices\": [$devices]}" > plan.json

"$PROGRAM" run plan.json skipping 2> log || { tail log; exit 1; }
for n in $(seq 8); do
  echo "d$n 1 fw.cap applied active=1"
  seq -f "d$n %g fw.cap applied active=1 already" 2 21
done | diff - skipping/results.txt
test "$(wc -c < skipping/flash/d8/bank-a)" = 16
