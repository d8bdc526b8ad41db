#!/bin/sh
# Runs 500 devices, and then two dozen that take a 16 MB capsule at once.
set -e

# rehearse FOLDER DEVICES PAYLOAD_SIZE
rehearse() {
  head -c "$3" /dev/urandom > fw.bin
  "$PROGRAM" pack fw.bin fw.cap --version 1
  capsules='[{"file": "fw.cap", "cuts": [{"mid_write": 50}]}, {"file": "fw.cap"}]'
  devices=$(seq -s , -f "{\"name\": \"d%g\", \"capsules\": $capsules}" "$2")
  echo "{\"devices\": [$devices]}" > plan.json

  "$PROGRAM" run plan.json "$1" 2> log || { tail log; exit 1; }
  for n in $(seq "$2"); do
    echo "d$n 1 fw.cap rolled-back active=0"
    echo "d$n 2 fw.cap applied active=1"
  done | diff - "$1/results.txt"
  cmp fw.cap "$1/flash/d$2/bank-b"
  rm -r "$1"
}

rehearse many 500 1000
rehearse big 24 16M
