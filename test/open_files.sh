#!/bin/sh
# Runs more devices at once than the limit on open files has room for.
set -e

echo firmware > fw.bin
"$PROGRAM" pack fw.bin fw.cap --version 1
devices=$(seq -s , -f '{"name": "d%g", "capsules": [{"file": "fw.cap"}]}' 400)
echo "{\"devices\": [$devices]}" > plan.json

(ulimit -n 1024; "$PROGRAM" run plan.json out -j 400 2> log) || { tail -n 2 log; exit 1; }
seq -f 'd%g 1 fw.cap applied active=1' 400 | diff - out/results.txt
