#!/bin/sh
# Tries the built program, $PROGRAM, in an empty folder.
set -e

printf hello > fw.bin
"$PROGRAM" pack fw.bin fw.cap --version 7
test "$(head -c 4 fw.cap)" = FWCP
tail -c +17 fw.cap | cmp - fw.bin
