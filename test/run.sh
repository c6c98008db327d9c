#!/bin/sh
# Tries the built program, $PROGRAM, from an empty folder.
set -eu

"$PROGRAM" invent 1000 > register.csv
test "$(wc -l < register.csv)" = 1001

"$PROGRAM" --help | grep -q usage
