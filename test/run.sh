#!/bin/sh
# Tries the built program, $PROGRAM, from an empty folder.
set -eu

# Checks a command's exit code, and that it prints some text on either stream.
expect() {
  expected_code=$1
  text=$2
  shift 2
  code=0
  "$PROGRAM" "$@" > out 2>&1 || code=$?
  if [ "$code" != "$expected_code" ] || ! grep -qF -- "$text" out; then
    echo "$*: expected exit code $expected_code and '$text', but got $code: $(cat out)"
    exit 1
  fi
}

"$PROGRAM" invent 1000 > register.csv
test "$(wc -l < register.csv)" = 1001

expect 0 usage --help
expect 0 mu+ada --help
expect 0 'anyone (given ada…)' find register.csv +ada -
expect 0 '1,000 marriages' find register.csv - -
expect 1 'No marriages' find register.csv xx yy
expect 2 'no such file or folder' find missing.csv mu sch
expect 2 "isn't UTF-8" find register.csv "$(printf 'M\374ller')" sch

# The points grow with the square of a couple's surnames, so try far more than anyone has.
"$PROGRAM" invent 0 > many.csv
echo "1,1,1950,Ada,Roth,$(seq -s ';' 1 300),Ben,Li,$(seq -s ';' 200 500)" >> many.csv
expect 0 '1 marriage' find many.csv 2 25
