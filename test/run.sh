#!/bin/sh
# Runs the built program, $PROGRAM, on the example at its real size. It starts in an empty folder.
set -eu
example="$(dirname "$0")/../examples/aortic.json"

# Runs the program, saves what it prints in the files out and err, and checks its exit code.
expect_exit() {
  expected=$1
  shift
  code=0
  "$PROGRAM" "$@" > out 2> err || code=$?
  [ "$code" = "$expected" ] || { echo "$*: exit code $code, not $expected: $(cat err)"; exit 1; }
}

expect_line() {
  grep -qE -- "$1" out || { echo "expected '$1' in: $(cat out)"; exit 1; }
}

cp "$example" rig.json
expect_exit 0 rig.json
expect_line '^Targets: all met'
mv out first
expect_exit 0 rig.json
cmp first out

# README.md shows how this report begins.
sed -n '/^    Settings$/,/cardiac output/s/^\(    \)\{0,1\}//p' "$(dirname "$0")/../README.md" > shown
head -n 11 out | diff shown -

if [ -w /dev/full ]; then
  code=0
  "$PROGRAM" rig.json --as-set > /dev/full 2> err || code=$?
  [ "$code" = 4 ] || { echo "a lost report: exit code $code, not 4"; exit 1; }
fi

sed 's/"value": 5,/"value": 20,/' rig.json > too_much.json
expect_exit 1 too_much.json
expect_line '^Targets: 1 of 3 MISSED'
expect_line 'cardiac output .* MISSED: .* too low'

# A link is another name for the rig file.
ln -s rig.json soft.csv
ln rig.json hard.csv
expect_exit 2 rig.json --csv soft.csv
expect_exit 2 rig.json --csv hard.csv
cmp "$example" rig.json

# The most samples that a beat may have.
sed 's/"reservoir_mmhg"/"samples_per_beat": 1000000, &/' rig.json > finest.json
expect_exit 0 finest.json --as-set --set stroke=82 --set air=7 --set resistance=5.2 --csv beat.csv
[ "$(wc -l < beat.csv)" -eq 1000001 ]
