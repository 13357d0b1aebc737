#!/bin/sh
# Runs the built program, $PROGRAM, on the example series at its real size. It starts in an empty
# folder.
set -eu
project="$(dirname "$0")/.."
cp "$project/examples/aortic_series.json" series.json

# README.md shows how this series ends.
"$PROGRAM" series.json --csv series.csv > out
sed -n '/^    Summary$/,/fast_120/s/^    //p' "$project/README.md" > shown
tail -n 6 out | diff shown -
[ "$(wc -l < series.csv)" -eq 16001 ]

# It says that --summary prints just that.
"$PROGRAM" series.json --summary --csv short.csv > out
diff shown out
cmp series.csv short.csv

sed 's/minute": 70/minute": 120/; s/0\.35/0.5/' "$project/examples/aortic.json" > fast.json
"$PROGRAM" fast.json --set air=7 > plain
"$PROGRAM" series.json --condition fast_120 --set air=7 > out
cmp plain out

if [ -w /dev/full ]; then
  code=0
  "$PROGRAM" series.json --as-set > /dev/full 2> err || code=$?
  [ "$code" = 4 ] || { echo "a lost series: exit code $code, not 4"; exit 1; }
  code=0
  "$PROGRAM" series.json --as-set --summary > /dev/full 2> err || code=$?
  [ "$code" = 4 ] || { echo "a lost summary: exit code $code, not 4"; exit 1; }
fi

# There's no limit on the number of conditions.
{
  echo '{ "conditions": ['
  seq 500 | sed 's/.*/{"name": "&", "samples_per_beat": 100, "targets": []},/; $s/,$/],/'
  sed 1d "$project/examples/aortic.json"
} > long.json
"$PROGRAM" long.json > out
seq 500 > names
sed '1,/^  condition /d' out | awk '{ print $1 }' | cmp names -
"$PROGRAM" long.json --summary > short
sed -n '/^Summary$/,$p' out | cmp short -
