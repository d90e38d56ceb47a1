#!/bin/sh
# Runs the built program, $PROGRAM, on the example and on a large station.
set -eu
examples=$(dirname "$0")/../examples

# The example's last demand can't be met.
code=0
"$PROGRAM" "$examples/riverside.json" > out || code=$?
[ "$code" = 1 ]
diff "$examples/riverside.txt" out

# Output that can't be written has its own exit code.
if [ -w /dev/full ]; then
  code=0
  "$PROGRAM" "$examples/riverside.json" > /dev/full 2> err || code=$?
  [ "$code" = 3 ]
fi

# Nine unequal adjustable pumps, with one on standby, a deadband and a thousand demands.
awk 'BEGIN {
  printf "{\"lift\": 28, \"friction\": [[900, 8]], \"standby\": 1, \"deadband\": 25, "
  printf "\"demands\": [1"
  for (flow = 2; flow <= 1000; flow++) printf ", %d", flow
  printf "], \"pumps\": ["
  for (i = 1; i <= 9; i++) {
    size = 40 + 20 * i
    printf "%s{\"name\": \"P%d\", \"min_flow\": %d,", (i > 1 ? ", " : ""), i, size / 4
    printf "\"speed\": {\"min\": 60, \"max\": 100},"
    printf "\"head\": [[0, 52], [%d, 49], [%d, 40], [%d, 25]],", size / 2, size, size * 1.5
    printf "\"efficiency\": [[0, 0], [%d, 60], [%d, %d], [%d, 60]]}", size / 2, size, 74 + i, size * 1.5
  }
  print "]}"
}' > large.json

# It's also run with a delay, at the same time, since each run takes most of a minute.
sed 's/"demands"/"delay": 1000, &/' large.json | "$PROGRAM" - > delayed &
"$PROGRAM" - < large.json > whole
wait $!
sed '/^Controller sequence/,$d' whole > out
sed -n '/^The controller/,$p' whole > followed

# Every demand has its row, and delivers enough. No stage names all nine pumps.
[ "$(awk '$5 ~ /^P[0-9]$/ && NF == 9 && $2 >= $1' out | wc -l)" -eq 1000 ]
[ "$(grep -c 'P1 .*P2 .*P3 .*P4 .*P5 .*P6 .*P7 .*P8 .*P9 ' whole)" -eq 0 ]

# The eight smaller pumps cover every demand.
[ "$(grep -i firm out)" = "Firm capacity: 1070 m³/h, without P9" ]

# The controller has a row for every demand too. They only rise, so its stage never falls.
[ "$(awk '$5 ~ /^P[0-9]$/ && $3 >= $1 && $2 >= stage { stage = $2; print }' followed | wc -l)" -eq 1000 ]

# With a delay that never runs out, it moves only when its pumps fall short. Every row still
# delivers enough, and the other sections are the same.
sed '/^The controller/,$d' whole > before
sed '/^The controller/,$d' delayed | diff before -
sed -n '/^The controller/,$p' delayed > followed
[ "$(awk '$5 ~ /^P[0-9]$/ && $3 >= $1' followed | wc -l)" -eq 1000 ]
tail -n 1 followed | grep -q '^Rows that waited: [1-9][0-9]*, with a delay of 1000$'
