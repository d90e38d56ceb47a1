#!/bin/sh
# Runs the built program, $PROGRAM, on the example with a year of readings, one a minute.
set -eu
example=$(dirname "$0")/../examples/riverside.json

awk '/"demands"/ {
  printf "\"deadband\": 20, \"delay\": 3, \"demands\": [250"
  for (i = 1; i < 525600; i++) printf ", %d", 250.5 + 150 * sin(2 * atan2(0, -1) * i / 1440)
  print "],"
  next
} { print }' "$example" > year.json

# It should take a second or two.
timeout 60 "$PROGRAM" year.json > out

[ "$(wc -l < out)" -eq 1331194 ]
[ "$(tail -n 3 out)" = "Pump starts: 1827, against 3287 with the cheapest plans
Average power: 28.57 kW, against 28.54 kW with the cheapest plans
Rows that waited: 3285, with a delay of 3" ]
