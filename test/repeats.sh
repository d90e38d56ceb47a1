#!/bin/sh
# Checks that the built program, $PROGRAM, does no solving for a flow that it has already seen,
# whatever becomes of that row. To hold on any machine, it compares with the time for new flows.
set -eu
example=$(dirname "$0")/../examples/riverside.json

# Prints the hundredths of a second of processor time that the example takes with this delay, for
# this many rows of these flows in turn.
time_for() {
  awk -v delay="$1" -v rows="$2" -v flows="$3" '/"demands"/ {
    count = split(flows, flow)
    printf "\"deadband\": 20, \"delay\": %d, \"demands\": [", delay
    for (i = 0; i < rows; i++) printf "%s%s", (i ? ", " : ""), flow[i % count + 1]
    print "],"
    next
  } { print }' "$example" > log.json

  ( "$PROGRAM" log.json > out || [ $? = 1 ]; times > spent )
  awk -F '[ms]' 'NR == 2 { printf "%d", 6000 * $1 + 100 * $2 }' spent
}

# Fifty rows of a repeated flow have to cost less than one of a new flow.
limit=$(time_for 0 6000 "$(awk 'BEGIN { for (i = 1; i <= 6000; i++) printf "%s ", i * 0.08 }')")
failed=0
while IFS=: read -r kind delay flows; do
  spent=$(time_for "$delay" 300000 "$flows")
  grep -q '^Pump starts' out
  if [ "$spent" -ge "$limit" ]; then
    echo "rows that $kind took $spent hundredths of a second, and the limit is $limit"
    failed=1
  fi
done <<END
are met:0:160 330
are 0:0:0
aren't firm:0:420 480
can't be met:0:100 520 520 520 492 492 492
are met above the table:0:100 491.65 491.65 491.65
wait below their stage:1000000:480 20 160
wait above their stage:1000000:160 250 255 260
can't wait:1000000:0 480
END

exit $failed
